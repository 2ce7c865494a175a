// The ways of filling a load from two bins, or several loads alike, and the best of them.
//
// A mix is named by how many kilograms it takes from the first bin. Every one is tried, since with
// ceilings and adjustments the price can rise and fall anywhere between the two ends.
part proofs/blends

import ./grades { Money, Offer, Table, payment, price_of }
import ./lots { Lot }
import ./readings { Kg, Margins, Mix, Rounded }
import ./safety { SafeTable }

// It takes a kilogram from each bin to make a blend.
pub type LoadKg = Kg where it >= 2

pub type Trucks = Int where 1 <= it <= 1000

pub type Blend {
  pub readonly table: Table,
  pub readonly first: Lot,
  pub readonly second: Lot,
  pub readonly kg: LoadKg,  // This is the weight of each truck's load.
  pub readonly trucks: Trucks,
  pub readonly first_offer: Offer?,
  pub readonly second_offer: Offer?,
  pub readonly safe_table: SafeTable?,  // It's none if the farmer gave no margins.
}
  claim has_a_mix(@first, @second, @kg, @trucks)
  claim @first_offer == @table.best_offer(@table.rounding.round_load(@first.readings))
  claim @second_offer == @table.best_offer(@table.rounding.round_load(@second.readings))
  claim if @safe_table is some(safe) { safe.table == @table }

pub type Refusal = empty_bin(Text) | not_enough_wheat(Int) | too_many_trucks(Trucks)

// What a bin can give to each truck, in whole kilograms.
fn share_of(bin: Lot, trucks: Trucks) -> Kg {
  claim every kg: Int { (kg <= result) == (kg * trucks <= bin.kg) }

  bin.kg / trucks
}

fn has_a_mix(first: Lot, second: Lot, kg: LoadKg, trucks: Trucks) -> Bool {
  (first_share, second_share) = (share_of(first, trucks), share_of(second, trucks))
  first_share > 0 and second_share > 0 and first_share + second_share >= kg
}

pub fn Blend.new(
  table: Table,
  first: Lot,
  second: Lot,
  kg: LoadKg,
  margins: Margins? = none,
  trucks: Trucks = 1,
) -> Blend {
  // It's refused only if no mix at all would fill every truck.
  claim succeeds
    == any first_kg in 0..=kg { can_supply(first, second, first_kg, kg - first_kg, trucks) }

  claim if succeeds {
    result.table == table and result.first == first and result.second == second and result.kg == kg
  }

  claim if succeeds {
    result.safe_table?.margins == margins and result.trucks == trucks
  }

  if first.kg == 0 { fail Refusal.empty_bin(first.name) }
  if second.kg == 0 { fail Refusal.empty_bin(second.name) }
  if first.kg + second.kg < kg { fail Refusal.not_enough_wheat(first.kg + second.kg) }
  if not has_a_mix(first, second, kg, trucks) { fail Refusal.too_many_trucks(trucks) }

  first_offer = table.offer_for_load(first.readings)
  second_offer = table.offer_for_load(second.readings)
  safe_table = margins.map(given => SafeTable(table, given))
  blend = Blend { table, first, second, kg, trucks, first_offer, second_offer, safe_table }
  prove blend.is_possible(blend.least())
  blend
}

pub fn Blend.has_margins(self) -> Bool { @safe_table is not none }

pub fn Blend.without_margins(self) -> Blend { Blend { ..self, safe_table: none } }

// The least and the most that the first bin can give to each truck.
pub fn Blend.least(self) -> Kg { max(1, @kg - share_of(@second, @trucks)) }
pub fn Blend.most(self) -> Kg { min(share_of(@first, @trucks), @kg - 1) }

pub fn Blend.count_mixes(self) -> Int { @most() - @least() + 1 }

pub fn Blend.can_take(self, first_kg: Int) -> Bool {
  claim result == @is_possible(first_kg)

  @least() <= first_kg <= @most()
}

// Says whether a single truck could have a mix that the bins can't supply for them all.
pub fn Blend.leaves_out_mixes(self) -> Bool {
  claim result == any first_kg in 0..=@kg {
    can_supply(@first, @second, first_kg, @kg - first_kg, 1) and not @is_possible(first_kg)
  }

  single = Blend { ..self, trucks: 1 }
  prove single.is_possible(single.least()) and single.is_possible(single.most())
  single.least() < @least() or single.most() > @most()
}

pub fn Blend.mix(self, first_kg: Int) -> Mix {
  require 0 <= first_kg <= @kg

  Mix { first_kg, second_kg: @kg - first_kg }
}

pub fn Blend.readings_at(self, first_kg: Int) -> Rounded {
  require 0 <= first_kg <= @kg
  claim result == @true_readings(first_kg)

  @table.rounding.round_blend(@first.readings, @second.readings, @mix(first_kg))
}

pub fn Blend.offer_at(self, first_kg: Int) -> Offer? {
  require 0 <= first_kg <= @kg
  claim result == @table.best_offer(@true_readings(first_kg))

  @table.best_offer(@readings_at(first_kg))
}

// Returns none if no grade is safe. With no margins, the mix is sure of its ordinary offer.
pub fn Blend.safe_offer_at(self, first_kg: Int) -> Offer? {
  require 0 <= first_kg <= @kg
  claim result == @true_safe_offer(first_kg)

  safe = @safe_table else return @offer_at(first_kg)
  safe.offer_for_blend(@first.readings, @second.readings, @mix(first_kg))
}

// Grades have no order, so a better one is another grade at a higher price.
pub fn is_better_grade(blended: Offer?, alone: Offer?) -> Bool {
  claim result == is_upgrade(blended, alone)

  blended?.grade != alone?.grade and price_of(blended) > price_of(alone)
}

pub fn Blend.upgrades_a_bin(self, offer: Offer?) -> Bool {
  is_better_grade(offer, @first_offer) or is_better_grade(offer, @second_offer)
}

// What a mix's wheat would earn if each bin's part were delivered by itself.
pub fn Blend.payment_apart(self, mix: Mix) -> Money {
  payment(price_of(@first_offer), mix.first_kg) + payment(price_of(@second_offer), mix.second_kg)
}

// Returns what a mix earns beyond selling its wheat apart, or 0 if it reaches no better grade.
// With margins it counts only the safe price, and the safe grade has to be a better one too.
pub inline fn Blend.gain_at(self, first_kg: Int) -> Money {
  require 0 <= first_kg <= @kg
  claim result.units == (@true_gain(first_kg) else 0)

  var offer = @offer_at(first_kg)
  if @has_margins() and @upgrades_a_bin(offer) { offer = @safe_offer_at(first_kg) }
  if not @upgrades_a_bin(offer) { return 0 }
  payment(price_of(offer), @kg) - @payment_apart(@mix(first_kg))
}

// Returns the mix that gains most by reaching a better grade, or none if no such mix gains
// anything. Of equal mixes, it's the one that takes least from the first bin.
pub fn Blend.suggest(self) -> Mix? {
  // It fills the load and takes something from each bin. All the trucks together take no more than
  // either bin holds.
  claim if result is some(mix) {
    mix.first_kg + mix.second_kg == @kg
      and 1 <= mix.first_kg * @trucks <= @first.kg
      and 1 <= mix.second_kg * @trucks <= @second.kg
  }

  // It really reaches a better grade, and the farm is paid more than without blending.
  claim if result is some(mix) {
    blended = @table.best_offer(@table.rounding.round_blend(@first.readings, @second.readings, mix))
    first_alone = @table.best_offer(@table.rounding.round_load(@first.readings))
    second_alone = @table.best_offer(@table.rounding.round_load(@second.readings))
    (is_upgrade(blended, first_alone) or is_upgrade(blended, second_alone))
      and payment(price_of(blended), @kg)
        > payment(price_of(first_alone), mix.first_kg)
          + payment(price_of(second_alone), mix.second_kg)
  }

  // With margins, this says that its safe grade is a better one too.
  claim if result is some(mix) { @true_gain(mix.first_kg) is some(gain) and gain > 0 }

  // With margins, it's paid more than without blending whatever the buyer finds within them.
  claim if result is some(mix) and @safe_table is some(safe) {
    every found: Rounded {
      if @table.rounding.may_find(found, @first.readings, @second.readings, mix, safe.margins) {
        payment(price_of(@table.best_offer(found)), @kg) > @payment_apart(mix)
      }
    }
  }

  // If an upgrade gains anything, there's a suggestion. It gains more, or else it gains the same
  // and takes no more from the first bin.
  claim every first_kg in 0..=@kg {
    if @is_possible(first_kg) and @true_gain(first_kg) is some(gain) and gain > 0 {
      result is some(mix)
        and @true_gain(mix.first_kg) is some(suggested)
        and (suggested > gain or (suggested == gain and mix.first_kg <= first_kg))
    }
  }

  var best: Mix? = none, best_gain: Money = 0
  for first_kg in @least()..@most() + 1 {
    // No mix that has been tried gains more than the best one so far.
    invariant every earlier in @least()..first_kg { @gain_at(earlier) <= best_gain }
    invariant if best is some(mix) {
      @can_take(mix.first_kg)
        and mix.kg() == @kg
        and best_gain == @gain_at(mix.first_kg)
        and best_gain > 0
        and mix.first_kg < first_kg
        and every earlier in @least()..mix.first_kg { @gain_at(earlier) < best_gain }
    } else {
      best_gain == 0
    }

    gain = @gain_at(first_kg)
    if gain > best_gain { (best, best_gain) = (@mix(first_kg), gain) }
  }

  best
}

pub proof fn zero_margins_change_no_suggestion(blend: Blend) {
  require blend.safe_table is some(safe) and safe.margins.are_zero()
  claim blend.suggest() == blend.without_margins().suggest()

  plain = blend.without_margins()
  prove every first_kg in 0..=blend.kg { blend.true_gain(first_kg) == plain.true_gain(first_kg) }
}

// What's wrong with a mix that's a kilogram from the suggested one.
pub type Caution = other_grade(Size?) | loss(paid: Money, paid_apart: Money)

// Judges at the farmer's own readings, with margins or without. The bins needn't be able to supply
// the neighbor, since scales and a bin's weight can be off.
pub fn Blend.caution(self, first_kg: Int, neighbor_kg: Int) -> Caution? {
  require 0 <= first_kg <= @kg and 0 <= neighbor_kg <= @kg

  // There's no caution just if the neighbor has the same grade and loses nothing.
  claim {
    offer = @table.best_offer(@true_readings(neighbor_kg))
    first_alone = payment(price_of(@first_offer), neighbor_kg)
    second_alone = payment(price_of(@second_offer), @kg - neighbor_kg)
    is_same_grade = offer?.grade == @table.best_offer(@true_readings(first_kg))?.grade
    (result is none)
      == (is_same_grade and payment(price_of(offer), @kg) >= first_alone + second_alone)
  }

  offer = @offer_at(neighbor_kg)
  if offer?.grade != @offer_at(first_kg)?.grade { return :other_grade(offer?.grade) }
  (paid, paid_apart) = (payment(price_of(offer), @kg), @payment_apart(@mix(neighbor_kg)))
  if paid < paid_apart { :loss(paid, paid_apart) } else { none }
}

// What one truck of a mix takes and earns, or several together.
pub data Figures { first_kg: Kg, second_kg: Kg, paid: Money, paid_apart: Money, safe_paid: Money }

pub fn Blend.one_truck(self, mix: Mix) -> Figures {
  require mix.kg() == @kg
  claim result.first_kg == mix.first_kg and result.second_kg == mix.second_kg
  claim result.paid == payment(price_of(@table.best_offer(@true_readings(mix.first_kg))), @kg)
  claim result.safe_paid == payment(price_of(@true_safe_offer(mix.first_kg)), @kg)
  claim result.paid_apart
    == payment(price_of(@first_offer), mix.first_kg)
      + payment(price_of(@second_offer), mix.second_kg)

  Figures {
    first_kg: mix.first_kg,
    second_kg: mix.second_kg,
    paid: payment(price_of(@offer_at(mix.first_kg)), @kg),
    paid_apart: @payment_apart(mix),
    safe_paid: payment(price_of(@safe_offer_at(mix.first_kg)), @kg),
  }
}

// The buyer pays for each truck by itself, so a payment is rounded before it's multiplied.
pub fn Blend.totals(self, mix: Mix) -> Figures {
  require mix.kg() == @kg and @can_take(mix.first_kg)

  // All the trucks together take no more than either bin holds.
  claim result.first_kg <= @first.kg and result.second_kg <= @second.kg

  // Each total is exactly one truck's figure times the number of trucks.
  claim {
    truck = @one_truck(mix)
    result.first_kg == truck.first_kg * @trucks
      and result.second_kg == truck.second_kg * @trucks
      and result.paid.units == truck.paid.units * @trucks
      and result.paid_apart.units == truck.paid_apart.units * @trucks
      and result.safe_paid.units == truck.safe_paid.units * @trucks
  }

  truck = @one_truck(mix)
  Figures {
    first_kg: truck.first_kg * @trucks,
    second_kg: truck.second_kg * @trucks,
    paid: truck.paid * @trucks,
    paid_apart: truck.paid_apart * @trucks,
    safe_paid: truck.safe_paid * @trucks,
  }
}
