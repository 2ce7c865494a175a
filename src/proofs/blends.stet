// The terms in which the claims about a blend are stated. They call no function of blends.stet, so
// that a slip there can't change them too. What they call in other modules has its own claims.
part of blends

spec fn can_supply(first: Lot, second: Lot, first_kg: Int, second_kg: Int, trucks: Int) -> Bool {
  first_kg >= 1
    and first_kg * trucks <= first.kg
    and second_kg >= 1
    and second_kg * trucks <= second.kg
}

pub spec fn Blend.is_possible(self, first_kg: Int) -> Bool {
  can_supply(@first, @second, first_kg, @kg - first_kg, @trucks)
}

pub spec fn Blend.true_readings(self, first_kg: Int) -> Rounded {
  require 0 <= first_kg <= @kg

  mix = Mix { first_kg, second_kg: @kg - first_kg }
  @table.rounding.round_blend(@first.readings, @second.readings, mix)
}

pub spec fn Blend.true_safe_offer(self, first_kg: Int) -> Offer? {
  require 0 <= first_kg <= @kg

  mix = Mix { first_kg, second_kg: @kg - first_kg }
  match @safe_table {
    some(safe) => safe.offer_for_blend(@first.readings, @second.readings, mix)
    none => @table.best_offer(@true_readings(first_kg))
  }
}

pub spec fn is_upgrade(blended: Offer?, alone: Offer?) -> Bool {
  match (blended, alone) {
    (none, _) => false
    (some(after), none) => after.price > 0
    (some(after), some(before)) => after.grade != before.grade and after.price > before.price
  }
}

// In cents, at the safe price. It's none unless the mix's grade and its safe grade are each a
// better one for a bin.
spec fn Blend.true_gain(self, first_kg: Int) -> Int? {
  require 0 <= first_kg <= @kg

  offer = @table.best_offer(@true_readings(first_kg))
  if not (is_upgrade(offer, @first_offer) or is_upgrade(offer, @second_offer)) { return none }
  sure = @true_safe_offer(first_kg)
  if not (is_upgrade(sure, @first_offer) or is_upgrade(sure, @second_offer)) { return none }
  payment(price_of(sure), @kg).units
    - payment(price_of(@first_offer), first_kg).units
    - payment(price_of(@second_offer), @kg - first_kg).units
}
