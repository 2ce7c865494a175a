// A buyer's table, and the grade and price that it gives a load.
part proofs/grades

import json { Json }
import ./names { Name }
import ./readings { Kg, Measure, Percent, Readings, Rounded, Roundings }

pub type Money = Decimal(2)

// Prices are per tonne. The upper limits here only keep the arithmetic inside an Int.
pub type BasePrice = Money where 0 < it <= 1_000_000
pub type Rate = Money where 0 <= it <= 10_000
pub type Adjustments = List<Adjustment> where it.size <= 100

// The most is the highest base price, with 100 bonuses of 100 points at the highest rate.
pub type Price = Money where 0 <= it <= 101_000_000

pub const rejected_label = "(rejected)"

pub type GradeName = Name
  where names.key(it) != rejected_label, "is how the report shows wheat with no grade"

pub type Side = above | below

// A bonus or a deduction. It counts the percentage points by which a reading is above or below
// `from`, and stops counting at `to`.
pub data Adjustment { reading: Measure, side: Side, from: Percent, to: Percent?, per_point: Rate }
  where to is not some(end) or (if side is :above { from < end } else { end < from }),
    "\"to\" must be on the given side of \"from\""

pub data Grade {
  name: GradeName,
  price: BasePrice,
  min_protein: Percent = 0,
  max_protein: Percent = 100,
  max_moisture: Percent = 100,
  max_undersized: Percent = 100,
  bonuses: Adjustments = [],
  deductions: Adjustments = [],
} where min_protein <= max_protein, "min_protein is above max_protein"

pub type Grades = List<Grade>
  where not it.is_empty() and has_distinct_names(it), "must list grades, each with its own name"

fn has_distinct_names(grades: [Grade]) -> Bool {
  Set.of(grades.map(grade => names.key(grade.name))).size == grades.size
}

pub data Table { rounding: Roundings, grades: Grades }

pub Table is Json

// An unknown name is refused, since a misspelled limit would otherwise be no limit.
pub fn Table.parse(text: Str) -> Table { json.decode_strict<Table>(text) }

// `grade` is a position in the table.
pub data Offer { grade: Size, price: Price }

pub fn Table.grade_at(self, at: Size) -> read Grade {
  @grades.get(at) else panic("an offer's grade is in the table that made it")
}

pub type Limit = protein_floor | protein_ceiling | moisture | undersized

// Returns the first limit that the readings miss, or none if they meet them all.
pub fn Grade.missed_limit(self, readings: Rounded) -> Limit? {
  claim (result is none) == @is_met_by(readings)
  claim if result is some(limit) { @is_first_miss(limit, readings) }

  if readings.protein < @min_protein { return :protein_floor }
  if readings.protein > @max_protein { return :protein_ceiling }
  if readings.moisture > @max_moisture { return :moisture }
  if readings.undersized > @max_undersized { return :undersized }
  none
}

pub spec fn Grade.is_met_by(self, readings: Rounded) -> Bool {
  @min_protein <= readings.protein <= @max_protein
    and readings.moisture <= @max_moisture
    and readings.undersized <= @max_undersized
}

// Says that the readings miss this limit, and none before it in the order protein, moisture,
// undersized.
pub spec fn Grade.is_first_miss(self, limit: Limit, readings: Rounded) -> Bool {
  has_protein = @min_protein <= readings.protein <= @max_protein
  is_dry = readings.moisture <= @max_moisture
  match limit {
    :protein_floor => readings.protein < @min_protein
    :protein_ceiling => readings.protein > @max_protein
    :moisture => has_protein and not is_dry
    :undersized => has_protein and is_dry and readings.undersized > @max_undersized
  }
}

// A reading has 10,000 units to the point, so adjustments are exact in ten-thousandths of a cent.
const parts_per_cent = 10_000

type Parts = Int where 0 <= it <= 1_000_000_000_000

// The rule for a price, as README.md gives it. It shares nothing with the code that it judges.
spec fn Grade.exact_price(self, readings: Rounded) -> Int {
  @price.units * 10_000
    + @bonuses.sum(bonus => bonus.exact_amount(readings))
    - @deductions.sum(deduction => deduction.exact_amount(readings))
}

spec fn Adjustment.exact_amount(self, readings: Rounded) -> Int {
  if not @applies_to(readings) { return 0 }
  distance = (@reading_in(readings).units - @from.units).abs()
  counted = if @to is some(end) { min(distance, (end.units - @from.units).abs()) } else { distance }
  counted * @per_point.units
}

pub spec fn Adjustment.applies_to(self, readings: Rounded) -> Bool {
  match @side {
    :above => @reading_in(readings) > @from
    :below => @reading_in(readings) < @from
  }
}

spec fn Adjustment.reading_in(self, readings: Rounded) -> Percent {
  match @reading {
    :protein => readings.protein
    :moisture => readings.moisture
    :undersized => readings.undersized
  }
}

fn Adjustment.amount(self, readings: Rounded) -> Parts {
  claim result == @exact_amount(readings)

  @amount_at(readings.get(@reading))
}

fn Adjustment.amount_at(self, value: Percent) -> Parts {
  distance = match @side {
    :above => min(value, @to else 100).units - @from.units
    :below => @from.units - max(value, @to else 0).units
  }

  max(distance, 0) * @per_point.units
}

// What one reading adds to the base price or takes from it, in ten-thousandths of a cent.
pub fn Grade.effect_of(self, measure: Measure, value: Percent) -> Int {
  total_at(@bonuses, measure, value) - total_at(@deductions, measure, value)
}

fn total_at(adjustments: Adjustments, measure: Measure, value: Percent) -> Int {
  adjustments.sum(item => if item.reading == measure { item.amount_at(value) } else { 0 })
}

// Adds everything up exactly, and then rounds to the nearest cent.
pub fn Grade.price_for(self, readings: Rounded) -> Price {
  // It's the nearest cent to the exact price, or to zero if that's negative. Half a cent goes up.
  claim -5000 < result.units * 10_000 - max(@exact_price(readings), 0) <= 5000

  // Wheat is never docked for a fault that it doesn't have, or paid a bonus that it hasn't earned.
  claim if not @deductions.any(deduction => deduction.applies_to(readings)) { result >= @price }
  claim if not @bonuses.any(bonus => bonus.applies_to(readings)) { result <= @price }

  bonuses = @bonuses.sum(bonus => bonus.amount(readings))
  deductions = @deductions.sum(deduction => deduction.amount(readings))
  parts = @price.units * parts_per_cent + bonuses - deductions

  // Deductions can use up the price, but the farm never pays to deliver.
  if parts < 0 { return 0 }
  Money.units((parts + parts_per_cent / 2) / parts_per_cent)
}

// Returns none if the buyer rejects the wheat. Of grades that pay the same, the first one wins.
pub fn Table.best_offer(self, readings: Rounded) -> Offer? {
  // A load is rejected only if it meets no grade.
  claim (result is none) == every grade in @grades { not grade.is_met_by(readings) }

  // It meets every limit of the grade that it gets, and is paid that grade's price.
  claim if result is some(offer) {
    offer.grade < @grades.size
      and @grades[offer.grade].is_met_by(readings)
      and offer.price == @grades[offer.grade].price_for(readings)
  }

  // No grade that it meets would have paid more.
  claim if result is some(offer) {
    every grade in @grades {
      if grade.is_met_by(readings) { grade.price_for(readings) <= offer.price }
    }
  }

  // Every earlier grade that it meets pays less, so a tie goes to the first.
  claim if result is some(offer) {
    every at, grade in @grades {
      if at < offer.grade and grade.is_met_by(readings) { grade.price_for(readings) < offer.price }
    }
  }

  var best: Offer? = none
  for at, grade in @grades {
    if grade.missed_limit(readings) is not none { continue }
    price = grade.price_for(readings)
    if best is not some(offer) or price > offer.price { best = Offer { grade: at, price } }
  }

  best
}

pub fn Table.offer_for_load(self, load: Readings) -> Offer? {
  @best_offer(@rounding.round_load(load))
}

// Rejected wheat earns nothing.
pub fn price_of(offer: Offer?) -> Price {
  claim if offer is some(accepted) { result == accepted.price } else { result == 0 }

  offer?.price else 0
}

// Returns the payment for a weight of wheat, to the nearest cent.
pub fn payment(price: Price, kg: Kg) -> Money {
  // A tonne is 1,000 kg, so this is the error in thousandths of a cent. Half a cent goes up.
  claim -500 < result.units * 1000 - price.units * kg <= 500

  (price * kg).div(1000, :half_up)
}

// The best price is also the best payment, and delivering more never earns less.
pub proof fn more_never_pays_less(price: Price, kg: Kg, higher_price: Price, more_kg: Kg) {
  require price <= higher_price, kg <= more_kg
  claim 0 <= payment(price, kg) <= payment(higher_price, more_kg)
}
