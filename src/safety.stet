// The grade and price that wheat is sure of, if the buyer's tester is within the farmer's margins.
//
// The widest margins allow 10^15 findings, so they aren't all tried. Each reading moves a price by
// itself, and in a straight line except where an adjustment starts or stops. So a reading is at its
// worst either at one of its ends or in a dip beside such a corner.
import ./grades { Grade, Offer, Price, Table }
import ./readings { Findings, FourPlaces, Margins, Measure, Mix, Percent, Readings, Roundings }

// A rounded reading, and what it does to a grade's price.
data Point { measure: Measure, value: Percent, effect: Int }

fn point_at(grade: Grade, measure: Measure, value: Percent) -> Point {
  Point { measure, value, effect: grade.effect_of(measure, value) }
}

// Says that the price falls to this rounded reading from the one below, and falls no further.
fn is_dip(grade: Grade, measure: Measure, ppm: Int, step: Int) -> Bool {
  if ppm - step < 0 or ppm + step > 1_000_000 { return false }
  before = grade.effect_of(measure, FourPlaces.units(ppm - step))
  after = grade.effect_of(measure, FourPlaces.units(ppm + step))
  effect = grade.effect_of(measure, FourPlaces.units(ppm))
  effect < before and effect <= after
}

// A corner may have more places than the buyer keeps, so this tries a reading on each side of it.
fn dips_of(grade: Grade, roundings: Roundings) -> List<Point> {
  var dips = List<Point>()
  for adjustment in grade.bonuses + grade.deductions {
    measure = adjustment.reading
    step = readings.step_size(roundings.get(measure).places)
    for corner in [adjustment.from, adjustment.to else adjustment.from] {
      for ppm in [corner.units / step * step, corner.units.round_up(step)] {
        if not is_dip(grade, measure, ppm, step) { continue }
        dips.push_unique(point_at(grade, measure, FourPlaces.units(ppm)))
      }
    }
  }

  dips
}

fn worst_reading(grade: Grade, dips: [Point], findings: Findings, measure: Measure) -> Percent {
  low = point_at(grade, measure, findings.low.get(measure))
  high = point_at(grade, measure, findings.high.get(measure))
  var worst = if high.effect < low.effect { high } else { low }
  for dip in dips {
    is_between = dip.measure == measure and low.value < dip.value < high.value
    if is_between and dip.effect < worst.effect { worst = dip }
  }

  worst.value
}

// Returns the least that the grade pays for any finding, or none if a finding misses its limits.
fn safe_price(grade: Grade, roundings: Roundings, dips: [Point], findings: Findings) -> Price? {
  if grade.missed_limit(findings.low) is not none { return none }
  if grade.missed_limit(findings.high) is not none { return none }
  worst = Readings {
    protein: worst_reading(grade, dips, findings, :protein),
    moisture: worst_reading(grade, dips, findings, :moisture),
    undersized: worst_reading(grade, dips, findings, :undersized),
  }

  // These are rounded values already, so this leaves them as they are.
  grade.price_for(roundings.round_load(worst))
}

// A buyer's table with the farmer's margins. Each grade's dips are priced once, and not again
// for every mix.
pub type SafeTable {
  pub readonly table: Table,
  pub readonly margins: Margins,
  dips: List<List<Point>>,
}
  claim @dips.size == @table.grades.size

pub fn SafeTable.new(table: Table, margins: Margins) -> SafeTable {
  SafeTable { table, margins, dips: table.grades.map(grade => dips_of(grade, table.rounding)) }
}

// Returns none if no single grade is safe. Of grades with the same safe price, the first one wins.
fn SafeTable.best_offer(self, findings: Findings) -> Offer? {
  var best: Offer? = none
  for at, grade in @table.grades {
    price = safe_price(grade, @table.rounding, @dips[at], findings) else continue
    if best is not some(offer) or price > offer.price { best = Offer { grade: at, price } }
  }

  best
}

pub fn SafeTable.offer_for_load(self, load: Readings) -> Offer? {
  @best_offer(@table.rounding.load_findings(load, @margins))
}

pub fn SafeTable.offer_for_blend(self, first: Readings, second: Readings, mix: Mix) -> Offer? {
  @best_offer(@table.rounding.blend_findings(first, second, mix, @margins))
}
