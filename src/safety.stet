// The grade and price that wheat is sure of, if the buyer's tester is within the farmer's margins.
//
// The widest margins allow 10^15 findings, so they aren't all tried. Each reading moves a price by
// itself, and in a straight line except where an adjustment starts or stops. So a reading is at its
// worst either at one of its ends or beside such a corner.
import ./grades { Grade, Offer, Price, Table }
import ./readings { Findings, FourPlaces, Margins, Measure, Mix, Percent, Readings, Roundings }

// A rounded reading, and what it does to a grade's price.
data Point { measure: Measure, value: Percent, effect: Int }

fn point_at(grade: Grade, measure: Measure, value: Percent) -> Point {
  Point { measure, value, effect: grade.effect_of(measure, value) }
}

// A corner may have more places than the buyer keeps, so this takes a reading on each side of it.
fn corners_of(grade: Grade, roundings: Roundings) -> List<Point> {
  var corners = List<Point>()
  for adjustment in grade.bonuses + grade.deductions {
    step = readings.step_size(roundings.get(adjustment.reading).places)
    for corner in [adjustment.from, adjustment.to else adjustment.from] {
      for steps in [corner.units / step, corner.units.ceil_div(step)] {
        corners.push(point_at(grade, adjustment.reading, FourPlaces.units(steps * step)))
      }
    }
  }

  corners
}

fn worst_reading(grade: Grade, corners: [Point], findings: Findings, measure: Measure) -> Percent {
  low = point_at(grade, measure, findings.low.get(measure))
  high = point_at(grade, measure, findings.high.get(measure))
  var worst = if high.effect < low.effect { high } else { low }
  for corner in corners {
    is_between = corner.measure == measure and low.value < corner.value < high.value
    if is_between and corner.effect < worst.effect { worst = corner }
  }

  worst.value
}

// Returns the least that the grade pays for any finding, or none if a finding misses its limits.
fn safe_price(grade: Grade, roundings: Roundings, corners: [Point], findings: Findings) -> Price? {
  if grade.missed_limit(findings.low) is not none { return none }
  if grade.missed_limit(findings.high) is not none { return none }
  worst = Readings {
    protein: worst_reading(grade, corners, findings, :protein),
    moisture: worst_reading(grade, corners, findings, :moisture),
    undersized: worst_reading(grade, corners, findings, :undersized),
  }

  // These are rounded values already, so this leaves them as they are.
  grade.price_for(roundings.round_load(worst))
}

// A buyer's table with the farmer's margins. Each grade's corners are priced once, and not again
// for every mix.
pub type SafeTable {
  pub readonly table: Table,
  pub readonly margins: Margins,
  corners: List<List<Point>>,
}
  claim @corners.size == @table.grades.size

pub fn SafeTable.new(table: Table, margins: Margins) -> SafeTable {
  SafeTable {
    table,
    margins,
    corners: table.grades.map(grade => corners_of(grade, table.rounding)),
  }
}

// Returns none if no single grade is safe. Of grades with the same safe price, the first one wins.
fn SafeTable.best_offer(self, findings: Findings) -> Offer? {
  var best: Offer? = none
  for at, grade in @table.grades {
    price = safe_price(grade, @table.rounding, @corners[at], findings) else continue
    if best is not some(offer) or price > offer.price { best = Offer { grade: at, price } }
  }

  best
}

pub fn SafeTable.offer_for_load(self, load: Readings) -> Offer? {
  @best_offer(@table.rounding.load_findings(load, @margins))
}

pub fn SafeTable.offer_for_blend(self, first: Readings, second: Readings, mix: Mix) -> Offer? {
  @best_offer(@table.rounding.blend_findings(first, second, mix, @margins))
}
