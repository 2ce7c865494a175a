// The grade and price that wheat is sure of, if the buyer's tester is within the farmer's margins.
//
// The widest margins allow 10^15 findings, so they aren't all tried. Each reading moves a price by
// itself, and in a straight line except where an adjustment starts or stops. So a reading is at its
// worst either at one of its ends or in a dip beside such a corner.
part proofs/safety

import ./grades { Adjustment, Grade, Offer, Price, Table, price_of }
import ./readings {
  Findings, FourPlaces, Margins, Measure, Mix, Percent, Readings, Rounded, Rounding, Roundings,
}

// A rounded reading, and what it does to a grade's price.
data Point { measure: Measure, value: Percent, effect: Int }

fn point_at(grade: Grade, measure: Measure, value: Percent) -> Point {
  Point { measure, value, effect: grade.effect_of(measure, value) }
}

spec fn Point.is_true(self, grade: Grade, roundings: Roundings) -> Bool {
  roundings.get(@measure).keeps(@value) and @effect == grade.effect_of(@measure, @value)
}

// Says that the price falls to this rounded reading from the one below, and falls no further.
fn is_dip(grade: Grade, roundings: Roundings, measure: Measure, value: Percent) -> Bool {
  step = FourPlaces.units(readings.step_size(roundings.get(measure).places))
  if value < step or value + step > 100 { return false }
  effect = grade.effect_of(measure, value)
  effect < grade.effect_of(measure, value - step)
    and effect <= grade.effect_of(measure, value + step)
}

// Returns the rounded readings on each side of an adjustment's corners, which may have more places
// than the buyer keeps.
fn beside_corners(adjustment: Adjustment, rounding: Rounding) -> [Percent; 4] {
  claim every value in result { rounding.keeps(value) }
  claim every value: Percent {
    if rounding.keeps(value) and is_beside_corner(adjustment, rounding, value) { result.has(value) }
  }

  step = readings.step_size(rounding.places)
  (from, to) = (adjustment.from.units, (adjustment.to else adjustment.from).units)
  [
    FourPlaces.units(from / step * step),
    FourPlaces.units(from.round_up(step)),
    FourPlaces.units(to / step * step),
    FourPlaces.units(to.round_up(step)),
  ]
}

fn dips_of(grade: Grade, roundings: Roundings) -> List<Point> {
  claim are_all_dips(result, grade, roundings)

  var dips = List<Point>()
  adjustments = grade.bonuses + grade.deductions
  for at, adjustment in adjustments {
    // Every dip beside the corners of an earlier adjustment has been kept.
    invariant every done in adjustments[..at] { has_dips_beside(dips, grade, roundings, done) }

    measure = adjustment.reading
    for value in beside_corners(adjustment, roundings.get(measure)) {
      if is_dip(grade, roundings, measure, value) {
        dips.push_unique(point_at(grade, measure, value))
      }
    }
  }

  proof dips_are_beside_corners(dips, grade, roundings)
  dips
}

fn worst_point(grade: Grade, dips: [Point], findings: Findings, measure: Measure) -> Point {
  claim result.is_worst_tried(grade, dips, findings, measure)

  low = point_at(grade, measure, findings.low.get(measure))
  high = point_at(grade, measure, findings.high.get(measure))
  var worst = if high.effect < low.effect { high } else { low }
  for dip in dips {
    is_between = dip.measure == measure and low.value < dip.value < high.value
    if is_between and dip.effect < worst.effect { worst = dip }
  }

  worst
}

// A buyer's table with the farmer's margins. Each grade's dips are priced once, and not again
// for every mix.
pub type SafeTable {
  pub readonly table: Table,
  pub readonly margins: Margins,
  dips: List<List<Point>>,
}
  claim @dips.size == @table.grades.size
  claim every at, grade in @table.grades { are_all_dips(@dips[at], grade, @table.rounding) }

pub fn SafeTable.new(table: Table, margins: Margins) -> SafeTable {
  claim result.table == table and result.margins == margins

  SafeTable { table, margins, dips: table.grades.map(grade => dips_of(grade, table.rounding)) }
}

// Returns the least that a grade pays for any finding, or none if a finding misses its limits.
fn SafeTable.safe_price(self, at: Size, findings: Findings) -> Price? {
  proved require at < @table.grades.size, findings.is_span(@table.rounding)

  // A grade is safe just if every finding meets its limits.
  claim (result is not none) == every found: Rounded {
    if findings.has(@table.rounding, found) { @table.grades[at].is_met_by(found) }
  }

  // No finding is paid less, and one is paid exactly this.
  claim if result is some(price) {
    every found: Rounded {
      if findings.has(@table.rounding, found) { @table.grades[at].price_for(found) >= price }
    }
  }

  claim if result is some(price) {
    any found: Rounded {
      findings.has(@table.rounding, found) and @table.grades[at].price_for(found) == price
    }
  }

  grade = @table.grades[at]
  if grade.missed_limit(findings.low) is not none { return none }
  if grade.missed_limit(findings.high) is not none { return none }

  // These are rounded values already, so rounding leaves them as they are.
  worst = @table.rounding.round_load(Readings {
    protein: worst_point(grade, @dips[at], findings, :protein).value,
    moisture: worst_point(grade, @dips[at], findings, :moisture).value,
    undersized: worst_point(grade, @dips[at], findings, :undersized).value,
  })

  proof worst_pays_least(grade, @table.rounding, @dips[at], findings, worst)
  grade.price_for(worst)
}

// Returns none if no single grade is safe. Of grades with the same safe price, the first one wins.
fn SafeTable.best_offer(self, findings: Findings) -> Offer? {
  proved require findings.is_span(@table.rounding)

  // The grade is safe, and the price is its safe price.
  claim if result is some(offer) {
    offer.grade < @table.grades.size and @safe_price(offer.grade, findings) == offer.price
  }

  // If a grade is safe, there's an offer. It pays more, or else the same and comes no later.
  claim every at in 0..@table.grades.size {
    if @safe_price(at, findings) is some(price) {
      result is some(offer)
        and (offer.price > price or (offer.price == price and offer.grade <= at))
    }
  }

  var best: Offer? = none
  for at in 0..@table.grades.size {
    price = @safe_price(at, findings) else continue
    if best is not some(offer) or price > offer.price { best = Offer { grade: at, price } }
  }

  best
}

pub fn SafeTable.offer_for_load(self, load: Readings) -> Offer? {
  claim result == @offer_for_blend(load, load, readings.unblended)

  @best_offer(@table.rounding.load_findings(load, @margins))
}

pub fn SafeTable.offer_for_blend(self, first: Readings, second: Readings, mix: Mix) -> Offer? {
  claim result == @best_offer(@table.rounding.blend_findings(first, second, mix, @margins))

  // Whatever the buyer finds within the margins, the wheat is paid at least the safe price.
  claim every found: Rounded {
    if @table.rounding.may_find(found, first, second, mix, @margins) {
      price_of(@table.best_offer(found)) >= price_of(result)
    }
  }

  // That includes finding just what the farmer did.
  claim price_of(@table.best_offer(@table.rounding.round_blend(first, second, mix)))
    >= price_of(result)

  // Margins of zero change nothing.
  claim if @margins.are_zero() {
    result == @table.best_offer(@table.rounding.round_blend(first, second, mix))
  }

  findings = @table.rounding.blend_findings(first, second, mix, @margins)
  spec exact = @table.rounding.round_blend(first, second, mix)
  proof one_finding_has_its_own_offer(self, findings, exact)
  @best_offer(findings)
}

// The promises for a load, from what the buyer's tester shows.
pub proof fn load_is_never_paid_less(safe: SafeTable, load: Readings, shown: Readings) {
  require (shown.protein.units - load.protein.units).abs() <= safe.margins.protein.units
  require (shown.moisture.units - load.moisture.units).abs() <= safe.margins.moisture.units
  require (shown.undersized.units - load.undersized.units).abs() <= safe.margins.undersized.units
  claim price_of(safe.table.offer_for_load(shown)) >= price_of(safe.offer_for_load(load))
  claim if safe.margins.are_zero() { safe.offer_for_load(load) == safe.table.offer_for_load(load) }

  readings.near_load_may_be_found(safe.table.rounding, load, shown, safe.margins)
}
