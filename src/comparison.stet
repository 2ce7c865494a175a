// Asks the old estimator about a buyer's table, and judges its answers.
import ./blends { Blend }
import ./grades { Grade, Limit, Offer, Price, Table, price_of }
import ./old_estimator { Mixes, OldEstimator, Rung, Sample }
import ./readings { Kg, Readings, Rounded }

// The old estimator takes the dearest grade for the strictest. Returns positions in the table.
fn ladder_order(table: Table) -> List<Size> {
  positions: List<Size> = List.filled_by(table.grades.size, at => at)
  positions.sorted_by(at => -table.grades[at].price.units)
}

// A rung has no place for a protein ceiling, a bonus or a deduction.
fn to_rung(grade: Grade) -> Rung {
  Rung {
    min_protein: grade.min_protein.units,
    max_moisture: grade.max_moisture.units,
    max_undersized: grade.max_undersized.units,
  }
}

fn ladder(table: Table) -> List<Rung> { ladder_order(table).map(at => to_rung(table.grades[at])) }

fn to_sample(readings: Readings) -> Sample {
  Sample {
    protein: readings.protein.units,
    moisture: readings.moisture.units,
    undersized: readings.undersized.units,
  }
}

// The old estimator promises a grade's base price.
fn promise_of(table: Table, rung: Size?) -> Offer? {
  grade = ladder_order(table).get(try rung) else panic("the old estimator stays on its ladder")
  Offer { grade, price: table.grades[grade].price }
}

pub fn promise_for_load(table: Table, load: Readings) -> Offer? {
  promise_of(table, OldEstimator.grade_load(ladder(table), to_sample(load)))
}

// What's promised for the mixes that take from `least` to `most` kilograms from the first bin.
pub data PromisedRun { least: Kg, most: Kg, promise: Offer? } where least <= most

// Says that the runs go from the blend's first mix to its last, with no gap and no overlap.
pub fn runs_cover(runs: [PromisedRun], blend: Blend) -> Bool {
  runs.size > 0
    and runs[0].least == blend.least()
    and runs[runs.size - 1].most == blend.most()
    and (every at in 1..runs.size { runs[at].least == runs[at - 1].most + 1 })
    and runs.all(run => blend.can_take(run.least) and blend.can_take(run.most))
}

// Nothing is proved about the C code, so its runs are checked here on every call.
pub fn promises_for_blend(blend: Blend) -> List<PromisedRun> {
  claim runs_cover(result, blend)

  mixes = Mixes {
    first: to_sample(blend.first.readings),
    second: to_sample(blend.second.readings),
    kg: blend.kg,
    least: blend.least(),
    most: blend.most(),
  }

  runs = OldEstimator.grade_mixes(ladder(blend.table), mixes).map(run => PromisedRun {
    least: run.least,
    most: run.most,
    promise: promise_of(blend.table, run.rung),
  })

  if not runs_cover(runs, blend) {
    panic("the old estimator answers once about each mix, in order")
  }

  runs
}

// Why the buyer pays less than the old estimator promised.
pub type Letdown = misses(Limit) | deductions

// Says that a reason is true of the grade that was promised.
pub spec fn Letdown.is_true(self, table: Table, readings: Rounded, promise: Offer?) -> Bool {
  promised = promise else return false
  grade = table.grades.get(promised.grade) else return false
  match self {
    :misses(limit) => grade.is_first_miss(limit, readings)
    :deductions => grade.is_met_by(readings)
  }
}

// Returns none if the buyer pays at least what was promised.
pub fn letdown(table: Table, readings: Rounded, promise: Offer?) -> Letdown? {
  claim (result is not none) == (price_of(table.best_offer(readings)) < price_of(promise))
  claim if result is some(reason) { reason.is_true(table, readings, promise) }

  // Where a base price was promised, deductions are blamed only if the wheat really incurs one.
  claim if result is some(:deductions) and promise is some(promised) {
    grade = table.grades[promised.grade]
    if promised.price == grade.price {
      grade.deductions.any(deduction => deduction.applies_to(readings))
    }
  }

  promised = try promise
  if price_of(table.best_offer(readings)) >= promised.price { return none }
  if table.grade_at(promised.grade).missed_limit(readings) is some(limit) { return :misses(limit) }
  :deductions
}
