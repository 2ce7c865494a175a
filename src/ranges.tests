import sim
import tasks
import ./old_estimator { OldEstimator, Run }
import ./readings { Readings }
import ./samples { bin, feed, hard, noodle, sample_table, standard, wheat, within }

fn ranges_of(first: Readings, second: Readings) -> List<MixRange> {
  compare(Blend(sample_table(), bin(1000, first), bin(1000, second), 1000))
}

fn MixRange.summary(self) -> (Int, Int, Size?, Letdown?) {
  (@least, @most, @outcome.grade, @outcome.letdown)
}

test "the ranges show a ceiling, and the narrow bands where rounding twice misleads" {
  expect ranges_of(wheat(14), wheat(9)).map(range => range.summary()) == [
    (1, 88, standard, none),
    (89, 89, standard, :misses(:protein_floor)),
    (90, 509, noodle, none),
    (510, 788, standard, :misses(:protein_ceiling)),
    (789, 789, standard, :misses(:protein_floor)),
    (790, 999, hard, none),
  ]
}

test "a range has the lowest and highest of its prices" {
  [range] = ranges_of(wheat(14), wheat(13)) else panic("every mix is Hard")
  expect (range.lowest_price, range.highest_price) == (340, 345)
}

test "a grade splits where its deductions start to disappoint" {
  expect ranges_of(wheat(13, moisture: 13), wheat(13, moisture: 12)).map(range => range.summary())
    == [(1, 549, hard, none), (550, 999, hard, :deductions)]
}

test "a range says which bins it upgrades" {
  upgrades = ranges_of(wheat(12.5), wheat(8.5)).map(range => {
    (range.outcome.grade, range.outcome.upgrades_first, range.outcome.upgrades_second)
  })

  expect upgrades.first() == (feed, false, false)
  expect upgrades.has((noodle, true, true))
  expect upgrades.last() == (standard, false, true)
}

test "a range ends where its safe grade changes, and has the span of its safe prices" {
  blend = Blend(sample_table(), bin(1000, wheat(14)), bin(1000, wheat(13)), 1000, within(0.3))
  [risky, safe] = compare(blend) else panic("every mix is Hard")
  expect (risky.most, risky.outcome.safe_grade) == (249, standard)
  expect (safe.outcome.safe_grade, safe.lowest_safe_price, safe.highest_safe_price)
    == (hard, 340, 343.50)
}

// Stands in for C code that has gone wrong.
type FixedRuns { spans: List<(Kg, Kg)> }

FixedRuns is OldEstimator {
  fn grade_load(self, _ladder: [old_estimator.Rung], _sample: old_estimator.Sample) -> Size? {
    none
  }

  fn grade_mixes(self, _ladder: [old_estimator.Rung], _mixes: old_estimator.Mixes) -> List<Run> {
    @spans.map(((least, most)) => Run { least, most, rung: none })
  }
}

// The mixes of this blend take from 2 to 8 kg from the first bin.
fn is_stopped_by(spans: List<(Kg, Kg)>) -> Bool {
  blend = Blend(sample_table(), bin(8, wheat(14)), bin(8, wheat(13)), 10)
  _ = tasks.isolated(() => {
    with OldEstimator = FixedRuns { spans } { compare(blend) }
  }) catch _ {
    return true
  }

  false
}

test "no ranges come from runs that don't have each mix once, in order" {
  sim.allow_panics(8)
  expect not is_stopped_by([(2, 8)])
  expect not is_stopped_by([(2, 2), (3, 7), (8, 8)])
  expect is_stopped_by([])
  expect is_stopped_by([(3, 8)])                          // It starts late.
  expect is_stopped_by([(1, 8)])                          // It starts early.
  expect is_stopped_by([(2, 7)])                          // It stops early.
  expect is_stopped_by([(2, 9)])                          // It stops late.
  expect is_stopped_by([(2, 4), (6, 8)])                  // It skips a mix.
  expect is_stopped_by([(2, 4), (5, 6), (6, 8)])          // It repeats a mix.
  expect is_stopped_by([(2, 3), (6, 7), (4, 5), (8, 8)])  // It's out of order.
}
