import sim
import tasks
import ./samples { bin, feed, hard, noodle, sample_table, table_of, wheat }

fn letdown_for(load: Readings) -> Letdown? {
  table = sample_table()
  letdown(table, table.rounding.round_load(load), promise_for_load(table, load))
}

test "the ladder goes by price, whatever the table's order" {
  table = table_of(sample_table().grades.reversed())
  expect promise_for_load(table, wheat(14)) == Offer { grade: 3, price: 340 }
  expect promise_for_load(table, wheat(8)) == Offer { grade: 0, price: 230 }
}

test "rounding twice promises a grade that the load narrowly misses" {
  expect promise_for_load(sample_table(), wheat(12.945))?.grade == hard
  expect letdown_for(wheat(12.945)) == :misses(:protein_floor)
  expect letdown_for(wheat(12.95)) is none
}

test "the ladder overlooks a protein ceiling" {
  expect promise_for_load(sample_table(), wheat(12))?.grade == noodle
  expect letdown_for(wheat(12)) == :misses(:protein_ceiling)
}

test "the ladder overlooks a cheaper grade's tighter limit" {
  expect letdown_for(wheat(10, moisture: 13)) == :misses(:moisture)
}

test "the right grade can still disappoint, unless a bonus makes up for its deductions" {
  expect letdown_for(wheat(13, moisture: 13)) == :deductions
  expect letdown_for(wheat(13.8, moisture: 13)) is none
}

test "promising too little, or nothing, is no letdown" {
  expect promise_for_load(sample_table(), wheat(13, undersized: 5.045))?.grade == feed
  expect letdown_for(wheat(13, undersized: 5.045)) is none
  expect promise_for_load(sample_table(), wheat(13, moisture: 15)) is none
  expect letdown_for(wheat(13, moisture: 15)) is none
}

test "a promise for wheat that the buyer rejects is a letdown" {
  table = table_of([Grade { name: "Soft", price: 300, max_protein: 10 }])
  expect letdown(table, table.rounding.round_load(wheat(11)), promise_for_load(table, wheat(11)))
    == :misses(:protein_ceiling)
}

test "a blend's promises cover just the mixes that the bins allow" {
  blend = Blend(sample_table(), bin(900, wheat(14)), bin(800, wheat(12)), 1000)
  expect promises_for_blend(blend) == [
    PromisedRun { least: 200, most: 472, promise: Offer { grade: noodle, price: 330 } },
    PromisedRun { least: 473, most: 900, promise: Offer { grade: hard, price: 340 } },
  ]
}

test "each reading reaches the old estimator with all of its places, and each limit too" {
  limit: readings.Percent = each(0.1, 2, 13, 99)
  table = table_of([
    Grade { name: "A", price: 300, min_protein: limit, max_moisture: limit, max_undersized: limit },
  ])

  expect promise_for_load(table, wheat(limit - 0.055, limit + 0.0449, limit + 0.0449))?.grade == 0
  expect promise_for_load(table, wheat(limit - 0.0551, limit, limit)) is none
  expect promise_for_load(table, wheat(limit, limit + 0.045, limit)) is none
  expect promise_for_load(table, wheat(limit, limit, limit + 0.045)) is none
}

test "an answer that's off the ladder stops the program" {
  sim.allow_panics(1)
  OldEstimator.grade_load.answer_next(4)
  expect tasks.isolated(() => promise_for_load(sample_table(), wheat(14))) fails tasks.StopReport {
    ..,
  }
}
