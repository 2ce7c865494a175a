// These tests call the real C code, and pin down its faults as well as its right answers.

// The middle rung takes less moisture than the top one, so these aren't a true ladder.
const ladder = [
  Rung { min_protein: 130_000, max_moisture: 135_000, max_undersized: 50_000 },
  Rung { min_protein: 115_000, max_moisture: 125_000, max_undersized: 50_000 },
  Rung { min_protein: 0, max_moisture: 140_000, max_undersized: 150_000 },
]

fn rung_for(protein: Ppm, moisture: Ppm, undersized: Ppm) -> Size? {
  OldEstimator.grade_load(ladder, Sample { protein, moisture, undersized })
}

test "the worst reading sets the rung" {
  expect rung_for(130_000, 135_000, 50_000) == 0
  expect rung_for(129_000, 120_000, 50_000) == 1
  expect rung_for(130_000, 136_000, 50_000) == 2
  expect rung_for(130_000, 120_000, 51_000) == 2
}

test "a load below the last rung is rejected" {
  expect rung_for(130_000, 141_000, 50_000) is none
  expect OldEstimator.grade_load([], Sample { protein: 0, moisture: 0, undersized: 0 }) is none
}

test "it rounds twice, so 11.445 passes for 11.5 and 5.045 for 5.1" {
  expect rung_for(114_450, 120_000, 50_000) == 1
  expect rung_for(114_449, 120_000, 50_000) == 2
  expect rung_for(130_000, 120_000, 50_450) == 2
}

test "it takes moisture that passes the top rung to pass the next" {
  expect rung_for(120_000, 130_000, 50_000) == 1
}

test "a blend's average is rounded twice too" {
  first = Sample { protein: 140_000, moisture: 120_000, undersized: 0 }
  second = Sample { protein: 120_000, moisture: 120_000, undersized: 0 }

  // 473 kg gives 12.946%, and it takes 475 kg to reach 12.95%.
  expect OldEstimator.grade_mixes(ladder, Mixes { first, second, kg: 1000, least: 1, most: 999 })
    == [Run { least: 1, most: 472, rung: 1 }, Run { least: 473, most: 999, rung: 0 }]
}
