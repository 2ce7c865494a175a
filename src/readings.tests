fn rounded(reading: Percent, places: Places, mode: Mode) -> Percent {
  Rounding { places, mode }.round(reading.units, 1)
}

test "11.445 is rounded once, to 11.4" {
  expect rounded(11.445, 1, :half_up) == 11.4
  expect rounded(11.4499, 1, :half_up) == 11.4
}

test "each mode settles a tie its own way" {
  expect Mode.all.map(mode => rounded(11.45, 1, mode)) == [11.5, 11.4, 11.4, 11.5]
  expect Mode.all.map(mode => rounded(11.55, 1, mode)) == [11.6, 11.6, 11.5, 11.6]
}

test "each number of places is kept" {
  expect [0, 1, 2, 3, 4].map(places => rounded(12.3456, places, :down))
    == [12, 12.3, 12.34, 12.345, 12.3456]
}

test "a value that needs no rounding is left alone" {
  reading: Percent = each(0, 12, 100)
  expect rounded(reading, each(0..=4), each(Mode.all)) == reading
}

test "each reading follows its own rule" {
  roundings = Roundings {
    protein: Rounding { places: 1, mode: :down },
    moisture: Rounding { places: 2, mode: :half_up },
    undersized: Rounding { places: 0, mode: :up },
  }

  result = roundings.round_load(Readings { protein: 11.49, moisture: 12.345, undersized: 4.01 })
  expect Measure.all.map(measure => result.get(measure)) == [11.4, 12.35, 5]
}

test "agrees with the standard library" (reading: Percent, places: Places, mode: Mode) {
  library_mode = Round.from_name(mode.name) else panic("the modes have the library's names")
  expect FourPlaces.units(reading.units).round(places, library_mode)
    == rounded(reading, places, mode)
}
