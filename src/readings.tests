fn rounded(reading: Percent, places: Places, mode: Mode) -> Percent {
  Rounding { places, mode }.round(reading.units, 1)
}

test "11.445 is rounded once, to 11.4" {
  expect rounded(11.445, 1, :half_up) == 11.4
  expect rounded(11.4499, 1, :half_up) == 11.4
}

test "each mode settles a tie its own way" {
  expect Mode.all.map(mode => rounded(11.45, 1, mode)) == [11.5, 11.4, 11.4, 11.5]
  expect Mode.all.map(mode => rounded(11.55, 1, mode)) == [11.6, 11.6, 11.5, 11.6]
}

test "each number of places is kept" {
  expect [0, 1, 2, 3, 4].map(places => rounded(12.3456, places, :down))
    == [12, 12.3, 12.34, 12.345, 12.3456]
}

test "a value that needs no rounding is left alone" {
  reading: Percent = each(0, 12, 100)
  expect rounded(reading, each(0..=4), each(Mode.all)) == reading
}

test "each reading follows its own rule" {
  roundings = Roundings {
    protein: Rounding { places: 1, mode: :down },
    moisture: Rounding { places: 2, mode: :half_up },
    undersized: Rounding { places: 0, mode: :up },
  }

  result = roundings.round_load(Readings { protein: 11.49, moisture: 12.345, undersized: 4.01 })
  expect Measure.all.map(measure => result.get(measure)) == [11.4, 12.35, 5]
}

test "agrees with the standard library" (reading: Percent, places: Places, mode: Mode) {
  library_mode = Round.from_name(mode.name) else panic("the modes have the library's names")
  expect FourPlaces.units(reading.units).round(places, library_mode)
    == rounded(reading, places, mode)
}

fn all_to_tenths(mode: Mode) -> Roundings {
  tenths = Rounding { places: 1, mode }
  Roundings { protein: tenths, moisture: tenths, undersized: tenths }
}

fn all_at(reading: Percent) -> Readings {
  Readings { protein: reading, moisture: reading, undersized: reading }
}

fn Findings.ends(self) -> List<(Percent, Percent)> {
  Measure.all.map(measure => (@low.get(measure), @high.get(measure)))
}

test "each margin goes around its own unrounded reading, and includes its ends" {
  margins = Margins { protein: 0.2, moisture: 0.1999, undersized: 0.2001 }
  expect all_to_tenths(:half_up).load_findings(all_at(13.15), margins).ends()
    == [(13, 13.4), (13, 13.3), (12.9, 13.4)]
}

test "the buyer finds nothing outside 0% to 100%" {
  load = Readings { protein: 0.1, moisture: 99.9, undersized: 50 }
  margins = Margins { protein: 5, moisture: 5, undersized: 5 }
  expect all_to_tenths(each(Mode.all)).load_findings(load, margins).ends()
    == [(0, 5.1), (94.9, 100), (45, 55)]
}

test "a blend's margins go around its exact average" {
  // The average is 13.14995, which would be 13.15 if it were kept to four places on the way.
  mix = Mix { first_kg: 500, second_kg: 500 }
  margins = Margins { protein: 0.2, moisture: 0.1999, undersized: 0 }
  expect all_to_tenths(:half_up).blend_findings(all_at(13.1499), all_at(13.15), mix, margins).ends()
    == [(12.9, 13.3), (13, 13.3), (13.1, 13.1)]
}
