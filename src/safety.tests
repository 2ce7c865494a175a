import ./grades { Adjustment, Rate, price_of }
import ./model { DrawnAdjustment, DrawnBin, DrawnMargin, DrawnTable, Quote }
import ./readings { Margin, Mode, Places, Rounding }
import ./samples { hard, sample_table, standard, table_of, wheat, within }

fn safe_offer(table: Table, load: Readings, margins: Margins) -> Offer? {
  SafeTable(table, margins).offer_for_load(load)
}

test "a grade is safe only if both ends of the margin meet it" {
  table = sample_table()
  expect safe_offer(table, wheat(13.15), within(0.2)) == Offer { grade: hard, price: 340 }
  expect safe_offer(table, wheat(13.1499), within(0.2))?.grade == standard
  expect safe_offer(table, wheat(11.35), within(0.2))?.grade == standard
  expect safe_offer(table, wheat(10, moisture: 13.85), within(0, moisture: 0.2)) is none
}

test "each reading is at its worst, whatever the others are" {
  expect safe_offer(sample_table(), wheat(14, moisture: 13), within(0.5, moisture: 0.5))
    == Offer { grade: hard, price: 334.50 }
}

fn protein_above(from: Percent, per_point: Rate, to: Percent? = none) -> Adjustment {
  Adjustment { reading: :protein, side: :above, from, to, per_point }
}

// The price falls by `fall` a point from 11% protein to `bottom`, and then rises by `rise`.
fn valley(bottom: Percent, fall: Rate, rise: Rate) -> Table {
  deductions = [protein_above(11, fall, to: bottom)]
  table_of([Grade { name: "A", price: 300, bonuses: [protein_above(bottom, rise)], deductions }])
}

test "the lowest price may lie between the ends" {
  expect price_of(safe_offer(valley(12, 10, 10), wheat(12.2), within(1))) == 290
}

test "the lowest price is at a reading that the buyer can get" {
  // The price would be 289.50 at 12.05%, but the buyer rounds that to 12.0% or 12.1%.
  expect price_of(safe_offer(valley(12.05, 10, 100), wheat(12), within(1))) == 290
  expect price_of(safe_offer(valley(12.05, 10, 2), wheat(12), within(1))) == 289.60
}

test "a tie in safe price goes to the first grade, and a safe grade may pay nothing" {
  deductions = [protein_above(0, 100)]
  table = table_of([
    Grade { name: "Narrow", price: 300, max_protein: 12 },
    Grade { name: "Low", price: 200, deductions },
    Grade { name: "High", price: 300, deductions },
  ])

  expect safe_offer(table, wheat(12), within(0.1)) == Offer { grade: 1, price: 0 }
}

fn quote(offer: Offer?) -> Quote { Quote { grade: offer?.grade, cents: price_of(offer).units } }

test "safe offers agree with the model" (
  drawn: DrawnTable,
  bins: [DrawnBin; 2],
  drawn_margins: [DrawnMargin; 3],
) {
  table = drawn.build()
  margins = model.margins_for(table.rounding, drawn_margins)
  (first, second) = (bins[0].build("east").readings, bins[1].build("west").readings)
  mix = Mix { first_kg: bins[0].kg, second_kg: bins[1].kg }
  expect quote(safe_offer(table, first, margins))
    == model.model_safe_offer(table, [(first, 1)], margins)
  expect quote(SafeTable(table, margins).offer_for_blend(first, second, mix))
    == model.model_safe_offer(table, [(first, mix.first_kg), (second, mix.second_kg)], margins)
}

// Drawn corners are on the tenths. This moves them by up to two tenths, to any place between.
type Shift = Percent where it <= 0.2

// A point on each side is as wide as the drawn readings, and the model can still try each finding.
type WideMargin = Margin where it <= 1

// The drawn tables above seldom have a lowest price between the ends. This moves every adjustment
// to one reading, with its corners off the tenths, and lets the margin reach across many of them.
test "a price that rises and falls has the model's safe price" (
  measure: Measure,
  places: Places,
  mode: Mode,
  bonuses: [DrawnAdjustment; 4],
  deductions: [DrawnAdjustment; 4],
  shift: Shift,
  load: DrawnBin,
  margin: WideMargin,
) {
  rounding = Rounding { places, mode }
  grade = Grade {
    name: "A",
    price: 100,
    bonuses: bonuses.map(drawn => drawn.shifted(measure, shift)),
    deductions: deductions.map(drawn => drawn.shifted(measure, shift)),
  }

  table = Table {
    rounding: Roundings { protein: rounding, moisture: rounding, undersized: rounding },
    grades: [grade],
  }

  sizes: List<Margin> = Measure.all.map(other => if other == measure { margin } else { 0 })
  (wheat_in_load, margins) = (load.build("a").readings, within(sizes[0], sizes[1], sizes[2]))
  expect quote(safe_offer(table, wheat_in_load, margins))
    == model.model_safe_offer(table, [(wheat_in_load, 1)], margins)
}

fn DrawnAdjustment.shifted(self, reading: Measure, shift: Shift) -> Adjustment {
  built = @build()
  Adjustment { ..built, reading, from: built.from + shift, to: built.to.map(to => to + shift) }
}
