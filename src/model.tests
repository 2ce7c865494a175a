// Compares the program with a slow model of its rules, on generated tables and bins. The model
// calls none of the program's functions.
import ./blends { Blend }
import ./grades { Adjustment, Grade, Money, Offer, Side, Table }
import ./lots { Lot }
import ./ranges
import ./readings { FourPlaces, Measure, Percent, Readings, Rounding, Roundings }

// Everything is drawn from 10% to 12%, so that blends often cross limits.
type Reading = Int where 0 <= it <= 20_000
type Tenths = Int where 0 <= it <= 20
type Dollars = Int where 1 <= it <= 6
type RateCents = Int where 0 <= it <= 2000
type BinKg = Int where 1 <= it <= 300

data DrawnAdjustment { reading: Measure, side: Side, from: Tenths, width: Tenths, rate: RateCents }

data DrawnGrade {
  price: Dollars,
  floor: Tenths,
  band: Tenths?,
  moisture: Tenths?,
  undersized: Tenths?,
  bonus: DrawnAdjustment?,
  deductions: [DrawnAdjustment?; 2],
}

data DrawnBin { kg: BinKg, protein: Reading, moisture: Reading, undersized: Reading }

fn percent(above_ten: Int) -> Percent { FourPlaces.units(100_000 + above_ten) }

fn limit(tenths: Int?) -> Percent {
  if tenths is some(n) { percent(n * 1000) } else { 100 }
}

fn DrawnAdjustment.build(self) -> Adjustment {
  end = if @side is :above { @from + @width } else { @from - @width }
  to: Percent? = if @width == 0 { none } else { limit(end) }
  Adjustment {
    reading: @reading,
    side: @side,
    from: limit(@from),
    to,
    per_point: Money.units(@rate),
  }
}

fn DrawnGrade.build(self, at: Int) -> Grade {
  Grade {
    name: "grade {at}",
    price: Money.units(@price * 500),
    min_protein: limit(@floor),
    max_protein: limit(@band.map(band => @floor + band)),
    max_moisture: limit(@moisture),
    max_undersized: limit(@undersized),
    bonuses: [@bonus].filter_map(drawn => drawn?.build()),
    deductions: @deductions.filter_map(drawn => drawn?.build()),
  }
}

fn DrawnBin.build(self) -> Lot {
  readings = Readings {
    protein: percent(@protein),
    moisture: percent(@moisture),
    undersized: percent(@undersized),
  }

  Lot { name: "bin", kg: @kg, readings }
}

// A part of a load, as its readings and its weight.
type Part = (Readings, Int)

fn model_reading(parts: [Part], rounding: Rounding, pick: fn(Readings) -> Percent) -> Int {
  total = parts.sum(part => pick(part.0).units * part.1)
  step = Int(10).pow(4 - rounding.places)
  mode = Round.from_name(rounding.mode.name) else panic("the modes have the library's names")
  (total.mul_div(1, parts.sum(part => part.1) * step, mode) else panic("it fits")) * step
}

fn model_adjustment(adjustment: Adjustment, readings: [Int; 3]) -> Int {
  direction = if adjustment.side is :above { 1 } else { -1 }
  var counted = (readings[Int(adjustment.reading)] - adjustment.from.units) * direction
  if counted < 0 { return 0 }
  if adjustment.to is some(to) {
    counted = min(counted, (to.units - adjustment.from.units).abs())
  }

  counted * adjustment.per_point.units
}

// Returns the grade and the price in cents.
fn model_offer(table: Table, parts: [Part]) -> (Int?, Int) {
  readings = [
    model_reading(parts, table.rounding.protein, wheat => wheat.protein),
    model_reading(parts, table.rounding.moisture, wheat => wheat.moisture),
    model_reading(parts, table.rounding.undersized, wheat => wheat.undersized),
  ]

  var met = List<(Int, Int)>()
  for at, grade in table.grades {
    if not (grade.min_protein.units <= readings[0] <= grade.max_protein.units) { continue }
    if readings[1] > grade.max_moisture.units or readings[2] > grade.max_undersized.units {
      continue
    }

    var exact = grade.price.units * 10_000
    for bonus in grade.bonuses { exact += model_adjustment(bonus, readings) }
    for deduction in grade.deductions { exact -= model_adjustment(deduction, readings) }
    met.push((at, max(exact, 0).mul_div(1, 10_000, :half_up) else panic("it fits")))
  }

  best = met.sorted_by(offer => -offer.1).first() else return (none, 0)
  (best.0, best.1)
}

fn twice_rounded(parts: [Part], pick: fn(Readings) -> Percent) -> Int {
  hundredths = model_reading(parts, Rounding { places: 2, mode: :half_up }, pick)
  (hundredths.mul_div(1, 1000, :half_up) else panic("it fits")) * 1000
}

// Returns the price that the old estimator promises, in cents.
fn model_promise(table: Table, parts: [Part]) -> Int {
  protein = twice_rounded(parts, wheat => wheat.protein)
  moisture = twice_rounded(parts, wheat => wheat.moisture)
  undersized = twice_rounded(parts, wheat => wheat.undersized)
  prices = [
    table.grades.filter(grade => protein >= grade.min_protein.units),
    table.grades.filter(grade => moisture <= grade.max_moisture.units),
    table.grades.filter(grade => undersized <= grade.max_undersized.units),
  ].map(passed => passed.map(grade => grade.price.units).max() else 0)
  prices.min() else panic("there are three")
}

fn model_payment(cents: Int, kg: Int) -> Int { (cents * kg + 500) / 1000 }

fn beats(blended: (Int?, Int), alone: (Int?, Int)) -> Bool {
  blended.0 != alone.0 and blended.1 > alone.1
}

test "ranges and suggestions agree with the model" (
  rounding: Roundings,
  drawn_grades: [DrawnGrade; 4],
  drawn_bins: [DrawnBin; 2],
  left_over: BinKg,
) {
  table = Table { rounding, grades: List.filled_by(4, at => drawn_grades[at].build(at)) }
  (first, second) = (drawn_bins[0].build(), drawn_bins[1].build())
  kg = max(first.kg + second.kg + 1 - left_over, 2)
  blend = Blend(table, first, second, kg)
  first_alone = model_offer(table, [(first.readings, 1)])
  second_alone = model_offer(table, [(second.readings, 1)])

  var seen = List<Int>(), best: Int? = none, best_gain = 0
  found = ranges.compare(blend)
  for at, range in found {
    if at > 0 { expect found[at - 1].outcome != range.outcome }
    var prices = List<Int>()
    for first_kg in range.least..=range.most {
      parts: [Part; 2] = [(first.readings, first_kg), (second.readings, kg - first_kg)]
      offer = model_offer(table, parts)
      promised = model_promise(table, parts)
      expect range.outcome.grade == offer.0
      expect (range.outcome.promise?.price.units else 0) == promised
      expect (range.outcome.letdown is not none) == (offer.1 < promised)
      expect range.outcome.upgrades_first == beats(offer, first_alone)
      expect range.outcome.upgrades_second == beats(offer, second_alone)
      seen.push(first_kg)
      prices.push(offer.1)

      gain = model_payment(offer.1, kg)
        - model_payment(first_alone.1, first_kg)
        - model_payment(second_alone.1, kg - first_kg)
      if gain > best_gain and (beats(offer, first_alone) or beats(offer, second_alone)) {
        (best, best_gain) = (first_kg, gain)
      }
    }

    expect (prices.min(), prices.max()) == (range.lowest_price.units, range.highest_price.units)
  }

  expect seen == List.filled_by(kg, n => n).filter(n => 0 < n <= first.kg and kg - n <= second.kg)
  expect blend.suggest()?.first_kg == best
}
