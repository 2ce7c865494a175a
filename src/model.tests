// Compares the program with a slow model of its rules, on generated tables and bins. The model
// calls none of the program's functions.
import ./blends { Blend, LoadKg, Trucks }
import ./comparison { Letdown }
import ./grades { Adjustment, Grade, Limit, Money, Side, Table }
import ./lots { Lot }
import ./ranges
import ./readings { FourPlaces, Margins, Measure, Percent, Readings, Rounding, Roundings }

// Everything is drawn from 10% to 12%, so that blends often cross limits.
pub type Reading = Int where 0 <= it <= 20_000
pub type Tenths = Int where 0 <= it <= 20
pub type Dollars = Int where 1 <= it <= 6
pub type RateCents = Int where 0 <= it <= 2000
pub type BinKg = Int where 1 <= it <= 300

pub data DrawnAdjustment {
  reading: Measure,
  side: Side,
  from: Tenths,
  width: Tenths,
  rate: RateCents,
}

pub data DrawnGrade {
  price: Dollars,
  floor: Tenths,
  band: Tenths?,
  moisture: Tenths?,
  undersized: Tenths?,
  bonus: DrawnAdjustment?,
  deductions: [DrawnAdjustment?; 2],
}

pub data DrawnBin { kg: BinKg, protein: Reading, moisture: Reading, undersized: Reading }

fn percent(above_ten: Int) -> Percent { FourPlaces.units(100_000 + above_ten) }

fn limit(tenths: Int?) -> Percent {
  if tenths is some(n) { percent(n * 1000) } else { 100 }
}

pub fn DrawnAdjustment.build(self) -> Adjustment {
  end = if @side is :above { @from + @width } else { @from - @width }
  to: Percent? = if @width == 0 { none } else { limit(end) }
  Adjustment {
    reading: @reading,
    side: @side,
    from: limit(@from),
    to,
    per_point: Money.units(@rate),
  }
}

fn DrawnGrade.build(self, at: Int) -> Grade {
  Grade {
    name: "grade {at}",
    price: Money.units(@price * 500),
    min_protein: limit(@floor),
    max_protein: limit(@band.map(band => @floor + band)),
    max_moisture: limit(@moisture),
    max_undersized: limit(@undersized),
    bonuses: [@bonus].filter_map(drawn => drawn?.build()),
    deductions: @deductions.filter_map(drawn => drawn?.build()),
  }
}

pub data DrawnTable { rounding: Roundings, grades: [DrawnGrade; 4] }

pub fn DrawnTable.build(self) -> Table {
  Table { rounding: @rounding, grades: List.filled_by(4, at => @grades[at].build(at)) }
}

pub fn DrawnBin.build(self, name: Str) -> Lot {
  readings = Readings {
    protein: percent(@protein),
    moisture: percent(@moisture),
    undersized: percent(@undersized),
  }

  Lot { name, kg: @kg, readings }
}

// What the farmer asks of a blend. The model reads this, and never the program's Blend.
pub data Order {
  table: Table,
  first: Lot,
  second: Lot,
  kg: LoadKg,
  margins: Margins? = none,
  trucks: Trucks = 1,
  shows_totals: Bool = false,
}

pub fn Order.to_blend(self) -> Blend { Blend(@table, @first, @second, @kg, @margins, @trucks) }

pub data DrawnBlend { table: DrawnTable, bins: [DrawnBin; 2], left_over: BinKg }

pub fn DrawnBlend.build(self, drawn_margins: [DrawnMargin; 3]? = none) -> Order {
  (first, second) = (@bins[0].build("east"), @bins[1].build("west"))
  kg = max(first.kg + second.kg + 1 - @left_over, 2)
  margins = drawn_margins.map(drawn => margins_for(@table.rounding, drawn))
  Order { table: @table.build(), first, second, kg, margins }
}

// In hundredths of the table's last place, so that the model can try every finding.
pub type DrawnMargin = Int where 0 <= it <= 150

pub fn margins_for(roundings: Roundings, drawn: [DrawnMargin; 3]) -> Margins {
  margins = Measure.all.map(measure => {
    FourPlaces.units((drawn[Int(measure)] * model_step(roundings.get(measure))).ceil_div(100))
  })

  Margins { protein: margins[0], moisture: margins[1], undersized: margins[2] }
}

// A part of a load, as its readings and its weight.
pub type Part = (Readings, Int)

// A position in the table, or none for rejected wheat, and a price per tonne.
pub data Quote { grade: Size?, cents: Int }

const rejected = Quote { grade: none, cents: 0 }

fn model_step(rounding: Rounding) -> Int { Int(10).pow(4 - rounding.places) }

fn model_round(total: Int, kg: Int, rounding: Rounding) -> Int {
  step = model_step(rounding)
  mode = Round.from_name(rounding.mode.name) else panic("the modes have the library's names")
  (total.mul_div(1, kg * step, mode) else panic("it fits")) * step
}

fn model_reading(parts: [Part], rounding: Rounding, pick: fn(Readings) -> Percent) -> Int {
  model_round(parts.sum(part => pick(part.0).units * part.1), parts.sum(part => part.1), rounding)
}

fn model_adjustment(adjustment: Adjustment, readings: [Int; 3]) -> Int {
  direction = if adjustment.side is :above { 1 } else { -1 }
  var counted = (readings[Int(adjustment.reading)] - adjustment.from.units) * direction
  if counted < 0 { return 0 }
  if adjustment.to is some(to) {
    counted = min(counted, (to.units - adjustment.from.units).abs())
  }

  counted * adjustment.per_point.units
}

// Returns the buyer's protein, moisture and undersized, in parts per million.
pub fn model_readings(table: Table, parts: [Part]) -> [Int; 3] {
  [
    model_reading(parts, table.rounding.protein, wheat => wheat.protein),
    model_reading(parts, table.rounding.moisture, wheat => wheat.moisture),
    model_reading(parts, table.rounding.undersized, wheat => wheat.undersized),
  ]
}

fn model_misses(grade: Grade, readings: [Int; 3]) -> List<Limit> {
  checks: [(Limit, Bool); 4] = [
    (:protein_floor, readings[0] >= grade.min_protein.units),
    (:protein_ceiling, readings[0] <= grade.max_protein.units),
    (:moisture, readings[1] <= grade.max_moisture.units),
    (:undersized, readings[2] <= grade.max_undersized.units),
  ]

  checks.filter(check => not check.1).map(check => check.0)
}

// Returns none if the readings miss a limit.
fn model_price(grade: Grade, readings: [Int; 3]) -> Int? {
  if not model_misses(grade, readings).is_empty() { return none }
  var exact = grade.price.units * 10_000
  for bonus in grade.bonuses { exact += model_adjustment(bonus, readings) }
  for deduction in grade.deductions { exact -= model_adjustment(deduction, readings) }
  max(exact, 0).mul_div(1, 10_000, :half_up) else panic("it fits")
}

fn best_quote(table: Table, price: fn(Grade) -> Int?) -> Quote {
  var met = List<Quote>()
  for at, grade in table.grades {
    if price(grade) is some(cents) { met.push(Quote { grade: at, cents }) }
  }

  met.sorted_by(offer => -offer.cents).first() else rejected
}

pub fn model_offer(table: Table, parts: [Part]) -> Quote {
  readings = model_readings(table, parts)
  best_quote(table, grade => model_price(grade, readings))
}

// Walks from one end of the margin to the other, in strides too short to pass a rounded value.
fn model_found(
  parts: [Part],
  rounding: Rounding,
  margin: Percent,
  pick: fn(Readings) -> Percent,
) -> List<Int> {
  (total, kg) = (parts.sum(part => pick(part.0).units * part.1), parts.sum(part => part.1))
  var found = List<Int>(), at = total - margin.units * kg
  end = total + margin.units * kg
  loop {
    rounded = model_round(at.clamp(0, 1_000_000 * kg), kg, rounding)
    if found.last() != rounded { found.push(rounded) }
    if at == end { return found }
    at = min(at + max(model_step(rounding) * kg / 2, 1), end)
  }
}

// Returns every set of rounded readings that the buyer may find.
fn model_findings(table: Table, parts: [Part], margins: Margins) -> List<[Int; 3]> {
  rounding = table.rounding
  proteins = model_found(parts, rounding.protein, margins.protein, wheat => wheat.protein)
  moistures = model_found(parts, rounding.moisture, margins.moisture, wheat => wheat.moisture)
  sizes = model_found(parts, rounding.undersized, margins.undersized, wheat => wheat.undersized)
  var findings = List<[Int; 3]>()
  for protein in proteins {
    for moisture in moistures {
      for undersized in sizes { findings.push([protein, moisture, undersized]) }
    }
  }

  findings
}

pub fn model_safe_offer(table: Table, parts: [Part], margins: Margins) -> Quote {
  findings = model_findings(table, parts, margins)
  best_quote(table, grade => {
    var prices = List<Int>()
    for found in findings { prices.push(try model_price(grade, found)) }
    prices.min()
  })
}

fn twice_rounded(parts: [Part], pick: fn(Readings) -> Percent) -> Int {
  hundredths = model_reading(parts, Rounding { places: 2, mode: :half_up }, pick)
  (hundredths.mul_div(1, 1000, :half_up) else panic("it fits")) * 1000
}

// A dearer grade is higher on the ladder, and so is the earlier of two at one price.
fn height(quote: Quote) -> (Int, Int) { (quote.cents, -(quote.grade else 0)) }

fn highest_rung(table: Table, passes: fn(Grade) -> Bool) -> Quote {
  var passed = List<Quote>()
  for at, grade in table.grades {
    if passes(grade) { passed.push(Quote { grade: at, cents: grade.price.units }) }
  }

  passed.max_by(height) else rejected
}

pub fn model_promise(table: Table, parts: [Part]) -> Quote {
  protein = twice_rounded(parts, wheat => wheat.protein)
  moisture = twice_rounded(parts, wheat => wheat.moisture)
  undersized = twice_rounded(parts, wheat => wheat.undersized)
  rungs = [
    highest_rung(table, grade => protein >= grade.min_protein.units),
    highest_rung(table, grade => moisture <= grade.max_moisture.units),
    highest_rung(table, grade => undersized <= grade.max_undersized.units),
  ]

  rungs.min_by(height) else panic("there are three")
}

pub fn model_letdown(table: Table, parts: [Part]) -> Letdown? {
  promise = model_promise(table, parts)
  if model_offer(table, parts).cents >= promise.cents { return none }
  misses = model_misses(table.grades[try promise.grade], model_readings(table, parts))
  if misses.first() is some(limit) { :misses(limit) } else { :deductions }
}

pub fn model_payment(cents: Int, kg: Int) -> Int { (cents * kg + 500) / 1000 }

fn beats(blended: Quote, alone: Quote) -> Bool {
  blended.grade != alone.grade and blended.cents > alone.cents
}

// Returns the kilograms from the first bin of every mix that can be made for all the trucks.
pub fn model_mixes(order: Order) -> List<Int> {
  (first, second, kg, trucks) = (order.first, order.second, order.kg, order.trucks)
  List
    .filled_by(kg, n => n)
    .filter(n => 0 < n and n * trucks <= first.kg and (kg - n) * trucks <= second.kg)
}

pub fn parts_of(order: Order, first_kg: Int) -> [Part; 2] {
  [(order.first.readings, first_kg), (order.second.readings, order.kg - first_kg)]
}

// Says whether a mix is a better grade for the first bin, and for the second.
pub fn model_upgrades(order: Order, first_kg: Int) -> List<Bool> {
  parts = parts_of(order, first_kg)
  blended = model_offer(order.table, parts)
  parts.map(part => beats(blended, model_offer(order.table, [part])))
}

// Returns the payment for one load that holds these parts.
pub fn model_earnings(table: Table, parts: [Part]) -> Int {
  model_payment(model_offer(table, parts).cents, parts.sum(part => part.1))
}

pub fn model_earnings_apart(table: Table, parts: [Part]) -> Int {
  parts.sum(part => model_earnings(table, [part]))
}

// Returns a mix's safe offer, or its ordinary one if the order has no margins.
pub fn model_sure_offer(order: Order, first_kg: Int) -> Quote {
  parts = parts_of(order, first_kg)
  margins = order.margins else return model_offer(order.table, parts)
  model_safe_offer(order.table, parts, margins)
}

pub fn model_suggestion(order: Order) -> Int? {
  var best: Int? = none, best_gain = 0
  for first_kg in model_mixes(order) {
    if not model_upgrades(order, first_kg).has(true) { continue }
    parts = parts_of(order, first_kg)
    sure = model_sure_offer(order, first_kg)
    if not parts.any(part => beats(sure, model_offer(order.table, [part]))) { continue }
    gain = model_payment(sure.cents, order.kg) - model_earnings_apart(order.table, parts)
    if gain > best_gain { (best, best_gain) = (first_kg, gain) }
  }

  best
}

test "ranges and suggestions agree with the model" (drawn: DrawnBlend) {
  order = drawn.build()
  blend = order.to_blend()
  var seen = List<Int>()
  found = ranges.compare(blend)
  for at, range in found {
    if at > 0 { expect found[at - 1].outcome != range.outcome }
    var prices = List<Int>()
    for first_kg in range.least..=range.most {
      parts = parts_of(order, first_kg)
      offer = model_offer(order.table, parts)
      promised = model_promise(order.table, parts)
      expect range.outcome.grade == offer.grade
      expect range.outcome.promise?.grade == promised.grade
      expect (range.outcome.promise?.price.units else 0) == promised.cents
      expect range.outcome.letdown == model_letdown(order.table, parts)
      expect [range.outcome.upgrades_first, range.outcome.upgrades_second]
        == model_upgrades(order, first_kg)
      seen.push(first_kg)
      prices.push(offer.cents)
    }

    expect (prices.min(), prices.max()) == (range.lowest_price.units, range.highest_price.units)
  }

  expect seen == model_mixes(order)
  expect blend.suggest()?.first_kg == model_suggestion(order)
}
