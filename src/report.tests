// Compares what's printed with a report that's written from the slow model. Nothing here calls the
// helpers of report.stet.
import ./blends { Refusal }
import ./grades { Adjustment }
import ./readings { Kg, Margins }
import ./samples { table_of, wheat, within }
import ./model { DrawnBin, DrawnBlend, DrawnMargin, DrawnTable, Order, Part, Quote }

fn cents_text(cents: Int) -> Text { "{(cents / 100).with_commas()}.{(cents % 100).zero_pad(2)}" }

fn ppm_text(ppm: Int, places: Int) -> Text {
  if places == 0 { return "{ppm / 10_000}%" }
  "{ppm / 10_000}.{(ppm % 10_000 / Int(10).pow(4 - places)).zero_pad(places)}%"
}

// A limit has just the places that it needs.
fn limit_text(limit: Percent) -> Text {
  var places = 0
  while limit.units % Int(10).pow(4 - places) != 0 { places += 1 }
  ppm_text(limit.units, places)
}

fn expected_name(table: Table, quote: Quote) -> Text {
  table.grades[quote.grade else return "(rejected)"].name
}

fn expected_readings(table: Table, parts: [Part]) -> List<Text> {
  readings = model.model_readings(table, parts)
  [
    ppm_text(readings[0], table.rounding.protein.places),
    ppm_text(readings[1], table.rounding.moisture.places),
    ppm_text(readings[2], table.rounding.undersized.places),
  ]
}

fn expected_reason(table: Table, parts: [Part]) -> Text {
  reason = model.model_letdown(table, parts) else return ""
  grade = table.grades[model.model_promise(table, parts).grade else panic("it promised a grade")]
  match reason {
    :misses(:protein_floor) => "protein under {limit_text(grade.min_protein)}"
    :misses(:protein_ceiling) => "protein over {limit_text(grade.max_protein)}"
    :misses(:moisture) => "moisture over {limit_text(grade.max_moisture)}"
    :misses(:undersized) => "undersized over {limit_text(grade.max_undersized)}"
    :deductions => "deductions"
  }
}

fn expected_old_cells(table: Table, parts: [Part]) -> List<Text> {
  promise = model.model_promise(table, parts)
  [expected_name(table, promise), cents_text(promise.cents), expected_reason(table, parts)]
}

fn expected_lot_cells(table: Table, lot: Lot) -> List<Text> {
  offer = model.model_offer(table, [(lot.readings, 1)])
  var cells: List<Text> = [lot.name, lot.kg.with_commas()]
  cells.append(expected_readings(table, [(lot.readings, 1)]))
  cells + [expected_name(table, offer), cents_text(offer.cents)]
}

// `titles` are separated by commas, and `sides` has an l or an r for each.
fn laid_out(titles: Str, sides: Str, take rows: List<List<Text>>) -> Text {
  rows.insert(0, titles.split(',').map(title => "{title}"))
  unicode.format_table(rows, sides.bytes.map(side => if side == 'l' { Align.left } else { :right }))
}

fn expected_tally(letdowns: Int, total: Int, one: Str, many: Str) -> Text {
  noun = if total == 1 { one } else { many }
  "\nThe old estimate disappoints on {letdowns.with_commas()} of {total.with_commas()} {noun}.\n"
}

fn expected_risk(table: Table, load: Lot, margins: Margins) -> Int {
  safe = model.model_safe_offer(table, [(load.readings, 1)], margins)
  cents = model.model_offer(table, [(load.readings, 1)]).cents
  model.model_payment(cents, load.kg) - model.model_payment(safe.cents, load.kg)
}

fn expected_safe_cells(table: Table, load: Lot, given: Margins?) -> List<Text> {
  margins = given else return []
  safe = model.model_safe_offer(table, [(load.readings, 1)], margins)
  [
    expected_name(table, safe),
    cents_text(safe.cents),
    cents_text(expected_risk(table, load, margins)),
  ]
}

fn expected_for_loads(table: Table, loads: [Lot], given: Margins?) -> Text {
  rows = loads.map(load => {
    cents = model.model_offer(table, [(load.readings, 1)]).cents
    expected_lot_cells(table, load)
      + [cents_text(model.model_payment(cents, load.kg))]
      + expected_safe_cells(table, load, given)
      + expected_old_cells(table, [(load.readings, 1)])
  })

  (start, end) =
    ("Load,kg,Protein,Moisture,Undersized,Grade,Price,Payment", "Old grade,Old price,Disappoints")
  letdowns = loads.count(load => model.model_letdown(table, [(load.readings, 1)]) is not none)
  count = expected_tally(letdowns, loads.size, "load", "loads")
  margins = given else return laid_out("{start},{end}", "lrrrrlrrlrl", rows) + count
  total = loads.sum(load => expected_risk(table, load, margins))
  laid_out("{start},Safe grade,Safe price,At risk,{end}", "lrrrrlrrlrrlrl", rows)
    + "{count}At risk within the margins: {cents_text(total)}.\n"
}

test "the report on loads agrees with the model" (
  drawn_table: DrawnTable,
  drawn: List<(DrawnBin, Kg)>,
  drawn_margins: [DrawnMargin; 3],
) {
  table = drawn_table.build()
  loads =
    List.filled_by(drawn.size, at => Lot { ..drawn[at].0.build("load {at}"), kg: drawn[at].1 })
  expect for_loads(Appraisal(table, loads)) == expected_for_loads(table, loads, none)
  margins = model.margins_for(table.rounding, drawn_margins)
  expect for_loads(Appraisal(table, loads, margins)) == expected_for_loads(table, loads, margins)
}

test "the total at risk may be more cents than an Int holds" {
  bonus = Adjustment { reading: :protein, side: :above, from: 0, to: none, per_point: 10_000 }
  bonuses = List.filled(100, bonus)
  table = table_of([Grade { name: "Gold", price: 1_000_000, min_protein: 100, bonuses }])
  loads = List.filled(10_000, Lot { name: "a", kg: 100_000_000, readings: wheat(100) })
  expect for_loads(Appraisal(table, loads, within(1))).lines().last()
    == "At risk within the margins: 101,000,000,000,000,000.00."
}

// Returns a mix's grade, the bins that it upgrades, its old answer and any safe grade. A row is a
// run of mixes that have all of these in common.
fn expected_outcome(order: Order, first_kg: Int) -> (Text, Text, List<Text>, Text?) {
  parts = model.parts_of(order, first_kg)
  upgraded: Text = match model.model_upgrades(order, first_kg) {
    [true, true] => "east, west"
    [true, false] => "east"
    [false, true] => "west"
    else => ""
  }

  grade = expected_name(order.table, model.model_offer(order.table, parts))
  safe = order.margins.map(_ => model.model_sure_offer(order, first_kg))
  safe_grade = safe.map(quote => expected_name(order.table, quote))
  (grade, upgraded, expected_old_cells(order.table, parts), safe_grade)
}

fn expected_span(from: Int, to: Int, show: fn(Int) -> Text) -> Text {
  if from == to { show(from) } else { "{show(from)} to {show(to)}" }
}

fn expected_row(order: Order, mixes: [Int]) -> List<Text> {
  (least, most) = (mixes[0], mixes[mixes.size - 1])
  (grade, upgraded, old_cells, safe_grade) = expected_outcome(order, least)
  prices = mixes
    .map(first_kg => model.model_offer(order.table, model.parts_of(order, first_kg)).cents)
    .sorted()
  var cells: List<Text> = [
    expected_span(least, most, kg => kg.with_commas()),
    expected_span(order.kg - least, order.kg - most, kg => kg.with_commas()),
    grade,
    expected_span(prices[0], prices[prices.size - 1], cents_text),
    upgraded,
  ]

  if safe_grade is some(name) {
    safe = mixes.map(first_kg => model.model_sure_offer(order, first_kg).cents).sorted()
    cells += [name, expected_span(safe[0], safe[safe.size - 1], cents_text)]
  }

  cells + old_cells
}

fn expected_ranges(order: Order) -> Text {
  mixes = model.model_mixes(order)
  rows = mixes
    .chunks_by(first_kg => expected_outcome(order, first_kg))
    .map(run => expected_row(order, run))
  letdowns = mixes.count(
    first_kg => model.model_letdown(order.table, model.parts_of(order, first_kg)) is not none
  )
  (safe_titles, safe_sides) = if order.margins is none {
    ("", "")
  } else {
    ("Safe grade,Safe price,", "lr")
  }

  titles = "kg of east,kg of west,Grade,Price,Upgrades,{safe_titles}Old grade,Old price,Disappoints"
  laid_out(titles, "rrlrl{safe_sides}lrl", rows)
    + expected_tally(letdowns, mixes.size, "mix", "mixes")
    + expected_supply_note(order)
}

fn expected_trucks(trucks: Int) -> Text {
  match trucks {
    1 => "1 truck"
    1000 => "1,000 trucks"
    else => "{trucks} trucks"
  }
}

fn expected_supply_note(order: Order) -> Text {
  for_one = model.model_mixes(Order { ..order, trucks: 1 })
  if model.model_mixes(order) == for_one { return "" }
  "Only mixes that the bins can supply for {expected_trucks(order.trucks)} are shown.\n"
}

// The risk depends only on what's in the load, and not on what's left in the bins.
fn expected_caution(order: Order, grade: Str, neighbor_kg: Int, word: Str) -> Text {
  parts = model.parts_of(order, neighbor_kg)
  start = "Careful: with 1 kg {word} of east in the load"
  other = expected_name(order.table, model.model_offer(order.table, parts))
  if other != grade { return "{start}, it's {other}.\n" }

  // One of the parts may weigh nothing.
  blended = model.model_earnings(order.table, parts)
  apart = model.model_earnings_apart(order.table, parts.filter(part => part.1 > 0))
  if blended >= apart { return "" }
  "{start}, it earns {cents_text(blended)}, against {cents_text(apart)} unblended.\n"
}

fn expected_suggestion(order: Order) -> Text {
  first_kg = model.model_suggestion(order) else {
    word = if order.margins is none { "both" } else { "safely" }
    return "No mix {word} reaches a better grade and earns more than its wheat would unblended.\n"
      + expected_gain_without_margins(order)
  }

  expected_mix(order, first_kg)
    + expected_safe_line(order, first_kg)
    + expected_gain_without_margins(order)
    + expected_totals(order, first_kg)
}

fn expected_mix(order: Order, first_kg: Int) -> Text {
  parts = model.parts_of(order, first_kg)
  grade = expected_outcome(order, first_kg).0
  shown = expected_readings(order.table, parts)
  blended = cents_text(model.model_earnings(order.table, parts))
  apart = cents_text(model.model_earnings_apart(order.table, parts))
  "Suggested blend: {parts[0].1.with_commas()} kg of east and {parts[1].1.with_commas()} kg of west.\n"
    + "It's {grade}, with {shown[0]} protein, {shown[1]} moisture, {shown[2]} undersized.\n"
    + "It earns {blended}, against {apart} unblended.\n"
    + expected_caution(order, grade, first_kg - 1, "less")
    + expected_caution(order, grade, first_kg + 1, "more")
}

fn expected_safe_line(order: Order, first_kg: Int) -> Text {
  if order.margins is none { return "" }
  safe = model.model_sure_offer(order, first_kg)
  "Within the margins it's safe as {expected_name(order.table, safe)}, "
    + "and earns at least {cents_text(model.model_payment(safe.cents, order.kg))}.\n"
}

fn expected_gain_without_margins(order: Order) -> Text {
  if order.margins is none { return "" }
  first_kg = model.model_suggestion(Order { ..order, margins: none }) else return ""
  parts = model.parts_of(order, first_kg)
  gain = model.model_earnings(order.table, parts) - model.model_earnings_apart(order.table, parts)
  "With no margins, the best mix gains {cents_text(gain)}.\n"
}

fn expected_totals(order: Order, first_kg: Int) -> Text {
  if not order.shows_totals { return "" }
  (parts, trucks) = (model.parts_of(order, first_kg), order.trucks)
  kg = parts.map(part => (part.1 * trucks).with_commas())
  blended = cents_text(model.model_earnings(order.table, parts) * trucks)
  apart = cents_text(model.model_earnings_apart(order.table, parts) * trucks)
  text = "For {expected_trucks(trucks)}: {kg[0]} kg of east and {kg[1]} kg of west.\n"
    + "In all that earns {blended}, against {apart} unblended.\n"
  if order.margins is none { return text }
  safe = model.model_sure_offer(order, first_kg)
  at_least = cents_text(model.model_payment(safe.cents, order.kg) * trucks)
  text + "Within the margins that earns at least {at_least}.\n"
}

fn expected_for_blend(order: Order) -> Text {
  bins = laid_out("Bin,kg,Protein,Moisture,Undersized,Grade,Price", "lrrrrlr", [
    expected_lot_cells(order.table, order.first),
    expected_lot_cells(order.table, order.second),
  ])

  "{bins}\n{expected_ranges(order)}\n{expected_suggestion(order)}"
}

fn report_on(order: Order) -> Text { for_blend(order.to_blend(), order.shows_totals) }

test "the report on a blend agrees with the model" (drawn: DrawnBlend) {
  order = drawn.build()
  expect report_on(order) == expected_for_blend(order)
}

test "the report on a blend with margins agrees with the model" (
  drawn: DrawnBlend,
  drawn_margins: [DrawnMargin; 3],
) {
  order = drawn.build(drawn_margins)
  expect report_on(order) == expected_for_blend(order)
}

test "the report for several trucks agrees with the model" (
  drawn: DrawnBlend,
  drawn_margins: [DrawnMargin; 3]?,
  trucks: Trucks,
  spare: [Kg; 2],
) {
  share = drawn.build(drawn_margins)

  // The drawn bins are each truck's share, and what's spare isn't enough to add to it.
  first = Lot { ..share.first, kg: share.first.kg * trucks + spare[0] % trucks }
  second = Lot { ..share.second, kg: share.second.kg * trucks + spare[1] % trucks }
  order = Order { ..share, first, second, trucks, shows_totals: true }
  expect report_on(order) == expected_for_blend(order)
}

test "every small order is refused if no mix fills it, and otherwise has the model's report" {
  table = table_of([
    Grade { name: "Good", price: 340, min_protein: 12 },
    Grade { name: "Poor", price: 230 },
  ])

  east = Lot { name: "east", kg: each(0..=10), readings: wheat(14) }
  west = Lot { name: "west", kg: each(0..=10), readings: wheat(11) }
  for kg in 2..=6 {
    for trucks in 1..=3 {
      order = Order { table, first: east, second: west, kg, trucks, shows_totals: true }
      if model.model_mixes(order).is_empty() {
        expect report_on(order) fails Refusal(_)
      } else {
        expect report_on(order) == expected_for_blend(order)
      }
    }
  }
}

// Generated blends are seldom this close to a loss. Here Good's price steps up with each tenth of
// protein, and a kilogram can cross a step, a limit or neither, and break even, gain or lose.
test "every small blend on a stepped price has the model's cautions" {
  rate = each(Money.units(1000), 100, 400)
  bonus = Adjustment { reading: :protein, side: :above, from: 12, to: 12.5, per_point: rate }
  table = table_of([
    Grade { name: "Good", price: 300, min_protein: 12, bonuses: [bonus] },
    Grade { name: "Poor", price: each(Money.units(20_000), 280, 299) },
  ])

  proteins: [Percent; 2] = each([12.6, 11.9], [11.9, 12.6], [13, 11], [11, 13])
  east = Lot { name: "east", kg: 20, readings: wheat(proteins[0]) }
  west = Lot { name: "west", kg: 20, readings: wheat(proteins[1]) }
  for kg in 2..=40 {
    for margins in [none, some(within(0.05))] {
      order = Order { table, first: east, second: west, kg, margins }
      expect report_on(order) == expected_for_blend(order)
    }
  }
}

// Generated tables have no band that's one kilogram wide, and no limit finer than a tenth.
test "a suggestion that's between two limits has a caution for each" {
  table = table_of([
    Grade { name: "Narrow", price: 400, min_protein: 11, max_protein: 11 },
    Grade { name: "High", price: 200, min_protein: 11 },
  ])

  east = Lot { name: "east", kg: 10, readings: wheat(14) }
  west = Lot { name: "west", kg: 10, readings: wheat(9) }
  expect for_blend(Blend(table, east, west, 10)).lines().last_items(5) == [
    "Suggested blend: 4 kg of east and 6 kg of west.",
    "It's Narrow, with 11.0% protein, 11.0% moisture, 3.0% undersized.",
    "It earns 4.00, against 0.80 unblended.",
    "Careful: with 1 kg less of east in the load, it's (rejected).",
    "Careful: with 1 kg more of east in the load, it's High.",
  ]
}

test "a warning gives a limit with all of its places" {
  table = table_of([Grade { name: "Soft", price: 300, max_protein: 10.0999 }])
  load = Lot { name: "a", kg: 1, readings: wheat(10.05) }
  row = for_loads(Appraisal(table, [load])).lines()[1]
  expect row.ends_with("  protein over 10.0999%")
}
