// Compares what's printed with a report that's written from the slow model. Nothing here calls the
// helpers of report.stet.
import ./grades { Adjustment }
import ./readings { Kg, Margins }
import ./samples { table_of, wheat, within }
import ./model { DrawnBin, DrawnBlend, DrawnMargin, DrawnTable, Part, Quote }

fn cents_text(cents: Int) -> Text { "{(cents / 100).with_commas()}.{(cents % 100).zero_pad(2)}" }

fn ppm_text(ppm: Int, places: Int) -> Text {
  if places == 0 { return "{ppm / 10_000}%" }
  "{ppm / 10_000}.{(ppm % 10_000 / Int(10).pow(4 - places)).zero_pad(places)}%"
}

// A limit has just the places that it needs.
fn limit_text(limit: Percent) -> Text {
  var places = 0
  while limit.units % Int(10).pow(4 - places) != 0 { places += 1 }
  ppm_text(limit.units, places)
}

fn expected_name(table: Table, quote: Quote) -> Text {
  table.grades[quote.grade else return "(rejected)"].name
}

fn expected_readings(table: Table, parts: [Part]) -> List<Text> {
  readings = model.model_readings(table, parts)
  [
    ppm_text(readings[0], table.rounding.protein.places),
    ppm_text(readings[1], table.rounding.moisture.places),
    ppm_text(readings[2], table.rounding.undersized.places),
  ]
}

fn expected_reason(table: Table, parts: [Part]) -> Text {
  reason = model.model_letdown(table, parts) else return ""
  grade = table.grades[model.model_promise(table, parts).grade else panic("it promised a grade")]
  match reason {
    :misses(:protein_floor) => "protein under {limit_text(grade.min_protein)}"
    :misses(:protein_ceiling) => "protein over {limit_text(grade.max_protein)}"
    :misses(:moisture) => "moisture over {limit_text(grade.max_moisture)}"
    :misses(:undersized) => "undersized over {limit_text(grade.max_undersized)}"
    :deductions => "deductions"
  }
}

fn expected_old_cells(table: Table, parts: [Part]) -> List<Text> {
  promise = model.model_promise(table, parts)
  [expected_name(table, promise), cents_text(promise.cents), expected_reason(table, parts)]
}

fn expected_lot_cells(table: Table, lot: Lot) -> List<Text> {
  offer = model.model_offer(table, [(lot.readings, 1)])
  var cells: List<Text> = [lot.name, lot.kg.with_commas()]
  cells.append(expected_readings(table, [(lot.readings, 1)]))
  cells + [expected_name(table, offer), cents_text(offer.cents)]
}

// `titles` are separated by commas, and `sides` has an l or an r for each.
fn laid_out(titles: Str, sides: Str, take rows: List<List<Text>>) -> Text {
  rows.insert(0, titles.split(',').map(title => "{title}"))
  unicode.format_table(rows, sides.bytes.map(side => if side == 'l' { Align.left } else { :right }))
}

fn expected_tally(letdowns: Int, total: Int, one: Str, many: Str) -> Text {
  noun = if total == 1 { one } else { many }
  "\nThe old estimate disappoints on {letdowns.with_commas()} of {total.with_commas()} {noun}.\n"
}

fn expected_risk(table: Table, load: Lot, margins: Margins) -> Int {
  safe = model.model_safe_offer(table, [(load.readings, 1)], margins)
  cents = model.model_offer(table, [(load.readings, 1)]).cents
  model.model_payment(cents, load.kg) - model.model_payment(safe.cents, load.kg)
}

fn expected_safe_cells(table: Table, load: Lot, given: Margins?) -> List<Text> {
  margins = given else return []
  safe = model.model_safe_offer(table, [(load.readings, 1)], margins)
  [
    expected_name(table, safe),
    cents_text(safe.cents),
    cents_text(expected_risk(table, load, margins)),
  ]
}

fn expected_for_loads(table: Table, loads: [Lot], given: Margins?) -> Text {
  rows = loads.map(load => {
    cents = model.model_offer(table, [(load.readings, 1)]).cents
    expected_lot_cells(table, load)
      + [cents_text(model.model_payment(cents, load.kg))]
      + expected_safe_cells(table, load, given)
      + expected_old_cells(table, [(load.readings, 1)])
  })

  (start, end) =
    ("Load,kg,Protein,Moisture,Undersized,Grade,Price,Payment", "Old grade,Old price,Disappoints")
  letdowns = loads.count(load => model.model_letdown(table, [(load.readings, 1)]) is not none)
  count = expected_tally(letdowns, loads.size, "load", "loads")
  margins = given else return laid_out("{start},{end}", "lrrrrlrrlrl", rows) + count
  total = loads.sum(load => expected_risk(table, load, margins))
  laid_out("{start},Safe grade,Safe price,At risk,{end}", "lrrrrlrrlrrlrl", rows)
    + "{count}At risk within the margins: {cents_text(total)}.\n"
}

test "the report on loads agrees with the model" (
  drawn_table: DrawnTable,
  drawn: List<(DrawnBin, Kg)>,
  drawn_margins: [DrawnMargin; 3],
) {
  table = drawn_table.build()
  loads =
    List.filled_by(drawn.size, at => Lot { ..drawn[at].0.build("load {at}"), kg: drawn[at].1 })
  expect for_loads(Appraisal(table, loads)) == expected_for_loads(table, loads, none)
  margins = model.margins_for(table.rounding, drawn_margins)
  expect for_loads(Appraisal(table, loads, margins)) == expected_for_loads(table, loads, margins)
}

test "the total at risk may be more cents than an Int holds" {
  bonus = Adjustment { reading: :protein, side: :above, from: 0, to: none, per_point: 10_000 }
  bonuses = List.filled(100, bonus)
  table = table_of([Grade { name: "Gold", price: 1_000_000, min_protein: 100, bonuses }])
  loads = List.filled(10_000, Lot { name: "a", kg: 100_000_000, readings: wheat(100) })
  expect for_loads(Appraisal(table, loads, within(1))).lines().last()
    == "At risk within the margins: 101,000,000,000,000,000.00."
}

// Returns a mix's grade, the bins that it upgrades, its old answer and any safe grade. A row is a
// run of mixes that have all of these in common.
fn expected_outcome(
  blend: Blend,
  first_kg: Int,
  given: Margins?,
) -> (Text, Text, List<Text>, Text?) {
  parts = model.parts_of(blend, first_kg)
  upgraded: Text = match model.model_upgrades(blend, first_kg) {
    [true, true] => "east, west"
    [true, false] => "east"
    [false, true] => "west"
    else => ""
  }

  grade = expected_name(blend.table, model.model_offer(blend.table, parts))
  safe = given.map(margins => model.model_safe_offer(blend.table, parts, margins))
  safe_grade = safe.map(quote => expected_name(blend.table, quote))
  (grade, upgraded, expected_old_cells(blend.table, parts), safe_grade)
}

fn expected_span(from: Int, to: Int, show: fn(Int) -> Text) -> Text {
  if from == to { show(from) } else { "{show(from)} to {show(to)}" }
}

fn expected_row(blend: Blend, mixes: [Int], given: Margins?) -> List<Text> {
  (least, most) = (mixes[0], mixes[mixes.size - 1])
  (grade, upgraded, old_cells, safe_grade) = expected_outcome(blend, least, given)
  prices = mixes
    .map(first_kg => model.model_offer(blend.table, model.parts_of(blend, first_kg)).cents)
    .sorted()
  var cells: List<Text> = [
    expected_span(least, most, kg => kg.with_commas()),
    expected_span(blend.kg - least, blend.kg - most, kg => kg.with_commas()),
    grade,
    expected_span(prices[0], prices[prices.size - 1], cents_text),
    upgraded,
  ]

  if given is some(margins) and safe_grade is some(name) {
    safe = mixes
      .map(kg => model.model_safe_offer(blend.table, model.parts_of(blend, kg), margins).cents)
      .sorted()
    cells += [name, expected_span(safe[0], safe[safe.size - 1], cents_text)]
  }

  cells + old_cells
}

fn expected_ranges(blend: Blend, given: Margins?) -> Text {
  mixes = model.model_mixes(blend)
  rows = mixes
    .chunks_by(first_kg => expected_outcome(blend, first_kg, given))
    .map(run => expected_row(blend, run, given))
  letdowns = mixes.count(
    first_kg => model.model_letdown(blend.table, model.parts_of(blend, first_kg)) is not none
  )
  (safe_titles, safe_sides) = if given is none {
    ("", "")
  } else {
    ("Safe grade,Safe price,", "lr")
  }

  titles = "kg of east,kg of west,Grade,Price,Upgrades,{safe_titles}Old grade,Old price,Disappoints"
  laid_out(titles, "rrlrl{safe_sides}lrl", rows)
    + expected_tally(letdowns, mixes.size, "mix", "mixes")
    + expected_supply_note(blend)
}

fn expected_trucks(trucks: Int) -> Text {
  match trucks {
    1 => "1 truck"
    1000 => "1,000 trucks"
    else => "{trucks} trucks"
  }
}

fn expected_supply_note(blend: Blend) -> Text {
  for_one = model.model_mixes_for(blend.first, blend.second, blend.kg, 1)
  if model.model_mixes(blend) == for_one { return "" }
  "Only mixes that the bins can supply for {expected_trucks(blend.trucks)} are shown.\n"
}

// The risk depends only on what's in the load, and not on what's left in the bins.
fn expected_caution(blend: Blend, grade: Str, neighbor_kg: Int, word: Str) -> Text {
  parts = model.parts_of(blend, neighbor_kg)
  start = "Careful: with 1 kg {word} of east in the load"
  other = expected_name(blend.table, model.model_offer(blend.table, parts))
  if other != grade { return "{start}, it's {other}.\n" }

  // One of the parts may weigh nothing.
  blended = model.model_earnings(blend.table, parts)
  apart = model.model_earnings_apart(blend.table, parts.filter(part => part.1 > 0))
  if blended >= apart { return "" }
  "{start}, it earns {cents_text(blended)}, against {cents_text(apart)} unblended.\n"
}

fn expected_suggestion(blend: Blend) -> Text {
  first_kg = model.model_suggestion(blend)
    else return "No mix both reaches a better grade and earns more than its wheat would unblended.\n"

  expected_mix(blend, first_kg)
}

fn expected_safe_suggestion(blend: Blend, margins: Margins) -> Text {
  var text = "No mix safely reaches a better grade and earns more than its wheat would unblended.\n"
  if model.model_safe_suggestion(blend, margins) is some(first_kg) {
    safe = model.model_safe_offer(blend.table, model.parts_of(blend, first_kg), margins)
    text = expected_mix(blend, first_kg)
    text.add("Within the margins it's safe as {expected_name(blend.table, safe)}, ")
    text.add("and earns at least {cents_text(model.model_payment(safe.cents, blend.kg))}.\n")
  }

  parts = model.parts_of(blend, model.model_suggestion(blend) else return text)
  gain = model.model_earnings(blend.table, parts) - model.model_earnings_apart(blend.table, parts)
  text + "With no margins, the best mix gains {cents_text(gain)}.\n"
}

fn expected_mix(blend: Blend, first_kg: Int) -> Text {
  parts = model.parts_of(blend, first_kg)
  grade = expected_outcome(blend, first_kg, none).0
  shown = expected_readings(blend.table, parts)
  blended = cents_text(model.model_earnings(blend.table, parts))
  apart = cents_text(model.model_earnings_apart(blend.table, parts))
  "Suggested blend: {parts[0].1.with_commas()} kg of east and {parts[1].1.with_commas()} kg of west.\n"
    + "It's {grade}, with {shown[0]} protein, {shown[1]} moisture, {shown[2]} undersized.\n"
    + "It earns {blended}, against {apart} unblended.\n"
    + expected_caution(blend, grade, first_kg - 1, "less")
    + expected_caution(blend, grade, first_kg + 1, "more")
}

fn expected_for_blend(blend: Blend, given: Margins?) -> Text {
  bins = laid_out("Bin,kg,Protein,Moisture,Undersized,Grade,Price", "lrrrrlr", [
    expected_lot_cells(blend.table, blend.first),
    expected_lot_cells(blend.table, blend.second),
  ])

  suggestion = match given {
    some(margins) => expected_safe_suggestion(blend, margins)
    none => expected_suggestion(blend)
  }

  "{bins}\n{expected_ranges(blend, given)}\n{suggestion}"
}

test "the report on a blend agrees with the model" (drawn: DrawnBlend) {
  blend = drawn.build()
  expect for_blend(blend) == expected_for_blend(blend, none)
}

test "the report on a blend with margins agrees with the model" (
  drawn: DrawnBlend,
  drawn_margins: [DrawnMargin; 3],
) {
  margins = model.margins_for(drawn.table.rounding, drawn_margins)
  blend = drawn.build(margins)
  expect for_blend(blend) == expected_for_blend(blend, margins)
}

fn expected_totals(blend: Blend, trucks: Int, given: Margins?) -> Text {
  suggestion = match given {
    some(margins) => model.model_safe_suggestion(blend, margins)
    none => model.model_suggestion(blend)
  }

  parts = model.parts_of(blend, suggestion else return "")
  kg = parts.map(part => (part.1 * trucks).with_commas())
  blended = cents_text(model.model_earnings(blend.table, parts) * trucks)
  apart = cents_text(model.model_earnings_apart(blend.table, parts) * trucks)
  text = "For {expected_trucks(trucks)}: {kg[0]} kg of east and {kg[1]} kg of west.\n"
    + "In all that earns {blended}, against {apart} unblended.\n"
  safe = model.model_safe_offer(blend.table, parts, given else return text)
  at_least = cents_text(model.model_payment(safe.cents, blend.kg) * trucks)
  text + "Within the margins that earns at least {at_least}.\n"
}

test "the report for several trucks agrees with the model" (
  drawn: DrawnBlend,
  drawn_margins: [DrawnMargin; 3]?,
  trucks: Trucks,
  spare: [Kg; 2],
) {
  given = drawn_margins.map(margins => model.margins_for(drawn.table.rounding, margins))
  share = drawn.build()

  // The drawn bins are each truck's share, and what's spare isn't enough to add to it.
  east = Lot { ..share.first, kg: share.first.kg * trucks + spare[0] % trucks }
  west = Lot { ..share.second, kg: share.second.kg * trucks + spare[1] % trucks }
  blend = Blend(share.table, east, west, share.kg, given, trucks)
  expect for_blend(blend, shows_totals: true)
    == expected_for_blend(blend, given) + expected_totals(blend, trucks, given)
}

test "every small order is refused if no mix fills it, and otherwise has the model's report" {
  table = table_of([
    Grade { name: "Good", price: 340, min_protein: 12 },
    Grade { name: "Poor", price: 230 },
  ])

  east = Lot { name: "east", kg: each(0..=10), readings: wheat(14) }
  west = Lot { name: "west", kg: each(0..=10), readings: wheat(11) }
  for kg in 2..=6 {
    for trucks in 1..=3 {
      can_fill = not model.model_mixes_for(east, west, kg, trucks).is_empty()
      blend = Blend(table, east, west, kg, trucks: trucks) catch _ {
        expect not can_fill
        continue
      }

      expect can_fill
      expect for_blend(blend, shows_totals: true)
        == expected_for_blend(blend, none) + expected_totals(blend, trucks, none)
    }
  }
}

// Generated blends are seldom this close to a loss. Here Good's price steps up with each tenth of
// protein, and a kilogram can cross a step, a limit or neither, and break even, gain or lose.
test "every small blend on a stepped price has the model's cautions" {
  rate = each(Money.units(1000), 100, 400)
  bonus = Adjustment { reading: :protein, side: :above, from: 12, to: 12.5, per_point: rate }
  table = table_of([
    Grade { name: "Good", price: 300, min_protein: 12, bonuses: [bonus] },
    Grade { name: "Poor", price: each(Money.units(20_000), 280, 299) },
  ])

  proteins: [Percent; 2] = each([12.6, 11.9], [11.9, 12.6], [13, 11], [11, 13])
  east = Lot { name: "east", kg: 20, readings: wheat(proteins[0]) }
  west = Lot { name: "west", kg: 20, readings: wheat(proteins[1]) }
  for kg in 2..=40 {
    for given in [none, some(within(0.05))] {
      blend = Blend(table, east, west, kg, given)
      expect for_blend(blend) == expected_for_blend(blend, given)
    }
  }
}

// Generated tables have no band that's one kilogram wide, and no limit finer than a tenth.
test "a suggestion that's between two limits has a caution for each" {
  table = table_of([
    Grade { name: "Narrow", price: 400, min_protein: 11, max_protein: 11 },
    Grade { name: "High", price: 200, min_protein: 11 },
  ])

  east = Lot { name: "east", kg: 10, readings: wheat(14) }
  west = Lot { name: "west", kg: 10, readings: wheat(9) }
  expect for_blend(Blend(table, east, west, 10)).lines().last_items(5) == [
    "Suggested blend: 4 kg of east and 6 kg of west.",
    "It's Narrow, with 11.0% protein, 11.0% moisture, 3.0% undersized.",
    "It earns 4.00, against 0.80 unblended.",
    "Careful: with 1 kg less of east in the load, it's (rejected).",
    "Careful: with 1 kg more of east in the load, it's High.",
  ]
}

test "a warning gives a limit with all of its places" {
  table = table_of([Grade { name: "Soft", price: 300, max_protein: 10.0999 }])
  load = Lot { name: "a", kg: 1, readings: wheat(10.05) }
  row = for_loads(Appraisal(table, [load])).lines()[1]
  expect row.ends_with("  protein over 10.0999%")
}
