// Compares what's printed with a report that's written from the slow model. Nothing here calls the
// helpers of report.stet.
import ./model { DrawnBin, DrawnTable, Part, Quote }

fn cents_text(cents: Int) -> Text { "{(cents / 100).with_commas()}.{(cents % 100).zero_pad(2)}" }

fn ppm_text(ppm: Int, places: Int) -> Text {
  if places == 0 { return "{ppm / 10_000}%" }
  "{ppm / 10_000}.{(ppm % 10_000 / Int(10).pow(4 - places)).zero_pad(places)}%"
}

// A limit has just the places that it needs.
fn limit_text(limit: Percent) -> Text {
  var places = 0
  while limit.units % Int(10).pow(4 - places) != 0 { places += 1 }
  ppm_text(limit.units, places)
}

fn expected_name(table: Table, quote: Quote) -> Text {
  table.grades[quote.grade else return "(rejected)"].name
}

fn expected_readings(table: Table, parts: [Part]) -> List<Text> {
  readings = model.model_readings(table, parts)
  [
    ppm_text(readings[0], table.rounding.protein.places),
    ppm_text(readings[1], table.rounding.moisture.places),
    ppm_text(readings[2], table.rounding.undersized.places),
  ]
}

fn expected_reason(table: Table, parts: [Part]) -> Text {
  reason = model.model_letdown(table, parts) else return ""
  grade = table.grades[model.model_promise(table, parts).grade else panic("it promised a grade")]
  match reason {
    :misses(:protein_floor) => "protein under {limit_text(grade.min_protein)}"
    :misses(:protein_ceiling) => "protein over {limit_text(grade.max_protein)}"
    :misses(:moisture) => "moisture over {limit_text(grade.max_moisture)}"
    :misses(:undersized) => "undersized over {limit_text(grade.max_undersized)}"
    :deductions => "deductions"
  }
}

fn expected_old_cells(table: Table, parts: [Part]) -> List<Text> {
  promise = model.model_promise(table, parts)
  [expected_name(table, promise), cents_text(promise.cents), expected_reason(table, parts)]
}

fn expected_lot_cells(table: Table, lot: Lot) -> List<Text> {
  offer = model.model_offer(table, [(lot.readings, 1)])
  var cells: List<Text> = [lot.name, lot.kg.with_commas()]
  cells.append(expected_readings(table, [(lot.readings, 1)]))
  cells + [expected_name(table, offer), cents_text(offer.cents)]
}

// `titles` are separated by commas, and `sides` has an l or an r for each.
fn laid_out(titles: Str, sides: Str, take rows: List<List<Text>>) -> Text {
  rows.insert(0, titles.split(',').map(title => "{title}"))
  unicode.format_table(rows, sides.bytes.map(side => if side == 'l' { Align.left } else { :right }))
}

fn expected_tally(letdowns: Int, total: Int, one: Str, many: Str) -> Text {
  noun = if total == 1 { one } else { many }
  "\nThe old estimate disappoints on {letdowns.with_commas()} of {total.with_commas()} {noun}.\n"
}

fn expected_for_loads(table: Table, loads: [Lot]) -> Text {
  rows = loads.map(load => {
    cents = model.model_offer(table, [(load.readings, 1)]).cents
    expected_lot_cells(table, load)
      + [cents_text(model.model_payment(cents, load.kg))]
      + expected_old_cells(table, [(load.readings, 1)])
  })

  titles = "Load,kg,Protein,Moisture,Undersized,Grade,Price,Payment,Old grade,Old price,Disappoints"
  letdowns = loads.count(load => model.model_letdown(table, [(load.readings, 1)]) is not none)
  laid_out(titles, "lrrrrlrrlrl", rows) + expected_tally(letdowns, loads.size, "load", "loads")
}

test "the report on loads agrees with the model" (
  drawn_table: DrawnTable,
  drawn: List<(DrawnBin, Kg)>,
) {
  table = drawn_table.build()
  loads =
    List.filled_by(drawn.size, at => Lot { ..drawn[at].0.build("load {at}"), kg: drawn[at].1 })
  expect for_loads(table, loads) == expected_for_loads(table, loads)
}
