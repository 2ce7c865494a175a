// Words the results for the farmer.
import unicode { Align }
import ./appraisals { Appraisal, AppraisedLoad }
import ./blends { Blend, Caution, Figures, Trucks }
import ./comparison { Letdown }
import ./grades { Grade, Limit, Money, Offer, Table, price_of, rejected_label }
import ./lots { Lot }
import ./ranges { MixRange }
import ./readings { FourPlaces, Measure, Percent, Rounded, Roundings }

pub fn for_loads(appraisal: Appraisal) -> Text {
  var columns = lot_columns("Load") + [("Payment", :right)]
  var summary = tally(appraisal.count_letdowns(), appraisal.loads.size.with_noun("load", "loads"))
  if appraisal.has_margins {
    columns += safe_columns + [("At risk", :right)]
    summary.add("At risk within the margins: {money(appraisal.cents_at_risk())}.\n")
  }

  rows = appraisal.loads.map(load => load_cells(appraisal, load))
  format_table(columns + promise_columns, rows) + summary
}

fn load_cells(appraisal: Appraisal, load: AppraisedLoad) -> List<Text> {
  table = appraisal.table
  var cells = lot_cells(table, load.lot, load.readings, load.offer) + [money(load.paid.units)]
  if appraisal.has_margins {
    safe = load.safe_offer
    cells += [
      grade_name(table, safe?.grade),
      money(price_of(safe).units),
      money(load.at_risk.units),
    ]
  }

  cells + promise_cells(table, load.promise, load.letdown)
}

pub fn for_blend(blend: Blend, shows_totals: Bool = false) -> Text {
  "{bins_text(blend)}\n{ranges_text(blend)}\n{suggestion_text(blend, shows_totals)}"
}

fn bins_text(blend: Blend) -> Text {
  (table, first, second) = (blend.table, blend.first, blend.second)
  format_table(lot_columns("Bin"), [
    lot_cells(table, first, table.rounding.round_load(first.readings), blend.first_offer),
    lot_cells(table, second, table.rounding.round_load(second.readings), blend.second_offer),
  ])
}

fn ranges_text(blend: Blend) -> Text {
  mix_ranges = ranges.compare(blend)
  var columns: List<Column> = [
    ("kg of {blend.first.name}", :right),
    ("kg of {blend.second.name}", :right),
    ("Grade", :left),
    ("Price", :right),
    ("Upgrades", :left),
  ]

  if blend.has_margins() { columns += safe_columns }

  format_table(columns + promise_columns, mix_ranges.map(range => range_cells(blend, range)))
    + tally(ranges.count_letdowns(mix_ranges), blend.count_mixes().with_noun("mix", "mixes"))
    + supply_text(blend)
}

fn supply_text(blend: Blend) -> Text {
  if not blend.leaves_out_mixes() { return "" }
  "Only mixes that the bins can supply for {trucks_text(blend.trucks)} are shown.\n"
}

fn trucks_text(trucks: Trucks) -> Text { trucks.with_noun("truck", "trucks").with_commas() }

fn tally(letdowns: Int, out_of: Str) -> Text {
  "\nThe old estimate disappoints on {letdowns.with_commas()} of {out_of.with_commas()}.\n"
}

fn range_cells(blend: Blend, range: MixRange) -> List<Text> {
  outcome = range.outcome
  var upgraded = List<Text>()
  if outcome.upgrades_first { upgraded.push(blend.first.name) }
  if outcome.upgrades_second { upgraded.push(blend.second.name) }

  var cells: List<Text> = [
    span(range.least.with_commas(), range.most.with_commas()),
    span((blend.kg - range.least).with_commas(), (blend.kg - range.most).with_commas()),
    grade_name(blend.table, outcome.grade),
    span(money(range.lowest_price.units), money(range.highest_price.units)),
    upgraded.join(", "),
  ]

  if blend.has_margins() {
    cells.push(grade_name(blend.table, outcome.safe_grade))
    cells.push(span(money(range.lowest_safe_price.units), money(range.highest_safe_price.units)))
  }

  cells + promise_cells(blend.table, outcome.promise, outcome.letdown)
}

fn span(from: Str, to: Str) -> Text {
  if from == to { from } else { "{from} to {to}" }
}

// The end of a blend's report, with its lines in the order in which they're printed.
fn suggestion_text(blend: Blend, shows_totals: Bool) -> Text {
  mix = blend.suggest() else {
    aim = "reaches a better grade and earns more than its wheat would unblended"
    if not blend.has_margins() { return "No mix both {aim}.\n" }
    return "No mix safely {aim}.\n" + gain_without_margins_text(blend)
  }

  truck = blend.one_truck(mix)
  grade = grade_name(blend.table, blend.offer_at(mix.first_kg)?.grade)
  readings = readings_text(blend.table.rounding, blend.readings_at(mix.first_kg))
  var text = "Suggested blend: {weights_text(blend, truck)}.\n"
  text.add("It's {grade}, with {readings}.\n")
  text.add("It earns {earnings_text(truck.paid, truck.paid_apart)}.\n")

  // The best mix is often the last one before a limit or a step in price, which is a risk.
  for (change, word) in [(-1, "less"), (1, "more")] {
    caution = blend.caution(mix.first_kg, mix.first_kg + change) else continue
    text.add("Careful: with 1 kg {word} of {blend.first.name} in the load, ")
    text.add("{caution_text(blend.table, caution)}.\n")
  }

  if blend.has_margins() {
    safe_grade = grade_name(blend.table, blend.safe_offer_at(mix.first_kg)?.grade)
    text.add("Within the margins it's safe as {safe_grade}, ")
    text.add("and earns at least {money(truck.safe_paid.units)}.\n")
    text.add(gain_without_margins_text(blend))
  }

  if shows_totals {
    totals = blend.totals(mix)
    text.add("For {trucks_text(blend.trucks)}: {weights_text(blend, totals)}.\n")
    text.add("In all that earns {earnings_text(totals.paid, totals.paid_apart)}.\n")
    if blend.has_margins() {
      text.add("Within the margins that earns at least {money(totals.safe_paid.units)}.\n")
    }
  }

  text
}

// Shows what the margins cost the farmer. It's empty if no mix would gain even without them.
fn gain_without_margins_text(blend: Blend) -> Text {
  plain = blend.without_margins()
  mix = plain.suggest() else return ""
  "With no margins, the best mix gains {money(plain.gain_at(mix.first_kg).units)}.\n"
}

fn caution_text(table: Table, caution: Caution) -> Text {
  match caution {
    :other_grade(grade) => "it's {grade_name(table, grade)}"
    :loss(paid, paid_apart) => "it earns {earnings_text(paid, paid_apart)}"
  }
}

fn earnings_text(paid: Money, paid_apart: Money) -> Text {
  "{money(paid.units)}, against {money(paid_apart.units)} unblended"
}

fn readings_text(roundings: Roundings, readings: Rounded) -> Text {
  texts = Measure.all.map(measure => "{reading_text(roundings, readings, measure)} {measure.name}")
  texts.join(", ")
}

fn weights_text(blend: Blend, figures: Figures) -> Text {
  first = "{figures.first_kg.with_commas()} kg of {blend.first.name}"
  second = "{figures.second_kg.with_commas()} kg of {blend.second.name}"
  "{first} and {second}"
}

type Column = (Text, Align)

fn lot_columns(title: Str) -> List<Column> {
  [
    (title, :left),
    ("kg", :right),
    ("Protein", :right),
    ("Moisture", :right),
    ("Undersized", :right),
    ("Grade", :left),
    ("Price", :right),
  ]
}

fn lot_cells(table: Table, lot: Lot, readings: Rounded, offer: Offer?) -> List<Text> {
  var cells: List<Text> = [lot.name, lot.kg.with_commas()]
  for measure in Measure.all { cells.push(reading_text(table.rounding, readings, measure)) }
  cells + [grade_name(table, offer?.grade), money(price_of(offer).units)]
}

const safe_columns: List<Column> = [("Safe grade", :left), ("Safe price", :right)]

const promise_columns: List<Column> = [
  ("Old grade", :left),
  ("Old price", :right),
  ("Disappoints", :left),
]

fn promise_cells(table: Table, promise: Offer?, letdown: Letdown?) -> List<Text> {
  [
    grade_name(table, promise?.grade),
    money(price_of(promise).units),
    letdown_text(table, promise, letdown),
  ]
}

fn format_table(columns: [Column], take rows: List<List<Text>>) -> Text {
  rows.insert(0, columns.map(column => column.0))
  unicode.format_table(rows, columns.map(column => column.1))
}

fn grade_name(table: Table, grade: Size?) -> Text {
  if grade is some(at) { table.grade_at(at).name } else { rejected_label }
}

fn letdown_text(table: Table, promise: Offer?, letdown: Letdown?) -> Text {
  (some(promised), some(reason)) = (promise, letdown) else return ""
  match reason {
    :misses(limit) => miss_text(table.grade_at(promised.grade), limit)
    :deductions => "deductions"
  }
}

fn miss_text(grade: Grade, limit: Limit) -> Text {
  match limit {
    :protein_floor => "protein under {percent(grade.min_protein)}"
    :protein_ceiling => "protein over {percent(grade.max_protein)}"
    :moisture => "moisture over {percent(grade.max_moisture)}"
    :undersized => "undersized over {percent(grade.max_undersized)}"
  }
}

// Shows as many places as the buyer keeps. The digits that are dropped are all zeros.
fn reading_text(roundings: Roundings, readings: Rounded, measure: Measure) -> Text {
  digits = readings.get(measure).text()
  dropped = FourPlaces.places - roundings.get(measure).places
  digits.first_bytes(digits.size - dropped).trim_suffix(".") + "%"
}

fn percent(value: Percent) -> Text { value.text().without_trailing_zeros() + "%" }

// Takes cents, since the total at risk can be more than a Money holds. No amount is negative.
fn money(cents: i128) -> Text {
  "{(cents / 100).text().with_commas()}.{Int(cents % 100).zero_pad(2)}"
}
