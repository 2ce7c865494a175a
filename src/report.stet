// Words the results for the farmer.
import unicode { Align }
import ./comparison { Letdown }
import ./grades { Grade, Limit, Money, Offer, Table, payment, price_of }
import ./lots { Lot }
import ./readings { FourPlaces, Measure, Percent, Rounded, Roundings }

pub fn loads(table: Table, lots: [Lot]) -> Text {
  var rows = List<List<Text>>(), letdowns = 0
  for lot in lots {
    readings = table.rounding.round_load(lot.readings)
    offer = table.best_offer(readings)
    promise = comparison.promise_for_load(table, lot.readings)
    letdown = comparison.letdown(table, readings, promise)
    if letdown is not none { letdowns += 1 }

    var row: List<Text> = [lot.name, lot.kg.with_commas()]
    row.append(Measure.all.map(measure => reading_text(table.rounding, readings, measure)))
    row.append([
      grade_name(table, offer?.grade),
      money(price_of(offer)),
      money(payment(price_of(offer), lot.kg)),
      grade_name(table, promise?.grade),
      money(price_of(promise)),
      letdown_text(table, promise, letdown),
    ])
    rows.push(row)
  }

  count = lots.size.with_noun("load", "loads")
  format_table(load_columns, rows) + "\nThe old estimate disappoints on {letdowns} of {count}.\n"
}

type Column = (Str, Align)

const load_columns: [Column] = [
  ("Load", :left),
  ("kg", :right),
  ("Protein", :right),
  ("Moisture", :right),
  ("Undersized", :right),
  ("Grade", :left),
  ("Price", :right),
  ("Payment", :right),
  ("Old grade", :left),
  ("Old price", :right),
  ("Disappoints", :left),
]

fn format_table(columns: [Column], take rows: List<List<Text>>) -> Text {
  rows.insert(0, columns.map(column => Text(column.0)))
  unicode.format_table(rows, columns.map(column => column.1))
}

fn grade_name(table: Table, grade: Size?) -> Text {
  if grade is some(at) { table.grades[at].name } else { "(rejected)" }
}

fn letdown_text(table: Table, promise: Offer?, letdown: Letdown?) -> Text {
  (some(promised), some(reason)) = (promise, letdown) else return ""
  match reason {
    :misses(limit) => miss_text(table.grades[promised.grade], limit)
    :deductions => "deductions"
  }
}

fn miss_text(grade: Grade, limit: Limit) -> Text {
  match limit {
    :protein_floor => "protein under {percent(grade.min_protein)}"
    :protein_ceiling => "protein over {percent(grade.max_protein)}"
    :moisture => "moisture over {percent(grade.max_moisture)}"
    :undersized => "undersized over {percent(grade.max_undersized)}"
  }
}

// Shows as many places as the buyer keeps. The digits that are dropped are all zeros.
fn reading_text(roundings: Roundings, readings: Rounded, measure: Measure) -> Text {
  digits = readings.get(measure).text()
  dropped = FourPlaces.places - roundings.get(measure).places
  digits.first_bytes(digits.size - dropped).trim_suffix(".") + "%"
}

fn percent(value: Percent) -> Text { value.text().without_trailing_zeros() + "%" }

fn money(amount: Money) -> Text { amount.text().with_commas() }
