import ./samples { wheat }

const header = "name,kg,protein,moisture,undersized\n"

test "columns are found by name, and readings aren't rounded" {
  expect parse("kg, name, note, undersized, moisture, protein\r\n900, top, dry, 3, 11, 11.4449\r\n")
    == [Lot { name: "top", kg: 900, readings: wheat(11.4449) }]
}

expect parse(header).is_empty()
expect parse(header + "a,10,11.50000,11,3")[0].readings == wheat(11.5)

fn refusal_of(text: Str) -> Text {
  _ = parse(text) catch e { return "{e}" }
  "accepted"
}

test "a mistake in a row is refused, with its place" {
  expect refusal_of(header + "a,10.5,11,11,3") == "kg: must be a whole number, on line 2"
  expect refusal_of(header + "a,-1,11,11,3") == "kg: must be 0 to 100000000, on line 2"
  expect refusal_of(header + "a,100000001,11,11,3") == "kg: must be 0 to 100000000, on line 2"
  expect refusal_of(header + "a,10,11.44449,11,3")
    == "protein: must be a number with at most 4 decimal places, on line 2"
  expect refusal_of(header + "a,10,11,101,3") == "moisture: must be 0 to 100, on line 2"
  expect refusal_of(header + "a,10,11,11,")
    == "undersized: is empty, but must be a number with at most 4 decimal places, on line 2"
  expect refusal_of(header + "\"a\nb\",10,11,11,3")
    == "a cell runs over a line, or a quote isn't closed, on line 2"
  expect refusal_of(header + " ,10,11,11,3")
    == "name: must be one line of text, and not blank, on line 2"
  expect refusal_of(header + "a,10,11,11")
    == "a row has a different number of cells than the header, on line 2"
  expect refusal_of("name,kg,protein,moisture,undersized,protein\na,10,11,11,3,14")
    == "two columns have the same name, on line 1"
  expect refusal_of("name,kg,protein,moisture\n")
    == "undersized: there's no column with this name, on line 1"
}

table Note      | text: Str          | runs_over: Bool {
  empty         | ""                 | false
  plain         | "dry"              | false
  with_comma    | "\"dry, clean\""   | false
  quoted_ditto  | "\"\"\"\""         | false
  ditto         | "\""               | true
  split_by_lf   | "\"dry\nclean\""   | true
  split_by_crlf | "\"dry\r\nclean\"" | true
  split_by_cr   | "\"dry\rclean\""   | true
}

type Line = load(Note) | blank | blank_cells
type Column = Int where 0 <= it <= 5

fn with_note(take cells: List<Text>, column: Column, note: Note) -> Text {
  cells.insert(column, note.text)
  cells.join(",")
}

test "each load in a file is read, unless a cell runs over a line and its row is named" (
  heading: Note,
  lines: List<Line>,
  column: Column,
  has_crlf: Bool,
  has_last_ending: Bool,
) {
  var rows: List<Text> = [
    with_note(["name", "kg", "protein", "moisture", "undersized"], column, heading),
  ]
  var listed = List<Lot>(), first_split: Int? = if heading.runs_over { 1 } else { none }
  for line in lines {
    number = rows.size + 1
    match line {
      :blank => rows.push("")
      :blank_cells => rows.push(",,,,,")
      :load(note) => {
        rows.push(with_note(["load {number}", "900", "12", "11", "3"], column, note))
        listed.push(Lot { name: "load {number}", kg: 900, readings: wheat(12) })
        if note.runs_over and first_split is none { first_split = number }
      }
    }
  }

  if has_last_ending { rows.push("") }
  text = rows.join(if has_crlf { "\r\n" } else { "\n" })
  if first_split is some(number) {
    expect refusal_of(text) == "a cell runs over a line, or a quote isn't closed, on line {number}"
  } else {
    expect parse(text) == listed
  }
}

test "a name may be quoted, and a ditto mark that runs into its quote is refused" {
  row = "\"top, east\",900,12,11,3"
  expect parse(header + row) == [Lot { name: "top, east", kg: 900, readings: wheat(12) }]
  expect refusal_of("note,{header}\",{row}")
    == "there's text after a cell's closing quote, on line 2 "
      + "(a quote inside a quoted cell has to be doubled)"
}

test "a quote that isn't closed is found behind a byte-order mark" {
  expect refusal_of("\u{feff}\"note\nmore\",{header}")
    == "a cell runs over a line, or a quote isn't closed, on line 1"
}

test "a row is refused just if it has weight and under 1% protein, whatever else it reads" (
  kg: Kg,
  readings: Readings,
) {
  protein = each(readings.protein, 0, 0.9999, 1)
  text = "{header}a,900,12,11,3\nb,{kg},{protein},{readings.moisture},{readings.undersized}\n"
  if kg > 0 and protein.units < 10_000 {
    expect refusal_of(text)
      == "protein is under 1%, but readings are percentages (14.2, not 0.142), on line 3"
  } else {
    expect parse(text)[1] == Lot { name: "b", kg, readings: Readings { ..readings, protein } }
  }
}
