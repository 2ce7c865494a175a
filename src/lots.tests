import ./samples { wheat }

const header = "name,kg,protein,moisture,undersized\n"

test "columns are found by name, and readings aren't rounded" {
  expect parse("kg, name, note, undersized, moisture, protein\r\n900, top, dry, 3, 11, 11.4449\r\n")
    == [Lot { name: "top", kg: 900, readings: wheat(11.4449) }]
}

expect parse(header).is_empty()
expect parse(header + "a,10,11.50000,11,3")[0].readings == wheat(11.5)

fn refusal_of(text: Str) -> Text {
  _ = parse(text) catch e { return "{e}" }
  "accepted"
}

test "a mistake in a row is refused, with its place" {
  expect refusal_of(header + "a,10.5,11,11,3") == "kg: must be a whole number, on line 2"
  expect refusal_of(header + "a,-1,11,11,3") == "kg: must be 0 to 100000000, on line 2"
  expect refusal_of(header + "a,100000001,11,11,3") == "kg: must be 0 to 100000000, on line 2"
  expect refusal_of(header + "a,10,11.44449,11,3")
    == "protein: must be a number with at most 4 decimal places, on line 2"
  expect refusal_of(header + "a,10,11,101,3") == "moisture: must be 0 to 100, on line 2"
  expect refusal_of(header + "a,10,11,11,")
    == "undersized: is empty, but must be a number with at most 4 decimal places, on line 2"
  expect refusal_of(header + "\"a\nb\",10,11,11,3")
    == "name: must be one line of text, and not blank, on line 2"
  expect refusal_of(header + "a,10,11,11")
    == "a row has a different number of cells than the header, on line 2"
  expect refusal_of("name,kg,protein,moisture,undersized,protein\na,10,11,11,3,14")
    == "two columns have the same name, on line 1"
  expect refusal_of("name,kg,protein,moisture\n")
    == "undersized: there's no column with this name, on line 1"
}
