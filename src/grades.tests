import ./samples { DrawnName, feed, hard, noodle, sample_table, standard, table_of, wheat }

fn grade_of(load: Readings) -> Size? { sample_table().offer_for_load(load)?.grade }
fn price_paid(table: Table, load: Readings) -> Price { price_of(table.offer_for_load(load)) }

test "a reading that rounds onto a limit meets it, and the next one down or up misses" {
  expect grade_of(wheat(12.95)) == hard
  expect grade_of(wheat(12.9499)) == standard
  expect grade_of(wheat(13, moisture: 13.5499)) == hard
  expect grade_of(wheat(13, moisture: 13.55)) == feed
  expect grade_of(wheat(13, undersized: 5.0499)) == hard
  expect grade_of(wheat(13, undersized: 5.05)) == feed
}

test "more protein can mean a worse grade" {
  expect grade_of(wheat(11.5499)) == noodle
  expect grade_of(wheat(11.55)) == standard
}

test "a load that meets no grade is rejected" {
  expect grade_of(wheat(13, moisture: 14.05)) is none
  expect price_paid(sample_table(), wheat(13, moisture: 14.05)) == 0
}

test "bonuses and deductions count rounded points, as far as their end" {
  table = sample_table()
  expect price_paid(table, wheat(13)) == 340
  expect price_paid(table, wheat(13.74)) == 343.50
  expect price_paid(table, wheat(17)) == 350
  expect price_paid(table, wheat(14, moisture: 13.2)) == 339.40
}

fn low_protein_deduction(to: Percent?, per_point: Rate) -> Adjustment {
  Adjustment { reading: :protein, side: :below, from: 12, to, per_point }
}

test "an adjustment can count downward" {
  table = table_of([Grade { name: "A", price: 300, deductions: [low_protein_deduction(10, 4)] }])
  expect price_paid(table, wheat(12.5)) == 300
  expect price_paid(table, wheat(11.5)) == 298
  expect price_paid(table, wheat(8)) == 292
}

test "a price is rounded once, after its adjustments are added up" {
  tiny = low_protein_deduction(none, 0.03)  // This takes 0.3 cents for each tenth of a point.
  table = table_of([Grade { name: "A", price: 300, deductions: [tiny, tiny, tiny, tiny, tiny] }])
  expect price_paid(table, wheat(11.9)) == 299.99
}

test "deductions stop at a price of zero" {
  deductions: Adjustments = [low_protein_deduction(none, 200)]
  expect table_of([Grade { name: "A", price: 300, deductions }]).offer_for_load(wheat(5))
    == Offer { grade: 0, price: 0 }
}

test "deductions can make a cheaper grade the best-paying one, and a tie goes to the first" {
  table = table_of([
    Grade { name: "Dear", price: 300, deductions: [low_protein_deduction(none, 10)] },
    Grade { name: "Cheap", price: 290 },
  ])
  expect table.offer_for_load(wheat(11)) == Offer { grade: 0, price: 290 }
  expect table.offer_for_load(wheat(10.9)) == Offer { grade: 1, price: 290 }
}

test "the highest price on the heaviest load fits" {
  bonus = Adjustment { reading: :protein, side: :above, from: 0, to: none, per_point: 10_000 }
  table = table_of([Grade { name: "A", price: 1_000_000, bonuses: List.filled(100, bonus) }])
  expect payment(price_paid(table, wheat(100)), 100_000_000) == 10_100_000_000_000
}

expect payment(339.45, 100) == 33.95
expect payment(339.44, 100) == 33.94

const example_table: [u8] = embed "../examples/buyer.json"

fn example_text() -> Text { example_table.utf8_lossy() }

test "the example file is the sample table" { expect Table.parse(example_text()) == sample_table() }

fn refusal_with(before: Str, after: Str) -> Text {
  _ = Table.parse(example_text().replace(before, after)) catch e { return "{e}" }
  "accepted"
}

test "a mistake in a table is refused, with its place" {
  expect refusal_with("max_protein", "max_protien")
    == `"grades[1]": line 20: max_protien isn't allowed here. Did you mean max_protein?`
  expect refusal_with(`"max_protein": 11.5`, `"max_protein": 9.4`)
    == `"grades[1]": min_protein is above max_protein`
  expect refusal_with(`"max_moisture": 14.0`, `"max_moisture": 140`)
    == `"grades[3].max_moisture": must be 0 to 100`
  expect refusal_with(`"to": 15.0`, `"to": 12.0`)
    == `"grades[0].bonuses[0]": "to" must be on the given side of "from"`
  expect refusal_with("340.00", "340.005")
    == `"grades[0].price": must have at most 2 digits after the point`
  expect refusal_with("340.00", "0") == `"grades[0].price": must be more than 0 and at most 1000000`
  expect refusal_with("8.00", "-8.00") == `"grades[0].deductions[0].per_point": must be 0 to 10000`
  expect refusal_with("Noodle", "Hard") == `"grades": must list grades, each with its own name`
  expect refusal_with("Noodle", " ") == `"grades[1].name": must be one line of text, and not blank`
  expect refusal_with(`"places": 1`, `"places": 5`) == `"rounding.protein.places": must be 0 to 4`
  expect refusal_with("half_up", "nearest")
    == `"rounding.protein.mode": must be half_up, half_even, down or up`
}

test "a grade's name is refused if the report would read as another grade, or as none" {
  expect refusal_with("Noodle", "Hard ") == `"grades": must list grades, each with its own name`
  expect refusal_with("Noodle", "(rejected)")
    == `"grades[1].name": is how the report shows wheat with no grade`
  expect refusal_with("Noodle", "\u{ad}")
    == `"grades[1].name": must be one line of text, and not blank`
}

test "a table is accepted just when a reader can tell all of its answers apart" (
  first: DrawnName,
  second: DrawnName,
) {
  text = example_text().replace("Hard", first.build()).replace("Feed", second.build())
  if Set.of([first.label, second.label, :rejected]).size == 3 {
    expect Table.parse(text).grades.map(grade => grade.name)
      == [first.build(), "Noodle", "Standard", second.build()]
  } else {
    expect Table.parse(text) fails json.Error { .. }
  }
}

test "a limit is refused if it could be read in two ways" {
  expect refusal_with(`"max_protein": 11.5`, `"max_protein": 11.5, "max_protein": 20`)
    == `"grades[1].max_protein": appears twice`
  expect refusal_with(`"max_protein": 11.5`, `"max_protein": null`)
    == `"grades[1].max_protein": is null`
  expect refusal_with(`"max_protein": 11.5`, `"max_protein": 11.50001`)
    == `"grades[1].max_protein": must have at most 4 digits after the point`
}

test "an adjustment has to end on its own side" {
  wrong_side = `"grades[0].bonuses[0]": "to" must be on the given side of "from"`
  bonus = `"above", "from": 13.0, "to": 15.0`
  expect refusal_with(bonus, `"below", "from": 13.0, "to": 12.9`) == "accepted"
  expect refusal_with(bonus, `"below", "from": 13.0, "to": 13.0`) == wrong_side
  expect refusal_with(bonus, `"below", "from": 13.0, "to": 15.0`) == wrong_side
  expect refusal_with(bonus, `"above", "from": 13.0, "to": 13.0`) == wrong_side
}

test "a limit that the table leaves out turns no wheat away" {
  rounding = example_text().cut_text(`"grades"`).0
  table = Table.parse(rounding + `"grades": [{"name": "Any", "price": 100}]}`)
  load = wheat(each(0, 100), each(0, 100), each(0, 100))
  expect table.offer_for_load(load) == Offer { grade: 0, price: 100 }
}
