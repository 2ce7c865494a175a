// These tests run the real main on a simulated machine, with the real C code. They're grouped by
// subject: the command line, the files, `loads`, and then `blend`.
import server/scenarios { CommandResult, run_command, write_file }
import ./samples { DrawnName, sample_table, wheat }

const buyer: [u8] = embed "../examples/buyer.json"
const whole_protein_buyer = buyer.replace(`"protein": {"places": 1`, `"protein": {"places": 0`)
const awkward_buyer: [u8] = embed "../test/awkward.json"
const farm: [u8] = embed "../examples/farm.csv"
const reports = embed "../test/reports/"

const usual_header = "name,kg,protein,moisture,undersized\n"
const noted_header = "name,kg,protein,moisture,undersized,note\n"
const example_rows: Text = farm.utf8_lossy().trim_prefix(usual_header)

// These bins hold enough for many trucks.
const large_rows = """
  east,150000,14.2,11.8,3.1
  west,200000,8.8,11.2,2.4
  high,180000,14.6,13.3,3.0
  low,160000,12.1,12.4,4.1
  creek,90000,12.4,12.1,4.2
  silo,3000000,13.9,12.9,3.3
  bunker,4000000,12.2,13.2,4.4
  """

const usual_margins = "--protein-margin 0.2 --moisture-margin 0.2 --undersized-margin 0.5"

fn with_examples(scene: fn()) {
  scenarios.run(main, autostart: false, () => {
    write_file("buyer.json", buyer)
    write_file("farm.csv", farm)
    scene()
  })
}

fn write_bins(rows: Str, header: Str = usual_header, file: Str = "farm.csv") {
  write_file(file, header + rows)
}

fn run_blend(arguments: Str) -> CommandResult {
  run_command("blend buyer.json farm.csv {arguments}")
}

// A run that succeeds, and prints the report that has this name in test/reports.
fn printed(name: Str) -> CommandResult {
  (_, text) = reports.first_where(file => file.0 == name) else panic("no report has that name")
  CommandResult { stdout: text.utf8_lossy() }
}

fn refused(message: Str) -> CommandResult {
  CommandResult { exit_code: 1, stderr: "wheat: {message}\n" }
}

// ---- The command line ----

test "a missing file name, or a weight that no blend can have, is a wrong command line"
    with scenarios {
  with_examples(() => {
    expect run_command("loads buyer.json").exit_code == 2
    expect run_blend("north south --kg {each("1", "2.5", "100000001")}").exit_code == 2
  })
}

test "a margin that isn't 0 to 5 with up to four places is a wrong command line" with scenarios {
  with_examples(() => {
    option = "--{each("protein", "moisture", "undersized")}-margin"
    command = each("loads buyer.json farm.csv", "blend buyer.json farm.csv north south --kg 25000")
    for margin in ["5.0001", "0.12345", "-0.0001", "0.2%", "some", ""] {
      result = run_command("{command} {option} {margin}")
      expect (result.exit_code, result.stdout) == (2, "")
      expect result.stderr.contains(option)
    }
  })
}

test "trucks are a whole number from 1 to 1,000, and only for a blend" with scenarios {
  with_examples(() => {
    write_bins(large_rows)
    wrong = ["0", "1001", "-1", "2.5", "some", "99999999999999999999", ""].map(
      trucks => run_blend("east west --kg 100 --trucks {trucks}")
    )
    for result in wrong + [run_command("loads buyer.json farm.csv --trucks 2")] {
      expect (result.exit_code, result.stdout) == (2, "")
      expect result.stderr.contains("--trucks")
    }
  })
}

test "an option that's given twice is a wrong command line, even with the same value"
    with scenarios {
  with_examples(() => {
    (loads, blend) = ("loads buyer.json farm.csv", "blend buyer.json farm.csv north south")
    margin = "--{each("protein", "moisture", "undersized")}-margin"
    for (command, option) in [
      ("{loads} {margin} 0.2 {margin} 0.1", margin),
      ("{loads} {margin}=0.2 {margin} 0.2", margin),
      ("{blend} {margin} 0 --kg 25000 {margin}=0", margin),
      ("{blend} --kg 25000 --kg 20000", "--kg"),
      ("{blend} --kg=25000 --trucks 2 --kg 25000", "--kg"),
      ("{blend} --kg 25000 --trucks 2 --trucks 1", "--trucks"),
      ("{blend} --trucks 1 --kg 25000 --trucks=1", "--trucks"),
    ] {
      result = run_command(command)
      expect (result.exit_code, result.stdout) == (2, "")
      expect result.stderr.contains("{option} was given twice")
    }
  })
}

// ---- The files ----

test "a bad file is named, and nothing is printed" with scenarios {
  with_examples(() => {
    write_bins(example_rows + "late,5,11,111,3\n", file: "bad.csv")
    expect run_command("loads buyer.json bad.csv")
      == refused("bad.csv: moisture: must be 0 to 100, on line 8")
    expect run_command("loads farm.csv farm.csv")
      == refused("farm.csv: must be JSON, but has a syntax error at byte 0")
    expect run_command("loads lost.json farm.csv") == refused("lost.json: no such file or folder")
  })
}

test "a file whose ditto marks would swallow a load is refused" with scenarios {
  with_examples(() => {
    rows = """
      a,18000,14.2,11.8,3.1,dry
      b,20000,14.2,11.8,3.1,"
      c,21000,14.2,11.8,3.1,"
      """

    write_bins(rows, noted_header)
    command = each("loads buyer.json farm.csv", "blend buyer.json farm.csv a b --kg 25000")
    expect run_command(command)
      == refused("farm.csv: a cell runs over a line, or a quote isn't closed, on line 3")
  })
}

test "a file with wheat under 1% protein is refused" with scenarios {
  with_examples(() => {
    command = each("loads buyer.json farm.csv", "blend buyer.json farm.csv north a --kg 25000")
    message = "farm.csv: protein is under 1%, but readings are percentages (14.2, not 0.142)"
    write_bins("north,18000,14.2,11.8,3.1\na,25000,0.142,0.118,0.031\n")
    expect run_command(command) == refused("{message}, on line 3")

    // The comma in the weight makes up for the missing note.
    write_bins("north,18,000,14.2,11.8,3.1\n", noted_header)
    expect run_command(command) == refused("{message}, on line 2")
  })
}

test "an empty bin may have no protein, and wheat may have just 1%" with scenarios {
  with_examples(() => {
    rows = """
      spare,0,0,0,0,empty
      thin,1000,1,0.1,0,"swept, then bagged"
      """

    write_bins(rows, noted_header)
    expect run_command("loads buyer.json farm.csv") == printed("low_protein_loads.out")
  })
}

test "a misspelled limit is refused, and isn't taken for no limit" with scenarios {
  with_examples(() => {
    write_file("buyer.json", buyer.replace("max_protein", "max_protien"))
    result = run_command("loads buyer.json farm.csv")
    expect (result.exit_code, result.stdout) == (1, "")
    expect result.stderr.contains("max_protien isn't allowed here")
  })
}

// ---- Loads ----

test "the example's loads are graded both ways" with scenarios {
  with_examples(() => {
    expect run_command("loads buyer.json farm.csv") == printed("loads.out")
  })
}

test "readings are shown as the buyer rounds them" with scenarios {
  with_examples(() => {
    write_file(
      "buyer.json",
      """
        \{"rounding": \{"protein": \{"places": 0, "mode": "down"},
                       "moisture": \{"places": 4, "mode": "down"},
                       "undersized": \{"places": 2, "mode": "up"}},
         "grades": [\{"name": "Any", "price": 100, "max_undersized": 3}]}
        """,
    )
    write_bins("a,1000,10.99,12.3456,3.001\n", file: "one.csv")
    row = run_command("loads buyer.json one.csv").stdout.lines()[1]
    expect row.words().list().join(" ")
      == "a 1,000 10% 12.3456% 3.01% (rejected) 0.00 0.00 Any 100.00 undersized over 3%"
  })
}

test "a spreadsheet's file is graded on a table of mixed roundings and tied prices" with scenarios {
  with_examples(() => {
    write_file(
      "buyer.json",
      """
        \{"rounding": \{"protein": \{"places": 1, "mode": "half_even"},
                       "moisture": \{"places": 2, "mode": "up"},
                       "undersized": \{"places": 0, "mode": "down"}},
         "grades": [
           \{"name": "Feed", "price": 230, "max_moisture": 14, "max_undersized": 15},
           \{"name": "Hard", "price": 340,
            "min_protein": 13.1, "max_moisture": 13.5, "max_undersized": 6,
            "deductions": [\{"reading": "moisture", "side": "above", "from": 12.5, "per_point": 8}]},
           \{"name": "Noodle", "price": 340,
            "min_protein": 9.5, "max_protein": 11.5, "max_moisture": 12.5, "max_undersized": 4}]}
        """,
    )
    rows = """
      ,24000,"top, east",3,12,13.05\r
      ,25000,"tie",3,12.501,13.15\r
      ,26000,"soft",4.9,12.5,11.5\r
      ,,,,,\r
      ,21000,"damp",3,12.5001,10\r
      ,19000,"small",5.2,12,10\r
      ,18000,"thin",3,12,9.449\r\n
      """

    write_bins(rows, "\u{feff}note,kg,name,undersized,moisture,protein\r\n")
    expect run_command("loads buyer.json farm.csv") == printed("spreadsheet_loads.out")
  })
}

// ---- Loads with margins ----

test "with margins, each load has its safe grade, its safe price and what's at risk"
    with scenarios {
  with_examples(() => {
    near_limits = """
      on floor,10000,13.15,12,3
      under floor,10000,13.1499,12,3
      on ceiling,10000,11.3499,12,3
      over ceiling,10000,11.35,12,3
      damp,10000,10,13.85,3
      small,10000,10,12,4.55
      """

    write_bins(example_rows + near_limits)
    expect run_command("loads buyer.json farm.csv {usual_margins}") == printed("margin_loads.out")
  })
}

test "margins allow for dips, ties, each way of rounding and wheat astride grades" with scenarios {
  with_examples(() => {
    write_file("buyer.json", awkward_buyer)
    rows = """
      dip,10000,12.0,12,3
      astride,10000,10.55,12,3
      even,10000,11.25,12.8,3
      past even,10000,11.25,12.8001,3
      tie,10000,15,12,2
      other,10000,15,12,2.6
      bone dry,10000,15,0.1,0
      """

    write_bins(rows)
    margins = "--protein-margin 0.25 --moisture-margin 0.25 --undersized-margin 0.5"
    expect run_command("loads buyer.json farm.csv {margins}") == printed("awkward_loads.out")
  })
}

test "any one margin, even of 0, brings in the safe columns" with scenarios {
  with_examples(() => {
    option = "--{each("protein", "moisture", "undersized")}-margin"
    expect run_command("loads buyer.json farm.csv {option} 0").stdout.lines().last()
      == "At risk within the margins: 0.00."
    expect run_command("loads buyer.json farm.csv {option} 5").exit_code == 0
  })
}

test "what's at risk is the difference between two rounded payments" with scenarios {
  with_examples(() => {
    write_bins("sample,15,14.2,11.8,3.1\nbag,35,13.6,11.8,3.1\nswept,0,13,11,3\n")
    expect run_command("loads buyer.json farm.csv --protein-margin 0.2")
      == printed("small_margin_loads.out")
  })
}

test "a file with no loads still has the safe columns and a total" with scenarios {
  with_examples(() => {
    write_bins("")
    expect run_command("loads buyer.json farm.csv --moisture-margin 0.2") == printed("no_loads.out")
  })
}

// ---- Finding a blend's bins, and refusing a blend ----

test "a bin is found by its name as it reads" with scenarios {
  with_examples(() => {
    write_bins(example_rows + "north\u{a0},5,11,11,3\nSu\u{308}d,900,11,11,3\n")
    expect run_blend("north south --kg 100") == refused("more than one bin is named north")
    expect run_blend("Süd south --kg 100").stdout.lines()[1].words().get(1) == "900"
    expect run_blend("Süd Su\u{308}d --kg 1800") == refused("a blend needs two different bins")
  })
}

test "a blend is made just when its names pick out two different bins, and it's made from those" (
  listed: [DrawnName; 3],
  asked: [DrawnName; 2],
) {
  // Each bin's weight says which one it is.
  bins = List.filled_by(3, at => Lot { name: listed[at].build(), kg: at + 1, readings: wheat(12) })
  meant = asked.map(name => bins.filter(bin => listed[bin.kg - 1].label == name.label))
  (first, second) = (asked[0].build(), asked[1].build())
  if meant[0].size == 1 and meant[1].size == 1 and meant[0] != meant[1] {
    blend = choose_blend(sample_table(), bins, first, second, 2)
    expect (blend.first, blend.second) == (meant[0][0], meant[1][0])
  } else {
    expect choose_blend(sample_table(), bins, first, second, 2) fails BadInput { .. }
  }
}

test "a blend that can't be made is refused" with scenarios {
  with_examples(() => {
    expect run_blend("north south --kg 58001") == refused("the two bins hold only 58,000 kg")
    expect run_blend("north north --kg 20000") == refused("a blend needs two different bins")
    expect run_blend("north nor --kg 100") == refused("no bin is named nor")
    expect run_blend("north North --kg 100") == refused("no bin is named North")
    expect run_blend("north west --kg 100") == refused("no bin is named west")

    write_bins(example_rows + "north,5,11,11,3\nswept,0,11,11,3\n")
    expect run_blend("north south --kg 100") == refused("more than one bin is named north")
    expect run_blend("south swept --kg 100") == refused("the bin swept is empty")
  })
}

test "trucks that no one mix can fill are refused, whether or not a mix would gain" with scenarios {
  with_examples(() => {
    expect run_blend("{each("creek flat", "north south")} --kg 25000 --trucks 1000")
      == refused("the two bins can't fill 1,000 trucks of 25,000 kg with one mix")

    write_bins(large_rows)
    for arguments in ["low creek", "east west {usual_margins}"] {
      expect run_blend("{arguments} --kg 25000 --trucks 1000")
        == refused("the two bins can't fill 1,000 trucks of 25,000 kg with one mix")
    }

    // There's wheat enough for both trucks, but neither bin halves into whole kilograms.
    write_bins("creek,25001,12.946,12.1,4.2\nflat,24999,10.4,13.1,3.6\n")
    expect run_blend("creek flat --kg 25000 --trucks 2")
      == refused("the two bins can't fill 2 trucks of 25,000 kg with one mix")

    // The small bin has no kilogram for the third truck.
    write_bins("small,2,14,11,3\nlarge,90000,12,11,3\n")
    expect run_blend("{each("small large", "large small")} --kg 25000 --trucks 3")
      == refused("the two bins can't fill 3 trucks of 25,000 kg with one mix")
  })
}

test "the refusals of a single truck come before that of several" with scenarios {
  with_examples(() => {
    write_bins(example_rows + "swept,0,11,11,3\n")
    expect run_blend("north south --kg 58001 --trucks 2")
      == refused("the two bins hold only 58,000 kg")
    expect run_blend("south swept --kg 25000 --trucks 2") == refused("the bin swept is empty")
    expect run_blend("north north --kg 25000 --trucks 2")
      == refused("a blend needs two different bins")
  })
}

// ---- A blend's ranges and suggestion ----

test "the example's blend has its ranges and a suggestion" with scenarios {
  with_examples(() => {
    expect run_blend("north south --kg 25000") == printed("blend.out")
  })
}

test "a range shows its span of prices, and a suggestion its nearest limit" with scenarios {
  with_examples(() => {
    lines =
      run_blend("gully north --kg 20000").stdout.lines().map(line => line.words().list().join(" "))
    expect lines.has(
      "6,072 to 7,812 13,928 to 12,188 Hard 336.80 to 339.40 gully Hard 340.00 deductions"
    )
    expect lines.has("Suggested blend: 7,812 kg of gully and 12,188 kg of north.")
    expect lines.last() == "Careful: with 1 kg more of gully in the load, it's Standard."
  })
}

test "a load that empties both bins has one mix, which needn't be worth making" with scenarios {
  with_examples(() => {
    expect run_blend("north ridge --kg 40000").stdout.ends_with(
      "0 of 1 mix.\n\nNo mix both reaches a better grade and earns more than its wheat would unblended.\n"
    )
  })
}

// ---- "Careful" lines ----

test "a suggestion that's on a limit has its caution even if it empties the bins" with scenarios {
  with_examples(() => {
    // Together they have exactly 12.95% protein, which only just rounds up to Hard's limit.
    write_bins(example_rows + "high,10000,13.9,11,3\nlow,10000,12,11,3\n")
    expect run_blend("high low --kg 20000").stdout.lines().last()
      == "Careful: with 1 kg less of high in the load, it's Standard."
    expect run_blend("low high --kg 20000").stdout.lines().last()
      == "Careful: with 1 kg more of low in the load, it's Standard."
  })
}

test "a suggestion that's a kilogram from a loss in the same grade has a caution" with scenarios {
  with_examples(() => {
    write_file("buyer.json", whole_protein_buyer)
    write_bins("a,25000,15.5,11,3\nb,25000,11.4,11,3\n")
    expect run_blend("a b --kg 25000") == printed("near_loss_blend.out")

    loss = "in the load, it earns 8,625.00, against 8,628.04 unblended.\n"
    expect run_blend("b a --kg 25000").stdout.ends_with("Careful: with 1 kg more of b {loss}")
    expect run_blend("a b --kg 25000 --moisture-margin 0.1").stdout
      .contains("Careful: with 1 kg less of a {loss}Within the margins it's safe as Hard")

    // The figures are for one truck, and b has no kilogram to spare.
    write_bins("a,37806,15.5,11,3\nb,12194,11.4,11,3\n")
    expect run_blend("a b --kg 25000 --trucks 2").stdout
      .contains("Careful: with 1 kg less of a {loss}For 2 trucks: ")
  })
}

test "a grade that only one mix reaches has a caution on each side" with scenarios {
  with_examples(() => {
    write_file(
      "buyer.json",
      """
        \{"rounding": \{"protein": \{"places": 4, "mode": "down"},
                       "moisture": \{"places": 4, "mode": "down"},
                       "undersized": \{"places": 4, "mode": "down"}},
         "grades": [\{"name": "Narrow", "price": 400, "min_protein": 11, "max_protein": 11},
                    \{"name": "High", "price": 200, "min_protein": 11}]}
        """,
    )
    write_bins("east,20000,14,11,3\nwest,20000,9,11,3\n")
    expect run_blend("east west --kg 25000") == printed("narrow_blend.out")
  })
}

// ---- Blends with margins ----

test "with margins, a blend has safe grades, a safe suggestion and its cost" with scenarios {
  with_examples(() => {
    expect run_blend("north south --kg 25000 {usual_margins}") == printed("margin_blend.out")
  })
}

test "margins of zero give the same suggestion, with its caution" with scenarios {
  with_examples(() => {
    expect run_blend("north south --kg 25000 --moisture-margin 0")
      == printed("zero_margin_blend.out")
  })
}

test "if no mix is safe, the report still says what the best one would gain" with scenarios {
  with_examples(() => {
    write_bins(example_rows + "high,10000,13.9,12,3\nlow,10000,12,12,3\n")
    expect run_blend("high low --kg 20000 --protein-margin 0.1") == printed("unsafe_blend.out")
    expect run_blend("north ridge --kg 40000 --protein-margin 0.1").stdout.lines().last()
      == "No mix safely reaches a better grade and earns more than its wheat would unblended."
  })
}

test "a mix's grade may upgrade one bin, and its safe grade the other" with scenarios {
  with_examples(() => {
    write_file(
      "buyer.json",
      """
        \{"rounding": \{"protein": \{"places": 1, "mode": "half_up"},
                       "moisture": \{"places": 1, "mode": "half_up"},
                       "undersized": \{"places": 1, "mode": "half_up"}},
         "grades": [
           \{"name": "Mill", "price": 300, "min_protein": 11, "max_moisture": 13,
            "bonuses": [\{"reading": "protein", "side": "above", "from": 11, "per_point": 40}],
            "deductions": [\{"reading": "moisture", "side": "above", "from": 12, "per_point": 40}]},
           \{"name": "Prime", "price": 310, "min_protein": 12, "max_moisture": 14}]}
        """,
    )
    write_bins(example_rows + "dry,600,11.0,10,3\nwet,1000,13.0,13.9,3\n")
    expect run_blend("dry wet --kg 1000 --moisture-margin 1") == printed("crossed_blend.out")
  })
}

// ---- Several trucks ----

test "with trucks, the report ends with their totals" with scenarios {
  with_examples(() => {
    write_bins(large_rows)
    expect run_blend("east west --kg 25000 --trucks 3") == printed("trucks_blend.out")
    expect run_blend("silo bunker --kg 2777 --trucks 1000") == printed("most_trucks_blend.out")
  })
}

test "with trucks and margins, the safe total comes last" with scenarios {
  with_examples(() => {
    write_bins(large_rows)
    expect run_blend("low high --kg 24333 --protein-margin 0.2 --moisture-margin 0.2 --trucks 6")
      == printed("trucks_margin_blend.out")
    expect run_blend("west east --kg 25000 {usual_margins} --trucks 1")
      == printed("one_truck_blend.out")
  })
}

test "a caution comes before the lines about margins, and those before the totals" with scenarios {
  with_examples(() => {
    write_file("buyer.json", whole_protein_buyer)
    write_bins("a,40000,15.5,11,3\nb,50000,11.4,11,3\n")
    expect run_blend("a b --kg 25000 --trucks 2 --moisture-margin 0.1")
      == printed("every_line_blend.out")
  })
}

test "with no suggestion there are no totals" with scenarios {
  with_examples(() => {
    expect run_blend("north ridge --kg 40000 --trucks 1 --protein-margin 0.1")
      == printed("one_mix_blend.out")
    write_bins(large_rows)
    expect run_blend("low creek --kg 25000 --trucks 2") == printed("trucks_no_mix_blend.out")
    expect run_blend("east west --kg 25000 --protein-margin 3 --trucks 4")
      == printed("trucks_unsafe_blend.out")
  })
}

test "with trucks, only the mixes that the bins can supply for them all are considered"
    with scenarios {
  with_examples(() => {
    expect run_blend("north south --kg 25000 --trucks 2") == printed("two_trucks_blend.out")
    write_bins("north,8999,14.2,11.8,3.1\nsouth,70000,8.8,11.2,2.4\n")
    expect run_blend("north south --kg 25000 --protein-margin 0.3 --trucks 3")
      == printed("short_bins_margin_blend.out")
  })
}

test "the mix changes once the trucks would need more of it than a bin holds" with scenarios {
  with_examples(() => {
    write_bins(large_rows)
    expect run_blend("east west --kg 25000 --trucks 9").stdout
      .contains("For 9 trucks: 27,090 kg of east and 197,910 kg of west.\n")
    expect run_blend("east west --kg 25000 --trucks 10").stdout
      .contains("For 10 trucks: 50,000 kg of east and 200,000 kg of west.\n")
    expect run_blend("west east --kg 25000 --trucks 10").stdout
      .contains("For 10 trucks: 200,000 kg of west and 50,000 kg of east.\n")
  })
}
