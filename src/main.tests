// These tests run the real main on a simulated machine, with the real C code.
import server/scenarios { CommandResult, run_command, write_file }

const buyer: [u8] = embed "../examples/buyer.json"
const farm: [u8] = embed "../examples/farm.csv"

fn with_examples(scene: fn()) {
  scenarios.run(main, autostart: false, () => {
    write_file("buyer.json", buyer)
    write_file("farm.csv", farm)
    scene()
  })
}

fn refused(message: Str) -> CommandResult {
  CommandResult { exit_code: 1, stderr: "wheat: {message}\n" }
}

const loads_report: [u8] = embed "../test/loads.out"

test "the example's loads are graded both ways" with scenarios {
  with_examples(() => {
    expect run_command("loads buyer.json farm.csv")
      == CommandResult { stdout: loads_report.utf8_lossy() }
  })
}

test "readings are shown as the buyer rounds them" with scenarios {
  with_examples(() => {
    write_file(
      "buyer.json",
      """
        \{"rounding": \{"protein": \{"places": 0, "mode": "down"},
                       "moisture": \{"places": 4, "mode": "down"},
                       "undersized": \{"places": 2, "mode": "up"}},
         "grades": [\{"name": "Any", "price": 100, "max_undersized": 3}]}
        """,
    )
    write_file("one.csv", "name,kg,protein,moisture,undersized\na,1000,10.99,12.3456,3.001\n")
    row = run_command("loads buyer.json one.csv").stdout.lines()[1]
    expect row.words().list().join(" ")
      == "a 1,000 10% 12.3456% 3.01% (rejected) 0.00 0.00 Any 100.00 undersized over 3%"
  })
}

test "a bad file is named, and nothing is printed" with scenarios {
  with_examples(() => {
    write_file("bad.csv", farm.utf8_lossy() + "late,5,11,111,3\n")
    expect run_command("loads buyer.json bad.csv")
      == refused("bad.csv: moisture: must be 0 to 100, on line 8")
    expect run_command("loads farm.csv farm.csv")
      == refused("farm.csv: must be JSON, but has a syntax error at byte 0")
    expect run_command("loads lost.json farm.csv") == refused("lost.json: no such file or folder")
    expect run_command("loads buyer.json").exit_code == 2
  })
}
