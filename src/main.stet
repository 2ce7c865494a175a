// wheat loads TABLE LOADS [MARGINS]
// wheat blend TABLE BINS FIRST SECOND --kg KG [--trucks N] [MARGINS]
//
// Reads the files, and prints the report that the command asks for.
must only panic explicitly

import cli
import io
import system
import ./appraisals { Appraisal }
import ./blends { Blend, LoadKg, Trucks }
import ./grades { Table }
import ./lots { Lot }
import ./names
import ./readings { Margin, Margins }
import ./report

// Grades and prices wheat from a buyer's table, and shows where the old estimator would disappoint.
type Command =
  | loads(table: cli.File, loads: cli.File, MarginOptions)  // grade each load
  // try every way of filling a load from two bins
  | blend(table: cli.File, bins: cli.File, first: Text, second: Text, BlendOptions, MarginOptions)

data BlendOptions {
  kg: LoadKg,       // the weight of the load to fill
  trucks: Trucks?,  // fill this many such loads with one mix, and add their totals
}

data MarginOptions {
  protein: Margin?,     // how far off the buyer's protein reading may be
  moisture: Margin?,    // the same for moisture
  undersized: Margin?,  // the same for undersized grain
}

Command is cli.Cli
BlendOptions is cli.Cli { kg as "--kg KG", trucks as "--trucks N" }

MarginOptions is cli.Cli {
  protein as "--protein-margin POINTS",
  moisture as "--moisture-margin POINTS",
  undersized as "--undersized-margin POINTS"
}

// Giving any margin, even as 0, asks for the safe grades.
fn MarginOptions.margins(self) -> Margins? {
  if @protein is none and @moisture is none and @undersized is none { return none }
  Margins { protein: @protein else 0, moisture: @moisture else 0, undersized: @undersized else 0 }
}

type BadInput { message: Text }

fn read_text(file: cli.File) -> Text {
  io.read_text(file.path()) catch e { fail BadInput { message: e.unquoted() } }
}

fn read_table(file: cli.File) -> Table {
  text = read_text(file)
  Table.parse(text) catch e { fail BadInput { message: "{file.text()}: {e}" } }
}

fn read_lots(file: cli.File) -> List<Lot> {
  text = read_text(file)
  lots.parse(text) catch e { fail BadInput { message: "{file.text()}: {e}" } }
}

fn find_bin(bins: [Lot], name: Str) -> Lot {
  wanted = names.key(name)
  match bins.filter(bin => names.key(bin.name) == wanted) {
    [bin] => bin
    [] => fail BadInput { message: "no bin is named {name}" }
    else => fail BadInput { message: "more than one bin is named {name}" }
  }
}

fn choose_blend(
  table: Table,
  bins: [Lot],
  first: Str,
  second: Str,
  kg: LoadKg,
  margins: Margins? = none,
  trucks: Trucks = 1,
) -> Blend {
  (first_bin, second_bin) = (find_bin(bins, first), find_bin(bins, second))

  // Otherwise that bin's wheat would be counted twice.
  if first_bin == second_bin {
    fail BadInput { message: "a blend needs two different bins" }
  }

  Blend(table, first_bin, second_bin, kg, margins, trucks) catch blends.Refusal(refusal) {
    message = match refusal {
      :empty_bin(name) => "the bin {name} is empty"
      :not_enough_wheat(held) => "the two bins hold only {held.with_commas()} kg"
      :too_many_trucks(count) =>
        "the two bins can't fill {count.with_commas()} trucks of {kg.with_commas()} kg with one mix"
    }

    fail BadInput { message }
  }
}

fn run(command: Command) -> Text {
  match command {
    :loads(table, loads, given) =>
      report.for_loads(Appraisal(read_table(table), read_lots(loads), given.margins()))
    :blend(table, bins, first, second, options, given) => {
      (kg, margins, trucks) = (options.kg, given.margins(), options.trucks else 1)
      blend = choose_blend(read_table(table), read_lots(bins), first, second, kg, margins, trucks)

      // Giving --trucks, even as 1, asks for the totals.
      report.for_blend(blend, shows_totals: options.trucks is not none)
    }
  }
}

fn main() -> u8 {
  command = cli.read<Command>("wheat", reject_repeats: true) catch e { return cli.report(e) }
  output = run(command) catch e {
    return io.report(1, "wheat: {system.unquoted_line(e.message)}")
  }

  io.write_stdout(output) catch e { return io.report(3, "wheat: the output is incomplete: {e}") }
  0
}
