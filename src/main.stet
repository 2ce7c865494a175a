// wheat loads TABLE LOADS
//
// Reads the files, and prints the report that the command asks for.
import cli
import io
import system
import ./grades { Table }
import ./lots { Lot }
import ./report

// Grades and prices wheat from a buyer's table, and shows where the old estimator would disappoint.
type Command =
  | loads(table: cli.File, loads: cli.File)  // grade each load

Command is cli.Cli

type BadInput { message: Text }

fn read_text(file: cli.File) -> Text {
  io.read_text(file.path()) catch e { fail BadInput { message: e.unquoted() } }
}

fn read_table(file: cli.File) -> Table {
  text = read_text(file)
  Table.parse(text) catch e { fail BadInput { message: "{file.text()}: {e}" } }
}

fn read_lots(file: cli.File) -> List<Lot> {
  text = read_text(file)
  lots.parse(text) catch e { fail BadInput { message: "{file.text()}: {e}" } }
}

fn run(command: Command) -> Text {
  match command {
    :loads(table, loads) => report.loads(read_table(table), read_lots(loads))
  }
}

fn main() -> u8 {
  command = cli.read<Command>("wheat") catch e { return cli.report(e) }
  output = run(command) catch e {
    return io.report(1, "wheat: {system.unquoted_line(e.message)}")
  }

  io.write_stdout(output) catch e { return io.report(3, "wheat: the output is incomplete: {e}") }
  0
}
