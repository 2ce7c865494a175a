// The farm's wheat, as it's listed in a CSV file.
import csv
import ./names { Name }
import ./readings { Kg, Percent, Readings }

// A load on a truck, or what a bin holds.
pub data Lot { name: Name, kg: Kg, readings: Readings }

data Row { name: Name, kg: Kg, protein: Percent, moisture: Percent, undersized: Percent }
  where kg == 0 or protein >= 1,
    "protein is under 1%, but readings are percentages (14.2, not 0.142)"

Row is csv.Csv

pub type SplitCell { line: Int }

pub SplitCell is Shown {
  fn text(self) -> LogLine {
    "a cell runs over a line, or a quote isn't closed, on line {@line}"
  }
}

// CSV lets a quoted cell run over lines, so a pair of ditto marks would swallow the rows between
// them. Each line is read by itself, since what follows an open quote could fail in any way.
fn has_split_cell(line: Str) -> Bool {
  if not line.has('"') { return false }

  // Any other fault is reported when the whole file is read.
  rows = csv.rows(line, ',') catch e { return e.kind is :unclosed_quote }
  rows.any(row => row.any(cell => cell.has('\r')))
}

pub fn parse(text: Str) -> List<Lot> {
  // No wheat that gets graded has less than 1% protein.
  claim if succeeds {
    every lot in result { lot.kg == 0 or lot.readings.protein >= 1 }
  }

  if text.lines().find_where(has_split_cell) is some(at) { fail SplitCell { line: at + 1 } }

  csv.decode<Row>(text, ',', csv.RecordOptions { trim_cells: true }).map(row => Lot {
    name: row.name,
    kg: row.kg,
    readings: Readings { protein: row.protein, moisture: row.moisture, undersized: row.undersized },
  })
}
