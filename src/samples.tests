// A buyer's table and other values that the tests of several modules share.
import ./grades { Adjustment, Grade, Table }
import ./lots { Lot }
import ./readings { Kg, Margin, Margins, Percent, Readings, Rounding, Roundings }

pub fn wheat(protein: Percent, moisture: Percent = 11, undersized: Percent = 3) -> Readings {
  Readings { protein, moisture, undersized }
}

pub fn within(protein: Margin, moisture: Margin = 0, undersized: Margin = 0) -> Margins {
  Margins { protein, moisture, undersized }
}

pub fn bin(kg: Kg, readings: Readings) -> Lot { Lot { name: "bin", kg, readings } }

// Returns a table that rounds every reading to the nearest tenth.
pub fn table_of(take grades: List<Grade>) -> Table {
  tenths = Rounding { places: 1, mode: :half_up }
  Table { rounding: Roundings { protein: tenths, moisture: tenths, undersized: tenths }, grades }
}

// These are the positions of the sample table's grades.
pub const hard = 0
pub const noodle = 1
pub const standard = 2
pub const feed = 3

pub fn sample_table() -> Table {
  table_of([
    Grade {
      name: "Hard",
      price: 340,
      min_protein: 13,
      max_moisture: 13.5,
      max_undersized: 5,
      bonuses: [Adjustment { reading: :protein, side: :above, from: 13, to: 15, per_point: 5 }],
      deductions: [
        Adjustment { reading: :moisture, side: :above, from: 12.5, to: none, per_point: 8 },
      ],
    },
    Grade {
      name: "Noodle",
      price: 330,
      min_protein: 9.5,
      max_protein: 11.5,
      max_moisture: 12.5,
      max_undersized: 5,
    },
    Grade { name: "Standard", price: 290, min_protein: 9, max_moisture: 13.5, max_undersized: 5 },
    Grade { name: "Feed", price: 230, max_moisture: 14, max_undersized: 15 },
  ])
}

// No two of these can be taken for each other in a report, though some differ only slightly.
pub table Label | text: Str {
  south         | "Süd 1"
  lower_case    | "süd 1"
  no_accent     | "Sud 1"
  no_gap        | "Süd1"
  rejected      | "(rejected)"
}

pub table Filler   | text: Str {
  nothing          | ""
  space            | " "
  no_break_space   | "\u{a0}"
  zero_width_space | "\u{200b}"
  soft_hyphen      | "\u{ad}"
}

// One of the ways in which a label can be typed or pasted, and still read the same.
pub data DrawnName {
  label: Label,
  before: Filler,
  after: Filler,
  has_separate_accent: Bool,
  has_no_break_space: Bool,
}

pub fn DrawnName.build(self) -> Text {
  var text: Text = @label.text
  if @has_separate_accent { text = text.replace("ü", "u\u{308}") }
  if @has_no_break_space { text = text.replace(" ", "\u{a0}") }
  "{@before.text}{text}{@after.text}"
}
