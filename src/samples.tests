// A buyer's table and other values that the tests of several modules share.
import ./grades { Adjustment, Grade, Table }
import ./lots { Lot }
import ./readings { Kg, Percent, Readings, Rounding, Roundings }

pub fn wheat(protein: Percent, moisture: Percent = 11, undersized: Percent = 3) -> Readings {
  Readings { protein, moisture, undersized }
}

pub fn bin(kg: Kg, readings: Readings) -> Lot { Lot { name: "bin", kg, readings } }

// Returns a table that rounds every reading to the nearest tenth.
pub fn table_of(take grades: List<Grade>) -> Table {
  tenths = Rounding { places: 1, mode: :half_up }
  Table { rounding: Roundings { protein: tenths, moisture: tenths, undersized: tenths }, grades }
}

// These are the positions of the sample table's grades.
pub const hard = 0
pub const noodle = 1
pub const standard = 2
pub const feed = 3

pub fn sample_table() -> Table {
  table_of([
    Grade {
      name: "Hard",
      price: 340,
      min_protein: 13,
      max_moisture: 13.5,
      max_undersized: 5,
      bonuses: [Adjustment { reading: :protein, side: :above, from: 13, to: 15, per_point: 5 }],
      deductions: [
        Adjustment { reading: :moisture, side: :above, from: 12.5, to: none, per_point: 8 },
      ],
    },
    Grade {
      name: "Noodle",
      price: 330,
      min_protein: 9.5,
      max_protein: 11.5,
      max_moisture: 12.5,
      max_undersized: 5,
    },
    Grade { name: "Standard", price: 290, min_protein: 9, max_moisture: 13.5, max_undersized: 5 },
    Grade { name: "Feed", price: 230, max_moisture: 14, max_undersized: 15 },
  ])
}
