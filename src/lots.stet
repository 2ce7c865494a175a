// The farm's wheat, as it's listed in a CSV file.
import csv
import ./names { Name }
import ./readings { Kg, Percent, Readings }

// A load on a truck, or what a bin holds.
pub data Lot { name: Name, kg: Kg, readings: Readings }

data Row { name: Name, kg: Kg, protein: Percent, moisture: Percent, undersized: Percent }

Row is csv.Csv

pub fn parse(text: Str) -> List<Lot> {
  csv.decode<Row>(text, ',', csv.RecordOptions { trim_cells: true }).map(row => Lot {
    name: row.name,
    kg: row.kg,
    readings: Readings { protein: row.protein, moisture: row.moisture, undersized: row.undersized },
  })
}
