// The farm's older estimator, which is in legacy/. old_estimator.c answers the port by calling it.
import ./readings { Kg }

// Readings in parts per million, so 11.5% is 115_000.
pub data Sample { protein: Ppm, moisture: Ppm, undersized: Ppm }

pub type Ppm = Int where 0 <= it <= 1_000_000

// All that the old estimator knows of a grade's limits.
pub data Rung { min_protein: Ppm, max_moisture: Ppm, max_undersized: Ppm }

// The mixes that take from `least` to `most` kilograms of the first wheat all get this rung.
pub data Run { least: Kg, most: Kg, rung: Size? } where least <= most

// The mixes of `kg` kilograms that take from `least` to `most` of them from the first wheat.
pub data Mixes { first: Sample, second: Sample, kg: Kg, least: Kg, most: Kg }
  where kg > 0 and least <= most <= kg

// A ladder starts with its best grade. An answer is a position in it, or none for a rejected load.
pub port OldEstimator {
  grade_load(ladder: [Rung], sample: Sample) readonly -> Size?

  // Asks about every mix, in order. One call does them all, since each call has a cost.
  grade_mixes(ladder: [Rung], mixes: Mixes) readonly -> List<Run>
}
