// The farm's older estimator, which is in legacy/. old_estimator.c answers the port by calling it.

// Readings in parts per million, so 11.5% is 115_000.
pub data Sample { protein: Ppm, moisture: Ppm, undersized: Ppm }

pub type Ppm = Int where 0 <= it <= 1_000_000

// All that the old estimator knows of a grade's limits.
pub data Rung { min_protein: Ppm, max_moisture: Ppm, max_undersized: Ppm }

// A ladder starts with its best grade. An answer is a position in it, or none for a rejected load.
pub port OldEstimator {
  grade_load(ladder: [Rung], sample: Sample) readonly -> Size?
}
