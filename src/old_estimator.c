// The C side of old_estimator.stet. It only converts types, and legacy/estimator.c does the work.
// files: legacy
// cc: -Ilegacy legacy/estimator.c
#include "estimator.h"
#include "stet.h"

// Stet frees the result when the call ends.
static struct est_rung *to_ladder(RungList ladder) {
  struct est_rung *rungs = stet_allocate(ladder.size * sizeof *rungs);
  for (size_t i = 0; i < ladder.size; i++) {
    Rung rung = ladder.data[i];
    rungs[i] = (struct est_rung){rung.min_protein, rung.max_moisture, rung.max_undersized};
  }
  return rungs;
}

static struct est_sample to_sample(Sample sample) {
  return (struct est_sample){sample.protein, sample.moisture, sample.undersized};
}

static IntOrNone from_position(size_t position, RungList ladder) {
  return (IntOrNone){.is_some = position < ladder.size, .value = (int64_t)position};
}

static IntOrNone old_estimator_grade_load(RungList ladder, Sample sample) {
  return from_position(est_grade_load(to_ladder(ladder), ladder.size, to_sample(sample)), ladder);
}
