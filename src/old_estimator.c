// The C side of old_estimator.stet. All of its answers come from legacy/estimator.c.
// files: legacy
// cc: -Ilegacy legacy/estimator.c
#include "estimator.h"
#include "stet.h"

// Stet frees the result when the call ends.
static struct est_rung *to_ladder(RungList ladder) {
  struct est_rung *rungs = stet_allocate(ladder.size * sizeof *rungs);
  for (size_t i = 0; i < ladder.size; i++) {
    Rung rung = ladder.data[i];
    rungs[i] = (struct est_rung){rung.min_protein, rung.max_moisture, rung.max_undersized};
  }
  return rungs;
}

static struct est_sample to_sample(Sample sample) {
  return (struct est_sample){sample.protein, sample.moisture, sample.undersized};
}

static IntOrNone from_position(size_t position, RungList ladder) {
  return (IntOrNone){.is_some = position < ladder.size, .value = (int64_t)position};
}

static IntOrNone old_estimator_grade_load(RungList ladder, Sample sample) {
  return from_position(est_grade_load(to_ladder(ladder), ladder.size, to_sample(sample)), ladder);
}

static RunList old_estimator_grade_mixes(RungList ladder, Mixes mixes) {
  struct est_rung *rungs = to_ladder(ladder);
  struct est_sample first = to_sample(mixes.first), second = to_sample(mixes.second);
  RunList runs = {0};
  size_t previous = 0;
  for (int64_t kg = mixes.least; kg <= mixes.most; kg++) {
    size_t position = est_grade_blend(rungs, ladder.size, first, kg, second, mixes.kg - kg);
    if (runs.size > 0 && position == previous) {
      runs.data[runs.size - 1].most = kg;
    } else {
      stet_push(&runs, (Run){.least = kg, .most = kg, .rung = from_position(position, ladder)});
    }
    previous = position;
  }
  return runs;
}
