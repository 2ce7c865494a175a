/* The farm's older grade estimator. Its faults are kept on purpose, since the
 * program shows where they mislead. Readings are in parts per million, so
 * 11.5% is 115000. */
#ifndef ESTIMATOR_H
#define ESTIMATOR_H

#include <stddef.h>

struct est_sample {
  long long protein, moisture, undersized;
};

struct est_rung {
  long long min_protein, max_moisture, max_undersized;
};

/* A ladder starts with its best grade. Both functions return a position in
 * it, or `rungs` if the wheat falls off the bottom. */
size_t est_grade_load(const struct est_rung *ladder, size_t rungs, struct est_sample load);

/* The two weights mustn't both be zero. */
size_t est_grade_blend(const struct est_rung *ladder, size_t rungs,
                       struct est_sample a, long long a_kg,
                       struct est_sample b, long long b_kg);

#endif
