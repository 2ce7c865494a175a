#include "estimator.h"

/* Averages a reading to hundredths of a percent, as the farm's docket book
 * had it, and rounds that to tenths. So 11.445 becomes 11.45, and then 11.5. */
static long long docket_reading(long long weighted_total, long long kg) {
  long long hundredths = (weighted_total + 50 * kg) / (100 * kg);
  long long tenths = (hundredths + 5) / 10;
  return tenths * 1000;
}

size_t est_grade_blend(const struct est_rung *ladder, size_t rungs,
                       struct est_sample a, long long a_kg,
                       struct est_sample b, long long b_kg) {
  long long kg = a_kg + b_kg;
  long long protein = docket_reading(a.protein * a_kg + b.protein * b_kg, kg);
  long long moisture = docket_reading(a.moisture * a_kg + b.moisture * b_kg, kg);
  long long undersized = docket_reading(a.undersized * a_kg + b.undersized * b_kg, kg);

  /* Each reading steps down from the top until it passes, and the lowest of
   * the three wins. A reading that passes one rung is taken to pass all the
   * rungs below it. */
  size_t by_protein = 0, by_moisture = 0, by_undersized = 0;
  while (by_protein < rungs && protein < ladder[by_protein].min_protein) by_protein++;
  while (by_moisture < rungs && moisture > ladder[by_moisture].max_moisture) by_moisture++;
  while (by_undersized < rungs && undersized > ladder[by_undersized].max_undersized) by_undersized++;

  size_t lowest = by_protein;
  if (by_moisture > lowest) lowest = by_moisture;
  if (by_undersized > lowest) lowest = by_undersized;
  return lowest;
}

size_t est_grade_load(const struct est_rung *ladder, size_t rungs, struct est_sample load) {
  return est_grade_blend(ladder, rungs, load, 1, load, 0);
}
