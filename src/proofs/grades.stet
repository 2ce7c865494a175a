// Lemmas about how a price depends on each reading, for safety.stet.
part of grades

pub proof fn worse_effects_never_pay_more(grade: Grade, worse: Rounded, better: Rounded) {
  require grade.effect_of(:protein, worse.protein) <= grade.effect_of(:protein, better.protein)
  require grade.effect_of(:moisture, worse.moisture) <= grade.effect_of(:moisture, better.moisture)
  require grade.effect_of(:undersized, worse.undersized)
    <= grade.effect_of(:undersized, better.undersized)
  claim grade.price_for(worse) <= grade.price_for(better)

  totals_add_up(grade.bonuses, worse)
  totals_add_up(grade.deductions, worse)
  totals_add_up(grade.bonuses, better)
  totals_add_up(grade.deductions, better)
}

proof fn totals_add_up(adjustments: Adjustments, readings: Rounded) {
  claim adjustments.sum(item => item.exact_amount(readings))
    == total_at(adjustments, :protein, readings.protein)
      + total_at(adjustments, :moisture, readings.moisture)
      + total_at(adjustments, :undersized, readings.undersized)
}

// Says that an adjustment starts or stops between two readings, and not on either.
pub spec fn Adjustment.turns_between(self, measure: Measure, low: Percent, high: Percent) -> Bool {
  @reading == measure and (low < @from < high or low < (@to else @from) < high)
}

pub proof fn effect_is_straight(
  grade: Grade,
  measure: Measure,
  low: Percent,
  middle: Percent,
  high: Percent,
) {
  require low <= high, low.units + high.units == 2 * middle.units
  require every item in grade.bonuses { not item.turns_between(measure, low, high) }
  require every item in grade.deductions { not item.turns_between(measure, low, high) }
  claim grade.effect_of(measure, low) + grade.effect_of(measure, high)
    == 2 * grade.effect_of(measure, middle)

  total_is_straight(grade.bonuses, measure, low, middle, high)
  total_is_straight(grade.deductions, measure, low, middle, high)
}

proof fn total_is_straight(
  adjustments: Adjustments,
  measure: Measure,
  low: Percent,
  middle: Percent,
  high: Percent,
) {
  require low <= high, low.units + high.units == 2 * middle.units
  require every item in adjustments { not item.turns_between(measure, low, high) }
  claim total_at(adjustments, measure, low) + total_at(adjustments, measure, high)
    == 2 * total_at(adjustments, measure, middle)
}
