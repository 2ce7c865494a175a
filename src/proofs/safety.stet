// Why it's enough to try the ends of a margin, and the dips between them.
part of safety

spec fn is_beside_corner(adjustment: Adjustment, rounding: Rounding, value: Percent) -> Bool {
  step = readings.step_size(rounding.places)
  (value.units - adjustment.from.units).abs() < step
    or (value.units - (adjustment.to else adjustment.from).units).abs() < step
}

spec fn has_dips_beside(
  dips: [Point],
  grade: Grade,
  roundings: Roundings,
  adjustment: Adjustment,
) -> Bool {
  measure = adjustment.reading
  every value in beside_corners(adjustment, roundings.get(measure)) {
    if is_dip(grade, roundings, measure, value) { dips.has(point_at(grade, measure, value)) }
  }
}

spec fn are_all_dips(dips: [Point], grade: Grade, roundings: Roundings) -> Bool {
  (every dip in dips { dip.is_true(grade, roundings) }) and every measure: Measure {
    every value: Percent {
      if roundings.get(measure).keeps(value) and is_dip(grade, roundings, measure, value) {
        dips.has(point_at(grade, measure, value))
      }
    }
  }
}

proof fn dips_are_beside_corners(dips: [Point], grade: Grade, roundings: Roundings) {
  require every dip in dips { dip.is_true(grade, roundings) }
  require every item in grade.bonuses + grade.deductions {
    has_dips_beside(dips, grade, roundings, item)
  }

  claim are_all_dips(dips, grade, roundings)

  prove every measure: Measure {
    every value: Percent {
      if roundings.get(measure).keeps(value) and is_dip(grade, roundings, measure, value) {
        dips.has(point_at(grade, measure, value))
      }
    }
  } by {
    spec step = FourPlaces.units(readings.step_size(roundings.get(measure).places))
    spec (below, above) = (value - step, value + step)
    spec adjustments = grade.bonuses + grade.deductions
    if adjustments.first_where(item => item.turns_between(measure, below, above)) is some(item) {
      // This corner's neighbors were tried.
      prove has_dips_beside(dips, grade, roundings, item)
    } else {
      // A straight line has no dip.
      grades.effect_is_straight(grade, measure, below, value, above)
    }
  }
}

// Says that a point is an end or a dip between them, and that none of those is worse.
spec fn Point.is_worst_tried(
  self,
  grade: Grade,
  dips: [Point],
  findings: Findings,
  measure: Measure,
) -> Bool {
  (low, high) = (findings.low.get(measure), findings.high.get(measure))
  is_end = self == point_at(grade, measure, low) or self == point_at(grade, measure, high)
  (is_end or (@measure == measure and low < @value < high and dips.has(self)))
    and @effect <= grade.effect_of(measure, low)
    and @effect <= grade.effect_of(measure, high)
    and every dip in dips {
      if dip.measure == measure and low < dip.value < high { @effect <= dip.effect }
    }
}

// From any reading, walking downhill ends at an end or in a dip.
proof fn nothing_is_worse(
  grade: Grade,
  roundings: Roundings,
  dips: [Point],
  measure: Measure,
  low: Percent,
  high: Percent,
  least: Int,
  value: Percent,
) {
  spec rounding = roundings.get(measure)

  require are_all_dips(dips, grade, roundings)
  require rounding.keeps(low), rounding.keeps(high), rounding.is_between(value, low, high)
  require least <= grade.effect_of(measure, low), least <= grade.effect_of(measure, high)
  require every dip in dips {
    if dip.measure == measure and low < dip.value < high { least <= dip.effect }
  }

  claim least <= grade.effect_of(measure, value)

  decreases (grade.effect_of(measure, value) + 100_000_000_000_000, value.units)

  if value == low or value == high { return }
  step = FourPlaces.units(readings.step_size(rounding.places))
  effect = grade.effect_of(measure, value)
  if grade.effect_of(measure, value - step) <= effect {
    nothing_is_worse(grade, roundings, dips, measure, low, high, least, value - step)
  } else if grade.effect_of(measure, value + step) < effect {
    nothing_is_worse(grade, roundings, dips, measure, low, high, least, value + step)
  } else {
    // Neither way leads down, so this is one of the dips that were tried.
    prove dips.has(point_at(grade, measure, value))
  }
}

proof fn worst_point_is_worst(
  grade: Grade,
  roundings: Roundings,
  dips: [Point],
  findings: Findings,
  measure: Measure,
) {
  spec rounding = roundings.get(measure)
  spec (low, high) = (findings.low.get(measure), findings.high.get(measure))
  spec worst = worst_point(grade, dips, findings, measure)

  require are_all_dips(dips, grade, roundings), findings.is_span(roundings)

  claim rounding.is_between(worst.value, low, high)
  claim worst.effect == grade.effect_of(measure, worst.value)
  claim every value: Percent {
    if rounding.is_between(value, low, high) { worst.effect <= grade.effect_of(measure, value) }
  } by {
    nothing_is_worse(grade, roundings, dips, measure, low, high, worst.effect, value)
  }
}

proof fn worst_pays_least(
  grade: Grade,
  roundings: Roundings,
  dips: [Point],
  findings: Findings,
  rounded: Rounded,
) {
  spec worst = Readings {
    protein: worst_point(grade, dips, findings, :protein).value,
    moisture: worst_point(grade, dips, findings, :moisture).value,
    undersized: worst_point(grade, dips, findings, :undersized).value,
  }

  require are_all_dips(dips, grade, roundings), findings.is_span(roundings)
  require rounded == roundings.round_load(worst)

  claim findings.has(roundings, rounded)
  claim every found: Rounded {
    if findings.has(roundings, found) { grade.price_for(rounded) <= grade.price_for(found) }
  }

  worst_point_is_worst(grade, roundings, dips, findings, :protein)
  worst_point_is_worst(grade, roundings, dips, findings, :moisture)
  worst_point_is_worst(grade, roundings, dips, findings, :undersized)
  prove rounded.protein == worst.protein
  prove rounded.moisture == worst.moisture
  prove rounded.undersized == worst.undersized
  prove every found: Rounded {
    if findings.has(roundings, found) { grade.price_for(rounded) <= grade.price_for(found) }
  } by {
    grades.worse_effects_never_pay_more(grade, rounded, found)
  }
}

proof fn one_finding_has_its_own_offer(safe: SafeTable, findings: Findings, only: Rounded) {
  require findings.is_span(safe.table.rounding), findings.has(safe.table.rounding, only)
  claim if findings.low == findings.high {
    safe.best_offer(findings) == safe.table.best_offer(only)
  }
}
