// Lemmas about the order of rounded readings.
part of readings

proof fn average_is_between(rounding: Rounding, first: Percent, second: Percent, mix: Mix) {
  spec low = rounding.round(min(first, second).units, 1)
  spec high = rounding.round(max(first, second).units, 1)
  spec total = mix.weighted_total(first, second)
  spec blended = rounding.round(total, mix.kg())
  claim low <= blended <= high

  kg = mix.kg()
  (least, most) = (min(first, second).units, max(first, second).units)
  order_is_kept(rounding, low, least * kg, blended, total, kg)
  order_is_kept(rounding, blended, total, high, most * kg, kg)
}

proof fn order_is_kept(
  rounding: Rounding,
  low: Percent,
  low_total: Int,
  high: Percent,
  high_total: Int,
  kg: Int,
) {
  require kg > 0, low_total <= high_total
  require rounding.gives(low, low_total, kg), rounding.gives(high, high_total, kg)
  claim low <= high
}

proof fn ends_bound_findings(
  rounding: Rounding,
  first: Percent,
  second: Percent,
  mix: Mix,
  margin: Margin,
  low: Percent,
  high: Percent,
) {
  spec total = first.units * mix.first_kg + second.units * mix.second_kg
  spec kg = mix.first_kg + mix.second_kg
  spec least = max(total - margin.units * kg, 0)
  spec most = min(total + margin.units * kg, 1_000_000 * kg)

  require rounding.gives(low, least, kg), rounding.gives(high, most, kg)

  claim rounding.keeps(low) and rounding.keeps(high) and low <= high
  claim every found: Percent {
    rounding.is_between(found, low, high) == rounding.may_find(found, first, second, mix, margin)
  }

  order_is_kept(rounding, low, least, high, most, kg)

  // A reading inside the margin rounds to a value between the ends.
  prove every found: Percent {
    every reading: Fraction {
      if reading.is_near(total, kg, margin)
          and rounding.gives(found, reading.total, reading.count) {
        rounding.is_between(found, low, high)
      }
    }
  } by {
    fractions_keep_order(rounding, low, Fraction { total: least, count: kg }, found, reading)
    fractions_keep_order(rounding, found, reading, high, Fraction { total: most, count: kg })
  }

  // A value between the ends is found at an end, or else by reading exactly that value.
  prove every found: Percent {
    if rounding.is_between(found, low, high) {
      rounding.may_find(found, first, second, mix, margin)
    }
  } by {
    spec exact = found.units * kg
    kept_value_rounds_to_itself(rounding, found, kg)
    if exact <= least { order_is_kept(rounding, found, exact, low, least, kg) }
    if exact >= most { order_is_kept(rounding, high, most, found, exact, kg) }  // Or the other end.
  }
}

proof fn kept_value_rounds_to_itself(rounding: Rounding, value: Percent, kg: Int) {
  require kg > 0, rounding.keeps(value)
  claim rounding.gives(value, value.units * kg, kg)
}

proof fn fractions_keep_order(
  rounding: Rounding,
  low: Percent,
  lesser: Fraction,
  high: Percent,
  greater: Fraction,
) {
  require lesser.count > 0, greater.count > 0
  require lesser.total * greater.count <= greater.total * lesser.count
  require rounding.gives(low, lesser.total, lesser.count)
  require rounding.gives(high, greater.total, greater.count)
  claim low <= high

  spec count = lesser.count * greater.count
  order_is_kept(
    rounding,
    low,
    lesser.total * greater.count,
    high,
    greater.total * lesser.count,
    count,
  )
}

pub proof fn near_load_may_be_found(
  roundings: Roundings,
  load: Readings,
  shown: Readings,
  margins: Margins,
) {
  require (shown.protein.units - load.protein.units).abs() <= margins.protein.units
  require (shown.moisture.units - load.moisture.units).abs() <= margins.moisture.units
  require (shown.undersized.units - load.undersized.units).abs() <= margins.undersized.units
  claim roundings.may_find(roundings.round_load(shown), load, load, unblended, margins)
}
