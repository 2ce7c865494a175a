// Lemmas for blend_is_between_its_parts.
part of readings

proof fn average_is_between(rounding: Rounding, first: Percent, second: Percent, mix: Mix) {
  spec low = rounding.round(min(first, second).units, 1)
  spec high = rounding.round(max(first, second).units, 1)
  spec total = mix.weighted_total(first, second)
  spec blended = rounding.round(total, mix.kg())
  claim low <= blended <= high

  kg = mix.kg()
  (least, most) = (min(first, second).units, max(first, second).units)
  order_is_kept(rounding, low, least * kg, blended, total, kg)
  order_is_kept(rounding, blended, total, high, most * kg, kg)
}

proof fn order_is_kept(
  rounding: Rounding,
  low: Percent,
  low_total: Int,
  high: Percent,
  high_total: Int,
  kg: Int,
) {
  require kg > 0, low_total <= high_total
  require rounding.gives(low, low_total, kg), rounding.gives(high, high_total, kg)
  claim low <= high
}
