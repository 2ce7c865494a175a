// The farmer's margins, and the rounded readings that the buyer's tester may find within them.
//
// This is a part of readings.stet, since only that module can make a Rounded.
part of readings

// How far the buyer's tester may be from a reading, in percentage points.
pub type Margin = FourPlaces where 0 <= it <= 5

pub data Margins { protein: Margin, moisture: Margin, undersized: Margin }

pub spec fn Margins.are_zero(self) -> Bool { @protein == 0 and @moisture == 0 and @undersized == 0 }

// The lowest and highest rounded readings that the buyer may find. Each reading may also be any
// rounded value between its two, whatever the other readings are.
pub data Findings { low: Rounded, high: Rounded }

// Says that both ends are rounded values, and that they're in order.
pub spec fn Findings.is_span(self, roundings: Roundings) -> Bool {
  @has(roundings, @low) and @has(roundings, @high)
}

pub spec fn Findings.has(self, roundings: Roundings, found: Rounded) -> Bool {
  roundings.protein.is_between(found.protein, @low.protein, @high.protein)
    and roundings.moisture.is_between(found.moisture, @low.moisture, @high.moisture)
    and roundings.undersized.is_between(found.undersized, @low.undersized, @high.undersized)
}

pub spec fn Rounding.is_between(self, value: Percent, low: Percent, high: Percent) -> Bool {
  @keeps(value) and low <= value <= high
}

// Says that a value has no more places than the buyer keeps.
pub spec fn Rounding.keeps(self, value: Percent) -> Bool { value.units % step_size(@places) == 0 }

// A reading of `total / count` parts per million, which may have any number of places.
spec data Fraction { total: Int, count: Int }

// Says that a reading is from 0% to 100%, and within the margin of `total / kg`.
spec fn Fraction.is_near(self, total: Int, kg: Int, margin: Margin) -> Bool {
  reach = margin.units * kg
  @count > 0
    and 0 <= @total <= 1_000_000 * @count
    and (total - reach) * @count <= @total * kg <= (total + reach) * @count
}

// The rule for margins. It says that some reading near the exact average rounds to `found`.
spec fn Rounding.may_find(
  self,
  found: Percent,
  first: Percent,
  second: Percent,
  mix: Mix,
  margin: Margin,
) -> Bool {
  total = first.units * mix.first_kg + second.units * mix.second_kg
  any reading: Fraction {
    reading.is_near(total, mix.first_kg + mix.second_kg, margin)
      and @gives(found, reading.total, reading.count)
  }
}

pub spec fn Roundings.may_find(
  self,
  found: Rounded,
  first: Readings,
  second: Readings,
  mix: Mix,
  margins: Margins,
) -> Bool {
  @protein.may_find(found.protein, first.protein, second.protein, mix, margins.protein)
    and @moisture.may_find(found.moisture, first.moisture, second.moisture, mix, margins.moisture)
    and @undersized.may_find(
      found.undersized, first.undersized, second.undersized, mix, margins.undersized,
    )
}

// A load is a blend with nothing of a second wheat.
pub const unblended = Mix { first_kg: 1, second_kg: 0 }

pub fn Roundings.load_findings(self, load: Readings, margins: Margins) -> Findings {
  @blend_findings(load, load, unblended, margins)
}

pub fn Roundings.blend_findings(
  self,
  first: Readings,
  second: Readings,
  mix: Mix,
  margins: Margins,
) -> Findings {
  claim result.is_span(self)
  claim every found: Rounded {
    result.has(self, found) == @may_find(found, first, second, mix, margins)
  }

  // The farmer's own readings are among them, and with margins of zero there are no others.
  claim result.has(self, @round_blend(first, second, mix))
  claim if margins.are_zero() { result.low == result.high }

  protein = @protein.round_ends(first.protein, second.protein, mix, margins.protein)
  moisture = @moisture.round_ends(first.moisture, second.moisture, mix, margins.moisture)
  undersized = @undersized.round_ends(first.undersized, second.undersized, mix, margins.undersized)
  Findings {
    low: Rounded { protein: protein.0, moisture: moisture.0, undersized: undersized.0 },
    high: Rounded { protein: protein.1, moisture: moisture.1, undersized: undersized.1 },
  }
}

// The margin goes around the exact average, so that each end is rounded only once.
fn Rounding.round_ends(
  self,
  first: Percent,
  second: Percent,
  mix: Mix,
  margin: Margin,
) -> (Percent, Percent) {
  claim @keeps(result.0) and @keeps(result.1) and result.0 <= result.1
  claim @is_between(@round(mix.weighted_total(first, second), mix.kg()), result.0, result.1)
  claim if margin == 0 { result.0 == result.1 }
  claim every found: Percent {
    @is_between(found, result.0, result.1) == @may_find(found, first, second, mix, margin)
  }

  (total, kg) = (mix.weighted_total(first, second), mix.kg())
  reach = margin.units * kg
  (least, most) = (max(total - reach, 0), min(total + reach, 1_000_000 * kg))
  (low, high) = (@round(least, kg), @round(most, kg))
  proof ends_bound_findings(self, first, second, mix, margin, low, high)
  (low, high)
}
