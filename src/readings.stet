// What's measured in a load or in a mix of two wheats, and the one place where a measurement is
// rounded. Its part findings.stet has the margins, and what the buyer may find within them.
part findings, proofs/readings

pub type FourPlaces = Decimal(4)

// A unit of this type is one part per million.
pub type Percent = FourPlaces where 0 <= it <= 100

// The limit is 100,000 tonnes. It keeps a weight times a price inside an Int.
pub type Kg = Int where 0 <= it <= 100_000_000

pub type Measure = protein | moisture | undersized

// Readings as they came from the tester.
pub data Readings { protein: Percent, moisture: Percent, undersized: Percent }

pub type Places = Int where 0 <= it <= 4
pub type Mode = half_up | half_even | down | up
pub data Rounding { places: Places, mode: Mode }

// How a buyer rounds each reading.
pub data Roundings { protein: Rounding, moisture: Rounding, undersized: Rounding }

pub fn Roundings.get(self, measure: Measure) -> Rounding {
  match measure {
    :protein => @protein
    :moisture => @moisture
    :undersized => @undersized
  }
}

// Grading takes only this type, and no other module can make one. So a reading can't be graded
// before it has been rounded here.
pub type Rounded {
  pub readonly protein: Percent,
  pub readonly moisture: Percent,
  pub readonly undersized: Percent,
}

pub fn Rounded.get(self, measure: Measure) -> Percent {
  match measure {
    :protein => @protein
    :moisture => @moisture
    :undersized => @undersized
  }
}

pub fn Roundings.round_load(self, load: Readings) -> Rounded {
  claim @protein.gives(result.protein, load.protein.units, 1)
  claim @moisture.gives(result.moisture, load.moisture.units, 1)
  claim @undersized.gives(result.undersized, load.undersized.units, 1)

  Rounded {
    protein: @protein.round(load.protein.units, 1),
    moisture: @moisture.round(load.moisture.units, 1),
    undersized: @undersized.round(load.undersized.units, 1),
  }
}

// How much of each of two wheats goes into a blend.
pub data Mix { first_kg: Kg, second_kg: Kg } where 0 < first_kg + second_kg <= 100_000_000

pub fn Mix.kg(self) -> Kg { @first_kg + @second_kg }

// Divided by the mix's weight, this is the blend's exact reading in parts per million.
fn Mix.weighted_total(self, first: Percent, second: Percent) -> Int {
  claim 0 <= result <= 1_000_000 * @kg()

  first.units * @first_kg + second.units * @second_kg
}

pub fn Roundings.round_blend(self, first: Readings, second: Readings, mix: Mix) -> Rounded {
  claim @protein.gives_average(result.protein, first.protein, second.protein, mix)
  claim @moisture.gives_average(result.moisture, first.moisture, second.moisture, mix)
  claim @undersized.gives_average(result.undersized, first.undersized, second.undersized, mix)

  kg = mix.kg()
  Rounded {
    protein: @protein.round(mix.weighted_total(first.protein, second.protein), kg),
    moisture: @moisture.round(mix.weighted_total(first.moisture, second.moisture), kg),
    undersized: @undersized.round(mix.weighted_total(first.undersized, second.undersized), kg),
  }
}

// The gap between two rounded values, in parts per million.
pub table step_size(places: Places) -> Int {
  0 => 10_000
  1 => 1000
  2 => 100
  3 => 10
  4 => 1
}

// Says that `rounded` is the exact fraction `total / kg`, in parts per million, rounded this way.
spec fn Rounding.gives(self, rounded: Percent, total: Int, kg: Int) -> Bool {
  step = pow10(4 - @places)
  error = rounded.units * kg - total
  gap = step * kg
  is_even = rounded.units % (2 * step) == 0
  rounded.units % step == 0 and match @mode {
    :down => -gap < error <= 0
    :up => 0 <= error < gap
    :half_up => -gap < 2 * error <= gap
    :half_even => -gap < 2 * error < gap or (is_even and -gap <= 2 * error <= gap)
  }
}

// Says that `rounded` is the average of two readings by weight, rounded this way.
spec fn Rounding.gives_average(
  self,
  rounded: Percent,
  first: Percent,
  second: Percent,
  mix: Mix,
) -> Bool {
  total = first.units * mix.first_kg + second.units * mix.second_kg
  @gives(rounded, total, mix.first_kg + mix.second_kg)
}

// Takes a fraction, so that a blend's average isn't rounded on its way here.
fn Rounding.round(self, total: Int, kg: Kg) -> Percent {
  require kg > 0 and 0 <= total <= 1_000_000 * kg
  claim @gives(result, total, kg)

  step = step_size(@places)
  gap = step * kg
  steps = total / gap
  rest = total % gap
  goes_up = match @mode {
    :down => false
    :up => rest > 0
    :half_up => 2 * rest >= gap
    :half_even => 2 * rest > gap or (2 * rest == gap and steps % 2 == 1)
  }

  FourPlaces.units(if goes_up { (steps + 1) * step } else { steps * step })
}

// A blend never reads higher or lower than both of its parts. So mixing can't spoil a reading that
// both bins pass, or mend one that's too high in both or too low in both.
pub proof fn blend_is_between_its_parts(
  roundings: Roundings,
  first: Readings,
  second: Readings,
  mix: Mix,
) {
  claim every measure: Measure {
    first_alone = roundings.round_load(first).get(measure)
    second_alone = roundings.round_load(second).get(measure)
    blended = roundings.round_blend(first, second, mix).get(measure)
    min(first_alone, second_alone) <= blended <= max(first_alone, second_alone)
  }

  average_is_between(roundings.protein, first.protein, second.protein, mix)
  average_is_between(roundings.moisture, first.moisture, second.moisture, mix)
  average_is_between(roundings.undersized, first.undersized, second.undersized, mix)
}
