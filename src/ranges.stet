// Divides a blend's mixes into ranges that the buyer and the old estimator each treat alike.
import ./blends { Blend, is_better_grade, is_upgrade }
import ./comparison { Letdown, PromisedRun }
import ./grades { Offer, Price, price_of }
import ./readings { Kg }

// What the mixes in a range have in common.
pub data Outcome {
  grade: Size?,
  upgrades_first: Bool,
  upgrades_second: Bool,
  safe_grade: Size?,
  promise: Offer?,
  letdown: Letdown?,
}

// The mixes that take from `least` to `most` kilograms from the first bin.
pub data MixRange {
  least: Kg,
  most: Kg,
  outcome: Outcome,
  lowest_price: Price,
  highest_price: Price,
  lowest_safe_price: Price,
  highest_safe_price: Price,
}

pub fn compare(blend: Blend) -> List<MixRange> {
  // Each mix that the bins allow is in exactly one range, and no other mix is in any.
  claim every first_kg: Kg {
    times_listed(result, first_kg) == Int(blend.is_possible(first_kg))
  }

  // Each range is right about every kilogram in it, and warns exactly where the buyer pays less.
  claim every range in result { range.is_true(blend, range.outcome.promise) }

  split_runs(blend, comparison.promises_for_blend(blend))
}

// Counts the mixes on which the old estimator disappoints.
pub fn count_letdowns(ranges: [MixRange]) -> Kg {
  var letdowns: Kg = 0
  for range in ranges {
    if range.outcome.letdown is none { continue }
    letdowns = Kg.of(letdowns + range.most - range.least + 1) else panic("ranges don't overlap")
  }

  letdowns
}

spec fn times_listed(ranges: [MixRange], first_kg: Int) -> Int {
  ranges.count(range => range.least <= first_kg <= range.most)
}

fn split_runs(blend: Blend, runs: [PromisedRun]) -> List<MixRange> {
  proved require comparison.runs_cover(runs, blend)
  claim every first_kg: Kg {
    times_listed(result, first_kg) == Int(blend.is_possible(first_kg))
  }

  // A range has the promise that the old estimator gave for those very mixes.
  claim every range in result {
    any run in runs { range.is_inside(run) and range.is_true(blend, run.promise) }
  }

  var ranges = List<MixRange>()
  for at, run in runs {
    invariant every first_kg: Kg {
      is_done = at > 0 and blend.least() <= first_kg <= runs[at - 1].most
      times_listed(ranges, first_kg) == Int(is_done)
    }

    ranges.append(split_run(blend, run))
  }

  ranges
}

spec fn MixRange.is_inside(self, run: PromisedRun) -> Bool {
  run.least <= @least and @most <= run.most
}

// Says that what a range tells the farmer is true of one mix.
spec fn MixRange.describes(self, blend: Blend, first_kg: Int, promise: Offer?) -> Bool {
  readings = blend.true_readings(first_kg)
  offer = blend.table.best_offer(readings)
  safe_offer = blend.true_safe_offer(first_kg)
  @outcome.grade == offer?.grade
    and @lowest_price <= price_of(offer) <= @highest_price
    and @outcome.upgrades_first == is_upgrade(offer, blend.first_offer)
    and @outcome.upgrades_second == is_upgrade(offer, blend.second_offer)
    and @outcome.safe_grade == safe_offer?.grade
    and @lowest_safe_price <= price_of(safe_offer) <= @highest_safe_price
    and @outcome.promise == promise
    and (@outcome.letdown is not none) == (price_of(offer) < price_of(promise))
    and if @outcome.letdown is some(reason) { reason.is_true(blend.table, readings, promise) }
}

spec fn MixRange.is_true(self, blend: Blend, promise: Offer?) -> Bool {
  @least <= @most <= blend.kg
    and (every first_kg in @least..@most + 1 { @describes(blend, first_kg, promise) })
    and @has_mix_at(blend, @lowest_price)
    and @has_mix_at(blend, @highest_price)
    and @has_safe_mix_at(blend, @lowest_safe_price)
    and @has_safe_mix_at(blend, @highest_safe_price)
}

// Without this, a range could say that it pays from nothing up to any price at all.
spec fn MixRange.has_mix_at(self, blend: Blend, price: Price) -> Bool {
  @most <= blend.kg
    and any first_kg in @least..@most + 1 { price_of(blend.offer_at(first_kg)) == price }
}

spec fn MixRange.has_safe_mix_at(self, blend: Blend, price: Price) -> Bool {
  @most <= blend.kg
    and any first_kg in @least..@most + 1 { price_of(blend.safe_offer_at(first_kg)) == price }
}

fn split_run(blend: Blend, run: PromisedRun) -> List<MixRange> {
  require run.most <= blend.kg

  // The ranges cover the run in order, with no gap and no overlap.
  claim result.size > 0
    and result[0].least == run.least
    and result[result.size - 1].most == run.most
  claim every at in 1..result.size { result[at].least == result[at - 1].most + 1 }

  claim every first_kg: Kg {
    times_listed(result, first_kg) == Int(run.least <= first_kg <= run.most)
  }

  // Each is right about every kilogram in it, and warns exactly where the buyer pays less.
  claim every range in result { range.is_inside(run) and range.is_true(blend, run.promise) }

  var ranges = List<MixRange>(), open = single_mix(blend, run.least, run.promise)
  for first_kg in run.least + 1..run.most + 1 {
    invariant open.most == first_kg - 1 and open.is_true(blend, run.promise)
    invariant run.least <= open.least
    invariant every kg: Kg {
      times_listed(ranges, kg) == Int(run.least <= kg < open.least)
    }

    next = single_mix(blend, first_kg, run.promise)
    if next.outcome == open.outcome {
      open.most = first_kg
      open.lowest_price = min(open.lowest_price, next.lowest_price)
      open.highest_price = max(open.highest_price, next.highest_price)
      open.lowest_safe_price = min(open.lowest_safe_price, next.lowest_safe_price)
      open.highest_safe_price = max(open.highest_safe_price, next.highest_safe_price)
    } else {
      ranges.push(open)
      open = next
    }
  }

  ranges.push(open)
  ranges
}

fn single_mix(blend: Blend, first_kg: Kg, promise: Offer?) -> MixRange {
  require first_kg <= blend.kg
  claim result.least == first_kg and result.most == first_kg
  claim result.is_true(blend, promise)

  readings = blend.readings_at(first_kg)
  offer = blend.table.best_offer(readings)

  // With no margins that's the safe offer too, so the mix isn't graded again.
  safe_offer = if blend.has_margins() { blend.safe_offer_at(first_kg) } else { offer }
  (price, safe_price) = (price_of(offer), price_of(safe_offer))

  // Finding the reason grades the mix again, so it's done only where there's one to find.
  is_short = price < price_of(promise)
  outcome = Outcome {
    grade: offer?.grade,
    upgrades_first: is_better_grade(offer, blend.first_offer),
    upgrades_second: is_better_grade(offer, blend.second_offer),
    safe_grade: safe_offer?.grade,
    promise,
    letdown: if is_short { comparison.letdown(blend.table, readings, promise) } else { none },
  }

  MixRange {
    least: first_kg,
    most: first_kg,
    outcome,
    lowest_price: price,
    highest_price: price,
    lowest_safe_price: safe_price,
    highest_safe_price: safe_price,
  }
}
