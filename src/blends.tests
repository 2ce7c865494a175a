import ./grades { Adjustment, Grade }
import ./readings { Readings }
import ./samples { bin, feed, hard, noodle, sample_table, standard, table_of, wheat, within }

fn blend_of(first: Readings, second: Readings) -> Blend {
  Blend(sample_table(), bin(1000, first), bin(1000, second), 1000)
}

test "a blend is mixed from unrounded readings" {
  // Rounded first, these would be 12.9 and 13.0, whose average rounds to 13.0.
  expect blend_of(wheat(12.86), wheat(12.96)).offer_at(500)?.grade == standard

  // The average is 12.94995, which would be 12.95 if it were kept to four places on the way.
  expect blend_of(wheat(12.9499), wheat(12.95)).offer_at(500)?.grade == standard
}

test "the suggestion uses just enough of the better wheat" {
  blend = blend_of(wheat(14), wheat(12))
  expect blend.suggest() == Mix { first_kg: 475, second_kg: 525 }
  expect blend.offer_at(475)?.grade == hard
  expect blend.offer_at(474)?.grade == standard
}

test "under a ceiling, a blend can beat both of its bins" {
  blend = blend_of(wheat(12.5), wheat(8.5))
  expect (blend.first_offer?.grade, blend.second_offer?.grade) == (standard, feed)
  expect blend.suggest() == Mix { first_kg: 238, second_kg: 762 }
  expect blend.offer_at(238)?.grade == noodle
}

test "a small bin limits the suggestion" {
  table = sample_table()
  expect Blend(table, bin(1000, wheat(14)), bin(300, wheat(12)), 1000).suggest()
    == Mix { first_kg: 700, second_kg: 300 }
  expect Blend(table, bin(475, wheat(14)), bin(1000, wheat(12)), 1000).suggest()
    == Mix { first_kg: 475, second_kg: 525 }
  expect Blend(table, bin(474, wheat(14)), bin(1000, wheat(12)), 1000).suggest() is none
}

test "a better grade for one bin isn't suggested if the other loses more" {
  blend = Blend(sample_table(), bin(900, wheat(13)), bin(100, wheat(13, undersized: 5.1)), 1000)
  expect blend.suggest() == Mix { first_kg: 900, second_kg: 100 }

  loser = Blend(sample_table(), bin(900, wheat(13)), bin(100, wheat(8)), 1000)
  expect loser.upgrades_a_bin(loser.offer_at(900))
  expect loser.suggest() is none
}

test "dry wheat can carry rejected wheat into a grade" {
  expect blend_of(wheat(8, moisture: 12), wheat(8, moisture: 16)).suggest()
    == Mix { first_kg: 488, second_kg: 512 }
}

test "with margins, the suggestion uses enough of the better wheat to be safe" {
  blend = Blend(sample_table(), bin(1000, wheat(14)), bin(1000, wheat(12)), 1000, within(0.2))
  expect blend.suggest() == Mix { first_kg: 575, second_kg: 425 }
  expect blend.without_margins().suggest() == Mix { first_kg: 475, second_kg: 525 }
}

test "a mix has no safe offer only if no grade is safe" {
  damp = wheat(10, moisture: 13.9)
  blend = Blend(sample_table(), bin(1000, damp), bin(1000, damp), 1000, within(0, moisture: 0.2))
  expect blend.safe_offer_at(500) is none
  expect blend.without_margins().safe_offer_at(500) == Offer { grade: feed, price: 230 }
}

// Both bins are Mill, and each is docked for one fault. Half and half, they're docked for neither.
fn docked_bins(other: Grade) -> Blend {
  deductions = [
    Adjustment { reading: :moisture, side: :above, from: 12, to: none, per_point: 20 },
    Adjustment { reading: :undersized, side: :above, from: 4, to: none, per_point: 20 },
  ]

  table = table_of([Grade { name: "Mill", price: 300, deductions }, other])
  (damp, small) = (wheat(12, moisture: 14, undersized: 2), wheat(12, moisture: 10, undersized: 6))
  Blend(table, bin(500, damp), bin(500, small), 1000, within(0, moisture: 0.5))
}

test "a mix isn't suggested if only its grade, or only its safe grade, is an upgrade" {
  risky = docked_bins(Grade { name: "Dry", price: 320, max_moisture: 12, max_undersized: 4 })
  expect (risky.offer_at(500)?.grade, risky.safe_offer_at(500))
    == (1, Offer { grade: 0, price: 290 })
  expect risky.suggest() is none

  cheap = docked_bins(Grade { name: "Fair", price: 295, max_moisture: 13, max_undersized: 5 })
  expect (cheap.offer_at(500)?.grade, cheap.safe_offer_at(500))
    == (0, Offer { grade: 1, price: 295 })
  expect cheap.suggest() is none
}

test "bins that can't fill the load are refused" {
  table = sample_table()
  expect Blend(table, bin(400, wheat(9)), bin(599, wheat(9)), 1000) fails :not_enough_wheat(999)
  expect Blend(table, bin(0, wheat(9)), bin(1000, wheat(9)), 1000) fails :empty_bin(_)
  expect Blend(table, bin(1000, wheat(9)), bin(0, wheat(9)), 1000) fails :empty_bin(_)
}

test "totals multiply payments that have already been rounded" {
  (first, second) = (bin(600_000, wheat(14.2)), bin(500_000, wheat(12)))
  blend = Blend(sample_table(), first, second, 1001, trucks: 1000)

  // One truck earns 340.5 * 1.001 = 340.8405, against 173.346 and 145.00 for its parts.
  expect blend.totals(Mix { first_kg: 501, second_kg: 500 }) == Figures {
    first_kg: 501_000,
    second_kg: 500_000,
    paid: 340_840,
    paid_apart: 318_350,
    safe_paid: 340_840,
  }
}

test "with margins, there's a total at the safe price too" {
  blend = Blend(sample_table(), bin(3000, wheat(14)), bin(3000, wheat(12)), 1000, within(0.2), 3)
  totals = blend.totals(Mix { first_kg: 575, second_kg: 425 })
  expect (totals.paid, totals.safe_paid) == (1023, 1020)
}

fn three_trucks(first_holds: Kg, second_holds: Kg) -> Blend {
  (first, second) = (bin(first_holds, wheat(14)), bin(second_holds, wheat(12)))
  Blend(sample_table(), first, second, 1000, trucks: 3)
}

test "the trucks may empty the bins, but may not need a kilogram more" {
  mix = Mix { first_kg: 475, second_kg: 525 }
  expect three_trucks(1425, 1575).suggest() == mix
  emptied = three_trucks(1425, 1575).totals(mix)
  expect (emptied.first_kg, emptied.second_kg) == (1425, 1575)
  expect three_trucks(1424, 9000).suggest() is none
  expect three_trucks(9000, 1574).suggest() == Mix { first_kg: 476, second_kg: 524 }
  expect three_trucks(1424, each(1574, 1577)) fails :too_many_trucks(3)
}
