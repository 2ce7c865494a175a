import ./readings { Readings }
import ./samples { bin, feed, hard, noodle, sample_table, standard, wheat }

fn ranges_of(first: Readings, second: Readings) -> List<MixRange> {
  compare(Blend(sample_table(), bin(1000, first), bin(1000, second), 1000))
}

fn MixRange.summary(self) -> (Int, Int, Size?, Letdown?) {
  (@least, @most, @outcome.grade, @outcome.letdown)
}

test "the ranges show a ceiling, and the narrow bands where rounding twice misleads" {
  expect ranges_of(wheat(14), wheat(9)).map(range => range.summary()) == [
    (1, 88, standard, none),
    (89, 89, standard, :misses(:protein_floor)),
    (90, 509, noodle, none),
    (510, 788, standard, :misses(:protein_ceiling)),
    (789, 789, standard, :misses(:protein_floor)),
    (790, 999, hard, none),
  ]
}

test "a range has the lowest and highest of its prices" {
  [range] = ranges_of(wheat(14), wheat(13)) else panic("every mix is Hard")
  expect (range.lowest_price, range.highest_price) == (340, 345)
}

test "a grade splits where its deductions start to disappoint" {
  expect ranges_of(wheat(13, moisture: 13), wheat(13, moisture: 12)).map(range => range.summary())
    == [(1, 549, hard, none), (550, 999, hard, :deductions)]
}

test "a range says which bins it upgrades" {
  upgrades = ranges_of(wheat(12.5), wheat(8.5)).map(range => {
    (range.outcome.grade, range.outcome.upgrades_first, range.outcome.upgrades_second)
  })

  expect upgrades.first() == (feed, false, false)
  expect upgrades.has((noodle, true, true))
  expect upgrades.last() == (standard, false, true)
}
