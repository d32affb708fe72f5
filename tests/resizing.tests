import wordrange { Outcome, Range, Reading }
import ./model { Run, best_outcome, each_listed, each_sample_pair, expect_allowed }

test "ranges are truncated and extended to the best that there could be" {
  (to, reading) = (each(1, 2, 3, 4, 8, 16, 32, 64), each(Reading.all))
  each_listed((from, a) => {
    runs = a.numbers(reading).map(x => Run.of(x, to, reading))
    if to <= from {
      expect a.range.truncate(to, reading) == best_outcome(to, runs)
    }

    if to >= from { expect a.range.extend(to, reading) == best_outcome(to, runs) }
  })
}

test "no truncated or extended word is left out, from any width" {
  (to, reading) = (each(1, 8, 33, 64), each(Reading.all))
  each_sample_pair((from, a, _) => {
    run = Run.of(a.number(reading), to, reading)
    if to <= from { expect_allowed(a.range.truncate(to, reading), run) }
    if to >= from { expect_allowed(a.range.extend(to, reading), run) }
  })
}

test "a range around 0 stays short only if its sign is extended" {
  small = Range.of_numbers(8, -2, 2)
  expect small.extend(32, :signed).range == Range.of_numbers(32, -2, 2)
  expect small.extend(32, :unsigned).range == Range(32, 0, 255)
}

test "a set bit extends to all ones if it's signed, and to 1 if it isn't" {
  (bit, all_ones) = (Range(1, 1, 1), u64.max_value())
  expect bit.extend(64, :signed) == Outcome { range: Range(64, all_ones, all_ones) }
  expect bit.extend(64, :unsigned) == Outcome { range: Range(64, 1, 1) }
}

test "a truncated range wraps" {
  outcome = Range(32, 250, 260).truncate(8, :unsigned)
  expect outcome == Outcome { range: Range(8, 250, 4), may_overflow: true }
}
