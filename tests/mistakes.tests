// Each of a caller's mistakes has to panic, since an answer to it would mean nothing.
import runtime
import sim
import tasks
import wordrange { Comparison, Equality, Range, Reading, Width }

// The panic has to come from a `require` or a type's `where`, and not from some later accident.
fn expect_refused<T: Copy + Owned>(call: concurrent fn() -> T, kind: Str = "Requires") {
  sim.allow_panics(1)
  expect tasks.isolated(() => call()) fails tasks.StopReport { reason: :panic, .. }
  expect runtime.last_stop()?.kind == kind
}

// Many operations return early for an empty or a full range, which mustn't skip the check.
fn each_range(width: Width) -> Range {
  each(Range.empty(width), Range(width, 1, 2), Range.full(width))
}

test "mixing widths panics" {
  (width, other_width) = each((8, 16), (32, 64), (64, 32))
  (a, b, reading) = (each_range(width), each_range(other_width), each(Reading.all))
  expect_refused(() => a.covers(b))
  expect_refused(() => a.join(b))
  expect_refused(() => a.widen(b))
  expect_refused(() => a.meet(b))
  expect_refused(() => a.add(b, reading))
  expect_refused(() => a.subtract(b, reading))
  expect_refused(() => a.multiply(b, reading))
  expect_refused(() => a.divide(b, reading))
  expect_refused(() => a.remainder(b, reading))
  expect_refused(() => a.bit_and(b))
  expect_refused(() => a.bit_or(b))
  expect_refused(() => a.bit_xor(b))
  for comparison in Comparison.all { expect_refused(() => a.assume(comparison, b, reading)) }
}

test "join_all panics at a range of another width, wherever it is" {
  var ranges = [Range.full(32); 3]
  ranges[each(0..3)] = each_range(each(31, 33))
  expect_refused(() => Range.join_all(32, ranges))
}

test "a range can end at the largest word, and one more panics" {
  width = each(1, 8, 16, 32, 63)
  largest = (u64(1) << width) - 1
  expect Range(width, largest, largest).only_word() == largest
  expect_refused(() => Range(width, largest + 1, 0))
  expect_refused(() => Range(width, 0, largest + 1))
}

test "a mask or a pattern can be the largest word, and one more panics" {
  (width, equality) = (each(2, 8, 32, 63), each(Equality.all))
  (range, largest) = (each_range(width), (u64(1) << width) - 1)
  expect Range.full(width).assume_masked(largest, equality, largest) is not none
  expect_refused(() => range.assume_masked(largest + 1, equality, 0))
  expect_refused(() => range.assume_masked(largest, equality, largest + 1))
}

test "low can equal high, and one more panics" {
  high = each(i128.min_value(), -1, 0, 255, i128.max_value() - 1)
  expect Range.of_numbers(8, high, high) == Range.constant(8, high)
  expect_refused(() => Range.of_numbers(8, high + 1, high))
}

test "a range can be resized to its own width, and one bit the wrong way panics" {
  (width, reading) = (each(2, 32, 63), each(Reading.all))
  range = each_range(width)
  expect range.truncate(width, reading).range == range
  expect range.extend(width, reading).range == range
  expect_refused(() => range.truncate(width + 1, reading))
  expect_refused(() => range.extend(width - 1, reading))
}

test "a width outside 1 to 64 panics" {
  width = each(-1, 0, 65)
  expect_refused(() => Range.empty(width), kind: "Where")
  expect_refused(() => Range.full(width), kind: "Where")
  expect_refused(() => Range(width, 0, 0), kind: "Where")
  expect_refused(() => Range.of_numbers(width, 0, 0), kind: "Where")
  expect_refused(() => Range.constant(width, 0), kind: "Where")
  expect_refused(() => Range.join_all(width, []), kind: "Where")
  expect_refused(() => Range.empty(8).truncate(width, :signed), kind: "Where")
  expect_refused(() => Range.empty(8).extend(width, :signed), kind: "Where")
}
