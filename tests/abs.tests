import wordrange { Outcome, Range, Width }
import ./model { Run, best_outcome, each_listed, each_sample_pair, expect_allowed, unflagged }

fn run_abs(number: i128, width: Width) -> Run {
  Run.of(if number < 0 { -number } else { number }, width, :signed)
}

test "the absolute value of a range around 0 reaches as far as its farther end" {
  expect unflagged(Range.of_numbers(8, -6, 5).abs()) == Range(8, 0, 6)
  expect unflagged(Range.of_numbers(8, -3, 100).abs()) == Range(8, 0, 100)
  expect unflagged(Range.of_numbers(8, -100, 3).abs()) == Range(8, 0, 100)
  expect unflagged(Range.of_numbers(8, -127, 127).abs()) == Range(8, 0, 127)
}

test "negative numbers are negated" {
  expect unflagged(Range.of_numbers(8, -20, -10).abs()) == Range(8, 10, 20)
  expect unflagged(Range.constant(8, -1).abs()) == Range(8, 1, 1)
  expect unflagged(Range.constant(8, -127).abs()) == Range(8, 127, 127)
}

test "a range with no negative number is its own absolute value" {
  expect unflagged(Range.of_numbers(8, 3, 100).abs()) == Range(8, 3, 100)
  expect unflagged(Range.constant(8, 0).abs()) == Range(8, 0, 0)
  expect unflagged(Range.empty(8).abs()) == Range.empty(8)
}

test "absolute values at 64 bits and at 2" {
  expect unflagged(Range.of_numbers(64, -9223372036854775807, -5).abs())
    == Range(64, 5, 9223372036854775807)
  expect unflagged(Range.of_numbers(2, -1, 1).abs()) == Range(2, 0, 1)
}

test "the distance between two pixels fits in a byte" {
  pixel = Range(32, 0, 255)
  difference = pixel.subtract(pixel, :signed)
  expect difference == Outcome { range: Range.of_numbers(32, -255, 255) }

  distance = difference.range.abs()
  expect unflagged(distance) == Range(32, 0, 255)
  expect unflagged(distance.range.truncate(8, :unsigned)) == Range(8, 0, 255)
}

test "abs(h) % 16 is inside a table of 16" {
  magnitude = Range.of_numbers(32, -1000, 1000).abs()
  expect unflagged(magnitude) == Range(32, 0, 1000)
  expect unflagged(magnitude.range.remainder(Range.constant(32, 16), :signed)) == Range(32, 0, 15)
}

test "the least signed number overflows and stays as it is, at any width" {
  width = each(1..=64)
  half = u64(1) << (width - 1)
  least = Range(width, half, half)
  expect least.abs() == Outcome { range: least, may_overflow: true }
  expect Range.full(width).abs() == Outcome { range: Range(width, 0, half), may_overflow: true }
}

test "a range that crosses both seams has every absolute value" {
  expect Range(8, 100, 50).abs() == Outcome { range: Range(8, 0, 128), may_overflow: true }
}

test "if h can be anything, abs(h) % 10 can be negative, though abs(h) % 16 can't" {
  magnitude = Range.full(32).abs().range
  expect magnitude.remainder(Range.constant(32, 10), :signed).range == Range.of_numbers(32, -8, 9)
  expect magnitude.remainder(Range.constant(32, 16), :signed).range == Range(32, 0, 15)
}

test "absolute values are the best that there could be" {
  each_listed((width, a) => {
    expect a.range.abs() == best_outcome(width, a.numbers(:signed).map(x => run_abs(x, width)))
  })
}

test "no absolute value is left out, and negating first changes nothing, at any width" {
  each_sample_pair((width, a, _) => {
    expect_allowed(a.range.abs(), run_abs(a.number(:signed), width))
    expect a.range.negate(:signed).range.abs() == a.range.abs()
  })
}
