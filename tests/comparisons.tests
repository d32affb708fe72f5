import wordrange { Comparison, Range, Reading }
import ./model { Listed, each_listed_pair, each_sample_pair, shortest_cover, to_number }
import ./operators { is_true }

fn best_narrowing(original: Range, words: [u64]) -> Range {
  best = shortest_cover(original.width, words)
  if best.size() == original.size() { original } else { best }
}

// What assume should give, found by trying every pair of words.
fn best_sides(a: Listed, comparison: Comparison, b: Listed, reading: Reading) -> (Range, Range)? {
  width = a.range.width
  var lefts = List<u64>(), rights = List<u64>()
  for x in a.words {
    for y in b.words {
      if is_true(to_number(x, width, reading), comparison, to_number(y, width, reading)) {
        lefts.push_unique(x)
        rights.push_unique(y)
      }
    }
  }

  if lefts.is_empty() { return none }
  (best_narrowing(a.range, lefts), best_narrowing(b.range, rights))
}

test "both sides are narrowed as far as they can be" {
  (comparison, reading) = (each(Comparison.all), each(Reading.all))
  each_listed_pair((_, a, b) => {
    expect a.range.assume(comparison, b.range, reading) == best_sides(a, comparison, b, reading)
  })
}

test "each comparison with a constant narrows a value that nothing is known about" {
  (width, reading) = (each(8, 16, 32, 64), each(Reading.all))
  least = if reading is :signed { -(i128(1) << (width - 1)) } else { i128(0) }
  greatest = least + (i128(1) << width) - 1
  (unknown, ten) = (Range.full(width), Range.constant(width, 10))
  for comparison in Comparison.all {
    expected = match comparison {
      :equal => ten
      :not_equal => Range(width, 11, 9)
      :less => Range.of_numbers(width, least, 9)
      :less_or_equal => Range.of_numbers(width, least, 10)
      :greater => Range.of_numbers(width, 11, greatest)
      :greater_or_equal => Range.of_numbers(width, 10, greatest)
    }

    expect unknown.assume(comparison, ten, reading) == (expected, ten)
  }
}

test "every pair of words is kept by the branch that it takes, at any width" {
  (comparison, reading) = (each(Comparison.all), each(Reading.all))
  each_sample_pair((_, a, b) => {
    is_taken = is_true(a.number(reading), comparison, b.number(reading))
    branch = if is_taken { comparison } else { comparison.negated() }
    expect a.range.assume(branch, b.range, reading) is some((left, right))
      and left.has(a.word)
      and right.has(b.word)
  })
}

test "a comparison narrows both sides" {
  expect Range(8, 10, 50).assume(:less, Range(8, 0, 20), :unsigned)
    == (Range(8, 10, 19), Range(8, 11, 20))
}

test "-1 is less than 0 only when it's signed" {
  (minus_one, zero) = (Range.constant(64, -1), Range.constant(64, 0))
  expect minus_one.assume(:less, zero, :signed) == (minus_one, zero)
  expect minus_one.assume(:less, zero, :unsigned) is none
}

test "a bounds test still bounds a value that has a hole in its range" {
  not_five = Range(8, 6, 4)
  expect not_five.assume(:less, Range.constant(8, 10), :unsigned)?.0 == Range(8, 0, 9)
}

test "a signed bounds test can forget that a value isn't 0" {
  not_zero = Range(8, 1, 255)
  expect not_zero.assume(:less, Range.constant(8, 10), :signed)?.0 == Range.of_numbers(8, -128, 9)
}
