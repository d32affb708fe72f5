import wordrange { Outcome, Range, Reading }
import ./model {
  Listed, Run, all_ranges, best_outcome, each_listed_pair, each_sample_pair, expect_all_allowed,
  expect_allowed, to_number,
}

// A count of the width or more is tried as every distance that a machine might make of it.
fn shift_runs(
  a: Listed,
  counts: Listed,
  reading: Reading,
  exact: fn(i128, Int) -> i128,
) -> List<Run> {
  width = a.range.width
  var runs = List<Run>()
  for distance in 0..=width {
    if not counts.words.any(count => count == distance or count >= width) { continue }
    for word in a.words {
      runs.push_unique(
        Run.of(exact(to_number(word, width, reading), 1 << distance), width, reading)
      )
    }
  }

  runs
}

test "small shifts have every word, and warn exactly when they should" {
  (width, reading, all_counts) = (each(1..=4), each(Reading.all), all_ranges(3))
  for a in all_ranges(width) {
    for counts in all_counts {
      left = a.range.shift_left(counts.range, reading)
      right = a.range.shift_right(counts.range, reading)
      expect_all_allowed(left, shift_runs(a, counts, reading, (x, power) => x * power))
      expect_all_allowed(right, shift_runs(a, counts, reading, (x, power) => x.floor_div(power)))

      is_too_far = not a.words.is_empty() and counts.words.any(count => count >= width)
      expect left.may_be_undefined == is_too_far and right.may_be_undefined == is_too_far
    }
  }
}

test "no shifted word is left out, and constants give a constant, at any width" {
  reading = each(Reading.all)
  each_sample_pair((width, a, count) => {
    // This is a machine that masks the count.
    power = i128(1) << Int(count.word % u64(width))
    left = Run.of(a.number(reading) * power, width, reading)
    right = Run.of(a.number(reading).floor_div(power), width, reading)
    expect_allowed(a.range.shift_left(count.range, reading), left)
    expect_allowed(a.range.shift_right(count.range, reading), right)
    if count.word < width {
      expect a.constant().shift_left(count.constant(), reading) == left.outcome(width)
      expect a.constant().shift_right(count.constant(), reading) == right.outcome(width)
    }
  })
}

test "shifting any word left clears its low bits" {
  expect Range.full(8).shift_left(Range(8, 4, 5), :unsigned).range == Range(8, 0, 240)
}

test "a signed right shift keeps the sign, and an unsigned one doesn't" {
  (a, two) = (Range.of_numbers(8, -16, -1), Range.constant(8, 2))
  expect a.shift_right(two, :signed).range == Range.of_numbers(8, -4, -1)
  expect a.shift_right(two, :unsigned).range == Range(8, 60, 63)
}

test "a left shift by several counts runs from the least result to the greatest" {
  (width, counts) = (each(16, 32, 64), Range(8, 2, 5))
  expect Range(width, 3, 10).shift_left(counts, :unsigned)
    == Outcome { range: Range(width, 12, 320) }
  expect Range.of_numbers(width, -3, 10).shift_left(counts, :signed)
    == Outcome { range: Range.of_numbers(width, -96, 320) }
  expect Range.of_numbers(width, -10, -3).shift_left(counts, :signed)
    == Outcome { range: Range.of_numbers(width, -320, -12) }
}

test "a right shift by several counts is bounded by the least of them" {
  (width, counts) = (each(16, 32, 64), Range(8, 4, 9))
  (unknown, half) = (Range.full(width), i128(1) << (width - 5))
  expect unknown.shift_right(counts, :unsigned).range == Range.of_numbers(width, 0, 2 * half - 1)
  expect unknown.shift_right(counts, :signed).range == Range.of_numbers(width, -half, half - 1)
  expect Range(width, 1024, 4096).shift_right(counts, :unsigned).range == Range(width, 2, 256)
}

test "a right shift by a constant gives the shortest range, even across a seam" {
  reading = each(Reading.all)
  each_listed_pair((width, a, _) => {
    for distance in 0..width {
      runs = a.numbers(reading).map(x => Run.of(x.floor_div(i128(1) << distance), width, reading))
      expect a.range.shift_right(Range.constant(8, distance), reading) == best_outcome(width, runs)
    }
  })
}

test "a shift by 0 leaves a range as it is, even if it crosses a seam" {
  (zero, reading) = (Range.constant(8, 0), each(Reading.all))
  each_sample_pair((_, a, _) => {
    expect a.range.shift_left(zero, reading) == Outcome { range: a.range }
    expect a.range.shift_right(zero, reading) == Outcome { range: a.range }
  })
}

test "a shift by 64 may leave a 64-bit word alone, or shift it all out" {
  (a, count) = (Range.constant(64, -2), Range.constant(8, 64))
  left = a.shift_left(count, :signed)
  expect left.range.covers(a) and left.range.has(0) and left.may_overflow and left.may_be_undefined
  expect a.shift_right(count, :signed)
    == Outcome { range: Range.of_numbers(64, -2, -1), may_be_undefined: true }
}

test "the largest count of all stands for every shift up to the width" {
  (a, count) = (Range(8, 128, 128), Range.constant(64, 18446744073709551615))
  expect a.shift_right(count, :unsigned)
    == Outcome { range: Range(8, 0, 128), may_be_undefined: true }
  expect a.shift_right(count, :signed)
    == Outcome { range: Range(8, 128, 255), may_be_undefined: true }
}
