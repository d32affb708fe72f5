import wordrange { Comparison, Range, Reading }
import ./model { Listed, all_ranges, each_sample_pair, shortest_cover, to_number }

fn is_true(x: i128, comparison: Comparison, y: i128) -> Bool {
  if x < y { return comparison is :less | :less_or_equal | :not_equal }
  if x > y {
    return comparison is :greater | :greater_or_equal | :not_equal
  }

  comparison is :equal | :less_or_equal | :greater_or_equal
}

fn best_narrowing(all: [Listed], original: Range, words: [u64]) -> Range {
  best = shortest_cover(all, words)
  if best.size() == original.size() { original } else { best }
}

test "small ranges are narrowed as far as they can be" {
  (width, comparison, reading) = (each(1..=3), each(Comparison.all), each(Reading.all))
  all = all_ranges(width)
  for a in all {
    for b in all {
      var lefts = List<u64>(), rights = List<u64>()
      for x in a.words {
        for y in b.words {
          if is_true(to_number(x, width, reading), comparison, to_number(y, width, reading)) {
            lefts.push_unique(x)
            rights.push_unique(y)
          }
        }
      }

      best = (best_narrowing(all, a.range, lefts), best_narrowing(all, b.range, rights))
      expect a.range.assume(comparison, b.range, reading)
        == if lefts.is_empty() { none } else { best }
    }
  }
}

test "every pair of words is kept by the branch that it takes, at any width" {
  (comparison, reading) = (each(Comparison.all), each(Reading.all))
  each_sample_pair((_, a, b) => {
    is_taken = is_true(a.number(reading), comparison, b.number(reading))
    branch = if is_taken { comparison } else { comparison.negated() }
    expect a.range.assume(branch, b.range, reading) is some((left, right))
      and left.has(a.word)
      and right.has(b.word)
  })
}

test "a comparison narrows both sides" {
  expect Range(8, 10, 50).assume(:less, Range(8, 0, 20), :unsigned)
    == (Range(8, 10, 19), Range(8, 11, 20))
}

test "-1 is less than 0 only when it's signed" {
  (minus_one, zero) = (Range.constant(64, -1), Range.constant(64, 0))
  expect minus_one.assume(:less, zero, :signed) == (minus_one, zero)
  expect minus_one.assume(:less, zero, :unsigned) is none
}

test "a bounds test still bounds a value that has a hole in its range" {
  not_five = Range(8, 6, 4)
  expect not_five.assume(:less, Range.constant(8, 10), :unsigned)?.0 == Range(8, 0, 9)
}
