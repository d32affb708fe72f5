import wordrange { Outcome, Range, Reading }
import ./model {
  Run, all_ranges, all_runs, best_outcome, each_listed_pair, each_sample_pair, expect_all_allowed,
  expect_allowed, to_word,
}

test "sums, differences and negations are the best that there could be" {
  reading = each(Reading.all)
  each_listed_pair((width, a, b) => {
    sums = all_runs(a, b, reading, (x, y) => x + y)
    differences = all_runs(a, b, reading, (x, y) => x - y)
    expect a.range.add(b.range, reading) == best_outcome(width, sums)
    expect a.range.subtract(b.range, reading) == best_outcome(width, differences)
    expect a.range.negate(reading) == best_outcome(width, all_runs(a, a, reading, (x, _) => -x))
  })
}

test "negating keeps a range's size, and doing it twice gives the range back, at any width" {
  reading = each(Reading.all)
  each_sample_pair((width, a, _) => {
    negated = a.range.negate(reading)
    expect_allowed(negated, Run.of(-a.number(reading), width, reading))
    expect negated.range.size() == a.range.size()
    expect negated.range.negate(reading).range == a.range
  })
}

test "no sum or difference is left out, at any width" {
  reading = each(Reading.all)
  each_sample_pair((width, a, b) => {
    (x, y) = (a.number(reading), b.number(reading))
    expect_allowed(a.range.add(b.range, reading), Run.of(x + y, width, reading))
    expect_allowed(a.range.subtract(b.range, reading), Run.of(x - y, width, reading))
  })
}

test "a sum can overflow under one reading and not the other" {
  (a, b) = (Range(8, 100, 120), Range(8, 10, 20))
  expect a.add(b, :unsigned) == Outcome { range: Range(8, 110, 140) }
  expect a.add(b, :signed) == Outcome { range: Range(8, 110, 140), may_overflow: true }
}

test "a small product is no longer than plain intervals make it, under either reading" {
  (all, reading) = (all_ranges(each(1..=3)), each(Reading.all))
  for a in all {
    for b in all {
      outcome = a.range.multiply(b.range, reading)
      expect_all_allowed(outcome, all_runs(a, b, reading, (x, y) => x * y))
      expect outcome.range == a.range.multiply(b.range, :unsigned).range

      (some(x), some(y)) = (a.range.bounds(reading), b.range.bounds(reading)) else continue
      corners = [x.low * y.low, x.low * y.high, x.high * y.low, x.high * y.high].sorted()
      expect outcome.range.size() <= corners[3] - corners[0] + 1
    }
  }
}

test "no product is left out, and constants give a constant, at any width" {
  reading = each(Reading.all)
  each_sample_pair((width, a, b) => {
    run = match a.number(reading).checked_mul(b.number(reading)) {
      some(exact) => Run.of(exact, width, reading)
      none => Run { word: to_word(a.word *% b.word, width), overflows: true }
    }

    expect_allowed(a.range.multiply(b.range, reading), run)
    expect a.constant().multiply(b.constant(), reading) == run.outcome(width)
  })
}

test "a product of small numbers of either sign stays short in a wide word" {
  width = each(16, 32, 64)
  (a, b) = (Range.of_numbers(width, -9, -2), Range.of_numbers(width, -3, 10))
  expect a.multiply(b, :signed) == Outcome { range: Range.of_numbers(width, -90, 27) }
}

test "a product stays short when one factor crosses each seam" {
  product = Range(8, 120, 130).multiply(Range.of_numbers(8, -1, 0), :signed)
  expect product.range == Range.of_numbers(8, -130, 0)
}

test "a product goes the short way around, even if that widens its bounds" {
  product = Range(8, 0, 1).multiply(Range.constant(8, 200), :unsigned)
  expect product == Outcome { range: Range(8, 200, 0) }
  expect product.range.add(Range.constant(8, 10), :unsigned).may_overflow
}

test "products beyond 128 bits go all the way around" {
  long = Range(64, 0, u64.max_value() - 1)
  expect long.multiply(long, each(Reading.all))
    == Outcome { range: Range.full(64), may_overflow: true }
}
