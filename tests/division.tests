import wordrange { Outcome, Range, Reading }
import ./model {
  Listed, Run, all_ranges, all_runs, best_outcome, each_listed_pair, each_sample_pair,
  expect_all_allowed, expect_allowed, span_size,
}

test "small quotients and remainders have every word, and warn exactly when they should" {
  (all, reading) = (all_ranges(each(1..=3)), each(Reading.all))
  for a in all {
    for b in all {
      nonzero = Listed { ..b, words: b.words.filter(word => word != 0) }
      quotient = a.range.divide(b.range, reading)
      runs = all_runs(a, nonzero, reading, (x, y) => x / y)
      expect_all_allowed(quotient, runs)
      expect quotient.may_be_undefined == (b.words.has(0) and not a.words.is_empty())
      if quotient.range.ends() is some((first, last)) {
        expect runs.any(run => run.word == first) and runs.any(run => run.word == last)
      }

      remainder = a.range.remainder(b.range, reading)
      for run in all_runs(a, nonzero, reading, (x, y) => x % y) { expect_allowed(remainder, run) }
      expect remainder == Outcome { ..quotient, range: remainder.range }
    }
  }
}

test "no quotient or remainder is left out, and constants give a constant, at any width" {
  reading = each(Reading.all)
  each_sample_pair((width, a, b) => {
    (x, y) = (a.number(reading), b.number(reading))
    if y == 0 {
      expect a.range.divide(b.range, reading).may_be_undefined
      return
    }

    (quotient, remainder) = (Run.of(x / y, width, reading), Run.of(x % y, width, reading))
    expect_allowed(a.range.divide(b.range, reading), quotient)
    expect_allowed(a.range.remainder(b.range, reading), remainder)
    expect a.constant().divide(b.constant(), reading) == quotient.outcome(width)
    expect a.constant().remainder(b.constant(), reading).range.only_word() == remainder.word
  })
}

test "a quotient is no longer than the interval from the least one to the greatest" {
  reading = each(Reading.all)
  each_listed_pair((_, a, b) => {
    divisors = b.numbers(reading).filter(y => y != 0)
    quotients = a.numbers(reading).flat_map(x => divisors.map(y => x / y))
    expect a.range.divide(b.range, reading).range.size() <= span_size(quotients)
  })
}

test "dividing by a constant gives the shortest range, even across a seam" {
  reading = each(Reading.all)
  each_listed_pair((width, a, b) => {
    for word in b.words.filter(word => word != 0) {
      divisor = Listed(width, word, 1)
      runs = all_runs(a, divisor, reading, (x, y) => x / y)
      expect a.range.divide(divisor.range, reading) == best_outcome(width, runs)
    }
  })
}

test "a remainder is no longer than the interval that it spans, if the quotient is constant" {
  reading = each(Reading.all)
  each_listed_pair((_, a, b) => {
    divisors = b.numbers(reading).filter(y => y != 0)
    quotients = a.numbers(reading).flat_map(x => divisors.map(y => x / y))
    remainders = a.numbers(reading).flat_map(x => divisors.map(y => x % y))
    if span_size(quotients) <= 1 {
      expect a.range.remainder(b.range, reading).range.size() <= span_size(remainders)
    }
  })
}

test "a remainder is bounded by its largest divisor, and by its dividend" {
  width = each(16, 32, 64)
  (unknown, divisor) = (Range.full(width), Range(width, 3, 1000))
  expect unknown.remainder(divisor, :unsigned).range == Range(width, 0, 999)
  expect unknown.remainder(divisor, :signed).range == Range.of_numbers(width, -999, 999)
  expect unknown.remainder(Range.of_numbers(width, -50, 7), :signed).range
    == Range.of_numbers(width, -49, 49)
  expect Range(width, 5, 70).remainder(unknown, each(Reading.all)).range == Range(width, 0, 70)
  expect Range.of_numbers(width, -70, -5).remainder(divisor, :signed).range
    == Range.of_numbers(width, -70, 0)
}

test "the reading changes a quotient" {
  (dividend, two) = (Range.of_numbers(8, -10, 10), Range.constant(8, 2))
  expect dividend.divide(two, :signed).range == Range.of_numbers(8, -5, 5)
  expect dividend.divide(two, :unsigned).range == Range(8, 0, 127)
}

test "the least number divided by -1 wraps to itself" {
  (least, minus_one) = (Range.constant(64, Int.min_value()), Range.constant(64, -1))
  expect least.divide(minus_one, :signed) == Outcome { range: least, may_overflow: true }
}

test "dividing by nothing but 0 produces no word" {
  (unknown, zero, reading) = (Range.full(32), Range.constant(32, 0), each(Reading.all))
  nothing = Outcome { range: Range.empty(32), may_be_undefined: true }
  expect unknown.divide(zero, reading) == nothing
  expect unknown.remainder(zero, reading) == nothing
}

test "a remainder is nearer to 0 than its divisor" {
  divisor = Range.constant(8, 100)
  expect Range.full(8).remainder(divisor, :unsigned).range == Range(8, 0, 99)
  expect Range.full(8).remainder(divisor, :signed).range == Range.of_numbers(8, -99, 99)
  expect Range(8, 210, 220).remainder(divisor, :unsigned).range == Range(8, 10, 20)
}

test "a divisor around 0 gives quotients of both signs, and may be undefined" {
  expect Range.constant(8, 100).divide(Range.of_numbers(8, -1, 1), :signed)
    == Outcome { range: Range(8, 100, 156), may_be_undefined: true }
}

test "a quotient rounds toward 0, and a remainder has its dividend's sign" {
  (minus_seven, two) = (Range.constant(8, -7), Range.constant(8, 2))
  expect minus_seven.divide(two, :signed) == Outcome { range: Range(8, 253, 253) }
  expect minus_seven.remainder(two, :signed) == Outcome { range: Range(8, 255, 255) }
  expect Range.constant(8, 7).remainder(Range.constant(8, -2), :signed)
    == Outcome { range: Range(8, 1, 1) }
}

test "a dividend may cross both seams" {
  (dividend, two) = (Range(8, 100, 50), Range.constant(8, 2))
  expect dividend.divide(two, :signed) == Outcome { range: Range(8, 192, 63) }
  expect dividend.divide(two, :unsigned) == Outcome { range: Range(8, 0, 127) }
}

test "a set bit divided by itself overflows only if it's signed" {
  bit = Range(1, 1, 1)
  expect bit.divide(bit, :signed) == Outcome { range: bit, may_overflow: true }
  expect bit.divide(bit, :unsigned) == Outcome { range: bit }
}
