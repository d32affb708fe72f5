import wordrange { Outcome, Range, Reading }
import ./model { Run, all_ranges, all_runs, best_outcome, each_sample_pair, expect_allowed }

test "sums, differences and negations of small ranges are the best that there could be" {
  (all, reading) = (all_ranges(each(1..=3)), each(Reading.all))
  for a in all {
    expect a.range.negate(reading) == best_outcome(all, all_runs(a, a, reading, (x, _) => -x))
    for b in all {
      sums = all_runs(a, b, reading, (x, y) => x + y)
      differences = all_runs(a, b, reading, (x, y) => x - y)
      expect a.range.add(b.range, reading) == best_outcome(all, sums)
      expect a.range.subtract(b.range, reading) == best_outcome(all, differences)
    }
  }
}

test "no sum or difference is left out, at any width" {
  reading = each(Reading.all)
  each_sample_pair((width, a, b) => {
    (x, y) = (a.number(reading), b.number(reading))
    expect_allowed(a.range.add(b.range, reading), Run.of(x + y, width, reading))
    expect_allowed(a.range.subtract(b.range, reading), Run.of(x - y, width, reading))
  })
}

test "a sum can overflow under one reading and not the other" {
  (a, b) = (Range(8, 100, 120), Range(8, 10, 20))
  expect a.add(b, :unsigned) == Outcome { range: Range(8, 110, 140) }
  expect a.add(b, :signed) == Outcome { range: Range(8, 110, 140), may_overflow: true }
}
