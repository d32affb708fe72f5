// Lemmas for arithmetic.stet. Each word of a sum or a difference really comes out, and products
// spread no further than their plain interval.

part of wordrange

proof fn sums_leave_no_gap(rival: Range, a: Range, b: Range, reading: Reading) {
  require a.width == b.width, a.has_words, b.has_words, rival.holds_sums(a, b, reading)

  spec sums = a.unrolled().plus(b.unrolled())
  claim every word: u64 {
    if Range.of_interval(a.width, sums).holds(word) { rival.holds(word) }
  } by {
    // Raise the first operand as far as it goes, and then the second.
    spec sum = next_number(sums.low, word, a.width)
    spec u = min(sum - b.unrolled().low, a.unrolled().high)
    spec (x, y) = (a.rolled_number(u, reading), b.rolled_number(sum - u, reading))
    sums_wrap_alike(x, y, u, sum - u, a.width)
  }
}

proof fn differences_leave_no_gap(rival: Range, a: Range, b: Range, reading: Reading) {
  require a.width == b.width, a.has_words, b.has_words, rival.holds_differences(a, b, reading)

  spec differences = a.unrolled().minus(b.unrolled())
  claim every word: u64 {
    if Range.of_interval(a.width, differences).holds(word) { rival.holds(word) }
  } by {
    // Raise the first operand as far as it goes, and then lower the second.
    spec difference = next_number(differences.low, word, a.width)
    spec u = min(difference + b.unrolled().high, a.unrolled().high)
    spec (x, y) = (a.rolled_number(u, reading), b.rolled_number(u - difference, reading))
    sums_wrap_alike(x, y, u, u - difference, a.width)
  }
}

internal proof fn negation_swaps_ends(range: Range, reading: Reading) {
  spec negated = range.negate(reading).range
  claim negated.has_words == range.has_words
  claim if range.has_words {
    negated == Range(
      range.width,
      wrap(-i128(range.last), range.width),
      wrap(-i128(range.first), range.width),
    )
  }
}

// Whether any two products of two intervals differ by less than a limit.
spec fn spread_is_under(a: Interval, b: Interval, limit: Int) -> Bool {
  every x: i128, y: i128, u: i128, v: i128 {
    if a.holds(x) and b.holds(y) and a.holds(u) and b.holds(v) { product_gap(x, y, u, v) < limit }
  }
}

spec fn product_gap(x: Int, y: Int, u: Int, v: Int) -> Int { x * y - u * v }

// Unrolling two ranges spreads their products no further than they really go.
proof fn close_products_stay_close(a: Range, b: Range, limit: u64, reading: Reading) {
  require a.width == b.width, a.products_are_within(limit, b, reading)
  claim if a.has_words and b.has_words and limit < 1 << a.width {
    spread_is_under(a.unrolled(), b.unrolled(), limit)
  }

  if a.bounds(reading) is some(a_bounds)
      and b.bounds(reading) is some(b_bounds)
      and limit < 1 << a.width {
    close_corners_limit_spread(a_bounds, b_bounds, limit)
    spread_is_symmetric(a_bounds, b_bounds, limit)
    unrolling_limits_spread(b, b_bounds, a_bounds, limit, reading)
    unrolling_limits_spread(a, a_bounds, b.unrolled(), limit, reading)
  }
}

proof fn corners_limit_spread(span: Interval, a: Interval, b: Interval) {
  require span.holds(a.low * b.low), span.holds(a.low * b.high)
  require span.holds(a.high * b.low), span.holds(a.high * b.high)
  claim spread_is_under(a, b, span.size())
}

proof fn close_corners_limit_spread(a: Interval, b: Interval, limit: Int) {
  require every x in [a.low, a.high], y in [b.low, b.high] {
    every u in [a.low, a.high], v in [b.low, b.high] { product_gap(x, y, u, v) < limit }
  }

  claim spread_is_under(a, b, limit)
}

proof fn spread_is_symmetric(a: Interval, b: Interval, limit: Int) {
  require spread_is_under(a, b, limit)
  claim spread_is_under(b, a, limit)
}

// A range's unrolled interval spreads products no further than its bounds do.
proof fn unrolling_limits_spread(
  range: Range,
  bounds: Interval,
  factors: Interval,
  limit: Int,
  reading: Reading,
) {
  require range.bounds(reading) == bounds, limit < 1 << range.width
  require spread_is_under(bounds, factors, limit)

  spec unrolled = range.unrolled()
  claim spread_is_under(unrolled, factors, limit)

  prove every x: i128, y: i128, u: i128, v: i128 {
    if unrolled.holds(x) and factors.holds(y) and unrolled.holds(u) and factors.holds(v) {
      product_gap(x, y, u, v) < limit
    }
  } by {
    if bounds.size() == 1 << range.width {
      // Any factor but 0 would spread a whole circle of numbers too far.
      wide_spread_needs_zero(bounds, factors, limit, y)
      wide_spread_needs_zero(bounds, factors, limit, v)
    } else {
      // Sliding the interval, or mirroring it, turns it into the bounds. Those are further from 0,
      // so one of the two moves doesn't shrink the gap.
      spec (slide, mirror) = (bounds.low - unrolled.low, bounds.low + unrolled.high)
      prove bounds.size() == unrolled.size()
      prove (slide >= 0 and mirror >= 0) or (slide <= 0 and mirror <= 0)
      prove product_gap(x + slide, y, u + slide, v) < limit
      prove product_gap(mirror - u, v, mirror - x, y) < limit
      prove slide * (y - v) >= 0 or mirror * (y - v) <= 0
    }
  }
}

proof fn wide_spread_needs_zero(a: Interval, b: Interval, limit: Int, y: i128) {
  require spread_is_under(a, b, limit), limit < a.size(), b.holds(y)
  claim y == 0

  prove product_gap(a.high, y, a.low, y) < limit and product_gap(a.low, y, a.high, y) < limit
}

// One corner's product is far inside an i128, so those that are close to it fit too.
proof fn close_products_fit(a: Interval, b: Interval, limit: u64) {
  require a.has_small_end(), b.has_small_end(), spread_is_under(a, b, limit)
  claim a.times(b) is some(products) and products.size() <= limit

  spec u = if max(a.low, -a.low) <= 1 << 63 { a.low } else { a.high }
  spec v = if max(b.low, -b.low) <= 1 << 63 { b.low } else { b.high }
  prove -(1 << 126) <= u * v <= 1 << 126

  prove every x in [a.low, a.high], y in [b.low, b.high] {
    every other_x in [a.low, a.high], other_y in [b.low, b.high] {
      product_gap(x, y, other_x, other_y) < limit
    }
  }
}
