// Lemmas that compare a result with a span, which is a plain interval that holds its exact numbers.

part of wordrange

proof fn span_covers_inner(span: Interval, inner: Interval, width: Width) {
  require span.holds(inner.low), span.holds(inner.high)

  spec (outer_words, inner_words) =
    (Range.of_interval(width, span), Range.of_interval(width, inner))
  claim outer_words.covers(inner_words)

  prove every word: u64 {
    if inner_words.holds(word) { outer_words.holds(word) }
  } by {
    prove outer_words.holds_wrapped(next_number(inner.low, word, width))
  }
}

proof fn span_covers_remainders(
  span: Interval,
  quotient: Int,
  a: Range,
  b: Range,
  reading: Reading,
) {
  require a.width == b.width, a.divides_as(quotient, span, b, reading)

  spec cover = Range.of_interval(a.width, span)
  claim cover.covers_divided_parts(a, b, reading, :remainder)

  prove every dividend in a.parts_by_sign(reading), divisor in b.parts_by_sign(reading) {
    cover.covers(divide_parts(dividend, divisor, :remainder, a.width))
  } by {
    remainders_end_in_span(span, quotient, dividend, divisor, a.width)
  }
}

// If two parts have just one quotient, the ends of their remainders really come out.
proof fn remainders_end_in_span(
  span: Interval,
  quotient: Int,
  dividend: Magnitudes?,
  divisor: Magnitudes?,
  width: Width,
) {
  require every x: i128, y: i128 {
    if dividend is some(a) and divisor is some(b) and a.holds(x) and b.holds(y) and y != 0 {
      x / y == quotient and span.holds(x % y)
    }
  }

  claim Range.of_interval(width, span).covers(divide_parts(dividend, divisor, :remainder, width))

  if dividend is some(a) and divisor is some(b) and b.high > 0 {
    spec nonzero = Magnitudes { ..b, low: max(b.low, 1) }
    spec (near, far) = (a.signed(a.low), a.signed(a.high))
    spec (small, large) = (b.signed(nonzero.low), b.signed(b.high))
    prove a.holds(near) and a.holds(far) and b.holds(small) and b.holds(large)
    division_by_magnitudes(near, large)
    division_by_magnitudes(far, small)
    span_covers_inner(span, a.remainders(nonzero).numbers(), width)
  }
}

// Whether any two products of two intervals differ by less than a limit.
spec fn spread_is_under(a: Interval, b: Interval, limit: Int) -> Bool {
  every x: i128, y: i128, u: i128, v: i128 {
    if a.holds(x) and b.holds(y) and a.holds(u) and b.holds(v) { product_gap(x, y, u, v) < limit }
  }
}

spec fn product_gap(x: Int, y: Int, u: Int, v: Int) -> Int { x * y - u * v }

proof fn corners_limit_spread(span: Interval, a: Interval, b: Interval) {
  require span.holds(a.low * b.low), span.holds(a.low * b.high)
  require span.holds(a.high * b.low), span.holds(a.high * b.high)
  claim spread_is_under(a, b, span.size())
}

proof fn close_corners_limit_spread(a: Interval, b: Interval, limit: Int) {
  require every x in [a.low, a.high], y in [b.low, b.high] {
    every u in [a.low, a.high], v in [b.low, b.high] { product_gap(x, y, u, v) < limit }
  }

  claim spread_is_under(a, b, limit)
}

proof fn spread_is_symmetric(a: Interval, b: Interval, limit: Int) {
  require spread_is_under(a, b, limit)
  claim spread_is_under(b, a, limit)
}

// A range's unrolled interval spreads products no further than its bounds do.
proof fn unrolling_limits_spread(
  range: Range,
  bounds: Interval,
  factors: Interval,
  limit: Int,
  reading: Reading,
) {
  require range.bounds(reading) == bounds, limit < 1 << range.width
  require spread_is_under(bounds, factors, limit)

  spec unrolled = range.unrolled()
  claim spread_is_under(unrolled, factors, limit)

  prove every x: i128, y: i128, u: i128, v: i128 {
    if unrolled.holds(x) and factors.holds(y) and unrolled.holds(u) and factors.holds(v) {
      product_gap(x, y, u, v) < limit
    }
  } by {
    if bounds.size() == 1 << range.width {
      // Any factor but 0 would spread a whole circle of numbers too far.
      wide_spread_needs_zero(bounds, factors, limit, y)
      wide_spread_needs_zero(bounds, factors, limit, v)
    } else {
      // Sliding the interval, or mirroring it, turns it into the bounds. Those are further from 0,
      // so one of the two moves doesn't shrink the gap.
      spec (slide, mirror) = (bounds.low - unrolled.low, bounds.low + unrolled.high)
      prove bounds.size() == unrolled.size()
      prove (slide >= 0 and mirror >= 0) or (slide <= 0 and mirror <= 0)
      prove product_gap(x + slide, y, u + slide, v) < limit
      prove product_gap(mirror - u, v, mirror - x, y) < limit
      prove slide * (y - v) >= 0 or mirror * (y - v) <= 0
    }
  }
}

proof fn wide_spread_needs_zero(a: Interval, b: Interval, limit: Int, y: i128) {
  require spread_is_under(a, b, limit), limit < a.size(), b.holds(y)
  claim y == 0

  prove product_gap(a.high, y, a.low, y) < limit and product_gap(a.low, y, a.high, y) < limit
}

// One corner's product is far inside an i128, so those that are close to it fit too.
proof fn close_products_fit(a: Interval, b: Interval, limit: u64) {
  require a.has_small_end(), b.has_small_end(), spread_is_under(a, b, limit)
  claim a.times(b) is some(products) and products.size() <= limit

  spec u = if max(a.low, -a.low) <= 1 << 63 { a.low } else { a.high }
  spec v = if max(b.low, -b.low) <= 1 << 63 { b.low } else { b.high }
  prove -(1 << 126) <= u * v <= 1 << 126

  prove every x in [a.low, a.high], y in [b.low, b.high] {
    every other_x in [a.low, a.high], other_y in [b.low, b.high] {
      product_gap(x, y, other_x, other_y) < limit
    }
  }
}

// The least and the greatest product are both multiples of the least factor, and so is the circle.
proof fn shifts_leave_a_gap(numbers: Interval, least: Distance, most: Distance, width: Width) {
  require least <= most <= width

  spec factors = Interval { low: i128(1) << least, high: i128(1) << most }
  claim if numbers.times(factors) is some(products) and products.size() < 1 << width {
    products.size() <= (1 << width) - (1 << least) + 1
  }

  spec (step, ratio, steps_around) = (1 << least, 1 << (most - least), 1 << (width - least))
  shift_of_sum(least, most - least)
  shift_of_sum(least, width - least)
  spec multipliers = [numbers.low, numbers.low * ratio, numbers.high, numbers.high * ratio]
  prove every i in multipliers, j in multipliers {
    if i * step - j * step < 1 << width { i * step - j * step <= (1 << width) - step }
  } by {
    multiples_are_a_step_apart(i - j, steps_around, step)
  }
}
