// Lemmas for division.stet. A span is a plain interval that holds the exact results.

part of wordrange

proof fn rival_covers_quotients(rival: Range, a: Range, b: Range, reading: Reading) {
  require a.width == b.width, b.size() == 1, rival.holds_quotients(a, b, reading)
  claim rival.covers_divided_parts(a, b, reading, :quotient)

  prove every dividend in a.magnitudes(reading), divisor in b.magnitudes(reading) {
    rival.covers(divide_parts(dividend, divisor, :quotient, a.width))
  } by {
    quotients_leave_no_gap(rival, dividend, divisor)
  }
}

proof fn quotients_leave_no_gap(rival: Range, dividend: Magnitudes?, divisor: Magnitudes?) {
  require if divisor is some(b) { b.low == b.high }
  require every x: i128, y: i128 {
    if dividend is some(a) and divisor is some(b) and a.holds(x) and b.holds(y) and y != 0 {
      rival.holds_wrapped(x / y)
    }
  }

  claim rival.covers(divide_parts(dividend, divisor, :quotient, rival.width))

  if dividend is some(a) and divisor is some(b) and b.low > 0 {
    spec quotients = a.quotients(b).numbers()
    prove every word: u64 {
      if Range.of_interval(rival.width, quotients).holds(word) { rival.holds(word) }
    } by {
      // Take the dividend that's nearest to 0, of those that have this quotient.
      spec quotient = next_number(quotients.low, word, rival.width)
      spec magnitude = max(a.low, max(quotient, -quotient) * b.low)
      prove magnitude <= a.high and magnitude / b.low == max(quotient, -quotient)
      spec (x, y) = (a.signed(u64(magnitude)), b.signed(b.low))
      division_by_magnitudes(x, y)
      prove a.holds(x) and b.holds(y) and x / y == quotient
    }
  }
}

proof fn span_covers_remainders(
  span: Interval,
  quotient: Int,
  a: Range,
  b: Range,
  reading: Reading,
) {
  require a.width == b.width, a.divides_as(quotient, span, b, reading)

  spec cover = Range.of_interval(a.width, span)
  claim cover.covers_divided_parts(a, b, reading, :remainder)

  prove every dividend in a.magnitudes(reading), divisor in b.magnitudes(reading) {
    cover.covers(divide_parts(dividend, divisor, :remainder, a.width))
  } by {
    remainders_end_in_span(span, quotient, dividend, divisor, a.width)
  }
}

// If two parts have just one quotient, the ends of their remainders really come out.
proof fn remainders_end_in_span(
  span: Interval,
  quotient: Int,
  dividend: Magnitudes?,
  divisor: Magnitudes?,
  width: Width,
) {
  require every x: i128, y: i128 {
    if dividend is some(a) and divisor is some(b) and a.holds(x) and b.holds(y) and y != 0 {
      x / y == quotient and span.holds(x % y)
    }
  }

  claim Range.of_interval(width, span).covers(divide_parts(dividend, divisor, :remainder, width))

  if dividend is some(a) and divisor is some(b) and b.high > 0 {
    spec nonzero = Magnitudes { ..b, low: max(b.low, 1) }
    spec (near, far) = (a.signed(a.low), a.signed(a.high))
    spec (small, large) = (b.signed(nonzero.low), b.signed(b.high))
    prove a.holds(near) and a.holds(far) and b.holds(small) and b.holds(large)
    division_by_magnitudes(near, large)
    division_by_magnitudes(far, small)
    span_covers_inner(span, a.remainders(nonzero).numbers(), width)
  }
}
