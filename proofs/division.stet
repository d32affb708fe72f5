// Lemmas for division.stet. A span is a plain interval that holds the exact results.

part of wordrange

// Which of a range's magnitudes has a number.
spec fn Range.magnitudes_with(self, x: i128, reading: Reading) -> Int {
  opaque

  claim 0 <= result < 3
  claim if @holds_number(x, reading) {
    @magnitudes(reading)[result] is some(part) and part.holds(x)
  }

  @magnitudes(reading).find_where(part => part is some(numbers) and numbers.holds(x)) else 0
}

proof fn some_parts_give_result(
  a: Range,
  b: Range,
  x: i128,
  y: i128,
  reading: Reading,
  wanted: Wanted,
) {
  require a.holds_number(x, reading), b.holds_number(y, reading), y != 0

  spec at = 3 * a.magnitudes_with(x, reading) + b.magnitudes_with(y, reading)
  claim a.divided_parts(b, reading, wanted)[at].holds_wrapped(wanted.of(x, y))
}

proof fn nothing_is_divided(a: Range, b: Range, reading: Reading, wanted: Wanted) {
  require a.is_empty() or b.is_empty() or b.only_word() == 0
  claim Range.empty(a.width).covers_each(a.divided_parts(b, reading, wanted))
}

proof fn span_covers_divided_parts(
  span: Interval,
  a: Range,
  b: Range,
  reading: Reading,
  wanted: Wanted,
) {
  require a.divides_into(span, b, reading, wanted)
  claim Range.of_interval(a.width, span).covers_each(a.divided_parts(b, reading, wanted))
}

// The ends of two parts' results come from the ends of the parts.
proof fn results_end_in_span(
  span: Interval,
  a: Magnitudes,
  b: Magnitudes,
  wanted: Wanted,
  width: Width,
) {
  require b.high > 0, parts_divide_into(span, a, b, wanted)

  spec nonzero = Magnitudes { ..b, low: max(b.low, 1) }
  spec results = if wanted is :quotient { a.quotients(nonzero) } else { a.remainders(nonzero) }
  claim Range.of_interval(width, span).covers(Range.of_interval(width, results.numbers()))

  spec (near, far) = (a.signed(a.low), a.signed(a.high))
  spec (small, large) = (b.signed(nonzero.low), b.signed(b.high))
  prove wanted.has_room(span, near, large)
    and wanted.has_room(span, far, small)
    and wanted.has_room(span, far, large)
  division_by_magnitudes(near, large)
  division_by_magnitudes(far, small)
  span_covers_inner(span, results.numbers(), width)
}

spec fn Magnitudes.signed(self, magnitude: u64) -> i128 {
  if @is_negative { -i128(magnitude) } else { magnitude }
}

proof fn rival_covers_quotients(rival: Range, a: Range, b: Range, reading: Reading) {
  require a.width == b.width, b.size() == 1, rival.holds_quotients(a, b, reading)
  claim rival.covers_divided_parts(a, b, reading, :quotient)

  prove every dividend in a.magnitudes(reading), divisor in b.magnitudes(reading) {
    rival.covers(divide_parts(dividend, divisor, :quotient, a.width))
  } by {
    quotients_leave_no_gap(rival, dividend, divisor)
  }
}

proof fn quotients_leave_no_gap(rival: Range, dividend: Magnitudes?, divisor: Magnitudes?) {
  require if divisor is some(b) { b.low == b.high }
  require every x: i128, y: i128 {
    if dividend is some(a) and divisor is some(b) and a.holds(x) and b.holds(y) and y != 0 {
      rival.holds_wrapped(x / y)
    }
  }

  claim rival.covers(divide_parts(dividend, divisor, :quotient, rival.width))

  if dividend is some(a) and divisor is some(b) and b.low > 0 {
    spec quotients = a.quotients(b).numbers()
    prove every word: u64 {
      if Range.of_interval(rival.width, quotients).holds(word) { rival.holds(word) }
    } by {
      // Take the dividend that's nearest to 0, of those that have this quotient.
      spec quotient = next_number(quotients.low, word, rival.width)
      spec magnitude = max(a.low, max(quotient, -quotient) * b.low)
      prove magnitude <= a.high and magnitude / b.low == max(quotient, -quotient)
      spec (x, y) = (a.signed(u64(magnitude)), b.signed(b.low))
      division_by_magnitudes(x, y)
      prove a.holds(x) and b.holds(y) and x / y == quotient
    }
  }
}

proof fn span_covers_remainders(
  span: Interval,
  quotient: Int,
  a: Range,
  b: Range,
  reading: Reading,
) {
  require a.width == b.width, a.divides_as(quotient, span, b, reading)

  spec cover = Range.of_interval(a.width, span)
  claim cover.covers_divided_parts(a, b, reading, :remainder)

  prove every dividend in a.magnitudes(reading), divisor in b.magnitudes(reading) {
    cover.covers(divide_parts(dividend, divisor, :remainder, a.width))
  } by {
    remainders_end_in_span(span, quotient, dividend, divisor, a.width)
  }
}

// If two parts have just one quotient, the ends of their remainders really come out.
proof fn remainders_end_in_span(
  span: Interval,
  quotient: Int,
  dividend: Magnitudes?,
  divisor: Magnitudes?,
  width: Width,
) {
  require every x: i128, y: i128 {
    if dividend is some(a) and divisor is some(b) and a.holds(x) and b.holds(y) and y != 0 {
      x / y == quotient and span.holds(x % y)
    }
  }

  claim Range.of_interval(width, span).covers(divide_parts(dividend, divisor, :remainder, width))

  if dividend is some(a) and divisor is some(b) and b.high > 0 {
    spec nonzero = Magnitudes { ..b, low: max(b.low, 1) }
    spec (near, far) = (a.signed(a.low), a.signed(a.high))
    spec (small, large) = (b.signed(nonzero.low), b.signed(b.high))
    prove a.holds(near) and a.holds(far) and b.holds(small) and b.holds(large)
    division_by_magnitudes(near, large)
    division_by_magnitudes(far, small)
    span_covers_inner(span, a.remainders(nonzero).numbers(), width)
  }
}
