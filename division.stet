// Quotients and remainders. Each operand is cut into parts whose numbers all have one sign, and the
// results for each pair of parts are joined.

part of wordrange

// Divides, rounding toward 0. A zero divisor produces no word, and sets may_be_undefined.
// The only overflow is the least signed number divided by -1, which wraps to itself.
pub fn Range.divide(self, divisor: Range, reading: Reading) -> Outcome {
  require @width == divisor.width
  claim result.range.width == @width
  claim every x: i128, y: i128 {
    if @holds_number(x, reading) and divisor.holds_number(y, reading) {
      if y == 0 { result.may_be_undefined } else { result.allows(x / y, reading) }
    }
  }

  claim result.may_be_undefined == (not @is_empty() and divisor.holds(0))
  claim result.may_overflow != @quotients_fit(divisor, reading)

  // It's no longer than the plain interval from the least quotient to the greatest.
  claim every span: Interval {
    if @divides_into(span, divisor, reading, :quotient) { result.range.size() <= span.size() }
  }

  // Dividing by a constant gives the shortest range, even if the dividend crosses a seam.
  claim every rival: Range {
    if divisor.size() == 1 and rival.holds_quotients(self, divisor, reading) {
      result.range.is_or_beats(rival)
    }
  } by {
    rival_covers_quotients(rival, self, divisor, reading)
  }

  @division(divisor, reading, :quotient)
}

// The remainder of divide, which has the dividend's sign. It warns of overflow when divide does,
// since a machine that traps on the one traps on the other. The range has 0 in that case.
pub fn Range.remainder(self, divisor: Range, reading: Reading) -> Outcome {
  require @width == divisor.width
  claim result.range.width == @width
  claim every x: i128, y: i128 {
    if @holds_number(x, reading) and divisor.holds_number(y, reading) {
      if y == 0 {
        result.may_be_undefined
      } else {
        result.allows(x % y, reading) and (result.may_overflow or fits(x / y, @width, reading))
      }
    }
  }

  claim result.may_be_undefined == (not @is_empty() and divisor.holds(0))
  claim result.may_overflow != @quotients_fit(divisor, reading)

  // It's no longer than the numbers between 0 and a dividend that are nearer to 0 than a divisor.
  claim every span: Interval {
    if @divides_into(span, divisor, reading, :remainder) { result.range.size() <= span.size() }
  }

  // With just one quotient, it's no longer than the plain interval that the remainders span.
  claim every span: Interval, quotient: i128 {
    if @divides_as(quotient, span, divisor, reading) { result.range.size() <= span.size() }
  } by {
    span_covers_remainders(span, quotient, self, divisor, reading)
  }

  claim if divisor.only_word() == 0 { result.range.is_empty() }

  @division(divisor, reading, :remainder)
}

spec fn Range.quotients_fit(self, divisor: Range, reading: Reading) -> Bool {
  every x: i128, y: i128 {
    if @holds_number(x, reading) and divisor.holds_number(y, reading) and y != 0 {
      fits(x / y, @width, reading)
    }
  }
}

spec fn Range.holds_quotients(self, a: Range, b: Range, reading: Reading) -> Bool {
  @width == a.width and every x: i128, y: i128 {
    if a.holds_number(x, reading) and b.holds_number(y, reading) and y != 0 {
      @holds_wrapped(x / y)
    }
  }
}

// Whether every division has one quotient, and leaves a remainder that's in a span.
spec fn Range.divides_as(
  self,
  quotient: Int,
  span: Interval,
  divisor: Range,
  reading: Reading,
) -> Bool {
  every x: i128, y: i128 {
    if @holds_number(x, reading) and divisor.holds_number(y, reading) and y != 0 {
      x / y == quotient and span.holds(x % y)
    }
  }
}

type Wanted = quotient | remainder

spec fn Wanted.of(self, x: Int, y: Int) -> Int {
  require y != 0

  match self {
    :quotient => x / y
    :remainder => x % y
  }
}

// Whether a span has room for one quotient, or for all that a remainder could be, going by the
// dividend's sign and the two magnitudes.
spec fn Wanted.has_room(self, span: Interval, x: Int, y: Int) -> Bool {
  require y != 0

  limit = max(y, -y) - 1
  match self {
    :quotient => span.holds(x / y)
    :remainder => span.holds(0) and span.holds(max(-limit, min(x, limit)))
  }
}

spec fn Range.divides_into(
  self,
  span: Interval,
  divisor: Range,
  reading: Reading,
  wanted: Wanted,
) -> Bool {
  every x: i128, y: i128 {
    if @holds_number(x, reading) and divisor.holds_number(y, reading) and y != 0 {
      wanted.has_room(span, x, y)
    }
  }
}

fn Range.division(self, divisor: Range, reading: Reading, wanted: Wanted) -> Outcome {
  proved require @width == divisor.width
  claim result.range.width == @width
  claim if @is_empty() or divisor.is_empty() or divisor.only_word() == 0 {
    result.range.is_empty()
  } by {
    nothing_is_divided(self, divisor, reading, wanted)
  }

  claim result.may_be_undefined == (@has_words and divisor.holds(0))
  claim every x: i128, y: i128 {
    if @holds_number(x, reading) and divisor.holds_number(y, reading) and y != 0 {
      result.range.holds_wrapped(wanted.of(x, y))
    }
  } by {
    some_parts_give_result(self, divisor, x, y, reading, wanted)
  }

  claim every x: i128, y: i128 {
    if @holds_number(x, reading) and divisor.holds_number(y, reading) and y != 0 {
      fits(x % y, @width, reading) and (result.may_overflow or fits(x / y, @width, reading))
    }
  }

  claim if result.may_overflow { not @quotients_fit(divisor, reading) } by {
    spec least = least_number(@width, reading)
    prove @holds_number(least, reading) and divisor.holds_number(-1, reading)
  }

  claim every span: Interval {
    if @divides_into(span, divisor, reading, wanted) { result.range.size() <= span.size() }
  } by {
    span_covers_divided_parts(span, self, divisor, reading, wanted)
  }

  claim every rival: Range {
    if rival.covers_divided_parts(self, divisor, reading, wanted) {
      result.range.is_or_beats(rival)
    }
  }

  Outcome {
    range: Range.join_all(@width, @divided_parts(divisor, reading, wanted)),
    may_overflow: reading is :signed
      and @has(signed_seam(@width))
      and divisor.has(max_word(@width)),
    may_be_undefined: @has_words and divisor.has(0),
  }
}

// The results for each of the 3 by 3 pairs of parts.
fn Range.divided_parts(self, divisor: Range, reading: Reading, wanted: Wanted) -> [Range; 9] {
  claim every range in result { range.width == @width }
  claim every i in 0..3, j in 0..3 {
    result[3 * i + j]
      == divide_parts(@magnitudes(reading)[i], divisor.magnitudes(reading)[j], wanted, @width)
  }

  (dividends, divisors) = (@magnitudes(reading), divisor.magnitudes(reading))
  var ranges = [Range.empty(@width); 9]
  for at in 0..9 {
    ranges[at] = divide_parts(dividends[at / 3], divisors[at % 3], wanted, @width)
  }

  ranges
}

spec fn Range.covers_divided_parts(
  self,
  a: Range,
  b: Range,
  reading: Reading,
  wanted: Wanted,
) -> Bool {
  @width == a.width and every dividend in a.magnitudes(reading), divisor in b.magnitudes(reading) {
    @covers(divide_parts(dividend, divisor, wanted, @width))
  }
}

// Numbers of one sign, whose distances from 0 run from low to high. Division reads a part this way,
// so that one rule does for every pair of signs, and it only has to divide u64s.
type Magnitudes { is_negative: Bool, low: u64, high: u64 } where low <= high

spec fn Magnitudes.holds(self, number: Int) -> Bool {
  @low <= (if @is_negative { -number } else { number }) <= @high
}

// The numbers that each of its parts stands for.
fn Range.magnitudes(self, reading: Reading) -> [Magnitudes?; 3] {
  claim every x: i128 {
    if @holds_number(x, reading) {
      any at in 0..3 { result[at] is some(part) and part.holds(x) }
    }
  }

  claim every x: i128 {
    every at in 0..3 {
      if result[at] is some(part) and part.holds(x) { @holds_number(x, reading) }
    }
  }

  [a, b, c] = @parts(reading)
  [
    Magnitudes.of_part(@width, a, reading),
    Magnitudes.of_part(@width, b, reading),
    Magnitudes.of_part(@width, c, reading),
  ]
}

fn Magnitudes.of_part(width: Width, part: Stretch?, reading: Reading) -> Magnitudes? {
  proved require part_fits(part, width)

  Stretch { low, high } = try part
  if low <= greatest_number(width, reading) { return Magnitudes { is_negative: false, low, high } }
  Magnitudes { is_negative: true, low: max_word(width) - high + 1, high: max_word(width) - low + 1 }
}

spec fn parts_divide_into(
  span: Interval,
  dividend: Magnitudes?,
  divisor: Magnitudes?,
  wanted: Wanted,
) -> Bool {
  every x: i128, y: i128 {
    if dividend is some(a) and divisor is some(b) and a.holds(x) and b.holds(y) and y != 0 {
      wanted.has_room(span, x, y)
    }
  }
}

fn divide_parts(
  dividend: Magnitudes?,
  divisor: Magnitudes?,
  wanted: Wanted,
  width: Width,
) -> Range {
  claim result.width == width
  claim if dividend is none or divisor is none { result.is_empty() }
  claim every x: i128, y: i128 {
    if dividend is some(a) and divisor is some(b) and a.holds(x) and b.holds(y) and y != 0 {
      result.holds_wrapped(wanted.of(x, y))
    }
  }

  claim every span: Interval {
    if parts_divide_into(span, dividend, divisor, wanted) {
      Range.of_interval(width, span).covers(result)
    }
  } by {
    if dividend is some(a) and divisor is some(b) and b.high > 0 {
      results_end_in_span(span, a, b, wanted, width)
    }
  }

  (some(a), some(b)) = (dividend, divisor) else return Range.empty(width)
  if b.high == 0 { return Range.empty(width) }
  nonzero = Magnitudes { ..b, low: max(b.low, 1) }
  results = match wanted {
    :quotient => a.quotients(nonzero)
    :remainder => a.remainders(nonzero)
  }

  Range.of_interval(width, results.numbers())
}

fn Magnitudes.quotients(self, divisor: Magnitudes) -> Magnitudes {
  require divisor.low > 0
  claim every x: i128, y: i128 {
    if @holds(x) and divisor.holds(y) { result.holds(x / y) }
  } by {
    // The signs only decide the quotient's sign.
    division_by_magnitudes(x, y)

    // No quotient is nearer to 0 than the smallest dividend's by the largest divisor.
    quotient_grows(@low, divisor.high, max(x, -x), max(y, -y))

    // None is further from 0 than the largest dividend's by the smallest divisor.
    quotient_grows(max(x, -x), max(y, -y), @high, divisor.low)
  }

  Magnitudes {
    is_negative: @is_negative != divisor.is_negative,
    low: @low / divisor.high,
    high: @high / divisor.low,
  }
}

fn Magnitudes.remainders(self, divisor: Magnitudes) -> Magnitudes {
  require divisor.low > 0
  claim every x: i128, y: i128 {
    if @holds(x) and divisor.holds(y) { result.holds(x % y) }
  }

  claim result.is_negative == @is_negative and result.high <= min(@high, divisor.high - 1)

  quotients = @quotients(divisor)
  if quotients.low < quotients.high {
    return Magnitudes { ..self, low: 0, high: min(@high, divisor.high - 1) }
  }

  // Every pair has the same quotient, so the remainders never drop back to 0.
  times = quotients.low
  Magnitudes { ..self, low: @low - times * divisor.high, high: @high - times * divisor.low }
}

fn Magnitudes.numbers(self) -> Interval {
  if @is_negative {
    Interval { low: -i128(@high), high: -i128(@low) }
  } else {
    Interval { low: @low, high: @high }
  }
}
