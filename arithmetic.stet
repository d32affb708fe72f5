// Adding, subtracting and multiplying. These give the same words under both readings, so the
// reading only decides what counts as overflow. The absolute value is here too, and is always
// signed.

part of wordrange

pub fn Range.add(self, other: Range, reading: Reading) -> Outcome {
  require @width == other.width
  claim result.range.width == @width and not result.may_be_undefined
  claim every x: i128, y: i128 {
    if @holds_number(x, reading) and other.holds_number(y, reading) {
      result.allows(x + y, reading)
    }
  } by {
    sums_wrap_alike(x, y, @unrolled_number(x, reading), other.unrolled_number(y, reading), @width)
  }

  // It has no word to spare.
  claim every rival: Range {
    if rival.holds_sums(self, other, reading) { rival.holds_all(result.range) }
  } by {
    if @has_words and other.has_words { sums_leave_no_gap(rival, self, other, reading) }
  }

  claim result.may_overflow != every x: i128, y: i128 {
    if @holds_number(x, reading) and other.holds_number(y, reading) { fits(x + y, @width, reading) }
  }

  (some(a), some(b)) = (@bounds(reading), other.bounds(reading)) else return Outcome.empty(@width)
  range = Range.of_interval(@width, @unrolled().plus(other.unrolled()))
  Outcome { range, may_overflow: overflows(a.plus(b), @width, reading) }
}

pub fn Range.subtract(self, other: Range, reading: Reading) -> Outcome {
  require @width == other.width
  claim result.range.width == @width and not result.may_be_undefined
  claim every x: i128, y: i128 {
    if @holds_number(x, reading) and other.holds_number(y, reading) {
      result.allows(x - y, reading)
    }
  } by {
    sums_wrap_alike(x, y, @unrolled_number(x, reading), other.unrolled_number(y, reading), @width)
  }

  // It has no word to spare.
  claim every rival: Range {
    if rival.holds_differences(self, other, reading) { rival.holds_all(result.range) }
  } by {
    if @has_words and other.has_words { differences_leave_no_gap(rival, self, other, reading) }
  }

  claim result.may_overflow != every x: i128, y: i128 {
    if @holds_number(x, reading) and other.holds_number(y, reading) { fits(x - y, @width, reading) }
  }

  (some(a), some(b)) = (@bounds(reading), other.bounds(reading)) else return Outcome.empty(@width)
  range = Range.of_interval(@width, @unrolled().minus(other.unrolled()))
  Outcome { range, may_overflow: overflows(a.minus(b), @width, reading) }
}

pub fn Range.negate(self, reading: Reading) -> Outcome {
  claim result.range.width == @width and not result.may_be_undefined
  claim every x: i128 {
    if @holds_number(x, reading) { result.allows(-x, reading) }
  }

  // It has no word to spare.
  claim every rival: Range {
    if rival.holds_negations(self, reading) { rival.holds_all(result.range) }
  }

  claim result.may_overflow != every x: i128 {
    if @holds_number(x, reading) { fits(-x, @width, reading) }
  }

  zero = Range(@width, 0, 0)
  zero.subtract(self, reading)
}

// The absolute values of its signed numbers. As on a machine, the least signed number overflows and
// wraps to itself, so the result has a negative number if may_overflow is set, and only then.
pub fn Range.abs(self) -> Outcome {
  claim result.range.width == @width and not result.may_be_undefined
  claim every x: i128 {
    if @holds_number(x, :signed) { result.allows(max(x, -x), :signed) }
  }

  // It has no word to spare.
  claim every word: u64 {
    if result.range.holds(word) {
      @holds_number(word, :signed) or @holds_number(-i128(word), :signed)
    }
  }

  claim result.may_overflow != every x: i128 {
    if @holds_number(x, :signed) { fits(max(x, -x), @width, :signed) }
  }

  if @is_empty() { return Outcome.empty(@width) }

  // An absolute value is a word's distance around the circle from 0. That only turns at 0 and at
  // the signed seam, so an extreme that's at neither of those is at one of the range's ends.
  seam = signed_seam(@width)
  at_first = u64(read_word(@first, @width, :signed).abs())
  at_last = u64(read_word(@last, @width, :signed).abs())
  may_overflow = @has(seam)
  nearest = if @has(0) { 0 } else { min(at_first, at_last) }
  farthest = if may_overflow { seam } else { max(at_first, at_last) }
  Outcome { range: Range(@width, nearest, farthest), may_overflow }
}

pub fn Range.multiply(self, other: Range, reading: Reading) -> Outcome {
  require @width == other.width
  claim result.range.width == @width and not result.may_be_undefined
  claim every x: i128, y: i128 {
    if @holds_number(x, reading) and other.holds_number(y, reading) {
      result.allows(x * y, reading)
    }
  } by {
    products_wrap_alike(x, y, x, other.unrolled_number(y, reading), @width)
  }

  claim result.may_overflow != every x: i128, y: i128 {
    if @holds_number(x, reading) and other.holds_number(y, reading) { fits(x * y, @width, reading) }
  }

  // It's no longer than the plain interval from the least product to the greatest. That's said
  // by its length, since its ends may not fit in an Interval.
  claim every limit: u64 {
    if @products_are_within(limit, other, reading) { result.range.size() <= limit }
  } by {
    close_products_stay_close(self, other, limit, reading)
  }

  (some(a), some(b)) = (@bounds(reading), other.bounds(reading)) else return Outcome.empty(@width)
  range = @times(other.unrolled())
  Outcome { range, may_overflow: products_overflow(a, b, @width, reading) }
}

// The words that a range, which isn't empty, becomes when it's multiplied by any of some numbers.
fn Range.times(self, factors: Interval) -> Range {
  claim result.width == @width
  claim every x: i128, y: i128, reading: Reading {
    if @holds_number(x, reading) and factors.holds(y) { result.holds_wrapped(x * y) }
  } by {
    products_wrap_alike(x, y, @unrolled_number(x, reading), y, @width)
  }

  claim every limit: u64 {
    if factors.has_small_end() and spread_is_under(@unrolled(), factors, limit) {
      result.size() <= limit
    }
  } by {
    close_products_fit(@unrolled(), factors, limit)
  }

  // Only long ranges of 64-bit words have products beyond an i128, and they go all the way around.
  products = @unrolled().times(factors) else return Range.full(@width)
  Range.of_interval(@width, products)
}

fn products_overflow(a: Interval, b: Interval, width: Width, reading: Reading) -> Bool {
  claim every x: i128, y: i128 {
    if a.holds(x) and b.holds(y) { result or fits(x * y, width, reading) }
  }

  claim result == any x in [a.low, a.high], y in [b.low, b.high] { not fits(x * y, width, reading) }

  products = a.times(b) else return true
  overflows(products, width, reading)
}

spec fn Range.holds_sums(self, a: Range, b: Range, reading: Reading) -> Bool {
  @width == a.width and every x: i128, y: i128 {
    if a.holds_number(x, reading) and b.holds_number(y, reading) { @holds_wrapped(x + y) }
  }
}

spec fn Range.holds_differences(self, a: Range, b: Range, reading: Reading) -> Bool {
  @width == a.width and every x: i128, y: i128 {
    if a.holds_number(x, reading) and b.holds_number(y, reading) { @holds_wrapped(x - y) }
  }
}

spec fn Range.holds_negations(self, other: Range, reading: Reading) -> Bool {
  @width == other.width and every x: i128 {
    if other.holds_number(x, reading) { @holds_wrapped(-x) }
  }
}

// Whether any two products differ by less than a limit.
spec fn Range.products_are_within(self, limit: Int, other: Range, reading: Reading) -> Bool {
  every x: i128, y: i128, u: i128, v: i128 {
    if @holds_number(x, reading)
        and other.holds_number(y, reading)
        and @holds_number(u, reading)
        and other.holds_number(v, reading) {
      product_gap(x, y, u, v) < limit
    }
  }
}
