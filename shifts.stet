// Shifts. The count is a range of any width, and is always read as unsigned.
//
// Machines disagree about a count of the width or more: some mask it, and others shift every bit
// out. So such a count stands for every distance from 0 to the width, and sets may_be_undefined.

part of wordrange

// Multiplies by a power of two. The reading only decides what counts as overflow.
pub fn Range.shift_left(self, count: Range, reading: Reading) -> Outcome {
  claim result.range.width == @width
  claim every x: i128, n: u64, distance: Distance {
    if @holds_number(x, reading) and count.holds(n) and may_shift_by(n, distance, @width) {
      result.allows(x * (1 << distance), reading) and (result.may_be_undefined or n < @width)
    }
  } by {
    shift_is_a_product(self, count, x, n, distance, reading)
    shift_clears_low_bits(x, distance, @width)
  }

  claim result.may_be_undefined == (not @is_empty() and not count.is_all_below(@width))
  claim result.may_overflow != every x: i128, n: u64, distance: Distance {
    if @holds_number(x, reading) and count.holds(n) and may_shift_by(n, distance, @width) {
      fits(x * (1 << distance), @width, reading)
    }
  }

  // It's no longer than the plain interval from the least exact result to the greatest.
  claim every span: Interval {
    if @left_shifts_are_in(span, count, reading) { result.range.size() <= span.size() }
  } by {
    span_limits_left_shift(span, self, count, reading)
  }

  // Nor than the stretch from 0 to the last word that ends in as many zeros as the least count.
  claim if count.bounds(:unsigned) is some(counts) and counts.high < @width {
    result.range.size() <= (1 << @width) - (1 << counts.low) + 1
  } by {
    if count.bounds(:unsigned) is some(counts) {
      shifts_leave_a_gap(@unrolled(), Int(counts.low), Int(counts.high), @width)
    }
  }

  (some(bounds), some(counts)) =
    (@bounds(reading), count.bounds(:unsigned)) else return Outcome.empty(@width)
  (least, most) = distances(counts, @width)
  factors = Interval { low: i128(1) << least, high: i128(1) << most }
  products = @times(factors)
  may_overflow = products_overflow(bounds, factors, @width, reading)

  // Even products that go all the way around end in zero bits.
  multiples = Range(@width, 0, u64(word_count(@width) - factors.low))
  Outcome {
    range: if products.is_full() { multiples } else { products },
    may_overflow,
    may_be_undefined: counts.high >= @width,
  }
}

// Divides by a power of two, rounding down, which never overflows. That's a logical shift under the
// unsigned reading, and an arithmetic shift under the signed one.
pub fn Range.shift_right(self, count: Range, reading: Reading) -> Outcome {
  claim result.range.width == @width and not result.may_overflow
  claim every x: i128, n: u64, distance: Distance {
    if @holds_number(x, reading) and count.holds(n) and may_shift_by(n, distance, @width) {
      result.allows(halved(x, distance), reading) and (result.may_be_undefined or n < @width)
    }
  }

  claim result.may_be_undefined == (not @is_empty() and not count.is_all_below(@width))

  // It's no longer than the plain interval from the least result to the greatest.
  claim every span: Interval {
    if @right_shifts_are_in(span, count, reading) { result.range.size() <= span.size() }
  } by {
    span_covers_right_shifts(span, self, count, reading)
  }

  // Shifting by a constant gives the shortest range, even if this one crosses a seam.
  claim every rival: Range {
    if count.only_word() is some(n) and n < @width and rival.holds_halves(self, n, reading) {
      result.range.is_or_beats(rival)
    }
  } by {
    rival_covers_halves(rival, self, Int(count.first), reading)
  }

  if @is_empty() { return Outcome.empty(@width) }
  counts = count.bounds(:unsigned) else return Outcome.empty(@width)
  (least, most) = distances(counts, @width)
  [lower, upper] = @pieces(reading)
  from_lower = shift_piece_right(lower, least, most, @width)
  from_upper = shift_piece_right(upper, least, most, @width)
  Outcome { range: from_lower.join(from_upper), may_be_undefined: counts.high >= @width }
}

// How many places a word's bits really move.
type Distance = Int where 0 <= it <= 64

spec fn may_shift_by(count: Int, distance: Distance, width: Width) -> Bool {
  if count < width { distance == count } else { distance <= width }
}

spec fn Range.is_all_below(self, limit: Int) -> Bool {
  every word: u64 {
    if @holds(word) { word < limit }
  }
}

spec fn Range.left_shifts_are_in(self, span: Interval, count: Range, reading: Reading) -> Bool {
  every x: i128, n: u64, distance: Distance {
    if @holds_number(x, reading) and count.holds(n) and may_shift_by(n, distance, @width) {
      span.holds(x * (1 << distance))
    }
  }
}

spec fn Range.right_shifts_are_in(self, span: Interval, count: Range, reading: Reading) -> Bool {
  every x: i128, n: u64, distance: Distance {
    if @holds_number(x, reading) and count.holds(n) and may_shift_by(n, distance, @width) {
      span.holds(halved(x, distance))
    }
  }
}

spec fn Range.holds_halves(self, other: Range, distance: Distance, reading: Reading) -> Bool {
  @width == other.width and every x: i128 {
    if other.holds_number(x, reading) { @holds_wrapped(halved(x, distance)) }
  }
}

spec fn ends_shift_into(span: Interval, piece: Interval?, distance: Distance) -> Bool {
  Interval { low, high } = piece else return true
  span.holds(halved(low, distance)) and span.holds(halved(high, distance))
}

// The least and the most that some counts may shift by.
fn distances(counts: Interval, width: Width) -> (Distance, Distance) {
  proved require counts.low >= 0

  if counts.high >= width { (0, width) } else { (Int(counts.low), Int(counts.high)) }
}

fn shift_piece_right(piece: Interval?, least: Distance, most: Distance, width: Width) -> Range {
  proved require least <= most
  claim result.width == width
  claim every x: i128, distance: Distance {
    if piece_holds(piece, x) and least <= distance <= most {
      result.holds_wrapped(halved(x, distance))
    }
  }

  claim every span: Interval {
    if ends_shift_into(span, piece, least) and ends_shift_into(span, piece, most) {
      Range.of_interval(width, span).covers(result)
    }
  } by {
    if piece is some(numbers) {
      span_covers_inner(span, right_shifts(numbers, least, most), width)
    }
  }

  numbers = piece else return Range.empty(width)
  Range.of_interval(width, right_shifts(numbers, least, most))
}

// From the least to the greatest number that any of some distances shifts an interval's numbers to.
fn right_shifts(numbers: Interval, least: Distance, most: Distance) -> Interval {
  proved require least <= most
  claim every x: i128, distance: Distance {
    if numbers.holds(x) and least <= distance <= most { result.holds(halved(x, distance)) }
  } by {
    halves_stay_between(numbers, x, least, distance, most)
  }

  // A longer shift moves a number toward 0 or -1, from either side.
  Interval { low, high } = numbers
  Interval {
    low: shifted_right(low, if low < 0 { least } else { most }),
    high: shifted_right(high, if high < 0 { most } else { least }),
  }
}

fn shifted_right(number: i128, distance: Distance) -> i128 {
  claim result == halved(number, distance)

  number >> distance
}
