// Shifts. The count is a range of any width, and is always read as unsigned.
//
// Machines disagree about a count of the width or more: some mask it, and others shift every bit
// out. So such a count stands for every distance from 0 to the width, and sets may_be_undefined.

part of wordrange

// Multiplies by a power of two. The reading only decides what counts as overflow.
pub fn Range.shift_left(self, count: Range, reading: Reading) -> Outcome {
  claim result.range.width == @width
  claim every x: i128, n: u64, distance: Distance {
    if @holds_number(x, reading) and count.holds(n) and may_shift_by(n, distance, @width) {
      result.allows(x * (1 << distance), reading) and (result.may_be_undefined or n < @width)
    }
  }

  claim result.may_be_undefined == (not @is_empty() and not count.is_all_below(@width))
  claim result.may_overflow != every x: i128, n: u64, distance: Distance {
    if @holds_number(x, reading) and count.holds(n) and may_shift_by(n, distance, @width) {
      fits(x * (1 << distance), @width, reading)
    }
  }

  // It's no longer than the plain interval from the least exact result to the greatest.
  claim every span: Interval {
    if @left_shifts_are_in(span, count, reading) { result.range.size() <= span.size() }
  }

  // Nor than the stretch from 0 to the last word that ends in as many zeros as the least count.
  claim if count.bounds(:unsigned) is some(counts) and counts.high < @width {
    result.range.size() <= (1 << @width) - (1 << counts.low) + 1
  }

  (some(bounds), some(counts)) =
    (@bounds(reading), count.bounds(:unsigned)) else return Outcome.empty(@width)
  (least, most) = distances(counts, @width)
  factors = Interval { low: i128(1) << least, high: i128(1) << most }
  products = @times(factors)
  may_overflow = products_overflow(bounds, factors, @width, reading)

  prove products.is_full() or products.size() <= (1 << @width) - (1 << least) + 1 by {
    shifts_leave_a_gap(@unrolled(), least, most, @width)
  }

  prove every x: i128, distance: Distance {
    if @holds_number(x, reading) and least <= distance <= most {
      products.holds_wrapped(x * (1 << distance))
        and (may_overflow or fits(x * (1 << distance), @width, reading))
    }
  } by {
    // Each shift is a product with one of the factors.
    prove bounds.holds(x) and factors.holds(i128(1) << distance)
  }

  // Even products that go all the way around end in zero bits.
  multiples = Range(@width, 0, u64(word_count(@width) - factors.low))
  prove every x: i128, distance: Distance {
    if least <= distance { multiples.holds_wrapped(x * (1 << distance)) }
  } by {
    shift_clears_low_bits(x, distance, @width)
  }

  // Some count really shifts by each of the two extremes.
  prove count.holds(u64(counts.low)) and count.holds(u64(counts.high))
  prove may_shift_by(counts.high, most, @width)
  prove may_shift_by(counts.low, least, @width) or may_shift_by(counts.high, least, @width)
  prove every span: Interval {
    if @left_shifts_are_in(span, count, reading) and span.size() < 1 << @width {
      products.size() <= span.size()
    }
  } by {
    corners_limit_spread(span, bounds, factors)
    unrolling_limits_spread(self, bounds, factors, span.size(), reading)
  }

  Outcome {
    range: if products.is_full() { multiples } else { products },
    may_overflow,
    may_be_undefined: counts.high >= @width,
  }
}

// Divides by a power of two, rounding down, which never overflows. That's a logical shift under the
// unsigned reading, and an arithmetic shift under the signed one.
pub fn Range.shift_right(self, count: Range, reading: Reading) -> Outcome {
  claim result.range.width == @width and not result.may_overflow
  claim every x: i128, n: u64, distance: Distance {
    if @holds_number(x, reading) and count.holds(n) and may_shift_by(n, distance, @width) {
      result.allows(halved(x, distance), reading) and (result.may_be_undefined or n < @width)
    }
  }

  claim result.may_be_undefined == (not @is_empty() and not count.is_all_below(@width))

  // It's no longer than the plain interval from the least result to the greatest.
  claim every span: Interval {
    if @right_shifts_are_in(span, count, reading) { result.range.size() <= span.size() }
  }

  // Shifting by a constant gives the shortest range, even if this one crosses a seam.
  claim every rival: Range {
    if count.only_word() is some(n) and n < @width and rival.holds_halves(self, n, reading) {
      result.range.is_or_beats(rival)
    }
  }

  if @is_empty() { return Outcome.empty(@width) }
  counts = count.bounds(:unsigned) else return Outcome.empty(@width)
  (least, most) = distances(counts, @width)
  [lower, upper] = @pieces(reading)
  from_lower = shift_piece_right(lower, least, most, @width)
  from_upper = shift_piece_right(upper, least, most, @width)

  prove every span: Interval {
    if @right_shifts_are_in(span, count, reading) {
      Range.of_interval(@width, span).covers(from_lower)
        and Range.of_interval(@width, span).covers(from_upper)
    }
  } by {
    prove count.holds(u64(counts.low)) and count.holds(u64(counts.high))
  }

  prove every rival: Range {
    if least == most and rival.holds_halves(self, least, reading) {
      rival.covers(from_lower) and rival.covers(from_upper)
    }
  } by {
    halves_leave_no_gap(rival, lower, least)
    halves_leave_no_gap(rival, upper, least)
  }

  Outcome { range: from_lower.join(from_upper), may_be_undefined: counts.high >= @width }
}

// How many places a word's bits really move.
type Distance = Int where 0 <= it <= 64

spec fn may_shift_by(count: Int, distance: Distance, width: Width) -> Bool {
  if count < width { distance == count } else { distance <= width }
}

spec fn Range.is_all_below(self, limit: Int) -> Bool {
  every word: u64 {
    if @holds(word) { word < limit }
  }
}

spec fn Range.left_shifts_are_in(self, span: Interval, count: Range, reading: Reading) -> Bool {
  every x: i128, n: u64, distance: Distance {
    if @holds_number(x, reading) and count.holds(n) and may_shift_by(n, distance, @width) {
      span.holds(x * (1 << distance))
    }
  }
}

spec fn Range.right_shifts_are_in(self, span: Interval, count: Range, reading: Reading) -> Bool {
  every x: i128, n: u64, distance: Distance {
    if @holds_number(x, reading) and count.holds(n) and may_shift_by(n, distance, @width) {
      span.holds(halved(x, distance))
    }
  }
}

spec fn Range.holds_halves(self, other: Range, distance: Distance, reading: Reading) -> Bool {
  @width == other.width and every x: i128 {
    if other.holds_number(x, reading) { @holds_wrapped(halved(x, distance)) }
  }
}

spec fn ends_shift_into(span: Interval, piece: Interval?, distance: Distance) -> Bool {
  Interval { low, high } = piece else return true
  span.holds(halved(low, distance)) and span.holds(halved(high, distance))
}

// The least and the most that some counts may shift by.
fn distances(counts: Interval, width: Width) -> (Distance, Distance) {
  proved require counts.low >= 0

  if counts.high >= width { (0, width) } else { (Int(counts.low), Int(counts.high)) }
}

fn shift_piece_right(piece: Interval?, least: Distance, most: Distance, width: Width) -> Range {
  proved require least <= most
  claim result.width == width
  claim every x: i128, distance: Distance {
    if piece_holds(piece, x) and least <= distance <= most {
      result.holds_wrapped(halved(x, distance))
    }
  }

  claim every span: Interval {
    if ends_shift_into(span, piece, least) and ends_shift_into(span, piece, most) {
      Range.of_interval(width, span).covers(result)
    }
  }

  Interval { low, high } = piece else return Range.empty(width)

  // A longer shift moves a number toward 0 or -1, from either side.
  lowest = shifted_right(low, if low < 0 { least } else { most })
  highest = shifted_right(high, if high < 0 { most } else { least })
  prove every x: i128, distance: Distance {
    if low <= x <= high and least <= distance <= most { lowest <= halved(x, distance) <= highest }
  } by {
    // The number stays between the two ends, and each end between its own two extremes.
    halving_keeps_order(low, x, distance)
    halving_keeps_order(x, high, distance)  // It stays under the high end too.
    halving_shrinks(low, least, distance)
    halving_shrinks(low, distance, most)
    halving_shrinks(high, least, distance)  // The same goes for the high end.
    halving_shrinks(high, distance, most)
  }

  prove every span: Interval {
    if span.holds(lowest) and span.holds(highest) {
      Range.of_interval(width, span).covers(Range.of_numbers(width, lowest, highest))
    }
  } by {
    span_covers_inner(span, Interval { low: lowest, high: highest }, width)
  }

  Range.of_numbers(width, lowest, highest)
}

fn shifted_right(number: i128, distance: Distance) -> i128 {
  claim result == halved(number, distance)

  number >> distance
}
