// Changing a range's width.

part of wordrange

// Keeps the low bits of each word. It overflows if that changes the number that a word stands for,
// which is all that the reading decides.
pub fn Range.truncate(self, width: Width, reading: Reading) -> Outcome {
  require width <= @width
  claim result.range.width == width and not result.may_be_undefined
  claim every x: i128 {
    if @holds_number(x, reading) { result.allows(x, reading) }
  } by {
    low_bits_wrap_alike(x, @unrolled_number(x, reading), @width, width)
  }

  // It has no word to spare.
  claim every rival: Range {
    if rival.width == width and rival.holds_truncations(self, reading) {
      rival.holds_all(result.range)
    }
  } by {
    if @has_words { truncations_leave_no_gap(rival, self, reading) }
  }

  claim result.may_overflow != every x: i128 {
    if @holds_number(x, reading) { fits(x, width, reading) }
  }

  bounds = @bounds(reading) else return Outcome.empty(width)
  Outcome {
    range: Range.of_interval(width, @unrolled()),
    may_overflow: overflows(bounds, width, reading),
  }
}

// Keeps the number that each word stands for, and so never overflows. That's zero extension under
// the unsigned reading, and sign extension under the signed one.
pub fn Range.extend(self, width: Width, reading: Reading) -> Outcome {
  require width >= @width
  claim result.range.width == width and not result.may_overflow and not result.may_be_undefined
  claim every x: i128 {
    if @holds_number(x, reading) { result.allows(x, reading) }
  }

  claim every rival: Range {
    if rival.width == width and rival.holds_numbers_of(self, reading) {
      result.range.is_or_beats(rival)
    }
  } by {
    if width == @width {
      same_numbers_cover(rival, self, reading)
      subset_is_no_longer(self, rival)
    } else if @has_words {
      bounds_are_shortest(result.range, rival, self, reading)
    }
  }

  // If the seam cuts the range in two, the way between its bounds is the shorter one on a circle
  // that's at least twice as long. On the same circle, it would be the full range.
  if width == @width { return Outcome { range: self } }
  bounds = @bounds(reading) else return Outcome.empty(width)
  Outcome { range: Range.of_interval(width, bounds) }
}

spec fn Range.holds_truncations(self, other: Range, reading: Reading) -> Bool {
  every x: i128 {
    if other.holds_number(x, reading) { @holds_wrapped(x) }
  }
}

// Whether it holds every number of another range, which may be of a different width.
spec fn Range.holds_numbers_of(self, other: Range, reading: Reading) -> Bool {
  every x: i128 {
    if other.holds_number(x, reading) { @holds_number(x, reading) }
  }
}
