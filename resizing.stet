// Changing a range's width.

part of wordrange

// Keeps the low bits of each word. It overflows if that changes the number that a word stands for,
// which is all that the reading decides.
pub fn Range.truncate(self, width: Width, reading: Reading) -> Outcome {
  require width <= @width
  claim result.range.width == width and not result.may_be_undefined
  claim every x: i128 {
    if @holds_number(x, reading) { result.allows(x, reading) }
  } by {
    low_bits_wrap_alike(x, @unrolled_number(x, reading), @width, width)
  }

  claim result.may_overflow
    == any x: i128 { @holds_number(x, reading) and not fits(x, width, reading) }

  bounds = @bounds(reading) else return Outcome.empty(width)
  Outcome {
    range: Range.of_interval(width, @unrolled()),
    may_overflow: overflows(bounds, width, reading),
  }
}

// Keeps the number that each word stands for, and so never overflows. That's zero extension under
// the unsigned reading, and sign extension under the signed one.
pub fn Range.extend(self, width: Width, reading: Reading) -> Outcome {
  require width >= @width
  claim result.range.width == width and not result.may_overflow and not result.may_be_undefined
  claim every x: i128 {
    if @holds_number(x, reading) { result.allows(x, reading) }
  }

  // If the seam cuts the range in two, the way between its bounds is the shorter one on a circle
  // that's at least twice as long. On the same circle, it would be the full range.
  if width == @width { return Outcome { range: self } }
  bounds = @bounds(reading) else return Outcome.empty(width)
  Outcome { range: Range.of_interval(width, bounds) }
}
