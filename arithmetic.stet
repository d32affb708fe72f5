// Adding, subtracting and multiplying. These give the same words under both readings, so the
// reading only decides what counts as overflow.

part of wordrange

pub fn Range.add(self, other: Range, reading: Reading) -> Outcome {
  require @width == other.width
  claim result.range.width == @width
  claim every x: i128, y: i128 {
    if @holds_number(x, reading) and other.holds_number(y, reading) {
      result.allows(x + y, reading)
    }
  }

  (some(a), some(b)) = (@bounds(reading), other.bounds(reading)) else return Outcome.empty(@width)
  range = Range.of_interval(@width, @unrolled().plus(other.unrolled()))

  prove every x: i128, y: i128 {
    if @holds_number(x, reading) and other.holds_number(y, reading) { range.holds_wrapped(x + y) }
  } by {
    sums_wrap_alike(x, y, @unrolled_number(x, reading), other.unrolled_number(y, reading), @width)
  }

  Outcome { range, may_overflow: overflows(a.plus(b), @width, reading) }
}

pub fn Range.subtract(self, other: Range, reading: Reading) -> Outcome {
  require @width == other.width
  claim result.range.width == @width
  claim every x: i128, y: i128 {
    if @holds_number(x, reading) and other.holds_number(y, reading) {
      result.allows(x - y, reading)
    }
  }

  (some(a), some(b)) = (@bounds(reading), other.bounds(reading)) else return Outcome.empty(@width)
  range = Range.of_interval(@width, @unrolled().minus(other.unrolled()))

  prove every x: i128, y: i128 {
    if @holds_number(x, reading) and other.holds_number(y, reading) { range.holds_wrapped(x - y) }
  } by {
    sums_wrap_alike(x, y, @unrolled_number(x, reading), other.unrolled_number(y, reading), @width)
  }

  Outcome { range, may_overflow: overflows(a.minus(b), @width, reading) }
}

pub fn Range.negate(self, reading: Reading) -> Outcome {
  claim result.range.width == @width
  claim every x: i128 {
    if @holds_number(x, reading) { result.allows(-x, reading) }
  }

  zero = Range(@width, 0, 0)
  prove zero.holds_number(0, reading)
  zero.subtract(self, reading)
}
