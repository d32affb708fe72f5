// The ways to turn a range into intervals of exact numbers, and back.

part of wordrange

// The numbers that the words stand for, cut in two if the range crosses the reading's seam.
// The full range has no gap, so it's one piece.
pub fn Range.pieces(self, reading: Reading) -> [Interval?; 2] {
  claim every x: i128 {
    @holds_number(x, reading) == (piece_holds(result[0], x) or piece_holds(result[1], x))
  }

  // The lower piece comes first, and at least one number lies between the two.
  claim if result[1] is some(upper) { result[0] is some(lower) and lower.high + 1 < upper.low }
  claim if @is_full() { result[1] is none }

  // Only a range that has both sides of the seam is cut.
  claim if result[1] is not none {
    @holds_number(least_number(@width, reading), reading)
      and @holds_number(greatest_number(@width, reading), reading)
  }

  if @is_empty() { return [none, none] }
  if @is_full() { return [@bounds(reading), none] }
  low = read_word(@first, @width, reading)
  high = read_word(@last, @width, reading)
  if low <= high { return [Interval { low, high }, none] }
  [
    Interval { low: least_number(@width, reading), high },
    Interval { low, high: greatest_number(@width, reading) },
  ]
}

spec fn piece_holds(piece: Interval?, number: Int) -> Bool {
  piece is some(numbers) and numbers.holds(number)
}

// One interval that wraps to exactly this range, which isn't empty. Of all those that do, it's the
// nearest to 0, so that its products are the shortest.
fn Range.unrolled(self) -> Interval {
  claim -(1 << @width) < result.low and result.high < 1 << @width
  claim -(1 << @width) <= result.low + result.high <= 1 << @width
  claim @is_empty() or result.size() == @size()

  low = i128(@first)
  high = low + @steps_to(@last)
  count = word_count(@width)
  if low + high <= count {
    Interval { low, high }
  } else {
    Interval { low: low - count, high: high - count }
  }
}

fn Range.of_interval(width: Width, numbers: Interval) -> Range {
  Range.of_numbers(width, numbers.low, numbers.high)
}

fn overflows(numbers: Interval, width: Width, reading: Reading) -> Bool {
  claim result == not (fits(numbers.low, width, reading) and fits(numbers.high, width, reading))

  numbers.low < least_number(width, reading) or numbers.high > greatest_number(width, reading)
}

// The half of the circle that a word is in, from one seam to the other. For bytes, that's 0 to 127
// or 128 to 255.
fn half_around(word: u64, width: Width) -> Stretch {
  proved require word <= max_word(width)
  claim result.low == start_of_half(word, width) by { cases width }
  claim result.high == end_of_half(word, width) by { cases width }

  low_bits = signed_seam(width) - 1  // The top bit says which half a word is in.
  Stretch { low: word & ~low_bits, high: word | low_bits }
}

spec fn start_of_half(word: Int, width: Width) -> Int {
  if word < 1 << (width - 1) { 0 } else { 1 << (width - 1) }
}

spec fn end_of_half(word: Int, width: Width) -> Int {
  start_of_half(word, width) + (1 << (width - 1)) - 1
}

spec fn share_a_half(x: u64, y: u64, width: Width) -> Bool {
  max(x, y) < 1 << width and start_of_half(x, width) == start_of_half(y, width)
}
