// The ways to take a range off the circle so that it can be worked on, and to put a result back.
//
// An Interval has exact numbers, which may be negative or too large for a word. A Stretch has
// words, and so has bits. For a new operation, choose by what its results depend on:
// - If they wrap along with the operands, as sums and products do, use `unrolled`. It needs no cut.
// - If they follow the order of the numbers, as right shifts do, use `pieces`.
// - If they depend on signs or bits, as quotients and masks do, use `parts`.
// Division goes on to read each part as Magnitudes, a sign and its distances from 0.

part of wordrange

// The numbers that the words stand for, cut in two if the range crosses the reading's seam.
// The full range has no gap, so it's one piece.
pub fn Range.pieces(self, reading: Reading) -> [Interval?; 2] {
  claim every x: i128 {
    @holds_number(x, reading) == (piece_holds(result[0], x) or piece_holds(result[1], x))
  }

  // The lower piece comes first, and at least one number lies between the two.
  claim if result[1] is some(upper) { result[0] is some(lower) and lower.high + 1 < upper.low }
  claim if @is_full() { result[1] is none }

  // Only a range that has both sides of the seam is cut.
  claim if result[1] is not none {
    @holds_number(least_number(@width, reading), reading)
      and @holds_number(greatest_number(@width, reading), reading)
  }

  if @is_empty() { return [none, none] }
  if @is_full() { return [@bounds(reading), none] }
  low = read_word(@first, @width, reading)
  high = read_word(@last, @width, reading)
  if low <= high { return [Interval { low, high }, none] }
  [
    Interval { low: least_number(@width, reading), high },
    Interval { low, high: greatest_number(@width, reading) },
  ]
}

spec fn piece_holds(piece: Interval?, number: Int) -> Bool {
  piece is some(numbers) and numbers.holds(number)
}

// The range's words, cut into parts that don't wrap and whose numbers have one sign. So :unsigned
// cuts at just the unsigned seam, and :signed cuts at both. The third part is only for a signed
// range that comes back to the half of the circle that it starts in.
// It's inline so that a caller with a fixed reading doesn't pay for the other.
inline fn Range.parts(self, reading: Reading) -> [Stretch?; 3] {
  claim every part in result { part_fits(part, @width) }
  claim every x: u64, y: u64 {
    if reading is :signed {
      @has_in_one_part(x, y)
        == any at in 0..3 { result[at] is some(part) and part.holds(x) and part.holds(y) }
    }
  }

  if @is_empty() { return [none, none, none] }
  if reading is :unsigned {
    if not @wraps() { return [Stretch { low: @first, high: @last }, none, none] }
    return [Stretch { low: @first, high: max_word(@width) }, Stretch { low: 0, high: @last }, none]
  }

  near = half_around(@first, @width)
  far = half_around(max_word(@width) - @first, @width)  // A complement is in the other half.
  if @first <= @last <= near.high { return [Stretch { low: @first, high: @last }, none, none] }
  start = Stretch { ..near, low: @first }
  if far.low <= @last <= far.high { return [start, Stretch { ..far, high: @last }, none] }
  [start, far, Stretch { ..near, high: @last }]
}

// It's inline because assume_masked is measurably slower with four calls of it.
inline fn Range.of_part(width: Width, part: Stretch?) -> Range {
  proved require part_fits(part, width)
  claim result.width == width
  claim every word: u64 { result.holds(word) == part_holds(part, word) }

  Stretch { low, high } = part else return Range.empty(width)
  Range(width, low, high)
}

spec fn part_holds(part: Stretch?, word: u64) -> Bool {
  part is some(stretch) and stretch.holds(word)
}

spec fn part_fits(part: Stretch?, width: Width) -> Bool {
  if part is some(stretch) { stretch.high <= max_word(width) } else { true }
}

// Whether it has two words, with no seam on its way from one to the other.
spec fn Range.has_in_one_part(self, x: u64, y: u64) -> Bool {
  @holds(x) and @holds(y) and share_a_half(x, y, @width) and (x < @first) == (y < @first)
}

// One interval that wraps to exactly this range, which isn't empty. Of all those that do, it's the
// nearest to 0, so that its products are the shortest.
fn Range.unrolled(self) -> Interval {
  claim -(1 << @width) < result.low and result.high < 1 << @width
  claim -(1 << @width) <= result.low + result.high <= 1 << @width
  claim @is_empty() or result.size() == @size()

  low = i128(@first)
  high = low + @steps_to(@last)
  count = word_count(@width)
  if low + high <= count {
    Interval { low, high }
  } else {
    Interval { low: low - count, high: high - count }
  }
}

fn Range.of_interval(width: Width, numbers: Interval) -> Range {
  Range.of_numbers(width, numbers.low, numbers.high)
}

fn overflows(numbers: Interval, width: Width, reading: Reading) -> Bool {
  claim result == not (fits(numbers.low, width, reading) and fits(numbers.high, width, reading))

  numbers.low < least_number(width, reading) or numbers.high > greatest_number(width, reading)
}

// The half of the circle that a word is in, from one seam to the other. For bytes, that's 0 to 127
// or 128 to 255.
fn half_around(word: u64, width: Width) -> Stretch {
  proved require word <= max_word(width)
  claim result.low == start_of_half(word, width)
  claim result.high == end_of_half(word, width)

  low_bits = signed_seam(width) - 1  // The top bit says which half a word is in.
  Stretch { low: word & ~low_bits, high: word | low_bits }
}

spec fn start_of_half(word: Int, width: Width) -> Int {
  if word < 1 << (width - 1) { 0 } else { 1 << (width - 1) }
}

spec fn end_of_half(word: Int, width: Width) -> Int {
  start_of_half(word, width) + (1 << (width - 1)) - 1
}

spec fn share_a_half(x: u64, y: u64, width: Width) -> Bool {
  max(x, y) < 1 << width and start_of_half(x, width) == start_of_half(y, width)
}
