// Widening, which lets the range at a loop's head settle in a few rounds.

part of wordrange

// Joins a newer range into this one, and moves each end that changed out to the edge of its half of
// the circle. If this range is empty, the result is the newer one.
pub fn Range.widen(self, newer: Range) -> Range {
  require @width == newer.width
  claim result.width == @width
  claim result.holds_all(self) and result.holds_all(newer)
  claim (result == self) == @covers(newer)
  claim if @is_empty() { result == newer }

  // Otherwise it has just the words of the join, and those between an end that changed and a seam.
  claim if not @is_empty() {
    every word: u64 { result.holds(word) == @widens_to(word, @join(newer)) }
  }

  // This is why a loop's range settles.
  claim result == self or result.changes_left() < @changes_left()

  if @is_empty() { return newer }
  joined = @join(newer)
  first = if joined.first == @first { @first } else { half_around(joined.first, @width).low }
  last = if joined.last == @last { @last } else { half_around(joined.last, @width).high }

  // Ends that have passed each other make a stretch that goes more than once around.
  if joined.wraps() and first <= last { return Range.full(@width) }
  Range(@width, first, last)
}

spec fn Range.widens_to(self, word: Int, joined: Range) -> Bool {
  joined.holds(word)
    or (joined.first != @first and start_of_half(joined.first, @width) <= word < joined.first)
    or (joined.last != @last and joined.last < word <= end_of_half(joined.last, @width))
}

// A limit on how many more times widening can change a range. Once it has words, each change puts
// one more end at a seam, or takes the range out of a single half.
internal spec fn Range.changes_left(self) -> Int {
  claim 0 <= result <= if @is_empty() { 4 } else { 3 }

  if @is_empty() { return 4 }
  Int(@first != start_of_half(@first, @width))
    + Int(@last != end_of_half(@last, @width))
    + Int(@first <= @last <= end_of_half(@first, @width))
}
