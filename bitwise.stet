// And, or, xor, not and known bits. A word's bits are the same under either reading, and none of
// these operations can overflow or be undefined.

part of wordrange

// Each operand is cut at both seams, and each pair of parts has a least and a greatest result. The
// range is the shortest that covers all of those stretches, with the same rule for ties as join.
pub fn Range.bit_and(self, other: Range) -> Outcome {
  require @width == other.width
  claim result.range.width == @width and not result.may_overflow and not result.may_be_undefined
  claim every x: u64, y: u64 {
    if @holds(x) and other.holds(y) { result.range.holds(x & y) }
  }

  claim result.range.is_best_cover(self, :bit_and, other)
  claim result.range.is_no_longer_than_results(self, :bit_and, other)

  Outcome { range: @combined(other, :bit_and) }
}

// Its range is chosen as bit_and's is.
pub fn Range.bit_or(self, other: Range) -> Outcome {
  require @width == other.width
  claim result.range.width == @width and not result.may_overflow and not result.may_be_undefined
  claim every x: u64, y: u64 {
    if @holds(x) and other.holds(y) { result.range.holds(x | y) }
  }

  claim result.range.is_best_cover(self, :bit_or, other)
  claim result.range.is_no_longer_than_results(self, :bit_or, other)

  Outcome { range: @combined(other, :bit_or) }
}

// Its range is chosen as bit_and's is.
pub fn Range.bit_xor(self, other: Range) -> Outcome {
  require @width == other.width
  claim result.range.width == @width and not result.may_overflow and not result.may_be_undefined
  claim every x: u64, y: u64 {
    if @holds(x) and other.holds(y) { result.range.holds(x ^ y) }
  }

  claim result.range.is_best_cover(self, :bit_xor, other)
  claim result.range.is_no_longer_than_results(self, :bit_xor, other)

  Outcome { range: @combined(other, :bit_xor) }
}

// Exactly the complements of its words.
pub fn Range.bit_not(self) -> Outcome {
  claim result.range.width == @width and not result.may_overflow and not result.may_be_undefined
  claim every word: u64 { result.range.holds(word ^ max_word(@width)) == @holds(word) } by {
    flipping_subtracts(word, @width)
  }

  if @is_empty() { return Outcome.empty(@width) }
  all_ones = max_word(@width)
  Outcome { range: Range(@width, all_ones - @last, all_ones - @first) }
}

// The bits that are 0 in every word of a range, and those that are 1 in every word.
pub data KnownBits { zeros: u64, ones: u64 }

// Returns none if the range is empty. Neither word has a bit beyond the width.
pub fn Range.known_bits(self) -> KnownBits? {
  claim (result is none) == @is_empty()
  claim every bits: u64 {
    if result is some(known) { (bits & known.zeros == bits) == @always_masks_to(bits, 0) }
  } by {
    shared_bits_are_known(self, bits, 0)
  }

  claim every bits: u64 {
    if result is some(known) { (bits & known.ones == bits) == @always_masks_to(bits, bits) }
  } by {
    shared_bits_are_known(self, bits, bits)
  }

  if @is_empty() { return none }
  fixed = @fixed_bits()
  KnownBits { zeros: fixed & ~@first, ones: fixed & @first }
}

fn Range.fixed_bits(self) -> u64 {
  if @wraps() { return 0 }  // It has both 0 and all ones.
  max_word(@width) & ~Stretch { low: @first, high: @last }.varying_bits()
}

// Whether a mask fits the width, and leaves one pattern of every word.
spec fn Range.always_masks_to(self, mask: u64, pattern: u64) -> Bool {
  mask <= max_word(@width) and every word: u64 {
    if @holds(word) { word & mask == pattern }
  }
}

fn Range.combined(self, other: Range, operation: BitOperation) -> Range {
  proved require @width == other.width
  claim result.width == @width
  claim every x: u64, y: u64 {
    if @holds(x) and other.holds(y) { result.holds(operation.of(x, y)) }
  } by {
    prove @has_in_one_part(x, x) and other.has_in_one_part(y, y)
  }

  claim result.is_best_cover(self, operation, other)
  claim result.is_no_longer_than_results(self, operation, other) by {
    no_span_is_shorter(result, self, operation, other)
  }

  Range.join_all(@width, @combined_parts(other, operation))
}

// The results for each of the 3 by 3 pairs of parts.
fn Range.combined_parts(self, other: Range, operation: BitOperation) -> [Range; 9] {
  proved require @width == other.width
  claim every range in result { range.width == @width }
  claim every i in 0..3, j in 0..3 {
    result[3 * i + j]
      == combine_parts(@parts(:signed)[i], other.parts(:signed)[j], operation, @width)
  }

  claim every rival: Range {
    if rival.width == @width {
      rival.covers_each(result) == rival.holds_stretches(self, operation, other)
    }
  } by {
    parts_give_the_stretches(rival, self, operation, other)
  }

  (lefts, rights) = (@parts(:signed), other.parts(:signed))  // This cuts at both seams.
  var ranges = [Range.empty(@width); 9]
  for at in 0..9 {
    ranges[at] = combine_parts(lefts[at / 3], rights[at % 3], operation, @width)
  }

  ranges
}

fn combine_parts(left: Stretch?, right: Stretch?, operation: BitOperation, width: Width) -> Range {
  proved require part_fits(left, width) and part_fits(right, width)
  claim result.width == width
  claim every word: u64 {
    result.holds(word)
      == (left is some(a) and right is some(b) and a.combined(b, operation).holds(word))
  }

  (some(a), some(b)) = (left, right) else return Range.empty(width)
  proof combined_part_fits(a, operation, b, width)
  Range.of_part(width, a.combined(b, operation))
}

// Whether it holds every word between two results that come from the same pair of parts.
spec fn Range.holds_stretches(self, a: Range, operation: BitOperation, b: Range) -> Bool {
  @width == a.width and every x: u64, y: u64, u: u64, v: u64, word: u64 {
    if a.has_in_one_part(x, u)
        and b.has_in_one_part(y, v)
        and operation.of(x, y) <= word <= operation.of(u, v) {
      @holds(word)
    }
  }
}

spec fn Range.is_best_cover(self, a: Range, operation: BitOperation, b: Range) -> Bool {
  @holds_stretches(a, operation, b) and every rival: Range {
    if rival.holds_stretches(a, operation, b) { @is_or_beats(rival) }
  }
}

// Whether it's no longer than the plain interval from the least result to the greatest, under
// either reading.
spec fn Range.is_no_longer_than_results(self, a: Range, operation: BitOperation, b: Range) -> Bool {
  every span: Interval, reading: Reading {
    if a.combines_into(span, operation, b, reading) { @size() <= span.size() }
  }
}

spec fn Range.combines_into(
  self,
  span: Interval,
  operation: BitOperation,
  other: Range,
  reading: Reading,
) -> Bool {
  every x: u64, y: u64 {
    if @holds(x) and other.holds(y) { span.holds(number_of(operation.of(x, y), @width, reading)) }
  }
}
