// And, or, xor, not and known bits. A word's bits are the same under either reading, and none of
// these operations can overflow or be undefined.

part of wordrange

// Each operand is cut at both seams, and each pair of parts has a least and a greatest result. The
// range is the shortest that covers all of those stretches, with the same rule for ties as join.
pub fn Range.bit_and(self, other: Range) -> Outcome {
  require @width == other.width

  Outcome { range: @combined(other, :bit_and) }
}

// Its range is chosen as bit_and's is.
pub fn Range.bit_or(self, other: Range) -> Outcome {
  require @width == other.width

  Outcome { range: @combined(other, :bit_or) }
}

// Its range is chosen as bit_and's is.
pub fn Range.bit_xor(self, other: Range) -> Outcome {
  require @width == other.width

  Outcome { range: @combined(other, :bit_xor) }
}

// Exactly the complements of its words.
pub fn Range.bit_not(self) -> Outcome {
  claim result.range.width == @width and not result.may_overflow and not result.may_be_undefined
  claim every word: u64 { result.range.holds(word ^ max_word(@width)) == @holds(word) } by {
    flipping_subtracts(word, @width)
  }

  if @is_empty() { return Outcome.empty(@width) }
  all_ones = max_word(@width)
  Outcome { range: Range(@width, all_ones - @last, all_ones - @first) }
}

// The bits that are 0 in every word of a range, and those that are 1 in every word.
pub data KnownBits { zeros: u64, ones: u64 }

// Returns none if the range is empty. Neither word has a bit beyond the width.
pub fn Range.known_bits(self) -> KnownBits? {
  claim (result is none) == @is_empty()
  claim every bits: u64 {
    if result is some(known) { (bits & known.zeros == bits) == @always_masks_to(bits, 0) }
  } by {
    shared_bits_are_known(self, bits, 0)
  }

  claim every bits: u64 {
    if result is some(known) { (bits & known.ones == bits) == @always_masks_to(bits, bits) }
  } by {
    shared_bits_are_known(self, bits, bits)
  }

  if @is_empty() { return none }
  fixed = @fixed_bits()
  KnownBits { zeros: fixed & ~@first, ones: fixed & @first }
}

fn Range.fixed_bits(self) -> u64 {
  if @wraps() { return 0 }  // It has both 0 and all ones.
  max_word(@width) & ~Stretch { low: @first, high: @last }.varying_bits()
}

// Whether a mask fits the width, and leaves one pattern of every word.
pub spec fn Range.always_masks_to(self, mask: u64, pattern: u64) -> Bool {
  mask <= max_word(@width) and every word: u64 {
    if @holds(word) { word & mask == pattern }
  }
}

fn Range.combined(self, other: Range, operation: BitOperation) -> Range {
  proved require @width == other.width

  (lefts, rights) = (@parts(), other.parts())
  var ranges = [Range.empty(@width); 9]  // One for each of the 3 by 3 pairs of parts.
  for at in 0..9 {
    ranges[at] = combine_parts(lefts[at / 3], rights[at % 3], operation, @width)
  }

  Range.join_all(@width, ranges)
}

fn combine_parts(left: Stretch?, right: Stretch?, operation: BitOperation, width: Width) -> Range {
  (some(a), some(b)) = (left, right) else return Range.empty(width)
  Stretch { low, high } = a.combined(b, operation)
  Range(width, low, high)
}

// The range's words, cut at both seams. There are three parts if it comes back to the half of the
// circle that it starts in.
fn Range.parts(self) -> [Stretch?; 3] {
  if @is_empty() { return [none, none, none] }
  lower = Stretch { low: 0, high: max_word(@width) >> 1 }
  upper = Stretch { low: lower.high + 1, high: max_word(@width) }
  (near, far) = if @first <= lower.high { (lower, upper) } else { (upper, lower) }
  if @first <= @last <= near.high { return [Stretch { low: @first, high: @last }, none, none] }
  start = Stretch { ..near, low: @first }
  if far.low <= @last <= far.high { return [start, Stretch { ..far, high: @last }, none] }
  [start, far, Stretch { ..near, high: @last }]
}
