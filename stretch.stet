// Stretches of words that don't wrap, and what their bits can be. Nothing here depends on a width.

part proofs/stretch

// The words from low to high, including both.
pub data Stretch { low: u64, high: u64 } where low <= high

pub spec fn Stretch.holds(self, word: u64) -> Bool { @low <= word <= @high }

pub type BitOperation = bit_and | bit_or | bit_xor

pub spec fn BitOperation.of(self, x: u64, y: u64) -> u64 {
  match self {
    :bit_and => x & y
    :bit_or => x | y
    :bit_xor => x ^ y
  }
}

pub spec fn BitOperation.can_give(self, a: Stretch, b: Stretch, word: u64) -> Bool {
  any x: u64, y: u64 { a.holds(x) and b.holds(y) and @of(x, y) == word }
}

// From the least to the greatest result of an operation, on a word from each of two stretches.
pub fn Stretch.combined(self, other: Stretch, operation: BitOperation) -> Stretch {
  claim every x: u64, y: u64 {
    if @holds(x) and other.holds(y) { result.holds(operation.of(x, y)) }
  } by {
    flipping_swaps_operations(x, y)
    prove @flipped().holds(~x) and other.flipped().holds(~y)
  }

  claim operation.can_give(self, other, result.low)
      and operation.can_give(self, other, result.high) by {
    flipped_results_come_out(self, other, result.low)
    flipped_results_come_out(self, other, result.high)
  }

  match operation {
    :bit_and => ors(@flipped(), other.flipped()).flipped()
    :bit_or => ors(self, other)
    :bit_xor => Stretch { low: least_xor(self, other), high: ~least_xor(self, other.flipped()) }
  }
}

// The complements of its words, in all 64 bits.
pub fn Stretch.flipped(self) -> Stretch { Stretch { low: ~@high, high: ~@low } }

// The bits that aren't the same in all of its words.
pub fn Stretch.varying_bits(self) -> u64 {
  claim smears_to(@low ^ @high, result)

  smeared(@low ^ @high)
}

// A word's highest 1 bit, and every bit below that.
pub fn smeared(word: u64) -> u64 {
  claim smears_to(word, result) by bits

  if word == 0 { 0 } else { u64.max_value() >> word.leading_zeros() }
}

// This ties each bit only to its neighbor, which keeps a proof by bits small. So the lemmas take
// each smeared word as a parameter, and don't work it out.
pub spec fn smears_to(word: u64, bits: u64) -> Bool { bits == word | (bits >> 1) }

// These are the bounds in section 4-3 of Hacker's Delight, without its loops over the bits.

fn ors(a: Stretch, b: Stretch) -> Stretch {
  claim every x: u64, y: u64 {
    if a.holds(x) and b.holds(y) { result.holds(x | y) }
  }

  claim BitOperation.bit_or.can_give(a, b, result.low)
  claim BitOperation.bit_or.can_give(a, b, result.high)

  Stretch { low: least_or(a, b), high: greatest_or(a, b) }
}

// It costs nothing to raise one low end to a bit that the other has, and that clears the bits
// below.
fn least_or(a: Stretch, b: Stretch) -> u64 {
  claim every x: u64, y: u64 {
    if a.holds(x) and b.holds(y) { result <= x | y }
  }

  claim BitOperation.bit_or.can_give(a, b, result)

  (a_varying, b_varying) = (a.varying_bits(), b.varying_bits())
  a_cleared = smeared(~a.low & b.low & a_varying)
  b_cleared = smeared(~b.low & a.low & b_varying)
  proof raising_gives_least_or(a, b, a_varying, b_varying, a_cleared, b_cleared)
  min((a.low & ~a_cleared) | b.low, (b.low & ~b_cleared) | a.low)
}

// If both high ends have a bit that varies, one of them can give it up for all the bits below.
fn greatest_or(a: Stretch, b: Stretch) -> u64 {
  claim every x: u64, y: u64 {
    if a.holds(x) and b.holds(y) { x | y <= result }
  }

  claim BitOperation.bit_or.can_give(a, b, result)

  varying = varying_in_either(a, b)
  gained = smeared(a.high & b.high & varying)
  proof lowering_gives_greatest_or(a, b, varying, gained)
  a.high | b.high | gained
}

// An xor has the bits that only one word has, and those that only the other has.
fn least_xor(a: Stretch, b: Stretch) -> u64 {
  claim every x: u64, y: u64 {
    if a.holds(x) and b.holds(y) { result <= x ^ y }
  } by {
    prove a.flipped().holds(~x) and b.flipped().holds(~y)
    limits_on_ors_limit_xor(x, y, greatest_or(a.flipped(), b), greatest_or(a, b.flipped()))
  }

  claim BitOperation.bit_xor.can_give(a, b, result)

  spec varying = varying_in_either(a, b)
  spec a_cleared = smeared(~a.low & b.high & varying)
  spec b_cleared = smeared(a.high & ~b.low & varying)
  prove ~a.high ^ ~a.low == a.low ^ a.high and ~b.high ^ ~b.low == b.low ^ b.high by bits
  proof least_xor_comes_out(a, b, varying, a_cleared, b_cleared)
  ~greatest_or(a.flipped(), b) | ~greatest_or(a, b.flipped())
}

fn varying_in_either(a: Stretch, b: Stretch) -> u64 {
  claim smears_to((a.low ^ a.high) | (b.low ^ b.high), result)

  smeared((a.low ^ a.high) | (b.low ^ b.high))
}
