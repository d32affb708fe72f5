// Stretches of words that don't wrap, and what their bits can be. Nothing here depends on a width.

part proofs/bits

// The words from low to high, including both.
pub data Stretch { low: u64, high: u64 } where low <= high

pub spec fn Stretch.holds(self, word: u64) -> Bool { @low <= word <= @high }

pub type BitOperation = bit_and | bit_or | bit_xor

// From the least to the greatest result of an operation, on a word from each of two stretches.
pub fn Stretch.combined(self, other: Stretch, operation: BitOperation) -> Stretch {
  match operation {
    :bit_and => ors(@flipped(), other.flipped()).flipped()
    :bit_or => ors(self, other)
    :bit_xor => Stretch { low: least_xor(self, other), high: ~least_xor(self, other.flipped()) }
  }
}

// The complements of its words, in all 64 bits.
pub fn Stretch.flipped(self) -> Stretch { Stretch { low: ~@high, high: ~@low } }

// The bits that aren't the same in all of its words.
pub fn Stretch.varying_bits(self) -> u64 {
  claim smears_to(@low ^ @high, result)

  smeared(@low ^ @high)
}

// A word's highest 1 bit, and every bit below that.
pub fn smeared(word: u64) -> u64 {
  claim smears_to(word, result) by bits

  if word == 0 { 0 } else { u64.max_value() >> word.leading_zeros() }
}

// This ties each bit only to its neighbor, which keeps a proof by bits small. So the lemmas take
// each smeared word as a parameter, and don't work it out.
pub spec fn smears_to(word: u64, bits: u64) -> Bool { bits == word | (bits >> 1) }

// These are the bounds in section 4-3 of Hacker's Delight, without its loops over the bits.

fn ors(a: Stretch, b: Stretch) -> Stretch {
  Stretch { low: least_or(a, b), high: greatest_or(a, b) }
}

fn least_or(a: Stretch, b: Stretch) -> u64 { min(a.least_or_with(b.low), b.least_or_with(a.low)) }

// It costs nothing to raise the low end to a bit that the word has, and that clears the bits below.
fn Stretch.least_or_with(self, word: u64) -> u64 {
  cleared = smeared(~@low & word & @varying_bits())
  (@low & ~cleared) | word
}

// If both high ends have a bit, one of them can give it up for all the bits below.
fn greatest_or(a: Stretch, b: Stretch) -> u64 {
  gained = smeared(a.high & b.high & (a.varying_bits() | b.varying_bits()))
  a.high | b.high | gained
}

// An xor has the bits that only one word has, and those that only the other has.
fn least_xor(a: Stretch, b: Stretch) -> u64 {
  ~greatest_or(a.flipped(), b) | ~greatest_or(a, b.flipped())
}
