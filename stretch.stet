// Stretches of words that don't wrap, and what their bits can be. Nothing here depends on a width.

// The words from low to high, including both.
pub data Stretch { low: u64, high: u64 } where low <= high

// The bits that aren't the same in all of its words.
pub fn Stretch.varying_bits(self) -> u64 { smeared(@low ^ @high) }

// A word's highest 1 bit, and every bit below that.
pub fn smeared(word: u64) -> u64 {
  if word == 0 { 0 } else { u64.max_value() >> word.leading_zeros() }
}
