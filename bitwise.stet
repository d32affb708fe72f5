// The bits of a range's words. They're the same under either reading.

part of wordrange

// The bits that are 0 in every word of a range, and those that are 1 in every word.
pub data KnownBits { zeros: u64, ones: u64 }

// Returns none if the range is empty. Neither word has a bit beyond the width.
pub fn Range.known_bits(self) -> KnownBits? {
  if @is_empty() { return none }
  if @wraps() { return KnownBits { zeros: 0, ones: 0 } }  // It has both 0 and all ones.
  known = max_word(@width) & ~Stretch { low: @first, high: @last }.varying_bits()
  KnownBits { zeros: known & ~@first, ones: known & @first }
}
