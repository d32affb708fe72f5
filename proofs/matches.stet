// Lemmas about the words that match a pattern once they're masked.

part of masks

proof fn complement_passes_flipped(test: BitTest, word: u64) {
  claim test.flipped().passes(~word) == test.passes(word)
}

// Words are alike once masked, until counting up carries into the mask's lowest bit.
proof fn run_of_matches(start: u64, mask: u64) {
  spec end = start | bits_below(mask)
  claim start <= end <= start + bits_below(mask) by bits
  claim every word: u64 {
    if start <= word <= end { word & mask == start & mask }
  } by bits

  claim end == u64.max_value() or (end +% 1) & mask != start & mask by bits
  claim if (start -% 1) & mask != start & mask { end == start + bits_below(mask) } by bits
}

proof fn mending_gives_a_match(start: u64, mask: u64, pattern: u64, wrong: u64) {
  require pattern & mask == pattern, smears_to((start & mask) ^ pattern, wrong)

  spec (set, filled) = ((start & ~wrong) | pattern, start | mask | wrong)
  spec carried = ((filled +% 1) & ~mask) | pattern
  claim if start & mask <= pattern {
    set & mask == pattern and start <= set <= start + mask
  } by bits

  claim if start & mask > pattern and filled != u64.max_value() {
    carried & mask == pattern and start <= carried <= start + mask
  } by bits
}

proof fn no_match_is_skipped(start: u64, mask: u64, pattern: u64, wrong: u64, word: u64) {
  require start <= word, word & mask == pattern, smears_to((start & mask) ^ pattern, wrong)

  spec filled = start | mask | wrong
  claim if start & mask <= pattern { (start & ~wrong) | pattern <= word } by bits
  claim if start & mask > pattern {
    filled != u64.max_value() and ((filled +% 1) & ~mask) | pattern <= word
  } by bits
}
