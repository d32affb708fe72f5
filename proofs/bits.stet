// Lemmas about the bits of a stretch's words.

part of stretch

pub proof fn only_varying_bits_vary(a: Stretch, varying: u64, word: u64, mask: u64) {
  require smears_to(a.low ^ a.high, varying), a.holds(word), mask & varying == 0
  claim word & mask == a.low & mask by bits
}

// They all change at once, where counting up carries into the highest of them.
pub proof fn varying_bits_all_vary(a: Stretch, varying: u64, mask: u64) {
  require smears_to(a.low ^ a.high, varying), mask & varying != 0

  spec (before, after) = (a.low | (varying >> 1), a.high & ~(varying >> 1))
  claim a.holds(before) and a.holds(after) and before & mask != after & mask by bits
}
