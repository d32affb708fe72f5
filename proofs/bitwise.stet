// Lemmas that carry facts about a stretch's bits over to a range.

part of wordrange

proof fn flipping_subtracts(word: u64, width: Width) {
  spec all_ones = max_word(width)
  claim if word <= all_ones {
    word ^ all_ones == all_ones - word
  } else {
    word ^ all_ones > all_ones
  } by bits
}

proof fn masks_fit(mask: u64, width: Width) {
  claim (mask <= max_word(width)) == (mask & max_word(width) == mask) by bits
}

proof fn shared_bits_are_known(range: Range, mask: u64, pattern: u64) {
  claim if range.has_words {
    range.always_masks_to(mask, pattern)
      == (mask & range.fixed_bits() == mask and range.first & mask == pattern)
  }

  masks_fit(mask, range.width)
  if range.has_words {
    prove range.holds(range.first)
    if range.wraps() {
      prove range.holds(u64(0)) and range.holds(max_word(range.width))
    } else {
      spec stretch = Stretch { low: range.first, high: range.last }
      spec varying = stretch.varying_bits()
      if mask & varying == 0 {
        prove every word: u64 {
          if range.holds(word) { word & mask == range.first & mask }
        } by {
          only_varying_bits_vary(stretch, varying, word, mask)
        }
      } else {
        varying_bits_all_vary(stretch, varying, mask)
        prove range.holds(range.first | (varying >> 1))
          and range.holds(range.last & ~(varying >> 1))
      }
    }
  }
}
