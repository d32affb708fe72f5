// Lemmas for masks.stet. A narrowed range leaves out the best gap between the words that pass, and
// the search for the next of those words skips none.

part of wordrange

spec fn Range.covers_sifted(self, range: Range, test: MaskTest) -> Bool {
  require range.has_words

  @width == range.width and every i in 0..2, j in 0..2 {
    @covers(Range.of_part(@width, test.sift(range.parts(:unsigned)[i])[j]))
  }
}

// A rival may leave out a gap that's inside a part. Then some cover of all the parts is as good.
proof fn other_gaps_are_no_better(best: Range, rival: Range, range: Range, test: MaskTest) {
  require range.has_words, test.mask <= max_word(range.width), best.width == range.width
  require rival.keeps_passing(range, test.mask, test.equality, test.pattern)
  require every cover: Range {
    if cover.covers_sifted(range, test) { best.is_or_beats(cover) }
  }

  claim best.is_or_beats(rival)

  prove every i in 0..2, j in 0..2 {
    best.is_or_beats(rival)
      or rival.covers(Range.of_part(range.width, test.sift(range.parts(:unsigned)[i])[j]))
  } by {
    spec parts = test.sift(range.parts(:unsigned)[i])
    if parts[j] is some(part) {
      gap_is_inside(rival, part, test)
      if test.equality is :equal {
        spec cover = all_matches(range.width, test)
        prove cover.covers_sifted(range, test)
        prove cover.is_or_beats(rival)
      } else if parts[0] is some(lower) {
        prove j == 1
        spec cover = Range(range.width, part.low, lower.high)
        prove cover.covers_sifted(range, test)
        prove cover.is_or_beats(rival)
      }
    }
  }
}

proof fn gap_is_inside(rival: Range, part: Stretch, test: MaskTest) {
  require part.high <= max_word(rival.width), test.passes(part.low), test.passes(part.high)
  require every word: u64 {
    if part.holds(word) and test.passes(word) { rival.holds(word) }
  }

  require not rival.covers(Range.of_part(rival.width, part))
  claim rival.has_words and part.low <= rival.last < rival.first <= part.high
  claim not test.passes(rival.last +% 1) and rival.first - rival.last - 1 <= test.longest_gap()

  prove test.next(rival.last +% 1) is some(found) and rival.holds(found)
}

// From the least word of a width that matches to the greatest.
spec fn all_matches(width: Width, test: MaskTest) -> Range {
  opaque

  require test.mask <= max_word(width)
  claim result.width == width and result.has_words
  claim result.first == test.pattern and result.last == test.pattern + max_word(width) - test.mask
  claim every word: u64 {
    if word <= max_word(width) and word & test.mask == test.pattern {
      result.first <= word <= result.last
    }
  } by {
    free_bits_add_up(word, test.mask, width)
  }

  proof free_bits_add_up(test.pattern, test.mask, width)

  Range(width, test.pattern, u64(test.pattern + max_word(width) - test.mask))
}

proof fn free_bits_add_up(word: u64, mask: u64, width: Width) {
  claim word & mask <= word and word & mask <= mask
  claim if word <= max_word(width) and mask <= max_word(width) {
    word - (word & mask) <= max_word(width) - mask
  }
}

proof fn complement_passes_flipped(test: MaskTest, word: u64) {
  claim test.flipped().passes(~word) == test.passes(word)
}

// Words are alike once masked, until counting up carries into the mask's lowest bit.
proof fn run_of_matches(start: u64, mask: u64) {
  spec end = start | bits_below(mask)
  claim start <= end <= start + bits_below(mask) by bits
  claim every word: u64 {
    if start <= word <= end { word & mask == start & mask }
  } by bits

  claim end == u64.max_value() or (end +% 1) & mask != start & mask by bits
  claim if (start -% 1) & mask != start & mask { end == start + bits_below(mask) } by bits
}

proof fn mending_gives_a_match(start: u64, mask: u64, pattern: u64, wrong: u64) {
  require pattern & mask == pattern, smears_to((start & mask) ^ pattern, wrong)

  spec (set, filled) = ((start & ~wrong) | pattern, start | mask | wrong)
  spec carried = ((filled +% 1) & ~mask) | pattern
  claim if start & mask <= pattern {
    set & mask == pattern and start <= set <= start + mask
  } by bits

  claim if start & mask > pattern and filled != u64.max_value() {
    carried & mask == pattern and start <= carried <= start + mask
  } by bits
}

proof fn no_match_is_skipped(start: u64, mask: u64, pattern: u64, wrong: u64, word: u64) {
  require start <= word, word & mask == pattern, smears_to((start & mask) ^ pattern, wrong)

  spec filled = start | mask | wrong
  claim if start & mask <= pattern { (start & ~wrong) | pattern <= word } by bits
  claim if start & mask > pattern {
    filled != u64.max_value() and ((filled +% 1) & ~mask) | pattern <= word
  } by bits
}
