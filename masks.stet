// Narrowing a range by assuming that a test of its masked bits holds, and finding the nearest words
// that pass such a test.

part of wordrange

// Whether a word's masked bits have to equal a pattern, or differ from it.
pub type Equality = equal | not_equal

pub spec fn Equality.holds(self, x: u64, y: u64) -> Bool {
  match self {
    :equal => x == y
    :not_equal => x != y
  }
}

// What's left of this range if `(self & mask) equality pattern` holds, or none if it can't.
//
// That's the shortest range that has every word that passes. A tie goes to this range, and then to
// the lower first word. As with assume, it may have some words that this one didn't.
pub fn Range.assume_masked(self, mask: u64, equality: Equality, pattern: u64) -> Range? {
  require mask <= max_word(@width) and pattern <= max_word(@width)
  claim (result is none)
    == every word: u64 { not (@holds(word) and equality.holds(word & mask, pattern)) }

  claim if result is some(left) {
    left.keeps_passing(self, mask, equality, pattern) and left.narrows(self)
  }

  claim every rival: Range {
    if result is some(left) and rival.keeps_passing(self, mask, equality, pattern) {
      if left == self { left.size() <= rival.size() } else { left.is_or_beats(rival) }
    }
  }

  if @is_empty() { return none }
  if pattern & mask != pattern {
    return if equality is :equal { none } else { self }
  }

  narrowed = @sifted(MaskTest { mask, equality, pattern })
  if narrowed.is_empty() { return none }
  if narrowed.size() < @size() { narrowed } else { self }
}

// The shortest range that has the words that pass, with the same rule for ties as join.
fn Range.sifted(self, test: MaskTest) -> Range {
  proved require @has_words and test.mask <= max_word(@width)
  claim result.keeps_passing(self, test.mask, test.equality, test.pattern)
  claim every rival: Range {
    if rival.keeps_passing(self, test.mask, test.equality, test.pattern) {
      result.is_or_beats(rival)
    }
  } by {
    other_gaps_are_no_better(result, rival, self, test)
  }

  claim result.is_empty() == every word: u64 { not (@holds(word) and test.passes(word)) }

  [from_first, from_zero, _] = @parts(:unsigned)
  [a, b] = test.sift(from_first)
  [c, d] = test.sift(from_zero)
  ranges = [
    Range.of_part(@width, a),
    Range.of_part(@width, b),
    Range.of_part(@width, c),
    Range.of_part(@width, d),
  ]
  prove every at in 0..4 {
    ranges[at] == Range.of_part(@width, test.sift(@parts(:unsigned)[at / 2])[at % 2])
  }

  Range.join_all(@width, ranges)
}

// Whether it holds each word of another range that passes a test.
spec fn Range.keeps_passing(
  self,
  other: Range,
  mask: u64,
  equality: Equality,
  pattern: u64,
) -> Bool {
  @width == other.width and every word: u64 {
    if other.holds(word) and equality.holds(word & mask, pattern) { @holds(word) }
  }
}

// The test `(word & mask) == pattern`, or `(word & mask) != pattern`. It has no width, so its
// methods look among all 64-bit words.
data MaskTest { mask: u64, equality: Equality, pattern: u64 } where pattern & mask == pattern

spec fn MaskTest.passes(self, word: u64) -> Bool { @equality.holds(word & @mask, @pattern) }

// The most words in a row that fail, if any word passes.
spec fn MaskTest.longest_gap(self) -> Int {
  match @equality {
    :equal => @mask
    :not_equal => bits_below(@mask) + 1
  }
}

// Up to two parts of a stretch, which have all of its words that pass. They may have gaps of words
// that fail, but not the gap that the shortest range leaves out.
fn MaskTest.sift(self, stretch: Stretch?) -> [Stretch?; 2] {
  claim every word: u64 {
    if part_holds(stretch, word) and @passes(word) {
      part_holds(result[0], word) or part_holds(result[1], word)
    }
  }

  claim @ends_pass(result[0], stretch) and @ends_pass(result[1], stretch)
  claim every word: u64 {
    if @equality is :not_equal and part_holds(result[0], word) { @passes(word) }
  }

  claim if result[1] is some(upper) {
    result[0] is some(lower) and upper.low - lower.high - 1 == @longest_gap()
  }

  whole = stretch else return [none, none]
  trimmed = @trim(whole) else return [none, none]
  match @equality {
    // No gap between matches is longer than the one around word 0, and that one wins a tie.
    :equal => [trimmed, none]
    // The runs of matches all have one length, and the lowest wins a tie.
    :not_equal => @cut_at_first_run(trimmed)
  }
}

// Whether both ends of a part pass, and are in a stretch.
spec fn MaskTest.ends_pass(self, part: Stretch?, stretch: Stretch?) -> Bool {
  Stretch { low, high } = part else return true
  @passes(low) and @passes(high) and part_holds(stretch, low) and part_holds(stretch, high)
}

// From the least word of a stretch that passes to the greatest, or none if no word does.
fn MaskTest.trim(self, stretch: Stretch) -> Stretch? {
  claim @ends_pass(result, stretch)

  claim every word: u64 {
    if stretch.holds(word) and @passes(word) { part_holds(result, word) }
  } by {
    complement_passes_flipped(self, word)
  }

  low = try @next(stretch.low)
  high = ~(try @flipped().next(~stretch.high))
  if low <= high { Stretch { low, high } } else { none }
}

// What's on either side of the first run of matches, in a stretch whose ends don't match.
fn MaskTest.cut_at_first_run(self, stretch: Stretch) -> [Stretch?; 2] {
  proved require @equality is :not_equal and @passes(stretch.low) and @passes(stretch.high)

  start = next_match(stretch.low, @mask, @pattern) else return [stretch, none]
  if start > stretch.high { return [stretch, none] }
  end = start | bits_below(@mask)
  proof run_of_matches(start, @mask)
  [Stretch { ..stretch, high: start - 1 }, Stretch { ..stretch, low: end + 1 }]
}

// The test that a word's complement passes, if the word passes this one.
fn MaskTest.flipped(self) -> MaskTest { MaskTest { ..self, pattern: @pattern ^ @mask } }

// The first word from a start that passes.
fn MaskTest.next(self, start: u64) -> u64? {
  claim if result is some(found) { @passes(found) and start <= found <= start + @longest_gap() }
  claim every word: u64 {
    if start <= word and @passes(word) { result is some(found) and found <= word }
  }

  match @equality {
    :equal => next_match(start, @mask, @pattern)
    :not_equal if start & @mask != @pattern => start
    :not_equal => (start | bits_below(@mask)).checked_add(1)
  }
}

fn next_match(start: u64, mask: u64, pattern: u64) -> u64? {
  proved require pattern & mask == pattern
  claim if result is some(found) { found & mask == pattern and start <= found <= start + mask }
  claim every word: u64 {
    if start <= word and word & mask == pattern { result is some(found) and found <= word }
  } by {
    no_match_is_skipped(start, mask, pattern, smeared((start & mask) ^ pattern), word)
  }

  // If the highest wrong bit is a 0, it's enough to set it and start the bits below afresh.
  wrong = smeared((start & mask) ^ pattern)
  proof mending_gives_a_match(start, mask, pattern, wrong)
  if start & mask <= pattern { return (start & ~wrong) | pattern }

  // If it's a 1, clearing it has to carry into a higher bit that's outside the mask.
  carried = try (start | mask | wrong).checked_add(1)
  (carried & ~mask) | pattern
}

// The bits below a mask's lowest. Words that differ only in these are alike once masked.
fn bits_below(mask: u64) -> u64 { (mask -% 1) & ~mask }
