// Tests of a word's masked bits, and the nearest words that pass them, among all 64-bit words.

part proofs/matches

import ./stretch { Stretch, part_holds, smeared, smears_to }

// Whether a word's masked bits have to equal a pattern, or differ from it.
pub type Equality = equal | not_equal

pub spec fn Equality.holds(self, x: u64, y: u64) -> Bool {
  match self {
    :equal => x == y
    :not_equal => x != y
  }
}

// The test `(word & mask) == pattern`, or `(word & mask) != pattern`.
pub data BitTest { mask: u64, equality: Equality, pattern: u64 } where pattern & mask == pattern

pub spec fn BitTest.passes(self, word: u64) -> Bool { @equality.holds(word & @mask, @pattern) }

// The most words in a row that fail, if any word passes.
pub spec fn BitTest.longest_gap(self) -> Int {
  match @equality {
    :equal => @mask
    :not_equal => bits_below(@mask) + 1
  }
}

// Up to two parts of a stretch, which have all of its words that pass. They may have gaps of words
// that fail, but not the gap that the shortest range leaves out.
pub fn BitTest.sift(self, stretch: Stretch?) -> [Stretch?; 2] {
  claim every word: u64 {
    if part_holds(stretch, word) and @passes(word) {
      part_holds(result[0], word) or part_holds(result[1], word)
    }
  }

  claim @ends_pass(result[0], stretch) and @ends_pass(result[1], stretch)
  claim every word: u64 {
    if @equality is :not_equal and part_holds(result[0], word) { @passes(word) }
  }

  claim if result[1] is some(upper) {
    result[0] is some(lower) and upper.low - lower.high - 1 == @longest_gap()
  }

  whole = stretch else return [none, none]
  trimmed = @trim(whole) else return [none, none]
  match @equality {
    // No gap between matches is longer than the one around word 0, and that one wins a tie.
    :equal => [trimmed, none]
    // The runs of matches all have one length, and the lowest wins a tie.
    :not_equal => @cut_at_first_run(trimmed)
  }
}

// Whether both ends of a part pass, and are in a stretch.
pub spec fn BitTest.ends_pass(self, part: Stretch?, stretch: Stretch?) -> Bool {
  Stretch { low, high } = part else return true
  @passes(low) and @passes(high) and part_holds(stretch, low) and part_holds(stretch, high)
}

// From the least word of a stretch that passes to the greatest, or none if no word does.
fn BitTest.trim(self, stretch: Stretch) -> Stretch? {
  claim @ends_pass(result, stretch)

  claim every word: u64 {
    if stretch.holds(word) and @passes(word) { part_holds(result, word) }
  } by {
    complement_passes_flipped(self, word)
  }

  low = try @next(stretch.low)
  high = ~(try @flipped().next(~stretch.high))
  if low <= high { Stretch { low, high } } else { none }
}

// What's on either side of the first run of matches, in a stretch whose ends don't match.
fn BitTest.cut_at_first_run(self, stretch: Stretch) -> [Stretch?; 2] {
  proved require @equality is :not_equal and @passes(stretch.low) and @passes(stretch.high)

  start = next_match(stretch.low, @mask, @pattern) else return [stretch, none]
  if start > stretch.high { return [stretch, none] }
  end = start | bits_below(@mask)
  proof run_of_matches(start, @mask)
  [Stretch { ..stretch, high: start - 1 }, Stretch { ..stretch, low: end + 1 }]
}

// The test that a word's complement passes, if the word passes this one.
fn BitTest.flipped(self) -> BitTest { BitTest { ..self, pattern: @pattern ^ @mask } }

// The first word from a start that passes.
pub fn BitTest.next(self, start: u64) -> u64? {
  claim if result is some(found) { @passes(found) and start <= found <= start + @longest_gap() }
  claim every word: u64 {
    if start <= word and @passes(word) { result is some(found) and found <= word }
  }

  match @equality {
    :equal => next_match(start, @mask, @pattern)
    :not_equal if start & @mask != @pattern => start
    :not_equal => (start | bits_below(@mask)).checked_add(1)
  }
}

fn next_match(start: u64, mask: u64, pattern: u64) -> u64? {
  proved require pattern & mask == pattern
  claim if result is some(found) { found & mask == pattern and start <= found <= start + mask }
  claim every word: u64 {
    if start <= word and word & mask == pattern { result is some(found) and found <= word }
  } by {
    no_match_is_skipped(start, mask, pattern, smeared((start & mask) ^ pattern), word)
  }

  // If the highest wrong bit is a 0, it's enough to set it and start the bits below afresh.
  wrong = smeared((start & mask) ^ pattern)
  proof mending_gives_a_match(start, mask, pattern, wrong)
  if start & mask <= pattern { return (start & ~wrong) | pattern }

  // If it's a 1, clearing it has to carry into a higher bit that's outside the mask.
  carried = try (start | mask | wrong).checked_add(1)
  (carried & ~mask) | pattern
}

// The bits below a mask's lowest. Words that differ only in these are alike once masked.
fn bits_below(mask: u64) -> u64 { (mask -% 1) & ~mask }
