// Tests of a word's masked bits, and the nearest words that pass them, among all 64-bit words.

import ./stretch { Stretch, smeared }

// Whether a word's masked bits have to equal a pattern, or differ from it.
pub type Equality = equal | not_equal

// The test `(word & mask) == pattern`, or `(word & mask) != pattern`.
pub data BitTest { mask: u64, equality: Equality, pattern: u64 } where pattern & mask == pattern

// The words of a stretch that pass, leaving out each gap that a shortest range might leave out.
pub fn BitTest.sift(self, stretch: Stretch?) -> [Stretch?; 2] {
  whole = stretch else return [none, none]
  trimmed = @trim(whole) else return [none, none]
  match @equality {
    // No gap between matches is longer than the one around word 0, and that one wins a tie.
    :equal => [trimmed, none]
    // The runs of matches all have one length, and the lowest wins a tie.
    :not_equal => @cut_at_first_run(trimmed)
  }
}

// From the least word of a stretch that passes to the greatest, or none if no word does.
fn BitTest.trim(self, stretch: Stretch) -> Stretch? {
  low = try @next(stretch.low)
  high = ~(try @flipped().next(~stretch.high))
  if low <= high { Stretch { low, high } } else { none }
}

// What's on either side of the first run of matches, in a stretch whose ends don't match.
fn BitTest.cut_at_first_run(self, stretch: Stretch) -> [Stretch?; 2] {
  start = next_match(stretch.low, @mask, @pattern) else return [stretch, none]
  if start > stretch.high { return [stretch, none] }
  end = start | bits_below(@mask)
  [Stretch { ..stretch, high: start - 1 }, Stretch { ..stretch, low: end + 1 }]
}

// The test that a word's complement passes, if the word passes this one.
fn BitTest.flipped(self) -> BitTest { BitTest { ..self, pattern: @pattern ^ @mask } }

// The first word from a start that passes.
fn BitTest.next(self, start: u64) -> u64? {
  match @equality {
    :equal => next_match(start, @mask, @pattern)
    :not_equal if start & @mask != @pattern => start
    :not_equal => (start | bits_below(@mask)).checked_add(1)
  }
}

fn next_match(start: u64, mask: u64, pattern: u64) -> u64? {
  // If the highest wrong bit is a 0, it's enough to set it and start the bits below afresh.
  wrong = smeared((start & mask) ^ pattern)
  if start & mask <= pattern { return (start & ~wrong) | pattern }

  // If it's a 1, clearing it has to carry into a higher bit that's outside the mask.
  carried = try (start | mask | wrong).checked_add(1)
  (carried & ~mask) | pattern
}

// The bits below a mask's lowest. Words that differ only in these are alike once masked.
fn bits_below(mask: u64) -> u64 { (mask -% 1) & ~mask }
