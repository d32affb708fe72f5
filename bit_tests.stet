// Narrowing a range by assuming that a test of its masked bits holds.

part of wordrange

// What's left of this range if `(self & mask) equality pattern` holds, or none if it can't.
//
// That's the shortest range that has every word that passes. A tie goes to this range, and then to
// the lower first word. As with assume, it may have some words that this one didn't.
pub fn Range.assume_masked(self, mask: u64, equality: Equality, pattern: u64) -> Range? {
  require mask <= max_word(@width) and pattern <= max_word(@width)
  claim (result is none)
    == every word: u64 { not (@holds(word) and equality.holds(word & mask, pattern)) }

  claim if result is some(left) {
    left.keeps_passing(self, mask, equality, pattern) and left.narrows(self)
  }

  claim every rival: Range {
    if result is some(left) and rival.keeps_passing(self, mask, equality, pattern) {
      if left == self { left.size() <= rival.size() } else { left.is_or_beats(rival) }
    }
  }

  if @is_empty() { return none }
  if pattern & mask != pattern {
    return if equality is :equal { none } else { self }
  }

  narrowed = @sifted(BitTest { mask, equality, pattern })
  if narrowed.is_empty() { return none }
  if narrowed.size() < @size() { narrowed } else { self }
}

// The shortest range that has the words that pass, with the same rule for ties as join.
fn Range.sifted(self, test: BitTest) -> Range {
  proved require @has_words and test.mask <= max_word(@width)
  claim result.keeps_passing(self, test.mask, test.equality, test.pattern)
  claim every rival: Range {
    if rival.keeps_passing(self, test.mask, test.equality, test.pattern) {
      result.is_or_beats(rival)
    }
  } by {
    other_gaps_are_no_better(result, rival, self, test)
  }

  claim result.is_empty() == every word: u64 { not (@holds(word) and test.passes(word)) }

  [from_first, from_zero] = @stretches()
  [a, b] = test.sift(from_first)
  [c, d] = test.sift(from_zero)
  ranges = [
    Range.of_part(@width, a),
    Range.of_part(@width, b),
    Range.of_part(@width, c),
    Range.of_part(@width, d),
  ]
  prove every at in 0..4 {
    ranges[at] == Range.of_part(@width, test.sift(@stretches()[at / 2])[at % 2])
  }

  Range.join_all(@width, ranges)
}

// The range's words, cut in two if it wraps.
fn Range.stretches(self) -> [Stretch?; 2] {
  proved require @has_words

  [
    Stretch { low: @first, high: @highest_word() },
    if @wraps() { Stretch { low: 0, high: @last } } else { none },
  ]
}

fn Range.of_part(width: Width, part: Stretch?) -> Range {
  proved require part_fits(part, width)
  claim result.width == width
  claim every word: u64 { result.holds(word) == part_holds(part, word) }

  Stretch { low, high } = part else return Range.empty(width)
  Range(width, low, high)
}

// Whether it holds each word of another range that passes a test.
spec fn Range.keeps_passing(
  self,
  other: Range,
  mask: u64,
  equality: Equality,
  pattern: u64,
) -> Bool {
  @width == other.width and every word: u64 {
    if other.holds(word) and equality.holds(word & mask, pattern) { @holds(word) }
  }
}
