// Narrowing a range by assuming that a test of its masked bits holds.

part of wordrange

import arrays

// What's left of this range if `(self & mask) equality pattern` holds, or none if it can't.
//
// That's the shortest range that has every word that passes. A tie goes to this range, and then to
// the lower first word. As with assume, it may have some words that this one didn't.
pub fn Range.assume_masked(self, mask: u64, equality: Equality, pattern: u64) -> Range? {
  require mask <= max_word(@width) and pattern <= max_word(@width)

  if @is_empty() { return none }
  if pattern & mask != pattern {
    return if equality is :equal { none } else { self }
  }

  narrowed = @sifted(BitTest { mask, equality, pattern })
  if narrowed.is_empty() { return none }
  if narrowed.size() < @size() { narrowed } else { self }
}

// The shortest range that has the words that pass, with the same rule for ties as join.
fn Range.sifted(self, test: BitTest) -> Range {
  proved require @has_words

  [a, b] = test.sift(Stretch { low: @first, high: @highest_word() })
  [c, d] = test.sift(if @wraps() { Stretch { low: 0, high: @last } } else { none })
  Range.join_all(@width, arrays.map([a, b, c, d], stretch => Range.of_stretch(@width, stretch)))
}

fn Range.of_stretch(width: Width, stretch: Stretch?) -> Range {
  Stretch { low, high } = stretch else return Range.empty(width)
  Range(width, low, high)
}
