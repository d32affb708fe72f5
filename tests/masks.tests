import random
import wordrange { Equality, Range }
import ./model { Listed, all_ranges, each_sample_pair, each_short_pair, shortest_cover, unflagged }

fn branch_taken(word: u64, mask: u64, pattern: u64) -> Equality {
  if word & mask == pattern { :equal } else { :not_equal }
}

// What assume_masked should give, found by trying every word.
fn best_side(listed: Listed, mask: u64, equality: Equality, pattern: u64) -> Range? {
  passing = listed.words.filter(word => branch_taken(word, mask, pattern) == equality)
  if passing.is_empty() { return none }
  best = shortest_cover(listed.range.width, passing)
  if best.size() < listed.range.size() { best } else { listed.range }
}

fn expect_best_sides(listed: Listed, mask: u64, pattern: u64) {
  for equality in Equality.all {
    expect listed.range.assume_masked(mask, equality, pattern)
      == best_side(listed, mask, equality, pattern)
  }
}

// The answers for `==` and for `!=`.
fn sides(range: Range, mask: u64, pattern: u64) -> (Range?, Range?) {
  (range.assume_masked(mask, :equal, pattern), range.assume_masked(mask, :not_equal, pattern))
}

test "every bit test narrows a small range as far as it can" {
  width = each(1..=4)
  for listed in all_ranges(width) {
    for mask in 0..(1 << width) {
      for pattern in 0..(1 << width) { expect_best_sides(listed, u64(mask), u64(pattern)) }
    }
  }
}

test "a bit test narrows a short range of wide words as far as it can" {
  each_short_pair((_, a, b) => {
    for mask in b.words {
      for word in a.words { expect_best_sides(a, mask, word & mask) }
    }
  })
}

test "every word is kept by the side of a bit test that it takes, at any width" {
  var rng = random.new(1)
  each_sample_pair((_, a, b) => {
    mask = b.word
    for pattern in [a.word & mask, rng.next() & mask] {
      branch = branch_taken(a.word, mask, pattern)
      expect a.range.assume_masked(mask, branch, pattern) is some(left) and left.has(a.word)
    }
  })
}

test "a bit test narrows both sides of a branch" {
  expect sides(Range.full(8), 224, 192) == (Range(8, 192, 223), Range(8, 224, 191))
  expect sides(Range.full(8), 6, 2) == (Range(8, 2, 251), Range(8, 4, 1))
  expect sides(Range.full(8), 0, 0) == (Range.full(8), none)
  expect sides(Range(8, 100, 20), 128, 0) == (Range(8, 0, 127), Range(8, 128, 255))
  expect sides(Range(8, 100, 50), 128, 0) == (Range(8, 0, 127), Range(8, 128, 255))
}

test "a range that a bit test can't shorten is kept" {
  expect sides(Range(8, 3, 29), 7, 0) == (Range(8, 8, 24), Range(8, 3, 29))
  expect sides(Range(8, 9, 15), 7, 0) == (none, Range(8, 9, 15))
  expect sides(Range(8, 100, 98), 7, 0) == (Range(8, 0, 248), Range(8, 100, 98))
}

test "no word is equal to a pattern that has a bit outside the mask" {
  expect sides(Range(8, 10, 20), 15, 16) == (none, Range(8, 10, 20))
}

test "bit tests reach the largest 64-bit word" {
  largest = u64.max_value()
  expect sides(Range.full(64), 6, 6) == (Range(64, 6, largest), Range(64, 0, largest - 2))
  expect sides(Range.full(64), largest, largest)
    == (Range(64, largest, largest), Range(64, 0, largest - 1))
  expect sides(Range.full(64), 0, 0) == (Range.full(64), none)
}

test "two bytes of UTF-8 decode to 128 to 2047, and no step sets a flag" {
  c = Range(8, 194, 255).assume_masked(224, :equal, 192) else panic("some lead byte passes")
  d = Range.full(8).assume_masked(192, :equal, 128) else panic("some second byte passes")
  expect c == Range(8, 194, 223) and d == Range(8, 128, 191)

  high = unflagged(unflagged(c.extend(32, :unsigned)).bit_and(Range.constant(32, 31)))
  low = unflagged(unflagged(d.extend(32, :unsigned)).bit_and(Range.constant(32, 63)))
  shifted = unflagged(high.shift_left(Range.constant(32, 6), :unsigned))
  expect unflagged(shifted.bit_or(low)) == Range(32, 128, 2047)
}
