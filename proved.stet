// Laws about the package as its callers see it. This file is only here for its proofs.
//
// The operations' own claims share a few definitions, such as `allows` and `holds_number`. These
// laws are stated without them, in terms of the public methods and the language's own integers.
// Only the steps that prove them use those definitions.

import ./wordrange {
  Outcome, Range, Reading, combining_ignores_order, negation_swaps_ends, neutral_words_keep_range,
}

// A checker can use `==` to see that a loop's range has settled.
pub proof fn same_words_are_equal(a: Range, b: Range) {
  require a.width == b.width
  claim (a == b) == (a.covers(b) and b.covers(a))
}

// A result that has only words that its operation can produce is the shortest there could be.
pub proof fn more_words_make_a_longer_range(a: Range, b: Range) {
  require a.width == b.width, b.covers(a)
  claim a == b or a.size() < b.size()
}

pub proof fn join_ignores_order(a: Range, b: Range) {
  require a.width == b.width
  claim a.join(b) == b.join(a)
}

// A checker's work on a loop ends, whatever ranges come back to the loop's head.
pub fn changes_while_widening(start: Range, arrivals: [Range]) -> Int {
  require every range in arrivals { range.width == start.width }
  claim result <= if start.is_empty() { 4 } else { 3 }

  var head = start, changes = 0
  for range in arrivals {
    invariant changes + head.changes_left() <= start.changes_left()

    widened = head.widen(range)
    if widened != head { changes += 1 }
    head = widened
  }

  changes
}

pub proof fn wrapped_sum_is_kept(a: Range, b: Range, x: u64, y: u64) {
  require a.width == 64, b.width == 64, a.has(x), b.has(y)
  claim a.add(b, :unsigned).range.has(x +% y)

  // Unsigned words are their own numbers. Saying so saves the prover a long search.
  prove a.holds_number(x, :unsigned) and b.holds_number(y, :unsigned)
  prove a.add(b, :unsigned).allows(x + y, :unsigned)
}

// A compiler that drops an overflow check on the package's word doesn't miscompile.
pub proof fn unchecked_product_fits(a: Range, b: Range, x: i32, y: i32) {
  require a.width == 32, b.width == 32, a.has(u32.wrap(x)), b.has(u32.wrap(y))
  claim a.multiply(b, :signed).may_overflow or i32.min_value() <= x * y <= i32.max_value()

  prove a.holds_number(x, :signed) and b.holds_number(y, :signed)
}

// Nor does one that drops the checks before a division.
pub proof fn unchecked_division_never_traps(a: Range, b: Range, x: i32, y: i32) {
  require a.width == 32, b.width == 32, a.has(u32.wrap(x)), b.has(u32.wrap(y))
  claim a.divide(b, :signed).may_be_undefined or y != 0
  claim a.divide(b, :signed).may_overflow or x != i32.min_value() or y != -1
}

// Nor does one that deletes a branch.
pub proof fn dead_branch_is_never_taken(a: Range, b: Range, x: i32, y: i32) {
  require a.width == 32, b.width == 32, a.has(u32.wrap(x)), b.has(u32.wrap(y))
  claim if a.assume(:less, b, :signed) is none { x >= y }

  prove a.holds_number(x, :signed) and b.holds_number(y, :signed)
}

// A bounds test leaves an index no more values than the array has items, whatever it had before.
pub proof fn bounds_test_limits_an_index(index: Range, length: u32) {
  require index.width == 32
  claim if index.assume(:less, Range(32, length, length), :unsigned) is some((checked, _)) {
    1 <= checked.size() <= length
  }
}

// Code that can't be reached produces nothing, and draws no warning.
pub proof fn empty_operand_gives_nothing(a: Range, b: Range, reading: Reading) {
  require a.is_empty() or b.is_empty()

  spec nothing = Outcome { range: Range.empty(a.width) }
  claim a.shift_left(b, reading) == nothing and a.shift_right(b, reading) == nothing
  claim if a.is_empty() { a.abs() == nothing }
  claim if a.width == b.width {
    a.add(b, reading) == nothing
      and a.subtract(b, reading) == nothing
      and a.multiply(b, reading) == nothing
      and a.divide(b, reading) == nothing
      and a.remainder(b, reading) == nothing
  }

  claim if a.width == b.width {
    a.bit_and(b) == nothing and a.bit_or(b) == nothing and a.bit_xor(b) == nothing
  }
}

// A caller that doesn't know whether a value is signed may pass either reading to these.
pub proof fn reading_only_decides_overflow(a: Range, b: Range, count: Range) {
  require a.width == b.width
  claim a.add(b, :signed).range == a.add(b, :unsigned).range
  claim a.subtract(b, :signed).range == a.subtract(b, :unsigned).range
  claim a.negate(:signed).range == a.negate(:unsigned).range
  claim a.multiply(b, :signed).range == a.multiply(b, :unsigned).range
  claim a.shift_left(count, :signed).range == a.shift_left(count, :unsigned).range
  claim every width in 1..=a.width {
    a.truncate(width, :signed).range == a.truncate(width, :unsigned).range
  }
}

pub proof fn bitwise_operations_ignore_order(a: Range, b: Range) {
  require a.width == b.width
  claim a.bit_and(b) == b.bit_and(a)
  claim a.bit_or(b) == b.bit_or(a)
  claim a.bit_xor(b) == b.bit_xor(a)

  // Either order gives the same stretches, and they have just one best cover.
  combining_ignores_order(a, b)
}

pub proof fn neutral_masks_change_nothing(a: Range) {
  spec (zero, all_ones) = (Range.constant(a.width, 0), Range.constant(a.width, -1))
  claim a.bit_and(all_ones).range == a
  claim a.bit_or(zero).range == a
  claim a.bit_xor(zero).range == a

  // Each part is its own stretch of results, so the range is their best cover.
  neutral_words_keep_range(a)
}

// A checker that clears `table[x & y]` on the package's word lets no index out of the table.
pub proof fn masked_index_is_in_bounds(a: Range, b: Range, x: u64, y: u64) {
  require a.width == b.width, a.has(x), b.has(y)
  claim a.bit_and(b).range.bounds(:unsigned) is some(bounds) and x & y <= bounds.high
}

// A compiler that drops a mask which only clears known zeros, or only sets known ones, doesn't
// change a value.
pub proof fn dropped_mask_did_nothing(a: Range, x: u64, mask: u64) {
  require a.has(x)
  claim a.known_bits() is some(known)
    and x & (mask | ~known.zeros) == x
    and x | (mask & known.ones) == x

  if a.known_bits() is some(known) {
    prove known.zeros & known.zeros == known.zeros and known.ones & known.ones == known.ones
    prove x & known.zeros == 0 and x & known.ones == known.ones
  }
}

// Whichever way a word really goes at a bit test, that branch is kept, and has the word.
pub proof fn branch_of_bit_test_is_kept(a: Range, x: u32, mask: u32, pattern: u32) {
  require a.width == 32, a.has(x)
  claim if x & mask == pattern {
    a.assume_masked(mask, :equal, pattern) is some(left) and left.has(x)
  } else {
    a.assume_masked(mask, :not_equal, pattern) is some(left) and left.has(x)
  }
}

pub proof fn abs_keeps_range_with_no_negatives(a: Range) {
  claim if a.bounds(:signed) is some(bounds) and bounds.low >= 0 { a.abs() == Outcome { range: a } }
}

pub proof fn abs_ignores_negation(a: Range, reading: Reading) {
  claim a.negate(reading).range.abs() == a.abs()

  negation_swaps_ends(a, reading)
}

// So a checker may drop its test for a negative index just when the flag isn't set.
pub proof fn only_least_number_makes_abs_negative(a: Range) {
  claim a.abs().may_overflow == a.has(u64(1) << (a.width - 1))
  claim if a.abs().range.bounds(:signed) is some(bounds) {
    (bounds.low < 0) == a.abs().may_overflow
  }
}

// Whatever the machine really gives is in the range, and is flagged if it's negative.
pub proof fn wrapped_abs_is_kept(a: Range, x: i32) {
  require a.width == 32, a.has(u32.wrap(x))

  spec real = if x < 0 { i32(0) -% x } else { x }
  claim a.abs().range.has(u32.wrap(real))
  claim a.abs().may_overflow or real >= 0
}
