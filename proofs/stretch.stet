// Lemmas for stretch.stet, about the bits of a stretch's words.

part of stretch

pub proof fn only_varying_bits_vary(a: Stretch, varying: u64, word: u64, mask: u64) {
  require smears_to(a.low ^ a.high, varying), a.holds(word), mask & varying == 0
  claim word & mask == a.low & mask by bits
}

// They all change at once, where counting up carries into the highest of them.
pub proof fn varying_bits_all_vary(a: Stretch, varying: u64, mask: u64) {
  require smears_to(a.low ^ a.high, varying), mask & varying != 0

  spec (before, after) = (a.low | (varying >> 1), a.high & ~(varying >> 1))
  claim a.holds(before) and a.holds(after) and before & mask != after & mask by bits
}

proof fn pair_gives(operation: BitOperation, a: Stretch, b: Stretch, x: u64, y: u64) {
  claim if a.holds(x) and b.holds(y) { operation.can_give(a, b, operation.of(x, y)) }
}

proof fn flipping_swaps_operations(x: u64, y: u64) {
  claim ~x | ~y == ~(x & y) and ~x & ~y == ~(x | y) and x ^ ~y == ~(x ^ y) by bits
}

proof fn flipped_results_come_out(a: Stretch, b: Stretch, word: u64) {
  claim if BitOperation.bit_or.can_give(a.flipped(), b.flipped(), ~word) {
    BitOperation.bit_and.can_give(a, b, word)
  }

  claim if BitOperation.bit_xor.can_give(a, b.flipped(), ~word) {
    BitOperation.bit_xor.can_give(a, b, word)
  }

  prove every x: u64, y: u64 {
    if a.flipped().holds(x) and b.flipped().holds(y) and x | y == ~word {
      BitOperation.bit_and.can_give(a, b, word)
    }
  } by {
    flipping_swaps_operations(x, y)
    pair_gives(:bit_and, a, b, ~x, ~y)
  }

  prove every x: u64, y: u64 {
    if a.holds(x) and b.flipped().holds(y) and x ^ y == ~word {
      BitOperation.bit_xor.can_give(a, b, word)
    }
  } by {
    flipping_swaps_operations(x, y)
    pair_gives(:bit_xor, a, b, x, ~y)
  }
}

// A word with the highest of some smeared bits set, and the rest of them cleared.
spec fn raised(word: u64, bits: u64) -> u64 { (word | bits) & ~(bits >> 1) }

// A word with the highest of some smeared bits cleared, and the rest of them set.
spec fn lowered(word: u64, bits: u64) -> u64 { (word & ~bits) | (bits >> 1) }

proof fn raising_gives_least_or(
  a: Stretch,
  b: Stretch,
  a_varying: u64,
  b_varying: u64,
  a_cleared: u64,
  b_cleared: u64,
) {
  require smears_to(a.low ^ a.high, a_varying), smears_to(~a.low & b.low & a_varying, a_cleared)
  require smears_to(b.low ^ b.high, b_varying), smears_to(~b.low & a.low & b_varying, b_cleared)

  spec (by_a, by_b) = ((a.low & ~a_cleared) | b.low, (b.low & ~b_cleared) | a.low)
  claim every x: u64, y: u64 {
    if a.holds(x) and b.holds(y) { by_a <= x | y or by_b <= x | y }
  } by {
    if a_cleared >= b_cleared {
      highest_raise_is_best(a.low, b.low, x, y, a_varying, b_varying, a_cleared)
    } else {
      highest_raise_is_best(b.low, a.low, y, x, b_varying, a_varying, b_cleared)
    }
  }

  claim BitOperation.bit_or.can_give(a, b, by_a) and BitOperation.bit_or.can_give(a, b, by_b)

  raising_stays_inside(a, b.low, a_varying, a_cleared)
  raising_stays_inside(b, a.low, b_varying, b_cleared)
  pair_gives(:bit_or, a, b, raised(a.low, a_cleared), b.low)
  pair_gives(:bit_or, a, b, a.low, raised(b.low, b_cleared))
}

proof fn raising_stays_inside(a: Stretch, word: u64, varying: u64, cleared: u64) {
  require smears_to(a.low ^ a.high, varying), smears_to(~a.low & word & varying, cleared)

  spec x = raised(a.low, cleared)
  claim a.holds(x) and x | word == (a.low & ~cleared) | word by bits
  claim a.high <= a.low | varying and smears_to(varying, varying) by bits
  claim ~a.low & word & varying <= cleared by bits
}

proof fn highest_raise_is_best(
  a: u64,
  b: u64,
  x: u64,
  y: u64,
  a_varying: u64,
  b_varying: u64,
  cleared: u64,
) {
  require a <= x <= a | a_varying, smears_to(a_varying, a_varying)
  require b <= y <= b | b_varying, smears_to(b_varying, b_varying)
  require smears_to(~a & b & a_varying, cleared), ~b & a & b_varying <= cleared
  claim (a & ~cleared) | b <= x | y by bits
}

proof fn lowering_gives_greatest_or(a: Stretch, b: Stretch, varying: u64, gained: u64) {
  require smears_to((a.low ^ a.high) | (b.low ^ b.high), varying)
  require smears_to(a.high & b.high & varying, gained)

  spec greatest = a.high | b.high | gained
  claim every x: u64, y: u64 {
    if a.holds(x) and b.holds(y) { x | y <= greatest }
  } by bits

  claim BitOperation.bit_or.can_give(a, b, greatest)

  spec (x, y) = (lowered(a.high, gained), lowered(b.high, gained))
  prove a.holds(x) or b.holds(y) by bits
  prove x | b.high == greatest and a.high | y == greatest by bits
  pair_gives(:bit_or, a, b, x, b.high)
  pair_gives(:bit_or, a, b, a.high, y)
}

proof fn limits_on_ors_limit_xor(x: u64, y: u64, limit: u64, other_limit: u64) {
  claim if ~x | y <= limit and x | ~y <= other_limit { ~limit | ~other_limit <= x ^ y } by bits
}

proof fn least_xor_comes_out(a: Stretch, b: Stretch, varying: u64, a_cleared: u64, b_cleared: u64) {
  require smears_to((a.low ^ a.high) | (b.low ^ b.high), varying)
  require smears_to(~a.low & b.high & varying, a_cleared)
  require smears_to(a.high & ~b.low & varying, b_cleared)

  spec least = ~(~a.low | b.high | a_cleared) | ~(a.high | ~b.low | b_cleared)
  claim BitOperation.bit_xor.can_give(a, b, least)

  // One of the two words can always be an end of its stretch.
  prove b.holds(a.low ^ least)
    or b.holds(a.high ^ least)
    or a.holds(b.low ^ least)
    or a.holds(b.high ^ least) by bits
  partner_gives_xor(a, b, a.low, least)
  partner_gives_xor(a, b, a.high, least)
  partner_gives_xor(a, b, b.low, least)
  partner_gives_xor(a, b, b.high, least)
}

proof fn partner_gives_xor(a: Stretch, b: Stretch, end: u64, word: u64) {
  spec partner = end ^ word
  claim if (a.holds(end) and b.holds(partner)) or (a.holds(partner) and b.holds(end)) {
    BitOperation.bit_xor.can_give(a, b, word)
  }
}
