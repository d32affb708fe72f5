// Lemmas for bitwise.stet, which carry facts about a stretch's bits over to a range.

part of wordrange

proof fn flipping_subtracts(word: u64, width: Width) {
  spec all_ones = max_word(width)
  claim if word <= all_ones {
    word ^ all_ones == all_ones - word
  } else {
    word ^ all_ones > all_ones
  } by bits
}

proof fn masks_fit(mask: u64, width: Width) {
  claim (mask <= max_word(width)) == (mask & max_word(width) == mask) by bits
}

proof fn shared_bits_are_known(range: Range, mask: u64, pattern: u64) {
  claim if range.has_words {
    range.always_masks_to(mask, pattern)
      == (mask & range.fixed_bits() == mask and range.first & mask == pattern)
  }

  masks_fit(mask, range.width)
  if range.has_words {
    if range.wraps() {
      prove range.holds(u64(0)) and range.holds(max_word(range.width))
    } else {
      spec stretch = Stretch { low: range.first, high: range.last }
      spec varying = stretch.varying_bits()
      if mask & varying == 0 {
        prove every word: u64 {
          if range.holds(word) { word & mask == range.first & mask }
        } by {
          // The words between two ends share the bits above the highest one where those differ.
          only_varying_bits_vary(stretch, varying, word, mask)
        }
      } else {
        varying_bits_all_vary(stretch, varying, mask)
        prove range.holds(range.first | (varying >> 1))
          and range.holds(range.last & ~(varying >> 1))
      }
    }
  }
}

// A result's top bit depends only on the top bits of its operands.
proof fn results_share_a_half(
  operation: BitOperation,
  x: u64,
  y: u64,
  u: u64,
  v: u64,
  width: Width,
) {
  require share_a_half(x, u, width), share_a_half(y, v, width)
  claim share_a_half(operation.of(x, y), operation.of(u, v), width)

  spec all_ones = max_word(width)
  top_bits_combine(x, y, all_ones)
  top_bits_combine(u, v, all_ones)
}

proof fn top_bits_combine(x: u64, y: u64, all_ones: u64) {
  require smears_to(all_ones, all_ones), x <= all_ones, y <= all_ones

  spec low_bits = all_ones >> 1
  claim x & y <= all_ones and (x & y > low_bits) == (x > low_bits and y > low_bits) by bits
  claim x | y <= all_ones and (x | y > low_bits) == (x > low_bits or y > low_bits) by bits
  claim x ^ y <= all_ones and (x ^ y > low_bits) == ((x > low_bits) != (y > low_bits)) by bits
}

proof fn combined_part_fits(a: Stretch, operation: BitOperation, b: Stretch, width: Width) {
  require part_fits(a, width), part_fits(b, width)
  claim part_fits(a.combined(b, operation), width)

  prove every x: u64, y: u64 {
    if a.holds(x) and b.holds(y) { operation.of(x, y) <= max_word(width) }
  } by {
    results_share_a_half(operation, x, y, x, y, width)
  }
}

spec fn Range.covers_combined_parts(self, a: Range, operation: BitOperation, b: Range) -> Bool {
  require @width == a.width, a.width == b.width

  every i in 0..3, j in 0..3 {
    @covers(combine_parts(a.parts(:signed)[i], b.parts(:signed)[j], operation, @width))
  }
}

proof fn parts_give_the_stretches(rival: Range, a: Range, operation: BitOperation, b: Range) {
  require rival.width == a.width, a.width == b.width
  claim if rival.covers_combined_parts(a, operation, b) {
    rival.holds_stretches(a, operation, b)
  } by {
    prove every x: u64, y: u64, u: u64, v: u64, word: u64 {
      if a.has_in_one_part(x, u)
          and b.has_in_one_part(y, v)
          and operation.of(x, y) <= word <= operation.of(u, v) {
        rival.holds(word)
      }
    } by {
      spec (left, right) =
        (a.parts(:signed)[a.part_with(x, u)], b.parts(:signed)[b.part_with(y, v)])
      prove combine_parts(left, right, operation, a.width).holds(word)
    }
  }

  claim if rival.holds_stretches(a, operation, b) {
    rival.covers_combined_parts(a, operation, b)
  } by {
    prove every i in 0..3, j in 0..3 {
      rival.covers(combine_parts(a.parts(:signed)[i], b.parts(:signed)[j], operation, a.width))
    } by {
      if a.parts(:signed)[i] is some(left) and b.parts(:signed)[j] is some(right) {
        rival_holds_stretch(rival, a, operation, b, left, right)
      }
    }
  }
}

spec fn Range.part_with(self, x: u64, y: u64) -> Int {
  opaque

  claim 0 <= result < 3
  claim if @has_in_one_part(x, y) {
    @parts(:signed)[result] is some(part) and part.holds(x) and part.holds(y)
  }

  @parts(:signed)
      .find_where(part => part is some(stretch) and stretch.holds(x) and stretch.holds(y))
    else 0
}

proof fn rival_holds_stretch(
  rival: Range,
  a: Range,
  operation: BitOperation,
  b: Range,
  left: Stretch,
  right: Stretch,
) {
  require rival.holds_stretches(a, operation, b)
  require every x: u64, u: u64 {
    if left.holds(x) and left.holds(u) { a.has_in_one_part(x, u) }
  }

  require every y: u64, v: u64 {
    if right.holds(y) and right.holds(v) { b.has_in_one_part(y, v) }
  }

  claim every word: u64 {
    if left.combined(right, operation).holds(word) { rival.holds(word) }
  }
}

// A stretch never crosses a seam, so a span that has its ends has all of it.
proof fn no_span_is_shorter(best: Range, a: Range, operation: BitOperation, b: Range) {
  require a.width == b.width, best.is_best_cover(a, operation, b)
  claim best.is_no_longer_than_results(a, operation, b)

  prove every span: Interval, reading: Reading {
    if a.combines_into(span, operation, b, reading) { best.size() <= span.size() }
  } by {
    span_holds_stretches(span, a, operation, b, reading)
  }
}

proof fn span_holds_stretches(
  span: Interval,
  a: Range,
  operation: BitOperation,
  b: Range,
  reading: Reading,
) {
  require a.width == b.width, a.combines_into(span, operation, b, reading)

  spec cover = Range.of_interval(a.width, span)
  claim cover.holds_stretches(a, operation, b)

  prove every x: u64, y: u64, u: u64, v: u64, word: u64 {
    if a.has_in_one_part(x, u)
        and b.has_in_one_part(y, v)
        and operation.of(x, y) <= word <= operation.of(u, v) {
      cover.holds(word)
    }
  } by {
    results_share_a_half(operation, x, y, u, v, a.width)
    span_holds_between(span, operation.of(x, y), word, operation.of(u, v), a.width, reading)
  }
}

proof fn span_holds_between(
  span: Interval,
  low: u64,
  word: u64,
  high: u64,
  width: Width,
  reading: Reading,
) {
  require low <= word <= high, share_a_half(low, high, width)
  require span.holds(number_of(low, width, reading)), span.holds(number_of(high, width, reading))
  claim Range.of_interval(width, span).holds(word)

  spec number = read_word(word, width, reading)
  prove span.holds(number) and word_of(number, width) == word
}

internal proof fn combining_ignores_order(a: Range, b: Range) {
  require a.width == b.width
  claim every operation: BitOperation { a.combined(b, operation) == b.combined(a, operation) } by {
    stretches_ignore_order(a.combined(b, operation), a, operation, b)

    // Each result covers the other's stretches, so neither beats the other.
    stretches_ignore_order(b.combined(a, operation), b, operation, a)
  }
}

proof fn stretches_ignore_order(cover: Range, a: Range, operation: BitOperation, b: Range) {
  require a.width == b.width, cover.holds_stretches(a, operation, b)
  claim cover.holds_stretches(b, operation, a)

  prove every x: u64, y: u64, u: u64, v: u64, word: u64 {
    if b.has_in_one_part(x, u)
        and a.has_in_one_part(y, v)
        and operation.of(x, y) <= word <= operation.of(u, v) {
      cover.holds(word)
    }
  } by {
    prove operation.of(y, x) <= word <= operation.of(v, u)
  }
}

// The operand with which an operation changes nothing.
spec fn Range.neutral(width: Width, operation: BitOperation) -> Range {
  Range.constant(width, if operation is :bit_and { -1 } else { 0 })
}

internal proof fn neutral_words_keep_range(a: Range) {
  claim every operation: BitOperation {
    a.combined(Range.neutral(a.width, operation), operation) == a
  } by {
    neutral_word_keeps_range(a, operation, Range.neutral(a.width, operation))
  }
}

proof fn neutral_word_keeps_range(a: Range, operation: BitOperation, b: Range) {
  require b == Range.neutral(a.width, operation)
  claim a.combined(b, operation) == a

  spec neutral: u64 = if operation is :bit_and { max_word(a.width) } else { 0 }
  prove every x: u64 {
    if a.holds(x) { operation.of(x, neutral) == x }
  } by {
    masks_fit(x, a.width)
  }

  subset_is_no_longer(a, a.combined(b, operation))
}
