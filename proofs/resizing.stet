// Lemmas for resizing.stet, which show that no shorter range would do.

part of wordrange

proof fn truncations_leave_no_gap(rival: Range, range: Range, reading: Reading) {
  require rival.width <= range.width, range.has_words, rival.holds_truncations(range, reading)
  claim every word: u64 {
    if Range.of_interval(rival.width, range.unrolled()).holds(word) { rival.holds(word) }
  } by {
    spec number = next_number(range.unrolled().low, word, rival.width)
    spec x = range.rolled_number(number, reading)
    low_bits_wrap_alike(number, x, range.width, rival.width)
  }
}

proof fn same_numbers_cover(rival: Range, range: Range, reading: Reading) {
  require rival.width == range.width, rival.holds_numbers_of(range, reading)
  claim rival.holds_all(range)

  prove every word: u64 {
    if range.holds(word) { rival.holds(word) }
  } by {
    prove range.holds_number(read_word(word, range.width, reading), reading)
  }
}

// On a wider circle, a rival has to span the bounds one way or the other, and the way round the
// back is longer.
proof fn bounds_are_shortest(extended: Range, rival: Range, range: Range, reading: Reading) {
  require rival.width > range.width, rival.holds_numbers_of(range, reading)
  require range.bounds(reading) is some(bounds)
    and extended == Range.of_interval(rival.width, bounds)
  claim extended.is_or_beats(rival)

  if range.bounds(reading) is some(ends) {
    prove 2 * (1 << range.width) <= 1 << rival.width
    prove rival.holds_number(ends.low, reading) and rival.holds_number(ends.high, reading)
    prove extended.holds_number(ends.low, reading) and extended.holds_number(ends.high, reading)
  }
}
