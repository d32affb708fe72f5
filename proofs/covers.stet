// Lemmas that show that no rival is shorter than a range.

part of wordrange

proof fn subset_is_no_longer(range: Range, rival: Range) {
  require rival.width == range.width, rival.covers(range)
  claim range.is_or_beats(rival)
}

// A cover that doesn't start where one of the ranges does can give up its first word.
proof fn other_starts_are_no_better(best: Range, rival: Range, ranges: [Range]) {
  require rival.width == best.width, rival.covers_each(ranges)
  require best.is_empty() or any range in ranges { range.has_words }
  require every tried: Range {
    if tried.width == best.width and tried.covers_each(ranges) and tried.starts_with_any(ranges) {
      best.is_or_beats(tried)
    }
  }

  claim best.is_or_beats(rival)
  decreases rival.size()

  if rival.size() > 1 and not rival.is_full() and not rival.starts_with_any(ranges) {
    spec rest = Range(rival.width, wrap(rival.first + 1, rival.width), rival.last)
    other_starts_are_no_better(best, rest, ranges)
  }
}

proof fn rival_keeps_partners(
  rival: Range,
  left: Range,
  comparison: Comparison,
  right: Range,
  reading: Reading,
) {
  require left.width == right.width, rival.keeps_left(left, comparison, right, reading)

  spec partners = right.partners(comparison, reading)
  claim rival.holds_overlap(left, partners)

  prove every word: u64 {
    if left.holds(word) and partners.holds(word) { rival.holds(word) }
  } by {
    spec x = read_word(word, left.width, reading)
    prove left.holds_number(x, reading) and partners.holds_number(x, reading)
  }
}

proof fn same_numbers_cover(rival: Range, range: Range, reading: Reading) {
  require rival.width == range.width, rival.holds_numbers_of(range, reading)
  claim rival.holds_all(range)

  prove every word: u64 {
    if range.holds(word) { rival.holds(word) }
  } by {
    prove range.holds_number(read_word(word, range.width, reading), reading)
  }
}

// On a wider circle, a rival has to span the bounds one way or the other, and the way round the
// back is longer.
proof fn bounds_are_shortest(extended: Range, rival: Range, range: Range, reading: Reading) {
  require rival.width > range.width, rival.holds_numbers_of(range, reading)
  require range.bounds(reading) is some(bounds)
    and extended == Range.of_interval(rival.width, bounds)
  claim extended.is_or_beats(rival)

  if range.bounds(reading) is some(ends) {
    prove 2 * (1 << range.width) <= 1 << rival.width
    prove rival.holds_number(ends.low, reading) and rival.holds_number(ends.high, reading)
    prove extended.holds_number(ends.low, reading) and extended.holds_number(ends.high, reading)
  }
}
