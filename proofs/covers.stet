// Lemmas that show that no rival is shorter than a range.

part of wordrange

proof fn subset_is_no_longer(range: Range, rival: Range) {
  require rival.width == range.width, rival.covers(range)
  claim range.is_or_beats(rival)
}

// A cover that doesn't start where one of the ranges does can give up its first word.
proof fn other_starts_are_no_better(best: Range, rival: Range, ranges: [Range]) {
  require rival.width == best.width, rival.covers_each(ranges)
  require best.is_empty() or any range in ranges { range.has_words }
  require every tried: Range {
    if tried.width == best.width and tried.covers_each(ranges) and tried.starts_with_any(ranges) {
      best.is_or_beats(tried)
    }
  }

  claim best.is_or_beats(rival)
  decreases rival.size()

  if rival.size() > 1 and not rival.is_full() and not rival.starts_with_any(ranges) {
    spec rest = Range(rival.width, wrap(rival.first + 1, rival.width), rival.last)
    prove rest.size() == rival.size() - 1
    other_starts_are_no_better(best, rest, ranges)
  }
}

proof fn rival_keeps_partners(
  rival: Range,
  left: Range,
  comparison: Comparison,
  right: Range,
  reading: Reading,
) {
  require left.width == right.width, rival.keeps_left(left, comparison, right, reading)

  spec partners = right.partners(comparison, reading)
  claim rival.holds_overlap(left, partners)

  prove every word: u64 {
    if left.holds(word) and partners.holds(word) { rival.holds(word) }
  } by {
    spec x = read_word(word, left.width, reading)
    prove left.holds_number(x, reading) and partners.holds_number(x, reading)
    prove rival.holds_number(x, reading)
  }
}
