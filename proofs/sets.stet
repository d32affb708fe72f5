// Lemmas for sets.stet, which show that no rival is shorter than a cover.

part of wordrange

proof fn subset_is_no_longer(range: Range, rival: Range) {
  require rival.width == range.width, rival.covers(range)
  claim range.is_or_beats(rival)
}

// A cover that doesn't start where one of the ranges does can give up its first word.
proof fn other_starts_are_no_better(best: Range, rival: Range, ranges: [Range]) {
  require rival.width == best.width, rival.covers_each(ranges)
  require best.is_empty() or any range in ranges { range.has_words }
  require every tried: Range {
    if tried.width == best.width and tried.covers_each(ranges) and tried.starts_with_any(ranges) {
      best.is_or_beats(tried)
    }
  }

  claim best.is_or_beats(rival)
  decreases rival.size()

  if rival.size() > 1 and not rival.is_full() and not rival.starts_with_any(ranges) {
    spec rest = Range(rival.width, wrap(rival.first + 1, rival.width), rival.last)
    other_starts_are_no_better(best, rest, ranges)
  }
}
