// Ranges as sets of words: covering, joining and meeting.

part of wordrange

// Whether it has every word that the other range has.
pub fn Range.covers(self, other: Range) -> Bool {
  require @width == other.width
  claim result == @holds_all(other)

  // If any word is missing, then one of these two is.
  prove other.is_empty() or other.holds(other.first)
  prove @is_full() or not @holds(wrap(@last + 1, @width))

  if other.is_empty() or @is_full() { return true }
  @has_words and @steps_to(other.first) <= @steps_to(other.last) <= @steps_to(@last)
}

// The shortest range that covers both. Of two that tie, it's the one whose first word is lower.
pub fn Range.join(self, other: Range) -> Range {
  require @width == other.width
  claim result.width == @width
  claim result.holds_all(self) and result.holds_all(other)
  claim every rival: Range {
    if rival.width == @width and rival.covers(self) and rival.covers(other) {
      result.is_or_beats(rival)
    }
  }

  if @is_empty() { return other }
  if other.is_empty() { return self }
  shorter(@stretched_over(other), other.stretched_over(self))
}

// The shortest range that covers them all, with the same rule for ties as join. Joining them two at
// a time can give a longer one, depending on their order.
pub fn Range.join_all(width: Width, ranges: [Range]) -> Range {
  require every range in ranges { range.width == width }
  claim result.width == width
  claim every range in ranges { result.holds_all(range) }
  claim every rival: Range {
    if rival.width == width and rival.covers_each(ranges) { result.is_or_beats(rival) }
  }

  // This leaves room to sort the ranges, but not to compare every pair of them.
  claim cost.steps() <= 1000 * (ranges.size + 1)

  var in_order = ranges.filter(range => range.has_words)
  if in_order.is_empty() { return Range.empty(width) }
  in_order.sort_with((a, b) => a.first < b.first)
  join_in_order(width, in_order)
}

// The shortest range that has all the words that are in both, with the same rule for ties as join.
// If the two overlap at both ends, that's the shorter of them, which has other words too.
pub fn Range.meet(self, other: Range) -> Range {
  require @width == other.width
  claim result.width == @width
  claim result.holds_overlap(self, other)
  claim result.is_or_beats(self) and result.is_or_beats(other)
  claim every rival: Range {
    if rival.width == @width and rival.holds_overlap(self, other) { result.is_or_beats(rival) }
  } by {
    // If a rival lacks any word of a stretch, it lacks the first or the one just after its own end.
    spec gap = wrap(rival.last + 1, @width)
    prove rival.is_full() or not (@holds(gap) and other.holds(gap))
    prove if @holds(other.first) and other.has_words { rival.holds(other.first) }
    prove if other.holds(@first) and @has_words { rival.holds(@first) }
  }

  if @is_empty() or other.is_empty() { return Range.empty(@width) }
  match (other.has(@first), @has(other.first)) {
    (true, true) => shorter(self, other)
    (true, false) => @stopped_at(other.last)
    (false, true) => other.stopped_at(@last)
    (false, false) => Range.empty(@width)
  }
}

// The shortest cover starts with the lowest of the ranges, or with one that no earlier range
// reaches.
fn join_in_order(width: Width, ranges: [Range]) -> Range {
  proved require ranges.size > 0 and ranges.sorted((a, b) => a.first < b.first)
  proved require every range in ranges { range.width == width and range.has_words }
  claim result.width == width and result.covers_each(ranges)
  claim every rival: Range {
    if rival.covers_each(ranges) { result.is_or_beats(rival) }
  }

  // The highest word that's been passed. A range that wraps comes around before all the others.
  var reach = max(ranges[0].first, highest_wrapped_end(ranges))
  var best = ranges[0].stretched_over_all(ranges)
  for at, range in ranges {
    invariant best.width == width and best.has_words and best.covers_each(ranges)
    invariant max(ranges[0].first, highest_wrapped_end(ranges)) <= reach < 1 << width
    invariant every passed in ranges[..at] { passed.highest_word() <= reach }

    // A cover that starts further up has to come around at least as far as reach.
    invariant every rival: Range {
      if rival.covers_each(ranges) and rival.first > ranges[max(at - 1, 0)].first {
        reach <= rival.last < rival.first
      }
    }

    invariant every rival: Range {
      if rival.covers_each(ranges) and rival.starts_with_any(ranges[..max(at, 1)]) {
        best.is_or_beats(rival)
      }
    }

    if range.first > reach { best = shorter(best, Range(width, range.first, reach)) }
    reach = max(reach, range.highest_word())
  }

  prove every rival: Range {
    if rival.covers_each(ranges) { best.is_or_beats(rival) }
  } by {
    other_starts_are_no_better(best, rival, ranges)
  }

  best
}

// The highest last word of the ranges that wrap, or 0 if none does.
fn highest_wrapped_end(ranges: [Range]) -> u64 {
  claim every range in ranges { not range.wraps() or range.last <= result }
  claim result == 0 or any range in ranges { range.wraps() and range.last == result }

  var highest: u64 = 0
  for range in ranges {
    if range.wraps() { highest = max(highest, range.last) }
  }

  highest
}

// Whether it passes from the largest word to 0.
fn Range.wraps(self) -> Bool { @last < @first }

fn Range.highest_word(self) -> u64 {
  if @wraps() { max_word(@width) } else { @last }
}

// How far a word is from the first one, going up around the circle.
fn Range.steps_to(self, word: u64) -> u64 {
  proved require word < 1 << @width
  claim result == if word >= @first { word - @first } else { word - @first + (1 << @width) }

  (word -% @first) & max_word(@width)
}

// The shortest range that starts where this one does, and covers both.
fn Range.stretched_over(self, other: Range) -> Range {
  proved require @width == other.width and @has_words
  claim result.width == @width and result.has_words
  claim result.holds_all(self) and result.holds_all(other)
  claim every rival: Range {
    if rival.continues(self) and other.has_words and rival.covers(other) { rival.covers(result) }
  }

  claim result.first == @first or result.is_full()

  if @steps_to(other.first) > @steps_to(other.last) { return Range.full(@width) }
  if @has(other.last) { self } else { Range(@width, @first, other.last) }
}

fn Range.stretched_over_all(self, ranges: [Range]) -> Range {
  proved require @has_words and every range in ranges { range.width == @width }
  claim result.width == @width and result.has_words
  claim every range in ranges { result.holds_all(range) }
  claim every rival: Range {
    if rival.continues(self) and rival.covers_each(ranges) { rival.covers(result) }
  }

  var cover = self
  for range in ranges {
    invariant cover.width == @width
      and cover.has_words
      and (cover.first == @first or cover.is_full())

    if range.has_words { cover = cover.stretched_over(range) }
  }

  cover
}

// The range up to a word, or all of it if the word is outside.
fn Range.stopped_at(self, word: u64) -> Range {
  if @has(word) { Range(@width, @first, word) } else { self }
}

fn shorter(a: Range, b: Range) -> Range {
  proved require a.width == b.width and a.has_words and b.has_words
  claim result == a or result == b
  claim result.is_or_beats(a) and result.is_or_beats(b)

  if (a.steps_to(a.last), a.first) <= (b.steps_to(b.last), b.first) { a } else { b }
}

// The rule for choosing between ranges: fewer words win, and then the lower first word.
pub spec fn Range.is_or_beats(self, rival: Range) -> Bool {
  self == rival or @size() < rival.size() or (@size() == rival.size() and @first < rival.first)
}

pub spec fn Range.holds_all(self, other: Range) -> Bool {
  every word: u64 {
    if other.holds(word) { @holds(word) }
  }
}

// Whether it holds every word that's in both of two ranges.
pub spec fn Range.holds_overlap(self, a: Range, b: Range) -> Bool {
  every word: u64 {
    if a.holds(word) and b.holds(word) { @holds(word) }
  }
}

pub spec fn Range.covers_each(self, ranges: [Range]) -> Bool {
  every range in ranges { range.width == @width and @covers(range) }
}

// Whether it starts where another range does, and goes at least as far.
spec fn Range.continues(self, other: Range) -> Bool {
  @width == other.width and @first == other.first and @covers(other)
}

spec fn Range.starts_with_any(self, ranges: [Range]) -> Bool {
  any range in ranges { range.has_words and range.first == @first }
}
