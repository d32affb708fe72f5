// Ranges as sets of words: covering, joining and meeting.

part of wordrange

// Whether it has every word that the other range has.
pub fn Range.covers(self, other: Range) -> Bool {
  require @width == other.width
  claim result == @holds_all(other)

  // If any word is missing, then one of these two is.
  prove other.is_empty() or other.holds(other.first)
  prove @is_full() or not @holds(wrap(@last + 1, @width))

  if other.is_empty() or @is_full() { return true }
  @has_words and @steps_to(other.first) <= @steps_to(other.last) <= @steps_to(@last)
}

// The shortest range that covers both. Of two that tie, it's the one whose first word is lower.
pub fn Range.join(self, other: Range) -> Range {
  require @width == other.width
  claim result.width == @width
  claim result.holds_all(self) and result.holds_all(other)
  claim every rival: Range {
    if rival.width == @width and rival.covers(self) and rival.covers(other) {
      result.is_or_beats(rival)
    }
  }

  if @is_empty() { return other }
  if other.is_empty() { return self }
  shorter(@stretched_over(other), other.stretched_over(self))
}

// The shortest range that covers them all, with the same rule for ties as join. Joining them two at
// a time can give a longer one, depending on their order. This compares every pair of ranges.
pub fn Range.join_all(width: Width, ranges: [Range]) -> Range {
  require every range in ranges { range.width == width }
  claim result.width == width
  claim every range in ranges { result.holds_all(range) }
  claim every rival: Range {
    if rival.width == width and rival.covers_each(ranges) { result.is_or_beats(rival) }
  }

  // This leaves room to sort the ranges, but not to compare every pair of them.
  claim cost.steps() <= 1000 * (ranges.size + 1)

  var best = Range.empty(width)
  for at, start in ranges {
    invariant if best.is_empty() {
      every range in ranges[..at] { range.is_empty() }
    } else {
      every range in ranges { best.holds_all(range) }
    }

    invariant every rival: Range {
      if rival.width == width
          and rival.covers_each(ranges)
          and rival.starts_with_any(ranges[..at]) {
        best.has_words and best.is_or_beats(rival)
      }
    }

    if start.is_empty() { continue }
    candidate = start.stretched_over_all(ranges)
    best = if best.is_empty() { candidate } else { shorter(best, candidate) }
  }

  prove every rival: Range {
    if rival.width == width and rival.covers_each(ranges) { best.is_or_beats(rival) }
  } by {
    other_starts_are_no_better(best, rival, ranges)
  }

  best
}

// The shortest range that has all the words that are in both, with the same rule for ties as join.
// If the two overlap at both ends, that's the shorter of them, which has other words too.
pub fn Range.meet(self, other: Range) -> Range {
  require @width == other.width
  claim result.width == @width
  claim result.holds_overlap(self, other)
  claim result.is_or_beats(self) and result.is_or_beats(other)
  claim every rival: Range {
    if rival.width == @width and rival.holds_overlap(self, other) { result.is_or_beats(rival) }
  } by {
    // If a rival lacks any word of a stretch, it lacks the first or the one just after its own end.
    spec gap = wrap(rival.last + 1, @width)
    prove rival.is_full() or not (@holds(gap) and other.holds(gap))
    prove if @holds(other.first) and other.has_words { rival.holds(other.first) }
    prove if other.holds(@first) and @has_words { rival.holds(@first) }
  }

  if @is_empty() or other.is_empty() { return Range.empty(@width) }
  match (other.has(@first), @has(other.first)) {
    (true, true) => shorter(self, other)
    (true, false) => @stopped_at(other.last)
    (false, true) => other.stopped_at(@last)
    (false, false) => Range.empty(@width)
  }
}

// How far a word is from the first one, going up around the circle.
fn Range.steps_to(self, word: u64) -> u64 {
  proved require word < 1 << @width
  claim result == if word >= @first { word - @first } else { word - @first + (1 << @width) }

  (word -% @first) & max_word(@width)
}

// The shortest range that starts where this one does, and covers both.
fn Range.stretched_over(self, other: Range) -> Range {
  proved require @width == other.width and @has_words
  claim result.width == @width and result.has_words
  claim result.holds_all(self) and result.holds_all(other)
  claim every rival: Range {
    if rival.continues(self) and other.has_words and rival.covers(other) { rival.covers(result) }
  }

  claim result.first == @first or result.is_full()

  if @steps_to(other.first) > @steps_to(other.last) { return Range.full(@width) }
  if @has(other.last) { self } else { Range(@width, @first, other.last) }
}

fn Range.stretched_over_all(self, ranges: [Range]) -> Range {
  proved require @has_words and every range in ranges { range.width == @width }
  claim result.width == @width and result.has_words
  claim every range in ranges { result.holds_all(range) }
  claim every rival: Range {
    if rival.continues(self) and rival.covers_each(ranges) { rival.covers(result) }
  }

  var cover = self
  for range in ranges {
    invariant cover.width == @width
      and cover.has_words
      and (cover.first == @first or cover.is_full())

    if range.has_words { cover = cover.stretched_over(range) }
  }

  cover
}

// The range up to a word, or all of it if the word is outside.
fn Range.stopped_at(self, word: u64) -> Range {
  if @has(word) { Range(@width, @first, word) } else { self }
}

fn shorter(a: Range, b: Range) -> Range {
  proved require a.width == b.width and a.has_words and b.has_words
  claim result == a or result == b
  claim result.is_or_beats(a) and result.is_or_beats(b)

  if (a.steps_to(a.last), a.first) <= (b.steps_to(b.last), b.first) { a } else { b }
}

// The rule for choosing between ranges: fewer words win, and then the lower first word.
pub spec fn Range.is_or_beats(self, rival: Range) -> Bool {
  self == rival or @size() < rival.size() or (@size() == rival.size() and @first < rival.first)
}

pub spec fn Range.holds_all(self, other: Range) -> Bool {
  every word: u64 {
    if other.holds(word) { @holds(word) }
  }
}

// Whether it holds every word that's in both of two ranges.
pub spec fn Range.holds_overlap(self, a: Range, b: Range) -> Bool {
  every word: u64 {
    if a.holds(word) and b.holds(word) { @holds(word) }
  }
}

pub spec fn Range.covers_each(self, ranges: [Range]) -> Bool {
  every range in ranges { range.width == @width and @covers(range) }
}

// Whether it starts where another range does, and goes at least as far.
spec fn Range.continues(self, other: Range) -> Bool {
  @width == other.width and @first == other.first and @covers(other)
}

spec fn Range.starts_with_any(self, ranges: [Range]) -> Bool {
  any range in ranges { range.has_words and range.first == @first }
}
