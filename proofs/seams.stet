// Lemmas for seams.stet, about going between a range and an interval of exact numbers.

part of wordrange

// Where one of the range's numbers is in its unrolled interval.
spec fn Range.unrolled_number(self, number: Int, reading: Reading) -> Int {
  opaque

  claim if @holds_number(number, reading) {
    @unrolled().holds(result) and word_of(result, @width) == word_of(number, @width)
  } by {
    whole_turns(number, 1, @width)
    whole_turns(number, -1, @width)
  }

  if number < @unrolled().low { return number + (1 << @width) }
  if number > @unrolled().high { number - (1 << @width) } else { number }
}

// The inverse of unrolled_number.
spec fn Range.rolled_number(self, number: Int, reading: Reading) -> Int {
  opaque

  claim if @has_words and @unrolled().holds(number) {
    @holds_number(result, reading) and word_of(result, @width) == word_of(number, @width)
  } by {
    whole_turns(number, 1, @width)
    whole_turns(number, -1, @width)
  }

  number_of(if number < 0 { number + (1 << @width) } else { number }, @width, reading)
}

proof fn span_covers_inner(span: Interval, inner: Interval, width: Width) {
  require span.holds(inner.low), span.holds(inner.high)

  spec (outer_words, inner_words) =
    (Range.of_interval(width, span), Range.of_interval(width, inner))
  claim outer_words.covers(inner_words)

  prove every word: u64 {
    if inner_words.holds(word) { outer_words.holds(word) }
  } by {
    prove outer_words.holds_wrapped(next_number(inner.low, word, width))
  }
}
