// Lemmas that compare a result with a span, which is a plain interval that holds its exact numbers.

part of wordrange

proof fn span_covers_inner(span: Interval, inner: Interval, width: Width) {
  require span.holds(inner.low), span.holds(inner.high)

  spec (outer_words, inner_words) =
    (Range.of_interval(width, span), Range.of_interval(width, inner))
  claim outer_words.covers(inner_words)

  prove every word: u64 {
    if inner_words.holds(word) { outer_words.holds(word) }
  } by {
    prove outer_words.holds_wrapped(next_number(inner.low, word, width))
  }
}
