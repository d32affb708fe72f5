// Lemmas that trace each word of a result back to operands that produce it.

part of wordrange

// The inverse of unrolled_number.
spec fn Range.rolled_number(self, number: Int, reading: Reading) -> Int {
  opaque

  claim if @has_words and @unrolled().holds(number) {
    @holds_number(result, reading) and word_of(result, @width) == word_of(number, @width)
  } by {
    whole_turns(number, 1, @width)
    whole_turns(number, -1, @width)
  }

  number_of(if number < 0 { number + (1 << @width) } else { number }, @width, reading)
}

proof fn sum_has_operands(word: u64, a: Range, b: Range, reading: Reading) {
  require a.width == b.width, a.has_words, b.has_words
  require Range.of_interval(a.width, a.unrolled().plus(b.unrolled())).holds(word)
  claim is_sum(word, a, b, reading)

  // Raise the first operand as far as it goes, and then the second.
  spec sum = next_number(a.unrolled().low + b.unrolled().low, word, a.width)
  spec x = min(sum - b.unrolled().low, a.unrolled().high)
  spec y = sum - x
  sums_wrap_alike(a.rolled_number(x, reading), b.rolled_number(y, reading), x, y, a.width)
}

proof fn difference_has_operands(word: u64, a: Range, b: Range, reading: Reading) {
  require a.width == b.width, a.has_words, b.has_words
  require Range.of_interval(a.width, a.unrolled().minus(b.unrolled())).holds(word)
  claim is_difference(word, a, b, reading)

  // Raise the first operand as far as it goes, and then lower the second.
  spec difference = next_number(a.unrolled().low - b.unrolled().high, word, a.width)
  spec x = min(difference + b.unrolled().high, a.unrolled().high)
  spec y = x - difference
  sums_wrap_alike(a.rolled_number(x, reading), b.rolled_number(y, reading), x, y, a.width)
}
