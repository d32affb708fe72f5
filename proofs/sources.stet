// Lemmas that trace each word of a result back to operands that produce it.

part of wordrange

// The inverse of unrolled_number.
spec fn Range.rolled_number(self, number: Int, reading: Reading) -> Int {
  opaque

  claim if @has_words and @unrolled().holds(number) {
    @holds_number(result, reading) and word_of(result, @width) == word_of(number, @width)
  } by {
    whole_turns(number, 1, @width)
    whole_turns(number, -1, @width)
  }

  number_of(if number < 0 { number + (1 << @width) } else { number }, @width, reading)
}

proof fn sums_leave_no_gap(rival: Range, a: Range, b: Range, reading: Reading) {
  require a.width == b.width, a.has_words, b.has_words, rival.holds_sums(a, b, reading)

  spec sums = a.unrolled().plus(b.unrolled())
  claim every word: u64 {
    if Range.of_interval(a.width, sums).holds(word) { rival.holds(word) }
  } by {
    // Raise the first operand as far as it goes, and then the second.
    spec sum = next_number(sums.low, word, a.width)
    spec u = min(sum - b.unrolled().low, a.unrolled().high)
    spec (x, y) = (a.rolled_number(u, reading), b.rolled_number(sum - u, reading))
    sums_wrap_alike(x, y, u, sum - u, a.width)
  }
}

proof fn differences_leave_no_gap(rival: Range, a: Range, b: Range, reading: Reading) {
  require a.width == b.width, a.has_words, b.has_words, rival.holds_differences(a, b, reading)

  spec differences = a.unrolled().minus(b.unrolled())
  claim every word: u64 {
    if Range.of_interval(a.width, differences).holds(word) { rival.holds(word) }
  } by {
    // Raise the first operand as far as it goes, and then lower the second.
    spec difference = next_number(differences.low, word, a.width)
    spec u = min(difference + b.unrolled().high, a.unrolled().high)
    spec (x, y) = (a.rolled_number(u, reading), b.rolled_number(u - difference, reading))
    sums_wrap_alike(x, y, u, u - difference, a.width)
  }
}

proof fn truncations_leave_no_gap(rival: Range, range: Range, reading: Reading) {
  require rival.width <= range.width, range.has_words, rival.holds_truncations(range, reading)
  claim every word: u64 {
    if Range.of_interval(rival.width, range.unrolled()).holds(word) { rival.holds(word) }
  } by {
    spec number = next_number(range.unrolled().low, word, rival.width)
    spec x = range.rolled_number(number, reading)
    low_bits_wrap_alike(number, x, range.width, rival.width)
  }
}
