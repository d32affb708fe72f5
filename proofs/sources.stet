// Lemmas that trace each word of a result back to operands that produce it.

part of wordrange

// The inverse of unrolled_number.
spec fn Range.rolled_number(self, number: Int, reading: Reading) -> Int {
  opaque

  claim if @has_words and @unrolled().holds(number) {
    @holds_number(result, reading) and word_of(result, @width) == word_of(number, @width)
  } by {
    whole_turns(number, 1, @width)
    whole_turns(number, -1, @width)
  }

  number_of(if number < 0 { number + (1 << @width) } else { number }, @width, reading)
}

proof fn sums_leave_no_gap(rival: Range, a: Range, b: Range, reading: Reading) {
  require a.width == b.width, a.has_words, b.has_words, rival.holds_sums(a, b, reading)

  spec sums = a.unrolled().plus(b.unrolled())
  claim every word: u64 {
    if Range.of_interval(a.width, sums).holds(word) { rival.holds(word) }
  } by {
    // Raise the first operand as far as it goes, and then the second.
    spec sum = next_number(sums.low, word, a.width)
    spec u = min(sum - b.unrolled().low, a.unrolled().high)
    spec (x, y) = (a.rolled_number(u, reading), b.rolled_number(sum - u, reading))
    sums_wrap_alike(x, y, u, sum - u, a.width)
  }
}

proof fn differences_leave_no_gap(rival: Range, a: Range, b: Range, reading: Reading) {
  require a.width == b.width, a.has_words, b.has_words, rival.holds_differences(a, b, reading)

  spec differences = a.unrolled().minus(b.unrolled())
  claim every word: u64 {
    if Range.of_interval(a.width, differences).holds(word) { rival.holds(word) }
  } by {
    // Raise the first operand as far as it goes, and then lower the second.
    spec difference = next_number(differences.low, word, a.width)
    spec u = min(difference + b.unrolled().high, a.unrolled().high)
    spec (x, y) = (a.rolled_number(u, reading), b.rolled_number(u - difference, reading))
    sums_wrap_alike(x, y, u, u - difference, a.width)
  }
}

internal proof fn negation_swaps_ends(range: Range, reading: Reading) {
  spec negated = range.negate(reading).range
  claim negated.has_words == range.has_words
  claim if range.has_words {
    negated == Range(
      range.width,
      wrap(-i128(range.last), range.width),
      wrap(-i128(range.first), range.width),
    )
  }
}

proof fn truncations_leave_no_gap(rival: Range, range: Range, reading: Reading) {
  require rival.width <= range.width, range.has_words, rival.holds_truncations(range, reading)
  claim every word: u64 {
    if Range.of_interval(rival.width, range.unrolled()).holds(word) { rival.holds(word) }
  } by {
    spec number = next_number(range.unrolled().low, word, rival.width)
    spec x = range.rolled_number(number, reading)
    low_bits_wrap_alike(number, x, range.width, rival.width)
  }
}

proof fn rival_covers_quotients(rival: Range, a: Range, b: Range, reading: Reading) {
  require a.width == b.width, b.size() == 1, rival.holds_quotients(a, b, reading)
  claim rival.covers_divided_parts(a, b, reading, :quotient)

  prove every dividend in a.parts_by_sign(reading), divisor in b.parts_by_sign(reading) {
    rival.covers(divide_parts(dividend, divisor, :quotient, a.width))
  } by {
    quotients_leave_no_gap(rival, dividend, divisor)
  }
}

proof fn quotients_leave_no_gap(rival: Range, dividend: Magnitudes?, divisor: Magnitudes?) {
  require if divisor is some(b) { b.low == b.high }
  require every x: i128, y: i128 {
    if dividend is some(a) and divisor is some(b) and a.holds(x) and b.holds(y) and y != 0 {
      rival.holds_wrapped(x / y)
    }
  }

  claim rival.covers(divide_parts(dividend, divisor, :quotient, rival.width))

  if dividend is some(a) and divisor is some(b) and b.low > 0 {
    spec quotients = a.quotients(b).numbers()
    prove every word: u64 {
      if Range.of_interval(rival.width, quotients).holds(word) { rival.holds(word) }
    } by {
      // Take the dividend that's nearest to 0, of those that have this quotient.
      spec quotient = next_number(quotients.low, word, rival.width)
      spec magnitude = max(a.low, max(quotient, -quotient) * b.low)
      prove magnitude <= a.high and magnitude / b.low == max(quotient, -quotient)
      spec (x, y) = (a.signed(u64(magnitude)), b.signed(b.low))
      division_by_magnitudes(x, y)
      prove a.holds(x) and b.holds(y) and x / y == quotient
    }
  }
}

proof fn halves_leave_no_gap(rival: Range, piece: Interval?, distance: Distance) {
  require every x: i128 {
    if piece_holds(piece, x) { rival.holds_wrapped(halved(x, distance)) }
  }

  spec halves = shift_piece_right(piece, distance, distance, rival.width)
  claim rival.covers(halves)

  if piece is some(numbers) {
    prove every word: u64 {
      if halves.holds(word) { rival.holds(word) }
    } by {
      // Take the least number that's shifted to this word.
      spec half = next_number(halved(numbers.low, distance), word, rival.width)
      spec x = max(numbers.low, half * (1 << distance))
      prove half <= halved(numbers.high, distance)
      prove piece_holds(piece, x) and halved(x, distance) == half
    }
  }
}
