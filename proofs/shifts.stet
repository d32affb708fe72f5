// Lemmas for shifts.stet. A span is a plain interval that holds the exact results.

part of wordrange

// The least and the greatest product are both multiples of the least factor, and so is the circle.
proof fn shifts_leave_a_gap(numbers: Interval, least: Distance, most: Distance, width: Width) {
  require least <= most <= width

  spec factors = Interval { low: i128(1) << least, high: i128(1) << most }
  claim if numbers.times(factors) is some(products) and products.size() < 1 << width {
    products.size() <= (1 << width) - (1 << least) + 1
  }

  spec (step, ratio, steps_around) = (1 << least, 1 << (most - least), 1 << (width - least))
  shift_of_sum(least, most - least)
  shift_of_sum(least, width - least)
  spec multipliers = [numbers.low, numbers.low * ratio, numbers.high, numbers.high * ratio]
  prove every i in multipliers, j in multipliers {
    if i * step - j * step < 1 << width { i * step - j * step <= (1 << width) - step }
  } by {
    multiples_are_a_step_apart(i - j, steps_around, step)
  }
}

proof fn halves_leave_no_gap(rival: Range, piece: Interval?, distance: Distance) {
  require every x: i128 {
    if piece_holds(piece, x) { rival.holds_wrapped(halved(x, distance)) }
  }

  spec halves = shift_piece_right(piece, distance, distance, rival.width)
  claim rival.covers(halves)

  if piece is some(numbers) {
    prove every word: u64 {
      if halves.holds(word) { rival.holds(word) }
    } by {
      // Take the least number that's shifted to this word.
      spec half = next_number(halved(numbers.low, distance), word, rival.width)
      spec x = max(numbers.low, half * (1 << distance))
      prove half <= halved(numbers.high, distance)
      prove piece_holds(piece, x) and halved(x, distance) == half
    }
  }
}
