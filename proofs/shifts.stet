// Lemmas for shifts.stet. A span is a plain interval that holds the exact results.

part of wordrange

// The factors that shift_left multiplies by.
spec fn powers_of_two(least: Distance, most: Distance) -> Interval {
  require least <= most

  Interval { low: i128(1) << least, high: i128(1) << most }
}

// Each shift is a product of a number within the range's bounds and one of the factors.
proof fn shift_is_a_product(
  range: Range,
  count: Range,
  x: i128,
  n: u64,
  distance: Distance,
  reading: Reading,
) {
  require range.holds_number(x, reading), count.holds(n), may_shift_by(n, distance, range.width)
  claim if range.bounds(reading) is some(bounds) and count.bounds(:unsigned) is some(counts) {
    (least, most) = distances(counts, range.width)
    (factors, exact) = (powers_of_two(least, most), x * (1 << distance))
    range.times(factors).holds_wrapped(exact)
      and (products_overflow(bounds, factors, range.width, reading)
        or fits(exact, range.width, reading))
  }

  if range.bounds(reading) is some(bounds) and count.bounds(:unsigned) is some(counts) {
    spec (least, most) = distances(counts, range.width)
    prove bounds.holds(x) and powers_of_two(least, most).holds(i128(1) << distance)
  }
}

proof fn span_limits_left_shift(span: Interval, range: Range, count: Range, reading: Reading) {
  require range.left_shifts_are_in(span, count, reading)
  claim if range.has_words and count.bounds(:unsigned) is some(counts) {
    (least, most) = distances(counts, range.width)
    range.times(powers_of_two(least, most)).size() <= span.size()
  }

  spec width = range.width
  if range.bounds(reading) is some(bounds)
      and count.bounds(:unsigned) is some(counts)
      and span.size() < 1 << width {
    spec (least, most) = distances(counts, width)
    spec factors = powers_of_two(least, most)

    // Some count really shifts by each of the two extremes.
    prove count.holds(u64(counts.low)) and count.holds(u64(counts.high))
    prove may_shift_by(counts.low, least, width) or may_shift_by(counts.high, least, width)
    corners_limit_spread(span, bounds, factors)
    unrolling_limits_spread(range, bounds, factors, span.size(), reading)
  }
}

// The least and the greatest product are both multiples of the least factor, and so is the circle.
proof fn shifts_leave_a_gap(numbers: Interval, least: Distance, most: Distance, width: Width) {
  require least <= most <= width

  spec factors = powers_of_two(least, most)
  claim if numbers.times(factors) is some(products) and products.size() < 1 << width {
    products.size() <= (1 << width) - (1 << least) + 1
  }

  spec (step, ratio, steps_around) = (1 << least, 1 << (most - least), 1 << (width - least))
  spec multipliers = [numbers.low, numbers.low * ratio, numbers.high, numbers.high * ratio]
  prove every i in multipliers, j in multipliers {
    if i * step - j * step < 1 << width { i * step - j * step <= (1 << width) - step }
  } by {
    // So a spread that falls short of the circle does so by a whole step.
    multiples_are_a_step_apart(i - j, steps_around, step)
  }
}

proof fn halves_stay_between(
  numbers: Interval,
  x: i128,
  least: Distance,
  distance: Distance,
  most: Distance,
) {
  require numbers.holds(x), least <= distance <= most

  spec (low, high) = (numbers.low, numbers.high)
  claim halved(low, if low < 0 { least } else { most }) <= halved(x, distance) by {
    // x is no less than the low end after the same shift.
    halving_keeps_order(low, x, distance)

    // A negative end is least after the shortest shift, and any other after the longest.
    halving_shrinks(low, least, distance)
    halving_shrinks(low, distance, most)
  }

  claim halved(x, distance) <= halved(high, if high < 0 { most } else { least }) by {
    // A shift keeps numbers in order, so x can't pass the high end, which is greatest at an
    // extreme.
    halving_keeps_order(x, high, distance)
    halving_shrinks(high, least, distance)
    halving_shrinks(high, distance, most)
  }
}

proof fn span_covers_right_shifts(span: Interval, range: Range, count: Range, reading: Reading) {
  require range.right_shifts_are_in(span, count, reading)

  spec (cover, pieces) = (Range.of_interval(range.width, span), range.pieces(reading))
  claim if count.bounds(:unsigned) is some(counts) {
    (least, most) = distances(counts, range.width)
    cover.covers(shift_piece_right(pieces[0], least, most, range.width))
      and cover.covers(shift_piece_right(pieces[1], least, most, range.width))
  }

  if count.bounds(:unsigned) is some(counts) {
    prove count.holds(u64(counts.low)) and count.holds(u64(counts.high))
  }
}

proof fn rival_covers_halves(rival: Range, range: Range, distance: Distance, reading: Reading) {
  require rival.holds_halves(range, distance, reading)

  spec pieces = range.pieces(reading)
  claim rival.covers(shift_piece_right(pieces[0], distance, distance, range.width))
  claim rival.covers(shift_piece_right(pieces[1], distance, distance, range.width))

  halves_leave_no_gap(rival, pieces[0], distance)
  halves_leave_no_gap(rival, pieces[1], distance)
}

proof fn halves_leave_no_gap(rival: Range, piece: Interval?, distance: Distance) {
  require every x: i128 {
    if piece_holds(piece, x) { rival.holds_wrapped(halved(x, distance)) }
  }

  spec halves = shift_piece_right(piece, distance, distance, rival.width)
  claim rival.covers(halves)

  if piece is some(numbers) {
    prove every word: u64 {
      if halves.holds(word) { rival.holds(word) }
    } by {
      // Take the least number that's shifted to this word.
      spec half = next_number(halved(numbers.low, distance), word, rival.width)
      spec x = max(numbers.low, half * (1 << distance))
      prove half <= halved(numbers.high, distance)
      prove piece_holds(piece, x) and halved(x, distance) == half
    }
  }
}
