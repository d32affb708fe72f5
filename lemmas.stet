// Facts about numbers that the proofs use.

import ./words { Width, halved, word_of }

spec fn turns_in(number: Int, width: Width) -> Int {
  opaque

  claim number == word_of(number, width) + result * (1 << width)

  number.floor_div(1 << width)
}

pub proof fn whole_turns(number: Int, turns: Int, width: Width) {
  claim word_of(number + turns * (1 << width), width) == word_of(number, width)
}

pub proof fn sums_wrap_alike(x: Int, y: Int, u: Int, v: Int, width: Width) {
  require word_of(x, width) == word_of(u, width), word_of(y, width) == word_of(v, width)
  claim word_of(x + y, width) == word_of(u + v, width)
  claim word_of(x - y, width) == word_of(u - v, width)

  // Naming the turns saves the prover a long search.
  spec (i, j) = (turns_in(x, width) - turns_in(u, width), turns_in(y, width) - turns_in(v, width))
  whole_turns(u + v, i + j, width)
  whole_turns(u - v, i - j, width)
}

pub proof fn products_wrap_alike(x: Int, y: Int, u: Int, v: Int, width: Width) {
  require word_of(x, width) == word_of(u, width), word_of(y, width) == word_of(v, width)
  claim word_of(x * y, width) == word_of(u * v, width)

  spec (i, j) = (turns_in(x, width) - turns_in(u, width), turns_in(y, width) - turns_in(v, width))
  whole_turns(u * v, i * y + j * u, width)
}

pub proof fn product_is_between(low: Int, x: Int, high: Int, factor: Int) {
  require low <= x <= high
  claim min(low * factor, high * factor) <= x * factor <= max(low * factor, high * factor)
}

pub proof fn multiples_are_a_step_apart(fewer: Int, more: Int, step: Int) {
  require step > 0, fewer * step < more * step
  claim fewer * step <= more * step - step
}

pub proof fn quotient_grows(x: Int, y: Int, more_x: Int, less_y: Int) {
  require 0 <= x <= more_x, 0 < less_y <= y
  claim x / y <= more_x / less_y
}

pub proof fn division_by_magnitudes(x: Int, y: Int) {
  require y != 0

  spec (a, b) = (max(x, -x), max(y, -y))
  claim x / y == if (x < 0) == (y < 0) { a / b } else { -(a / b) }
  claim x % y == if x < 0 { -(a % b) } else { a % b }
}

pub proof fn shift_clears_low_bits(x: Int, distance: Int, width: Width) {
  require 0 <= distance <= 64
  claim word_of(x * (1 << distance), width) <= max((1 << width) - (1 << distance), 0)

  if distance <= width {
    spec rest = x - turns_in(x * (1 << distance), width) * (1 << (width - distance))
    prove word_of(x * (1 << distance), width) == rest * (1 << distance)
  }
}

pub proof fn halving_keeps_order(x: Int, y: Int, times: Int) {
  require x <= y, 0 <= times
  claim halved(x, times) <= halved(y, times)
}

pub proof fn halving_shrinks(x: Int, fewer: Int, more: Int) {
  require 0 <= fewer <= more <= 64
  claim if x < 0 {
    x <= halved(x, fewer) <= halved(x, more) < 0
  } else {
    0 <= halved(x, more) <= halved(x, fewer) <= x
  }
}

pub proof fn low_bits_wrap_alike(x: Int, y: Int, wide: Width, narrow: Width) {
  require narrow <= wide, word_of(x, wide) == word_of(y, wide)
  claim word_of(x, narrow) == word_of(y, narrow)

  whole_turns(y, (turns_in(x, wide) - turns_in(y, wide)) * (1 << (wide - narrow)), narrow)
}
