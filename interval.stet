// Intervals of exact numbers, which don't wrap. A range is cut into these to be worked on.

import ./lemmas { product_is_between }

// The numbers from low to high, including both.
pub data Interval { low: i128, high: i128 } where low <= high

pub spec fn Interval.holds(self, number: Int) -> Bool { @low <= number <= @high }

pub spec fn Interval.size(self) -> Int { @high - @low + 1 }

// Whether each number's distance from 0 fits in a u64.
internal spec fn Interval.is_word_sized(self) -> Bool { -(1 << 64) < @low and @high < 1 << 64 }

// Whether one of its ends is within half a 64-bit circle of 0.
internal spec fn Interval.has_small_end(self) -> Bool {
  max(@low, -@low) <= 1 << 63 or max(@high, -@high) <= 1 << 63
}

internal fn Interval.plus(self, other: Interval) -> Interval {
  proved require @is_word_sized() and other.is_word_sized()

  Interval { low: @low + other.low, high: @high + other.high }
}

internal fn Interval.minus(self, other: Interval) -> Interval {
  proved require @is_word_sized() and other.is_word_sized()

  Interval { low: @low - other.high, high: @high - other.low }
}

// Returns none if a product doesn't fit in an i128.
internal fn Interval.times(self, other: Interval) -> Interval? {
  claim every x: i128, y: i128 {
    if @holds(x) and other.holds(y) and result is some(products) { products.holds(x * y) }
  } by {
    // Moving x to one of its ends takes the product furthest, so an extreme is on one of two edges.
    product_is_between(@low, x, @high, y)

    // Along the low edge only y moves, so the products lie between that edge's two corners.
    product_is_between(other.low, y, other.high, @low)

    // The high edge has the other two corners, so no product is beyond all four.
    product_is_between(other.low, y, other.high, @high)
  }

  spec corners = [@low * other.low, @low * other.high, @high * other.low, @high * other.high]
  claim if result is some(products) {
    corners.has(products.low) and corners.has(products.high)
  } else {
    any corner in corners { corner < i128.min_value() or corner > i128.max_value() }
  }

  (a, b) = (try @low.checked_mul(other.low), try @low.checked_mul(other.high))
  (c, d) = (try @high.checked_mul(other.low), try @high.checked_mul(other.high))
  Interval { low: min(min(a, b), min(c, d)), high: max(max(a, b), max(c, d)) }
}
