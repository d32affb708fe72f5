// Intervals of exact numbers, which don't wrap. A range is cut into these to be worked on.

// The numbers from low to high, including both.
pub data Interval { low: i128, high: i128 } where low <= high

pub spec fn Interval.holds(self, number: Int) -> Bool { @low <= number <= @high }

internal fn Interval.plus(self, other: Interval) -> Interval {
  Interval { low: @low + other.low, high: @high + other.high }
}

internal fn Interval.minus(self, other: Interval) -> Interval {
  Interval { low: @low - other.high, high: @high - other.low }
}
