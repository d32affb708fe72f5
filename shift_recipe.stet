// README.md's way to check a left shift in C. Callers can't import this file. It's here so that the
// advice is checked as closely as the package's calls are.

import ./wordrange { Range, Width }

// Whether C may leave `x << count` undefined, for a signed x.
pub fn c_shift_may_be_undefined(x: Range, count: Range) -> Bool {
  claim result != every number: i128, n: u64 {
    if x.holds_number(number, :signed) and count.holds(n) { c_defines_shift(number, n, x.width) }
  }

  // A count that may be negative is reported too, whichever of C's types it has.
  claim every n: i128 {
    if count.width >= 8 and count.holds_number(n, :signed) and n < 0 { result or x.is_empty() }
  }

  if count.is_empty() { return false }  // The shift never runs.
  shifted = x.shift_left(count, :signed)
  may_be_negative = x.bounds(:signed) is some(bounds) and bounds.low < 0
  may_be_negative or shifted.may_overflow or shifted.may_be_undefined
}

// This is section 6.5.7 of C11, for a signed type.
spec fn c_defines_shift(number: Int, count: Int, width: Width) -> Bool {
  0 <= count < width and number >= 0 and number * (1 << count) < 1 << (width - 1)
}
