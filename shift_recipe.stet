// README.md's way to check a left shift in C. Callers can't import this file. It's here so that the
// advice is checked as closely as the package's calls are.

import ./wordrange { Range }

// Whether C may leave `x << count` undefined, for a signed x.
pub fn c_shift_may_be_undefined(x: Range, count: Range) -> Bool {
  shifted = x.shift_left(count, :signed)
  shifted.may_overflow or shifted.may_be_undefined
}
