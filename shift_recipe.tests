import ./tests/model { all_ranges }
import ./wordrange { Outcome }

test "-1 << 1 is -2 on a machine, with no flag" {
  expect Range.constant(32, -1).shift_left(Range.constant(32, 1), :signed)
    == Outcome { range: Range(32, 4294967294, 4294967294) }
}

test "a C checker reports a left shift of a number that may be negative" {
  one = Range.constant(32, 1)
  expect c_shift_may_be_undefined(Range.constant(32, -1), one)
  expect c_shift_may_be_undefined(Range.of_numbers(32, -3, 5), one)
  expect not c_shift_may_be_undefined(Range.of_numbers(32, 0, 5), one)
}

test "a small shift is reported just when it's too far, or the sign bit is ever 1" {
  (width, all_counts) = (each(1..=4), all_ranges(3))
  for a in all_ranges(width) {
    for counts in all_counts {
      is_undefined = a.words.any(word => {
        counts.words.any(count => count >= width or (word << count) >> (width - 1) != 0)
      })

      expect c_shift_may_be_undefined(a.range, counts.range) == is_undefined
    }
  }
}
