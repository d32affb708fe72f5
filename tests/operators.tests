// What a program's operators and comparisons really do, for tests that try several of them.
import wordrange { Comparison, Outcome, Range, Reading }

pub type Operator = add | subtract | multiply | remainder | bit_and | bit_or | bit_xor

// The package's answer. The bitwise operators ignore the reading.
pub fn Operator.outcome(self, a: Range, b: Range, reading: Reading = :unsigned) -> Outcome {
  match self {
    :add => a.add(b, reading)
    :subtract => a.subtract(b, reading)
    :multiply => a.multiply(b, reading)
    :remainder => a.remainder(b, reading)
    :bit_and => a.bit_and(b)
    :bit_or => a.bit_or(b)
    :bit_xor => a.bit_xor(b)
  }
}

// The real answer before it wraps, or none if the machine traps.
pub fn Operator.exact(self, x: i128, y: i128) -> i128? {
  match self {
    :add => x + y
    :subtract => x - y
    :multiply => x * y
    :remainder if y == 0 => none
    :remainder => x % y
    :bit_and => x & y
    :bit_or => x | y
    :bit_xor => x ^ y
  }
}

pub fn is_true(x: i128, comparison: Comparison, y: i128) -> Bool {
  if x < y { return comparison is :less | :less_or_equal | :not_equal }
  if x > y {
    return comparison is :greater | :greater_or_equal | :not_equal
  }

  comparison is :equal | :less_or_equal | :greater_or_equal
}
