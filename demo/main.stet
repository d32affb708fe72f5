// A checker works through this C function, to see which run-time checks it needs.
//
//     int digit_weight(uint8_t c, int32_t scale) {
//       uint8_t digit = c - '0';
//       if (digit > 9) return 0;
//       int32_t weight = (int32_t)digit * (scale % 1000);
//       return 1000 / weight;
//     }
import wordrange { Comparison, Outcome, Range, Reading }

// Prints what's known about an expression, and returns its range.
fn report(expression: Str, outcome: Outcome, reading: Reading) -> Range {
  pieces = outcome.range.pieces(reading)
  numbers = pieces.filter_map(piece => piece.map(found => "{found.low} to {found.high}"))
  var line = "{expression.pad_end(20)}{numbers.join(" or ")}"
  if outcome.may_overflow { line.add(", and may overflow") }
  if outcome.may_be_undefined { line.add(", and may be undefined") }
  Console.print(line)
  outcome.range
}

fn main() {
  (c, scale) = (Range(8, ' ', '~'), Range.full(32))  // Callers only pass printable characters.
  digit = report("digit", c.subtract(Range.constant(8, '0'), :unsigned), :unsigned)

  (small_digit, _) = digit.assume(
    Comparison.greater.negated(),
    Range.constant(8, 9),
    :unsigned,
  ) else {
    Console.print("the rest is dead code")
    return
  }

  thousand = Range.constant(32, 1000)
  wide = report("(int32_t)digit", small_digit.extend(32, :unsigned), :signed)
  factor = report("scale % 1000", scale.remainder(thousand, :signed), :signed)
  weight = report("weight", wide.multiply(factor, :signed), :signed)
  _ = report("1000 / weight", thousand.divide(weight, :signed), :signed)
}
