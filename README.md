# wordrange
Ranges of machine integers that may wrap past the largest value, for compilers and checkers that need to know what a fixed-width variable can hold.

The words of one width, from 1 to 64 bits, form a circle, and a `Range` is a stretch of it. It has no sign of its own: the bytes `[250, 5]` are -6 to 5 when they're read as signed, and 250 to 255 or 0 to 5 when they're read as unsigned.

## Using it
Add this folder to your project with `stet add DIR local/wordrange`.

```stet
import local/wordrange { Range }

fn main() {
  x = Range(8, 240, 250)  // A byte from 240 to 250.
  ten = Range.constant(8, 10)

  sum = x.add(ten, :unsigned)
  Console.print("{sum.range}")  // [250, 4]
  Console.print("{sum.may_overflow}")  // true
  Console.print("{x.add(ten, :signed).may_overflow}")  // false

  match sum.range.assume(:less, ten, :unsigned) {
    some((small, _)) => Console.print("{small}")  // [0, 4]
    none => Console.print("the sum is never under 10")
  }
}
```

demo/main.stet works through a small C function, and finds which run-time checks it needs.

| To | Call |
|-|-|
| Make a range | `Range(width, first, last)` from words, or `Range.of_numbers(width, low, high)` and `Range.constant(width, number)` from numbers, which wrap and may be negative. Also `Range.full(width)` and `Range.empty(width)`. |
| Read its words | `width`, `size()`, `has(word)`, `ends()`, `only_word()`, `is_empty()`, `is_full()`, `covers(other)` and `==` |
| Read its numbers | `bounds(reading)` gives the least and the greatest. `pieces(reading)` gives exactly its numbers, in up to two intervals. |
| Merge paths | `join(other)` gives the shortest range that covers both, and a tie goes to the one whose first word is lower. `Range.join_all(width, ranges)` does the same for many, in quadratic time. |
| Combine facts | `meet(other)` gives the shortest range that has the words that are in both. |
| Follow a branch | `assume(comparison, other, reading)` gives both sides narrowed, or none if the comparison can't hold. It's `:equal`, `:not_equal`, `:less`, `:less_or_equal`, `:greater` or `:greater_or_equal`, and `negated()` gives the one for the else branch. |

A reading is `:signed` or `:unsigned`. Each operation below takes one, and returns an `Outcome` with the `range` of results, which includes those that wrapped, and the flags `may_overflow` and `may_be_undefined`.

| Operation | Does the reading change the range? | It overflows if | It's undefined if |
|-|-|-|-|
| `add`, `subtract`, `multiply(other, reading)`, `negate(reading)` | No | the exact result doesn't fit | |
| `divide`, `remainder(divisor, reading)` | Yes | the least signed number is divided by -1 | the divisor is 0 |
| `shift_left(count, reading)` | No | the exact result doesn't fit | the count is the width or more |
| `shift_right(count, reading)` | Yes: arithmetic or logical | | the count is the width or more |
| `truncate(width, reading)` | No | the number doesn't fit the new width | |
| `extend(width, reading)` | Yes: sign or zero extension | | |

- Division rounds toward 0. A zero divisor adds no word to the range, so if your machine gives it a result, join that in when `may_be_undefined` is set.
- A shift's count is a range of any width, read as unsigned. One that's too large is taken as every count from 0 to the width, which covers machines that mask it and those that shift every bit out.
- If an operand is empty, so is the result, and no flag is set.
- Mixing widths is a caller's mistake, and panics. So does a width outside 1 to 64, making a range from words that don't fit or from `low` above `high`, truncating to a wider width or extending to a narrower one.
- There's no widening operator. A loop's range can grow by one word at each join, so use `Range.full` if it hasn't settled after a few rounds.

An operation takes about 10 to 100 ns on 64-bit ranges, however long they are (bench/main.stet).

## What's proved
These hold for every width, every range and both readings.
- No operation leaves out a word that the real operation could produce.
- Overflow, a zero divisor and a shift that's too far are called impossible only when they are.
- `join` gives the shortest range that covers both, by the rule for ties, in either order. `join_all` and `meet` lose no word that they should keep.
- `assume` loses no pair of words for which the comparison holds, and leaves each side unchanged or shorter.
- `has`, `covers`, `bounds` and `pieces` are exact.
- Nothing panics, apart from the caller's mistakes above.

## What's only tested
Apart from `join`, the proofs don't say that results are tight. Tests compare every pair of ranges of up to 3 bits with a plain model, and find that:
- A flag is set only when some words really overflow or are undefined, and `assume` gives none whenever the comparison can't hold.
- `add`, `subtract`, `negate`, `truncate`, `extend`, `meet`, `join_all` and `assume` give the shortest range that there could be.

Products, quotients, remainders and shifts can be longer than the shortest. Samples at every width test that they give a constant for constants, where the operation is defined. `size`, `ends`, `only_word` and printing are only tested too.
