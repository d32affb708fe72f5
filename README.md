# wordrange
This package tells a compiler or a checker what values a fixed-width integer can hold, even when it overflows. You give it the range of each operand, and it gives you the range of the result, and says whether the operation may overflow or be undefined.

It's proved never to leave out a value that the real operation could produce, and never to call an overflow impossible when it isn't. A range can have extra values, so a warning can be a false alarm. [What's proved](#whats-proved) and [What's only tested](#whats-only-tested) give the details.

## Getting started
A *word* is a pattern of 1 to 64 bits. The words of one width form a circle, and a `Range` is one unbroken stretch of it. It prints as its first and last words, unsigned, or as `empty`.

A range has no sign of its own, so most operations take a *reading*, which is `:signed` or `:unsigned`. The bytes `[250, 5]` are -6 to 5 when they're read as signed, and 250 to 255 or 0 to 5 when they're read as unsigned. Each reading has a *seam*, where its greatest number is followed by its least. The two seams cut the circle into halves, which for bytes are 0 to 127 and 128 to 255.

Add this folder to your project with `stet add DIR local/wordrange`. Then keep a range for each variable, apply each of the program's operations to those ranges, and call `assume` at each branch.

```stet
import local/wordrange { Range }

fn main() {
  x = Range(8, 240, 250)  // A byte from 240 to 250.
  ten = Range.constant(8, 10)

  // x + 10 may wrap past 255. Read as signed, x is -16 to -6, and the sum fits.
  sum = x.add(ten, :unsigned)
  Console.print("{sum.range}")  // [250, 4]
  Console.print("{sum.may_overflow}")  // true
  Console.print("{x.add(ten, :signed).may_overflow}")  // false

  // This is what's left of the sum inside `if (sum < 10)`.
  match sum.range.assume(:less, ten, :unsigned) {
    some((small, _)) => Console.print("{small}")  // [0, 4]
    none => Console.print("the sum is never under 10")
  }
}
```

demo/main.stet works through a small C function in this way, and finds which run-time checks it needs.

## The calls
- **Make a range** from words with `Range(width, first, last)`, or from numbers with `Range.of_numbers(width, low, high)` and `Range.constant(width, number)`. Numbers wrap, and may be negative. There are also `Range.full(width)` and `Range.empty(width)`.
- **Read its words** with `width`, `size()`, `has(word)`, `ends()`, `only_word()`, `is_empty()`, `is_full()`, `covers(other)` and `==`.
- **Read its numbers** with `bounds(reading)`, which gives the least and the greatest, or `pieces(reading)`, which gives exactly its numbers, in up to two intervals.
- **Follow a branch** with `assume(comparison, other, reading)`, which gives both sides narrowed, or none if the comparison can't hold. A comparison is `:equal`, `:not_equal`, `:less`, `:less_or_equal`, `:greater` or `:greater_or_equal`, and its `negated()` is the one for the else branch.
- **Merge paths** with `join(other)`, which gives the shortest range that covers both. A tie goes to the one whose first word is lower. `Range.join_all(width, ranges)` does the same for many, in the time that it takes to sort them.
- **Combine facts** with `meet(other)`, which gives the shortest range that has the words that are in both.

Each operation in this table returns an `Outcome`. That has the `range` of results, including those that wrapped, and the flags `may_overflow` and `may_be_undefined`. If an operand is empty, so is the result, and no flag is set. [Loops](#working-through-a-loop), [bits](#working-with-bits) and [absolute values](#absolute-values) have their own sections.

| Operation | Does the reading change the range? | It overflows if | It's undefined if |
|-|-|-|-|
| `add`, `subtract`, `multiply(other, reading)`, `negate(reading)` | No | the exact result doesn't fit | |
| `divide`, `remainder(divisor, reading)` | Yes | the least signed number is divided by -1 | the divisor is 0 |
| `shift_left(count, reading)` | No | the exact result doesn't fit | the count is the width or more |
| `shift_right(count, reading)` | Yes: arithmetic or logical | | the count is the width or more |
| `truncate(width, reading)` | No | the number doesn't fit the new width | |
| `extend(width, reading)` | Yes: sign or zero extension | | |

An operation takes about 10 to 100 ns on 64-bit ranges, however long they are and whatever the mask (bench/main.stet). Division, and, or and xor take up to 200 ns when both ranges cross both seams.

## What to watch for
- **A caller's mistake panics, even if a range is empty.** The mistakes are mixing widths, giving a width outside 1 to 64, making a range from words that don't fit or from `low` above `high`, testing with a mask or a pattern that doesn't fit, truncating to a wider width and extending to a narrower one. But `==` never panics: ranges of different widths are just unequal.
- **The flags describe the machine, and not a language.** C leaves more undefined than they report, such as [a left shift of a negative number](#checking-a-left-shift-in-c).
- **Division rounds toward 0, and a zero divisor adds no word to the range,** as on a machine that traps. If your machine gives it a result, as ARM and RISC-V do, join that in when `may_be_undefined` is set.
- **A shift's count is a range of any width, read as unsigned.** One that's too large is taken as every count from 0 to the width, which covers machines that mask it and those that shift every bit out.
- **A range can't have a hole in its middle.** Assuming `x != 0` leaves -5 to 5 as it was, so dividing by x is still flagged.
- **A narrowed range has fewer words, but may have new ones.** After `x != 5`, assuming an unsigned `x < 10` gives 0 to 9, which has 5 again. So a fact can be forgotten: after a signed `x != 0` and then `x < 10`, dividing by x is flagged again.
- **A result is short, even where that loosens its bounds.** The bytes 0 to 1 times 200 give `[200, 0]`. That's shorter than 0 to 200, but its unsigned `bounds` are 0 to 255, so adding 10 is flagged though it can't overflow.
- **Knowing more can add a warning.** A narrower operand can give a result that isn't inside the wider one's, and so a new flag at a later step. That loses no real word, but don't expect a checker's warnings only to shrink as it learns more. The unsigned `(x & 240) + 15` is cleared for any byte x, but flagged if x is 255 or 0. The and then gives `[240, 0]`, which goes by way of 241 to 255, and those do overflow.

## Working through a loop
A loop's *head* is the point just before its condition. With `join`, the range there can grow by one word in each round. `head.widen(newer)` jumps ahead to a seam instead, and takes no reading.

Work a loop in four steps. `loop_head`, below, takes the first three.
1. **Start** the head as the range on entry. You may also *offer* a range of the same width, such as one from the loop's own constants. The head then starts as the join of the offer and the range on entry.
2. **Settle it.** In each round, assume the loop's condition, work through the body, and widen the head by what comes back. If the condition can't hold, the empty range comes back. Stop when a round leaves the head as it was.
3. **Tighten it, just once,** to the join of the range on entry and what came back in that last round. The offer has no part in this join. Don't widen or tighten the head again.
4. **Read the answers from that head.** Work through the condition and the body once more, for their ranges and flags, and drop those of the earlier rounds. Assume the negated condition for the range after the loop, and join in the range at any `break`.

```stet
import local/wordrange { Comparison, Range }

// The range at a loop's head. `round` takes a head, and gives the range that comes back to it.
fn loop_head(entry: Range, offer: Range?, round: fn(Range) -> Range) -> Range {
  var head = entry.join(offer else entry)
  loop {
    back = round(head)
    widened = head.widen(back)
    if widened == head { return entry.join(back) }
    head = widened
  }
}

// What's left of i where `i comparison 100` holds.
fn against_100(i: Range, comparison: Comparison) -> Range {
  i.assume(comparison, Range.constant(32, 100), :signed)?.0 else Range.empty(32)
}

// (i + 1) % 10
fn next_digit(i: Range) -> Range {
  i.add(Range.constant(32, 1), :signed).range.remainder(Range.constant(32, 10), :signed).range
}

fn main() {
  (zero, one) = (Range.constant(32, 0), Range.constant(32, 1))

  // for (int32_t i = 0; i < 100; i++)
  head = loop_head(zero, none, i => against_100(i, :less).add(one, :signed).range)
  body = against_100(head, :less)
  Console.print("{head}")  // [0, 100]
  Console.print("{body} {body.add(one, :signed).may_overflow}")  // [0, 99] false
  Console.print("{against_100(head, Comparison.less.negated())}")  // [100, 100]

  // for (int32_t i = 0; ; i = (i + 1) % 10), offered 0 to 9 and then nothing
  digit = loop_head(zero, Range(32, 0, 9), next_digit)
  Console.print("{digit} {digit.add(one, :signed).may_overflow}")  // [0, 9] false
  Console.print("{loop_head(zero, none, next_digit) == Range.of_numbers(32, -9, 9)}")  // true
}
```

**Without a good offer, some loops draw false alarms,** and the package doesn't guess offers. With none, the `% 10` loop has -9 to 9, so `a[i]` isn't cleared. A loop that ends by `i != 100` has nearly every word in its body, and its `i++` is flagged, unless you offer 0 to 100. A ring index that steps by `(i + 1) & 15` needs no offer to get 0 to 15.

An offer is never taken on trust. Whatever it is, the work ends, no value that the variable really takes is lost, and no real overflow is missed. But a poor offer can give a looser answer than none: offered -5 to 5, the `i < 100` loop's head is -4 to 100.

A round from the tightened head may set a flag that the settled head didn't, or give back words that are outside the head. Those aren't real, so there's no need to widen again.

If a loop changes several variables, widen each of them, and go on until a round changes none. Widening changes each at most four times. Only then tighten them, all from that same last round. A loop inside another is worked afresh, by all four steps, each time that the outer body is.

These are the rules that `head.widen(newer)` follows:
- If `head` is empty, the result is `newer`.
- Otherwise it starts from their `join`. If the join's last word isn't `head`'s, it moves up to the end of its half. If its first word isn't `head`'s, it moves down to the start of its half. An end that's already there stays. So the bytes `[5, 5]` widened by `[6, 6]` are `[5, 127]`.
- If the stretch then goes all the way round, or further, the result is the full range.

## Working with bits
None of these calls takes a reading.

**`bit_and`, `bit_or`, `bit_xor` and `bit_not`** return an `Outcome`, and never set either flag. An empty operand gives the empty range.
- `bit_not` gives exactly the complements of a range's words.
- The other three cut each operand at both seams into parts. Each pair of parts, one from each operand, has a least and a greatest word that can really come out. The result is the shortest range that covers all of those stretches, and a tie goes to the lower first word. So the bytes `[250, 5]` and 254 give `[250, 4]`.
- Constants give a constant, and the order of the operands doesn't matter. And with all ones leaves a range as it was, as does or with 0, or xor with 0.

**`x.assume_masked(mask, :equal, pattern)`** assumes `(x & mask) == pattern`, and `:not_equal` follows the other side of the branch. The mask and the pattern are plain words.
- It gives none if no word of `x` passes.
- Otherwise it gives the shortest range that has every word that passes. If that's no shorter than `x`, it gives `x`, and other ties go to the lower first word. As with `assume`, a shorter range may have words that `x` didn't.
- A pattern with a bit outside the mask is no mistake: no word is equal to it once masked.

**`known_bits()`** gives a `KnownBits`, or none for an empty range. Its `zeros` are the bits that are 0 in every word, and its `ones` are those that are 1 in every word. Neither has a bit beyond the width. For the bytes `[48, 57]`, they're 192 and 48.

This is a decoder of two-byte UTF-8, which works out `((c & 31) << 6) | (d & 63)`.

```stet
import local/wordrange { Range }

fn main() {
  c = Range(8, 194, 255).assume_masked(224, :equal, 192) else return
  d = Range.full(8).assume_masked(192, :equal, 128) else return
  Console.print("{c}")  // [194, 223]
  Console.print("{d}")  // [128, 191]

  (wide_c, wide_d) = (c.extend(32, :unsigned), d.extend(32, :unsigned))
  high = wide_c.range.bit_and(Range.constant(32, 31))
  low = wide_d.range.bit_and(Range.constant(32, 63))
  shifted = high.range.shift_left(Range.constant(32, 6), :unsigned)
  code = shifted.range.bit_or(low.range)
  Console.print("{code.range}")  // [128, 2047]
}
```

## Absolute values
`abs()` takes no reading, and returns an `Outcome` with exactly the absolute values of a range's signed numbers. So -1000 to 1000 gives 0 to 1000. An empty operand gives the empty range, and `may_be_undefined` is never set.

**Look at `may_overflow` before you drop a test for a negative result.** As on a machine, the least signed number overflows and wraps to itself, so the byte -128 gives -128, which is the word 128. If the operand has that number, so does the result, and the flag is set. So the full range of bytes gives `[0, 128]`. If the operand lacks that number, the result lies within 0 to the greatest signed number, and no flag is set.

## Checking a left shift in C
On a machine, the signed `-1 << 1` is -2, so it sets no flag. But C leaves a left shift of any negative number undefined, even by 0. **A C checker has to look at the left operand's signed bounds, as well as at both flags:**

```stet
import local/wordrange { Range }

// Whether C may leave `x << count` undefined, for a signed x.
fn c_shift_may_be_undefined(x: Range, count: Range) -> Bool {
  if count.is_empty() { return false }  // The shift never runs.
  shifted = x.shift_left(count, :signed)
  may_be_negative = x.bounds(:signed) is some(bounds) and bounds.low < 0
  may_be_negative or shifted.may_overflow or shifted.may_be_undefined
}

fn main() {
  one = Range.constant(32, 1)
  Console.print("{c_shift_may_be_undefined(Range.constant(32, -1), one)}")  // true
  Console.print("{c_shift_may_be_undefined(Range.of_numbers(32, -3, 5), one)}")  // true
  Console.print("{c_shift_may_be_undefined(Range.of_numbers(32, 0, 5), one)}")  // false
}
```

Apply C's integer promotions first, with `extend`, so that a `uint8_t` is a signed `int` from 0 to 255. If the left operand is still unsigned after that, only `may_be_undefined` matters, since C lets it wrap.

## What's proved
These hold for every width, every range and both readings, unless they name one.

**Nothing is left out.**
- No operation leaves out a word that the real operation could produce. A zero divisor is taken to produce no word.
- `join`, `join_all` and `widen` keep every word of their ranges, and `meet` keeps every word that's in both.
- `assume` loses no pair of words for which the comparison holds. `assume_masked` loses no word that passes its test.
- Nothing panics, apart from the caller's mistakes above.

**These answers are exact** for the ranges that you pass. Those may have words that your variable never holds, so a flag can still be a false alarm for your program.
- A flag is set if some words of the operands really overflow or are undefined, and never otherwise.
- `assume` gives none if the comparison can't hold, and never otherwise. `assume_masked` gives none if no word passes, and never otherwise.
- `abs` gives a range with no negative number back as it was, and gives the same outcome for a range and its negation. Its result has a negative number, and `may_overflow` is set, if the operand has the least signed number, and never otherwise.
- `known_bits` gives just the bits within the width that all of a range's words share, and gives none only for an empty range.
- `bit_and`, `bit_or` and `bit_xor` give just the range that their rule above calls for, in either order. And with all ones, or with 0 and xor with 0 change nothing. No bitwise operation sets a flag.
- `size` is the number of words that a range holds, and `==` compares the words of two ranges of one width. `has`, `covers`, `is_empty`, `is_full`, `ends`, `only_word`, `bounds` and `pieces` are exact too, as are the ways to make a range.
- `pieces` gives each number once, with the lower piece first, and only cuts a range that holds both the least and the greatest number. At least one number lies between two pieces, so the full range is one piece.
- `widen` gives just the words that its rules above call for. It gives the old range if that covers the newer one, and never otherwise.

**These calls give the shortest range that there could be.** A range is one unbroken stretch, so even the shortest can have extra words.
- `add`, `subtract`, `negate`, `abs`, `truncate` and `bit_not` give only words that can really come out.
- `join`, `join_all`, `meet` and `extend` break a tie in favor of the lower first word. The order of `join`'s two ranges doesn't matter.
- `divide` by a constant, and `shift_right` by a constant that's under the width, have the same rule for ties.
- `assume` gives the shortest range on both sides. A side that can't be made shorter is left unchanged.
- `assume_masked` breaks a tie in favor of the old range, and then of the lower first word.

**The rest can be longer than the shortest, but only so much.** These limit a range's `size`, and don't say that it lies inside the interval that it's compared with.
- A product, a quotient or a shift is no longer than the plain interval from its least exact result to its greatest. A count that's too large is taken as every count from 0 to the width.
- An and, an or or an xor is no longer than the plain interval from its least real result to its greatest, under either reading. So constants give a constant.
- If a left shift's counts are all under the width, and the least is n, its result is at least 2^n - 1 words short of the full range.
- A real remainder lies between 0 and its dividend, and is nearer to 0 than its divisor. The range is no longer than the interval that those two limits allow.
- If every pair of operands has the same quotient, a remainder is no longer than the interval from its least result to its greatest. So constants give a constant.
- The result is empty if either operand is, or if a divisor can only be 0.

**Widening settles.** A range that's widened again and again, by any ranges at all, changes at most four times, or three if it didn't start empty.

**A loop that's worked as above loses nothing, whatever is offered.** The first two of these assume that your round is right: it gives back every word that a real pass can bring back from the head that it's given.
- For any round whose answer depends only on the head, `loop_head` ends, and its result has every value that the variable really takes at the head.
- With several variables, once all of their heads have settled, the tightened heads have every value that they really take.
- Take `for (; i < limit; i += step)` on a signed 32-bit i, with any of the six comparisons, any range on entry, and any constant limit and step. Its work ends, the body and the range after the loop have every real value, and every real overflow of the step is flagged.
- If what comes back stays inside the join of the offer and the range on entry, the head is no longer than that join.

**The test for C is exact.** `c_shift_may_be_undefined` is true if some words of its operands make a shift of a negative number, a count of the width or more, or a result that doesn't fit, and never otherwise. A negative count is reported too, if its range is at least 8 bits wide.

**`join_all` keeps up with a long list.** It takes at most 1,000 steps for each range, and 1,000 more, where a step is roughly one pass of a loop. The times in this file are only measured.

The proofs rest on these definitions of what a range holds and what the real operations do:
- words.stet says how numbers wrap, are read, overflow and shift right, in `word_of`, `number_of`, `next_number`, `fits` and `halved`.
- wordrange.stet says what a range and an outcome hold, in `is_between`, `Range.holds`, `Range.count_below`, `Range.holds_wrapped`, `Range.holds_number` and `Outcome.allows`.
- sets.stet gives the rule for the shortest range and for ties, in `Range.is_or_beats`.
- comparisons.stet defines the comparisons, in `Comparison.holds`.
- shifts.stet says how far a count may shift, in `may_shift_by`.
- stretch.stet defines and, or and xor on words, in `BitOperation.of`.
- bitwise.stet gives their rule for ranges, in `Range.holds_stretches` and `Range.is_best_cover`.
- seams.stet defines the parts in that rule and the halves that widening uses, in `Range.has_in_one_part`, `share_a_half`, `start_of_half` and `end_of_half`.
- masks.stet defines a bit test's comparison, in `Equality.holds`.
- shift_recipe.stet gives C's rule for a left shift, in `c_defines_shift`.

An absolute value is `max(x, -x)`. proved.stet restates a few of the rules in terms of the language's own integers, and loop_recipe.stet has the proofs about working a loop.

## What's only tested
- Each of the caller's mistakes panics. That's checked at run time, unless the compiler proves that a call can't make the mistake.
- A range prints as this file says.
- A loop's ranges are as tight as this file says, such as 0 to 15 for the ring index.
- Whole loops with other bodies and widths lose no value and miss no overflow. The proofs cover each call in them, and the head.
- This file's examples print what they show. Its `loop_head` and `c_shift_may_be_undefined` are the ones that are proved, in loop_recipe.stet and shift_recipe.stet.

Tests also check the operations against a plain model that shares no definition with the proofs. They try every pair of ranges of up to 3 bits, short ranges of 8, 16, 32 and 64 bits, and single words of long ranges at every width.
