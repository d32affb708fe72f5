# Reviews

## 2027-01-07, at e015633
**No bug was found.**

### What was tried
All of it ran through a separate project that imports the package.
- The operations were compared with a new model in Python, on 270,588 pairs of ranges under both readings. That's every pair of 1 to 4 bits, and 200,000 drawn pairs of 1 to 64 bits: constants, and empty, short, half and nearly full ranges, near seams, powers of two and the points where a square overflows. Shift counts had widths of their own. Ranges of up to 32 words were checked for lost words, flags, lengths and ties. Longer ones were checked at their ends, the seams and a few other words.
- `join_all` took at most 0.5 s on 4 million ranges that were random, rising, falling, all the same or all wrapping. It broke a tie among 2^20 equal gaps rightly. Division, and and xor took 145 to 175 ns on nearly full 64-bit ranges.
- README.md's four examples print what they say. Five more loops settled within four rounds, `of_numbers` is right at both ends of an i128, and each kind of caller's mistake panics in a built program.

### For the owner to decide
1. **`abs` can give a negative number, though the ticket says that it never does.** `Range.full(32).abs()` gives `[0, 2147483648]` with `may_overflow`, and its signed remainder by 10 is -8 to 9, with no flag on that step. A checker that goes by the ticket would drop an index test that's needed. SPEC.md calls for what the program does, so I'd keep it. This is the open question in NOTES.md.
2. **After `assume`, a range can still have words that fail the comparison.** For 32-bit x from -5 to 5, assuming `x != 0` changes nothing, so `if (x != 0) 100 / x` is flagged as undefined. The bytes `[190, 10]` keep their unsigned bounds of 0 to 255 after `x < 200`. Both are the shortest ranges, but a checker that shows these flags warns about guarded code. Is that acceptable?
3. **A loop that ends by `!=` loses its bounds.** Worked as README.md says, `for (int32_t i = 0; i != 100; i++)` gives i every word but 100 in the body, and flags `i++` as overflowing. It's really 0 to 99. That follows the rule for widening, and is only a false alarm. Should such a loop be cleared?

The gaps that the owner has already decided behave as NOTES.md says. For bytes:
- 7 / 0 gives `empty`, with `may_be_undefined`. A caller on ARM that ignores the flag would take live code for dead.
- 1 << 8 gives `[0, 255]`, with both flags.
- `[1, 255]` has 0 again after a signed `x < 10`.
- 0 to 1 times 200 gives `[200, 0]`, and adding 10 is flagged as an unsigned overflow.
