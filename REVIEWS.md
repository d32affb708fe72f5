# Reviews

## 2027-01-07, at e015633
**No bug was found.**

### What was tried
All of it ran through a separate project that imports the package.
- The operations were compared with a new model in Python, on 270,588 pairs of ranges under both readings. That's every pair of 1 to 4 bits, and 200,000 drawn pairs of 1 to 64 bits: constants, and empty, short, half and nearly full ranges, near seams, powers of two and the points where a square overflows. Shift counts had widths of their own. Ranges of up to 32 words were checked for lost words, flags, lengths and ties. Longer ones were checked at their ends, the seams and a few other words.
- `join_all` took at most 0.5 s on 4 million ranges that were random, rising, falling, all the same or all wrapping. It broke a tie among 2^20 equal gaps rightly. Division, and and xor took 145 to 175 ns on nearly full 64-bit ranges.
- README.md's four examples print what they say. Five more loops settled within four rounds, `of_numbers` is right at both ends of an i128, and each kind of caller's mistake panics in a built program.

### For the owner to decide
1. **`abs` can give a negative number, though the ticket says that it never does.** `Range.full(32).abs()` gives `[0, 2147483648]` with `may_overflow`, and its signed remainder by 10 is -8 to 9, with no flag on that step. A checker that goes by the ticket would drop an index test that's needed. SPEC.md calls for what the program does, so I'd keep it. This is the open question in NOTES.md.
2. **After `assume`, a range can still have words that fail the comparison.** For 32-bit x from -5 to 5, assuming `x != 0` changes nothing, so `if (x != 0) 100 / x` is flagged as undefined. The bytes `[190, 10]` keep their unsigned bounds of 0 to 255 after `x < 200`. Both are the shortest ranges, but a checker that shows these flags warns about guarded code. Is that acceptable?
3. **A loop that ends by `!=` loses its bounds.** Worked as README.md says, `for (int32_t i = 0; i != 100; i++)` gives i every word but 100 in the body, and flags `i++` as overflowing. It's really 0 to 99. That follows the rule for widening, and is only a false alarm. Should such a loop be cleared?

The gaps that the owner has already decided behave as NOTES.md says. For bytes:
- 7 / 0 gives `empty`, with `may_be_undefined`. A caller on ARM that ignores the flag would take live code for dead.
- 1 << 8 gives `[0, 255]`, with both flags.
- `[1, 255]` has 0 again after a signed `x < 10`.
- 0 to 1 times 200 gives `[200, 0]`, and adding 10 is flagged as an unsigned overflow.

## 2027-01-07, at 9e14edf
**No bug was found.** This review looked where the one above didn't.

### What was tried
- **Whole programs, against a real processor.** A checker built on the package worked through 20,000 random C functions, with variables of 8 to 64 bits, casts, mixed readings, bit tests, and branches and loops nested three deep. Each was then compiled and run 500 times on x86-64, with that machine's own shifts. At the 249,904 statements that were reached, every value was in its range and had its known bits, and every overflow, zero divisor and oversized count had been flagged. Nothing that was called dead ran, and no variable changed more than three times at a loop's head.
- **Other builds.** 680,000 drawn calls of 1 to 64 bits, many near 32, 53 and 64, gave the same answers from a C library, a development build and JavaScript. The tests pass as JavaScript, and as Wasm apart from the nine that can't run there. Five calls at 64-bit extremes were right as build-time constants.
- **Every input** of `abs` on bytes, and of `assume_masked` at 5 bits (2 million, with its ties), against brute force.
- **A caller's side.** A caller can't change a range's width or build one from its fields. Ranges work as a Map's keys, with `Range(8, 5, 4)` the same key as the full range. A caller's own claims could be proved from the package's, and the package's claims are proved again after `stet add`, which leaves out its saved proofs.
- **`join_all` on orders that can slow a sort,** such as rising and then falling, sawtooth and alternating. It gave the known answer for 4 million constants or nested ranges, in at most 0.3 s. The benchmark's times are 6 to 93 ns.

### For the owner to decide
The three questions above are still open. These follow README.md's rules too, and lose no word.
1. **Shifting a negative number left sets no flag, though C leaves it undefined.** A signed 32-bit -1 << 1 gives -2, as a machine does. But README.md's examples check C, and a C checker that goes by the flags alone would miss this. Should README.md warn of it?
2. **A ring buffer's index loses its bounds.** Start a 32-bit i at 0, and work a loop as README.md says. With `i = (i + 1) & 15`, the head is 0 to 2147483647. With a signed `i = (i + 1) % 10`, it's the full range, so i may seem negative. Neither clears `a[i]`, and both flag `i + 1`. Joining the entry with the last round's result gets 0 to 15 back for the first, and -9 to 9 for the second. Should README.md give that step?
3. **Knowing more about a value can add a warning.** For any byte x, the unsigned `(x & 240) + 15` is cleared. If x is known to be 255 or 0, the and gives `[240, 0]`, and the sum is flagged. This comes from the decision that results are short, but README.md doesn't say that a narrower operand can give a worse answer. Should it?
