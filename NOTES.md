# Notes

## Open questions about the spec
- **Which widths are "machine integers"?** Every width from 1 to 64 bits. There are no 128-bit words.
- **What does the real operation produce for a zero divisor?** No word, as on a machine that traps. The outcome says `may_be_undefined`. ARM and RISC-V do produce a word, which their callers have to join in. The alternative is to include it for everyone.
- **And for a shift by the width or more?** Some machines mask the count and others shift every bit out, so the range covers every count from 0 to the width. The outcome says `may_be_undefined`.
- **Does "narrows" mean fewer words, or a subset?** Fewer words. The two differ when the words that are left lie at both ends of the old range. After `x != 5`, assuming `x < 10` gives 0 to 9, which has 5 again. The only subset would be the old range, and a checker would learn nothing from the bounds test. The price is that a fact can be forgotten: after a signed `x != 0` and then `x < 10`, dividing by x is flagged again.
- **Should a result be short, or have tight bounds under its reading?** Short. The unsigned bytes 0 to 1 times 200 give `[200, 0]`, whose bounds are 0 to 255, so adding 10 is flagged though it can't overflow. The alternative, `[0, 200]`, would make a product's range depend on the reading.
- **Should there be a widening operator?** There's none, since the spec names none. A loop's counter takes one join for each of its values to settle, so callers have to give up and use the full range. The alternative is a join that jumps ahead to the next seam.

## Rules that must always hold
1. No operation leaves out a word that the real operation could produce.
2. Overflow is called impossible when it is, and only then. So is a zero divisor, or a shift that's too far.
3. Joining two ranges gives the shortest stretch that covers both. A tie goes to the one whose first word is lower, so the order of the two never matters.
4. Assuming a comparison never loses a pair of words for which it holds. It makes each side as short as it can be, and gives none if there's no such pair.
5. The bounds of a range, signed or unsigned, are the least and greatest values that it holds.
6. `add`, `subtract`, `negate`, `truncate`, `extend`, `meet` and `join_all` give the shortest range that there could be. Other results stay within the lengths that README.md gives.
7. A caller's mistake, such as adding ranges of different widths, panics, even if a range is empty.

## Other rules
- A range prints as its first and last words, unsigned, as in `[250, 5]`, or as `empty`. The full range always starts at 0.
- `has` is false for a word that's too large for the width.
- If narrowing a side would give a different range of the same length, `assume` keeps the old one.
