# Notes

## Rules that must always hold
1. No operation leaves out a word that the real operation could produce.
2. Overflow is called impossible when it is, and only then. So is a zero divisor, or a shift that's too far.
3. `add`, `subtract`, `negate`, `abs`, `truncate`, `extend`, `bit_not`, `meet`, `join` and `join_all` give the shortest range that there could be. A tie goes to the lower first word, so the order of a join's ranges never matters. Other results stay within the lengths that README.md gives.
4. Assuming a comparison never loses a pair of words for which it holds. It makes each side as short as it can be, and gives none if there's no such pair.
5. The bounds of a range, signed or unsigned, are the least and greatest values that it holds.
6. A caller's mistake, such as adding ranges of different widths or testing with a mask or a pattern that doesn't fit the width, panics, even if a range is empty.
7. Widening leaves out no word of either range. It gives the old range exactly when that covers the new one.
8. A range that's widened again and again, by any ranges at all, changes at most four times, or three if it didn't start empty, at every width.
9. When there are two pieces, at least one number lies between them. So the full range is one piece under either reading.
10. And, or and xor give the shortest range that covers, for each pair of the operands' parts between seams, the stretch from its least real result to its greatest, with a tie going to the lower first word. That's never longer than the plain interval from the least real result to the greatest, under either reading. No bitwise operation sets a flag.
11. Assuming a bit test loses no word that passes it, and gives none only when no word does. It gives the shortest range that has those words. A tie goes to the old range, and then to the lower first word.
12. The known bits of a range are exactly those that are the same in all of its words, and none is beyond the width.
13. A range and its negation have the same absolute value, and a range with no negative number is its own. Unless a range has the least signed number, its absolute value lies within 0 to the greatest signed number, and sets no flag.
14. README.md's test for C reports a signed left shift when C may leave it undefined, and only then.
15. README.md's way of working a loop ends, loses no value that a variable really takes, and misses no real overflow, whatever is offered. The head starts as the range on entry, joined with any offer. Once it has settled, it's tightened just once, to the join of the range on entry and what came back in the last round. The body's ranges and flags, and the range after the loop, come from that head.

## Other rules
- The full range always starts at 0.
- `has` is false for a word that's too large for the width.
