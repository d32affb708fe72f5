# Notes

## Rules that must always hold
1. No operation leaves out a word that the real operation could produce.
2. Overflow is called impossible when it is, and only then. So is a zero divisor, or a shift that's too far.
3. Joining two ranges gives the shortest stretch that covers both. A tie goes to the one whose first word is lower, so the order of the two never matters.
4. Assuming a comparison never loses a pair of words for which it holds. It makes each side as short as it can be, and gives none if there's no such pair.
5. The bounds of a range, signed or unsigned, are the least and greatest values that it holds.
6. `add`, `subtract`, `negate`, `abs`, `truncate`, `extend`, `bit_not`, `meet` and `join_all` give the shortest range that there could be. Other results stay within the lengths that README.md gives.
7. A caller's mistake, such as adding ranges of different widths or testing with a mask or a pattern that doesn't fit the width, panics, even if a range is empty.
8. Widening leaves out no word of either range. It gives the old range exactly when that covers the new one.
9. A range that's widened again and again, by any ranges at all, changes at most four times, or three if it didn't start empty, at every width.
10. When there are two pieces, at least one number lies between them. So the full range is one piece under either reading.
11. And, or and xor give the shortest range that covers, for each pair of the operands' parts between seams, the stretch from its least real result to its greatest. A tie goes to the lower first word. No bitwise operation sets a flag.
12. A bitwise result is never longer than the plain interval from its least real result to its greatest, under either reading.
13. Assuming a bit test loses no word that passes it, and gives none only when no word does. It gives the shortest range that has those words. A tie goes to the old range, and then to the lower first word.
14. The known bits of a range are exactly those that are the same in all of its words, and none is beyond the width.
15. The absolute value of a range with no negative number is that range.
16. A range and its negation have the same absolute value.
17. Unless a range has the least signed number, its absolute value lies within 0 to the greatest signed number, and sets no flag.
18. README.md's test for C reports a signed left shift when C may leave it undefined, and only then.
19. In README.md's way of working a loop, the settled head is tightened just once, to the join of the range on entry and what came back in the last round. The body's ranges and flags, and the range after the loop, come from that head.
20. If a checker offers a range for a loop's head, the head starts as the join of the offer and the range on entry.
21. Working a loop this way ends, loses no value that a variable really takes, and misses no real overflow, whatever is offered.

## Other rules
- A range prints as its first and last words, unsigned, as in `[250, 5]`, or as `empty`. The full range always starts at 0.
- `has` is false for a word that's too large for the width.
- If narrowing a side would give a different range of the same length, `assume` keeps the old one.

The owner has decided these:
- **Widths run from 1 to 64.** There are no 128-bit words.
- **A zero divisor gives no word,** as on a machine that traps. ARM and RISC-V do produce one, which their callers have to join in.
- **A count that's too large covers every shift from 0 to the width,** since some machines mask the count and others shift every bit out.
- **"Narrows" means fewer words, and not a subset.** After `x != 5`, assuming `x < 10` gives 0 to 9, which has 5 again. So a fact can be forgotten: after a signed `x != 0` and then `x < 10`, dividing by x is flagged again.
- **A result is short, even where that loosens its bounds.** The unsigned bytes 0 to 1 times 200 give `[200, 0]`, whose bounds are 0 to 255, so adding 10 is flagged though it can't overflow.
- **Knowing more can add a warning,** since a narrower operand can give a result that isn't inside the wider one's. The unsigned `(x & 240) + 15` is cleared for any byte x, and flagged if x is 255 or 0.
- **The absolute value of the least signed number is that number,** with overflow flagged, as on a machine. So the full range of bytes gives `[0, 128]`.
- **A range is one stretch.** So -5 to 5 still has 0 after `x != 0`, and dividing by x is flagged.
- **The flags describe the machine.** The signed `-1 << 1` gives -2 with no flag, though C leaves it undefined.
- **The package doesn't guess offers.** Without a good one, a loop that steps by `(i + 1) % 10` or ends by `!=` still draws false alarms.
