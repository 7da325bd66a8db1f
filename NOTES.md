# Notes

## Rules that must always hold
1. No integer in the program overflows its word while the inputs are inside their declared ranges.
2. An output is never further from the real formula's value than the reported bound says.
3. The controller never divides by zero. A division is refused if its divisor's range includes zero,
   in real numbers or after rounding.
4. No program is printed unless every output's bound is within the error that the team accepts.
5. The roundings that are named as the largest sources of error are those that add most to the bound.
6. A caller that keeps its inputs inside the printed table's ranges is covered by rules 1 to 3, and
   gets outputs that are inside the table's integers.
7. An output that feeds an input is always an integer that the input allows, at the input's scale. So
   rules 1 and 3 hold however many cycles run, if the first state and the other inputs are in range.
8. A lookup reads nothing outside its curve's points, and rules 1 to 3 hold inside it too. Its error is
   measured against the exact curve.
9. If a curve never falls, a larger integer for a lookup's argument never gives a smaller result. If it
   never rises, it never gives a larger one.
10. In every printed program, an input or an output that gives a scale has exactly that scale.
11. Giving the scale that the compiler would have chosen changes none of the integers or bounds.
12. A clamp is refused as crossed only if its limits really always cross.

## Other rules

### Reading a file
- A name is declared once, before it's used, and has only the letters a to z in either case, digits and
  `_`. `curve`, `scale` and `feeds` can be names. A curve can't be named `abs`, `min`, `max` or `clamp`.
- A line, and so a comment, ends at LF, CR LF or CR.
- A range's ends and an accepted error may be constant expressions.
- A number may have 200 decimal places, no value may pass 1e100, no step is finer than 2^-199, and
  expressions nest 200 deep.

### Real ranges
- Nothing is reordered: `2 * x * 3` is two products. `x^3` is `x^2 * x`, so [-1, 2] gives [-4, 8].
- A number such as 1/3 is rounded outward at the 200th place, and that decides these close cases:
  - State isn't refused for that rounding alone, so `s / 3 + 2 * x / 3` can feed `s`.
  - A clamp isn't refused for a crossing that the rounding hides.
  - Two ranges that meet at such a number overlap, so either operand of a min or a max can win.
  - A curve's X has to be above the one before it even after that rounding.
  - An end of a lookup's argument counts as on a point if the rounding can't tell them apart. The bound
    and the real range still cover that sliver, so a bound that would be a short decimal, or zero, may
    be printed just above it.

### The integer program
- The controller's words are signed, and their most negative number is never used, so 16 bits hold
  -32767 to 32767.
- A right shift keeps the sign and rounds to the nearest, with a tie going up. A division truncates
  toward zero.
- The compiler works out a constant expression, even a lookup of a constant, and rounds it afresh for
  each use. A `let` with `bits` is stored, so it isn't a constant.
- An operation or a number that's written twice is computed once.
- Unused values and curves are left out of the C, but a division is checked even if no output uses it.
- A scale's constant is named PREFIX_NAME_scale, even though two programs' constants can then clash.

### Scales and state
- An input that gives no scale gets the finest that its word allows. So does an output without `feeds`.
- A scale may have leading zeros. `+4`, `- 4`, `-0` and `2 + 2` are refused, as is a scale on a `let`.
- A given scale is too fine even if only rounding takes the value's integers past its bits. The refusal
  is at the value's name.
- State has its input's scale, whether that's given or chosen, and the input never takes the output's.
  An output that gives another is refused at its name.
- State is limited at that scale. If the accumulator has no room for that, it's limited at the finest
  scale that fits, and may stop just short of an end. If only one integer is left, it's a constant.

### Min, max and clamp
- A clamp is a max and then a min. Its limits round to the nearest, so an output can pass a limit such
  as 0.1 by up to its bound, with or without `feeds`.
- A min or a max takes its bound from its worse operand, and only that one's roundings are named. But an
  operand can't win, and doesn't count, if both its real range and its integers lie on the losing side
  of the other's, or only touch them. If that holds at the winner's own scale, and comparing would round
  the winner, the C just copies it. Otherwise they're still compared, even if the loser is finer.

### Lookups
- A lookup holds the points from the last one at or below its argument's real range to the first one at
  or above it. Only those set its scales, its slope and its bound, and an argument that rounds to beyond
  them gets the Y at that end.
- Points are held in words, rounded to the nearest with a tie going up. The distance between neighbours
  has to fit a word too, and its X times its Y the accumulator. A small word or accumulator makes the
  bound larger, and isn't a reason to refuse the lookup. The interpolation truncates.
- Lookups of one curve at the same scales share their arrays. A position in an array is a C `int`, or a
  `long` past 32,767 points, whatever the word is.

### Bounds and reports
- A bound doesn't count a sensor's own error. It counts a rounding wherever a wide value is narrowed,
  even if only zero bits are dropped.
- No value's bound is more than the widest gap between its real range and its integers. Where that
  cuts a bound down, the roundings before it share what's left, in the same proportions.
- A bound is rounded up to four digits, unless that alone would take it past the accepted error.
- An input's range is printed to twelve digits, rounded inward, or in full if that would leave it
  empty. Any other real range is printed to six digits, rounded outward.
- A report names five roundings for each output, even if the file is refused for its bound. One
  operation may have two of them. A divisor that includes zero only after rounding gets such a report.
- A rounding is reported where, and as, the expression of a `let` or an `output` first writes its
  operation or number, so ranges and accepted errors don't count. Positions are line:column.
- The rounding that makes a value always zero may be reported as "to zero", with no step. It gets the
  whole share of whatever rescales, multiplies or divides that zero, limits it as state, or looks it up
  in a curve through (0, 0). Of two such factors, the left one gets it.
- A curve's points are one cause, however many lookups read them. What the curve can move by is shared
  between the argument's error and the rounding of the Xs, in proportion to those two.
