# Notes

## Rules that must always hold
1. No integer in the program overflows its word while the inputs are inside their declared ranges.
2. An output is never further from the real formula's value than the reported bound says.
3. The controller never divides by zero. A division is refused if its divisor's range includes zero,
   in real numbers or after rounding.
4. No program is printed unless every output's bound is within the error that the team accepts.
5. The roundings that are named as the largest sources of error are those that add most to the bound.
6. A caller that keeps its inputs inside the printed table's ranges is covered by rules 1 to 3, and
   gets outputs that are inside the table's integers.
7. An output that feeds an input is always an integer that the input allows, at the input's scale. So
   rules 1 and 3 hold however many cycles run, if the first state and the other inputs are in range.
8. A lookup reads nothing outside its curve's points, and rules 1 to 3 hold inside it too. Its error is
   measured against the exact curve.
9. If a curve never falls, a larger integer for a lookup's argument never gives a smaller result. If it
   never rises, it never gives a larger one.
10. In every printed program, an input or an output that gives a scale has exactly that scale.
11. Giving the scale that the compiler would have chosen changes none of the integers or bounds.
12. A clamp is refused as crossed only if its limits really always cross.

## Other rules
The owner has settled these:
- Without `feeds`, a clamp's limits round to the nearest. So an output can pass a limit such as 0.1, by
  no more than its bound.
- Each operation's range is taken by itself, odd powers included: `x^3` is `x^2 * x`, so [-1, 2] gives
  [-4, 8]. Narrowing a wide value counts a rounding, even if only zero bits are dropped.
- The controller has signed words, a wider accumulator for sums and products, a right shift that keeps
  the sign, and a division that truncates. The program is printed as C.
- The accepted error is absolute, and for one cycle. Above it, the report is printed but no program.
- The caller rounds each input's true value to the nearest step, and the bound counts that half step.
  A sensor's own error isn't counted.
- There are no roots, trigonometry or conditions, and a curve has one argument.
- A lookup's real range is just what the curve takes over its argument's range. The argument's error is
  multiplied by no more than the steepest slope that it can reach.
- Points that round together are accepted, and the bound counts the jump. A small word or accumulator
  makes a lookup's bound larger, and isn't a reason to refuse it.
- A lookup of a constant is a constant. An unused curve adds nothing to the printed text.
- `curve` can be a name. A curve can't be named `abs`, `min`, `max` or `clamp`.
- `scale` can be a name. A `let` can't give a scale.
- An input that gives no scale doesn't take its state's. If the two differ, the file is refused.
- The report ranks single roundings, so one operation may have two lines.
- State may pass a clamp's limit within its bound, and gets no warning about standing still.
- A word's most negative number is never used, so 16 bits hold -32767 to 32767.
- A scale's constant is named PREFIX_NAME_scale, even though two programs' constants can then clash.

These are our own choices:
- A right shift rounds to the nearest, with a tie going up. A division truncates toward zero.
- Constant expressions are worked out by the compiler, and rounded afresh for each use. A `let` with
  `bits` is stored, so it isn't a constant. Nothing is reordered: `2 * x * 3` is two products.
- A range's ends and an accepted error may be constant expressions. A name is declared once, before
  it's used, and has only the letters a to z in either case, digits and `_`.
- A line, and so a comment, ends at LF, CR LF or CR.
- An input that gives no scale gets the finest that its word allows. So does an output without `feeds`.
- A given scale at which a value's integers don't fit its bits is refused, to keep rule 1, even if only
  rounding takes them that far. The refusal is at the value's name, and says the finest scale that fits.
- State that gives another scale than its input has is refused at its name, to keep rule 7.
- A scale may have leading zeros. `+4`, `- 4`, `-0` and `2 + 2` are refused.
- The rounding that makes a value always zero may be reported as "to zero", with no step. It gets the
  whole share of whatever rescales, multiplies or divides that zero, limits it as state, or looks it up
  in a curve through (0, 0). Of two such factors, the left one gets it.
- State isn't refused for what the compiler itself rounds at the 200th place, so `s / 3 + 2 * x / 3`
  can feed `s`. The table still rounds its range outward.
- State that rounding may take outside its input is limited at the input's scale. If the accumulator
  has no room for that, it's limited at the finest scale that fits, and may stop just short of an end.
  If that leaves only one integer, the output is a constant.
- Two terms of a clamp's limits are alike only if they're one operation on the same operands, in the
  same order. A crossing so small that rounding at the 200th place hides it isn't refused.
- A division is checked even if no output uses it, but unused values are left out of the C.
- If a divisor includes zero only after rounding, the refusal ranks the roundings in the divisor's
  bound, as the report does for an output.
- An operation or a number that's written twice is computed once. It's reported where, and as, the
  expression of a `let` or an `output` first writes it, so ranges and accepted errors don't count.
  Positions are line:column.
- A bound is rounded up to four digits, unless that alone would take it past the accepted error.
  Five roundings are named for each output.
- No value's bound is more than the widest gap between its real range and its integers. Where that
  cuts a bound down, the roundings before it share what's left, in the same proportions.
- A min or a max takes its bound from its worse operand, so only that one's roundings are named. But an
  operand doesn't count if both its real range and its compared integers lie on the losing side of the
  other's, or only touch them. A clamp is a max and then a min. An end such as 1/3 is rounded outward,
  so two ranges that meet there overlap.
- If comparing with an operand that can't win would round the other, the C copies that other and
  compares nothing. Here "can't win" goes by the real ranges, and the integers at the winner's own scale.
  One that can't win but is finer than the other is still compared, and narrowing the result counts a
  rounding. So with `x` in [0, 1], `max(x, -0.001)` has twice the bound of `x`.
- An input's range is printed to twelve digits, rounded inward, or in full if that would leave it
  empty. Any other real range is printed to six digits, rounded outward.
- A lookup uses the points from the last one at or below its argument's real range to the first one at
  or above it. Only those set its scales, its slope and its bound, so a far point at either end of them
  costs precision. An argument that rounds to beyond them gets the Y at that end.
- An end of a lookup's argument counts as on a point if rounding at the 200th place can't tell them
  apart. The bound and the real range still cover what the curve could do in that sliver, so a bound
  that would be a short decimal, or zero, may be printed just above it.
- Points are held in words, rounded to the nearest with a tie going up. The distance between neighbours
  has to fit a word too, and its X times its Y the accumulator. The interpolation truncates.
- Lookups of one curve at the same scales share their arrays. A position in an array is an address and
  not a value, so it's a C `int`, or a `long` past 32,767 points, whatever the word is.
- A curve's points are one cause in a report, however many lookups read them. What the curve can move by
  is shared between the argument's error and the rounding of the Xs, in proportion to those two.
- An X has to be above the one before it even when both are rounded outward at the 200th place.
- To keep memory and stack in check, a number may have 200 decimal places, no value may pass 1e100,
  no step is finer than 2^-199, and expressions nest 200 deep.
