# Notes

## Open questions about the spec
- **What do the sensors deliver?** The spec gives an input only a range. We choose its scale, take
  it that the caller rounds the true value to the nearest step, and count that half step in the
  bound. A sensor's own error isn't counted.
- **What can the controller do?** We take it to have signed words, a wider accumulator for sums and
  products, a right shift that keeps the sign, and a division that truncates. The program is printed
  as C.
- **Is the accepted error absolute or relative?** We take it as absolute, in the output's own unit,
  and for one evaluation. An integrator's state is an input and an output, so error that builds up
  over many control cycles isn't covered.
- **What if the bound is above the accepted error?** We print the report but no program, so that a
  build can't pick up code that the team wouldn't accept.

## Rules that must always hold
1. No integer in the program overflows its word while the inputs are inside their declared ranges.
2. An output is never further from the real formula's value than the reported bound says.
3. The controller never divides by zero. A division is refused if its divisor's range includes zero,
   in real numbers or after rounding.
4. No program is printed unless every output's bound is within the error that the team accepts.
5. The operations that are named as the largest sources of error are those that add most to the bound.
