# fixpoint

Compiles control formulas in real numbers to a fixed-point integer program, with a bound on the
rounding error.
