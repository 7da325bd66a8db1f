# fixpoint

fixpoint is for people who design control formulas in real numbers, and have to run them on a
controller that has only integers. You declare the inputs' ranges, the word sizes and the error that
you accept. It chooses where each value's binary point sits, inserts the shifts and the rounding, and
prints a C function. It also gives each output's error bound, and names the roundings that add most.

## Running it

Run `stet build`, which writes the program to tmp/main. Then give it some formulas:

```sh
tmp/main --name gain <<'END'
word 8
input x in [0, 3]
output y = 0.3 * x within 0.02
END
```

That prints the C below. To read a file instead, run `tmp/main examples/pitch.ctl > pitch.c`. Without
`--name`, the function is called `control_step`.

```c
// Generated by fixpoint. At scale s, the integer n stands for n / 2^s. The bounds below hold if
// each input is inside its range, and is rounded to the nearest integer at its scale.
//
//         name  range     bits  scale  integers
// input   x     [0, 3]       8      5  [0, 96]
// output  y     [0, 0.9]     8      7  [0, 116]
//
// y: error at most 0.01095, within the accepted 0.02
//    42.9%  rounding the input x to a step of 2^-5, at 2:7
//    35.7%  rounding 0.3 * x to a step of 2^-7, at 3:16
//    21.4%  rounding the constant 0.3 to a step of 2^-8, at 3:12

#include <stdint.h>

// (n >> k) + ((n >> (k - 1)) & 1) is n / 2^k, rounded to the nearest. It needs no spare bit.
_Static_assert((-3 >> 1) == -2, "a right shift has to keep the sign");

enum {
  gain_x_scale = 5,
  gain_y_scale = 7,
};

void gain_step(
  int8_t in_x,
  int8_t *out_y
) {
  const int8_t t1 = 77;                           // 8 bits, scale 8: 0.3
  const int16_t t2 = (int16_t)t1 * in_x;          // 16 bits, scale 13: 0.3 * x
  const int8_t t3 = (t2 >> 6) + ((t2 >> 5) & 1);  // 8 bits, scale 7: 0.3 * x
  const int8_t v_y = t3;                          // 8 bits, scale 7: y
  *out_y = v_y;
}
```

Here `x` has scale 5, so the caller passes 1.5 as 48. It gets back 58, which at scale 7 stands for
about 0.453. The scales that the compiler chooses change when the formulas do, so use the constants
that the file defines, such as `gain_x_scale`.

The caller has to round each input to the nearest integer at its scale, and keep it inside its range.
The C code doesn't check that. It's safe to limit an input by either the table's range or its integers.
An output's range is that of the real formula, which the controller may pass by as much as the bound.
It never leaves the output's integers.

**The bound is for one cycle.** It doesn't cover error that builds up in an integrator or a filter, so
read [State](#state) before you write one.

The formulas are refused if a bound is above the accepted error, or if a divisor may be zero. After
any refusal the exit code is 1, and only standard error is written. The code is 2 for a wrong option,
or if reading or writing fails.

## The formulas

| Write | To declare |
|-|-|
| `word 16` | The size of stored values, factors and divisors, from 2 to 64 bits. This comes first. |
| `accumulator 32` | The size of sums, products and dividends. This may come next, and is otherwise two words, up to 64 bits. |
| `input speed in [0.7, 1.6]` | An input and its range. |
| `let excess = speed - 1.267` | A named value or a constant. |
| `curve gain = (0, 1), (5, 0.56), (10, 0.39)` | A curve to look values up in, as in `gain(blade)`. |
| `output torque = 2330 * speed^2 within 1` | An output, and the absolute error that you accept. |
| `output next = 0.9 * s within 0.01 feeds s` | An output that's passed back in as the input `s`. |

End an `input`, a `let` or an `output` with `bits 32` to give it a size of its own, up to the
accumulator's. Expressions have `+ - * /`, `^` with a positive whole number, `abs(x)`, `min(x, y)`,
`max(x, y)` and `clamp(x, low, high)`. `#` starts a comment, and line breaks are free.

Each operand's range is taken by itself, so a range or a bound can be wider than what really occurs.
With `x` in [0, 1], `1 / (1 + x - x^2)` is refused. Rewrite such a divisor as `1 + x * (1 - x)`, or
state its limit with `max`. A square is known not to be negative.

An operand of a min, a max or a clamp that can't win, either in real numbers or after rounding, costs
the other no precision, however far away it is. So `clamp(x, 0, 1e9)` is as good as `clamp(x, 0, 100)`.
But one with a finer scale may widen the result, and narrowing that counts a rounding. With `x` in
[0, 1], `max(x, -0.001)` has twice the bound of `x`.

Check the order of a clamp's limits yourself, since [only some crossings are detected](#crossed-clamps).

## Curves

Declare a gain schedule, a power curve or a sine by its points, as examples/schedule.ctl does:

    word 16
    curve cp = (2, 0.02), (5, 0.35), (8, 0.485), (13, 0.22)
    input ratio in [2, 13]
    output power = cp(ratio) within 0.0001
    output inverse = 1 / cp(ratio) within 0.5

A curve has two or more points (X, Y). Both are constant expressions, and the Xs rise strictly. It's
straight between its points, and flat beyond the first and the last. Errors are measured against
that, so they don't count how well the points follow a true sine.

A lookup may stand in any expression below its curve. Its range runs from the least to the greatest
value that the curve takes over its argument's range. Its bound counts the argument's error times the
steepest slope that it reaches, `rounding the points of cp` and `interpolating cp(ratio)`.

The C holds the points as constant arrays, and a lookup is one binary search, one multiplication and
one division. The points that a lookup needs share one scale for X and one for Y, so a very distant
one costs precision. An argument that ends on a point, even one such as `100 / 3.6`, doesn't need the
point beyond it. Points that round together make a jump, which the bound counts.

## Given scales

The hardware may fix a scale for you. If an encoder gives sixteenths of a degree and a drive takes
thirty-seconds, give those scales, and they stay however the formulas change:

    word 16
    input blade in [0, 90] scale 4
    output y = 0.3 * blade within 0.05 scale 5

An `input` or an `output` may give `scale N`, after any `bits` and before any `feeds`. N is a whole
number from -64 to 64, in digits. The value is passed at that scale, in the same bits as without it. The
compiler chooses every other scale.

The bound counts an input's half step, and the rounding of an output to the nearest step. An output
whose scale is finer than it needs is shifted left. Later formulas read an output as it's returned, so
take them from a `let` if they need more precision.

If a scale is too coarse for the accepted error, the file is refused with the usual report. If it's too
fine for the value's bits, the refusal says the finest that fits. Use that one, or give more `bits`.

## State

An integrator or a filter returns a value that's an input in the next cycle. Declare that with
`feeds`, which comes last, after any `bits` or `scale`:

    word 16
    input total in [0, 90] bits 32
    input change in [-1, 1]
    output next = clamp(total + change, 0, 90) within 0.01 feeds total

`next` then has the bits and the scale of `total`, and only integers that `total` allows, so copy it
back unchanged. If rounding could take it outside, the program limits it. The bound counts any error
that this adds, and later formulas read the limited value. The bound is still for one cycle, so it
doesn't cover error that builds up in the state.

The file is refused if the output's real range isn't inside the input's, so clamp it. The input has to
be declared above, and only one output may feed it. To fix the state's scale, give it on the input. An
output that gives another scale than its input has is refused.

Without `feeds`, even a clamped output may have another scale than the input, or integers that the
input doesn't allow. The guarantees don't cover passing those back in.

### Filters

Write a filter as its state plus a small change, inside a clamp:

    word 16
    input s in [0, 90] bits 32
    input x in [0, 90]
    output next = clamp(s + 0.001 * (x - s), 0, 90) within 0.01 feeds s

From 0, this reaches 44.998 for a steady 45, and 1.498 for 1.5. Don't multiply the state itself by a
weight near 1. A factor is rounded to a word, so that throws away its extra bits in every cycle.

Slow state needs extra bits and a fine scale, since it stops once a cycle's change is under half a step.
With 16 bits for `s`, this filter stops at 43.05 for a steady 45. A coarse given scale does the same,
whatever the bits. Neither the bound nor a warning shows that.

## Crossed clamps

A clamp is refused if its low limit is found to be always above its high one, as in
`clamp(demand, blade + 0.08, blade - 0.08)`. The compiler takes low minus high, and multiplies out sums,
differences, negations and constant factors or divisors, through named values too. It collects like
terms, counts each by its own range, and refuses the clamp if the result is always above zero.

Other crossings aren't detected, and where limits cross, the high one wins. These are accepted:

- Limits that cross for only some inputs, or that may just meet.
- Limits whose crossing is hidden inside a product of variables, a division by a variable, a power, an
  `abs`, a `min`, a `max`, a clamp or a lookup. Each of those is one term, and is only like the same
  operation on the same operands. So `a * b` is like `2 * (a * b)`, but not `b * a` or `2 * a * b`, and
  `min(blade + 1, 90)` isn't like `blade`. A `let` with `bits` isn't a constant factor.
- Limits that only cross because different terms move together, such as `x` and `x^2 - 0.1` for `x` in
  [0, 1].

## What's proved

These are proved of the integer program, before it's written as C. They hold at chosen and at given
scales, if the caller keeps each input in its range and rounds it to the nearest step. A tie may go
either way, but an encoder that truncates isn't covered by the bound.

- **No integer overflows its word.** The range worked out for each integer is proved to hold it. That
  the range fits the word is checked on every compile.
- **The reported bound never understates one cycle's error,** measured against the exact formula. That
  each instruction computes its part of the formula is checked on every compile.
- **No divisor is ever zero,** in the real formula or after rounding. A division whose divisor's
  range includes zero is refused.
- **State is safe to pass back in.** An output that feeds an input is always an integer that the input
  allows, which is checked on every compile. So the three rules above hold again in the next cycle.
  Each cycle's error is measured from the state that was passed in, so nothing is proved about error
  that builds up. An integrator may never move if each change is under half a step.
- **A lookup reads nothing outside its points,** and the first three rules hold inside it too. That
  each segment's width, its rise and their product fit is checked on every compile.
- **Rounding a curve's points keeps its direction.** If a curve never falls, then looking up a larger
  integer in its rounded points never gives a smaller result, and likewise if it never rises. That each
  lookup uses those points, and that rescaling its argument keeps the order, is only tested.
- **No C is generated unless every output's bound is within the accepted error.**
- **No C is generated unless each input and output that gives a scale has exactly that scale.** This
  is checked on every compile.

The proofs take the real inputs and the curves' points to be fractions, of any size and precision.
src/evaluation.stet states the first four rules in ordinary fractions and integers.

## What's only tested

The proofs start from the formulas as they were parsed, and stop before any text is written. So reading
the formulas, writing the C, and printing the table and the bounds are only tested. It's proved that
shortening a range or a bound rounds it in the safe direction, but not that its digits are written
correctly. The tests run the printed C against exact fractions, on a model of a controller whose `int`
has 16 bits, and again through the local C compiler if there is one. No real 16-bit compiler is tried.

The proofs say that a program is safe, but not that it's a good one. It's only tested that the words
are the ones that you declared, that the scales are well chosen, and that most bounds are close to
errors that really occur. It's also only tested that giving the scale that the compiler would have chosen
changes nothing. The same goes for what this page says about an operand that can't win, about where a
filter settles, and about a lookup's tight range, its points, its slope and its speed.

It's only tested that a refusal is deserved, whether it's of a divisor that rounds to zero, a crossed
clamp, state that leaves its range or a scale that's too fine.

Which roundings a report names, their order and their percentages are only tested too. The percentages
are shares of the bound, and not of the error in any one cycle.

## Working on it

Run `stet prove --thorough`, and then `stet test --thorough --scripts`. NOTES.md has the rules that a
change has to keep.

Start reading at `translate` in src/main.stet. The parser builds a `Formula`, src/scaling.stet proposes
instructions for it, and src/program.stet checks each one and works out its bound. Then src/report.stet
and src/c_code.stet write the text.

Each module's own tests are beside it. Those in src/end_to_end check what's printed, and those in
src/against_model compare the compiler with the model in src/model. The scripts in test/ run the built
program. The models, the spec functions and src/evaluation.stet repeat some of the compiler's work in
order to check it, so keep them separate from it.
