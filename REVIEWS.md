# Reviews

The four bugs below have since been mended, and so has README.md's advice on filters. NOTES.md has the
owner's answers to the other questions.

## 2027-01-08, at 2900875

Three bugs were found. Each gives a misleading report, or refuses a file that should compile. None
prints a program that overflows, divides by zero or passes its bound.

### What was tried
- About 17,800 random files with given scales, curves, state and words of 2 to 64 bits. The 16,280
  that compiled were built by gcc with overflow checks, and each was run on 30 inputs, with ends and
  ties, against exact fractions. Every bound, table row, given scale and fed integer held, and nothing
  panicked.
- By hand: scales at and past what fits, scales so coarse that a value is zero, malformed scales,
  `scale`, `feeds` and `curve` as names, and given scales with divisors, clamps and state.
- A file cut at every byte, doubled, reached through a link, with CR LF and not in UTF-8, a folder, and
  the program's own output as its input.
- A curve of 40,000 points (0.5 s), 300 lookups in 4,096 points (4 s), nesting past the limit and the
  largest exponent. A chain of outputs that each read the one before takes 0.25 s for 2,000, but about
  a minute for 20,000. No controller has that many, so it isn't counted as a bug.

### Bugs, worst first

**1. A lookup that ends exactly on a point such as 100 / 3.6 is charged for the segment beyond it.**

    word 16
    curve power = (0, 0), (100 / 3.6, 2000), (100.1 / 3.6, 0)
    input wind in [0, 100 / 3.6]
    output y = power(wind) within 1

- Right answer: it compiles with a bound of 0.129, as it does without the third point. The argument
  ends on the second point, and NOTES.md says that a lookup uses the points up to "the first one at or
  above" its range, and that "only those set its scales, its slope and its bound".
- The program refuses it, with `y: error at most 66.47, MORE THAN the accepted 1`. With 90 and 90.1 in
  place of 100 and 100.1, where the quotient is an exact decimal, it compiles with 0.1016.
- Degrees to radians does it too. After `let deg = 3.14159 / 180`, the curve
  `(0, 1), (45 * deg, 0.5), (90 * deg, 0.4), (90.1 * deg, 0)` over `[0, 90 * deg]` gets 0.01407. After
  `let deg = 0.0174533` it gets 0.0001073. NOTES.md excuses such ends for a min or a max, but not here.

**2. When a value always rounds to zero, the report blames a later operation that loses nothing.**

    word 16
    input speed in [0.7, 1.6] scale -4
    output torque = 2330 * speed^2 within 1

- Right answer: the refusal names `rounding the input speed to a step of 2^4, at 2:7`, as it names the
  input at `scale -1`. All of the error is from that scale, whose sign is an easy slip. See rule 5 in
  NOTES.md, and the ticket's "names these roundings as it does today, with their steps".
- The program's only line is `100.0%  rounding 2330 * speed^2 to zero, at 3:22`. Neither the input nor
  its scale appears. NOTES.md allows "to zero" with no step, but not naming another operation.
- A printed program's comment does the same. With `input tilt in [-0.4, 0.4] scale 0` and
  `output y = 30 * tilt within 20`, it blames `30 * tilt`. With [-0.5, 0.5] the input is blamed.
- It needs no given scale. With `word 8`, `x` in [0, 1] and `let a = min(x, 1e6)`, the output `3 * a`
  is blamed wholly on `rounding 3 * a to zero`.

**3. A far limit that can't win makes the bound thousands of times larger.**

    word 16
    input x in [0, 1]
    output y = clamp(x, 0, 1e9) within 0.001

- Right answer: it compiles with a bound of 0.00003052, as `clamp(x, 0, 100)` does. README.md says that
  "an operand of a min, a max or a clamp that can't win adds nothing to a bound".
- The program refuses it, with an error of at most 0.2501, all from `rounding max(x, 0) to a step of 2^-1`.
- With `word 16 accumulator 16`, `min(x, 100)` is enough: it's refused with 0.001984.

### For the owner to decide
README.md or NOTES.md names each of these gaps, so they aren't bugs, but they could hurt a user.

- **State at a coarse scale can stand still, with no warning.** With `input total in [0, 90] scale 4`,
  `input change in [-1, 1]` and `output next = clamp(total + change, 0, 90) within 0.1 feeds total`, the
  bound is 0.06254. After 1,000 cycles with a change of 0.03, the printed C still gives 0, where the
  real total is 30. The bound is for one cycle, but given scales make this much easier to meet. Should
  the report warn of it?
- **A clamp's limit can be passed, with `feeds` too.** `clamp(s + x, 0, 87.9)`, feeding an `s` in
  [0, 87.9] at `scale 1`, has the integers [0, 176], and 176 stands for 88. The owner settled this for
  outputs without `feeds`, before a scale could be given. Should a hard stop round inward?
- **A sensor that fills its word can't be declared at its own size.** `input x in [-128, 127] scale 8`
  is refused at 16 bits, because -32768 is never used. It needs more `bits`, and so a wider C type.

## 2027-01-08, a second review, at ee73c5c

One new bug was found: a refusal that NOTES.md promises isn't made. No printed program overflowed,
divided by zero or passed its bound. The code hasn't changed, so the three bugs above are still open.

### What was tried
- 30,000 random files, half of them with numbers from 1e-195 to 1e100. None panicked or hung. The 21,086
  that compiled each ran on 8 inputs on the model with a 16-bit `int`, against exact fractions. Every
  bound held, and every report's shares added up.
- The same files print the same text at 61cab10, before given scales, and those without curves do at
  f59be75. Giving scales that the compiler had chosen changed nothing.
- Swapping operands and widening words in the ordinary half. Neither got a file refused.
- 600 curves that never fall or never rise, each with four lookups, at every input integer, under gcc's
  address and overflow checks. One had 40,000 points. Direction, bounds and integers all held.
- Filters over 100,000 cycles, a rate limiter, 45 odd spellings of expressions, odd options and names,
  closed input and output, and two programs in one C file.
- A sum of 20,000 inputs, 2,000 curves, and 100 states that each read 1,000 points. Each took under 1 s.

### Bug

**1. A clamp whose limits always cross isn't refused if they share a variable.**

    word 16
    input blade in [0, 90]
    input demand in [0, 90]
    let moved = clamp(demand, blade + 0.08, blade - 0.08)
    output next = clamp(moved, 0, 90) within 0.01 feeds blade

- Right answer: it's refused at 4:13. This is a rate limiter with its limits swapped, so the low one is
  0.16 above the high one for every input. NOTES.md says that if a clamp's limits always cross, "the
  clamp is refused". The same slip written as `blade + clamp(demand - blade, 0.08, -0.08)` is refused,
  with `this clamp's low limit is always above its high one`.
- The program prints C, with a bound of 0.003909 and no warning. That C ignores `demand`: from a blade
  at 45 and a demand of 90, it has driven the blade to 0 after 1,000 cycles.
- NOTES.md takes each range by itself, but doesn't say that this limits the refusal. If the owner means
  it to, the promise should say so.

### More on the first review's bug 1
The curve's points can all be exact decimals. With `curve p = (0, 0), (25, 2000), (25.1, 0)`, `x` in
[0, 90] and `let kmh = 1 / 3.6`, `p(x * kmh)` gets a bound of 40.7, and `p(x / 3.6)` gets 0.1976.

### For the owner to decide
The first two use `word 16`.

- **The way that README.md says to write a filter throws away its state's extra bits.** With `s` and `x`
  in [0, 90] and `bits 32` on `s`, take `output next = 0.999 * s + 0.001 * x within 0.01 feeds s`. Its
  bound is 0.002592. From 0, after 100,000 cycles, it gives 42.75 for an `x` of 45, and 0.0015 for 1.5.
  `clamp(s + 0.001 * (x - s), 0, 90)` gives 44.998 and 1.498, with a bound 500 times smaller. The bound
  is for one cycle, so it holds, but no coarse scale was given here. Should README.md advise the second form?
- **The operation that adds most can go unnamed, since its roundings are ranked apart.** With `a` in
  [0, 30001] at `bits 32`, and `b` to `f` in [0, 1], take
  `output y = 9 * (a / 30001) + 10 * b + 10 * c + 10 * d + 10 * e + 10 * f within 0.001 bits 32`. The report
  names five inputs at 15.7% each. Truncating and rounding `a / 30001` make 21.3%, but show only as
  `3 other roundings`. Does rule 5 mean operations, as it says, or single roundings?
- **Two programs with different names can define the same constant.** `--name pitch` with an input
  `rate_limit`, and `--name pitch_rate` with an input `limit`, both define `pitch_rate_limit_scale`. A
  caller that includes both for their scales gets an error from gcc, so nothing goes wrong silently.
