// Holds lookups in random curves to the model.
import big { Integer }
import random
import ../compiled
import ../lookup { Table }
import ../model/cases { random_case }
import ../model/controller { run }
import ../model/exact_curves { Trend, random_curve }
import ../model/expressions { Number, off_step_range, pick }
import ../model/fractions { Fraction, held, in_reals, power, whole }
import ../model/verdicts { check }
import ../parser
import ../range { Range }

test "most lookups compile, and most of their bounds are close to an error that really occurs" {
  var rng = random.new(1), accepted = 0, parts = List<F64>()
  for _ in 0..200 {
    :accepted(worst) = check(random_case(edit rng, :lookups)) else continue
    accepted += 1
    parts.extend(worst)
  }

  expect accepted >= 150
  expect 2 * parts.count(part => part >= 0.25) > parts.size
}

// The range has all the values, and passes them only by the compiler's own rounding.
fn check_is_tight(range: Range, values: [Fraction]) {
  (low, high) = (in_reals(range.low), in_reals(range.high))
  expect values.all(y => low.is_at_most(y) and y.is_at_most(high))
  expect [low, high].all(end => values.any(y => y.subtract(end).abs().is_at_most(power(10, -100))))
}

// Random samples would miss a jump. Here the argument has few enough integers to try them all, each
// at its worst real values.
test "a lookup is never refused, keeps its curve's direction, and is within its bound everywhere" (
  seed: u64,
  trend: Trend,
) {
  var rng = random.new(seed)
  word = pick(edit rng, [2, 3, 5, 7, 16, 64])
  accumulator = min(pick(edit rng, [word, word + 1, 2 * word]), 64)
  (low, high) = off_step_range(edit rng)
  curve = random_curve(edit rng, "c", low, trend)
  result = compiled.compile(parser.parse("""
    word {word} accumulator {accumulator} {curve.text}
    input x in [{low.text()}, {high.text()}] bits {min(accumulator, 6)}
    output y = c(x) within 1
    """))
  (values, outcome) = (result.program.values, result.outcomes[0])
  (input, output) = (values[0], values[outcome.value])
  check_is_tight(
    result.program.formula.nodes[output.node].range,
    curve.corners(low.exact(), high.exact()).map(x => curve.at(x)),
  )

  (some(first), some(last)) =
    (input.range.low.to_int(), input.range.high.to_int()) else panic("these have 6 bits")
  var results = List<i128>()
  for n in first..=last {
    integer = run(values, [held(whole(n), input.scale)], :half_up)[outcome.value]
    results.push(integer)
    for x in curve.corners(
      held(whole(2 * n - 1), input.scale + 1),
      held(whole(2 * n + 1), input.scale + 1),
    ) {
      if not low.exact().is_at_most(x) or not x.is_at_most(high.exact()) { continue }
      error = held(Integer.from_i128(integer), output.scale).subtract(curve.at(x)).abs()
      expect error.is_at_most(in_reals(outcome.bound))
    }
  }

  if trend == :never_falls { expect results.is_sorted() }
  if trend == :never_rises { expect results.reversed().is_sorted() }
}

// The points that the controller holds for an argument from `low` to `high`, and the bound. The
// argument is an input from `low` / `factor` to `high` / `factor`, times that factor.
fn lookup_over(
  points: [(Fraction, Fraction)],
  low: Str,
  high: Str,
  factor: Str,
) -> (Table, Fraction) {
  program = compiled.compile(parser.parse("""
    word 16 curve c = {points.map(((x, y)) => "({x.text()}, {y.text()})").join(", ")}
    input x in [({low}) / {factor}, ({high}) / {factor}]
    output y = c({if factor == "1" { "x" } else { "x * {factor}" }}) within 1
    """)).program
  for value in program.values {
    if value.instruction is :lookup(rounded, _) { return (rounded, in_reals(value.bound)) }
  }

  panic("there's a lookup")
}

test "a lookup holds just the points that its argument needs, in exact fractions" (seed: u64) {
  var rng = random.new(seed)
  start = off_step_range(edit rng).0
  points = random_curve(edit rng, "c", Number { ..start, exponent: -2 }, :wanders).points
  first = rng.below(points.size - 1)
  last = first + 1 + rng.below(points.size - 1 - first)
  (low, high) = (points[first].0.text(), points[last].0.text())
  factor = pick(edit rng, ["1", "3", "(1 / 3.6)", "(3.14159 / 180)"])

  (whole_curve, bound) = lookup_over(points, low, high, factor)
  (needed, needed_bound) = lookup_over(points[first..last + 1], low, high, factor)
  expect (whole_curve.entries, whole_curve.scales) == (needed.entries, needed.scales)
  expect bound.subtract(needed_bound).abs().is_at_most(power(10, -100))

  expect lookup_over(points, "{low} - 1e-190", high, factor).0.entries.size
    == needed.entries.size + min(first, 1)
  expect lookup_over(points, low, "{high} + 1e-190", factor).0.entries.size
    == needed.entries.size + min(points.size - 1 - last, 1)
}
