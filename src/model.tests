// Compiles random formulas, and runs each program on a plain model of the controller. The answers
// are compared with exact fractions, worked out from the formulas and not from the compiler's
// graph.
import big { Integer }
import random { Rng }
import ./compiled
import ./lookup { Table }
import ./model/cases { Case, Shape, random_case }
import ./model/controller { check_cycles, check_words, run }
import ./model/exact_curves { Trend, random_curve }
import ./model/expressions {
  Expression, Form, Number, combined, constant, pick, random_expression, random_input,
  random_literal, random_range, sample_count, off_step_range,
}
import ./model/fractions { Fraction, held, in_reals, power, whole }
import ./model/shares { check_ranking }
import ./model/verdicts { Verdict, check }
import ./parser
import ./range { Range }
import ./real
import ./scaling

test "no integer overflows, no error passes its bound, and each refusal is true" (seed: u64) {
  var rng = random.new(seed)
  for shape in Shape.all { _ = check(random_case(edit rng, shape)) }
}

// A compiler that refused everything, or gave huge bounds, would pass the test above.
test "most formulas compile, and most bounds are close to an error that really occurs" {
  var rng = random.new(1), accepted = 0, parts = List<F64>()
  for _ in 0..300 {
    :accepted(worst) = check(random_case(edit rng, :anything)) else continue
    accepted += 1
    parts.extend(worst)
  }

  expect accepted >= 150
  expect 2 * parts.count(part => part >= 0.25) > parts.size
}

test "risky divisors fall on both sides of being refused" {
  var rng = random.new(1), verdicts = List<Verdict>()
  for _ in 0..200 { verdicts.push(check(random_case(edit rng, :risky_quotient))) }

  expect verdicts.count(verdict => verdict is :accepted(_)) >= 50
  expect verdicts.count(verdict => verdict is :divisor_rounds_to_zero) >= 50
}

test "most random state compiles, and some of it has to be limited" {
  var rng = random.new(1), accepted = 0, limited = 0
  for _ in 0..200 {
    case = random_case(edit rng, :state)
    if check(case) is not :accepted(_) { continue }
    accepted += 1
    values = scaling.choose(parser.parse(case.text)).program.values
    limited += values.count(value => value.instruction is :limit(_, _))
  }

  expect accepted >= 100 and limited >= 20
}

test "most lookups compile, and most of their bounds are close to an error that really occurs" {
  var rng = random.new(1), accepted = 0, parts = List<F64>()
  for _ in 0..200 {
    :accepted(worst) = check(random_case(edit rng, :lookups)) else continue
    accepted += 1
    parts.extend(worst)
  }

  expect accepted >= 150
  expect 2 * parts.count(part => part >= 0.25) > parts.size
}

// The scale of each input and output, by its name. This is none if the formulas are refused.
fn scales_of(text: Str) -> Map<Text, Int>? {
  declared = parser.parse(text) catch _ { return none }
  result = compiled.compile(declared) catch _ { return none }
  passed = result.program.values.filter(value => value.instruction is :input(_))
    + result.outcomes.map(outcome => result.program.values[outcome.value])
  Map.of(passed, value => (declared.origins[value.node].text, value.scale))
}

// A random case has one declaration on each line.
fn with_scales(case: Case, scales: Map<Text, Int>) -> Case {
  lines = case.text.lines().map(line => {
    scale = scales.get(line.words().get(1) else panic("a line has words")) else return "{line}"
    (start, fed) = line.cut_text(" feeds")
    "{start} scale {scale}{fed.map(name => " feeds{name}") else ""}"
  })

  Case { ..case, text: lines.join("\n") }
}

// Gives some of the inputs and outputs a scale, which is mostly a little coarser than the chosen
// one.
fn check_given_scales(edit rng: Rng, shape: Shape) -> Verdict? {
  plain = random_case(edit rng, shape)
  var given = Map<Text, Int>()
  for name, chosen in try scales_of(plain.text) {
    if rng.below(2) == 0 { continue }
    change = pick(edit rng, [-1, -2, -rng.below(8), -rng.below(70), rng.below(3)])
    given[name] = (chosen + change).clamp(-64, 64)
  }

  case = with_scales(plain, given)
  if scales_of(case.text) is some(scales) {
    expect given.all((name, scale) => scales[name] == scale)
  }

  check(case)
}

test "a given scale is kept, with no overflow and no error past its bound, or truly refused" (
  seed: u64,
) {
  var rng = random.new(seed)
  for shape in Shape.all { _ = check_given_scales(edit rng, shape) }
}

test "most formulas that give scales compile, and some are refused for each reason" {
  var rng = random.new(1), verdicts = List<Verdict>()
  for i in 0..300 {
    verdicts.push(check_given_scales(edit rng, Shape.all[i % Shape.all.size]) else continue)
  }

  expect 2 * verdicts.count(verdict => verdict is :accepted(_)) > verdicts.size
  expect verdicts.has(:scale_too_fine) and verdicts.has(:state_scale_differs)
}

test "giving the scales that would be chosen changes no instruction or bound" (
  seed: u64,
  shape: Shape,
) {
  var rng = random.new(seed)
  plain = random_case(edit rng, shape)
  var given = scales_of(plain.text) else return
  given.retain((_, scale) => scale.abs() <= 64 and rng.below(4) > 0)

  before = compiled.compile(parser.parse(plain.text))
  after = compiled.compile(parser.parse(with_scales(plain, given).text))
  expect after.program.values == before.program.values and after.outcomes == before.outcomes
}

// The range has all the values, and passes them only by the compiler's own rounding.
fn check_is_tight(range: Range, values: [Fraction]) {
  (low, high) = (in_reals(range.low), in_reals(range.high))
  expect values.all(y => low.is_at_most(y) and y.is_at_most(high))
  expect [low, high].all(end => values.any(y => y.subtract(end).abs().is_at_most(power(10, -100))))
}

// Random samples would miss a jump. Here the argument has few enough integers to try them all, each
// at its worst real values.
test "a lookup is never refused, keeps its curve's direction, and is within its bound everywhere" (
  seed: u64,
  trend: Trend,
) {
  var rng = random.new(seed)
  word = pick(edit rng, [2, 3, 5, 7, 16, 64])
  accumulator = min(pick(edit rng, [word, word + 1, 2 * word]), 64)
  (low, high) = off_step_range(edit rng)
  curve = random_curve(edit rng, "c", low, trend)
  result = compiled.compile(parser.parse("""
    word {word} accumulator {accumulator} {curve.text}
    input x in [{low.text()}, {high.text()}] bits {min(accumulator, 6)}
    output y = c(x) within 1
    """))
  (values, outcome) = (result.program.values, result.outcomes[0])
  (input, output) = (values[0], values[outcome.value])
  check_is_tight(
    result.program.formula.nodes[output.node].range,
    curve.corners(low.exact(), high.exact()).map(x => curve.at(x)),
  )

  (some(first), some(last)) =
    (input.range.low.to_int(), input.range.high.to_int()) else panic("these have 6 bits")
  var results = List<i128>()
  for n in first..=last {
    integer = run(values, [held(whole(n), input.scale)], :half_up)[outcome.value]
    results.push(integer)
    for x in curve.corners(
      held(whole(2 * n - 1), input.scale + 1),
      held(whole(2 * n + 1), input.scale + 1),
    ) {
      if not low.exact().is_at_most(x) or not x.is_at_most(high.exact()) { continue }
      error = held(Integer.from_i128(integer), output.scale).subtract(curve.at(x)).abs()
      expect error.is_at_most(in_reals(outcome.bound))
    }
  }

  if trend == :never_falls { expect results.is_sorted() }
  if trend == :never_rises { expect results.reversed().is_sorted() }
}

// The points that the controller holds for an argument from `low` to `high`, and the bound. The
// argument is an input from `low` / `factor` to `high` / `factor`, times that factor.
fn lookup_over(
  points: [(Fraction, Fraction)],
  low: Str,
  high: Str,
  factor: Str,
) -> (Table, Fraction) {
  program = compiled.compile(parser.parse("""
    word 16 curve c = {points.map(((x, y)) => "({x.text()}, {y.text()})").join(", ")}
    input x in [({low}) / {factor}, ({high}) / {factor}]
    output y = c({if factor == "1" { "x" } else { "x * {factor}" }}) within 1
    """)).program
  for value in program.values {
    if value.instruction is :lookup(rounded, _) { return (rounded, in_reals(value.bound)) }
  }

  panic("there's a lookup")
}

test "a lookup uses just the points that its argument needs, in exact fractions" (seed: u64) {
  var rng = random.new(seed)
  start = off_step_range(edit rng).0
  points = random_curve(edit rng, "c", Number { ..start, exponent: -2 }, :wanders).points
  first = rng.below(points.size - 1)
  last = first + 1 + rng.below(points.size - 1 - first)
  (low, high) = (points[first].0.text(), points[last].0.text())
  factor = pick(edit rng, ["1", "3", "(1 / 3.6)", "(3.14159 / 180)"])

  (whole_curve, bound) = lookup_over(points, low, high, factor)
  (needed, needed_bound) = lookup_over(points[first..last + 1], low, high, factor)
  expect (whole_curve.entries, whole_curve.scales) == (needed.entries, needed.scales)
  expect bound.subtract(needed_bound).abs().is_at_most(power(10, -100))

  expect lookup_over(points, "{low} - 1e-190", high, factor).0.entries.size
    == needed.entries.size + min(first, 1)
  expect lookup_over(points, low, "{high} + 1e-190", factor).0.entries.size
    == needed.entries.size + min(points.size - 1 - last, 1)
}

test "an error that's said to run away really does" {
  formula = each("x^28000", "x^14000 * x^14001", "x^21000 / 1e-26")
  text = "word 8 input x in [1, 1.008] output y = {formula} within 1"
  expect check(Case { text, inputs: [], outputs: [] }) is :error_runs_away
}

// Each product adds its factors' scales, which once passed the coarsest with nothing to hold.
test "a value that's always zero doesn't run away" {
  (big_number, one) = (Number { digits: 3, exponent: 40 }, Number { digits: 1, exponent: 0 })
  x = Expression { ..combined(:add, constant(big_number), constant(one)), text: "x" }
  var y = each(
    combined(:multiply, constant(Number { digits: 0, exponent: 0 }), x),
    combined(:subtract, x, constant(big_number)),  // This is zero only on the controller.
  )
  for _ in 0..4 { y = combined(:square, y, y) }

  text = "word 16 input x in [3e40, 3e40 + 1] output y = {y.text} within 1"
  expect check(Case { text, inputs: [x], outputs: [y] }) is :accepted(_)
}

const example: [u8] = embed "../examples/pitch.ctl"

test "the shares are right in the example, and in a bound of a single grain" {
  tiny = "word 8 input x in [0, 1e-60] output y = x^8 within 1"
  declared = parser.parse(each(example.utf8_lossy(), tiny))
  check_ranking(declared, compiled.compile(declared).program)
}

fn is_refused_as_crossed(start: Str, low: Str, high: Str) -> Bool {
  _ = parser.parse("{start}\noutput y = clamp(x0, {low}, {high}) within 1") catch e {
    return e.message == "this clamp's low limit is always above its high one"
  }

  false
}

// Sums, differences, negations and constant factors or divisors of the terms.
fn random_sum(edit rng: Rng, terms: [Expression], depth: Int) -> Expression {
  number = constant(Number { digits: pick(edit rng, [-7, -1, 2, 3, 36]), exponent: -rng.below(2) })
  factor =
    pick(edit rng, [number, combined(:divide, constant(Number { digits: 1, exponent: 0 }), number)])
  if depth == 0 {
    return if rng.below(4) == 0 { factor } else { pick(edit rng, terms) }
  }

  (a, b) = (random_sum(edit rng, terms, depth - 1), random_sum(edit rng, terms, rng.below(depth)))
  pick(edit rng, [
    combined(:add, a, b),
    combined(:subtract, a, b),
    combined(:negate, a, a),
    combined(:multiply, factor, a),
    combined(:multiply, a, factor),
    combined(:divide, a, factor),
  ])
}

// The samples have every corner of the inputs' ranges. The terms are independent, and each is least
// and greatest at an end, so a sum of them is least at one of those corners.
test "limits that are sums of terms are refused just if they cross for every input" (seed: u64) {
  var rng = random.new(seed), start = "word 16", terms = List<Expression>()
  for i in 0..3 {
    least = Number { digits: if i < 2 { rng.below(200) - 100 } else { rng.below(9) }, exponent: -1 }
    ends = [least, Number { ..least, digits: least.digits + rng.below(900) }]
    start.add("\ninput x{i} in [{ends[0].text()}, {ends[1].text()}]")
    samples = List.filled_by(sample_count, corner => some(ends[(corner >> i) & 1].exact()))
    x = Expression { text: "x{i}", samples }
    terms.push(if i < 2 { x } else { combined(pick(edit rng, [Form.square, :abs]), x, x) })
  }

  for i in 0..2 {
    named = random_sum(edit rng, terms, 2)
    start.add("\nlet n{i} = {named.text}")
    terms.push(Expression { ..named, text: "n{i}" })
  }

  (low, high) = (random_sum(edit rng, terms, 3), random_sum(edit rng, terms, 3))
  var gaps = combined(:subtract, low, high).samples.filter_map(gap => gap)
  gaps.sort_with((a, b) => not b.is_at_most(a))

  // Raised by the least gap, the high limit just meets the low one.
  meeting = "{high.text} + {gaps[0].text()}"
  expect not is_refused_as_crossed(start, low.text, meeting)
  expect is_refused_as_crossed(start, low.text, "{meeting} - 1e-150")
}

test "any limits that are refused as crossed do cross, for each input that's tried" (seed: u64) {
  var rng = random.new(seed), start = "word 16", inputs = List<Expression>()
  for i in 0..2 {
    range = random_range(edit rng)
    (declaration, input) = random_input(edit rng, "x{i}", range)
    start.add("\n{declaration}")
    inputs.push(input)
  }

  terms = List.filled_by(3, _ => random_expression(edit rng, inputs, 2))
  for _ in 0..10 {
    (low, high) = (random_sum(edit rng, terms, 2), random_sum(edit rng, terms, 2))
    if not is_refused_as_crossed(start, low.text, high.text) { continue }
    expect combined(:subtract, low, high).samples.all(gap => gap?.top.sign() == 1)
  }
}

// The loser is at least 10 times as far from zero as any of the winner's integers. It's a constant,
// or an input that's narrow enough for rounding to keep it far.
test "a far operand that can't win changes neither the other's integers nor its bound" (seed: u64) {
  var rng = random.new(seed)
  case = random_case(edit rng, pick(edit rng, [Shape.anything, :lookups]))
  winner = pick(edit rng, case.named())
  declared = parser.parse("{case.text}\noutput plain = {winner.text} within 1") catch _ { return }
  result = compiled.compile(declared) catch _ { return }
  plain = result.program.values[result.outcomes[2].value]

  most = declared.formula.nodes[plain.node].range.magnitude().add(plain.bound).add(real.one)
  exponent = most.magnitude.decimal().size - real.places + 1 + rng.below(30)
  if exponent > 99 { return }
  far = Number { digits: 10, exponent: exponent - 1 }
  (declaration, w) = random_input(edit rng, "w", (far, Number { ..far, digits: 11 }))
  above = pick(edit rng, [constant(far), w])
  below = combined(:negate, above, above)
  choice = pick(edit rng, [
    combined(:min, winner, above),
    combined(:min, above, winner),
    combined(:max, winner, below),
    combined(:max, below, winner),
    combined(:min, combined(:max, winner, below), above),
  ])

  text = "{case.text}\n{declaration}\noutput chosen = {choice.text} within 1"
  expect check(Case { text, inputs: case.inputs + [w], outputs: case.outputs + [choice] })
    is :accepted(_)

  limited = compiled.compile(parser.parse(text))
  chosen = limited.program.values[limited.outcomes[2].value]
  expect (chosen.scale, chosen.range) == (plain.scale, plain.range)
  expect chosen.bound == plain.bound
}
