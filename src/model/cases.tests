// Random files of formulas.
import random { Rng }
import ./exact_curves { ExactCurve, looked_up, random_curve }
import ./expressions {
  Expression, Form, Number, combined, constant, off_step_range, pick, random_expression,
  random_input, random_literal, random_range,
}
import ./fractions { power }

// A file, with its inputs and its outputs in the order that it declares them.
pub data Case { text: Text, inputs: List<Expression>, outputs: List<Expression> }

pub fn Case.named(self) -> List<Expression> { @inputs + @outputs }

// A risky quotient is a case's last output. State is its first, and feeds the first input.
pub type Shape = anything | risky_quotient | state | lookups

// Three inputs and two outputs, with one declaration on each line.
pub fn random_case(edit rng: Rng, shape: Shape) -> Case {
  word = pick(edit rng, [2, 3, 4, 8, 8, 12, 16, 16, 24, 32, 64])
  accumulator = min(pick(edit rng, [word, word + 1, 2 * word, 2 * word, 2 * word + 8]), 64)
  var case = Case { text: "word {word} accumulator {accumulator}", inputs: [], outputs: [] }

  first_range = if shape is :state | :lookups {
    off_step_range(edit rng)
  } else {
    random_range(edit rng)
  }

  case.add_input(edit rng, first_range)
  if shape == :state and rng.below(2) == 0 {
    case.text.add(" bits {accumulator}")  // This leaves a shift no room to spare.
  } else {
    case.maybe_give_bits(edit rng, accumulator)
  }

  for _ in 0..2 {
    range = random_range(edit rng)
    case.add_input(edit rng, range)
    case.maybe_give_bits(edit rng, accumulator)
  }

  match shape {
    :anything => for _ in 0..2 { case.add_any_output(edit rng, accumulator) }
    :risky_quotient => {
      case.add_any_output(edit rng, accumulator)
      case.add_output(risky_quotient(edit rng, case.inputs, word))
      case.maybe_give_bits(edit rng, accumulator)
    }
    :state => {
      case.add_output(next_state(edit rng, case.inputs, first_range))
      case.text.add(" feeds x0")
      case.add_any_output(edit rng, accumulator)
    }
    :lookups => case.add_lookups(edit rng, first_range.0, accumulator)
  }

  case
}

fn Case.add_input(edit self, edit rng: Rng, range: (Number, Number)) {
  (declaration, input) = random_input(edit rng, "x{@named().size}", range)
  @text.add("\n{declaration}")
  @inputs.push(input)
}

fn Case.add_output(edit self, formula: Expression) {
  name = "y{@named().size}"
  @text.add("\noutput {name} = {formula.text} within 1")
  @outputs.push(Expression { ..formula, text: name })
}

// Sometimes gives the last declaration a size of its own.
fn Case.maybe_give_bits(edit self, edit rng: Rng, accumulator: Int) {
  if rng.below(4) == 0 { @text.add(" bits {2 + rng.below(accumulator - 1)}") }
}

fn Case.add_any_output(edit self, edit rng: Rng, accumulator: Int) {
  @add_output(random_expression(edit rng, @named(), 3))
  @maybe_give_bits(edit rng, accumulator)
}

// Adds two curves, and two outputs that read them. The first curve's Xs are spread around `start`.
fn Case.add_lookups(edit self, edit rng: Rng, start: Number, accumulator: Int) {
  curves = [
    random_curve(edit rng, "c0", start, :wanders),
    random_curve(edit rng, "c1", Number { digits: 0, exponent: -2 }, :wanders),
  ]

  for curve in curves { @text.add("\n{curve.text}") }
  for _ in 0..2 {
    @add_output(with_lookups(edit rng, curves, @named()))
    @maybe_give_bits(edit rng, accumulator)
  }
}

// Mixes lookups of the first input, of any expression and of another lookup.
fn with_lookups(edit rng: Rng, curves: [ExactCurve], named: [Expression]) -> Expression {
  plain = looked_up(curves[0], "c0", named[0])
  lookups = [
    plain,
    looked_up(curves[0], "c0", random_expression(edit rng, named, 1)),
    looked_up(curves[1], "c1", plain),
  ]

  random_expression(edit rng, lookups, rng.below(3))
}

// A quotient whose divisor misses zero by about one step of a word, so that rounding decides.
fn risky_quotient(edit rng: Rng, named: [Expression], word: Int) -> Expression {
  (a, b) = (random_expression(edit rng, named, 1), pick(edit rng, named))
  difference = combined(:subtract, a, b)
  distance = combined(pick(edit rng, [Form.abs, :square]), difference, difference)

  var margin = Number { digits: 1 + rng.below(9), exponent: -40 }
  for sample in distance.samples.filter_map(sample => sample) {
    while margin.exact().is_at_most(sample.multiply(power(2, -word - 1))) { margin.exponent += 1 }
  }

  positive = combined(pick(edit rng, [Form.add, :max]), distance, constant(margin))
  divisor = if rng.below(2) == 0 { positive } else { combined(:negate, positive, positive) }
  combined(:divide, pick(edit rng, named), divisor)
}

// A formula whose real value stays in `range`, which is the first input's.
fn next_state(edit rng: Rng, inputs: [Expression], range: (Number, Number)) -> Expression {
  (low, high) = (constant(range.0), constant(range.1))
  sum = combined(:add, inputs[0], random_expression(edit rng, inputs, 2))
  clamped = combined(:min, combined(:max, sum, low), high)

  weight = rng.below(10_000)
  filtered = combined(
    :add,
    combined(:multiply, constant(Number { digits: weight, exponent: -4 }), inputs[0]),
    combined(:multiply, constant(Number { digits: 10_000 - weight, exponent: -4 }), clamped),
  )

  offset = constant(random_literal(edit rng))
  coarsened = combined(:subtract, combined(:add, inputs[0], offset), offset)
  pick(edit rng, [clamped, clamped, filtered, filtered, coarsened, low, high])
}
