// Random expressions, each with its exact values. Those are worked out as the expression is built,
// so they owe nothing to the compiler's parser.
import random { Rng }
import ./fractions { Fraction, power, whole }

pub const sample_count = 12

// The number `digits` times 10^`exponent`.
pub data Number { digits: Int, exponent: Int }

pub fn Number.text(self) -> Text { "({@digits}e{@exponent})" }

pub fn Number.exact(self) -> Fraction {
  Fraction { top: whole(@digits), bottom: whole(1) }.multiply(power(10, @exponent))
}

// An expression, and its exact value for each sample of the inputs. A division by zero has none.
pub data Expression { text: Text, samples: List<Fraction?> }

pub type Form = add | subtract | multiply | divide | min | max | negate | abs | square

pub fn constant(number: Number) -> Expression {
  Expression { text: number.text(), samples: List.filled(sample_count, some(number.exact())) }
}

pub fn combined(form: Form, a: Expression, b: Expression) -> Expression {
  samples = List.filled_by(sample_count, i => apply(form, try a.samples[i], try b.samples[i]))
  Expression { text: written(form, a.text, b.text), samples }
}

fn apply(form: Form, a: Fraction, b: Fraction) -> Fraction? {
  match form {
    :add => a.add(b)
    :subtract => a.add(b.negate())
    :multiply => a.multiply(b)
    :divide => if b.top.is_zero() { none } else { a.multiply(b.invert()) }
    :min => if a.is_at_most(b) { a } else { b }
    :max => if a.is_at_most(b) { b } else { a }
    :negate => a.negate()
    :abs => a.abs()
    :square => a.multiply(a)
  }
}

fn written(form: Form, a: Str, b: Str) -> Text {
  match form {
    :add => "({a} + {b})"
    :subtract => "({a} - {b})"
    :multiply => "({a} * {b})"
    :divide => "({a} / {b})"
    :min | :max => "{form.name}({a}, {b})"
    :negate => "(-{a})"
    :abs => "abs({a})"
    :square => "({a}^2)"
  }
}

pub fn pick<T: Copy>(edit rng: Rng, choices: [T]) -> T { choices[rng.below(choices.size)] }

pub fn random_literal(edit rng: Rng) -> Number {
  digits = pick(edit rng, [0, 1, 2, 4, 127, 128, 1 + rng.below(9), rng.below(100_000)])
  Number {
    digits: if rng.below(4) == 0 { -digits } else { digits },
    exponent: pick(edit rng, [0, 0, 0, -1, -2, -4, 3, rng.below(81) - 60]),
  }
}

pub fn random_range(edit rng: Rng) -> (Number, Number) {
  a = random_literal(edit rng)
  b = random_literal(edit rng)
  if a.exact().is_at_most(b.exact()) { (a, b) } else { (b, a) }
}

// Most of these ends fall between two steps, so that rounding can pass them.
pub fn off_step_range(edit rng: Rng) -> (Number, Number) {
  if rng.below(4) == 0 { return random_range(edit rng) }
  low = Number { digits: rng.below(2000) - 1000, exponent: -2 - rng.below(4) }
  (low, Number { ..low, digits: low.digits + rng.below(2000) })
}

// Each sample is an end of the range, or lies between them.
pub fn random_input(edit rng: Rng, name: Str, range: (Number, Number)) -> (Text, Expression) {
  (low, high) = range
  width = high.exact().add(low.exact().negate())
  var samples = List<Fraction?>()
  for _ in 0..sample_count {
    part = pick(edit rng, [0, 4096, rng.below(4096), rng.below(4096)])
    samples.push(low.exact()
      .add(width.multiply(Fraction { top: whole(part), bottom: whole(4096) })))
  }

  ("input {name} in [{low.text()}, {high.text()}]", Expression { text: name, samples })
}

pub fn random_expression(edit rng: Rng, named: [Expression], depth: Int) -> Expression {
  if depth == 0 or rng.below(6) == 0 {
    if rng.below(4) > 0 { return pick(edit rng, named) }
    return constant(random_literal(edit rng))
  }

  form = pick(edit rng, Form.all)
  a = random_expression(edit rng, named, depth - 1)
  b = if form is :negate | :abs | :square {
    a
  } else {
    random_expression(edit rng, named, depth - 1)
  }

  combined(form, a, b)
}
