// Compiles random formulas, and runs each program on a plain model of the controller. The answers
// are compared with exact fractions, worked out from the formulas and not from the compiler's
// graph.
import big { Integer }
import random { Rng }
import ./blame { Blame }
import ./compiled
import ./fixed
import ./formula { Binary, Formula, NodeId }
import ./parser
import ./program { Program, Value }
import ./real
import ./scaling
import ./source { Origin, Source }

// The denominator is positive.
data Fraction { top: Integer, bottom: Integer }

fn whole(n: Int) -> Integer { Integer.from_int(n) }

fn Fraction.add(self, other: Fraction) -> Fraction {
  Fraction {
    top: @top.mul(other.bottom).add(other.top.mul(@bottom)),
    bottom: @bottom.mul(other.bottom),
  }
}

fn Fraction.negate(self) -> Fraction { Fraction { ..self, top: @top.neg() } }

fn Fraction.abs(self) -> Fraction { Fraction { ..self, top: @top.abs() } }

fn Fraction.multiply(self, other: Fraction) -> Fraction {
  Fraction { top: @top.mul(other.top), bottom: @bottom.mul(other.bottom) }
}

fn Fraction.invert(self) -> Fraction {
  expect not @top.is_zero()
  Fraction { top: @bottom.mul_int(@top.sign()), bottom: @top.abs() }
}

fn Fraction.is_at_most(self, other: Fraction) -> Bool { @add(other.negate()).top.sign() <= 0 }

fn power(base: Int, exponent: Int) -> Fraction {
  size = Fraction { top: whole(base).pow(exponent.abs()), bottom: whole(1) }
  if exponent < 0 { size.invert() } else { size }
}

// The number `digits` times 10^`exponent`.
data Number { digits: Int, exponent: Int }

fn Number.text(self) -> Text { "({@digits}e{@exponent})" }

fn Number.exact(self) -> Fraction {
  Fraction { top: whole(@digits), bottom: whole(1) }.multiply(power(10, @exponent))
}

// An expression, and its exact value for each sample of the inputs. A division by zero has none.
data Expression { text: Text, samples: List<Fraction?> }

type Form = add | subtract | multiply | divide | min | max | negate | abs | square

fn apply(form: Form, a: Fraction, b: Fraction) -> Fraction? {
  match form {
    :add => a.add(b)
    :subtract => a.add(b.negate())
    :multiply => a.multiply(b)
    :divide => if b.top.is_zero() { none } else { a.multiply(b.invert()) }
    :min => if a.is_at_most(b) { a } else { b }
    :max => if a.is_at_most(b) { b } else { a }
    :negate => a.negate()
    :abs => a.abs()
    :square => a.multiply(a)
  }
}

fn written(form: Form, a: Str, b: Str) -> Text {
  match form {
    :add => "({a} + {b})"
    :subtract => "({a} - {b})"
    :multiply => "({a} * {b})"
    :divide => "({a} / {b})"
    :min | :max => "{form.name}({a}, {b})"
    :negate => "(-{a})"
    :abs => "abs({a})"
    :square => "({a}^2)"
  }
}

const sample_count = 12

fn pick<T: Copy>(edit rng: Rng, choices: [T]) -> T { choices[rng.below(choices.size)] }

fn random_literal(edit rng: Rng) -> Number {
  digits = pick(edit rng, [0, 1, 2, 4, 127, 128, 1 + rng.below(9), rng.below(100_000)])
  Number {
    digits: if rng.below(4) == 0 { -digits } else { digits },
    exponent: pick(edit rng, [0, 0, 0, -1, -2, -4, 3, rng.below(81) - 60]),
  }
}

fn random_range(edit rng: Rng) -> (Number, Number) {
  a = random_literal(edit rng)
  b = random_literal(edit rng)
  if a.exact().is_at_most(b.exact()) { (a, b) } else { (b, a) }
}

// Each sample is an end of the range, or lies between them.
fn random_input(edit rng: Rng, name: Str, range: (Number, Number)) -> (Text, Expression) {
  (low, high) = range
  width = high.exact().add(low.exact().negate())
  var samples = List<Fraction?>()
  for _ in 0..sample_count {
    part = pick(edit rng, [0, 4096, rng.below(4096), rng.below(4096)])
    samples.push(low.exact()
      .add(width.multiply(Fraction { top: whole(part), bottom: whole(4096) })))
  }

  ("input {name} in [{low.text()}, {high.text()}]", Expression { text: name, samples })
}

fn random_expression(edit rng: Rng, named: [Expression], depth: Int) -> Expression {
  if depth == 0 or rng.below(6) == 0 {
    if rng.below(4) > 0 { return pick(edit rng, named) }
    return constant(random_literal(edit rng))
  }

  form = pick(edit rng, Form.all)
  a = random_expression(edit rng, named, depth - 1)
  b = if form is :negate | :abs | :square {
    a
  } else {
    random_expression(edit rng, named, depth - 1)
  }

  combined(form, a, b)
}

fn constant(number: Number) -> Expression {
  Expression { text: number.text(), samples: List.filled(sample_count, some(number.exact())) }
}

fn combined(form: Form, a: Expression, b: Expression) -> Expression {
  samples = List.filled_by(sample_count, i => apply(form, try a.samples[i], try b.samples[i]))
  Expression { text: written(form, a.text, b.text), samples }
}

// A quotient whose divisor misses zero by about one step of a word, so that rounding decides.
fn risky_quotient(edit rng: Rng, named: [Expression], word: Int) -> Expression {
  (a, b) = (random_expression(edit rng, named, 1), pick(edit rng, named))
  difference = combined(:subtract, a, b)
  distance = combined(pick(edit rng, [Form.abs, :square]), difference, difference)

  var margin = Number { digits: 1 + rng.below(9), exponent: -40 }
  for sample in distance.samples.filter_map(sample => sample) {
    while margin.exact().is_at_most(sample.multiply(power(2, -word - 1))) { margin.exponent += 1 }
  }

  positive = combined(pick(edit rng, [Form.add, :max]), distance, constant(margin))
  divisor = if rng.below(2) == 0 { positive } else { combined(:negate, positive, positive) }
  combined(:divide, pick(edit rng, named), divisor)
}

// Most of these ends fall between two steps, so that rounding can pass them.
fn state_range(edit rng: Rng) -> (Number, Number) {
  if rng.below(4) == 0 { return random_range(edit rng) }
  low = Number { digits: rng.below(2000) - 1000, exponent: -2 - rng.below(4) }
  (low, Number { ..low, digits: low.digits + rng.below(2000) })
}

// A formula whose real value stays in `range`, which is the first input's.
fn next_state(edit rng: Rng, inputs: [Expression], range: (Number, Number)) -> Expression {
  (low, high) = (constant(range.0), constant(range.1))
  sum = combined(:add, inputs[0], random_expression(edit rng, inputs, 2))
  clamped = combined(:min, combined(:max, sum, low), high)

  weight = rng.below(10_000)
  filtered = combined(
    :add,
    combined(:multiply, constant(Number { digits: weight, exponent: -4 }), inputs[0]),
    combined(:multiply, constant(Number { digits: 10_000 - weight, exponent: -4 }), clamped),
  )

  offset = constant(random_literal(edit rng))
  coarsened = combined(:subtract, combined(:add, inputs[0], offset), offset)
  pick(edit rng, [clamped, clamped, filtered, filtered, coarsened, low, high])
}

// A risky quotient is a case's last output. State is its first, and feeds the first input.
type Shape = anything | risky_quotient | state

data Case { text: Text, inputs: List<Expression>, outputs: List<Expression> }

fn random_case(edit rng: Rng, shape: Shape) -> Case {
  word = pick(edit rng, [2, 3, 4, 8, 8, 12, 16, 16, 24, 32, 64])
  accumulator = min(pick(edit rng, [word, word + 1, 2 * word, 2 * word, 2 * word + 8]), 64)
  var case = Case { text: "word {word} accumulator {accumulator}", inputs: [], outputs: [] }
  var ranges = List<(Number, Number)>()
  for i in 0..5 {
    is_state = i == 3 and shape == :state
    if i < 3 {
      ranges.push(
        if i == 0 and shape == :state { state_range(edit rng) } else { random_range(edit rng) }
      )
      (declaration, input) = random_input(edit rng, "x{i}", ranges[i])
      case.text.add("\n{declaration}")
      case.inputs.push(input)
    } else {
      expression = if i == 4 and shape == :risky_quotient {
        risky_quotient(edit rng, case.inputs, word)
      } else if is_state {
        next_state(edit rng, case.inputs, ranges[0])
      } else {
        random_expression(edit rng, case.inputs + case.outputs, 3)
      }

      case.text.add("\noutput y{i} = {expression.text} within 1")
      case.outputs.push(Expression { ..expression, text: "y{i}" })
    }

    if is_state {
      case.text.add(" feeds x0")
    } else if i == 0 and shape == :state and rng.below(2) == 0 {
      case.text.add(" bits {accumulator}")  // This leaves a shift no room to spare.
    } else if rng.below(4) == 0 {
      case.text.add(" bits {2 + rng.below(accumulator - 1)}")
    }
  }

  case
}

// Returns every integer that the controller computes. An input's tie goes as `ties` says.
fn run(values: [Value], inputs: [Fraction], ties: Round) -> List<i128> {
  var integers = List<i128>()
  for id, value in values {
    integer: i128 = match value.instruction {
      :input(scale) => {
        scaled = inputs[id].multiply(power(2, scale))
        scaled.top.div_rounded(scaled.bottom, ties)?.to_i128() else panic("an input is too wide")
      }
      :constant(number, _) => number.to_i128() else panic("a constant is too wide")
      :shift_left(a, count) => integers[a] * (i128(1) << count)
      :shift_right(a, count) => (integers[a] >> count) + ((integers[a] >> (count - 1)) & 1)
      :limit(a, limits) => {
        (some(low), some(high)) =
          (limits.low.to_i128(), limits.high.to_i128()) else panic("a limit is too wide")
        integers[a].clamp(low, high)
      }
      :unary(:keep, a) => integers[a]
      :unary(:negate, a) => -integers[a]
      :unary(:abs, a) => integers[a].abs()
      :binary(:add, a, b) => integers[a] + integers[b]
      :binary(:subtract, a, b) => integers[a] - integers[b]
      :binary(:multiply, a, b) => integers[a] * integers[b]
      :binary(:divide, a, b) => integers[a] / integers[b]
      :binary(:min, a, b) => min(integers[a], integers[b])
      :binary(:max, a, b) => max(integers[a], integers[b])
      :lookup(_, _) => panic("no case has a curve")
    }

    expect integer.abs() < i128(1) << (value.bits - 1)
    integers.push(integer)
  }

  integers
}

// The program keeps to the word sizes that were declared.
fn check_words(declared: Source, values: [Value]) {
  word_limit = whole(2).pow(declared.machine.word - 1)
  for value in values {
    expect value.bits <= declared.machine.accumulator
    word_operands: List<Size> = match value.instruction {
      :binary(:multiply, a, b) => [a, b]
      :binary(:divide, _, b) => [b]
      else => []
    }

    expect word_operands.all(id => values[id].range.magnitude().compare(word_limit) < 0)

    if value.instruction is :input(_) | :unary(:keep, _) {
      expect value.bits == declared.origins[value.node].bits
    }
  }
}

fn held(integer: Integer, scale: Int) -> Fraction {
  Fraction { top: integer, bottom: whole(1) }.multiply(power(2, -scale))
}

// How far any of a value's integers is from any of its real values, in grains.
fn furthest_apart(declared: Source, value: Value) -> Integer {
  (reals, step) = (declared.formula.nodes[value.node].range, fixed.step(value.scale))
  real.greater(value.range.high.mul(step).sub(reals.low), reals.high.sub(value.range.low.mul(step)))
}

// How far an instruction's own rounding may move its result, in grains.
fn own_rounding(declared: Source, values: [Value], accounts: [Account], value: Value) -> Integer {
  step = fixed.step(value.scale)
  match value.instruction {
    :input(_) | :shift_right(_, _) => step.shr(1)
    :constant(_, _) => furthest_apart(declared, value)
    :limit(a, limits) => {
      reals = declared.formula.nodes[value.node].range
      covered_low = limits.low.mul(step).sub(accounts[a].bound)
      covered_high = limits.high.mul(step).add(accounts[a].bound)
      real.greater(whole(0), real.greater(covered_low.sub(reals.low), reals.high.sub(covered_high)))
    }
    :binary(:divide, _, b) if values[b].range.magnitude() != whole(1) => step
    :shift_left(_, _) | :unary(_, _) | :binary(_, _, _) => whole(0)
    :lookup(_, _) => panic("no case has a curve")
  }
}

// How much an instruction may amplify each of its operands' errors.
fn gains(declared: Source, values: [Value], value: Value) -> List<(Size, Fraction)> {
  same = power(2, 0)
  match value.instruction {
    :input(_) | :constant(_, _) => []
    :lookup(_, _) => panic("no case has a curve")
    :shift_left(a, _) | :shift_right(a, _) | :limit(a, _) | :unary(_, a) => [(a, same)]
    :binary(:add | :subtract | :min | :max, a, b) => [(a, same), (b, same)]
    :binary(:multiply, a, b) => [
      (a, largest_real(declared, values[b])),
      (b, held(values[a].range.magnitude(), values[a].scale)),
    ]
    :binary(:divide, a, b) => {
      inverse = held(values[b].range.least_magnitude(), values[b].scale).invert()
      [(a, inverse), (b, largest_real(declared, value).multiply(inverse))]
    }
  }
}

fn largest_real(declared: Source, value: Value) -> Fraction {
  Fraction { top: declared.formula.nodes[value.node].range.magnitude(), bottom: real.one }
}

// At no ends of their ranges does `operand` beat `other`, in real numbers or as integers.
fn cannot_win(declared: Source, operator: Binary, operand: Value, other: Value) -> Bool {
  nodes = declared.formula.nodes
  winning_sign = if operator == :min { -1 } else { 1 }
  [(nodes[operand.node].range, nodes[other.node].range), (operand.range, other.range)].all(
    ((a, b)) => [a.low, a.high].all(x => [b.low, b.high].all(y => x.sub(y).sign() != winning_sign))
  )
}

// A value's bound in grains, and the share of it that each rounding has.
data Account { bound: Integer, shares: Map<Size, F64> }

// The compiler passes shares backward from an output. This carries each rounding forward, and
// reads none of the compiler's bounds.
fn forward_accounts(declared: Source, values: [Value]) -> List<Account> {
  var accounts = List<Account>()
  for id, value in values {
    var parts = gains(declared, values, value).map(((operand, gain)) => {
      (operand, real.divide(accounts[operand].bound.mul(gain.top), gain.bottom, :ceiling))
    })

    if value.instruction is :binary(operator, a, b) and operator is :min | :max {
      parts.remove(
        if cannot_win(declared, operator, values[b], values[a]) {
          1
        } else if cannot_win(declared, operator, values[a], values[b]) {
          0
        } else if real.is_at_most(parts[1].1, parts[0].1) {
          1
        } else {
          0
        }
      )
    }

    own = own_rounding(declared, values, accounts, value)
    var bound = own, shares = Map<Size, F64>()
    for (_, part) in parts { bound = bound.add(part) }

    if not own.is_zero() { shares[id] = ratio(own, bound) }
    for (operand, part) in parts {
      if part.is_zero() { continue }
      for cause, share in accounts[operand].shares {
        shares.get_or_insert(cause, 0.0) += share * ratio(part, bound)
      }
    }

    bound = real.lesser(bound, furthest_apart(declared, value))
    accounts.push(Account { bound, shares: if bound.is_zero() { Map() } else { shares } })
  }

  accounts
}

fn ratio(part: Integer, total: Integer) -> F64 {
  part.divide_to_float(total) else panic("a part is no larger than its total")
}

// For each value, every rounding is named once, with its share, and the largest come first.
fn check_ranking(declared: Source, program: Program) {
  blamed = Blame(program)
  for id, account in forward_accounts(declared, program.values) {
    expect account.bound == program.values[id].bound

    culprits = blamed.culprits(id)
    expect culprits.map(culprit => culprit.value).sorted() == account.shares.keys().sorted()
    expect culprits.all(culprit => (culprit.share - account.shares[culprit.value]).abs() < 1e-12)
    expect every i in 1..culprits.size { culprits[i - 1].share >= culprits[i].share }
  }
}

// Compiles what comes before a refused node, and then stores one of its operands in a word.
fn stored_operand(declared: Source, refused: NodeId, operand: NodeId) -> Value {
  var formula = Formula(), origins = copy declared.origins[..refused]
  for node in declared.formula.nodes[..refused] { _ = formula.add(node.operation) }
  stored = formula.add(:unary(:keep, operand))
  origins.push(Origin {
    text: "stored",
    offset: 0,
    is_constant: false,
    bits: declared.machine.word,
  })

  scaled = scaling.choose(Source { ..declared, formula, origins })
  scaled.program.values[scaled.values[stored]]
}

// The real divisor is never zero, but in a word it may be, and its rounding error accounts for
// that.
fn check_rounds_to_zero(declared: Source, division: NodeId, refused: Value) {
  divisor = refused.node
  expect declared.formula.nodes[division].operation is :binary(:divide, _, right)
    and right == divisor

  reals = declared.formula.nodes[divisor].range
  stored = stored_operand(declared, division, divisor)
  expect not reals.includes_zero() and stored.range.includes_zero()
  expect (stored.scale, stored.range, stored.bound) == (refused.scale, refused.range, refused.bound)
  expect real.is_at_most(reals.least_magnitude(), stored.bound)
}

// The operands, as the controller holds them, really may give more than 1e100.
fn check_runs_away(declared: Source, node: NodeId) {
  operation = declared.formula.nodes[node].operation
  (left, right) = match operation {
    :binary(_, left, right) => (left, right)
    :unary(_, operand) => (operand, operand)
    :lookup(_, _) => panic("a lookup stays between its Ys")
    :input(_) | :number(_) => panic("this has no operand to take an error from")
  }

  (a, b) = (stored_operand(declared, node, left), stored_operand(declared, node, right))
  (most_a, most_b) = (held(a.range.magnitude(), a.scale), held(b.range.magnitude(), b.scale))
  most = match operation {
    :binary(:multiply, _, _) => most_a.multiply(most_b)
    :binary(:divide, _, _) => most_a.multiply(held(b.range.least_magnitude(), b.scale).invert())
    else => most_a.add(most_b)
  }

  expect not most.is_at_most(power(10, 100))
}

// Copies the state back unchanged for a few cycles, which `run` checks as it does the first.
fn check_cycles(values: [Value], output: Size, input: Size, take inputs: List<Fraction>) {
  (next, state) = (values[output], values[input])
  expect (next.bits, next.scale) == (state.bits, state.scale)
  for _ in 0..3 {
    integer = Integer.from_i128(run(values, inputs, :half_up)[output])
    expect real.is_at_most(state.range.low, integer) and real.is_at_most(integer, state.range.high)
    inputs[input] = held(integer, state.scale)
  }
}

// `worst` has each output's worst error, as a part of its bound.
type Verdict = accepted(worst: List<F64>) | bad_range | divisor_rounds_to_zero | error_runs_away

fn check(case: Case) -> Verdict {
  declared = parser.parse(case.text) catch e {
    expect e.message.ends_with("includes zero") or e.message.ends_with("larger than 1e100")
    return :bad_range
  }

  result = compiled.compile(declared) catch refusal {
    match refusal {
      :divisor_rounds_to_zero(division, divisor, so_far) => {
        check_rounds_to_zero(declared, division, so_far.values[divisor])
        check_ranking(declared, so_far)
        return :divisor_rounds_to_zero
      }
      :error_runs_away(node) => {
        check_runs_away(declared, node)
        return :error_runs_away
      }
    }
  }

  values = result.program.values
  check_words(declared, values)
  check_ranking(declared, result.program)

  var worst = List.filled(case.outputs.size, 0.0)
  for sample in 0..sample_count {
    inputs = case.inputs.map(input => input.samples[sample] else panic("an input has a value"))
    integers = run(values, inputs, if sample % 2 == 0 { :half_up } else { :half_down })
    for i, outcome in result.outcomes {
      exact = case.outputs[i].samples[sample] else panic("a division by zero was accepted")
      output = held(Integer.from_i128(integers[outcome.value]), values[outcome.value].scale)
      error = output.add(exact.negate()).abs()
      bound = Fraction { top: outcome.bound, bottom: real.one }
      expect error.is_at_most(bound)
      if outcome.feeds is some(input) { check_cycles(values, outcome.value, input, inputs) }

      part = error.top.mul(bound.bottom).divide_to_float(error.bottom.mul(bound.top))
      worst[i] = max(worst[i], part else 1.0)  // A bound of zero is exact.
    }
  }

  :accepted(worst)
}

test "no integer overflows, no error passes its bound, and each refusal is true" (seed: u64) {
  var rng = random.new(seed)
  for shape in Shape.all { _ = check(random_case(edit rng, shape)) }
}

// A compiler that refused everything, or gave huge bounds, would pass the test above.
test "most formulas compile, and most bounds are close to an error that really occurs" {
  var rng = random.new(1), accepted = 0, parts = List<F64>()
  for _ in 0..300 {
    :accepted(worst) = check(random_case(edit rng, :anything)) else continue
    accepted += 1
    parts.extend(worst)
  }

  expect accepted >= 150
  expect 2 * parts.count(part => part >= 0.25) > parts.size
}

test "risky divisors fall on both sides of being refused" {
  var rng = random.new(1), verdicts = List<Verdict>()
  for _ in 0..200 { verdicts.push(check(random_case(edit rng, :risky_quotient))) }

  expect verdicts.count(verdict => verdict is :accepted(_)) >= 50
  expect verdicts.count(verdict => verdict is :divisor_rounds_to_zero) >= 50
}

test "most random state compiles, and some of it has to be limited" {
  var rng = random.new(1), accepted = 0, limited = 0
  for _ in 0..200 {
    case = random_case(edit rng, :state)
    if check(case) is not :accepted(_) { continue }
    accepted += 1
    values = scaling.choose(parser.parse(case.text)).program.values
    limited += values.count(value => value.instruction is :limit(_, _))
  }

  expect accepted >= 100 and limited >= 20
}

test "an error that's said to run away really does" {
  formula = each("x^28000", "x^14000 * x^14001", "x^21000 / 1e-26")
  text = "word 8 input x in [1, 1.008] output y = {formula} within 1"
  expect check(Case { text, inputs: [], outputs: [] }) is :error_runs_away
}

// Each product adds its factors' scales, which once passed the coarsest with nothing to hold.
test "a value that's always zero doesn't run away" {
  (big_number, one) = (Number { digits: 3, exponent: 40 }, Number { digits: 1, exponent: 0 })
  x = Expression { ..combined(:add, constant(big_number), constant(one)), text: "x" }
  var y = each(
    combined(:multiply, constant(Number { digits: 0, exponent: 0 }), x),
    combined(:subtract, x, constant(big_number)),  // This is zero only on the controller.
  )
  for _ in 0..4 { y = combined(:square, y, y) }

  text = "word 16 input x in [3e40, 3e40 + 1] output y = {y.text} within 1"
  expect check(Case { text, inputs: [x], outputs: [y] }) is :accepted(_)
}

const example: [u8] = embed "../examples/pitch.ctl"

test "the shares are right in the example, and in a bound of a single grain" {
  tiny = "word 8 input x in [0, 1e-60] output y = x^8 within 1"
  declared = parser.parse(each(example.utf8_lossy(), tiny))
  check_ranking(declared, compiled.compile(declared).program)
}
