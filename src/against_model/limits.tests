// Holds random limits to the model: those that cross, and those that are too far away to win.
import random { Rng }
import ../compiled
import ../model/cases { Case, Shape, random_case }
import ../model/expressions {
  Expression, Form, Number, combined, constant, pick, random_expression, random_input, random_range,
  sample_count,
}
import ../model/verdicts { check }
import ../parser
import ../real

fn is_refused_as_crossed(start: Str, low: Str, high: Str) -> Bool {
  _ = parser.parse("{start}\noutput y = clamp(x0, {low}, {high}) within 1") catch e {
    return e.message == "this clamp's low limit is always above its high one"
  }

  false
}

// Sums, differences, negations and constant factors or divisors of the terms.
fn random_sum(edit rng: Rng, terms: [Expression], depth: Int) -> Expression {
  number = constant(Number { digits: pick(edit rng, [-7, -1, 2, 3, 36]), exponent: -rng.below(2) })
  factor =
    pick(edit rng, [number, combined(:divide, constant(Number { digits: 1, exponent: 0 }), number)])
  if depth == 0 {
    return if rng.below(4) == 0 { factor } else { pick(edit rng, terms) }
  }

  (a, b) = (random_sum(edit rng, terms, depth - 1), random_sum(edit rng, terms, rng.below(depth)))
  pick(edit rng, [
    combined(:add, a, b),
    combined(:subtract, a, b),
    combined(:negate, a, a),
    combined(:multiply, factor, a),
    combined(:multiply, a, factor),
    combined(:divide, a, factor),
  ])
}

// The samples have every corner of the inputs' ranges. The terms are independent, and each is least
// and greatest at an end, so a sum of them is least at one of those corners.
test "limits that are sums of terms are refused just if they cross for every input" (seed: u64) {
  var rng = random.new(seed), start = "word 16", terms = List<Expression>()
  for i in 0..3 {
    least = Number { digits: if i < 2 { rng.below(200) - 100 } else { rng.below(9) }, exponent: -1 }
    ends = [least, Number { ..least, digits: least.digits + rng.below(900) }]
    start.add("\ninput x{i} in [{ends[0].text()}, {ends[1].text()}]")
    samples = List.filled_by(sample_count, corner => some(ends[(corner >> i) & 1].exact()))
    x = Expression { text: "x{i}", samples }
    terms.push(if i < 2 { x } else { combined(pick(edit rng, [Form.square, :abs]), x, x) })
  }

  for i in 0..2 {
    named = random_sum(edit rng, terms, 2)
    start.add("\nlet n{i} = {named.text}")
    terms.push(Expression { ..named, text: "n{i}" })
  }

  (low, high) = (random_sum(edit rng, terms, 3), random_sum(edit rng, terms, 3))
  var gaps = combined(:subtract, low, high).samples.filter_map(gap => gap)
  gaps.sort_with((a, b) => not b.is_at_most(a))

  // Raised by the least gap, the high limit just meets the low one.
  meeting = "{high.text} + {gaps[0].text()}"
  expect not is_refused_as_crossed(start, low.text, meeting)
  expect is_refused_as_crossed(start, low.text, "{meeting} - 1e-150")
}

test "any limits that are refused as crossed do cross, for each input that's tried" (seed: u64) {
  var rng = random.new(seed), start = "word 16", inputs = List<Expression>()
  for i in 0..2 {
    range = random_range(edit rng)
    (declaration, input) = random_input(edit rng, "x{i}", range)
    start.add("\n{declaration}")
    inputs.push(input)
  }

  terms = List.filled_by(3, _ => random_expression(edit rng, inputs, 2))
  for _ in 0..10 {
    (low, high) = (random_sum(edit rng, terms, 2), random_sum(edit rng, terms, 2))
    if not is_refused_as_crossed(start, low.text, high.text) { continue }
    expect combined(:subtract, low, high).samples.all(gap => gap?.top.sign() == 1)
  }
}

// The loser is at least 10 times as far from zero as any of the winner's integers. It's a constant,
// or an input that's narrow enough for rounding to keep it far.
test "a far operand that can't win changes neither the other's integers nor its bound" (seed: u64) {
  var rng = random.new(seed)
  case = random_case(edit rng, pick(edit rng, [Shape.anything, :lookups]))
  winner = pick(edit rng, case.named())
  declared = parser.parse("{case.text}\noutput plain = {winner.text} within 1") catch _ { return }
  result = compiled.compile(declared) catch _ { return }
  plain = result.program.values[result.outcomes[2].value]

  most = declared.formula.nodes[plain.node].range.magnitude().add(plain.bound).add(real.one)
  exponent = most.magnitude.decimal().size - real.places + 1 + rng.below(30)
  if exponent > 99 { return }
  far = Number { digits: 10, exponent: exponent - 1 }
  (declaration, w) = random_input(edit rng, "w", (far, Number { ..far, digits: 11 }))
  above = pick(edit rng, [constant(far), w])
  below = combined(:negate, above, above)
  choice = pick(edit rng, [
    combined(:min, winner, above),
    combined(:min, above, winner),
    combined(:max, winner, below),
    combined(:max, below, winner),
    combined(:min, combined(:max, winner, below), above),
  ])

  text = "{case.text}\n{declaration}\noutput chosen = {choice.text} within 1"
  expect check(Case { text, inputs: case.inputs + [w], outputs: case.outputs + [choice] })
    is :accepted(_)

  limited = compiled.compile(parser.parse(text))
  chosen = limited.program.values[limited.outcomes[2].value]
  expect (chosen.scale, chosen.range) == (plain.scale, plain.range)
  expect chosen.bound == plain.bound
}
