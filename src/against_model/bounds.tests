// Holds the programs, bounds and refusals of all kinds of formulas to the model.
import random
import ../compiled
import ../model/cases { Case, Shape, random_case }
import ../model/expressions { Expression, Number, combined, constant }
import ../model/shares { check_ranking }
import ../model/verdicts { Verdict, check }
import ../parser
import ../scaling

const example: [u8] = embed "../../examples/pitch.ctl"

test "no integer overflows, no error passes its bound, and each refusal is true" (seed: u64) {
  var rng = random.new(seed)
  for shape in Shape.all { _ = check(random_case(edit rng, shape)) }
}

// A compiler that refused everything, or gave huge bounds, would pass the test above.
test "most formulas compile, and most bounds are close to an error that really occurs" {
  var rng = random.new(1), accepted = 0, parts = List<F64>()
  for _ in 0..300 {
    :accepted(worst) = check(random_case(edit rng, :anything)) else continue
    accepted += 1
    parts.extend(worst)
  }

  expect accepted >= 150
  expect 2 * parts.count(part => part >= 0.25) > parts.size
}

test "risky divisors fall on both sides of being refused" {
  var rng = random.new(1), verdicts = List<Verdict>()
  for _ in 0..200 { verdicts.push(check(random_case(edit rng, :risky_quotient))) }

  expect verdicts.count(verdict => verdict is :accepted(_)) >= 50
  expect verdicts.count(verdict => verdict is :divisor_rounds_to_zero) >= 50
}

test "most random state compiles, and some of it has to be limited" {
  var rng = random.new(1), accepted = 0, limited = 0
  for _ in 0..200 {
    case = random_case(edit rng, :state)
    if check(case) is not :accepted(_) { continue }
    accepted += 1
    values = scaling.choose(parser.parse(case.text)).program.values
    limited += values.count(value => value.instruction is :limit(_, _))
  }

  expect accepted >= 100 and limited >= 20
}

test "an error that's said to run away really does" {
  formula = each("x^28000", "x^14000 * x^14001", "x^21000 / 1e-26")
  text = "word 8 input x in [1, 1.008] output y = {formula} within 1"
  expect check(Case { text, inputs: [], outputs: [] }) is :error_runs_away
}

// Each product adds its factors' scales, which once passed the coarsest with nothing to hold.
test "a value that's always zero doesn't run away" {
  (big_number, one) = (Number { digits: 3, exponent: 40 }, Number { digits: 1, exponent: 0 })
  x = Expression { ..combined(:add, constant(big_number), constant(one)), text: "x" }
  var y = each(
    combined(:multiply, constant(Number { digits: 0, exponent: 0 }), x),
    combined(:subtract, x, constant(big_number)),  // This is zero only on the controller.
  )
  for _ in 0..4 { y = combined(:square, y, y) }

  text = "word 16 input x in [3e40, 3e40 + 1] output y = {y.text} within 1"
  expect check(Case { text, inputs: [x], outputs: [y] }) is :accepted(_)
}

test "the shares are right in the example, and in a bound of a single grain" {
  tiny = "word 8 input x in [0, 1e-60] output y = x^8 within 1"
  declared = parser.parse(each(example.utf8_lossy(), tiny))
  check_ranking(declared, compiled.compile(declared).program)
}
