// A second calculation of each bound, and of the roundings' shares in it. It's here to check
// program.stet and blame.stet, so it mustn't be merged with them, however alike they look.
import big { Integer }
import ../blame { Blame }
import ../bound { Bound }
import ../fixed
import ../formula { Binary }
import ../lookup { Table }
import ../program { Program, Value }
import ../range { Range }
import ../real
import ../source { Source }
import ./fractions { Fraction, held, in_reals, power, whole }

// For each value, every rounding is named once, with its share, and the largest come first.
pub fn check_ranking(declared: Source, program: Program) {
  blamed = Blame(program)
  for id, account in forward_accounts(declared, program.values) {
    expect account.bound == program.values[id].bound

    culprits = blamed.culprits(id)
    causes = culprits.map(
      culprit => culprit.points_of.map(curve => program.values.size + curve) else culprit.value
    )

    // Two shares of about a grain can multiply to less than any float, and then needn't be named.
    expected =
      account.shares.keys().filter(cause => account.shares[cause] > 0.0 or causes.has(cause))
    expect causes.sorted() == expected.sorted()
    expect every i, culprit in culprits {
      (culprit.share - account.shares[causes[i]]).abs() < 1e-12
    }

    expect every i in 1..culprits.size { culprits[i - 1].share >= culprits[i].share }
  }
}

// A value's bound in grains, and the share of it that each rounding has. The curves' points are
// numbered after the values.
data Account { bound: Integer, shares: Map<Size, F64> }

// The compiler passes shares backward from an output. This carries each rounding forward, and
// reads none of the compiler's bounds.
fn forward_accounts(declared: Source, values: [Value]) -> List<Account> {
  var accounts = List<Account>()
  for id, value in values {
    var parts = gains(declared, values, value).map(((operand, gain)) => {
      (operand, real.divide(accounts[operand].bound.mul(gain.top), gain.bottom, :ceiling))
    })

    if value.instruction is :binary(operator, a, b) and operator is :min | :max {
      parts.remove(
        if cannot_win(declared, operator, values[b], values[a]) {
          1
        } else if cannot_win(declared, operator, values[a], values[b]) {
          0
        } else if real.is_at_most(parts[1].1, parts[0].1) {
          1
        } else {
          0
        }
      )
    }

    var roundings: List<(Size, Integer)> = [(id, own_rounding(declared, values, accounts, value))]
    if value.instruction is :lookup(rounded, a) {
      errors = lookup_errors(declared, value, rounded, accounts[a])
      parts.push((a, errors.from_left))
      roundings.push((values.size + declared.formula.curve_id_of(value.node), errors.from_points))
    }

    var bound = whole(0), shares = Map<Size, F64>()
    for (_, part) in roundings + parts { bound = bound.add(part) }

    // What only passes a zero on keeps its bound, but is no cause of it.
    if zero_passed_on(declared, values, value) is some(zero)
        and not accounts[zero].bound.is_zero() {
      roundings.clear()
      parts = [(zero, bound)]
    }

    for (cause, own) in roundings {
      if not own.is_zero() { shares[cause] = ratio(own, bound) }
    }

    for (operand, part) in parts {
      if part.is_zero() { continue }
      for cause, share in accounts[operand].shares {
        shares.get_or_insert(cause, 0.0) += share * ratio(part, bound)
      }
    }

    bound = real.lesser(bound, furthest_apart(declared, value))
    accounts.push(Account { bound, shares: if bound.is_zero() { Map() } else { shares } })
  }

  accounts
}

fn ratio(part: Integer, total: Integer) -> F64 {
  part.divide_to_float(total) else panic("a part is no larger than its total")
}

// How far an instruction's own rounding may move its result, in grains.
fn own_rounding(declared: Source, values: [Value], accounts: [Account], value: Value) -> Integer {
  step = fixed.step(value.scale)
  match value.instruction {
    :input(_) | :shift_right(_, _) => step.shr(1)
    :constant(_, _, _) => furthest_apart(declared, value)
    :limit(a, limits) => {
      reals = declared.formula.nodes[value.node].range
      covered_low = limits.low.mul(step).sub(accounts[a].bound)
      covered_high = limits.high.mul(step).add(accounts[a].bound)
      real.greater(whole(0), real.greater(covered_low.sub(reals.low), reals.high.sub(covered_high)))
    }
    :binary(:divide, _, b) if values[b].range.magnitude() != whole(1) => step
    :shift_left(_, _) | :unary(_, _) | :binary(_, _, _) | :winner(_) => whole(0)
    :lookup(rounded, a) => lookup_errors(declared, value, rounded, accounts[a]).own
  }
}

// How far any of a value's integers is from any of its real values, in grains.
fn furthest_apart(declared: Source, value: Value) -> Integer {
  (reals, step) = (declared.formula.nodes[value.node].range, fixed.step(value.scale))
  real.greater(value.range.high.mul(step).sub(reals.low), reals.high.sub(value.range.low.mul(step)))
}

// How much an instruction may amplify each of its operands' errors.
fn gains(declared: Source, values: [Value], value: Value) -> List<(Size, Fraction)> {
  same = power(2, 0)
  match value.instruction {
    :input(_) | :constant(_, _, _) | :lookup(_, _) => []
    :shift_left(a, _) | :shift_right(a, _) | :limit(a, _) | :unary(_, a) | :winner(a) => [(a, same)]
    :binary(:add | :subtract | :min | :max, a, b) => [(a, same), (b, same)]
    :binary(:multiply, a, b) => [
      (a, largest_real(declared, values[b])),
      (b, held(values[a].range.magnitude(), values[a].scale)),
    ]
    :binary(:divide, a, b) => {
      inverse = held(values[b].range.least_magnitude(), values[b].scale).invert()
      [(a, inverse), (b, largest_real(declared, value).multiply(inverse))]
    }
  }
}

fn largest_real(declared: Source, value: Value) -> Fraction {
  in_reals(declared.formula.nodes[value.node].range.magnitude())
}

// At no ends of their ranges does `operand` beat `other`, in real numbers or as integers.
fn cannot_win(declared: Source, operator: Binary, operand: Value, other: Value) -> Bool {
  nodes = declared.formula.nodes
  winning_sign = if operator == :min { -1 } else { 1 }
  [(nodes[operand.node].range, nodes[other.node].range), (operand.range, other.range)].all(
    ((a, b)) => [a.low, a.high].all(x => [b.low, b.high].all(y => x.sub(y).sign() != winning_sign))
  )
}

// These are the compiler's own parts, with the argument's held to the steepest slope that it
// reaches.
fn lookup_errors(declared: Source, value: Value, rounded: Table, argument: Account) -> Bound {
  :lookup(id, node, _) = declared.formula.nodes[value.node].operation else panic("this is a lookup")
  (points, reals) = (declared.formula.curves[id].points, declared.formula.nodes[node].range)
  var most = whole(0)
  for i in 1..points.size {
    (p, q) = (points[i - 1], points[i])
    if real.is_at_most(q.x.high, reals.low) or real.is_at_most(reals.high, p.x.low) { continue }
    (rise, width) = (q.y.subtract(p.y).magnitude(), q.x.subtract(p.x).least_magnitude())
    most = real.greater(most, real.divide(argument.bound.mul(rise), width, :ceiling))
  }

  var errors = rounded.bound(declared.formula.held_points(value.node), argument.bound)
  expect real.is_at_most(errors.from_left, most)

  beyond = declared.formula.curves[id].change_beyond(declared.formula.held_span(value.node), reals)
  edit part = if argument.bound.is_zero() { errors.from_points } else { errors.from_left }
  part = part.add(beyond)
  errors
}

// The value that's always zero, if this one only rescales, limits, multiplies, divides or looks it
// up.
fn zero_passed_on(declared: Source, values: [Value], value: Value) -> Size? {
  zero = Range.point(whole(0))
  source = try match value.instruction {
    :constant(_, _, _) if not declared.origins[value.node].is_constant =>
      values.find_where(other => other.node == value.node)
    :binary(:multiply, a, b) => some(if values[a].range == zero { a } else { b })
    :binary(:divide, a, _) => some(a)
    :lookup(_, a) if value.range == zero => {
      curve = declared.formula.curve_of(value.node)
      if curve.range_over(zero).includes_zero() { some(a) } else { none }
    }
    else => none
  }

  if values[source].range == zero { source } else { none }
}
