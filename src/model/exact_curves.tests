// Random curves, and their exact values.
import random { Rng }
import ./expressions { Expression, Number, combined, constant, pick, random_literal }
import ./fractions { Fraction }

pub data ExactCurve { text: Text, points: List<(Fraction, Fraction)> }

pub fn ExactCurve.at(self, x: Fraction) -> Fraction {
  next = @points.find_where(point => x.is_at_most(point.0)) else return @points[@points.size - 1].1
  if next == 0 { return @points[0].1 }
  ((x0, y0), (x1, y1)) = (@points[next - 1], @points[next])
  y0.add(y1.subtract(y0).multiply(x.subtract(x0)).multiply(x1.subtract(x0).invert()))
}

// The ends of a range, and the curve's Xs between them. The curve's extremes are among these.
pub fn ExactCurve.corners(self, low: Fraction, high: Fraction) -> List<Fraction> {
  @points.map(point => point.0).filter(x => low.is_at_most(x) and x.is_at_most(high)) + [low, high]
}

pub fn looked_up(curve: ExactCurve, name: Str, x: Expression) -> Expression {
  Expression { text: "{name}({x.text})", samples: x.samples.map(sample => curve.at(try sample)) }
}

pub type Trend = never_falls | never_rises | wanders

// The Xs are spread around `start`. Some points are inexact, and some are far closer than a step.
pub fn random_curve(edit rng: Rng, name: Str, start: Number, trend: Trend) -> ExactCurve {
  three = constant(Number { digits: 3, exponent: 0 })
  var x = constant(Number { ..start, digits: start.digits + rng.below(600) - 400 })
  var y = constant(Number { digits: rng.below(41) - 20, exponent: -1 })
  var points = List<(Expression, Expression)>()
  for _ in 0..2 + rng.below(7) {
    blurred = combined(:multiply, combined(:divide, y, three), three)
    points.push((x, pick(edit rng, [y, blurred])))

    exponent = start.exponent + pick(edit rng, [0, 0, 0, 0, -2, -9, 3])
    gap = constant(Number { digits: 1 + rng.below(500), exponent })
    x = combined(:add, x, pick(edit rng, [gap, combined(:divide, gap, three)]))

    change =
      pick(edit rng, [random_literal(edit rng), Number { digits: rng.below(9), exponent: -1 }])
    rises = trend == :never_falls or (trend == :wanders and rng.below(2) == 0)
    y = combined(if rises { :add } else { :subtract }, y, constant(Number {
      ..change,
      digits: change.digits.abs(),
    }))
  }

  ExactCurve {
    text: "curve {name} = {points.map(((a, b)) => "({a.text}, {b.text})").join(", ")}",
    points: points.filter_map(((a, b)) => (try a.samples[0], try b.samples[0])),
  }
}
