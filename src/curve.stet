// A curve in real numbers: straight lines between its points, and flat beyond the first and last.
import big { Integer }
import ./range { Fraction, Range, size }
import ./real { is_at_most }

part proofs/curve

// In grains. These are ranges, since a constant such as 1/3 isn't a whole number of grains.
pub data Point { x: Range, y: Range }

pub fn Point.is_before(self, next: Point) -> Bool { not is_at_most(next.x.low, @x.high) }

// `heights` has one number from each point's Y, which is the one that gets rounded.
pub type Curve { pub readonly points: List<Point>, pub readonly heights: List<Integer> }
  claim @points.size >= 2 and are_in_order(@points)
  claim @heights.size == @points.size and are_steady(@heights, @points)

pub spec fn are_in_order(points: [Point]) -> Bool {
  every i in 1..points.size { points[i - 1].x.high.value() < points[i].x.low.value() }
}

pub fn Curve.new(take points: List<Point>) -> Curve {
  require points.size >= 2
  require every i in 1..points.size { points[i - 1].is_before(points[i]) }

  Curve { heights: steady_heights(points), points }
}

// The ranges of equal Ys may differ, as those of 0.5 and 1 / 3 * 1.5 do. Rounding their ends could
// then make a flat curve dip. So a height only changes when the next range leaves it no choice, and
// going backward first finds one to start from.
fn steady_heights(points: [Point]) -> List<Integer> {
  claim result.size == points.size and are_steady(result, points)

  var height = real.zero, heights = List<Integer>()
  for i, point in reverse points {
    invariant leaves_room(height.value(), points, i)

    height = point.y.nearest_to(height)
  }

  for i, point in points {
    invariant heights.size == i and leaves_room(height.value(), points, i)
    invariant every trend: Trend {
      if trend.may_fit(points) {
        trend.orders(heights)
          and every earlier in heights { trend.allows(earlier.value(), height.value()) }
      }
    }

    height = point.y.nearest_to(height)
    heights.push(height)
  }

  heights
}

// A curve as it really is. Each X and Y is a number of grains over the same `bottom`.
pub spec data Polyline { spots: List<Spot>, bottom: Int }

pub spec data Spot { x: Int, y: Int }

pub spec fn Polyline.is_in(self, points: [Point]) -> Bool {
  @bottom > 0
    and @spots.size == points.size
    and every i, point in points { @spots[i].is_in(@bottom, point) }
}

pub spec fn Spot.is_in(self, bottom: Int, point: Point) -> Bool {
  point.x.has(Fraction { top: @x, bottom }) and point.y.has(Fraction { top: @y, bottom })
}

// True if the curve's value at x is y. These have the same bottom.
pub spec fn Polyline.passes(self, x: Fraction, y: Fraction) -> Bool {
  is_on(@magnified(x.bottom).spots, Spot { x: x.top, y: y.top }.times(@bottom))
}

pub spec fn Spot.times(self, factor: Int) -> Spot { Spot { x: @x * factor, y: @y * factor } }

// The same curve, over a larger bottom.
pub spec fn Polyline.magnified(self, factor: Int) -> Polyline {
  Polyline { spots: @spots.map(spot => spot.times(factor)), bottom: @bottom * factor }
}

pub spec fn is_on(spots: [Spot], z: Spot) -> Bool {
  any i in 0..=spots.size { is_on_piece(spots, i, z) }
}

// Piece i ends at spot i. The first and the last pieces are the flat ones.
pub spec fn is_on_piece(spots: [Spot], i: Int, z: Spot) -> Bool {
  match (spots.get(i - 1), spots.get(i)) {
    (some(p), some(q)) => is_between(p, q, z)
    (none, some(first)) => z.x <= first.x and z.y == first.y
    (some(last), none) => z.x >= last.x and z.y == last.y
    (none, none) => false
  }
}

pub spec fn is_between(p: Spot, q: Spot, z: Spot) -> Bool {
  p.x <= z.x <= q.x and (z.y - p.y) * (q.x - p.x) == (q.y - p.y) * (z.x - p.x)
}

pub type Trend = never_falls | never_rises

pub spec fn Trend.allows(self, earlier: Int, later: Int) -> Bool {
  if self == :never_falls { earlier <= later } else { earlier >= later }
}

pub spec fn Polyline.keeps_to(self, trend: Trend) -> Bool {
  every j in 0..@spots.size {
    every i in 0..j { trend.allows(@spots[i].y, @spots[j].y) }
  }
}

// The positions of some neighbouring points, including both ends.
//
// A lookup has two spans. The deciding one, below, gives its real range. The held one has the
// points that go in the controller, and may leave out a point that only the compiler's own rounding
// reaches (see `Ends.span_to_hold`).
pub data Span { first: Size, last: Size }

// The span's part of a list that has an item for each point.
pub fn Span.part_of<T>(self, items: [T]) -> [T] { items[@first..@last + 1] }

// The points that may decide the curve's value for this argument. That may be just one.
fn Curve.deciding_span(self, argument: Range) -> Span {
  claim result.surrounds(@points, argument)

  at_or_below = @points.partition_point(point => is_at_most(point.x.high, argument.low))
  below_high = @points.partition_point(point => not is_at_most(argument.high, point.x.low))
  Span { first: max(at_or_below - 1, 0), last: min(below_high, @points.size - 1) }
}

pub fn Curve.deciding_points(self, argument: Range) -> [Point] {
  @deciding_span(argument).part_of(@points)
}

// From the least to the greatest value that the curve takes over the argument's range.
pub fn Curve.range_over(self, argument: Range) -> Range {
  claim every line: Polyline, x: Fraction, y: Fraction {
    if line.is_in(@points) and line.passes(x, y) and argument.has(x) and y.bottom == x.bottom {
      result.has(y)
    }
  } by {
    (span, z) = (@deciding_span(argument), Spot { x: x.top, y: y.top }.times(line.bottom))
    span_is_enough(self, span, argument, line, x, y)
    line_is_covered(
      result,
      @deciding_points(argument),
      argument,
      line.magnified(x.bottom).cut_to(span),
      z,
    )
    magnifying_keeps_member(result, y.top, y.bottom, line.bottom)
  }

  range_through(@deciding_points(argument), argument)
}

// How far the curve may be, over the argument's range, from one that has only the held points.
pub fn Curve.change_beyond(self, held: Span, argument: Range) -> Integer {
  claim every line: Polyline, x: Fraction, y: Fraction {
    if line.is_in(@points) and line.passes(x, y) and argument.has(x) and y.bottom == x.bottom {
      line.is_near_height(line.end_passed(held, x), y, result.value())
    }
  } by {
    if line.end_passed(held, x) is some(i) {
      passing_is_in_range(line.spots[i], line.bottom, @points[i], argument, x)
    }
  }

  below = Range { low: argument.low, high: @points[held.first].x.high }
  above = Range { low: @points[held.last].x.low, high: argument.high }
  real.greater(
    if held.first > 0 { @change_from(held.first, below) } else { real.zero },
    if held.last < @points.size - 1 { @change_from(held.last, above) } else { real.zero },
  )
}

// How far the curve gets from a point's Y, over a stretch beside that point. That may be empty.
fn Curve.change_from(self, point: Size, stretch: Range) -> Integer {
  claim result.value() >= 0
  claim every line: Polyline, x: Fraction, y: Fraction {
    if line.is_in(@points)
        and line.passes(x, y)
        and stretch.has(x)
        and y.bottom == x.bottom
        and stretch.low.value() < stretch.high.value() {
      line.is_near_height(point, y, result.value())
    }
  } by {
    heights_are_near(
      @range_over(stretch),
      @points[point].y,
      y,
      Fraction { top: line.spots[point].y, bottom: line.bottom },
      result.value(),
    )
  }

  if is_at_most(stretch.high, stretch.low) { return real.zero }
  @range_over(stretch).subtract(@points[point].y).magnitude()
}

fn range_through(points: [Point], argument: Range) -> Range {
  claim covers_segments(result, points, points.size, argument)
  claim if points.size == 1 { result == points[0].y }

  if points.size == 1 { return points[0].y }

  var values = segment_range(points[0], points[1], argument)
  for i in 2..points.size {
    invariant covers_segments(values, points, i, argument)

    spec before = values
    segment = segment_range(points[i - 1], points[i], argument)
    values = values.hull(segment)
    prove every j in 1..i + 1 { covers_segment(values, points[j - 1], points[j], argument) } by {
      wider_covers_segment(
        if j < i { before } else { segment },
        values,
        points[j - 1],
        points[j],
        argument,
      )
    }
  }

  values
}

// The argument is least far along the segment if the Xs are at their highest, and furthest if
// they're at their lowest.
fn segment_range(p: Point, q: Point, argument: Range) -> Range {
  claim covers_segment(result, p, q, argument)

  earliest = blend(p.y, q.y, argument.low.sub(p.x.high), q.x.high.sub(p.x.high))
  latest = blend(p.y, q.y, argument.high.sub(p.x.low), q.x.low.sub(p.x.low))
  values = earliest.hull(latest)
  spec (low, high) = (argument.low.value(), argument.high.value())
  proof wider_has_blend(earliest, values, p.y, q.y, low - p.x.high.value(), q.x.high.value() - low)
  proof wider_has_blend(latest, values, p.y, q.y, high - p.x.low.value(), q.x.low.value() - high)
  values
}

// Goes `along` parts in `width` of the way from one value to another, and stops at either.
fn blend(from: Range, to: Range, along: Integer, width: Integer) -> Range {
  claim has_blend(result, from, to, along.value(), width.value() - along.value())

  if is_at_most(along, real.zero) { return from }
  if is_at_most(width, along) { return to }
  from.times(width.sub(along)).add(to.times(along)).over(width, :floor, :ceiling)
}

// Wherever the points really are, a move of `distance` changes the curve by no more than `limit`.
pub spec fn changes_at_most(points: [Point], distance: Int, limit: Int) -> Bool {
  opaque

  every line: Polyline, z: Spot, w: Spot {
    if line.is_in(points) and line.has_move(z, w, distance) {
      size(w.y - z.y) <= limit * line.bottom
    }
  }
}

pub spec fn Polyline.has_move(self, z: Spot, w: Spot, distance: Int) -> Bool {
  is_on(@spots, z) and is_on(@spots, w) and size(w.x - z.x) <= distance * @bottom
}

// The most that the curve through these points can change, when its argument moves by `distance`.
// The steepest slope overstates that for a segment that's narrower than the move, so those are also
// tried as jumps.
pub fn change_over(points: [Point], distance: Integer) -> Integer {
  proved require are_in_order(points)
  claim changes_at_most(points, distance.value(), result.value())

  real.lesser(
    change_with_jumps(points, distance, real.zero),
    change_with_jumps(points, distance, distance),
  )
}

// A segment that's no wider than `jump_width` counts by its rise, and not by its slope. A move
// can't cross any other, so it meets only one run of such jumps.
fn change_with_jumps(points: [Point], distance: Integer, jump_width: Integer) -> Integer {
  proved require are_in_order(points), jump_width.value() == 0 or jump_width == distance
  claim changes_at_most(points, distance.value(), result.value())

  var by_slope = real.zero, by_jumps = real.zero, run = real.zero
  spec var runs: List<Int> = [0]
  for i in 1..points.size {
    invariant runs.size == i and runs[i - 1] == run.value()
    invariant if jump_width.value() == 0 { run.value() == 0 }
    invariant by_slope.value() >= 0 and every total in runs { 0 <= total <= by_jumps.value() }
    invariant slope_of(by_slope, distance).covers(points, runs)

    (p, q) = (points[i - 1], points[i])
    (width, rise) = (q.x.low.sub(p.x.high), q.y.subtract(p.y).magnitude())
    spec before = slope_of(by_slope, distance)
    if is_at_most(width, jump_width) {
      run = run.add(rise)
      by_jumps = real.greater(by_jumps, run)
    } else {
      run = real.zero
      by_slope = real.greater(by_slope, real.divide(rise.mul(distance), width, :ceiling))
    }

    prove rise.value() == largest_rise(p, q)
    proof covers_one_more(before, slope_of(by_slope, distance), points, runs, run.value())
    spec runs += [run.value()]
  }

  proof change_is_limited(slope_of(by_slope, distance), points, runs, by_jumps.value())
  by_slope.add(by_jumps)
}
