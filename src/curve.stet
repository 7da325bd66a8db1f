// A curve in real numbers: straight lines between its points, and flat beyond the first and last.
import big { Integer }
import ./range { Range }
import ./real { is_at_most }

// In grains. These are ranges, since a constant such as 1/3 isn't a whole number of grains.
pub data Point { x: Range, y: Range }

pub fn Point.is_before(self, next: Point) -> Bool { not is_at_most(next.x.low, @x.high) }

pub type Curve { pub readonly points: List<Point> }

pub fn Curve.new(take points: List<Point>) -> Curve {
  require points.size >= 2
  require every i in 1..points.size { points[i - 1].is_before(points[i]) }

  Curve { points }
}

// The positions of some neighbouring points, including both ends.
pub data Span { first: Size, last: Size }

// The points that decide the curve's value for this argument. That may be just one.
pub fn Curve.span(self, argument: Range) -> Span {
  at_or_below = @points.partition_point(point => is_at_most(point.x.high, argument.low))
  below_high = @points.partition_point(point => not is_at_most(argument.high, point.x.low))
  Span { first: max(at_or_below - 1, 0), last: min(below_high, @points.size - 1) }
}

pub fn Curve.points_for(self, argument: Range) -> [Point] {
  span = @span(argument)
  @points[span.first..span.last + 1]
}

// From the least to the greatest value that the curve takes over the argument's range.
pub fn Curve.range_over(self, argument: Range) -> Range {
  points = @points_for(argument)
  if points.size == 1 { return points[0].y }

  var values = segment_range(points[0], points[1], argument)
  for i in 2..points.size {
    values = values.hull(segment_range(points[i - 1], points[i], argument))
  }

  values
}

// The argument is least far along the segment if the Xs are at their highest, and furthest if
// they're at their lowest.
fn segment_range(p: Point, q: Point, argument: Range) -> Range {
  earliest = blend(p.y, q.y, argument.low.sub(p.x.high), q.x.high.sub(p.x.high))
  latest = blend(p.y, q.y, argument.high.sub(p.x.low), q.x.low.sub(p.x.low))
  earliest.hull(latest)
}

// Goes `along` parts in `width` of the way from one value to another, and stops at either.
fn blend(from: Range, to: Range, along: Integer, width: Integer) -> Range {
  if is_at_most(along, real.zero) { return from }
  if is_at_most(width, along) { return to }
  from.times(width.sub(along)).add(to.times(along)).over(width, :floor, :ceiling)
}
