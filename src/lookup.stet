// A curve's points as the controller holds them, and the integer that it looks up in them.
import big { Integer }
import ./curve { Curve, Point, Span }
import ./fixed { Scale }
import ./range { Range }
import ./real { is_at_most, zero }
import ./source { Bits, Machine }

pub data Entry { x: Integer, y: Integer }

pub data Scales { x: Scale, y: Scale }

// Points that round together stay as entries with the same X.
pub type Table {
  pub readonly entries: List<Entry>,
  pub readonly scales: Scales,
  pub readonly machine: Machine,
}

// The scales have to leave room for the entries, and for interpolating between them.
pub fn Table.new(exact: Curve, span: Span, scales: Scales, machine: Machine) -> Table {
  entries = List.filled_by(span.last - span.first + 1, i => Entry {
    x: fixed.nearest(exact.points[span.first + i].x.low, scales.x),
    y: fixed.nearest(exact.heights[span.first + i], scales.y),
  })

  if not are_usable(entries, machine) { panic("the chosen scales leave a lookup no room") }
  Table { entries, scales, machine }
}

fn are_usable(entries: [Entry], machine: Machine) -> Bool {
  not entries.is_empty()
    and entries.all(entry => fits(entry.x, machine.word) and fits(entry.y, machine.word))
    and every i in 1..entries.size {
      (p, q) = (entries[i - 1], entries[i])
      is_at_most(p.x, q.x) and can_interpolate(q.x.sub(p.x), q.y.sub(p.y), machine)
    }
}

// A segment's width and rise are a divisor and a factor, so each is a word.
pub fn can_interpolate(width: Integer, rise: Integer, machine: Machine) -> Bool {
  fits(width, machine.word)
    and fits(rise, machine.word)
    and fits(width.mul(rise), machine.accumulator)
}

fn fits(number: Integer, bits: Bits) -> Bool { fixed.fits(Range.point(number), bits) }

// What the controller computes for the argument n.
pub spec fn Table.result_for(self, n: Int) -> Int {
  (first, last) = (0, @entries.size - 1)
  if n <= @x(first) { return @y(first) }
  if n >= @x(last) { return @y(last) }

  low = @search(first, last, n)
  (along, width, rise) = (n - @x(low), @x(low + 1) - @x(low), @y(low + 1) - @y(low))
  if width == 0 { @y(low) } else { @y(low) + rise * along / width }
}

// Halves the entries from `low` to `high` until two are left, and gives the first one's position.
pub spec fn Table.search(self, low: Int, high: Int, n: Int) -> Int {
  decreases high - low

  if high - low <= 1 { return low }
  middle = low + (high - low) / 2
  if n < @x(middle) { @search(low, middle, n) } else { @search(middle, high, n) }
}

pub spec fn Table.x(self, i: Int) -> Int {
  if @entries.get(i) is some(entry) { entry.x.value() } else { 0 }
}

pub spec fn Table.y(self, i: Int) -> Int {
  if @entries.get(i) is some(entry) { entry.y.value() } else { 0 }
}

fn Table.at(self, n: Integer) -> Integer {
  (first, last) = (@entries[0], @entries[@entries.size - 1])
  if is_at_most(n, first.x) { return first.y }
  if is_at_most(last.x, n) { return last.y }

  next = @entries.partition_point(entry => is_at_most(entry.x, n))
  (p, q) = (@entries[next - 1], @entries[next])
  p.y.add(real.divide(q.y.sub(p.y).mul(n.sub(p.x)), q.x.sub(p.x), :down))
}

pub fn Table.range_over(self, arguments: Range) -> Range {
  var results = Range.point(@at(arguments.low)).hull(Range.point(@at(arguments.high)))
  for entry in @entries {
    if is_at_most(arguments.low, entry.x) and is_at_most(entry.x, arguments.high) {
      results = results.hull(Range.point(entry.y))
    }
  }

  results
}

// How far a lookup may be from the exact curve's value, in grains, and where that comes from.
pub data Errors { interpolation: Integer, points: Integer, argument: Integer }

// Before it's truncated, a result lies part of the way between two entries. The place that's as far
// between their exact points is on the curve, and is off by no more than the entries are. So its X
// is within `distance` of the real argument.
pub fn Table.errors(self, points: [Point], argument_bound: Integer) -> Errors {
  require points.size == @entries.size

  x_error = largest_error(points.map(point => point.x), @entries.map(entry => entry.x), @scales.x)
  y_error = largest_error(points.map(point => point.y), @entries.map(entry => entry.y), @scales.y)
  distance = argument_bound.add(x_error)
  change = curve.change_over(points, distance)
  argument = if distance.is_zero() {
    zero
  } else {
    real.divide(change.mul(argument_bound), distance, :floor)
  }

  Errors {
    interpolation: if @divides_evenly() { zero } else { fixed.step(@scales.y) },
    points: y_error.add(change).sub(argument),
    argument,
  }
}

fn largest_error(reals: [Range], integers: [Integer], scale: Scale) -> Integer {
  step = fixed.step(scale)
  var largest = zero
  for i, exact in reals {
    largest = real.greater(largest, exact.subtract(Range.point(integers[i].mul(step))).magnitude())
  }

  largest
}

// True if no interpolation has anything to truncate.
fn Table.divides_evenly(self) -> Bool {
  every i in 1..@entries.size {
    (p, q) = (@entries[i - 1], @entries[i])
    (width, rise) = (q.x.sub(p.x), q.y.sub(p.y))
    width.is_zero() or real.divide(rise, width, :down).mul(width) == rise
  }
}
