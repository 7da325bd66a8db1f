// A curve's points as the controller holds them, and the integer that it looks up in them.
import big { Integer }
import ./bound { Bound }
import ./curve { Curve, Point, Polyline, Span, Spot, Trend, is_on }
import ./fixed { Scale, step_size }
import ./range { Fraction, Range, size, whole }
import ./real { is_at_most, zero }
import ./source { Bits, Machine }

part proofs/lookup

pub data Entry { x: Integer, y: Integer }

pub data Scales { x: Scale, y: Scale }

// Points that round together stay as entries with the same X.
pub type Table {
  pub readonly entries: List<Entry>,
  pub readonly scales: Scales,
  pub readonly machine: Machine,
}
  claim @entries.size > 0
  claim every i in 1..@entries.size { @entries[i - 1].x.value() <= @entries[i].x.value() }
  claim have_room(@entries, @machine)

pub spec fn have_room(entries: [Entry], machine: Machine) -> Bool {
  opaque

  (every entry in entries {
    is_held(entry.x.value(), machine.word) and is_held(entry.y.value(), machine.word)
  })
    and every i in 1..entries.size {
      (p, q) = (entries[i - 1], entries[i])
      has_room(q.x.value() - p.x.value(), q.y.value() - p.y.value(), machine)
    }
}

pub spec fn has_room(width: Int, rise: Int, machine: Machine) -> Bool {
  is_held(width, machine.word)
    and is_held(rise, machine.word)
    and is_held(width * rise, machine.accumulator)
}

pub spec fn is_held(n: Int, bits: Bits) -> Bool { size(n) < big.power(2, bits - 1) }

// The scales have to leave room for the entries, and for interpolating between them.
pub fn Table.new(exact: Curve, span: Span, scales: Scales, machine: Machine) -> Table {
  // If the true curve never falls, or never rises, then neither do the table's results.
  claim every line: Polyline, trend: Trend {
    if line.is_in(exact.points) and line.keeps_to(trend) { result.keeps_to(trend) }
  } by {
    rounding_keeps_trend(result, exact, span.first, line, trend)
  }

  entries = List.filled_by(span.last - span.first + 1, i => Entry {
    x: fixed.nearest(exact.points[span.first + i].x.low, scales.x),
    y: fixed.nearest(exact.heights[span.first + i], scales.y),
  })

  if not are_usable(entries, machine) { panic("the chosen scales leave a lookup no room") }
  Table { entries, scales, machine }
}

fn are_usable(entries: [Entry], machine: Machine) -> Bool {
  claim if result { entries.size > 0 and have_room(entries, machine) }
  claim if result {
    every i in 1..entries.size { entries[i - 1].x.value() <= entries[i].x.value() }
  }

  not entries.is_empty()
    and entries.all(entry => fits(entry.x, machine.word) and fits(entry.y, machine.word))
    and every i in 1..entries.size {
      (p, q) = (entries[i - 1], entries[i])
      is_at_most(p.x, q.x) and can_interpolate(q.x.sub(p.x), q.y.sub(p.y), machine)
    }
}

// A segment's width and rise are a divisor and a factor, so each is a word.
pub fn can_interpolate(width: Integer, rise: Integer, machine: Machine) -> Bool {
  claim result == has_room(width.value(), rise.value(), machine)

  fits(width, machine.word)
    and fits(rise, machine.word)
    and fits(width.mul(rise), machine.accumulator)
}

fn fits(number: Integer, bits: Bits) -> Bool {
  claim result == is_held(number.value(), bits)

  fixed.fits(Range.point(number), bits)
}

// What the controller computes for the argument n. Each `require` below is proved, so this reads
// nothing outside the entries, and never divides by zero.
pub spec fn Table.result_for(self, n: Int) -> Int {
  opaque

  if n <= @x(0) { return @y(0) }
  if n >= @x(@last()) { return @y(@last()) }
  @interpolated(@search(0, @last(), n), n)
}

// Halves the entries from `low` to `high` until two are left, and gives the first one's position.
pub spec fn Table.search(self, low: Int, high: Int, n: Int) -> Int {
  require 0 <= low < high <= @last(), @x(low) <= n < @x(high)
  decreases high - low
  claim low <= result < high and @x(result) <= n < @x(result + 1)

  if high - low <= 1 { return low }
  middle = low + (high - low) / 2
  if n < @x(middle) { @search(low, middle, n) } else { @search(middle, high, n) }
}

pub spec fn Table.interpolated(self, i: Int, n: Int) -> Int {
  require 0 <= i < @last(), @width(i) > 0

  @y(i) + @rise(i) * (n - @x(i)) / @width(i)
}

pub spec fn Table.last(self) -> Int { @entries.size - 1 }

pub spec fn Table.x(self, i: Int) -> Int {
  require 0 <= i <= @last()

  @entries[i].x.value()
}

pub spec fn Table.y(self, i: Int) -> Int {
  require 0 <= i <= @last()

  @entries[i].y.value()
}

pub spec fn Table.width(self, i: Int) -> Int {
  require 0 <= i < @last()

  @x(i + 1) - @x(i)
}

pub spec fn Table.rise(self, i: Int) -> Int {
  require 0 <= i < @last()

  @y(i + 1) - @y(i)
}

pub spec fn Table.keeps_to(self, trend: Trend) -> Bool {
  opaque

  every m: Int, n: Int {
    if m <= n { trend.allows(@result_for(m), @result_for(n)) }
  }
}

// An argument beyond the entries is only compared with them.
pub proof fn no_interpolation_overflows(rounded: Table, n: Int) {
  require rounded.x(0) < n < rounded.x(rounded.last())
  claim {
    i = rounded.search(0, rounded.last(), n)
    (along, width, rise) = (n - rounded.x(i), rounded.width(i), rounded.rise(i))
    is_held(along, rounded.machine.word)
      and is_held(width, rounded.machine.word)
      and is_held(rise, rounded.machine.word)
      and is_held(rise * along, rounded.machine.accumulator)
      and is_held(rounded.result_for(n), rounded.machine.word)
  }

  found = rounded.search(0, rounded.last(), n)
  prove has_room(rounded.width(found), rounded.rise(found), rounded.machine)
  prove is_held(rounded.y(found), rounded.machine.word)
    and is_held(rounded.y(found + 1), rounded.machine.word)
  mul_monotonic(n - rounded.x(found), rounded.width(found), size(rounded.rise(found)))
}

fn Table.at(self, n: Integer) -> Integer {
  claim result.value() == @result_for(n.value())

  (first, last) = (@entries[0], @entries[@entries.size - 1])
  if is_at_most(n, first.x) { return first.y }
  if is_at_most(last.x, n) { return last.y }

  next = @entries.partition_point(entry => is_at_most(entry.x, n))
  (p, q) = (@entries[next - 1], @entries[next])
  gain = real.divide(q.y.sub(p.y).mul(n.sub(p.x)), q.x.sub(p.x), :down)
  proof segment_is_found(self, next - 1, n.value())
  proof range.truncates(
    gain.value(),
    @rise(next - 1) * (n.value() - @x(next - 1)),
    @width(next - 1),
  )
  p.y.add(gain)
}

pub fn Table.range_over(self, arguments: Range) -> Range {
  claim every n: Fraction {
    if arguments.has(n) and n.bottom == 1 { result.has(whole(@result_for(n.top))) }
  } by {
    result_is_covered(result, self, arguments, n.top)
  }

  var results = Range.point(@at(arguments.low)).hull(Range.point(@at(arguments.high)))
  for i, entry in @entries {
    // Between two entries the results only go one way, so any peak is at an entry.
    invariant has_corners(results, @entries, i, arguments)

    if is_at_most(arguments.low, entry.x) and is_at_most(entry.x, arguments.high) {
      results = results.hull(Range.point(entry.y))
    }
  }

  results
}

// If an integer is within `before` of an X on the true curve, its result is within `after` of the
// Y.
pub spec fn Table.follows(self, points: [Point], before: Int, after: Int) -> Bool {
  opaque

  every line: Polyline, z: Spot, n: Fraction {
    if line.is_in(points)
        and is_on(line.spots, z)
        and n.bottom == 1
        and is_near(n.top * step_size(@scales.x), z.x, line.bottom, before) {
      is_near(@result_for(n.top) * step_size(@scales.y), z.y, line.bottom, after)
    }
  }
}

pub spec fn is_near(grains: Int, top: Int, bottom: Int, bound: Int) -> Bool {
  size(grains * bottom - top) <= bound * bottom
}

// How far a lookup may be from the curve through `points`. Its own error is the interpolation's.
//
// Before it's truncated, a result lies part of the way between two entries. The place that's as far
// between their exact points is on the curve, and is off by no more than the entries are. So its X
// is within `distance` of the real argument.
pub fn Table.bound(self, points: [Point], argument_bound: Integer) -> Bound {
  require points.size == @entries.size
  proved require curve.are_in_order(points)
  claim @follows(points, argument_bound.value(), result.value())

  x_error = largest_error(points.map(point => point.x), @entries.map(entry => entry.x), @scales.x)
  y_error = largest_error(points.map(point => point.y), @entries.map(entry => entry.y), @scales.y)
  distance = argument_bound.add(x_error)
  change = curve.change_over(points, distance)
  argument = if distance.is_zero() {
    zero
  } else {
    real.divide(change.mul(argument_bound), distance, :floor)
  }

  interpolation = if @divides_evenly() { zero } else { fixed.step(@scales.y) }
  proof errors_add_up(self, points, Margins {
    argument: argument_bound.value(),
    x: x_error.value(),
    y: y_error.value(),
    change: change.value(),
    interpolation: interpolation.value(),
  })

  Bound { own: interpolation, from_left: argument, from_points: y_error.add(change).sub(argument) }
}

fn largest_error(reals: [Range], integers: [Integer], scale: Scale) -> Integer {
  proved require reals.size == integers.size
  claim every i, exact in reals {
    is_all_near(integers[i].value() * step_size(scale), exact, result.value())
  }

  step = fixed.step(scale)
  var largest = zero
  for i, exact in reals {
    invariant every j in 0..i {
      is_all_near(integers[j].value() * step_size(scale), reals[j], largest.value())
    }

    largest = real.greater(largest, exact.subtract(Range.point(integers[i].mul(step))).magnitude())
  }

  largest
}

// True if no interpolation has anything to truncate.
fn Table.divides_evenly(self) -> Bool {
  claim if result { @never_truncates() }

  every i in 1..@entries.size {
    (p, q) = (@entries[i - 1], @entries[i])
    has_whole_slope(q.x.sub(p.x), q.y.sub(p.y))
  }
}

// A jump counts, since nothing is interpolated in it.
fn has_whole_slope(width: Integer, rise: Integer) -> Bool {
  claim if result and width.value() > 0 { rise.value() % width.value() == 0 }

  width.is_zero() or real.divide(rise, width, :down).mul(width) == rise
}
