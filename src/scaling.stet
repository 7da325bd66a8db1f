// Chooses where each value's binary point sits, and inserts the shifts. Each value gets the finest
// scale that its word allows, unless the file gives one, and nothing is rounded until a word or the
// accumulator demands it.
import big { Integer }
import ./fixed { Scale, max_scale }
import ./formula { Binary, NodeId, Unary }
import ./lookup { Scales, Table }
import ./program { ConstantKind, Instruction, Program, Rejection, ValueId }
import ./range { Range }
import ./real
import ./source { Bits, GivenScale, Machine, Source }

// Products add their factors' scales, so a value that's always zero could pass the coarsest scale
// with no error to blame. From this one, it can still be multiplied by 1e100.
const min_zero_scale = program.min_scale / 4

// `values` has the result of each node that isn't constant.
pub data Scaled { program: Program, values: Map<NodeId, ValueId> }

// The program so far has the divisor, so that the roundings that led to it can be named.
pub type Refusal =
  | divisor_rounds_to_zero(division: NodeId, divisor: ValueId, so_far: Program)
  | error_runs_away(NodeId)
  | scale_too_fine(node: NodeId, given: GivenScale, finest: Scale)
  | state_scale_differs(output: NodeId, given: GivenScale, input: NodeId, input_scale: Scale)

type Chooser {
  machine: Machine,
  program: Program,
  values: Map<NodeId, ValueId> = Map(),
  rescaled: Map<(NodeId, Scale), ValueId> = Map(),
}

pub fn choose(declared: Source) -> Scaled {
  claim if succeeds { result.program.formula == declared.formula }

  var chooser = Chooser { machine: declared.machine, program: Program(declared.formula) }
  outputs = Map.of(declared.outputs, output => (output.node, output))
  for node, origin in declared.origins {
    if origin.is_constant { continue }
    bits = origin.bits else declared.machine.word
    value = match declared.formula.nodes[node].operation {
      :input(_) => chooser.input(node, bits, origin.scale)
      :number(_) => panic("a number is constant")
      :unary(:keep, operand) if outputs.get(node)?.feeds is some(input) =>
        chooser.feed(node, operand, input, origin.scale)
      :unary(:keep, operand) => chooser.store(node, operand, bits, outputs.has(node), origin.scale)
      :unary(operator, operand) => chooser.unary(node, operator, operand)
      :binary(operator, left, right) => match operator {
        :add | :subtract => chooser.sum(node, operator, left, right)
        :multiply => chooser.product(node, left, right)
        :divide => chooser.quotient(node, left, right)
        :min | :max => chooser.choice(node, operator, left, right)
      }
      :lookup(_, argument, _) => chooser.look_up(node, argument)
    }

    chooser.values[node] = value
  }

  Scaled { program: chooser.program, values: chooser.values }
}

fn Chooser.input(edit self, node: NodeId, bits: Bits, given: GivenScale?) -> ValueId {
  reals = @program.formula.nodes[node].range
  finest = finest_scale(reals.magnitude(), bits, scale => fixed.nearest_integers(reals, scale))
  @emit(node, :input(given_or_finest(node, given, finest)), bits)
}

// Any scale that's finer than `finest` would overflow the node's word.
fn given_or_finest(node: NodeId, given: GivenScale?, finest: Scale) -> Scale {
  scale = given else return finest
  if scale > finest { fail Refusal.scale_too_fine(node, scale, finest) }
  scale
}

// An output that gives no scale fills its word, as an input does.
fn Chooser.store(
  edit self,
  node: NodeId,
  operand: NodeId,
  bits: Bits,
  is_output: Bool,
  given: GivenScale?,
) -> ValueId {
  finest = if is_output { @room(operand, bits) } else { @narrowed(operand, bits) }
  value = @value_at(operand, given_or_finest(node, given, finest))
  @emit(node, :unary(:keep, value), bits)
}

// State is returned as its input takes it, so that the caller can copy it back.
fn Chooser.feed(
  edit self,
  node: NodeId,
  operand: NodeId,
  input: NodeId,
  given: GivenScale?,
) -> ValueId {
  state = @program.values[@values[input]]
  if given is some(scale) and scale != state.scale {
    fail Refusal.state_scale_differs(node, scale, input, state.scale)
  }

  value = @value_inside(operand, state.scale, state.range)
  @emit(node, :unary(:keep, value), state.bits)
}

fn Chooser.unary(edit self, node: NodeId, operator: Unary, operand: NodeId) -> ValueId {
  value = @values[operand]
  @emit(node, :unary(operator, value), @program.values[value].bits)
}

fn Chooser.sum(edit self, node: NodeId, operator: Binary, left: NodeId, right: NodeId) -> ValueId {
  scale = @common_scale(operator, left, right)
  @binary(node, operator, left, scale, right, scale)
}

// The operands of a sum, a difference, a min or a max need the same scale. That's the finer of
// their own, if the accumulator has room.
fn Chooser.common_scale(self, operator: Binary, left: NodeId, right: NodeId) -> Scale {
  wide = @machine.accumulator
  wanted = max(@own_scale(left), @own_scale(right))
  var scale: Scale = min(wanted, min(@room(left, wide), @room(right, wide)))
  while not fixed.fits(@result_range(operator, left, scale, right, scale), wide) { scale -= 1 }
  scale
}

// A constant counts as having a word's precision.
fn Chooser.own_scale(self, node: NodeId) -> Scale {
  @narrowed(node, if @values.has(node) { @machine.accumulator } else { @machine.word })
}

// A min or a max compares its operands, unless making room for one that can't win would round the
// other. Then it copies that other.
fn Chooser.choice(
  edit self,
  node: NodeId,
  operator: Binary,
  left: NodeId,
  right: NodeId,
) -> ValueId {
  scale = @common_scale(operator, left, right)
  for (operand, other) in [(left, right), (right, left)] {
    if @should_copy(node, operator, operand, other, scale) {
      value = @value_at(operand, @own_scale(operand))
      return @emit(node, :winner(value))
    }
  }

  @binary(node, operator, left, scale, right, scale)
}

// True if the operand always wins, in real numbers and at its own scale, but the common scale would
// round it.
fn Chooser.should_copy(
  self,
  node: NodeId,
  operator: Binary,
  operand: NodeId,
  other: NodeId,
  common: Scale,
) -> Bool {
  if not @program.formula.is_won_by(node, operand) { return false }
  own = @own_scale(operand)
  @loses_precision(operand, own, common)
    and formula.always_wins(operator, @range_at(operand, own), @range_at(other, own))
}

// A single integer, such as zero, may be just as exact at a coarser scale.
fn Chooser.loses_precision(self, node: NodeId, from: Scale, to: Scale) -> Bool {
  if to >= from { return false }
  integers = @range_at(node, from)
  integers.low != integers.high or fixed.shifted_left(@range_at(node, to), from - to) != integers
}

// Each factor is a word. If the product is still too wide, the longer factor gives up bits first.
fn Chooser.product(edit self, node: NodeId, left: NodeId, right: NodeId) -> ValueId {
  var a = @narrowed(left, @machine.word), b = @narrowed(right, @machine.word)
  loop {
    is_too_fine = a + b > max_scale
    product = @result_range(:multiply, left, a, right, b)
    if not is_too_fine and fixed.fits(product, @machine.accumulator) { break }

    left_gives = if is_too_fine {
      a > b
    } else {
      length(@range_at(left, a).magnitude()) > length(@range_at(right, b).magnitude())
    }

    if left_gives or left == right { a -= 1 }
    if not left_gives or left == right { b -= 1 }
  }

  @binary(node, :multiply, left, a, right, b)
}

// The dividend fills the accumulator, and the quotient has the bits that the divisor leaves. So the
// smallest divisor gets half of them at most.
fn Chooser.quotient(edit self, node: NodeId, left: NodeId, right: NodeId) -> ValueId {
  wide = @machine.accumulator
  var b = @narrowed(right, @machine.word)
  while length(@range_at(right, b).least_magnitude()) > wide / 2 { b -= 1 }

  divisor = @range_at(right, b)
  if divisor.includes_zero() {
    value = @value_at(right, b)
    fail Refusal.divisor_rounds_to_zero(node, value, @program)
  }

  // Dividing by a power of two only moves the binary point, so extra bits would gain nothing.
  is_exact = length(divisor.magnitude()) == 1
  a = if is_exact { @narrowed(left, wide) } else { @room(left, wide) }
  @binary(node, :divide, left, min(a, max_scale + b), right, b)
}

// The held points fill their words. The argument is only compared until it's between two of them,
// so it may fill the accumulator.
fn Chooser.look_up(edit self, node: NodeId, argument: NodeId) -> ValueId {
  (exact, held) = (@program.formula.curve_of(node), @program.formula.held_span(node))
  xs = held.part_of(exact.points).map(point => point.x.low)
  ys = held.part_of(exact.heights)

  x_scale = min(scale_to_hold(xs, @machine.word), @room(argument, @machine.accumulator))
  var scales = Scales { x: x_scale, y: scale_to_hold(ys, @machine.word) }
  for i in 1..xs.size {
    make_room(edit scales, xs[i].sub(xs[i - 1]), ys[i].sub(ys[i - 1]).abs(), @machine)
  }

  rounded = Table(exact, held, scales, @machine)
  value = @value_at(argument, scales.x)
  @emit(node, :lookup(rounded, value))
}

fn scale_to_hold(numbers: [Integer], bits: Bits) -> Scale {
  var all = Range.point(numbers[0])
  for number in numbers { all = all.hull(Range.point(number)) }
  finest_scale(all.magnitude(), bits, scale => {
    Range { low: fixed.nearest(all.low, scale), high: fixed.nearest(all.high, scale) }
  })
}

// Coarsens the scales until a segment can be interpolated, wherever rounding puts its ends. So it
// still can be after a later segment has coarsened them more. The longer factor gives up bits
// first.
fn make_room(edit scales: Scales, real_width: Integer, real_rise: Integer, machine: Machine) {
  loop {
    width = real.divide(real_width, fixed.step(scales.x), :ceiling)
    rise = real.divide(real_rise, fixed.step(scales.y), :ceiling)
    if lookup.can_interpolate(width, rise, machine) { return }
    if length(width) > length(rise) { scales.x -= 1 } else { scales.y -= 1 }
  }
}

fn Chooser.result_range(
  self,
  operator: Binary,
  left: NodeId,
  a: Scale,
  right: NodeId,
  b: Scale,
) -> Range {
  program.binary_range(operator, @range_at(left, a), @range_at(right, b)) catch _ {
    panic("only a division is turned down")
  }
}

fn Chooser.binary(
  edit self,
  node: NodeId,
  operator: Binary,
  left: NodeId,
  a: Scale,
  right: NodeId,
  b: Scale,
) -> ValueId {
  left_value = @value_at(left, a)
  right_value = @value_at(right, b)
  @emit(node, :binary(operator, left_value, right_value))
}

// The finest scale at which the node fits in `bits`, even if that takes a left shift.
fn Chooser.room(self, node: NodeId, bits: Bits) -> Scale {
  magnitude = if @values.get(node) is some(id) {
    @program.values[id].range.magnitude().mul(fixed.step(@program.values[id].scale))
  } else {
    @program.formula.nodes[node].range.magnitude()
  }

  finest_scale(magnitude, bits, scale => @range_at(node, scale))
}

// The same, but without low bits that would always be zero.
fn Chooser.narrowed(self, node: NodeId, bits: Bits) -> Scale {
  scale = @room(node, bits)
  if @values.get(node) is some(id) {
    value = @program.values[id]
    if value.is_always_zero() { return max(value.scale, min_zero_scale) }
    return min(scale, value.scale)
  }

  // Zero is exact at every scale, but a constant that only rounds to zero has no bits to spare.
  if @program.formula.nodes[node].range.magnitude().is_zero() { return 0 }
  zeros = @range_at(node, scale).low.magnitude.trailing_zeros() else return scale
  scale - zeros
}

// `magnitude` is in grains. It only tells the search where to start.
fn finest_scale(magnitude: Integer, bits: Bits, range_at: fn(Scale) -> Range) -> Scale {
  var scale: Scale = min(bits - (length(magnitude) - length(real.one)), max_scale)
  while not fixed.fits(range_at(scale), bits) { scale -= 1 }
  scale
}

fn length(number: Integer) -> Int { number.magnitude.bit_length() }

// The integers that `value_at` would give.
fn Chooser.range_at(self, node: NodeId, scale: Scale) -> Range {
  id = @values.get(node) else {
    grains = @program.formula.nodes[node].range.low
    return Range.point(real.divide(grains, fixed.step(scale), :half_even))
  }

  value = @program.values[id]
  if scale >= value.scale {
    fixed.shifted_left(value.range, scale - value.scale)
  } else {
    fixed.shifted_right(value.range, value.scale - scale)
  }
}

// Returns the node's value at this scale, and adds a shift or a constant if there's none yet.
fn Chooser.value_at(edit self, node: NodeId, scale: Scale) -> ValueId {
  computed = @values.get(node)
  if computed is some(id) and @program.values[id].scale == scale { return id }
  if @rescaled.get((node, scale)) is some(id) { return id }

  range = @range_at(node, scale)
  instruction: Instruction = match computed {
    none => :constant(range.low, scale, :rounded_constant)
    // A value that comes out as zero may be more than a word's shift away.
    some(id) if range.magnitude().is_zero() => :constant(real.zero, scale, :rescaled_zero(id))
    some(id) => {
      count = scale - @program.values[id].scale
      if count > 0 { :shift_left(id, count) } else { :shift_right(id, -count) }
    }
  }

  value = @emit(node, instruction)
  @rescaled[(node, scale)] = value
  value
}

// The same, but limited to the `allowed` integers, if rounding may take it outside them.
fn Chooser.value_inside(edit self, node: NodeId, scale: Scale, allowed: Range) -> ValueId {
  integers = @range_at(node, scale)
  if integers.is_inside(allowed) { return @value_at(node, scale) }

  // The part of a left shift that would overflow the accumulator has to come after the limit.
  limit_scale = min(scale, @room(node, @machine.accumulator))
  rest = scale - limit_scale
  limits = allowed.over(fixed.power_of_two(rest), :ceiling, :floor)

  // If the limits leave one integer or none, there's nothing to compute.
  kept = @range_at(node, limit_scale).clamp(limits)
  if kept.low == kept.high {
    nearest = integers.clamp(allowed)
    kind: ConstantKind = if @values.get(node) is some(id) {
      :limited_state(id)
    } else {
      :rounded_constant
    }

    return @emit(node, :constant(nearest.low.add(nearest.high).shr(1), scale, kind))
  }

  unlimited = @value_at(node, limit_scale)
  limited = @emit(node, :limit(unlimited, limits))
  if rest == 0 { limited } else { @emit(node, :shift_left(limited, rest)) }
}

// Without `bits`, the value gets a word if that's enough, and otherwise the accumulator.
fn Chooser.emit(edit self, node: NodeId, instruction: Instruction, bits: Bits? = none) -> ValueId {
  {
    fits_word = fixed.fits(@program.range_of(node, instruction), @machine.word)
    @program.add(
      node,
      instruction,
      bits else if fits_word { @machine.word } else { @machine.accumulator },
    )
  } catch rejection {
    if rejection is :out_of_scale { fail Refusal.error_runs_away(node) }
    panic("a chosen instruction was turned down: {rejection}")
  }
}
