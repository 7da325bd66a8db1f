// A plain model of the controller, on which any overflow fails the test.
import big { Integer }
import ../lookup { Table }
import ../program { Value }
import ../real
import ../source { Source }
import ./fractions { Fraction, held, power, whole }

// Returns every integer that the controller computes. `inputs` are in the order that they're
// declared, and an input's tie goes as `ties` says.
pub fn run(values: [Value], inputs: [Fraction], ties: Round) -> List<i128> {
  var integers = List<i128>(), inputs_read = 0
  for value in values {
    integer: i128 = match value.instruction {
      :input(scale) => {
        scaled = inputs[inputs_read].multiply(power(2, scale))
        inputs_read += 1
        scaled.top.div_rounded(scaled.bottom, ties)?.to_i128() else panic("an input is too wide")
      }
      :constant(number, _, _) => number.to_i128() else panic("a constant is too wide")
      :shift_left(a, count) => integers[a] * (i128(1) << count)
      :shift_right(a, count) => (integers[a] >> count) + ((integers[a] >> (count - 1)) & 1)
      :limit(a, limits) => {
        (some(low), some(high)) =
          (limits.low.to_i128(), limits.high.to_i128()) else panic("a limit is too wide")
        integers[a].clamp(low, high)
      }
      :unary(:keep, a) | :winner(a) => integers[a]
      :unary(:negate, a) => -integers[a]
      :unary(:abs, a) => integers[a].abs()
      :binary(:add, a, b) => integers[a] + integers[b]
      :binary(:subtract, a, b) => integers[a] - integers[b]
      :binary(:multiply, a, b) => integers[a] * integers[b]
      :binary(:divide, a, b) => integers[a] / integers[b]
      :binary(:min, a, b) => min(integers[a], integers[b])
      :binary(:max, a, b) => max(integers[a], integers[b])
      :lookup(rounded, a) => run_lookup(rounded, integers[a])
    }

    expect integer.abs() < i128(1) << (value.bits - 1)
    integers.push(integer)
  }

  integers
}

// Tries each segment in turn, where the controller would search.
fn run_lookup(rounded: Table, n: i128) -> i128 {
  points = rounded.entries.map(entry => (in_word(entry.x, rounded), in_word(entry.y, rounded)))
  if n <= points[0].0 { return points[0].1 }
  for i in 1..points.size {
    ((x0, y0), (x1, y1)) = (points[i - 1], points[i])
    if n >= x1 { continue }

    product = (y1 - y0) * (n - x0)
    expect max(x1 - x0, (y1 - y0).abs()) < i128(1) << (rounded.machine.word - 1)
    expect product.abs() < i128(1) << (rounded.machine.accumulator - 1)
    return y0 + product / (x1 - x0)
  }

  points[points.size - 1].1
}

fn in_word(number: Integer, rounded: Table) -> i128 {
  expect number.magnitude.bit_length() < rounded.machine.word
  number.to_i128() else panic("a word has 64 bits at most")
}

// The program keeps to the word sizes that were declared.
pub fn check_words(declared: Source, values: [Value]) {
  word_limit = whole(2).pow(declared.machine.word - 1)
  for value in values {
    expect value.bits <= declared.machine.accumulator
    word_operands: List<Size> = match value.instruction {
      :binary(:multiply, a, b) => [a, b]
      :binary(:divide, _, b) => [b]
      else => []
    }

    expect word_operands.all(id => values[id].range.magnitude().compare(word_limit) < 0)

    if value.instruction is :lookup(rounded, _) { expect rounded.machine == declared.machine }
    if value.instruction is :input(_) | :unary(:keep, _) {
      expect value.bits == declared.origins[value.node].bits
    }
  }
}

// Copies the state back unchanged for a few cycles, which `run` checks as it does the first.
pub fn check_cycles(values: [Value], output: Size, input: Size, take inputs: List<Fraction>) {
  (next, state) = (values[output], values[input])
  expect (next.bits, next.scale) == (state.bits, state.scale)

  position = values[..input].count(value => value.instruction is :input(_))
  for _ in 0..3 {
    integer = Integer.from_i128(run(values, inputs, :half_up)[output])
    expect real.is_at_most(state.range.low, integer) and real.is_at_most(integer, state.range.high)
    inputs[position] = held(integer, state.scale)
  }
}
