import ./parser
import ./scaling

// The inputs a, b and c each have a step of 1. The output is wide enough not to be rounded.
fn ranking(expression: Str, bits: Int = 32) -> List<Text> {
  file_ranking("""
    word 8 accumulator 32
    input a in [0, 100] input b in [0, 100] input c in [0, 100]
    output y = {expression} within 0 bits {bits}
    """)
}

fn file_ranking(text: Str) -> List<Text> {
  declared = parser.parse(text)
  scaled = scaling.choose(declared)
  Blame(scaled.program).culprits(scaled.values[declared.outputs[0].node]).map(culprit => {
    origin = declared.origins[scaled.program.values[culprit.value].node]
    "{origin.text}: {culprit.share.to_fixed(3)}"
  })
}

test "a rounding counts by how much it's amplified" {
  expect ranking("a + 6 * b - 3 * c") == ["b: 0.600", "c: 0.300", "a: 0.100"]
}

test "a rounding counts once for each path to the output, and a tie goes to the earlier one" {
  expect ranking("c + b + a + c") == ["c: 0.500", "a: 0.250", "b: 0.250"]
}

test "an operation is named when its own result is rounded" {
  // The sum is rounded to a step of 8, which adds 4 to the inputs' 2.5 and 0.5.
  expect ranking("5 * a + b", 8) == ["5 * a + b: 0.571", "a: 0.357", "b: 0.071"]
}

test "what doesn't add to the bound isn't named" {
  expect ranking("max(a, 2 * b)") == ["b: 1.000"]
  expect ranking("0 * a").is_empty() and ranking("0.5").is_empty()
}

// w has a step of 8, so it's the worse operand, and its low end rounds to 0, 8 or 16.
test "the worse operand is left out just when it loses both as a real and as an integer" {
  (x_high, w_low) = (each(6..=10), each(3, 7, 8, 9, 13))
  choice = each(
    "min(x, w)",
    "min(w, x)",
    "max(-x, -w)",
    "max(-w, -x)",
    "clamp(x, 0, w)",
    "clamp(-x, -w, 0)",
    "clamp(w, 0, x)",
    "clamp(-w, -x, 0)",
  )
  loses = x_high <= w_low and x_high <= (w_low + 4) / 8 * 8
  expect file_ranking("""
    word 8 input x in [0, {x_high}] input w in [{w_low}, 1000]
    output y = {choice} within 0 bits 16
    """)
    == [if loses { "x: 1.000" } else { "w: 1.000" }]
}

test "of two operands that are always equal, one still counts" {
  expect file_ranking(
    "word 8 input x in [0.3, 0.3] output y = {each("min", "max")}(x, 0.3) within 0"
  ) == ["x: 1.000"]
}

test "roundings share what's left of a bound that the ranges cut down" {
  // a and b bring 4 and 12 to the min, which can't be off by more than 1. c adds 0.5.
  expect ranking("min(8 * a + 24 * b, 1) + c") == ["b: 0.500", "c: 0.333", "a: 0.167"]
  expect ranking("min(a, 0)").is_empty()
}

test "a factor's rounding counts by the size of the other factor" {
  // a is off by 1/2, times 3. b is off by 1/64, times 120. That's 1.5 and 1.875.
  expect file_ranking("""
    word 8 input a in [-120, 10] input b in [0, 3]
    output y = {each("a * b", "b * a", "abs(a) * -b")} within 0 bits 16
    """)
    == ["b: 0.556", "a: 0.444"]
}

test "a square counts its operand twice" {
  expect ranking("a^2 + 50 * b") == ["a: 0.800", "b: 0.200"]
}

test "a quotient has its own rounding, and its operands' count most at the smallest divisor" {
  // a is off by 1/2, over 4. b is off by 1/16, times 100 over 4^2. The dividend has scale 8 and the
  // divisor 3, so truncating loses 1/32. In 64ths, that's 8, 25 and 2.
  expect file_ranking("""
    word 8 input a in [0, 100] input b in {each("[4, 10]", "[-10, -4]")}
    output y = a / b within 0 bits 16
    """)
    == ["b: 0.714", "a: 0.229", "a / b: 0.057"]
}

// This has the shape of the example's gain schedule. In 256ths of the output's unit:
// - speed is off by 1/2, times a gain of 1, times 3, which is 384.
// - blade is off by 1/32. At a divisor of 1 that moves the gain by as much, times 120: 960.
// - 1 + blade reaches 8, so it's rounded to a step of 1/8. That's 1/16, times 120: 1920.
// - The quotient has scale 14 - 3, so truncating loses 1/2048, times 120: 15.
// - Storing it as the gain rounds it to a step of 1/64. That's 1/128, times 120: 240.
// - Storing the correction rounds it to a step of 1/2. That's 1/4, times 3: 192.
// These add up to 3711.
test "shares pass through a chain of named values" {
  expect file_ranking("""
    word 8 input speed in [30, 100] input blade in [0, 7]
    let excess = speed - 60
    let gain = 1 / (1 + blade)
    let correction = excess * gain
    output y = 3 * correction within 0 bits 16
    """)
    == [
      "1 + blade: 0.517",
      "blade: 0.259",
      "speed: 0.103",
      "1 / (1 + blade): 0.065",
      "excess * gain: 0.052",
      "1 / (1 + blade): 0.004",
    ]
}
