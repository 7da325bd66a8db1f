import ./parser
import ./scaling

// The inputs a, b and c each have a step of 1. The output is wide enough not to be rounded.
fn ranking(expression: Str, bits: Int = 32) -> List<Text> {
  declared = parser.parse("""
    word 8 accumulator 32
    input a in [0, 100] input b in [0, 100] input c in [0, 100]
    output y = {expression} within 0 bits {bits}
    """)
  scaled = scaling.choose(declared)
  Blame(scaled.program).culprits(scaled.values[declared.outputs[0].node]).map(culprit => {
    origin = declared.origins[scaled.program.values[culprit.value].node]
    "{origin.text}: {culprit.share.to_fixed(3)}"
  })
}

test "a rounding counts by how much it's amplified" {
  expect ranking("a + 6 * b - 3 * c") == ["b: 0.600", "c: 0.300", "a: 0.100"]
}

test "a rounding counts once for each path to the output, and a tie goes to the earlier one" {
  expect ranking("c + b + a + c") == ["c: 0.500", "a: 0.250", "b: 0.250"]
}

test "an operation is named when its own result is rounded" {
  // The sum is rounded to a step of 8, which adds 4 to the inputs' 2.5 and 0.5.
  expect ranking("5 * a + b", 8) == ["5 * a + b: 0.571", "a: 0.357", "b: 0.071"]
}

test "what doesn't add to the bound isn't named" {
  expect ranking("max(a, 2 * b)") == ["b: 1.000"]
  expect ranking("0 * a").is_empty() and ranking("0.5").is_empty()
}
