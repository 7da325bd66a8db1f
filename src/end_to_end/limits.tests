// What a min, a max or a clamp does to a bound.
import ../main { translate }
import ../report { Refused }
import ./printed { bound_of }

// The clamp can't be off by more than 2, however steep its operand is.
test "an error that a clamp cuts off isn't counted" {
  formulas = """
    word 16 input speed in [-100, 100] input demand in [0, 10]
    let direction = clamp(10000 * speed, -1, 1)
    output torque = demand + 0.001 * direction within 0.005
    """
  expect translate(formulas, "control").contains("torque: error at most 0.002489, within")
}

test "an operand that can't win is neither counted nor named" {
  formulas =
    "word 16\ninput x in [0, 1]\ninput w in [1000, 30000]\noutput y = min(x, w) within 0.001"
  expect translate(formulas, "control").contains("""
    // y: error at most 0.00003052, within the accepted 0.001
    //   100.0%  rounding the input x to a step of 2^-14, at 2:7

    #include
    """)
}

test "a far limit that can't win leaves the bound as it was" {
  (machine, formula) = each(
    ("word 16", "clamp(x, 0, 100)"),
    ("word 16", "clamp(x, 0, 1e9)"),
    ("word 16 accumulator 16", "min(x, 100)"),
    ("word 16 accumulator 16", "max(x, w)"),
  )
  inputs = "input x in [0, 1] input w in [-30000, -1000]"
  expect bound_of("{machine} {inputs} output y = {formula} within 1") == 0.00003052
}

// w has a step of 8, so 1.5 rounds to 0.
test "an operand that can win only after rounding still counts" {
  formulas = "word 8\ninput x in [0, 1]\ninput w in [1.5, 1000]\noutput y = min(x, w) within 0.1"
  expect translate(formulas, "control") fails Refused { report, .. }
    and report.contains("100.0%  rounding the input w")
}
