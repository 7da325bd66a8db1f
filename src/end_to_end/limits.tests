// What a min, a max or a clamp does to a bound.
import ../main { translate }
import ../report { Refused }
import ./printed { bound_of }

// The clamp can't be off by more than 2, however steep its operand is.
test "an error that a clamp cuts off isn't counted" {
  formulas = """
    word 16 input speed in [-100, 100] input demand in [0, 10]
    let direction = clamp(10000 * speed, -1, 1)
    output torque = demand + 0.001 * direction within 0.005
    """
  expect translate(formulas, "control").contains("torque: error at most 0.002489, within")
}

test "an operand that can't win is neither counted nor named" {
  formulas =
    "word 16\ninput x in [0, 1]\ninput w in [1000, 30000]\noutput y = min(x, w) within 0.001"
  expect translate(formulas, "control").contains("""
    // y: error at most 0.00003052, within the accepted 0.001
    //   100.0%  rounding the input x to a step of 2^-14, at 2:7

    #include
    """)
}

test "a far limit that can't win leaves the bound as it was" {
  (machine, formula) = each(
    ("word 16", "clamp(x, 0, 100)"),
    ("word 16", "clamp(x, 0, 1e9)"),
    ("word 16 accumulator 16", "min(x, 100)"),
    ("word 16 accumulator 16", "max(x, w)"),
  )
  inputs = "input x in [0, 1] input w in [-30000, -1000]"
  expect bound_of("{machine} {inputs} output y = {formula} within 1") == 0.00003052
}

test "an operand that can't win is left out if it's far, but still compared if it's finer" {
  formulas = """
    word 16
    input x in [0, 1]
    output far = min(x, 1e9) within 0.001
    output fine = max(x, -0.001) within 0.001
    """
  code = translate(formulas, "control")
  expect code.contains("""
    //         name  range   bits  scale  integers
    // input   x     [0, 1]    16     14  [0, 16384]
    // output  far   [0, 1]    16     14  [0, 16384]
    // output  fine  [0, 1]    16     14  [0, 16384]
    //
    // far: error at most 0.00003052, within the accepted 0.001
    //   100.0%  rounding the input x to a step of 2^-14, at 2:7
    //
    // fine: error at most 0.00006104, within the accepted 0.001
    //    50.0%  rounding the input x to a step of 2^-14, at 2:7
    //    50.0%  rounding max(x, -0.001) to a step of 2^-14, at 4:15

    """)
  expect code.ends_with("""
    void control_step(
      int16_t in_x,
      int16_t *out_far,
      int16_t *out_fine
    ) \{
      const int16_t t1 = in_x;                          // 16 bits, scale 14: min(x, 1e9)
      const int16_t v_far = t1;                         // 16 bits, scale 14: far
      const int32_t t3 = in_x * ((int32_t)1 << 10);     // 32 bits, scale 24: x
      const int16_t t4 = -16777;                        // 16 bits, scale 24: -0.001
      const int32_t t5 = t3 > t4 ? t3 : t4;             // 32 bits, scale 24: max(x, -0.001)
      const int16_t t6 = (t5 >> 10) + ((t5 >> 9) & 1);  // 16 bits, scale 14: max(x, -0.001)
      const int16_t v_fine = t6;                        // 16 bits, scale 14: fine
      *out_far = v_far;
      *out_fine = v_fine;
    }

    """)
}

// w has a step of 8, so 1.5 rounds to 0.
test "an operand that can win only after rounding still counts" {
  formulas = "word 8\ninput x in [0, 1]\ninput w in [1.5, 1000]\noutput y = min(x, w) within 0.1"
  expect translate(formulas, "control") fails Refused { report, .. }
    and report.contains("100.0%  rounding the input w")
}
