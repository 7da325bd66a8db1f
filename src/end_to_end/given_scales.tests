// What's printed for inputs and outputs that give their scales.
import server/scenarios { run_command }
import ../main { refused, translate, with_tool }
import ../report { Refused }
import ./printed { bound_of }

test "an input and an output are passed at the scales that they give" {
  formulas = "word 16\ninput blade in [0, 90] scale 4\noutput y = 0.3 * blade within 0.05 scale 5\n"
  expect translate(formulas, "control") == """
    // Generated by fixpoint. At scale s, the integer n stands for n / 2^s. The bounds below hold if
    // each input is inside its range, and is rounded to the nearest integer at its scale.
    //
    //         name   range    bits  scale  integers
    // input   blade  [0, 90]    16      4  [0, 1440]
    // output  y      [0, 27]    16      5  [0, 864]
    //
    // y: error at most 0.02528, within the accepted 0.05
    //    61.8%  rounding 0.3 * blade to a step of 2^-5, at 3:16
    //    37.1%  rounding the input blade to a step of 2^-4, at 2:7
    //     1.1%  rounding the constant 0.3 to a step of 2^-16, at 3:12

    #include <stdint.h>

    // (n >> k) + ((n >> (k - 1)) & 1) is n / 2^k, rounded to the nearest. It needs no spare bit.
    _Static_assert((-3 >> 1) == -2, "a right shift has to keep the sign");

    enum \{
      control_blade_scale = 4,
      control_y_scale = 5,
    };

    void control_step(
      int16_t in_blade,
      int16_t *out_y
    ) \{
      const int16_t t1 = 19661;                          // 16 bits, scale 16: 0.3
      const int32_t t2 = (int32_t)t1 * in_blade;         // 32 bits, scale 20: 0.3 * blade
      const int16_t t3 = (t2 >> 15) + ((t2 >> 14) & 1);  // 16 bits, scale 5: 0.3 * blade
      const int16_t v_y = t3;                            // 16 bits, scale 5: y
      *out_y = v_y;
    }

    """
}

test "a scale may be negative, and an output that's finer than it needs is shifted left" {
  code = translate(
    "word 16\ninput power in [0, 5000] scale -2\noutput y = power within 2 scale 1\n",
    "control",
  )
  expect code.contains("""
    // input   power  [0, 5000]    16     -2  [0, 1250]
    // output  y      [0, 5000]    16      1  [0, 10000]
    //
    // y: error at most 2, within the accepted 2
    //   100.0%  rounding the input power to a step of 2^2, at 2:7
    """)
  expect code.contains("  control_power_scale = -2,\n  control_y_scale = 1,\n")
  expect code.contains("t1 = in_power * ((int16_t)1 << 3);")
}

test "giving the scales that the compiler would choose changes nothing, even for one named scale" {
  formulas = "word 8\ninput scale in [0, 3] scale 5\noutput y = 0.3 * scale within 0.02 scale 7\n"
  code = translate(formulas, "control")
  expect code == translate(formulas.replace(" scale 5", "").replace(" scale 7", ""), "control")
  expect code.contains("  control_scale_scale = 5,\n  control_y_scale = 7,\n")
}

test "a later formula reads an output at the scale that it gives" {
  formulas = "word 16 input x in [0, 90] output a = x within 1 scale 0 output y = a within 1"
  expect bound_of(formulas) == 0.502
}

test "a scale that's too coarse is refused with the usual report" {
  (on_input, on_output, cause) = each(
    (" scale 4", "", "rounding the input speed to a step of 2^-4, at 2:7"),
    ("", " scale -2", "rounding 2330 * speed^2 to a step of 2^2, at 3:22"),
  )
  formulas = "word 16\ninput speed in [0.7, 1.6]{on_input}\noutput torque = 2330 * speed^2 within 1{on_output}"
  expect translate(formulas, "control") fails Refused { message, report, .. }
    and message == "torque may be off by more than is accepted"
    and report.contains(cause)
}

test "a scale that's too fine is refused, with the finest that fits" with scenarios {
  with_tool(() => {
    formulas = "word 16\ninput blade in [0, 130] scale 8\noutput y = blade within 1"
    expect run_command("", input: formulas) == refused(
      "<stdin>:2:7: blade may overflow its 16 bits at scale 8: the finest scale that fits is 7"
    )
  })
}
