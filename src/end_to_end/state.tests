// What's printed for an output that feeds an input.
import server/scenarios { run_command }
import ../main { refused, translate, with_tool }
import ../report { Refused }
import ./printed { table_row }

test "state comes back at its input's scale, and inside its integers" {
  (inputs, formula, row) = each(
    ("s in [0.002, 100] input c in [-1e7, 1e7]", "clamp(s + c, 0.002, 100)", "16 8 [1, 25600]"),
    (
      "s in [0, 160] bits 32 input x in [0, 160]",
      "0.9844 * s + 0.0156 * x",
      "32 23 [0, 1342177280]",
    ),
    ("s in [0, 0.9999] input c in [-1e7, 1e7]", "clamp(s + c, 0, 0.9999)", "16 15 [0, 32765]"),
  )
  code = translate("word 16 input {inputs} output next = {formula} within 1000 feeds s", "control")
  expect table_row(code, "input   s") == row
  expect table_row(code, "output  next") == row
}

test "state that rounding may take past one end is limited at just that end" {
  formulas = """
    word 16
    input s in [0, 160] bits 32
    input x in [0, 160]
    output next = 0.9844 * s + 0.0156 * x within 0.01 feeds s
    """
  code = translate(formulas, "control")
  expect code.contains("""
    //         name  range     bits  scale  integers
    // input   s     [0, 160]    32     23  [0, 1342177280]
    // input   x     [0, 160]    16      7  [0, 20480]
    // output  next  [0, 160]    32     23  [0, 1342177280]
    //
    // next: error at most 0.004822, within the accepted 0.01
    //    79.7%  rounding s to a step of 2^-7, at 2:7
    //    18.3%  rounding the constant 0.9844 to a step of 2^-15, at 4:15
    //     1.3%  rounding the input x to a step of 2^-7, at 3:7
    //     0.7%  rounding the constant 0.0156 to a step of 2^-19, at 4:28
    //     0.0%  rounding 0.0156 * x to a step of 2^-23, at 4:35
    //     0.0%  1 other rounding

    """)
  expect code.ends_with("""
    void control_step(
      int32_t in_s,
      int16_t in_x,
      int32_t *out_next
    ) \{
      const int16_t t2 = 32257;                               // 16 bits, scale 15: 0.9844
      const int16_t t3 = (in_s >> 16) + ((in_s >> 15) & 1);   // 16 bits, scale 7: s
      const int32_t t4 = (int32_t)t2 * t3;                    // 32 bits, scale 22: 0.9844 * s
      const int16_t t5 = 8179;                                // 16 bits, scale 19: 0.0156
      const int32_t t6 = (int32_t)t5 * in_x;                  // 32 bits, scale 26: 0.0156 * x
      const int32_t t7 = t4 * ((int32_t)1 << 1);              // 32 bits, scale 23: 0.9844 * s
      const int32_t t8 = (t6 >> 3) + ((t6 >> 2) & 1);         // 32 bits, scale 23: 0.0156 * x
      const int32_t t9 = t7 + t8;                             // 32 bits, scale 23: 0.9844 * s + 0.0156 * x
      const int32_t t10 = t9 > 1342177280 ? 1342177280 : t9;  // 32 bits, scale 23: 0.9844 * s + 0.0156 * x
      const int32_t v_next = t10;                             // 32 bits, scale 23: next
      *out_next = v_next;
    }

    """)
}

test "feeds changes no text if the output already fits" {
  formulas = """
    word 16
    input total in [0, 90]
    input change in [-1, 1]
    output next = clamp(total + change, 0, 90) within 0.01
    """
  code = translate("{formulas} feeds total", "control")
  expect code == translate(formulas, "control")
  expect table_row(code, "output  next") == "16 8 [0, 23040]"
    and code.contains("next: error at most 0.003937,")
}

test "a later formula reads state as it's returned" {
  formulas = """
    word 16 input g in [0.002, 100] input c in [-1e7, 1e7]
    output next = clamp(g + c, 0.002, 100) within 1000 feeds g
    output y = 1 / next within 0
    """
  expect translate(formulas, "control") fails Refused { message, .. }
    and message == "y may be off by more than is accepted"
}

test "state that gives no scale takes the one that its input gives" {
  formulas = """
    word 16
    input total in [0, 90] bits 32 scale 16
    input change in [-1, 1]
    output next = clamp(total + change, 0, 90) within 0.01 feeds total
    """
  code = translate(formulas, "control")
  expect code.contains("""
    // input   total   [0, 90]    32     16  [0, 5898240]
    // input   change  [-1, 1]    16     14  [-16384, 16384]
    // output  next    [0, 90]    32     16  [0, 5898240]
    //
    // next: error at most 0.00003815, within the accepted 0.01
    //    80.0%  rounding the input change to a step of 2^-14, at 3:7
    //    20.0%  rounding the input total to a step of 2^-16, at 2:7
    """)
  expect code.contains("control_total_scale = 16,") and code.contains("control_next_scale = 16,")
}

test "state may only give the scale that its input has, whether that's given or chosen" {
  (on_input, scale) = each((" scale 4", 4), ("", 8))
  start = "word 16\ninput total in [0, 90]{on_input}\noutput next = total / 3 within 1"
  expect translate("{start} scale {scale} feeds total", "control")
    == translate("{start} feeds total", "control")

  other = scale + each(-1, 1)
  expect translate("{start} scale {other} feeds total", "control") fails Refused {
    offset,
    message,
    ..,
  }
    and start[offset..].starts_with("next")
    and message
      == "next has scale {other}, but feeds total, which has scale {scale}, so give them the same one"
}

test "state that gives another scale is refused at its name" with scenarios {
  with_tool(() => {
    formulas =
      "word 16\ninput total in [0, 90]\noutput next = total / 2 within 1 scale 4 feeds total\n"
    expect run_command("", input: formulas) == refused(
      "<stdin>:3:8: next has scale 4, but feeds total, which has scale 8, so give them the same one"
    )
  })
}
