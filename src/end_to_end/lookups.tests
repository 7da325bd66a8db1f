// What's printed for curves and their lookups.
import ../main { translate }
import ../report { Refused }
import ./printed { bound_of }

const cp = "curve cp = (2, 0.02), (5, 0.35), (8, 0.485), (13, 0.22)"

// ratio is off by 2^-12 at most, times a slope of 0.11. 0.35 is rounded by 0.4 of a step.
test "a lookup is printed as its points, one search and one interpolation" {
  formulas = "word 16\n{cp}\ninput ratio in [2, 13]\noutput power = cp(ratio) within 0.0001"
  code = translate(formulas, "control")
  expect code.contains("""
    // power: error at most 0.00004822, within the accepted 0.0001
    //    55.7%  rounding the input ratio to a step of 2^-11, at 3:7
    //    31.6%  interpolating cp(ratio) to a step of 2^-16, at 4:16
    //    12.7%  rounding the points of cp, at 2:7
    """)
  expect code.ends_with("""
    // Looks n up in the points from low to high, by one search and one interpolation.
    static int16_t curve_control_lookup(
      const int16_t x[], const int16_t y[], int low, int high, int32_t n
    ) \{
      if (n <= x[low]) return y[low];
      if (n >= x[high]) return y[high];
      while (high - low > 1) \{
        const int middle = low + ((high - low) >> 1);
        if (n < x[middle]) high = middle; else low = middle;
      }
      const int16_t along = n - x[low];               // 16 bits
      const int16_t width = x[high] - x[low];         // 16 bits
      const int16_t rise = y[high] - y[low];          // 16 bits
      const int32_t product = (int32_t)rise * along;  // 32 bits
      return y[low] + product / width;
    }

    void control_step(
      int16_t in_ratio,
      int16_t *out_power
    ) \{
      // The points of cp, with X at scale 11 and Y at scale 16.
      static const int16_t x1_cp[4] = \{
        4096, 10240, 16384, 26624,
      };
      static const int16_t y1_cp[4] = \{
        1311, 22938, 31785, 14418,
      };

      const int16_t t1 = curve_control_lookup(x1_cp, y1_cp, 0, 3, in_ratio);  // 16 bits, scale 16: cp(ratio)
      const int16_t v_power = t1;                                             // 16 bits, scale 16: power
      *out_power = v_power;
    }

    """)
}

test "lookups at the same scales share the points that they need, and an unused one has none" {
  formulas = """
    word 8 curve c = (-99, 90), (-70, 80), (0, 5), (70, 70), (99, 100), (120, 0)
    input a in [-99, -70] input b in [70, 99]
    let unused = c(a + b)
    output y = c(a) - c(b) within 9
    """
  code = translate(formulas, "control")
  expect code.count("static const") == 2 and code.contains("\n    -99, -70, 70, 99,\n")
  expect code.contains("(x1_c, y1_c, 0, 1, in_a)") and code.contains("(x1_c, y1_c, 2, 3, in_b)")
}

test "lookups that overlap share one pair of arrays, and each is a cause" {
  formulas = """
    word 8
    curve c = (0, 0), (40, 80), (100, 110)
    input a in [0, 100]
    input b in [40, 100]
    output y = c(a) - c(b) within 4
    """
  code = translate(formulas, "control")
  expect code.contains("""
    //         name  range       bits  scale  integers
    // input   a     [0, 100]       8      0  [0, 100]
    // input   b     [40, 100]      8      0  [40, 100]
    // output  y     [-110, 30]     8      0  [-110, 30]
    //
    // y: error at most 3.25, within the accepted 4
    //    30.8%  rounding the input a to a step of 2^0, at 3:7
    //    30.8%  interpolating c(a) to a step of 2^0, at 5:12
    //    30.8%  interpolating c(b) to a step of 2^0, at 5:19
    //     7.7%  rounding the input b to a step of 2^0, at 4:7

    """)
  expect code.ends_with("""
    void control_step(
      int8_t in_a,
      int8_t in_b,
      int8_t *out_y
    ) \{
      // The points of c, with X at scale 0 and Y at scale 0.
      static const int8_t x1_c[3] = \{
        0, 40, 100,
      };
      static const int8_t y1_c[3] = \{
        0, 80, 110,
      };

      const int8_t t2 = curve_control_lookup(x1_c, y1_c, 0, 2, in_a);  // 8 bits, scale 0: c(a)
      const int8_t t3 = curve_control_lookup(x1_c, y1_c, 1, 2, in_b);  // 8 bits, scale 0: c(b)
      const int8_t t4 = t2 - t3;                                       // 8 bits, scale 0: c(a) - c(b)
      const int8_t v_y = t4;                                           // 8 bits, scale 0: y
      *out_y = v_y;
    }

    """)
}

test "a lookup of a constant is a constant" {
  formulas = """
    word 16
    curve gains = (0, 1), (5, 0.56), (10, 0.39)
    input x in [gains(99), gains(-1)]
    output y = gains(7.5) * x within 0.001
    """
  code = translate(formulas, "control")
  expect code.contains("// input   x     [0.39, 1]           16     14  [6390, 16384]\n")
  expect code.contains("21.6%  rounding the constant gains(7.5) to a step of 2^-15, at 4:12\n")
  expect code.replace("gains(7.5)", "abs(0.475)")
    == translate(formulas.replace("gains(7.5)", "abs(0.475)"), "control")
}

// The curve writes 0.35 first, but the constant is still reported where the formula has it.
test "an unused curve adds nothing to the printed text" {
  formula = each("curve + 1", "0.35 * curve")
  formulas = "word 16\ninput curve in [0, 3]\n{cp}\noutput y = {formula} within 0.001"
  expect translate(formulas, "control") == translate(formulas.replace(cp, ""), "control")
}

test "a lookup can be a divisor, unless its own range includes zero" {
  start = "word 16\n{cp}\ninput ratio in [2, 13]\ninput part in [3.5, 10.5]\noutput y = 1 /"
  expect translate("{start} cp(ratio) within 0.5", "control").contains("y      [2.06185, 50] ")
  expect translate("{start} (cp(part) - 0.18) within 9", "control") succeeds
  expect translate("{start} (cp(part) - 0.2) within 1", "control") fails Refused { message, .. }
    and message.ends_with("range [-0.015, 0.285] includes zero")
}

test "a lookup that only rounds to zero isn't a divisor either" {
  formulas =
    "word 8\ncurve k = (0, 0.001), (1, 100)\ninput x in [0, 1]\noutput y = 1 / k(x) within 1000"
  expect translate(formulas, "control") fails Refused { message, report, .. }
    and message.ends_with("includes zero after rounding")
    and report.contains("rounding the points of k, at 2:7")
}

test "a lookup feeds an input only if its peak is inside the input's range" {
  start = "word 16\n{cp}\ninput ratio in [-100, 100]\ninput s in"
  output = "output next = cp(ratio) within 1 feeds s"
  expect translate("{start} [0.02, 0.485]\n{output}", "control") succeeds
  expect translate("{start} [0, 0.4]\n{output}", "control") fails Refused { message, .. }
    and message.contains("its range [0.02, 0.485] isn't inside")
}

test "a curve's points are one cause, however many lookups read them" {
  formulas =
    "word 16\n{cp}\ninput ratio in [2, 13]\noutput y = 1 / cp(ratio) + cp(ratio / 4) within 0"
  expect translate(formulas, "control") fails Refused { report, .. }
    and report.count("rounding the points of cp, at 2:7") == 1
}

test "points that round together are accepted, and the bound counts the jump" {
  start = "input x in [0, 100] output y = jump(x) within"
  cliff = "word 8 curve jump = (0, 0), (1, 0), (1.001, 50), (100, 50) {start}"
  expect translate("{cliff} 20", "control") fails Refused { message, .. }
    and message == "y may be off by more than is accepted"
  expect bound_of("{cliff} 50") == 50.0

  ledge = "word 16 curve jump = (0, 0), (1, 0), (1.000001, 0.5), (100, 50) {start}"
  expect 0.5 <= bound_of("{ledge} 1") <= 0.51
}

test "a steep segment that the argument only touches changes nothing" {
  (below, above) = (each("", "(-1e-9, 9000), "), each("", ", (1.000000001, -9000)"))
  rest = "input x in [0, 1] output y = c(x) within 1"
  expect bound_of("word 16 curve c = {below}(0, 0), (0.3, 0.1), (1, 0.2){above} {rest}")
    == bound_of("word 16 curve c = (0, 0), (0.3, 0.1), (1, 0.2) {rest}")
}

test "a lookup that ends on a point isn't charged for the segment beyond, even if one is inexact" {
  (below, points, above, rest, bound) = each(
    (
      "",
      "(0, 0), (100 / 3.6, 2000)",
      ", (100.1 / 3.6, 0)",
      "input wind in [0, 100 / 3.6] output y = p(wind) within 99",
      0.129,
    ),
    (
      "(2.9, 0), ",
      "(3, 2000), (25, 1000)",
      ", (25.1, 0)",
      "input x in [10.8, 90] let kmh = 1 / 3.6 output y = p(x * kmh) within 99",
      0.1371,
    ),
  )
  formulas = "word 16 curve p = {below}{points}{above}\n{rest}"
  expect bound_of(formulas) == bound
  expect bound_of("word 16 curve p = {points}\n{rest}") == bound
}

fn sine(count: Size) -> Text {
  points = List.filled_by(count, i => {
    y = (6.283185 * F64(i) / F64(count - 1)).sin()
    "({i} * 6.283185 / {count - 1}, {y.to_fixed(9)})"
  })

  "word 16 curve sine = {points.join(", ")} input x in [0, 6.283185] output y = sine(x) within 0.0005"
}

test "a sine is within 0.0005, and more points add only data" {
  statements = [33, 1000].map(count => translate(sine(count), "control").count(";"))
  expect statements[0] == statements[1]
}
