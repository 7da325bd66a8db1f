// These tests run the real main on a simulated machine.
import server/scenarios { CommandResult, run_command, write_file }
import ./end_to_end/printed { bound_of }

pub fn with_tool(scene: fn()) { scenarios.run(main, autostart: false, files: [], scene) }

pub fn refused(message: Str) -> CommandResult {
  CommandResult { exit_code: 1, stderr: "{message}\n" }
}

const gain = "word 8\ninput x in [0, 3]\noutput y = 0.3 * x within"

test "the program is printed with its bound and the causes" with scenarios {
  with_tool(() => {
    write_file("gain.ctl", "\u{feff}{gain} 0.02\r\n")

    // The constant becomes 77/256, so the bound is (77/256)/64 + 1/256 + 3 (77/256 - 0.3).
    expect run_command("--name gain gain.ctl") == CommandResult {
      stdout: """
        // Generated by fixpoint. At scale s, the integer n stands for n / 2^s. The bounds below hold if
        // each input is inside its range, and is rounded to the nearest integer at its scale.
        //
        //         name  range     bits  scale  integers
        // input   x     [0, 3]       8      5  [0, 96]
        // output  y     [0, 0.9]     8      7  [0, 116]
        //
        // y: error at most 0.01095, within the accepted 0.02
        //    42.9%  rounding the input x to a step of 2^-5, at 2:7
        //    35.7%  rounding 0.3 * x to a step of 2^-7, at 3:16
        //    21.4%  rounding the constant 0.3 to a step of 2^-8, at 3:12

        #include <stdint.h>

        // (n >> k) + ((n >> (k - 1)) & 1) is n / 2^k, rounded to the nearest. It needs no spare bit.
        _Static_assert((-3 >> 1) == -2, "a right shift has to keep the sign");

        enum \{
          gain_x_scale = 5,
          gain_y_scale = 7,
        };

        void gain_step(
          int8_t in_x,
          int8_t *out_y
        ) \{
          const int8_t t1 = 77;                           // 8 bits, scale 8: 0.3
          const int16_t t2 = (int16_t)t1 * in_x;          // 16 bits, scale 13: 0.3 * x
          const int8_t t3 = (t2 >> 6) + ((t2 >> 5) & 1);  // 8 bits, scale 7: 0.3 * x
          const int8_t v_y = t3;                          // 8 bits, scale 7: y
          *out_y = v_y;
        }

        """,
    }
  })
}

test "a bound above the accepted error is reported, with nothing on standard output"
    with scenarios {
  with_tool(() => {
    expect run_command("", input: "{gain} 0.01 output fine = x within 1") == refused("""
      <stdin>:3:8: y may be off by more than is accepted

      y: error at most 0.01095, MORE THAN the accepted 0.01
         42.9%  rounding the input x to a step of 2^-5, at 2:7
         35.7%  rounding 0.3 * x to a step of 2^-7, at 3:16
         21.4%  rounding the constant 0.3 to a step of 2^-8, at 3:12

      fine: error at most 0.01563, within the accepted 1
        100.0%  rounding the input x to a step of 2^-5, at 2:7
      """)
  })
}

test "a bound that equals the accepted error is accepted" with scenarios {
  with_tool(() => {
    formulas = "word 8 input x in [0, 3] output y = x within"
    expect run_command("", input: "{formulas} 1/64").stdout
      .contains("y: error at most 0.015625, within the accepted 0.015625")
    expect run_command("", input: "{formulas} 1/64 - 1e-200").exit_code == 1
  })
}

test "an accepted bound is never printed above the accepted error" {
  expect translate("word 8 input x in [0, 3] output y = x within 1/64 + 1e-15", "control")
    .contains("y: error at most 0.015625000000001, within the accepted 0.015625000000001\n")
}

// The clamp can't be off by more than 2, however steep its operand is.
test "an error that a clamp cuts off isn't counted" {
  formulas = """
    word 16 input speed in [-100, 100] input demand in [0, 10]
    let direction = clamp(10000 * speed, -1, 1)
    output torque = demand + 0.001 * direction within 0.005
    """
  expect translate(formulas, "control").contains("torque: error at most 0.002489, within")
}

test "an operand that can't win is neither counted nor named" {
  formulas =
    "word 16\ninput x in [0, 1]\ninput w in [1000, 30000]\noutput y = min(x, w) within 0.001"
  expect translate(formulas, "control").contains("""
    // y: error at most 0.00003052, within the accepted 0.001
    //   100.0%  rounding the input x to a step of 2^-14, at 2:7

    #include
    """)
}

test "a far limit that can't win leaves the bound as it was" {
  (machine, formula) = each(
    ("word 16", "clamp(x, 0, 100)"),
    ("word 16", "clamp(x, 0, 1e9)"),
    ("word 16 accumulator 16", "min(x, 100)"),
    ("word 16 accumulator 16", "max(x, w)"),
  )
  inputs = "input x in [0, 1] input w in [-30000, -1000]"
  expect bound_of("{machine} {inputs} output y = {formula} within 1") == 0.00003052
}

// w has a step of 8, so 1.5 rounds to 0.
test "an operand that can win only after rounding still counts" {
  formulas = "word 8\ninput x in [0, 1]\ninput w in [1.5, 1000]\noutput y = min(x, w) within 0.1"
  expect translate(formulas, "control") fails Refused { report, .. }
    and report.contains("100.0%  rounding the input w")
}

test "a constant isn't reported in an unrelated input's range" {
  formulas = "word 8\ninput x in [0, 0.3]\ninput z in [0, 3]\noutput y = 0.3 * z within 1\n"
  expect translate(formulas, "control").contains("""
    // y: error at most 0.01095, within the accepted 1
    //    42.9%  rounding the input z to a step of 2^-5, at 3:7
    //    35.7%  rounding 0.3 * z to a step of 2^-7, at 4:16
    //    21.4%  rounding the constant 0.3 to a step of 2^-8, at 4:12
    """)
}

// K is a constant, which starts a line, and N is a new name.
table Place      | form: Str                       | is_formula: Bool {
  low_end        | "input N in [\nK, 9]"           | false
  high_end       | "input N in [-9,\nK]"           | false
  part_of_an_end | "input N in [-9, 1 + (\nK)]"    | false
  accepted_error | "output N = z within 9 + (\nK)" | false
  named_constant | "let N =\nK"                    | true
  named_value    | "let N = z + (\nK)"             | true
  output         | "output N = z - (\nK) within 9" | true
}

// An operation is reported at its operator's column.
table Spelling   | text: Str   | meaning: Str | column: Int {
  number         | "0.3"       | "0.3"        | 1
  other_number   | "3e-1"      | "0.3"        | 1
  negative       | "-0.7"      | "-0.7"       | 1
  other_negative | "-0.70"     | "-0.7"       | 1
  quotient       | "1 / 3"     | "1 / 3"      | 3
  other_quotient | "1.0 / 3.0" | "1 / 3"      | 5
}

test "a constant is reported where and as a formula first writes it" (
  earlier: [(Place, Spelling); 5],
  last: Spelling,
) {
  var formulas = "word 8 input z in [0, 3]", uses = List<(Int, Spelling)>()
  for i, (place, spelling) in earlier {
    formulas.add(" {place.form.replace("N", "n{i}").replace("K", spelling.text)}")
    if place.is_formula and spelling.meaning == last.meaning { uses.push((i + 2, spelling)) }
  }

  formulas.add(" output y = z * (\n{last.text}) within 9")
  (line, first) = uses.first() else (earlier.size + 2, last)
  (_, report) = translate(formulas, "control").cut_text("y: error")
  expect report?.lines().first_where(row => row.contains("the constant")) is some(row)
    and row.contains("constant {first.text} to")
    and row.ends_with("at {line}:{first.column}")
}

test "five causes are named, and the rest are summed" with scenarios {
  with_tool(() => {
    names = ["a", "b", "c", "d", "e", "f", "g", "h"]
    inputs = names.map(name => "input {name} in [0, 1]").join("\n")
    formulas = "word 8\n{inputs}\noutput y = {names.join(" + ")} within 1 bits 16"
    expect run_command("", input: formulas).stdout.contains(
      "  12.5%  rounding the input e to a step of 2^-6, at 6:7\n//    37.5%  3 other roundings\n"
    )
  })
}

test "each kind of refusal says where and why" with scenarios {
  with_tool(() => {
    expect run_command("", input: "word 16\ninput v in [0, 25]\noutput y = 1 / v within 1")
      == refused(
        "<stdin>:3:14: the division 1 / v is refused: its divisor's range [0, 25] includes zero"
      )
    expect run_command("", input: "word 8\ninput v in [0.1, 25]\noutput y = 1 / v within 1")
      == refused("""
        <stdin>:3:14: the division 1 / v is refused: its divisor's range [0.1, 25] includes zero after rounding

        the divisor: error at most 0.125
          100.0%  rounding the input v to a step of 2^-2, at 2:7
        """)
    expect run_command("", input: "word 8\ninput x in [1, 1.008]\noutput y = x^28000 within 1")
      == refused("<stdin>:3:13: rounding errors may make x^28000 larger than 1e100")
    expect run_command("", input: "word 8\nlet x = (1") == refused("<stdin>:2:11: expected `)`")
  })
}

// The divisor is at least 0.03 and has a step of 2^-13. It's storing x in 4 bits that loses it.
test "a divisor that rounds to zero isn't blamed on its last step" with scenarios {
  with_tool(() => {
    formulas = "word 16 input x in [0.1, 7] let d = x bits 4 output y = 1 / (d * 0.3) within 1"
    expect run_command("", input: formulas).stderr
      .contains("error at most 0.1502\n   99.9%  rounding x to a step of 2^0, at 1:15\n")
  })
}

// Each of these keeps a value away from zero, and rounds far less than a step of 1 does.
table Harmless | form: Str {
  same         | "D"
  scaled       | "(0.3 * D)"
  divided      | "(D / 3)"
  multiplied   | "(D * z)"
  negated      | "(-D)"
  absolute     | "abs(D)"
  squared      | "(D^2)"
  limited      | "min(D, 5)"
}

test "the first rounding that a refused division names is the one that lost its divisor" (
  later: [Harmless; 4],
) with scenarios {
  (declaration, cause) = each(
    ("input d in [0.25, 7] bits 4", "the input d"),
    ("input x in [0.25, 7] let d = x bits 4", "x"),
    ("input x in [7.25, 14] bits 5 let d = x - 7", "the input x"),
  )
  var divisor = "d"
  for step in later { divisor = step.form.replace("D", divisor) }

  with_tool(() => {
    formulas = "word 16 input z in [1, 2]\n{declaration}\noutput y = 1 / {divisor} within 1"
    message = run_command("", input: formulas).stderr
    expect message.contains("includes zero after rounding")
    expect message.lines().first_where(line => line.contains("a step of")) is some(line)
      and line.ends_with("rounding {cause} to a step of 2^0, at 2:7")
  })
}

test "input that can't be read, and a wrong option, exit with 2" with scenarios {
  with_tool(() => {
    expect run_command("x")
      == CommandResult { exit_code: 2, stderr: "fixpoint: \"x\": no such file or folder\n" }
    write_file("latin1", [u8(0xf8)])
    expect run_command("latin1")
      == CommandResult { exit_code: 2, stderr: "fixpoint: latin1 isn't UTF-8 text\n" }
    expect run_command("--what").exit_code == 2
    expect run_command("--name 9a") == CommandResult {
      exit_code: 2,
      stderr: "fixpoint: --name: has to be a name in C (see --help)\n",
    }

    expect run_command("--help").stdout.contains("usage")
  })
}

test "what no output needs is left out, but every input stays a parameter" with scenarios {
  with_tool(() => {
    formulas = "word 8 input x in [0, 1] let unused = x + x output y = 2 within 0"
    code = run_command("", input: formulas).stdout
    expect code.contains("int8_t in_x,") and code.contains("(void)in_x;")
    expect not code.contains("unused")
  })
}

// Rounded outward, the first range would offer x = 1, and the controller would divide by zero.
test "an input's printed range has nothing that wasn't declared" {
  (declared, printed) = each(
    ("[1.0000004, 2]", "[1.0000004, 2]"),
    ("[4/3, 5/3]", "[1.33333333334, 1.66666666666]"),
    ("[1.5000000000001, 1.5000000000002]", "[1.5000000000001, 1.5000000000002]"),
  )
  formulas = "word 32 input x in {declared} output y = 1 / (x - 1) within 1e4"
  expect translate(formulas, "control").contains("input   x     {printed} ")
}

test "the rounding that makes a value always zero is named, in a refusal and in a program" {
  formulas = "word 16\ninput speed in [0.7, 1.6] scale -4\noutput torque = 2330 * speed^2 within"
  cause = "  100.0%  rounding the input speed to a step of 2^4, at 2:7"
  expect translate("{formulas} 1", "control") fails Refused { report, .. }
    and report == "torque: error at most 5965, MORE THAN the accepted 1\n{cause}"
  expect translate("{formulas} 6000", "control")
    .contains("// torque: error at most 5965, within the accepted 6000\n// {cause}\n\n")
}

// Each of these is zero if Z is, and loses nothing more, however its other operand is rounded.
table Passing | form: Str {
  same        | "Z"
  scaled      | "(30 * Z)"
  weighted    | "(0.7 * Z)"
  multiplied  | "(v * Z)"
  divided     | "(Z / 3)"
  shared      | "(Z / v)"
  halved      | "(Z / 2)"
  negated     | "(-Z)"
  absolute    | "abs(Z)"
  squared     | "(Z^2)"
  added       | "(Z + Z)"
  limited     | "min(Z, 5)"
  looked_up   | "c(Z)"
}

test "only the rounding that made a value always zero is named, whatever passes that zero on" (
  later: [Passing; 3],
) {
  (declaration, cause) = each(
    ("input z in [0.1, 0.4] scale 0", "rounding the input z to a step of 2^0, at 2:7"),
    ("input x in [0.1, 0.4] output z = x within 9 scale 0", "rounding x to zero, at 2:7"),
  )
  var zero = "z"
  for step in later { zero = step.form.replace("Z", zero) }

  use = each(
    "output y = Z within 0",
    "output y = Z within 0 scale 3",
    "let named = Z output y = named + 0.5 within 0 bits 64",
    "output y = 1 / Z within 0",
    "input s in [0, 1e9] output y = abs(Z) within 0 feeds s",
    "input s in [1e-9, 1e6] bits 64 output y = abs(Z) within 0 feeds s",
  )
  curve = "curve c = (-1e9, -3e8), (0, 0), (1e9, 3e8)"
  formulas =
    "word 16 accumulator 64 input v in [1, 2] {curve}\n{declaration}\n{use.replace("Z", zero)}"
  expect translate(formulas, "control") fails Refused { report, .. }
    and report.ends_with("\n  100.0%  {cause}")
}

test "a comment ends at a lone CR" with scenarios {
  with_tool(() => {
    formulas = "word 8 input x in [0, 3] output y = x # gain\r+ 5\nwithin 1"
    expect run_command("", input: formulas).stdout.contains("output  y     [5, 8]")
  })
}

const example: [u8] = embed "../examples/pitch.ctl"

test "the example compiles" {
  expect translate(example.utf8_lossy(), "control").contains("pitch: error at most 0.06614, within")
}

// src/model/shares.tests works these shares out in another way.
test "the example's report names the five largest roundings, and each kind in its own words" {
  expect translate(example.utf8_lossy(), "control").contains("""
    // pitch: error at most 0.06614, within the accepted 0.1
    //    27.9%  rounding the input blade to a step of 2^-8, at 11:7
    //    22.0%  truncating the division blade / 6.3 to a step of 2^-12, at 15:27
    //    22.0%  rounding 1 + blade / 6.3 to a step of 2^-11, at 15:19
    //    10.0%  rounding the constant 6.3 to a step of 2^-12, at 15:29
    //     4.8%  rounding the input speed to a step of 2^-14, at 10:7
    //    13.3%  10 other roundings
    """)
}

table LineEnd | text: Str {
  lf          | "\n"
  cr_lf       | "\r\n"
  cr          | "\r"
}

// Each line gets a comment, and the next of the ends.
test "how lines end changes no program, bound, refusal or position" (ends: [LineEnd; 7])
    with scenarios {
  formulas = example.utf8_lossy() + each("", "output late = 1 / blade within 1")
  var text = ""
  for i, line in formulas.lines() { text.add("{line} # note{ends[i % ends.size].text}") }

  with_tool(() => {
    expect run_command("", input: text) == run_command("", input: formulas)
  })
}

const schedule: [u8] = embed "../examples/schedule.ctl"

// Changes one byte of an example, or cuts it off there.
test "a damaged file is compiled or refused, and never crashes" (position: u16, new_byte: u8?) {
  var bytes = copy each(example, schedule)
  at = Int(position) % bytes.size
  if new_byte is some(byte) { bytes[at] = byte } else { bytes.truncate(at) }

  text = bytes.utf8_lossy()
  _ = translate(text, "control") catch refusal { expect refusal.offset <= text.size }
}
