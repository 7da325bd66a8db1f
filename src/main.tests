// The command as a whole: what it reads, prints and exits with. The tests of each feature are in
// src/end_to_end.
import server/scenarios { CommandResult, run_command, write_file }

// Runs the real main on a simulated machine.
pub fn with_tool(scene: fn()) { scenarios.run(main, autostart: false, files: [], scene) }

pub fn refused(message: Str) -> CommandResult {
  CommandResult { exit_code: 1, stderr: "{message}\n" }
}

const gain = "word 8\ninput x in [0, 3]\noutput y = 0.3 * x within"

test "the program is printed with its bound and the causes" with scenarios {
  with_tool(() => {
    write_file("gain.ctl", "\u{feff}{gain} 0.02\r\n")

    // The constant becomes 77/256, so the bound is (77/256)/64 + 1/256 + 3 (77/256 - 0.3).
    expect run_command("--name gain gain.ctl") == CommandResult {
      stdout: """
        // Generated by fixpoint. At scale s, the integer n stands for n / 2^s. The bounds below hold if
        // each input is inside its range, and is rounded to the nearest integer at its scale.
        //
        //         name  range     bits  scale  integers
        // input   x     [0, 3]       8      5  [0, 96]
        // output  y     [0, 0.9]     8      7  [0, 116]
        //
        // y: error at most 0.01095, within the accepted 0.02
        //    42.9%  rounding the input x to a step of 2^-5, at 2:7
        //    35.7%  rounding 0.3 * x to a step of 2^-7, at 3:16
        //    21.4%  rounding the constant 0.3 to a step of 2^-8, at 3:12

        #include <stdint.h>

        // (n >> k) + ((n >> (k - 1)) & 1) is n / 2^k, rounded to the nearest. It needs no spare bit.
        _Static_assert((-3 >> 1) == -2, "a right shift has to keep the sign");

        enum \{
          gain_x_scale = 5,
          gain_y_scale = 7,
        };

        void gain_step(
          int8_t in_x,
          int8_t *out_y
        ) \{
          const int8_t t1 = 77;                           // 8 bits, scale 8: 0.3
          const int16_t t2 = (int16_t)t1 * in_x;          // 16 bits, scale 13: 0.3 * x
          const int8_t t3 = (t2 >> 6) + ((t2 >> 5) & 1);  // 8 bits, scale 7: 0.3 * x
          const int8_t v_y = t3;                          // 8 bits, scale 7: y
          *out_y = v_y;
        }

        """,
    }
  })
}

test "a bound above the accepted error is reported, with nothing on standard output"
    with scenarios {
  with_tool(() => {
    expect run_command("", input: "{gain} 0.01 output fine = x within 1") == refused("""
      <stdin>:3:8: y may be off by more than is accepted

      y: error at most 0.01095, MORE THAN the accepted 0.01
         42.9%  rounding the input x to a step of 2^-5, at 2:7
         35.7%  rounding 0.3 * x to a step of 2^-7, at 3:16
         21.4%  rounding the constant 0.3 to a step of 2^-8, at 3:12

      fine: error at most 0.01563, within the accepted 1
        100.0%  rounding the input x to a step of 2^-5, at 2:7
      """)
  })
}

test "a bound that equals the accepted error is accepted" with scenarios {
  with_tool(() => {
    formulas = "word 8 input x in [0, 3] output y = x within"
    expect run_command("", input: "{formulas} 1/64").stdout
      .contains("y: error at most 0.015625, within the accepted 0.015625")
    expect run_command("", input: "{formulas} 1/64 - 1e-200").exit_code == 1
  })
}

test "an accepted bound is never printed above the accepted error" {
  expect translate("word 8 input x in [0, 3] output y = x within 1/64 + 1e-15", "control")
    .contains("y: error at most 0.015625000000001, within the accepted 0.015625000000001\n")
}

test "each kind of refusal says where and why" with scenarios {
  with_tool(() => {
    expect run_command("", input: "word 16\ninput v in [0, 25]\noutput y = 1 / v within 1")
      == refused(
        "<stdin>:3:14: the division 1 / v is refused: its divisor's range [0, 25] includes zero"
      )
    expect run_command("", input: "word 8\ninput v in [0.1, 25]\noutput y = 1 / v within 1")
      == refused("""
        <stdin>:3:14: the division 1 / v is refused: its divisor's range [0.1, 25] includes zero after rounding

        the divisor: error at most 0.125
          100.0%  rounding the input v to a step of 2^-2, at 2:7
        """)
    expect run_command("", input: "word 8\ninput x in [1, 1.008]\noutput y = x^28000 within 1")
      == refused("<stdin>:3:13: rounding errors may make x^28000 larger than 1e100")
    expect run_command("", input: "word 8\nlet x = (1") == refused("<stdin>:2:11: expected `)`")
  })
}

test "a refusal starts with its file's name" with scenarios {
  with_tool(() => {
    write_file("ratio.ctl", "word 16\ninput wind in [0, 25]\noutput ratio = 63 / wind within 1\n")
    expect run_command("ratio.ctl") == refused(
      "ratio.ctl:3:19: the division 63 / wind is refused: its divisor's range [0, 25] includes zero"
    )
  })
}

test "input that can't be read, and a wrong option, exit with 2" with scenarios {
  with_tool(() => {
    expect run_command("x")
      == CommandResult { exit_code: 2, stderr: "fixpoint: \"x\": no such file or folder\n" }
    write_file("latin1", [u8(0xf8)])
    expect run_command("latin1")
      == CommandResult { exit_code: 2, stderr: "fixpoint: latin1 isn't UTF-8 text\n" }
    expect run_command("--what").exit_code == 2
    expect run_command("--name 9a") == CommandResult {
      exit_code: 2,
      stderr: "fixpoint: --name: has to be a name in C (see --help)\n",
    }

    expect run_command("--help").stdout.contains("usage")
  })
}

test "what no output needs is left out, but every input stays a parameter" with scenarios {
  with_tool(() => {
    formulas = "word 8 input x in [0, 1] let unused = x + x output y = 2 within 0"
    code = run_command("", input: formulas).stdout
    expect code.contains("int8_t in_x,") and code.contains("(void)in_x;")
    expect not code.contains("unused")
  })
}

test "a file with CR LF and a spare input is printed under the name that's asked for"
    with scenarios {
  formulas = """
    word 8
    input error in [-3, 3]  # degrees
    input spare in [0, 1]
    let unused = spare + spare
    output size = abs(error) / 4 within 0.01

    """
  with_tool(() => {
    write_file("yaw.ctl", formulas.replace("\n", "\r\n"))
    expect run_command("--name yaw yaw.ctl") == CommandResult {
      stdout: """
        // Generated by fixpoint. At scale s, the integer n stands for n / 2^s. The bounds below hold if
        // each input is inside its range, and is rounded to the nearest integer at its scale.
        //
        //         name   range      bits  scale  integers
        // input   error  [-3, 3]       8      5  [-96, 96]
        // input   spare  [0, 1]        8      6  [0, 64]
        // output  size   [0, 0.75]     8      7  [0, 96]
        //
        // size: error at most 0.003907, within the accepted 0.01
        //   100.0%  rounding the input error to a step of 2^-5, at 2:7

        #include <stdint.h>

        // (n >> k) + ((n >> (k - 1)) & 1) is n / 2^k, rounded to the nearest. It needs no spare bit.
        _Static_assert((-3 >> 1) == -2, "a right shift has to keep the sign");

        enum \{
          yaw_error_scale = 5,
          yaw_spare_scale = 6,
          yaw_size_scale = 7,
        };

        void yaw_step(
          int8_t in_error,
          int8_t in_spare,
          int8_t *out_size
        ) \{
          (void)in_spare;
          const int8_t t5 = in_error < 0 ? -in_error : in_error;  // 8 bits, scale 5: abs(error)
          const int8_t t6 = 1;                                    // 8 bits, scale -2: 4
          const int8_t t7 = t5 / t6;                              // 8 bits, scale 7: abs(error) / 4
          const int8_t v_size = t7;                               // 8 bits, scale 7: size
          *out_size = v_size;
        }

        """,
    }
  })
}

// Rounded outward, the first range would offer x = 1, and the controller would divide by zero.
test "an input's printed range has nothing that wasn't declared" {
  (declared, printed) = each(
    ("[1.0000004, 2]", "[1.0000004, 2]"),
    ("[4/3, 5/3]", "[1.33333333334, 1.66666666666]"),
    ("[1.5000000000001, 1.5000000000002]", "[1.5000000000001, 1.5000000000002]"),
  )
  formulas = "word 32 input x in {declared} output y = 1 / (x - 1) within 1e4"
  expect translate(formulas, "control").contains("input   x     {printed} ")
}

test "a comment ends at a lone CR" with scenarios {
  with_tool(() => {
    formulas = "word 8 input x in [0, 3] output y = x # gain\r+ 5\nwithin 1"
    expect run_command("", input: formulas).stdout.contains("output  y     [5, 8]")
  })
}
