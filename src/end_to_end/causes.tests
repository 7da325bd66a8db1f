// Which roundings a report names, and where it says that they are.
import server/scenarios { run_command }
import ../main { translate, with_tool }
import ../report { Refused }

test "five causes are named, and the rest are summed" with scenarios {
  with_tool(() => {
    names = ["a", "b", "c", "d", "e", "f", "g", "h"]
    inputs = names.map(name => "input {name} in [0, 1]").join("\n")
    formulas = "word 8\n{inputs}\noutput y = {names.join(" + ")} within 1 bits 16"
    expect run_command("", input: formulas).stdout.contains(
      "  12.5%  rounding the input e to a step of 2^-6, at 6:7\n//    37.5%  3 other roundings\n"
    )
  })
}

test "each kind of constant is reported in its own words, unless it's zero" {
  (declarations, cause) = each(
    ("output y = 0.3 within 0", "rounding the constant 0.3 to a step of 2^-16"),
    ("output y = 0.3 within 0 scale 0", "rounding 0.3 to zero"),
    ("input x in [0, 0.3] output y = x within 0 scale 0", "rounding x to zero"),
    (
      "input s in [0.6, 0.9] input x in [0.6, 0.9] scale 0 output y = x within 0 feeds s",
      "limiting x to a single integer",
    ),
    (
      "input s in [0, 0.4] scale 0 input x in [0, 0.4] scale 1 output y = x within 0 feeds s",
      "rounding x to zero",
    ),
  )
  expect translate("word 16 {declarations}", "control") fails Refused { report, .. }
    and report.contains("100.0%  {cause}, at")
}

test "a constant isn't reported in an unrelated input's range" {
  formulas = "word 8\ninput x in [0, 0.3]\ninput z in [0, 3]\noutput y = 0.3 * z within 1\n"
  expect translate(formulas, "control").contains("""
    // y: error at most 0.01095, within the accepted 1
    //    42.9%  rounding the input z to a step of 2^-5, at 3:7
    //    35.7%  rounding 0.3 * z to a step of 2^-7, at 4:16
    //    21.4%  rounding the constant 0.3 to a step of 2^-8, at 4:12
    """)
}

// K is a constant, which starts a line, and N is a new name.
table Place      | form: Str                       | is_formula: Bool {
  low_end        | "input N in [\nK, 9]"           | false
  high_end       | "input N in [-9,\nK]"           | false
  part_of_an_end | "input N in [-9, 1 + (\nK)]"    | false
  accepted_error | "output N = z within 9 + (\nK)" | false
  named_constant | "let N =\nK"                    | true
  named_value    | "let N = z + (\nK)"             | true
  output         | "output N = z - (\nK) within 9" | true
}

// An operation is reported at its operator's column.
table Spelling   | text: Str   | meaning: Str | column: Int {
  number         | "0.3"       | "0.3"        | 1
  other_number   | "3e-1"      | "0.3"        | 1
  negative       | "-0.7"      | "-0.7"       | 1
  other_negative | "-0.70"     | "-0.7"       | 1
  quotient       | "1 / 3"     | "1 / 3"      | 3
  other_quotient | "1.0 / 3.0" | "1 / 3"      | 5
}

test "a constant is reported where and as a formula first writes it" (
  earlier: [(Place, Spelling); 5],
  last: Spelling,
) {
  var formulas = "word 8 input z in [0, 3]", uses = List<(Int, Spelling)>()
  for i, (place, spelling) in earlier {
    formulas.add(" {place.form.replace("N", "n{i}").replace("K", spelling.text)}")
    if place.is_formula and spelling.meaning == last.meaning { uses.push((i + 2, spelling)) }
  }

  formulas.add(" output y = z * (\n{last.text}) within 9")
  (line, first) = uses.first() else (earlier.size + 2, last)
  (_, report) = translate(formulas, "control").cut_text("y: error")
  expect report?.lines().first_where(row => row.contains("the constant")) is some(row)
    and row.contains("constant {first.text} to")
    and row.ends_with("at {line}:{first.column}")
}

// The divisor is at least 0.03 and has a step of 2^-13. It's storing x in 4 bits that loses it.
test "a divisor that rounds to zero isn't blamed on its last step" with scenarios {
  with_tool(() => {
    formulas = "word 16 input x in [0.1, 7] let d = x bits 4 output y = 1 / (d * 0.3) within 1"
    expect run_command("", input: formulas).stderr
      .contains("error at most 0.1502\n   99.9%  rounding x to a step of 2^0, at 1:15\n")
  })
}

// Each of these keeps a value away from zero, and rounds far less than a step of 1 does.
table Harmless | form: Str {
  same         | "D"
  scaled       | "(0.3 * D)"
  divided      | "(D / 3)"
  multiplied   | "(D * z)"
  negated      | "(-D)"
  absolute     | "abs(D)"
  squared      | "(D^2)"
  limited      | "min(D, 5)"
}

test "the first rounding that a refused division names is the one that lost its divisor" (
  later: [Harmless; 4],
) with scenarios {
  (declaration, cause) = each(
    ("input d in [0.25, 7] bits 4", "the input d"),
    ("input x in [0.25, 7] let d = x bits 4", "x"),
    ("input x in [7.25, 14] bits 5 let d = x - 7", "the input x"),
  )
  var divisor = "d"
  for step in later { divisor = step.form.replace("D", divisor) }

  with_tool(() => {
    formulas = "word 16 input z in [1, 2]\n{declaration}\noutput y = 1 / {divisor} within 1"
    message = run_command("", input: formulas).stderr
    expect message.contains("includes zero after rounding")
    expect message.lines().first_where(line => line.contains("a step of")) is some(line)
      and line.ends_with("rounding {cause} to a step of 2^0, at 2:7")
  })
}

test "the rounding that makes a value always zero is named, in a refusal and in a program" {
  formulas = "word 16\ninput speed in [0.7, 1.6] scale -4\noutput torque = 2330 * speed^2 within"
  cause = "  100.0%  rounding the input speed to a step of 2^4, at 2:7"
  expect translate("{formulas} 1", "control") fails Refused { report, .. }
    and report == "torque: error at most 5965, MORE THAN the accepted 1\n{cause}"
  expect translate("{formulas} 6000", "control")
    .contains("// torque: error at most 5965, within the accepted 6000\n// {cause}\n\n")
}

// Each of these is zero if Z is, and loses nothing more, however its other operand is rounded.
table Passing | form: Str {
  same        | "Z"
  scaled      | "(30 * Z)"
  weighted    | "(0.7 * Z)"
  multiplied  | "(v * Z)"
  divided     | "(Z / 3)"
  shared      | "(Z / v)"
  halved      | "(Z / 2)"
  negated     | "(-Z)"
  absolute    | "abs(Z)"
  squared     | "(Z^2)"
  added       | "(Z + Z)"
  limited     | "min(Z, 5)"
  looked_up   | "c(Z)"
}

test "only the rounding that made a value always zero is named, whatever passes that zero on" (
  later: [Passing; 3],
) {
  (declaration, cause) = each(
    ("input z in [0.1, 0.4] scale 0", "rounding the input z to a step of 2^0, at 2:7"),
    ("input x in [0.1, 0.4] output z = x within 9 scale 0", "rounding x to zero, at 2:7"),
  )
  var zero = "z"
  for step in later { zero = step.form.replace("Z", zero) }

  use = each(
    "output y = Z within 0",
    "output y = Z within 0 scale 3",
    "let named = Z output y = named + 0.5 within 0 bits 64",
    "output y = 1 / Z within 0",
    "input s in [0, 1e9] output y = abs(Z) within 0 feeds s",
    "input s in [1e-9, 1e6] bits 64 output y = abs(Z) within 0 feeds s",
  )
  curve = "curve c = (-1e9, -3e8), (0, 0), (1e9, 3e8)"
  formulas =
    "word 16 accumulator 64 input v in [1, 2] {curve}\n{declaration}\n{use.replace("Z", zero)}"
  expect translate(formulas, "control") fails Refused { report, .. }
    and report.ends_with("\n  100.0%  {cause}")
}
