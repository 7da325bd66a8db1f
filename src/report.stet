// Words the error bounds and the refusals.
import big { Integer }
import scan { LineIndex }
import ./blame { Blame, Culprit }
import ./compiled { Compiled, Outcome, bound_digits }
import ./program { Program, Value }
import ./real
import ./scaling { Refusal }
import ./source { Origin, Source }

const culprits_named = 5

// `report` has the bounds behind the refusal, if there are any.
pub data Refused { offset: Size, message: Text, report: Text = "" }

// Gives each output's bound, and the roundings that add most to it.
pub fn bounds(declared: Source, result: Compiled, lines: LineIndex) -> Text {
  shares = Blame(result.program)
  var report = List<Text>()
  for outcome in result.outcomes {
    if not report.is_empty() { report.push("") }
    report.push(headline(declared.origins[outcome.output.node].text, outcome))
    report.append(ranking(declared, result.program, shares.culprits(outcome.value), lines))
  }

  report.join("\n")
}

// Gives a line to each of the first culprits, and one to all the rest.
fn ranking(
  declared: Source,
  program: Program,
  culprits: [Culprit],
  lines: LineIndex,
) -> List<Text> {
  named = culprits.first_items(culprits_named)
  var rows = named.map(culprit => {
    (what, offset) = described(declared, program, culprit)
    at = lines.position(offset)
    "{percent(culprit.share)}  {what}, at {at.line}:{at.column}"
  })

  others = culprits[named.size..]
  if not others.is_empty() {
    share = others.sum(culprit => culprit.share)
    rows.push("{percent(share)}  {others.size.with_noun("other rounding", "other roundings")}")
  }

  rows
}

fn headline(name: Str, outcome: Outcome) -> Text {
  accepted = real.text(shown_tolerance(outcome))
  verdict = if outcome.is_acceptable() { "within" } else { "MORE THAN" }
  "{name}: error at most {real.text(outcome.bound)}, {verdict} the accepted {accepted}"
}

// The accepted error is shortened for printing, but that mustn't contradict the verdict.
fn shown_tolerance(outcome: Outcome) -> Integer {
  claim result.value() <= outcome.output.tolerance.value()
  claim (outcome.bound.value() <= result.value()) == outcome.is_acceptable()

  shortened = real.round_down(outcome.output.tolerance, 12)
  if outcome.is_acceptable() { real.greater(shortened, outcome.bound) } else { shortened }
}

fn percent(share: F64) -> Text { "{(100.0 * share).to_fixed(1)}%".pad_start(8) }

// What was rounded, and where that's written.
fn described(declared: Source, program: Program, culprit: Culprit) -> (Text, Size) {
  if culprit.points_of is some(id) {
    return ("rounding the points of {declared.curves[id].name}", declared.curves[id].offset)
  }

  value = program.values[culprit.value]
  origin = declared.origins[value.node]
  (cause(value, origin), origin.offset)
}

fn cause(value: Value, origin: Origin) -> Text {
  step = "a step of 2^{-value.scale}"
  match value.instruction {
    :input(_) => "rounding the input {origin.text} to {step}"
    :constant(number, _, kind) => match (kind, number.is_zero()) {
      (:rounded_constant, false) => "rounding the constant {origin.text} to {step}"
      (:limited_state(_), false) => "limiting {origin.text} to a single integer"
      (:rescaled_zero(_), _) | (_, true) => "rounding {origin.text} to zero"
    }
    :shift_right(_, _) => "rounding {origin.text} to {step}"
    :limit(_, _) => "limiting {origin.text} at {step}"
    :binary(:divide, _, _) => "truncating the division {origin.text} to {step}"
    :lookup(_, _) => "interpolating {origin.text} to {step}"
    :shift_left(_, _) | :unary(_, _) | :binary(_, _, _) | :winner(_) =>
      panic("this instruction doesn't round")
  }
}

pub fn refusal(declared: Source, reason: Refusal, lines: LineIndex) -> Refused {
  match reason {
    :divisor_rounds_to_zero(division, divisor, program) => {
      (origin, value) = (declared.origins[division], program.values[divisor])
      why = "its divisor's range {declared.formula.nodes[value.node].range.text()} includes zero"
      error = real.text(real.round_up(value.bound, bound_digits))
      causes = ranking(declared, program, Blame(program).culprits(divisor), lines)
      Refused {
        offset: origin.offset,
        message: "the division {origin.text} is refused: {why} after rounding",
        report: "the divisor: error at most {error}\n{causes.join("\n")}",
      }
    }
    :error_runs_away(node) => {
      origin = declared.origins[node]
      message = "rounding errors may make {origin.text} larger than 1e{real.max_exponent}"
      Refused { offset: origin.offset, message }
    }
    :scale_too_fine(node, given, finest) => {
      origin = declared.origins[node]
      bits = origin.bits else panic("an input or an output has a word")
      why = "the finest scale that fits is {finest}"
      message = "{origin.text} may overflow its {bits} bits at scale {given}: {why}"
      Refused { offset: origin.offset, message }
    }
    :state_scale_differs(output, given, input, input_scale) => {
      origin = declared.origins[output]
      fed = "{declared.origins[input].text}, which has scale {input_scale}"
      message = "{origin.text} has scale {given}, but feeds {fed}, so give them the same one"
      Refused { offset: origin.offset, message }
    }
  }
}
