// Words the error bounds and the refusals.
import big { Integer }
import scan { LineIndex }
import ./blame { Blame, Culprit }
import ./compiled { Compiled, Outcome }
import ./program { Value }
import ./real
import ./scaling { Refusal }
import ./source { Origin, Source }

const culprits_named = 5

// Gives each output's bound, and the roundings that add most to it.
pub fn bounds(declared: Source, result: Compiled, lines: LineIndex) -> Text {
  shares = Blame(result.program)
  var report = List<Text>()
  for outcome in result.outcomes {
    if not report.is_empty() { report.push("") }
    report.push(headline(declared.origins[outcome.output.node].text, outcome))

    culprits = shares.culprits(outcome.value)
    named = culprits.first_items(culprits_named)
    for culprit in named {
      value = result.program.values[culprit.value]
      origin = declared.origins[value.node]
      at = lines.position(origin.offset)
      report.push("{percent(culprit.share)}  {cause(value, origin)}, at {at.line}:{at.column}")
    }

    others = culprits[named.size..]
    if not others.is_empty() {
      share = others.sum(culprit => culprit.share)
      report.push("{percent(share)}  {others.size.with_noun("other rounding", "other roundings")}")
    }
  }

  report.join("\n")
}

fn headline(name: Str, outcome: Outcome) -> Text {
  accepted = real.text(shown_tolerance(outcome))
  verdict = if outcome.is_acceptable() { "within" } else { "MORE THAN" }
  "{name}: error at most {real.text(outcome.bound)}, {verdict} the accepted {accepted}"
}

// The accepted error is shortened for printing, but that mustn't contradict the verdict.
fn shown_tolerance(outcome: Outcome) -> Integer {
  claim result.value() <= outcome.output.tolerance.value()
  claim (outcome.bound.value() <= result.value()) == outcome.is_acceptable()

  shortened = real.round_down(outcome.output.tolerance, 12)
  if outcome.is_acceptable() { real.greater(shortened, outcome.bound) } else { shortened }
}

fn percent(share: F64) -> Text { "{(100.0 * share).to_fixed(1)}%".pad_start(8) }

fn cause(value: Value, origin: Origin) -> Text {
  step = "a step of 2^{-value.scale}"
  match value.instruction {
    :input(_) => "rounding the input {origin.text} to {step}"
    :constant(number, _) if number.is_zero() => "rounding {origin.text} to zero"
    :constant(_, _) => "rounding the constant {origin.text} to {step}"
    :shift_right(_, _) => "rounding {origin.text} to {step}"
    :binary(:divide, _, _) => "truncating the division {origin.text} to {step}"
    :shift_left(_, _) | :unary(_, _) | :binary(_, _, _) => panic("this instruction doesn't round")
  }
}

// Returns the offset that a refusal is about, and its message.
pub fn refusal(declared: Source, reason: Refusal) -> (Size, Text) {
  match reason {
    :divisor_rounds_to_zero(division, divisor, scale) => {
      origin = declared.origins[division]
      range = declared.formula.nodes[divisor].range.text()
      why = "its divisor's range {range} includes zero after rounding to a step of 2^{-scale}"
      (origin.offset, "the division {origin.text} is refused: {why}")
    }
    :error_runs_away(node) => {
      origin = declared.origins[node]
      (origin.offset, "rounding errors may make {origin.text} larger than 1e{real.max_exponent}")
    }
  }
}
