// Compiles a case, and holds the program or the refusal to the whole model. The answers are
// compared with exact fractions, worked out from the formulas and not from the compiler's graph.
import big { Integer }
import ../compiled { Compiled }
import ../parser
import ../scaling { Refusal }
import ../source { Source }
import ./cases { Case }
import ./controller { check_cycles, check_words, run }
import ./expressions { sample_count }
import ./fractions { held, in_reals }
import ./refusals { check_rounds_to_zero, check_runs_away, check_state_differs, check_too_fine }
import ./shares { check_ranking }

// `worst` has each output's worst error, as a part of its bound.
pub type Verdict =
  | accepted(worst: List<F64>)
  | bad_range
  | divisor_rounds_to_zero
  | error_runs_away
  | scale_too_fine
  | state_scale_differs

pub fn check(case: Case) -> Verdict {
  declared = parser.parse(case.text) catch e {
    expect e.message.ends_with("includes zero") or e.message.ends_with("larger than 1e100")
    return :bad_range
  }

  result = compiled.compile(declared) catch refusal { return check_refusal(declared, refusal) }
  check_words(declared, result.program.values)
  check_ranking(declared, result.program)
  :accepted(check_samples(case, result))
}

fn check_refusal(declared: Source, refusal: Refusal) -> Verdict {
  match refusal {
    :divisor_rounds_to_zero(division, divisor, so_far) => {
      check_rounds_to_zero(declared, division, so_far.values[divisor])
      check_ranking(declared, so_far)
      :divisor_rounds_to_zero
    }
    :error_runs_away(node) => {
      check_runs_away(declared, node)
      :error_runs_away
    }
    :scale_too_fine(node, given, finest) => {
      check_too_fine(declared, node, given, finest)
      :scale_too_fine
    }
    :state_scale_differs(output, _, input, _) => {
      check_state_differs(declared, output, input)
      :state_scale_differs
    }
  }
}

// Runs the program on each sample, and returns each output's worst error as a part of its bound.
fn check_samples(case: Case, result: Compiled) -> List<F64> {
  values = result.program.values
  var worst = List.filled(case.outputs.size, 0.0)
  for sample in 0..sample_count {
    inputs = case.inputs.map(input => input.samples[sample] else panic("an input has a value"))
    integers = run(values, inputs, if sample % 2 == 0 { :half_up } else { :half_down })
    for i, outcome in result.outcomes {
      exact = case.outputs[i].samples[sample] else panic("a division by zero was accepted")
      output = held(Integer.from_i128(integers[outcome.value]), values[outcome.value].scale)
      error = output.subtract(exact).abs()
      bound = in_reals(outcome.bound)
      expect error.is_at_most(bound)
      if outcome.feeds is some(input) { check_cycles(values, outcome.value, input, inputs) }

      part = error.top.mul(bound.bottom).divide_to_float(error.bottom.mul(bound.top))
      worst[i] = max(worst[i], part else 1.0)  // A bound of zero is exact.
    }
  }

  worst
}
