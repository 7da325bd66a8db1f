// A finished program, with the bound that's reported for each output.
import big { Integer }
import ./program { Program, Run, Value, ValueId }
import ./real
import ./scaling
import ./source { Origin, Output, Source }

pub const bound_digits = 4

// `value` is the integer that the controller gives for `output`, and `bound` is in grains. `feeds`
// is the integer that it's copied to for the next cycle.
pub data Outcome { output: Output, value: ValueId, bound: Integer, feeds: ValueId? }

pub fn Outcome.is_acceptable(self) -> Bool { real.is_at_most(@bound, @output.tolerance) }

pub type Compiled { pub readonly program: Program, pub readonly outcomes: List<Outcome> }
  claim every outcome in @outcomes { never_understates(@program, outcome) }
  claim every outcome in @outcomes { outcome.output.node < @program.formula.nodes.size }
  claim every outcome in @outcomes { is_safe_to_feed(@program, outcome) }

// For any inputs in their ranges, the controller's output is within the reported bound of the real
// formula's value.
pub spec fn never_understates(program: Program, outcome: Outcome) -> Bool {
  value = program.values.get(outcome.value) else return false
  every run: Run {
    if run.follows(program.formula, program.values) {
      run.reading(outcome.output.node, outcome.value).is_within(value.scale, outcome.bound.value())
    }
  }
}

// An output that feeds an input has its bits and its scale, and no integer that it lacks.
pub spec fn is_safe_to_feed(program: Program, outcome: Outcome) -> Bool {
  id = outcome.feeds else return outcome.output.feeds is none
  (some(output), some(input)) =
    (program.values.get(outcome.value), program.values.get(id)) else return false
  outcome.output.feeds == input.node
    and input.instruction is :input(_)
    and output.bits == input.bits
    and output.scale == input.scale
    and input.range.low.value() <= output.range.low.value()
    and output.range.high.value() <= input.range.high.value()
}

pub spec fn Compiled.is_acceptable(self) -> Bool {
  every outcome in @outcomes { outcome.bound.value() <= outcome.output.tolerance.value() }
}

// Each input and each output that gives a scale has exactly that scale.
pub spec fn Compiled.keeps_given_scales(self, declared: Source) -> Bool {
  (every value in @program.values {
    if value.instruction is :input(_) and declared.origins.get(value.node)?.scale is some(given) {
      value.scale == given
    }
  })
    and every outcome in @outcomes {
      if declared.origins.get(outcome.output.node)?.scale is some(given) {
        @program.values.get(outcome.value)?.scale == given
      }
    }
}

pub fn compile(declared: Source) -> Compiled {
  claim if succeeds { result.program.formula == declared.formula }
  claim if succeeds {
    result.outcomes.map(outcome => outcome.output) == declared.outputs
  }

  claim if succeeds { result.keeps_given_scales(declared) }

  scaled = scaling.choose(declared)
  outcomes = declared.outputs.map(output => {
    feeds = output.feeds.map(input => scaled.values[input])
    outcome(scaled.program, output, scaled.values[output.node], feeds)
  })

  values = scaled.program.values
  inputs_match = values.all(
    value => value.instruction is not :input(_) or has_given_scale(value, declared.origins)
  )
  outputs_match = outcomes.all(outcome => has_given_scale(values[outcome.value], declared.origins))
  if not inputs_match or not outputs_match { panic("a given scale wasn't kept") }

  Compiled { program: scaled.program, outcomes }
}

fn has_given_scale(value: Value, origins: [Origin]) -> Bool {
  given = origins[value.node].scale else return true
  value.scale == given
}

fn outcome(program: Program, output: Output, value: ValueId, feeds: ValueId?) -> Outcome {
  require value < program.values.size and program.values[value].node == output.node
  require output.feeds == feeds.map(input => program.values[input].node)
  require if feeds is some(input) { fits_input(program.values[value], program.values[input]) }
  claim result.output == output and never_understates(program, result)
  claim is_safe_to_feed(program, result)

  // The bound is rounded up for printing, but that alone mustn't take it past the tolerance.
  exact = program.values[value].bound
  rounded = real.round_up(exact, bound_digits)
  is_within = real.is_at_most(exact, output.tolerance)
  Outcome {
    output,
    value,
    bound: if is_within { real.lesser(rounded, output.tolerance) } else { rounded },
    feeds,
  }
}

fn fits_input(output: Value, input: Value) -> Bool {
  input.instruction is :input(_)
    and (output.bits, output.scale) == (input.bits, input.scale)
    and output.range.is_inside(input.range)
}
