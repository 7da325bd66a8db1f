// A finished program, with the bound that's reported for each output.
import big { Integer }
import ./program { Program, Run, Value, ValueId }
import ./real
import ./scaling
import ./source { Output, Source }

pub const bound_digits = 4

// `value` is the integer that the controller gives for `output`, and `bound` is in grains. `feeds`
// is the integer that it's copied to for the next cycle.
pub data Outcome { output: Output, value: ValueId, bound: Integer, feeds: ValueId? }

pub fn Outcome.is_acceptable(self) -> Bool { real.is_at_most(@bound, @output.tolerance) }

pub type Compiled { pub readonly program: Program, pub readonly outcomes: List<Outcome> }
  claim every outcome in @outcomes { never_understates(@program, outcome) }
  claim every outcome in @outcomes { outcome.output.node < @program.formula.nodes.size }
  claim every outcome in @outcomes { is_safe_to_feed(@program, outcome) }

// For any inputs in their ranges, the controller's output is within the reported bound of the real
// formula's value.
pub spec fn never_understates(program: Program, outcome: Outcome) -> Bool {
  value = program.values.get(outcome.value) else return false
  every run: Run {
    if run.follows(program.formula, program.values) {
      run.reading(outcome.output.node, outcome.value).is_within(value.scale, outcome.bound.value())
    }
  }
}

// An output that feeds an input has its bits and its scale, and no integer that it lacks.
pub spec fn is_safe_to_feed(program: Program, outcome: Outcome) -> Bool {
  id = outcome.feeds else return outcome.output.feeds is none
  (some(output), some(input)) =
    (program.values.get(outcome.value), program.values.get(id)) else return false
  outcome.output.feeds == input.node
    and input.instruction is :input(_)
    and output.bits == input.bits
    and output.scale == input.scale
    and input.range.low.value() <= output.range.low.value()
    and output.range.high.value() <= input.range.high.value()
}

pub spec fn Compiled.is_acceptable(self) -> Bool {
  every outcome in @outcomes { outcome.bound.value() <= outcome.output.tolerance.value() }
}

pub fn compile(declared: Source) -> Compiled {
  claim if succeeds { result.program.formula == declared.formula }
  claim if succeeds {
    result.outcomes.map(outcome => outcome.output) == declared.outputs
  }

  scaled = scaling.choose(declared)
  outcomes = declared.outputs.map(output => {
    feeds = output.feeds.map(input => scaled.values[input])
    outcome(scaled.program, output, scaled.values[output.node], feeds)
  })

  Compiled { program: scaled.program, outcomes }
}

fn outcome(program: Program, output: Output, value: ValueId, feeds: ValueId?) -> Outcome {
  require value < program.values.size and program.values[value].node == output.node
  require output.feeds == feeds.map(input => program.values[input].node)
  require if feeds is some(input) { fits_input(program.values[value], program.values[input]) }
  claim result.output == output and never_understates(program, result)
  claim is_safe_to_feed(program, result)

  // The bound is rounded up for printing, but that alone mustn't take it past the tolerance.
  exact = program.values[value].bound
  rounded = real.round_up(exact, bound_digits)
  is_within = real.is_at_most(exact, output.tolerance)
  Outcome {
    output,
    value,
    bound: if is_within { real.lesser(rounded, output.tolerance) } else { rounded },
    feeds,
  }
}

fn fits_input(output: Value, input: Value) -> Bool {
  input.instruction is :input(_)
    and (output.bits, output.scale) == (input.bits, input.scale)
    and output.range.is_inside(input.range)
}
