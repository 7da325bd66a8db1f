// A finished program, with the bound that's reported for each output.
import big { Integer }
import ./program { Program, ValueId }
import ./real
import ./scaling
import ./source { Output, Source }

const bound_digits = 4

// `value` is the integer that the controller gives for `output`, and `bound` is in grains.
pub data Outcome { output: Output, value: ValueId, bound: Integer }

pub fn Outcome.is_acceptable(self) -> Bool { real.is_at_most(@bound, @output.tolerance) }

pub type Compiled { pub readonly program: Program, pub readonly outcomes: List<Outcome> }

pub fn Compiled.is_acceptable(self) -> Bool { @outcomes.all(outcome => outcome.is_acceptable()) }

pub fn compile(declared: Source) -> Compiled {
  scaled = scaling.choose(declared)
  outcomes =
    declared.outputs.map(output => outcome(scaled.program, output, scaled.values[output.node]))
  Compiled { program: scaled.program, outcomes }
}

fn outcome(program: Program, output: Output, value: ValueId) -> Outcome {
  require value < program.values.size and program.values[value].node == output.node

  // The bound is rounded up for printing, but that alone mustn't take it past the tolerance.
  exact = program.values[value].bound.total()
  rounded = real.round_up(exact, bound_digits)
  is_within = real.is_at_most(exact, output.tolerance)
  Outcome {
    output,
    value,
    bound: if is_within { real.lesser(rounded, output.tolerance) } else { rounded },
  }
}
