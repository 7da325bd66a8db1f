// What a file of formulas declares.
import big { Integer }
import ./formula { Formula, NodeId }

// The size of a signed word. C's widest integer has 64 bits.
pub type Bits = Int where 2 <= it <= 64

// A scale that a file asks for. At scale s, the integer n stands for n / 2^s.
pub type GivenScale = Int where -64 <= it <= 64

// Values are stored and multiplied in words. Sums, products and dividends may fill the accumulator.
pub data Machine { word: Bits, accumulator: Bits }

// What the file says about one node of the formula.
pub data Origin {
  text: Text,  // A declared name, or the operation with its long operands left out.
  offset: Size,  // Where it's first written.
  is_constant: Bool,  // True if the compiler can work it out, so that the controller needn't.
  bits: Bits?,  // The word that it's stored in, if it has a declared name.
  scale: GivenScale? = none,  // The scale that it has to have, if it gives one.
}

// `tolerance` is the error that the team accepts, in grains. `feeds` is the input that the caller
// passes this output to in the next cycle.
pub data Output { node: NodeId, tolerance: Integer, feeds: NodeId? }

// A curve's name, and where its declaration has it.
pub data CurveOrigin { name: Text, offset: Size }

// There's an Origin for each node, and a CurveOrigin for each curve.
pub data Source {
  machine: Machine,
  formula: Formula,
  origins: List<Origin>,
  curves: List<CurveOrigin>,
  outputs: List<Output>,
}
