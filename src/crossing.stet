// Finds a clamp whose low limit is always above its high one, even if the two share terms.
import big { Integer }
import sorted { SortedMap }
import ./formula { Formula, NodeId, accepted_binary_range }
import ./range { Range }
import ./real { is_at_most }
import ./source { Origin }

// Collects the like terms of `low` minus `high`. Every range here is rounded outward, so this is
// only true of limits that really always cross.
pub fn always_cross(formula: Formula, origins: [Origin], low: NodeId, high: NodeId) -> Bool {
  plain = formula.nodes[low].range.subtract(formula.nodes[high].range)
  if is_positive(plain.low) { return true }

  var weights = SortedMap<NodeId, Range>(), gap = Range.point(real.zero)
  add_weights(edit weights, [(low, Range.point(real.one)), (high, Range.point(real.one.neg()))])

  // Only later nodes use a node, so the last one has all of its weight.
  while weights.pop_last() is some(entry) {
    // The gap ends up with the same middle as `plain`, so once it's this wide, it will reach zero.
    // Going on could visit every node above, for each clamp.
    if is_at_most(plain.low.add(plain.high), gap.high.sub(gap.low)) { return false }

    (node, weight) = (entry.key, entry.value)
    if weight.magnitude().is_zero() { continue }
    if multiplied_out(formula, origins, node, weight) is some(parts) {
      add_weights(edit weights, parts)
    } else {
      gap = gap.add(accepted_binary_range(:multiply, weight, formula.nodes[node].range))
    }
  }

  is_positive(gap.low)
}

fn is_positive(number: Integer) -> Bool { not is_at_most(number, real.zero) }

fn add_weights(edit weights: SortedMap<NodeId, Range>, parts: [(NodeId, Range)]) {
  for (node, weight) in parts {
    edit total = weights.get_or_insert(node, Range.point(real.zero))
    total = total.add(weight)
  }
}

// `weight` times the node, as multiples of its operands. This is none if the node is a term.
fn multiplied_out(
  formula: Formula,
  origins: [Origin],
  node: NodeId,
  weight: Range,
) -> List<(NodeId, Range)>? {
  // A single value has nothing to collect. Stopping at one also keeps the weights small, since zero
  // can be multiplied by 1e100 any number of times.
  range = formula.nodes[node].range
  if origins[node].is_constant or range.low == range.high { return none }

  match formula.nodes[node].operation {
    :unary(:keep, operand) => [(operand, weight)]
    :unary(:negate, operand) => [(operand, weight.negate())]
    :binary(:add, left, right) => [(left, weight), (right, weight)]
    :binary(:subtract, left, right) => [(left, weight), (right, weight.negate())]
    :binary(:multiply, left, right) if origins[left].is_constant => [
      (right, accepted_binary_range(:multiply, weight, formula.nodes[left].range)),
    ]
    :binary(operator, left, right)
      if operator is :multiply | :divide and origins[right].is_constant => [
        (left, accepted_binary_range(operator, weight, formula.nodes[right].range)),
      ]
    else => none
  }
}
