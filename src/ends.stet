// Tells a range that really passes a limit from one that was only rounded past it.
//
// A node's range is rounded outward to grains, so with s and x in [0, 1], s / 3 + 2 * x / 3 seems
// to pass 1 by a grain. This works out how far in each of its ends may really be. That only decides
// a refusal and which points a lookup holds, and no guarantee depends on it.
import ./curve { Curve, Span }
import ./formula { Formula, NodeId, accepted_binary_range, unary_range }
import ./range { Range }
import ./real { is_at_most }

// Where each end of a real range may be, in grains.
pub data Ends { low: Range, high: Range }

pub fn Ends.surely_leave(self, allowed: Range) -> Bool {
  not is_at_most(allowed.low, @low.high) or not is_at_most(@high.low, allowed.high)
}

// The points that the controller holds for an argument with these ends. If an end may be on a
// point, it counts as on it.
pub fn Ends.span_to_hold(self, exact: Curve) -> Span {
  at_or_below = exact.points.partition_point(point => is_at_most(point.x.low, @low.high))
  below_high = exact.points.partition_point(point => not is_at_most(@high.low, point.x.high))
  (first, last) = (max(at_or_below - 1, 0), min(below_high, exact.points.size - 1))

  // These cross if the argument's rounding is wider than a segment.
  Span { first: min(first, last), last: max(first, last) }
}

// The ends of each input, as they were declared, and of some nodes. Few of the nodes' are needed,
// so those wait until they're asked for.
pub type EndFinder { inputs: Map<NodeId, Ends> = Map(), nodes: Map<NodeId, Ends> = Map() }

pub fn EndFinder.new() -> EndFinder { EndFinder {} }

pub fn EndFinder.declare(edit self, input: NodeId, take ends: Ends) { @inputs[input] = ends }

pub fn EndFinder.find(edit self, formula: Formula, node: NodeId) -> Ends {
  for id in @missing_for(formula, node) {
    candidates = @candidates(formula, id)
    var ends = Ends { low: candidates[0], high: candidates[0] }
    for x in candidates { ends = Ends { low: ends.low.min(x), high: ends.high.max(x) } }
    @nodes[id] = ends
  }

  @nodes[node]
}

// The node and all that it depends on, unless their ends are known, with operands first.
fn EndFinder.missing_for(self, formula: Formula, node: NodeId) -> List<NodeId> {
  var missing = Set<NodeId>(), pending: List<NodeId> = [node]
  while pending.pop() is some(id) {
    if @nodes.has(id) or missing.has(id) { continue }
    missing.add(id)
    match formula.nodes[id].operation {
      :input(_) | :number(_) => {}
      :unary(_, operand) | :lookup(_, operand, _) => pending.push(operand)
      :binary(_, left, right) => pending.extend([left, right])
    }
  }

  missing.keys().sorted()
}

// Some of the operation's results, which include its least and its greatest.
fn EndFinder.candidates(self, formula: Formula, node: NodeId) -> List<Range> {
  match formula.nodes[node].operation {
    :input(_) => @inputs[node].both()
    :number(grains) => [Range.point(grains)]
    :unary(operator, operand) => @nodes[operand].turning_points().map(x => unary_range(operator, x))
    :binary(:multiply, left, right) if left == right =>
      @nodes[left].turning_points().map(x => accepted_binary_range(:multiply, x, x))
    :binary(operator, left, right) => @nodes[left].both()
      .flat_map(x => @nodes[right].both().map(y => accepted_binary_range(operator, x, y)))
    :lookup(id, argument, _) => {
      points = formula.curves[id].deciding_points(formula.nodes[argument].range)
      corners = points.map(point => @nodes[argument].nearest_to(point.x))
      (@nodes[argument].both() + corners).map(x => formula.curves[id].range_over(x))
    }
  }
}

fn Ends.both(self) -> List<Range> { [@low, @high] }

// A square or an absolute value is least at the member that's nearest to zero.
fn Ends.turning_points(self) -> List<Range> { [@low, @high, @nearest_to(Range.point(real.zero))] }

fn Ends.nearest_to(self, x: Range) -> Range { x.max(@low).min(@high) }
