// Parses expressions into the graph.
import scan { Scanner }
import ./crossing
import ./curve { Span }
import ./ends { EndFinder }
import ./formula { Binary, CurveId, Formula, NodeId, Operation, RangeError }
import ./real
import ./source { CurveOrigin, Origin }

pub const name_bytes = ascii_set_where(byte => byte.is_letter() or byte.is_digit() or byte == '_')
const number_bytes = ascii_set_where(byte => name_bytes.has(byte) or byte == '.')

pub const max_nesting = 200

// An operand that's longer than this is written as "(...)" in reports.
const max_operand_size = 40
const left_out = "(...)"

// A Formula that's being parsed, with all that the parser knows about its nodes.
pub data Graph {
  formula: Formula = Formula(),
  origins: List<Origin> = [],
  names: Map<Text, NodeId> = Map(),
  curve_origins: List<CurveOrigin> = [],
  curve_names: Map<Text, CurveId> = Map(),
  // An operation that's written twice gets one node. That's also how a square is recognized.
  known: Map<Operation, NodeId> = Map(),
  ends: EndFinder = EndFinder(),
}

// A parsed expression, and how to write it as an operand.
pub data Term { node: NodeId, text: Text }

// Adds a node even if an equal one exists.
pub fn Graph.add(
  edit self,
  input: Scanner,
  take operation: Operation,
  take origin: Origin,
) -> NodeId {
  node = @formula.add(operation) catch e { fail input.error_at(origin.offset, explain(e, origin)) }
  @origins.push(origin)
  node
}

fn explain(refusal: RangeError, origin: Origin) -> Text {
  match refusal {
    :divisor_includes_zero(range) =>
      "the division {origin.text} is refused: its divisor's range {range.text()} includes zero"
    :too_large => "{origin.text} may be larger than 1e{real.max_exponent}"
  }
}

fn Graph.term(edit self, input: Scanner, offset: Size, text: Str, operation: Operation) -> Term {
  operand_text = if text.size > max_operand_size { left_out } else { text }
  if @known.get(operation) is some(node) { return Term { node, text: operand_text } }

  is_constant = match operation {
    :input(_) => false
    :number(_) => true
    :unary(_, operand) | :lookup(_, operand, _) => @origins[operand].is_constant
    :binary(_, left, right) => @origins[left].is_constant and @origins[right].is_constant
  }

  node = @add(input, operation, Origin { text, offset, is_constant, bits: none })
  @known[operation] = node
  Term { node, text: operand_text }
}

fn Graph.binary(
  edit self,
  input: Scanner,
  offset: Size,
  operator: Binary,
  a: Term,
  b: Term,
) -> Term {
  text = match operator {
    :add => "{a.text} + {b.text}"
    :subtract => "{a.text} - {b.text}"
    :multiply => "{a.text} * {b.text}"
    :divide => "{a.text} / {b.text}"
    :min | :max => "{operator.name}({a.text}, {b.text})"
  }

  @term(input, offset, text, :binary(operator, a.node, b.node))
}

// Returns where the next token starts.
pub fn token_start(edit input: Scanner) -> Size {
  _ = input.skip_to_token()
  input.offset()
}

pub fn Graph.parse_sum(edit self, edit input: Scanner) -> Term {
  var sum = @parse_product(edit input)
  loop {
    offset = token_start(edit input)
    operator: Binary = if input.eat("+") {
      :add
    } else if input.eat("-") {
      :subtract
    } else {
      return sum
    }

    right = @parse_product(edit input)
    sum = @binary(input, offset, operator, sum, right)
  }
}

// Parses an expression that's no part of a formula, such as the end of a range. Later formulas
// don't share its nodes, so nothing of theirs is reported here.
pub fn Graph.parse_aside(edit self, edit input: Scanner) -> NodeId {
  first = @formula.nodes.size
  node = @parse_sum(edit input).node
  for added in @formula.nodes[first..] { _ = @known.swap_remove(added.operation) }
  node
}

fn Graph.parse_product(edit self, edit input: Scanner) -> Term {
  var product = @parse_factor(edit input)
  loop {
    offset = token_start(edit input)
    operator: Binary = if input.eat("*") {
      :multiply
    } else if input.eat("/") {
      :divide
    } else {
      return product
    }

    right = @parse_factor(edit input)
    product = @binary(input, offset, operator, product, right)
  }
}

fn Graph.parse_factor(edit self, edit input: Scanner) -> Term {
  max_depth max_nesting

  start = token_start(edit input)
  if input.eat("-") {
    operand = @parse_factor(edit input)
    return @term(input, start, "-{operand.text}", :unary(:negate, operand.node))
  }

  base = @parse_atom(edit input)
  offset = token_start(edit input)
  if not input.eat("^") { return base }
  exponent = input.eat_word(number_bytes).to_int() else 0
  if exponent < 1 {
    fail input.error_at(offset, "expected a whole number of 1 or more after ^")
  }

  @power(input, offset, base, exponent)
}

// Squares where it can, which takes the fewest products and keeps an even power from going
// negative.
fn Graph.power(edit self, input: Scanner, offset: Size, base: Term, exponent: Int) -> Term {
  if exponent == 1 { return base }
  is_even = exponent % 2 == 0
  part = @power(input, offset, base, if is_even { exponent / 2 } else { exponent - 1 })
  other = if is_even { part.node } else { base.node }
  @term(input, offset, "{base.text}^{exponent}", :binary(:multiply, part.node, other))
}

fn Graph.parse_atom(edit self, edit input: Scanner) -> Term {
  offset = token_start(edit input)
  if input.eat("(") {
    inner = @parse_sum(edit input)
    input.expect_token(")")
    return Term { ..inner, text: if inner.text == left_out { left_out } else { "({inner.text})" } }
  }

  if input.peek_byte() is some(byte) and byte.is_digit() { return @parse_number(edit input) }

  name = input.eat_while(name_bytes)
  if name.is_empty() {
    fail input.error("expected a number, a name or a parenthesis")
  }

  if @curve_names.get(name) is some(id) { return @parse_lookup(edit input, offset, name, id) }
  if input.eat_token("(") { return @parse_call(edit input, offset, name) }
  node = @names.get(name) else fail input.error_at(offset, "{name} isn't declared above this")
  Term { node, text: name }
}

fn Graph.parse_number(edit self, edit input: Scanner) -> Term {
  offset = input.offset()
  start = input.eat_while(number_bytes)
  if start.lower_ascii().ends_with("e") and (input.eat("+") or input.eat("-")) {
    input.skip_while(number_bytes)
  }

  text = input.text_since(offset)
  grains = real.parse(text) catch e { fail input.error_at(offset, "{text} {e.message}") }
  @term(input, offset, text, :number(grains))
}

fn Graph.parse_lookup(
  edit self,
  edit input: Scanner,
  offset: Size,
  name: Str,
  id: CurveId,
) -> Term {
  usage = "{name} is a curve, so it takes one argument, as in: {name}(x)"
  if not input.eat_token("(") or input.eat_token(")") { fail input.error_at(offset, usage) }
  x = @parse_sum(edit input)
  if input.eat_token(",") { fail input.error_at(offset, usage) }
  input.expect_token(")")

  held = @span_to_hold(id, x.node)
  @term(input, offset, "{name}({x.text})", :lookup(id, x.node, held))
}

// A lookup of a constant is a constant, so the controller holds no points for it.
fn Graph.span_to_hold(edit self, id: CurveId, argument: NodeId) -> Span? {
  if @origins[argument].is_constant { return none }
  @ends.find(@formula, argument).span_to_hold(@formula.curves[id])
}

pub table Function | usage: Str {
  abs              | "abs(x)"
  min              | "min(x, y)"
  max              | "max(x, y)"
  clamp            | "clamp(x, low, high)"
}

fn Graph.parse_call(edit self, edit input: Scanner, offset: Size, name: Str) -> Term {
  function = Function.from_name(name) else {
    known = "there are abs, min, max and clamp, and the curves above this"
    fail input.error_at(offset, "{name} isn't a function: {known}")
  }

  var arguments: List<Term> = [@parse_sum(edit input)]
  while input.eat_token(",") { arguments.push(@parse_sum(edit input)) }
  input.expect_token(")")

  match (function, arguments) {
    (:abs, [x]) => @term(input, offset, "abs({x.text})", :unary(:abs, x.node))
    (:min, [x, y]) => @binary(input, offset, :min, x, y)
    (:max, [x, y]) => @binary(input, offset, :max, x, y)
    (:clamp, [x, low, high]) => {
      if crossing.always_cross(@formula, @origins, low.node, high.node) {
        fail input.error_at(offset, "this clamp's low limit is always above its high one")
      }

      raised = @binary(input, offset, :max, x, low)
      text = "clamp({x.text}, {low.text}, {high.text})"
      @term(input, offset, text, :binary(:min, raised.node, high.node))
    }
    else => fail input.error_at(offset, "expected {function.usage}")
  }
}
