// Parses a file of formulas:
//
//     word N [accumulator N]
//     input NAME in [LOW, HIGH] [bits N] [scale N]
//     curve NAME = (X, Y), (X, Y), ...
//     let NAME = EXPRESSION [bits N]
//     output NAME = EXPRESSION within ERROR [bits N] [scale N] [feeds INPUT]
import big { Integer }
import scan { Scanner }
import ./curve { Curve, Point }
import ./ends { Ends }
import ./expression { Function, Graph, name_bytes, token_start }
import ./formula { NodeId }
import ./range { Range }
import ./real
import ./source { Bits, CurveOrigin, GivenScale, Machine, Origin, Output, Source }

const keywords: List<Text> = [
  "word", "accumulator", "input", "in", "let", "output", "within", "bits",
]

pub fn parse(text: Str) -> Source fails scan.ParseError {
  var input = scan.new(text, scan.Comments { line: "#" })
  parse_source(edit input) catch TooDeep {} {
    fail input.error("this is nested more than {expression.max_nesting} deep")
  }
}

fn parse_source(edit input: Scanner) -> Source {
  machine = parse_machine(edit input)
  var graph = Graph {}, outputs = List<Output>(), fed = Set<NodeId>()
  while input.skip_to_token() is not none {
    offset = input.offset()
    match input.eat_while(name_bytes) {
      "input" => parse_input(edit input, edit graph, machine)
      // No name can start a declaration, so `curve` needn't be a keyword.
      "curve" => parse_curve(edit input, edit graph)
      "let" => parse_let(edit input, edit graph, machine)
      "output" => outputs.push(parse_output(edit input, edit graph, edit fed, machine))
      else => fail input.error_at(offset, "expected input, let or output, or a curve")
    }
  }

  if outputs.is_empty() { fail input.error("expected an output") }
  Source {
    machine,
    formula: graph.formula,
    origins: graph.origins,
    curves: graph.curve_origins,
    outputs,
  }
}

fn parse_machine(edit input: Scanner) -> Machine {
  expect_keyword(edit input, "word", "the controller's word size first, as in: word 16")
  word = parse_bits(edit input, "a word", 2, 64)
  if not input.eat_keyword("accumulator", name_bytes) {
    return Machine { word, accumulator: min(2 * word, 64) }
  }

  Machine { word, accumulator: parse_bits(edit input, "the accumulator", word, 64) }
}

fn parse_input(edit input: Scanner, edit graph: Graph, machine: Machine) {
  (name, offset) = parse_new_name(edit input, graph)
  expect_keyword(edit input, "in", "{name}'s range, as in: in [0, 25]")
  input.expect_token("[")
  low = parse_constant(edit input, edit graph)
  input.expect_token(",")
  high = parse_constant(edit input, edit graph)
  input.expect_token("]")
  range = Range { low: low.low, high: high.high }
  if not real.is_at_most(range.low, range.high) {
    fail input.error_at(offset, "{name}'s range has to give its low end first")
  }

  bits = parse_own_bits(edit input, machine) else machine.word
  scale = parse_scale(edit input)
  origin = Origin { text: name, offset, is_constant: false, bits, scale }
  node = graph.add(input, :input(range), origin)
  graph.ends.declare(node, Ends { low, high })
  graph.names[name] = node
}

fn parse_curve(edit input: Scanner, edit graph: Graph) {
  (name, offset) = parse_new_name(edit input, graph)
  if Function.from_name(name) is not none { fail input.error_at(offset, "{name} is a function") }
  input.expect_token("=")

  var points = List<Point>()
  if input.eat_token("(") {
    points.push(parse_point(edit input, edit graph, name, none))
    while input.eat_token(",") {
      input.expect_token("(")
      points.push(parse_point(edit input, edit graph, name, points.last()))
    }
  }

  if points.size < 2 {
    fail input.error_at(offset, "{name} needs two or more points, as in: (0, 1), (5, 0.56)")
  }

  graph.curve_names[name] = graph.formula.add_curve(Curve(points))
  graph.curve_origins.push(CurveOrigin { name, offset })
}

// Parses what follows the point's opening parenthesis.
fn parse_point(edit input: Scanner, edit graph: Graph, name: Str, previous: Point?) -> Point {
  offset = token_start(edit input)
  x = parse_constant(edit input, edit graph, "a constant for this X of {name}")
  input.expect_token(",")
  y = parse_constant(edit input, edit graph, "a constant for this Y of {name}")
  input.expect_token(")")

  point = Point { x, y }
  if previous is some(before) and not before.is_before(point) {
    fail input.error_at(offset, "this X of {name} has to be above the one before it")
  }

  point
}

fn parse_let(edit input: Scanner, edit graph: Graph, machine: Machine) {
  (name, offset) = parse_new_name(edit input, graph)
  input.expect_token("=")
  value = graph.parse_sum(edit input).node
  own_bits = parse_own_bits(edit input, machine)

  // A constant isn't stored unless it asks to be, so each use can round it afresh.
  is_constant = own_bits is none and graph.origins[value].is_constant
  bits: Bits? = if is_constant { none } else { own_bits else machine.word }
  _ = define(input, edit graph, value, Origin { text: name, offset, is_constant, bits })
}

// `fed` has the inputs that an output feeds so far.
fn parse_output(
  edit input: Scanner,
  edit graph: Graph,
  edit fed: Set<NodeId>,
  machine: Machine,
) -> Output {
  (name, offset) = parse_new_name(edit input, graph)
  input.expect_token("=")
  value = graph.parse_sum(edit input).node
  tolerance = parse_tolerance(edit input, edit graph, name)
  bits_offset = token_start(edit input)
  own_bits = parse_own_bits(edit input, machine)
  scale = parse_scale(edit input)
  feeds = parse_feeds(edit input, graph, edit fed)

  bits = match feeds {
    some(state) => state_bits(input, bits_offset, name, own_bits, graph.origins[state])
    none => own_bits else machine.word
  }

  origin = Origin { text: name, offset, is_constant: false, bits, scale }
  if feeds is some(state) { check_state_range(input, edit graph, origin, value, state) }
  Output { node: define(input, edit graph, value, origin), tolerance, feeds }
}

fn parse_tolerance(edit input: Scanner, edit graph: Graph, name: Str) -> Integer {
  expect_keyword(edit input, "within", "the error that {name} may have, as in: within 0.01")
  offset = token_start(edit input)
  tolerance = parse_constant(edit input, edit graph).low
  if tolerance.negative { fail input.error_at(offset, "an error can't be negative") }
  tolerance
}

// No name can stand here, so `feeds` needn't be a keyword.
fn parse_feeds(edit input: Scanner, graph: Graph, edit fed: Set<NodeId>) -> NodeId? {
  if not input.eat_keyword("feeds", name_bytes) { return none }
  offset = token_start(edit input)
  name = input.eat_while(name_bytes)
  if name.is_empty() { fail input.error("expected an input's name after feeds") }

  not_an_input = "{name} isn't an input that's declared above this"
  node = graph.names.get(name) else fail input.error_at(offset, not_an_input)
  if graph.formula.nodes[node].operation is not :input(_) {
    fail input.error_at(offset, not_an_input)
  }

  if fed.has(node) {
    fail input.error_at(offset, "{name} is already fed by another output")
  }

  fed.add(node)
  node
}

// An output has the bits of the input that it feeds, and may give no others.
fn state_bits(input: Scanner, offset: Size, name: Str, own_bits: Bits?, state: Origin) -> Bits {
  bits = state.bits else panic("an input has a word")
  if own_bits is some(own) and own != bits {
    fail input.error_at(
      offset,
      "{name} has bits {own}, but feeds {state.text}, which has bits {bits}",
    )
  }

  bits
}

fn check_state_range(
  input: Scanner,
  edit graph: Graph,
  output: Origin,
  value: NodeId,
  state: NodeId,
) {
  (reals, allowed) = (graph.formula.nodes[value].range, graph.formula.nodes[state].range)
  if reals.is_inside(allowed) { return }
  if not graph.ends.find(graph.formula, value).surely_leave(allowed) { return }

  name = graph.origins[state].text
  why = "its range {reals.text()} isn't inside {name}'s range {allowed.limits_text()}"
  fail input.error_at(
    output.offset,
    "{output.text} can't feed {name}: {why}, so limit it with a clamp",
  )
}

fn define(input: Scanner, edit graph: Graph, value: NodeId, origin: Origin) -> NodeId {
  node = graph.add(input, :unary(:keep, value), origin)
  graph.names[origin.text] = node
  node
}

fn parse_new_name(edit input: Scanner, graph: Graph) -> (Text, Size) {
  offset = token_start(edit input)
  name = input.eat_while(name_bytes)
  has_other_letter = input.peek_byte() is some(byte) and byte >= 0x80
  if name.is_empty() or name[0].is_digit() or has_other_letter {
    fail input.error_at(offset, "expected a name, made of the letters a to z, digits and _")
  }

  if keywords.has(name) { fail input.error_at(offset, "{name} is a keyword") }
  if graph.names.has(name) or graph.curve_names.has(name) {
    fail input.error_at(offset, "{name} is already declared")
  }

  (name, offset)
}

// The result is a range, since a constant such as 1/3 isn't a whole number of grains.
fn parse_constant(edit input: Scanner, edit graph: Graph, wanted: Str = "a constant") -> Range {
  offset = token_start(edit input)
  node = graph.parse_aside(edit input)
  if not graph.origins[node].is_constant { fail input.error_at(offset, "expected {wanted}") }
  graph.formula.nodes[node].range
}

fn parse_own_bits(edit input: Scanner, machine: Machine) -> Bits? {
  if not input.eat_keyword("bits", name_bytes) { return none }
  parse_bits(edit input, "a value", 2, machine.accumulator)
}

fn parse_bits(edit input: Scanner, what: Str, least: Bits, most: Bits) -> Bits {
  offset = token_start(edit input)
  if input.eat_while(name_bytes).to_int() is some(bits) and least <= bits <= most { return bits }
  fail input.error_at(offset, "{what} has to have {least} to {most} bits")
}

// No name can stand here, so `scale` needn't be a keyword.
fn parse_scale(edit input: Scanner) -> GivenScale? {
  if not input.eat_keyword("scale", name_bytes) { return none }
  offset = token_start(edit input)
  is_negative = input.eat("-")
  digits = input.eat_while(name_bytes).parse_digits(10)

  // Only a word can come next. Anything else makes the digits part of more, such as 1.5 or 2 + 2.
  is_whole = input.skip_to_token().map(byte => byte.is_letter()) else true
  if digits is some(n) and n <= 64 and is_whole {
    if not is_negative { return n }
    if n > 0 { return -n }
  }

  fail input.error_at(offset, "a scale has to be a whole number from -64 to 64, in digits")
}

fn expect_keyword(edit input: Scanner, keyword: Str, wanted: Str) {
  if not input.eat_keyword(keyword, name_bytes) { fail input.error("expected {wanted}") }
}
