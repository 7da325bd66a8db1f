import ./range { Range }

// Parses an expression in which x is an input from -1 to 1.
fn parsed(text: Str) -> (Graph, Term) {
  var input = scan.new(text), graph = Graph {}
  origin = Origin { text: "x", offset: 0, is_constant: false, bits: 16 }
  x = graph.add(input, :input(Range { low: real.one.neg(), high: real.one }), origin)
  graph.names["x"] = x
  term = graph.parse_sum(edit input)
  input.expect_end()
  (graph, term)
}

fn range(text: Str) -> Text {
  (graph, term) = parsed(text)
  graph.formula.nodes[term.node].range.text()
}

fn refusal(text: Str) -> Text {
  _ = parsed(text) catch scan.ParseError(e) { return "{e.column}: {e.message}" }
  "accepted"
}

test "operators bind as they do in mathematics" {
  expect range("1 + 2 * 3") == "[7, 7]" and range("(1 + 2) * 3") == "[9, 9]"
  expect range("8 - 2 - 1") == "[5, 5]" and range("8 / 4 / 2") == "[1, 1]"
  expect range("8/(2)*4") == "[16, 16]" and range("8-(2)+4") == "[10, 10]"
  expect range("-2^2") == "[-4, -4]" and range("2 * -3") == "[-6, -6]"
  expect range("2^7") == "[128, 128]" and range("1e-1-1E+1") == "[-9.9, -9.9]"
  expect range("clamp(5 * x, -2, 3)") == "[-2, 3]" and range("abs(x - 2)") == "[1, 3]"
}

test "the high limit wins where a clamp's limits cross" {
  expect range(each("clamp(0, x, 0)", "clamp(1, x, 0)")) == "[0, 0]"
}

test "a square is never negative, however it's written" {
  expect range(each("x^2", "x * x", "x^6", "(x + 0) * (x + 0.0)")) == "[0, 1]"
  expect range("1 / (1 + x * x)") == "[0.5, 1]"
}

test "a node knows how it was written, and whether it's constant" {
  (graph, term) = parsed("(x+x+x+x+x+x+x+x+x+x+x+x) * (1+2)")
  expect graph.origins[term.node]
    == Origin { text: "((...) + x) * (1 + 2)", offset: 26, is_constant: false, bits: none }
  expect graph.origins[term.node - 1].is_constant
}

test "a mistake is reported where it is" {
  expect refusal("1 +") == "4: expected a number, a name or a parenthesis"
  expect refusal("2 * y") == "5: y isn't declared above this"
  expect refusal("2x") == "1: 2x isn't a number"
  expect refusal("sin(x)")
    == "1: sin isn't a function: there are abs, min, max and clamp, and the curves above this"
  expect refusal("max(x, 0,5)") == "1: expected max(x, y)"
  expect refusal("clamp(x, 1, 0)") == "1: this clamp's low limit is always above its high one"
  expect refusal(each("x^0", "x^-1", "x^0.5")) == "2: expected a whole number of 1 or more after ^"
  expect refusal("10^9000000000").ends_with("may be larger than 1e100")
  expect refusal("1 / (x + 1)")
    == "3: the division 1 / (x + 1) is refused: its divisor's range [0, 2] includes zero"
}

test "a clamp is reported as it was written, though it's a max and a min" {
  (graph, term) = parsed("clamp(x, 0, 1)")
  expect graph.origins[term.node].text == "clamp(x, 0, 1)"
}

test "a term that isn't multiplied out is collected only where it's written alike" {
  (low, high, is_refused) = each(
    ("2 * (x * abs(x)) + 0.1", "x * abs(x) * 2", true),
    ("x * abs(x) + 0.1", "abs(x) * x", false),
    ("min(x, 0.5) + 0.1", "min(x, 0.5)", true),
    ("min(x + 0.1, 9)", "x", false),
    ("abs(x)", "x^2 - 0.1", false),
  )
  expect (refusal("clamp(0, {low}, {high})") != "accepted") == is_refused
}
