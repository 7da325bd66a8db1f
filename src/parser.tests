fn refusal(text: Str) -> Text {
  _ = parse(text) catch e { return "{e.line}:{e.column}: {e.message}" }
  "accepted"
}

test "a file declares a machine, inputs, named values and outputs" {
  parsed = parse("""
    word 16  # Målt på møllen.
    let limit = 1/4
    input angle in [-limit, limit] bits 12
    let twice = angle
      + angle
    output y = twice + 1 within 1e-3 bits 32
    """)
  expect parsed.machine == Machine { word: 16, accumulator: 32 }

  stored = parsed.origins.filter_map(origin => origin.bits.map(bits => "{origin.text} {bits}"))
  expect stored == ["angle 12", "twice 16", "y 32"]

  [output] = parsed.outputs else panic("there's one output")
  expect parsed.formula.nodes[output.node].range.text() == "[0.5, 1.5]"
  expect real.text(output.tolerance) == "0.001"
}

test "the accumulator is two words, up to 64 bits, unless it's given" {
  expect parse("word 48 output y = 1 within 0").machine.accumulator == 64
  expect parse("word 24 accumulator 56 output y = 1 within 0").machine.accumulator == 56
}

// The proofs only cover the inputs that are in the range as it was parsed.
test "an inexact range is widened, and an inexact accepted error is narrowed" {
  parsed = parse("word 8 input x in [1/3, 2/3] output y = x within 1/3")
  [output] = parsed.outputs else panic("there's one output")
  range = parsed.formula.nodes[output.node].range
  third = real.parse("0.{"3".repeat(real.places)}")
  expect range.low == third and range.high == real.one.sub(third)
  expect output.tolerance == third
}

test "a constant that's given bits is stored in them" {
  parsed = parse("word 16 let k = 0.1 bits 4 output y = k within 1")
  expect parsed.origins.any(k => k.text == "k" and k.bits == 4 and not k.is_constant)
}

test "a wrong declaration is reported where it is" {
  expect refusal("") == "1:1: expected the controller's word size first, as in: word 16"
  expect refusal(each("word 1", "word 65", "word x")) == "1:6: a word has to have 2 to 64 bits"
  expect refusal("word 16 accumulator 8") == "1:21: the accumulator has to have 16 to 64 bits"
  expect refusal("word 8\nlet x = 1") == "2:10: expected an output"
  expect refusal("word 8\nx = 1") == "2:1: expected input, let or output, or a curve"
  expect refusal("word 8\nlet x = 1 bits 17") == "2:16: a value has to have 2 to 16 bits"
  expect refusal("word 8\nlet x = 1 let x = 2") == "2:15: x is already declared"
  expect refusal("word 8\nlet x = x") == "2:9: x isn't declared above this"
  expect refusal("word 8\nlet within = 1") == "2:5: within is a keyword"
  expect refusal("word 8\nlet mølle = 1")
    == "2:5: expected a name, made of the letters a to z, digits and _"
  expect refusal("word 8\ninput x") == "2:8: expected x's range, as in: in [0, 25]"
  expect refusal("word 8\ninput x in [2, 1]") == "2:7: x's range has to give its low end first"
  expect refusal("word 8\ninput x in [0, 1] input y in [0, x]") == "2:34: expected a constant"
  expect refusal("word 8\noutput y = 1")
    == "2:13: expected the error that y may have, as in: within 0.01"
  expect refusal("word 8\noutput y = 1 within -1") == "2:21: an error can't be negative"
}

test "an output takes the bits of the input that it feeds" {
  parsed =
    parse("word 16 input s in [0, 1] bits 32 output y = s within 1 {each("", "bits 32")} feeds s")
  [output] = parsed.outputs else panic("there's one output")
  expect output.feeds is some(state) and parsed.origins[state].text == "s"
  expect parsed.origins[output.node].bits == 32
}

test "feeds can still be a name" {
  declarations = each(
    "input feeds in [0, 1] output y = feeds within 1 feeds feeds",
    "input s in [0, 1] let feeds = 1 output y = feeds within feeds feeds s",
    "input s in [0, 1] output feeds = s within 1 feeds s output y = feeds within 1",
  )
  expect refusal("word 8 {declarations}") == "accepted"
}

test "only an input that's declared above can be fed" {
  name = each("unknown", "alias", "k", "first", "y", "later", "5")
  expect refusal("""
    word 8 input s in [0, 1] let alias = s let k = 1 output first = s within 1
    output y = s within 1 feeds {name}
    input later in [0, 1]
    """)
    == "2:29: {name} isn't an input that's declared above this"
}

test "a wrong feeds is reported where it is" {
  start = "word 16\ninput total in [0, 90] bits 32\noutput next = total / 2 within 1"
  expect refusal("{start} feeds") == "3:39: expected an input's name after feeds"
  expect refusal("{start} bits 16 feeds total")
    == "3:34: next has bits 16, but feeds total, which has bits 32"
  expect refusal("{start} feeds total\noutput b = total / 4 within 1 feeds total")
    == "4:37: total is already fed by another output"
}

test "an output whose real range leaves its input's is refused" {
  (formula, range) = each(
    ("s + 0.0156 * (x - s)", "[-2.496, 162.496]"),
    ("s + 1e-200", "[1e-200, 160.001]"),
    ("s - 1e-200", "[-1e-200, 160]"),
  )
  expect refusal("""
    word 16 input x in [0, 160] input s in [0, 160] bits 32
    output next = {formula} within 1 feeds s
    """)
    == "2:8: next can't feed s: its range {range} isn't inside s's range [0, 160], so limit it with a clamp"
}

// Each formula's range is exactly [0, 1], but comes out a few grains wider.
test "state isn't refused for the compiler's own rounding" {
  formula = each(
    "s / 3 + 2 * x / 3",
    "(1 - 0.01 / 0.3) * s + 0.01 / 0.3 * x",
    "3 * third",
    "9 * (2 * third - 1/3)^2",
    "3 * abs(2 * third - 1/3)",
    "1 + -3 * third",
    "(2/3) / (third + 1/3) - 1",
  )
  start = "word 16 input s in [0, 1] input x in [0, 1] input third in [0, 1/3] output y = {formula}"
  expect refusal("{start} within 1 feeds s") == "accepted"
  expect refusal("{start} {each("+", "-")} 1e-195 within 1 feeds s").ends_with("with a clamp")
}

test "a lookup feeds an input just if its range is inside the input's" {
  start = "word 16 curve c = (0, 0), (3, 1), (4, 0) input x in [0, 1] input s in [0, 1] output y ="
  expect refusal("{start} c(100 * x - 50) * 1.5 within 1 feeds s")
    .contains("range [0, 1.5] isn't inside")

  // Each range is exactly [0, 1], but comes out a few grains wider.
  formula = each("3 * c(x)", "c(4 * x) / 3 + 2 * s / 3", "1 - c(x / 3 * 9)")
  expect refusal("{start} {formula} within 1 feeds s") == "accepted"
  expect refusal("{start} {formula} {each("+", "-")} 1e-195 within 1 feeds s")
    .ends_with("with a clamp")
}

test "deep nesting is refused, and doesn't crash" {
  expect refusal(
    "word 8 curve c = (0, 0), (1, 1) let x = {each("(", "-", "abs(", "c(").repeat(100_000)}"
  ).ends_with("this is nested more than 200 deep")
}

test "a wrong curve is refused with its name, where the mistake is" {
  too_few = "2:7: cp needs two or more points, as in: (0, 1), (5, 0.56)"
  not_above = "2:21: this X of cp has to be above the one before it"
  (declaration, expected) = each(
    ("curve cp =", too_few),
    ("curve cp = (0, 1)", too_few),
    ("curve cp = (0, 1), (x, 2)", "2:21: expected a constant for this X of cp"),
    ("curve cp = (0, 1), (1, 0 * x)", "2:24: expected a constant for this Y of cp"),
    ("curve cp = (0, 1), (1, stored)", "2:24: expected a constant for this Y of cp"),
    ("curve cp = (0, 1), (0, 2)", not_above),
    ("curve cp = (0, 1), (-1, 2)", not_above),
    ("curve cp =(1/3,1), (2/6, 2)", not_above),
    ("curve cp = (0, 1), (1, 2),", "3:1: expected `(`"),
  )
  start = "word 8 input x in [0, 1] let stored = 1 bits 8"
  expect refusal("{start}\n{declaration}\noutput y = x within 1") == expected
}

test "a curve's name has to be new" {
  (name, why) = each(
    ("x", "already declared"),
    ("cp", "already declared"),
    ("within", "a keyword"),
    (each("abs", "min", "max", "clamp"), "a function"),
  )
  start = "word 8 input x in [0, 1] curve cp = (0, 1), (1, 2)"
  expect refusal("{start}\ncurve {name} = (0, 1), (1, 2)") == "2:7: {name} is {why}"
  expect refusal("{start}\nlet cp = 1") == "2:5: cp is already declared"
}

test "a curve takes exactly one argument" {
  lookup = each("cp", "cp + 1", "cp()", "cp( )", "cp(1, 2)", "cp(1,)")
  expect refusal("word 8 curve cp = (0, 1), (1, 2)\noutput y = {lookup} within 1")
    == "2:12: cp is a curve, so it takes one argument, as in: cp(x)"
}

test "curve can still be a name" {
  declarations = each(
    "input curve in [0, 1] curve c = (0, 1), (1, 2) output y = curve within 1",
    "let curve = 1 let k = curve curve c = (0, curve), (curve, k) output y = c(curve) within curve",
    "curve curve = (0, 1), (1, 2) output y = curve(curve(0)) within 1",
  )
  expect refusal("word 8 {declarations}") == "accepted"
}

test "an input may give a scale, after any bits" {
  scale = each(-64..=64)
  parsed =
    parse("word 8 input x in [0, 1] {each("", "bits 4")} scale {scale} output y = x within 1")
  expect parsed.origins.filter_map(origin => origin.scale.map(n => "{origin.text} {n}"))
    == ["x {scale}"]
}

test "anything else is refused where the scale should begin" {
  scale = each(
    each("65", "-65", "99999999999999999999", "-9223372036854775808"),
    each("1.5", "4.0", "4.", "1,5", ".5", "1e1", "0x4", "1_0", "4x", "4ø"),
    each("+4", "- 4", "--4", "-0", "-", "", "output y = 1 within 1"),
    each("k", "(4)", "2 + 2", "4 -1", "2*2", "8 / 2", "2^2", "4 5", "4 # Then:\n+ 1"),
  )
  expect refusal("word 16 let k = 4\ninput blade in [0, 90] scale {scale}")
    == "2:30: a scale has to be a whole number from -64 to 64, in digits"
}

test "an output's scale comes after any bits, and before any feeds" {
  start = "word 16\ninput blade in [0, 90]\noutput y = 0.3 * blade within 0.05"
  parsed = parse("{start} {each("", "bits 16")} scale -2 {each("", "feeds blade")}")
  expect parsed.origins.filter_map(origin => origin.scale.map(n => "{origin.text} {n}")) == ["y -2"]
  expect refusal("{start} scale {each("1.5", "feeds blade")}")
    .starts_with("3:42: a scale has to be")
  expect refusal("{start} feeds blade scale 8") == "3:48: expected input, let or output, or a curve"
}

test "scale can still be a name" {
  declarations = each(
    "input scale in [0, 1] scale 4 output y = scale within 1 scale 4 feeds scale",
    "let scale = 1 input x in [-scale, scale] scale -1 output y = x * scale within scale scale -1",
    "curve scale = (0, 1), (1, 2) output y = scale(0) within scale(1) scale 0",
    "output scale = 1 within 1 scale 0 output y = scale within 1",
  )
  expect refusal("word 8 {declarations}") == "accepted"
}

test "a scale may be followed by a comment, or end the file" {
  ending = each("04", "4# sixteenths", "-4\n")
  expect refusal("word 8 output y = 1 within 1 input x in [0, 1] scale {ending}") == "accepted"
}

test "a scale can't come before bits, twice, or on a let" {
  expected = "2:1: expected input, let or output, or a curve"
  expect refusal("word 8 input x in [0, 1] scale 4\n{each("bits 8", "scale 4")}") == expected
  expect refusal("word 8 input x in [0, 1] let a = x {each("", "bits 8")}\nscale 4") == expected
}

test "a rate limiter whose limits are swapped is refused" {
  expect refusal("""
    word 16
    input blade in [0, 90]
    input demand in [0, 90]
    let moved = clamp(demand, blade + 0.08, blade - 0.08)
    output next = clamp(moved, 0, 90) within 0.01 feeds blade
    """)
    == "4:13: this clamp's low limit is always above its high one"
}

test "named limits are refused if they always cross, but not if they may meet" {
  (least_rate, expected) =
    each((1, "7:12: this clamp's low limit is always above its high one"), (0, "accepted"))
  expect refusal("""
    word 16
    input blade in [0, 90]
    input demand in [0, 90]
    input rate in [{least_rate}, 8]
    let low = blade + 0.01 * rate
    let high = blade - rate / 100
    output y = clamp(demand, low, high) within 0.1
    """)
    == expected
}
