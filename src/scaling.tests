import ./parser

// One entry for each instruction, with the word and the scale of its result.
fn listing(text: Str) -> List<Text> {
  choose(parser.parse(text)).program.values.map(value => {
    what = match value.instruction {
      :input(_) => "input"
      :constant(number, _, _) => "{number}"
      :shift_left(_, count) => "<< {count}"
      :shift_right(_, count) => ">> {count}"
      :limit(_, limits) => "limit {limits.low}..{limits.high}"
      :unary(operator, _) => "{operator.name}"
      :binary(operator, _, _) => "{operator.name}"
      :winner(_) => "winner"
      :lookup(rounded, _) => rounded.entries.map(entry => "({entry.x}, {entry.y})").join(" ")
    }

    "{what} i{value.bits}/{value.scale}"
  })
}

// This is none if no division is refused.
fn refused_divisor_scale(text: Str) -> Int? {
  _ = listing(text) catch Refusal.divisor_rounds_to_zero(_, divisor, so_far) {
    return so_far.values[divisor].scale
  }

  none
}

test "an input gets the finest scale that its word allows" {
  (range, expected) = each(
    ("[0, 25]", "input i16/10"),
    ("[-1, 1]", "input i16/14"),
    ("[0, 0.9999]", "input i16/15"),
    ("[0, 0.99999]", "input i16/14"),  // At scale 15, this would round up to 32768.
    ("[0, 8e6]", "input i16/-8"),
    ("[0, 0.001] bits 12", "input i12/20"),
    ("[0, 0]", "input i16/199"),
  )
  expect listing("word 16 input x in {range} output y = x within 1")[0] == expected
}

test "a sum of products stays in the accumulator, and is rounded once" {
  expect listing("word 8 input x in [0, 3] input y in [0, 100] output z = x * x + y within 1") == [
    "input i8/5", "input i8/0", "multiply i16/10", ">> 2 i16/8", "<< 8 i16/8", "add i16/8",
    ">> 8 i8/0", "keep i8/0",
  ]
}

test "constants are worked out, and an exact one has no spare bits" {
  expect listing("word 8 input x in [0, 3] output y = (1/2 + 1/4) * x within 1 bits 16")
    == ["input i8/5", "3 i8/2", "multiply i16/7", "<< 6 i16/13", "keep i16/13"]
}

test "factors give up bits if the accumulator is only a word" {
  expect listing("word 8 accumulator 8 input x in [0, 3] output y = x^2 within 1")
    == ["input i8/5", ">> 4 i8/1", "multiply i8/2", "<< 1 i8/3", "keep i8/3"]
}

test "a dividend fills the accumulator, unless the divisor is a power of two" {
  expect listing("word 8 input x in [1, 3] output y = x / 3 within 1 bits 16")
    == ["input i8/5", "<< 8 i16/13", "3 i8/0", "divide i16/13", "<< 1 i16/14", "keep i16/14"]
  expect listing("word 8 input x in [1, 3] output y = x / 4 within 1")
    == ["input i8/5", "1 i8/-2", "divide i8/7", "keep i8/7"]
}

test "a term that's too small to matter becomes zero" {
  expect listing("word 8 input x in [0, 1e9] input y in [0, 1e-9] output z = x + y within 1")
    .has("0 i8/-15")
}

test "a term whose gain is zero costs the others no shift" {
  expect listing("word 16 input x in [0, 8e6] output y = 0 * x + x within 1")
    == ["input i16/-8", "0 i16/0", "multiply i16/-8", "add i16/-8", "keep i16/-8"]
}

test "an operand that can't win is left out only if comparing it would round the other" {
  (formula, expected) = each(
    ("min(x, 1e9)", "winner i16/14, keep i16/14"),
    ("min(x, 100)", "1638400 i32/14, min i16/14, keep i16/14"),
    ("min(0.3, w)", "19661 i16/16, winner i16/16, keep i16/16"),
    ("min(0, w)", "0 i16/0, << 16 i32/0, min i16/0, 0 i16/199, keep i16/199"),
  )
  inputs = "input x in [0, 1] input w in [1e9, 2e9]"
  expect listing("word 16 {inputs} output y = {formula} within 1")[2..].join(", ") == expected
}

// w has a step of 8, so its low end rounds to 0 or to 8.
test "an operand that can win after rounding is still compared" {
  (low, expected) = each((3, "min i8/-3"), (5, "winner i8/6"))
  inputs = "input x in [0, 1] input w in [{low}, 1000]"
  expect listing("word 8 accumulator 8 {inputs} output y = min(x, w) within 1").has(expected)
}

test "a divisor that only includes zero after rounding is refused" {
  formulas = "input x in [0.0001, 25] output y = 1 / x within 1"
  expect refused_divisor_scale("word 16 {formulas}") == 10
  expect listing("word 24 {formulas}").has("divide i48/28")
}

// The high end fills the word at a step of 1, so the low end may round to zero if it's 1/2 or less.
test "a divisor is refused just when it comes within half a step of zero" {
  (word, eighths) = (each(2, 3, 8, 16, 63), each(1..=8))
  (low, high) = ("{eighths}/8", "{(1 << (word - 1)) - 1}")
  range = each("[{low}, {high}]", "[-{high}, -{low}]")
  machine = "word {word} accumulator {each(word, 64)}"
  formulas = "{machine} input x in {range} output y = 1 / {each("x", "-x", "abs(x)")} within 1"

  if eighths <= 4 {
    expect refused_divisor_scale(formulas) == 0
  } else {
    expect listing(formulas) succeeds
  }
}

// In each of these, the divisor ends up with a step of 1.
test "a divisor may reach zero by any rounding on the way to it" {
  (divisor, refused, accepted) = each(
    // It's narrowed to a word, from a wide input, a sum or a product.
    ("input d in [LOW, 100] bits 16", "0.49", "0.5"),
    ("input x in [0, 50] let d = x + x + LOW bits 16", "0.49", "0.5"),
    ("input x in [LOW, 10] let d = x * x bits 16", "0.68", "0.69"),  // x is 5/8 or 6/8.
    // It's stored in a few bits.
    ("input x in [LOW, 7] let d = x bits 4", "0.46", "0.47"),        // x is 7/16 or 8/16.
    // Two values round to the same integer.
    ("input x in [LOW, 100] input z in [0, 70] let d = x - z", "70.5", "70.51"),
    // A tie in a shift goes up, which is toward zero here.
    ("input x in [LOW, 100] bits 16 let d = -x bits 16", "0.5", "0.51"),
  )
  formulas = "word 8 {divisor} output y = 1 / d within 1"
  expect refused_divisor_scale(formulas.replace("LOW", refused)) == 0
  expect listing(formulas.replace("LOW", accepted)) succeeds
}

// The input rounds up to 65/64, whose power is about 1e188 where the real one is 1e97.
test "an error that feeds on itself is refused" {
  expect listing(
    "word 8 input x in [1, 1.008] output y = x^28000 within 1"
  ) fails Refusal.error_runs_away(_)
}

test "an output gets the scale of an input with the same range and word" {
  instructions = listing("""
    word 16
    input state in [0, 90] bits 32
    input change in [-1000, 1000]
    output next = clamp(state + change, 0, 90) within 1 bits 32
    """)
  expect instructions[0] == "input i32/24" and instructions.last() == "keep i32/24"
}

// The last instructions for state that's clamped to its range, after a change of up to `change`.
fn state_listing(machine: Str, range: Str, change: Str, count: Size) -> List<Text> {
  listing("""
    {machine} input s in [{range}] input c in [-{change}, {change}]
    output next = clamp(s + c, {range}) within 1 feeds s
    """)
    .last_items(count)
}

test "state is limited at its input's scale" {
  expect state_listing("word 16", "0.002, 100", "1e7", 3)
    == ["<< 1 i16/8", "limit 1..25600 i16/8", "keep i16/8"]
}

// The clamp's limit rounds to 1, which is 32768 at the input's scale.
test "state is limited before the part of a shift that would overflow" {
  expect state_listing("word 16 accumulator 16", "0, 0.9999", "100", 4)
    == ["<< 6 i16/14", "limit 0..16382 i16/14", "<< 1 i16/15", "keep i16/15"]
}

// The sum has a step of 512, so both of the clamp's limits round to zero.
test "state that always rounds to outside its input gets the nearest integer inside" {
  expect state_listing("word 16", "2, 3", "1e12", 2) == ["16384 i16/13", "keep i16/13"]
}

test "a constant divisor that's too small for any scale is refused at the finest one" {
  expect refused_divisor_scale("word 16 input x in [0, 1] output y = x / 1e-80 within 1") == 199
}

fn lookup_listing(machine: Str, points: Str, range: Str) -> List<Text> {
  listing("{machine} curve c = {points} input x in [{range}] output y = c(x) within 1")
}

test "only the points that the argument needs set a lookup's scales" {
  expect lookup_listing("word 8", "(-1e9, 1e9), (0, 0), (3, 1), (1e9, 1e9)", "0, 3")
    == ["input i8/5", "(0, 0) (96, 64) i8/6", "keep i8/6"]
  expect lookup_listing("word 8", "(0, 1e9), (1, 3)", "1, 3")[2] == "(64, 96) i8/5"
}

test "a coarse argument is shifted to its points' scale, if the accumulator has room" {
  expect lookup_listing("word 8", "(0, 0), (2.3, 1)", "-100, 100")
    == ["input i8/0", "<< 5 i16/5", "(0, 0) (74, 64) i8/6", "keep i8/6"]
  expect lookup_listing("word 8 accumulator 10", "(0, 0), (2.3, 1)", "-100, 100")[1] == "<< 2 i10/2"
}

test "a segment's width and rise each fit a word, and their product the accumulator" {
  expect lookup_listing("word 8", "(-3, -3), (3, 3)", "-3, 3")[2] == "(-48, -48) (48, 48) i8/4"
  expect lookup_listing("word 8 accumulator 8", "(0, 0), (3, 3)", "0, 3")[2]
    == "(0, 0) (12, 6) i8/1"
}

test "an input keeps the scale that it gives, and the rest are still chosen" {
  expect listing("word 16 input x in [0, {each(90, 127)}] scale 4 output y = x within 1")
    == ["input i16/4", "<< 4 i16/8", "keep i16/8"]
}

test "an input's scale is refused just if an integer wouldn't fit" {
  (range, finest) = each(
    ("[0, 90]", 8),
    ("[0, 90] bits 32", 24),
    ("[0, 32767.49]", 0),
    ("[0, 32767.5]", -1),  // The caller may round this up to 32768.
    ("[-32767.5, 0]", -1),
    ("[0, 1e23]", -62),
  )
  formulas = "word 16 input x in {range} scale N output y = 1 within 1"
  expect listing(formulas.replace("N", "{finest}"))[0].ends_with("/{finest}")
  expect listing(formulas.replace("N", "{each(finest + 1, 64)}")) fails Refusal.scale_too_fine(
    _, _, offered,
  ) and offered == finest
}

test "a divisor that its given scale rounds to zero is refused" {
  formulas = "word 16 input x in [0.1, 25] scale N output y = 1 / x within 1"
  expect refused_divisor_scale(formulas.replace("N", "2")) == 2
  expect listing(formulas.replace("N", "3")) succeeds
}

test "an output is rounded or shifted left to the scale that it gives" {
  (scale, expected) = each(
    (1, "input i16/4, >> 3 i16/1, keep i16/1"),
    (4, "input i16/4, keep i16/4"),
    (8, "input i16/4, << 4 i16/8, keep i16/8"),
    (-7, "input i16/4, >> 11 i16/-7, keep i16/-7"),
    (-8, "input i16/4, 0 i16/-8, keep i16/-8"),
    (-64, "input i16/4, 0 i16/-64, keep i16/-64"),  // No word can be shifted this far.
  )
  expect listing("word 16 input x in [0, 90] scale 4 output y = x within 1 scale {scale}")
      .join(", ")
    == expected
}

test "a constant output has the scale that it gives" {
  expect listing("word 16 output y = 0.3 within 1 scale 4") == ["5 i16/4", "keep i16/4"]
  expect listing("word 16 output y = 0 within 1 scale 64") == ["0 i16/64", "keep i16/64"]
}

test "an output's scale is refused just if an integer wouldn't fit" {
  (output, finest) = each(
    ("x within 1", 8),
    ("x within 1 bits 32", 24),
    ("x within 1 bits 4", -4),
    ("0.3 within 1", 16),
    ("coarse within 1", 7),  // 127 would fit at scale 8, but it's passed as 128.
  )
  inputs = "input x in [0, 90] input coarse in [0, 127] scale -2"
  formulas = "word 16 {inputs} output y = {output} scale"
  expect listing("{formulas} {finest}").last() is some(last) and last.ends_with("/{finest}")
  expect listing("{formulas} {each(finest + 1, 64)}") fails Refusal.scale_too_fine(_, _, offered)
    and offered == finest
}
