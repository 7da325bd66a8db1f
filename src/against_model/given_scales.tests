// Gives scales to the inputs and outputs of random files, and holds the results to the model.
import random { Rng }
import ../compiled
import ../model/cases { Case, Shape, random_case }
import ../model/expressions { pick }
import ../model/verdicts { Verdict, check }
import ../parser

// The scale of each input and output, by its name. This is none if the formulas are refused.
fn scales_of(text: Str) -> Map<Text, Int>? {
  declared = parser.parse(text) catch _ { return none }
  result = compiled.compile(declared) catch _ { return none }
  passed = result.program.values.filter(value => value.instruction is :input(_))
    + result.outcomes.map(outcome => result.program.values[outcome.value])
  Map.of(passed, value => (declared.origins[value.node].text, value.scale))
}

// A random case has one declaration on each line.
fn with_scales(case: Case, scales: Map<Text, Int>) -> Case {
  lines = case.text.lines().map(line => {
    scale = scales.get(line.words().get(1) else panic("a line has words")) else return "{line}"
    (start, fed) = line.cut_text(" feeds")
    "{start} scale {scale}{fed.map(name => " feeds{name}") else ""}"
  })

  Case { ..case, text: lines.join("\n") }
}

// Gives some of the inputs and outputs a scale, which is mostly a little coarser than the chosen
// one.
fn check_given_scales(edit rng: Rng, shape: Shape) -> Verdict? {
  plain = random_case(edit rng, shape)
  var given = Map<Text, Int>()
  for name, chosen in try scales_of(plain.text) {
    if rng.below(2) == 0 { continue }
    change = pick(edit rng, [-1, -2, -rng.below(8), -rng.below(70), rng.below(3)])
    given[name] = (chosen + change).clamp(-64, 64)
  }

  case = with_scales(plain, given)
  if scales_of(case.text) is some(scales) {
    expect given.all((name, scale) => scales[name] == scale)
  }

  check(case)
}

test "a given scale is kept, with no overflow and no error past its bound, or truly refused" (
  seed: u64,
) {
  var rng = random.new(seed)
  for shape in Shape.all { _ = check_given_scales(edit rng, shape) }
}

test "most formulas that give scales compile, and some are refused for each reason" {
  var rng = random.new(1), verdicts = List<Verdict>()
  for i in 0..300 {
    verdicts.push(check_given_scales(edit rng, Shape.all[i % Shape.all.size]) else continue)
  }

  expect 2 * verdicts.count(verdict => verdict is :accepted(_)) > verdicts.size
  expect verdicts.has(:scale_too_fine) and verdicts.has(:state_scale_differs)
}

test "giving the scales that would be chosen changes no instruction or bound" (
  seed: u64,
  shape: Shape,
) {
  var rng = random.new(seed)
  plain = random_case(edit rng, shape)
  var given = scales_of(plain.text) else return
  given.retain((_, scale) => scale.abs() <= 64 and rng.below(4) > 0)

  before = compiled.compile(parser.parse(plain.text))
  after = compiled.compile(parser.parse(with_scales(plain, given).text))
  expect after.program.values == before.program.values and after.outcomes == before.outcomes
}
