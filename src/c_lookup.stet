// Writes the C for lookups: the points as arrays, and one function that searches and interpolates.
import big { Integer }
import unicode
import ./c_names { Prefix, c_type }
import ./formula { CurveId }
import ./lookup { Entry, Scales }
import ./program { Program, ValueId }
import ./source { Machine, Source }

const numbers_per_line = 12

// The largest number that any C compiler's `int` holds.
const max_int = 32767

// `function` goes above the step function, and `arrays` at its top, where no other program's names
// can clash with theirs. `calls` has the expression for each lookup.
pub data Lookups { function: Text = "", arrays: Text = "", calls: Map<ValueId, Text> = Map() }

// The lookups of one curve at the same scales. `entries` has each point that any of them needs.
data Group { entries: List<Entry?>, lookups: List<ValueId> = [] }

pub fn write(
  declared: Source,
  program: Program,
  is_needed: [Bool],
  prefix: Prefix,
  variables: [Text],
) -> Lookups {
  // No variable starts like this, and none of a program's other names ends like it.
  function = "curve_{prefix}_lookup"
  var code = Lookups {}, longest = 0, number = 0
  for (id, scales), group in groups_of(program, is_needed) {
    number += 1
    name = declared.curves[id].name
    (xs, ys) = ("x{number}_{name}", "y{number}_{name}")
    entries = group.entries.filter_map(entry => entry)
    longest = max(longest, entries.size)
    code.arrays.add(
      "  // The points of {name}, with X at scale {scales.x} and Y at scale {scales.y}.\n"
    )
    code.arrays.add(c_array(declared.machine, xs, entries.map(entry => entry.x)))
    code.arrays.add(c_array(declared.machine, ys, entries.map(entry => entry.y)) + "\n")

    for value in group.lookups {
      held = program.formula.held_span(program.values[value].node)
      low = group.entries[..held.first].count(entry => entry is not none)
      argument = variables[program.values[value].instruction.operands()[0]]
      code.calls[value] =
        "{function}({xs}, {ys}, {low}, {low + held.last - held.first}, {argument})"
    }
  }

  if longest > 0 {
    code.function =
      c_function(declared.machine, function, if longest > max_int { "long" } else { "int" })
  }

  code
}

fn groups_of(program: Program, is_needed: [Bool]) -> Map<(CurveId, Scales), Group> {
  var groups = Map<(CurveId, Scales), Group>()
  for id, value in program.values {
    :lookup(rounded, _) = value.instruction else continue
    if not is_needed[id] { continue }

    (curve, held) = (program.formula.curve_id_of(value.node), program.formula.held_span(value.node))
    count = program.formula.curves[curve].points.size
    edit group = groups.get_or_insert_by((curve, rounded.scales), () => Group {
      entries: List.filled(count, none),
    })

    for i, entry in rounded.entries { group.entries[held.first + i] = entry }
    group.lookups.push(id)
  }

  groups
}

fn c_array(machine: Machine, name: Str, numbers: [Integer]) -> Text {
  var code = "  static const {c_type(machine.word)} {name}[{numbers.size}] = \{\n"
  for line in numbers.chunks(numbers_per_line) {
    code.add("    {line.map(number => "{number},").join(" ")}\n")
  }

  code + "  };\n"
}

// This is Table.result_for in C.
fn c_function(machine: Machine, name: Str, index: Str) -> Text {
  (word, wide) = (c_type(machine.word), c_type(machine.accumulator))
  steps: List<List<Text>> = [
    ["  const {word} along = n - x[low];", "// {machine.word} bits"],
    ["  const {word} width = x[high] - x[low];", "// {machine.word} bits"],
    ["  const {word} rise = y[high] - y[low];", "// {machine.word} bits"],
    ["  const {wide} product = ({wide})rise * along;", "// {machine.accumulator} bits"],
  ]

  """
    // Looks n up in the points from low to high, by one search and one interpolation.
    static {word} {name}(
      const {word} x[], const {word} y[], {index} low, {index} high, {wide} n
    ) \{
      if (n <= x[low]) return y[low];
      if (n >= x[high]) return y[high];
      while (high - low > 1) \{
        const {index} middle = low + ((high - low) >> 1);
        if (n < x[middle]) high = middle; else low = middle;
      }
    {unicode.format_table(steps, [])}  return y[low] + product / width;
    }


    """
}
