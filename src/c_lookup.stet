// Writes the C for lookups: the points as arrays, and one function that searches and interpolates.
import big { Integer }
import unicode
import ./c_names { Prefix, c_type }
import ./curve { Span }
import ./formula { CurveId }
import ./lookup { Entry, Scales }
import ./program { Program, ValueId }
import ./source { Machine, Source }

const numbers_per_line = 12

// The largest number that any C compiler's `int` holds.
const max_int = 32767

// `arrays` goes at the top of the step function, where no other program's names can clash with
// theirs. `points` has the arguments by which each lookup's call finds its points in them.
pub type Lookups {
  machine: Machine,
  function_name: Text,
  pub readonly arrays: Text = "",
  longest_array: Size = 0,
  points: Map<ValueId, Text> = Map(),
}

// The lookups of one curve at the same scales. `entries` has each point that any of them holds.
data Group { entries: List<Entry?>, lookups: List<(ValueId, Span)> = [] }

pub fn Lookups.new(
  declared: Source,
  program: Program,
  is_needed: [Bool],
  prefix: Prefix,
) -> Lookups {
  // No variable starts like this, and none of a program's other names ends like it.
  var lookups = Lookups { machine: declared.machine, function_name: "curve_{prefix}_lookup" }
  var number = 0
  for (id, scales), group in groups_of(program, is_needed) {
    number += 1
    lookups.add_arrays(number, declared.curves[id].name, scales, group)
  }

  lookups
}

fn Lookups.add_arrays(edit self, number: Int, curve: Str, scales: Scales, group: Group) {
  (xs, ys) = ("x{number}_{curve}", "y{number}_{curve}")
  entries = group.entries.filter_map(entry => entry)
  @longest_array = max(@longest_array, entries.size)
  @arrays.add("  // The points of {curve}, with X at scale {scales.x} and Y at scale {scales.y}.\n")
  @arrays.add(c_array(@machine, xs, entries.map(entry => entry.x)))
  @arrays.add(c_array(@machine, ys, entries.map(entry => entry.y)) + "\n")

  for (lookup, held) in group.lookups {
    low = group.entries[..held.first].count(entry => entry is not none)
    @points[lookup] = "{xs}, {ys}, {low}, {low + held.last - held.first}"
  }
}

pub fn Lookups.call(self, lookup: ValueId, argument: Str) -> Text {
  "{@function_name}({@points[lookup]}, {argument})"
}

// This goes above the step function. It's empty if there are no lookups.
pub fn Lookups.function(self) -> Text {
  if @points.is_empty() { return "" }
  c_function(@machine, @function_name, if @longest_array > max_int { "long" } else { "int" })
}

fn groups_of(program: Program, is_needed: [Bool]) -> Map<(CurveId, Scales), Group> {
  var groups = Map<(CurveId, Scales), Group>()
  for id, value in program.values {
    :lookup(rounded, _) = value.instruction else continue
    if not is_needed[id] { continue }

    (curve, held) = (program.formula.curve_id_of(value.node), program.formula.held_span(value.node))
    count = program.formula.curves[curve].points.size
    edit group = groups.get_or_insert_by((curve, rounded.scales), () => Group {
      entries: List.filled(count, none),
    })

    for i, entry in rounded.entries { group.entries[held.first + i] = entry }
    group.lookups.push((id, held))
  }

  groups
}

fn c_array(machine: Machine, name: Str, numbers: [Integer]) -> Text {
  var code = "  static const {c_type(machine.word)} {name}[{numbers.size}] = \{\n"
  for line in numbers.chunks(numbers_per_line) {
    code.add("    {line.map(number => "{number},").join(" ")}\n")
  }

  code + "  };\n"
}

// This is Table.result_for in C.
fn c_function(machine: Machine, name: Str, index: Str) -> Text {
  (word, wide) = (c_type(machine.word), c_type(machine.accumulator))
  steps: List<List<Text>> = [
    ["  const {word} along = n - x[low];", "// {machine.word} bits"],
    ["  const {word} width = x[high] - x[low];", "// {machine.word} bits"],
    ["  const {word} rise = y[high] - y[low];", "// {machine.word} bits"],
    ["  const {wide} product = ({wide})rise * along;", "// {machine.accumulator} bits"],
  ]

  """
    // Looks n up in the points from low to high, by one search and one interpolation.
    static {word} {name}(
      const {word} x[], const {word} y[], {index} low, {index} high, {wide} n
    ) \{
      if (n <= x[low]) return y[low];
      if (n >= x[high]) return y[high];
      while (high - low > 1) \{
        const {index} middle = low + ((high - low) >> 1);
        if (n < x[middle]) high = middle; else low = middle;
      }
    {unicode.format_table(steps, [])}  return y[low] + product / width;
    }


    """
}
