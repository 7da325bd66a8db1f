// Writes the integer program as a C function, with one line for each instruction.
import unicode
import ./c_lookup
import ./c_names { Prefix, c_type, c_width }
import ./compiled { Compiled }
import ./formula { Binary, Unary }
import ./program { Value, ValueId }
import ./range { Range }
import ./source { Source }

const introduction = """
  // Generated by fixpoint. At scale s, the integer n stands for n / 2^s. The bounds below hold if
  // each input is inside its range, and is rounded to the nearest integer at its scale.
  """

const preamble = """
  #include <stdint.h>

  // (n >> k) + ((n >> (k - 1)) & 1) is n / 2^k, rounded to the nearest. It needs no spare bit.
  _Static_assert((-3 >> 1) == -2, "a right shift has to keep the sign");
  """

// An input or an output.
data Parameter { is_input: Bool, name: Text, value: ValueId }

// `report` goes in the opening comment.
pub fn write(declared: Source, result: Compiled, prefix: Prefix, report: Str) -> Text {
  // No program is written unless every output's bound is within the accepted error.
  proved require result.is_acceptable()

  // Nor unless each input and output that gives a scale has it.
  proved require result.keeps_given_scales(declared)

  values = result.program.values
  parameters = parameters_of(declared, result)
  is_needed = needed_values(values, parameters)
  variables = variables_of(declared, values)
  lookups = c_lookup.write(declared, result.program, is_needed, prefix, variables)
  summary = "{interface(declared, values, parameters)}\n{report}"
  comment = summary.lines().map(line => if line.is_empty() { "//" } else { "// {line}" })
  scales = parameters.map(
    parameter => "  {prefix}_{parameter.name}_scale = {values[parameter.value].scale},"
  )
  declarations = parameters.map(parameter => {
    "  {c_type(values[parameter.value].bits)} {if parameter.is_input { "in_" } else { "*out_" }}{parameter.name}"
  })

  """
    {introduction}
    //
    {comment.join("\n")}

    {preamble}

    enum \{
    {scales.join("\n")}
    };

    {lookups.function}void {prefix}_step(
    {declarations.join(",\n")}
    ) \{
    {lookups.arrays}{body(declared, values, parameters, is_needed, variables, lookups.calls)}}

    """
}

fn parameters_of(declared: Source, result: Compiled) -> List<Parameter> {
  var parameters = List<Parameter>()
  for id, value in result.program.values {
    if value.instruction is not :input(_) { continue }
    parameters.push(Parameter {
      is_input: true,
      name: declared.origins[value.node].text,
      value: id,
    })
  }

  for outcome in result.outcomes {
    name = declared.origins[outcome.output.node].text
    parameters.push(Parameter { is_input: false, name, value: outcome.value })
  }

  parameters
}

fn interface(declared: Source, values: [Value], parameters: [Parameter]) -> Text {
  var rows: List<List<Text>> = [["", "name", "range", "bits", "scale", "integers"]]
  for parameter in parameters {
    value = values[parameter.value]
    reals = declared.formula.nodes[value.node].range
    rows.push([
      if parameter.is_input { "input" } else { "output" },
      parameter.name,
      if parameter.is_input { reals.limits_text() } else { reals.text() },
      "{value.bits}",
      "{value.scale}",
      "[{value.range.low}, {value.range.high}]",
    ])
  }

  unicode.format_table(rows, [:left, :left, :left, :right, :right])
}

fn variables_of(declared: Source, values: [Value]) -> List<Text> {
  List.filled_by(values.size, id => {
    origin = declared.origins[values[id].node].text
    match values[id].instruction {
      :input(_) => "in_{origin}"
      :unary(:keep, _) => "v_{origin}"
      else => "t{id}"
    }
  })
}

fn body(
  declared: Source,
  values: [Value],
  parameters: [Parameter],
  is_needed: [Bool],
  variables: [Text],
  calls: Map<ValueId, Text>,
) -> Text {
  var rows = List<List<Text>>()
  for id, value in values {
    (origin, variable) = (declared.origins[value.node].text, variables[id])
    if value.instruction is :input(_) {
      if not is_needed[id] { rows.push(["  (void){variable};"]) }
    } else if is_needed[id] {
      rows.push([
        "  const {c_type(value.bits)} {variable} = {c_expression(id, values, variables, calls)};",
        "// {value.bits} bits, scale {value.scale}: {origin}",
      ])
    }
  }

  for output in parameters {
    if not output.is_input {
      rows.push(["  *out_{output.name} = {variables[output.value]};"])
    }
  }

  unicode.format_table(rows, [])
}

// Leaves out what no output depends on, which a C compiler would warn about.
fn needed_values(values: [Value], parameters: [Parameter]) -> List<Bool> {
  var is_needed = List.filled(values.size, false)
  for parameter in parameters {
    if not parameter.is_input { is_needed[parameter.value] = true }
  }

  for id, value in reverse values {
    if not is_needed[id] { continue }
    for operand in value.instruction.operands() { is_needed[operand] = true }
  }

  is_needed
}

fn c_expression(
  at: ValueId,
  values: [Value],
  variables: [Text],
  calls: Map<ValueId, Text>,
) -> Text {
  value = values[at]
  match value.instruction {
    :input(_) => panic("an input is a parameter")
    :constant(number, _, _) => "{number}"
    // C leaves the left shift of a negative number undefined.
    :shift_left(id, count) => "{variables[id]} * (({c_type(value.bits)})1 << {count})"
    :shift_right(id, count) =>
      "({variables[id]} >> {count}) + (({variables[id]} >> {count - 1}) & 1)"
    :limit(id, limits) => c_limit(variables[id], values[id].range, limits)
    :unary(operator, id) => c_unary(operator, variables[id])
    :binary(operator, left, right) => {
      // C computes in the operands' type, so one of them has to be as wide as the result.
      is_narrow = c_width(max(values[left].bits, values[right].bits)) < c_width(value.bits)
      cast = if is_narrow { "({c_type(value.bits)})" } else { "" }
      c_binary(operator, "{cast}{variables[left]}", variables[right])
    }
    :lookup(_, _) => calls[at]
    :winner(id) => variables[id]
  }
}

// A limit that can't be passed is left out, since a C compiler may warn of the comparison.
fn c_limit(a: Str, integers: Range, limits: Range) -> Text {
  var code = ""
  if integers.low.compare(limits.low) < 0 { code.add("{a} < {limits.low} ? {limits.low} : ") }
  if integers.high.compare(limits.high) > 0 { code.add("{a} > {limits.high} ? {limits.high} : ") }
  code + a
}

fn c_unary(operator: Unary, a: Str) -> Text {
  match operator {
    :keep => a
    :negate => "-{a}"
    :abs => "{a} < 0 ? -{a} : {a}"
  }
}

fn c_binary(operator: Binary, a: Str, b: Str) -> Text {
  match operator {
    :add => "{a} + {b}"
    :subtract => "{a} - {b}"
    :multiply => "{a} * {b}"
    :divide => "{a} / {b}"
    :min => "{a} < {b} ? {a} : {b}"
    :max => "{a} > {b} ? {a} : {b}"
  }
}
