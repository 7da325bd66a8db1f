// Writes the integer program as a C function, with one line for each instruction.
import unicode
import ./c_lookup { Lookups }
import ./c_names { Prefix, c_type, c_width }
import ./compiled { Compiled }
import ./formula { Binary, Unary }
import ./program { Program, Value, ValueId }
import ./range { Range }
import ./source { Origin, Source }

const introduction = """
  // Generated by fixpoint. At scale s, the integer n stands for n / 2^s. The bounds below hold if
  // each input is inside its range, and is rounded to the nearest integer at its scale.
  """

const preamble = """
  #include <stdint.h>

  // (n >> k) + ((n >> (k - 1)) & 1) is n / 2^k, rounded to the nearest. It needs no spare bit.
  _Static_assert((-3 >> 1) == -2, "a right shift has to keep the sign");
  """

// An input or an output. `kind`, `name` and `reals` are as the opening comment's table gives them.
data Parameter { value: ValueId, c_name: Text, kind: Text, name: Text, reals: Text }

// What the step function's body is written from. `is_needed` and `variables` have an item for each
// value.
type Body {
  origins: [Origin],
  values: [Value],
  outputs: [Parameter],
  is_needed: List<Bool>,
  variables: List<Text>,
  lookups: Lookups,
}

// `report` goes in the opening comment.
pub fn write(declared: Source, result: Compiled, prefix: Prefix, report: Str) -> Text {
  // No program is written unless every output's bound is within the accepted error.
  proved require result.is_acceptable()

  // Nor unless each input and output that gives a scale has it.
  proved require result.keeps_given_scales(declared)

  values = result.program.values
  outputs = outputs_of(declared, result)
  parameters = inputs_of(declared, values) + outputs
  body = Body(declared, result.program, outputs, prefix)
  summary = "{interface(values, parameters)}\n{report}"
  comment = summary.lines().map(line => if line.is_empty() { "//" } else { "// {line}" })
  scales = parameters.map(
    parameter => "  {prefix}_{parameter.name}_scale = {values[parameter.value].scale},"
  )
  declarations =
    parameters.map(parameter => "  {c_type(values[parameter.value].bits)} {parameter.c_name}")

  """
    {introduction}
    //
    {comment.join("\n")}

    {preamble}

    enum \{
    {scales.join("\n")}
    };

    {body.lookups.function()}void {prefix}_step(
    {declarations.join(",\n")}
    ) \{
    {body.lookups.arrays}{body.statements()}}

    """
}

fn inputs_of(declared: Source, values: [Value]) -> List<Parameter> {
  var inputs = List<Parameter>()
  for id, value in values {
    if value.instruction is not :input(_) { continue }
    origin = declared.origins[value.node]
    inputs.push(Parameter {
      value: id,
      c_name: variable(id, value, origin),
      kind: "input",
      name: origin.text,
      reals: declared.formula.nodes[value.node].range.limits_text(),
    })
  }

  inputs
}

fn outputs_of(declared: Source, result: Compiled) -> List<Parameter> {
  result.outcomes.map(outcome => {
    name = declared.origins[outcome.output.node].text
    Parameter {
      value: outcome.value,
      c_name: "*out_{name}",
      kind: "output",
      name,
      reals: declared.formula.nodes[outcome.output.node].range.text(),
    }
  })
}

fn interface(values: [Value], parameters: [Parameter]) -> Text {
  var rows: List<List<Text>> = [["", "name", "range", "bits", "scale", "integers"]]
  for parameter in parameters {
    value = values[parameter.value]
    rows.push([
      parameter.kind,
      parameter.name,
      parameter.reals,
      "{value.bits}",
      "{value.scale}",
      "[{value.range.low}, {value.range.high}]",
    ])
  }

  unicode.format_table(rows, [:left, :left, :left, :right, :right])
}

fn Body.new(declared: Source, program: Program, outputs: [Parameter], prefix: Prefix) -> Body {
  origins = declared.origins[..]
  values = program.values[..]
  is_needed = needed_values(values, outputs)
  variables = List.filled_by(values.size, id => variable(id, values[id], origins[values[id].node]))
  lookups = Lookups(declared, program, is_needed, prefix)
  Body { origins, values, outputs, is_needed, variables, lookups }
}

// Leaves out what no output depends on, which a C compiler would warn about.
fn needed_values(values: [Value], outputs: [Parameter]) -> List<Bool> {
  var is_needed = List.filled(values.size, false)
  for output in outputs { is_needed[output.value] = true }

  for id, value in reverse values {
    if not is_needed[id] { continue }
    for operand in value.instruction.operands() { is_needed[operand] = true }
  }

  is_needed
}

fn variable(id: ValueId, value: Value, origin: Origin) -> Text {
  match value.instruction {
    :input(_) => "in_{origin.text}"
    :unary(:keep, _) => "v_{origin.text}"
    else => "t{id}"
  }
}

fn Body.statements(self) -> Text {
  var rows = List<List<Text>>()
  for id, value in @values {
    if value.instruction is :input(_) {
      if not @is_needed[id] { rows.push(["  (void){@variables[id]};"]) }
    } else if @is_needed[id] {
      rows.push([
        "  const {c_type(value.bits)} {@variables[id]} = {@expression(id)};",
        "// {value.bits} bits, scale {value.scale}: {@origins[value.node].text}",
      ])
    }
  }

  for output in @outputs {
    rows.push(["  {output.c_name} = {@variables[output.value]};"])
  }

  unicode.format_table(rows, [])
}

fn Body.expression(self, at: ValueId) -> Text {
  value = @values[at]
  match value.instruction {
    :input(_) => panic("an input is a parameter")
    :constant(number, _, _) => "{number}"
    // C leaves the left shift of a negative number undefined.
    :shift_left(id, count) => "{@variables[id]} * (({c_type(value.bits)})1 << {count})"
    :shift_right(id, count) =>
      "({@variables[id]} >> {count}) + (({@variables[id]} >> {count - 1}) & 1)"
    :limit(id, limits) => c_limit(@variables[id], @values[id].range, limits)
    :unary(operator, id) => c_unary(operator, @variables[id])
    :binary(operator, left, right) => {
      // C computes in the operands' type, so one of them has to be as wide as the result.
      is_narrow = c_width(max(@values[left].bits, @values[right].bits)) < c_width(value.bits)
      cast = if is_narrow { "({c_type(value.bits)})" } else { "" }
      c_binary(operator, "{cast}{@variables[left]}", @variables[right])
    }
    :lookup(_, id) => @lookups.call(at, @variables[id])
    :winner(id) => @variables[id]
  }
}

// A limit that can't be passed is left out, since a C compiler may warn of the comparison.
fn c_limit(a: Str, integers: Range, limits: Range) -> Text {
  var code = ""
  if integers.low.compare(limits.low) < 0 { code.add("{a} < {limits.low} ? {limits.low} : ") }
  if integers.high.compare(limits.high) > 0 { code.add("{a} > {limits.high} ? {limits.high} : ") }
  code + a
}

fn c_unary(operator: Unary, a: Str) -> Text {
  match operator {
    :keep => a
    :negate => "-{a}"
    :abs => "{a} < 0 ? -{a} : {a}"
  }
}

fn c_binary(operator: Binary, a: Str, b: Str) -> Text {
  match operator {
    :add => "{a} + {b}"
    :subtract => "{a} - {b}"
    :multiply => "{a} * {b}"
    :divide => "{a} / {b}"
    :min => "{a} < {b} ? {a} : {b}"
    :max => "{a} > {b} ? {a} : {b}"
  }
}
