// Reads figures back from the printed C.
import ../main { translate }

// The largest error that the report gives for y.
pub fn bound_of(formulas: Str) -> F64 {
  (_, rest) = translate(formulas, "control").cut_text("y: error at most ")
  rest?.cut(',').0.to_float() else panic("y has a bound")
}

// The bits, the scale and the integers that the table gives for an input or an output.
pub fn table_row(code: Str, start: Str) -> Text {
  row = code.lines().first_where(line => line.starts_with("// {start} ")) else panic("no such row")
  (_, some(columns)) = row.cut(']') else panic("a row has a range")
  columns.words().list().join(" ")
}
