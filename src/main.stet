// fixpoint [--name NAME] [FILE]
//
// Exits with 1 if the formulas are refused, and with 2 if the command line is wrong or the input or
// output fails.
import cli
import io
import scan { LineIndex }
import system
import ./c_code
import ./c_names { Prefix }
import ./compiled
import ./parser
import ./report { Refused }

// Compiles control formulas in real numbers to fixed-point integer code, and bounds its error.
data Options {
  file: cli.File?,           // the formulas, if they aren't on standard input
  name: Prefix = "control",  // call the C function NAME_step
}

Options is cli.Cli { file as "FILE", name as "--name NAME" }

pub fn translate(text: Str, prefix: Prefix) -> Text fails Refused {
  declared = parser.parse(text) catch e { fail Refused { offset: e.offset, message: e.message } }
  lines = LineIndex(text)
  result = compiled.compile(declared) catch reason { fail report.refusal(declared, reason, lines) }

  bounds = report.bounds(declared, result, lines)
  if result.outcomes.first_where(outcome => not outcome.is_acceptable()) is some(outcome) {
    origin = declared.origins[outcome.output.node]
    message = "{origin.text} may be off by more than is accepted"
    fail Refused { offset: origin.offset, message, report: bounds }
  }

  c_code.write(declared, result, prefix, bounds)
}

fn complain(exit_code: u8, message: Str) -> u8 {
  io.report(exit_code, system.unquoted_line(message))
}

fn main() -> u8 {
  options = cli.read<Options>("fixpoint") catch e { return cli.report(e) }
  file_name = options.file?.text() else "<stdin>"
  bytes = io.reader_or_stdin(options.file?.path()).read_all() catch e {
    return complain(2, "fixpoint: {e}")
  }

  contents = bytes.utf8() else return complain(2, "fixpoint: {file_name} isn't UTF-8 text")

  // Comments and positions only know LF as the end of a line.
  text = contents.trim_prefix("\u{feff}").replace("\r\n", "\n").replace("\r", "\n")

  output = translate(text, options.name) catch refused {
    at = scan.position(text, refused.offset)
    exit_code = complain(1, "{file_name}:{at.line}:{at.column}: {refused.message}")
    if not refused.report.is_empty() { io.print_error("\n{refused.report}") }
    return exit_code
  }

  io.with_stdout(add => add(output)) catch e {
    return complain(2, "fixpoint: output was lost: {e}")
  }

  0
}
