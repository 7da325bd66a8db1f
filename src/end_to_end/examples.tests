// The files in examples/, as they are and with changes that mustn't upset the compiler.
import server/scenarios { run_command }
import ../main { translate, with_tool }

const example: [u8] = embed "../../examples/pitch.ctl"
const schedule: [u8] = embed "../../examples/schedule.ctl"

test "the example compiles" {
  expect translate(example.utf8_lossy(), "control").contains("pitch: error at most 0.06614, within")
}

// src/model/shares.tests works these shares out in another way.
test "the example's report names the five largest roundings, and each kind in its own words" {
  expect translate(example.utf8_lossy(), "control").contains("""
    // pitch: error at most 0.06614, within the accepted 0.1
    //    27.9%  rounding the input blade to a step of 2^-8, at 11:7
    //    22.0%  truncating the division blade / 6.3 to a step of 2^-12, at 15:27
    //    22.0%  rounding 1 + blade / 6.3 to a step of 2^-11, at 15:19
    //    10.0%  rounding the constant 6.3 to a step of 2^-12, at 15:29
    //     4.8%  rounding the input speed to a step of 2^-14, at 10:7
    //    13.3%  10 other roundings
    """)
}

table LineEnd | text: Str {
  lf          | "\n"
  cr_lf       | "\r\n"
  cr          | "\r"
}

// Each line gets a comment, and the next of the ends.
test "how lines end changes no program, bound, refusal or position" (ends: [LineEnd; 7])
    with scenarios {
  formulas = example.utf8_lossy() + each("", "output late = 1 / blade within 1")
  var text = ""
  for i, line in formulas.lines() { text.add("{line} # note{ends[i % ends.size].text}") }

  with_tool(() => {
    expect run_command("", input: text) == run_command("", input: formulas)
  })
}

// Changes one byte of an example, or cuts it off there.
test "a damaged file is compiled or refused, and never crashes" (position: u16, new_byte: u8?) {
  var bytes = copy each(example, schedule)
  at = Int(position) % bytes.size
  if new_byte is some(byte) { bytes[at] = byte } else { bytes.truncate(at) }

  text = bytes.utf8_lossy()
  _ = translate(text, "control") catch refusal { expect refusal.offset <= text.size }
}
