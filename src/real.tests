fn reread(literal: Str) -> Text { text(parse(literal)) }

test "numbers are read and written exactly" {
  expect parse("1") == one and parse("0.1").mul_int(10) == one and parse("1e100") == largest
  expect reread("0") == "0" and reread("0.000e999999999999999999999") == "0"
  expect reread("001200") == "1200" and reread("12.50") == "12.5" and reread("0.00125") == "0.00125"
  expect reread("1.5E+3") == "1500" and reread("15e-8") == "1.5e-7" and reread("1e12") == "1e12"
  expect reread("1e-200") == "1e-200" and reread("1.{"0".repeat(9000)}") == "1"
  expect text(parse("0.25").neg()) == "-0.25"
}

test "a number that can't be held exactly is refused" {
  expect parse(each("", "1.", ".5", "1e", "1e+", "1.2.3", "-1", "1x", "1e1.5")) fails :malformed
  expect parse(each("1e-201", "1.5e-200", "1e-99999999999999999999")) fails :too_precise
  expect parse(
    each("1.1e100", "1e101", "1e9223372036854775607", "1e99999999999999999999")
  ) fails :too_large
}

test "shortening goes in the direction that's asked for" {
  expect text(round_up(parse("0.12341"), 4)) == "0.1235"
  expect text(round_down(parse("0.12349"), 4)) == "0.1234"
  expect text(round_up(parse("0.1234"), 4)) == "0.1234"
  expect text(round_up(parse("9999.1"), 4)) == "10000"
  expect text(round_down(parse("1.01").neg(), 2)) == "-1.1"
}

test "what's written reads back the same" (digits: u32, zeros: u8) {
  grains = Integer.from_int(digits).mul(power_of_ten(zeros))
  expect parse(text(grains)) == grains
}
