#!/usr/bin/env python3
"""Runs the C that the built program prints against exact fractions.

It runs on a model of a controller whose int has 16 bits, and then through this machine's C compiler,
which has to give the same integers.
This reads only the printed text, so it also checks the casts, the scales and the written bounds.
"""
import bisect
import functools
import math
import os
import random
import re
import shutil
import subprocess
from collections import namedtuple
from fractions import Fraction
from pathlib import Path

import c_machine

EXAMPLE = Path(__file__).parent / "../examples/pitch.ctl"
SCHEDULE = EXAMPLE.with_name("schedule.ctl")
FILES = 300
STATE_FILES = 100
CURVE_FILES = 60
SCALE_FILES = 100
SAMPLES = 40
FUNCTIONS = {"abs": abs, "min": min, "max": max, "F": Fraction,
             "clamp": lambda x, low, high: min(max(x, low), high)}
rng = random.Random(1)

# Ends that take many digits to print, and ends that are halfway between two steps.
AWKWARD_ENDS = """word 32
input above_one in [1.0000004, 1.9999996]
input thirds in [-2/3, -1/3]
input narrow in [1.00000000000001, 1.00000000000002]
input ties in [-100.5, 100.5] bits 8
output y = 1 / (above_one - 1) within 1e4
output z = thirds * narrow within 1
output same = ties within 1 bits 8"""


# Limits that can't win, and that the accumulator couldn't hold at the other operand's scale.
FAR_LIMITS = """word 16 accumulator 16
input x in [0, 1]
input w in [-30000, -1000]
output y = clamp(x, w, 1e9) within 0.0001
output z = max(w, 0.3) * min(x, 100) within 0.01"""


def number():
    digits = rng.choice([1, 2, 3, 127, rng.randrange(10), rng.randrange(10000)])
    return f"{digits}e{rng.choice([0, 0, 0, -1, -2, -4, 2])}"


def expression(names, depth):
    if depth == 0 or rng.random() < 0.1:
        return rng.choice(names) if rng.random() < 0.75 else number()
    form = rng.choice(["({} + {})", "({} - {})", "{} * {}", "{} / {}", "{} / (-3e0 - abs({}))",
                       "min({}, {})", "max({}, {})", "(-{})", "abs({})", "({})^2", "({})^3",
                       "clamp({}, -1e-1, 9e1)"])
    return form.format(expression(names, depth - 1), expression(names, depth - 1))


def random_file():
    word = rng.choice([4, 8, 12, 16, 16, 24, 32, 64])
    accumulator = min(rng.choice([word, 2 * word, 2 * word, 2 * word + 8]), 64)
    text = f"word {word} accumulator {accumulator}"
    names = ["int", "t1", "x"]  # These names would clash in C if they had no prefix.
    for name in names:
        ends = sorted((rng.choice(["", "", "-"]) + number() for _ in range(2)), key=Fraction)
        text += f"\ninput {name} in [{ends[0]}, {ends[1]}]"
        text += rng.choice(["", "", f" bits {rng.randint(2, accumulator)}"])
    for name in ["middle", "y", "z"]:
        form = "\nlet {} = {}" if name == "middle" else "\noutput {} = {} within 1e90"
        text += form.format(name, expression(names, 2))
        text += rng.choice(["", "", f" bits {rng.randint(2, accumulator)}"])
        names.append(name)
    return text


def state_file():
    """State whose range has ends between two steps, and often leaves its word no room."""
    word = rng.choice([4, 8, 12, 16, 16, 32])
    accumulator = rng.choice([word, 2 * word])
    low, high = rng.choice([("2e-3", "100"), ("0", "0.9999"), ("-127.9", "127.9"), ("-2.7", "-0.3"),
                            ("0", "160"), ("1/3", "2/3")])
    clamped = f"clamp(s + c, {low}, {high})"
    formula = rng.choice([clamped, f"0.9844 * s + 0.0156 * {clamped}", f"s / 3 + 2 * {clamped} / 3",
                          "s + 1000.3 - 1000.3"])
    return f"""word {word} accumulator {accumulator}
input s in [{low}, {high}] bits {rng.choice([word, accumulator, rng.randint(2, accumulator)])}
input c in [-{number()}, {number()}]
output next = {formula} within 1e90 feeds s
output y = {rng.choice(["next * c", "next - s", "1 / next + 1 / s"])} within 1e90"""


def curve_file():
    """Every such file names its curves alike, and all of them are built together. None is refused."""
    word = rng.choice([2, 4, 8, 12, 16, 16, 17, 32, 64])
    accumulator = min(rng.choice([word, word + 3, 2 * word, 2 * word]), 64)
    text = f"word {word} accumulator {accumulator}"
    for name in ["x", "step"]:
        xs = sorted(rng.sample(range(-1999, 2000), rng.choice([2, 3, 7, 200])))
        points = (f"({x}e-3, {rng.randint(-1999, 1999)} / 999)" for x in xs)
        text += f"\ncurve {name} = {', '.join(points)}"
    return f"""{text}
input n in [-1.99, 1.99] bits {rng.choice([word, accumulator])}
input low in [0, {number()}]
output looked_up = x(n) within 1e90
output nested = step(x(low)) + x(n * low) within 1e90
output parts = step(n / 9 - 1) - step(n / 9 + 1) * x(n + 4) within 1e90"""


def scale_file():
    """Its scales leave from one bit to all of them spare, so none is refused."""
    word = rng.choice([4, 8, 12, 16, 16, 32])
    accumulator = rng.choice([word, 2 * word])

    def scale(bits):
        return bits - rng.choice([4, 5, rng.randint(4, bits + 4), 64])

    bits = rng.choice([word, accumulator])
    state = scale(bits)
    return f"""word {word} accumulator {accumulator}
curve gain = (-1, 0.3), (0.2, -0.7), (1.1, 0.9)
input scale in [-1.3, 0.9] scale {scale(word)}
input s in [0.1, 1.7] bits {bits} scale {state}
output product = clamp(0.3 * scale * s, -1, 1) within 1e90 scale {scale(word)}
output wide = gain(scale) within 1e90 bits {accumulator} scale {scale(accumulator)}
output kept = clamp(s + product, 0.1, 1.7) within 1e90{rng.choice(["", f" scale {state}"])} feeds s
output y = wide - kept / 3 within 1e90"""


def long_curve():
    """Its positions don't fit a 16-bit int."""
    points = ", ".join(f"({i}, {i % 7})" for i in range(33_000))
    return f"word 32\ncurve c = {points}\ninput x in [0, 33000]\noutput y = c(x) within 0.001"


def full_words(word):
    """Each operation on inputs that fill their words, so that its result needs a wider type."""
    forms = ["a + b", "a - b", "a * b", "a * a", "a / b", "-a", "abs(a)", "min(a, b / 64)",
             "max(a, 3 * b)"]
    return "\n".join([f"word {word}", "input a in [-1.98, 1.98]", "input b in [1, 1.98]",
                      *(f"output y{i} = {form} within 1" for i, form in enumerate(forms))])


def files_that_must_compile():
    return [EXAMPLE.read_text(), AWKWARD_ENDS, FAR_LIMITS, *map(full_words, [8, 9, 16, 17, 32]),
            SCHEDULE.read_text(), long_curve(), *(curve_file() for _ in range(CURVE_FILES)),
            *(scale_file() for _ in range(SCALE_FILES))]


def exactly(text, values):
    python = re.sub(r"\b\d[\d.]*(e-?\d+)?", r"F('\g<0>')", text).replace("^", "**")
    return eval(python, dict(FUNCTIONS), values)


def on_curve(points, x):
    after = bisect.bisect(points, x, key=lambda point: point[0])
    if after in [0, len(points)]:
        return points[max(after - 1, 0)][1]
    (x0, y0), (x1, y1) = points[after - 1], points[after]
    return y0 + (y1 - y0) * (x - x0) / (x1 - x0)


class Formulas:
    """What a file declares, if it has one declaration on each line."""

    def __init__(self, text):
        self.ranges, self.definitions, self.parameters, self.feeds = {}, {}, [], {}
        self.curves, self.scales = {}, {}
        word = re.search(r"^word (\d+)", text, re.M)[1]
        bits = {}
        for line in re.sub(" *#.*", "", text).splitlines():
            ending = r"(?: bits (\d+))?(?: scale (-?\d+))?(?: feeds (\w+))?"
            if found := re.fullmatch(rf"(input|output) (\w+) .*?{ending}", line):
                kind, name, own_bits, scale, fed = found.groups()
                bits[name] = bits[fed] if fed else int(own_bits or word)
                self.parameters.append((kind, name, bits[name]))
                if scale:
                    self.scales[name] = int(scale)
                if fed:
                    self.feeds[name] = fed
            if found := re.match(r"input (\w+) in (\[.*\])", line):
                self.ranges[found[1]] = exactly(found[2], {})
            elif found := re.match(r"curve (\w+) = (.*)", line):
                self.curves[found[1]] = functools.partial(on_curve, exactly(found[2], {}))
            elif found := re.match(r"(?:let|output) (\w+) = (.*?)( within | bits |$)", line):
                self.definitions[found[1]] = found[2]

    def sample(self):
        """Returns each name's exact value, for inputs at the ends of their ranges or inside."""
        values = {name: low + (high - low) * Fraction(rng.choice([0, 999, rng.randrange(999)]), 999)
                  for name, (low, high) in self.ranges.items()}
        for name, definition in self.definitions.items():
            values[name] = exactly(definition, values | self.curves)
        return values


def translate(text, prefix):
    """Returns the C, or None if the formulas are refused."""
    run = subprocess.run([os.environ["PROGRAM"], "--name", prefix], input=text, text=True,
                         capture_output=True)
    if run.returncode == 0:
        return run.stdout
    assert run.returncode == 1 and run.stdout == "", (text, run)
    assert re.search("includes zero|larger than 1e100", run.stderr), (text, run)
    return None


Row = namedtuple("Row", "kind name low high bits step least most")


def read_table(code):
    rows = re.findall(r"^// (input|output) +(\w+) +\[(\S+), (\S+)\] +(\d+) +(\S+) +\[(\S+), (\S+)\]$",
                      code, re.M)
    return {name: Row(kind, name, Fraction(low), Fraction(high), int(bits),
                      Fraction(2) ** -int(scale), int(least), int(most))
            for kind, name, low, high, bits, scale, least, most in rows}


def nearest(value, step):
    """Returns the nearest integer if a tie goes down, and if it goes up."""
    return math.ceil(value / step - Fraction(1, 2)), math.floor(value / step + Fraction(1, 2))


def check_table(formulas, table, prefix, code):
    assert [(row.kind, row.name, row.bits) for row in table.values()] == formulas.parameters, code
    for row in table.values():
        scale = re.search(rf"{prefix}_{row.name}_scale = (-?\d+),", code)[1]
        assert row.step == Fraction(2) ** -int(scale), row
        assert row.name not in formulas.scales or int(scale) == formulas.scales[row.name], code
        assert max(-row.least, row.most) < 2 ** (row.bits - 1), row

    # A caller limits its inputs by these, so they may offer nothing that wasn't declared.
    for name, (low, high) in formulas.ranges.items():
        row = table[name]
        assert low <= row.low <= row.high <= high, row
        assert row.low - low <= abs(low) / 10**11 and high - row.high <= abs(high) / 10**11, row
        assert (row.least, row.most) == (nearest(low, row.step)[0], nearest(high, row.step)[1]), row

    for name, fed in formulas.feeds.items():
        row, state = table[name], table[fed]
        assert row.step == state.step and state.least <= row.least <= row.most <= state.most, code


def run_on_model(text, prefix, code):
    """Holds the table and the bounds to what occurs. Returns the integers that went in and out."""
    formulas, function, table = Formulas(text), c_machine.Function(code), read_table(code)
    check_table(formulas, table, prefix, code)
    bounds = dict(re.findall(r"// (\w+): error at most (\S+),", code))
    calls = []
    for _ in range(SAMPLES):
        values = formulas.sample()
        inputs = {name: rng.choice(nearest(values[name], table[name].step))
                  for name in formulas.ranges}
        outputs = function.call(inputs, int_bits=16)
        assert [*inputs, *outputs] == list(table), text
        for name, integer in outputs.items():
            row, context = table[name], (text, values, name, integer)
            assert abs(integer * row.step - values[name]) <= Fraction(bounds[name]), context
            assert row.low <= values[name] <= row.high and row.least <= integer <= row.most, context
        calls.append((inputs, outputs))
    return calls + run_cycles(formulas, function, table, calls) if formulas.feeds else calls


def run_cycles(formulas, function, table, calls):
    """Makes the calls again, but each with the state that the one before it returned."""
    cycles, state = [], {}
    for sampled, _ in calls:
        inputs = sampled | state
        outputs = function.call(inputs, int_bits=16)
        state = {fed: outputs[name] for name, fed in formulas.feeds.items()}
        assert all(table[name].least <= n <= table[name].most for name, n in state.items()), inputs
        cycles.append((inputs, outputs))
    return cycles


def check_example_ends():
    """Ranges that were far too wide would hold every value too. These ends are really reached."""
    code = translate(EXAMPLE.read_text(), "example")
    function, table = c_machine.Function(code), read_table(code)
    for end in ["least", "most"]:
        inputs = {row.name: getattr(row, end) for row in table.values() if row.kind == "input"}
        outputs = function.call(inputs, int_bits=16)
        for name in ["next_integral", "pitch"]:
            assert outputs[name] == getattr(table[name], end), (name, end)
            assert (table[name].low, table[name].high) == (0, 90), name


WORD_CHECK = """
#include <assert.h>
#include <stdio.h>
static long long fit(long long n, int bits) {
  assert((n < 0 ? -n : n) >> (bits - 1) == 0);
  return n;
}"""


def with_word_checks(code):
    """C narrows a result silently, so each line's result is tested against its stated word."""
    return re.sub(r"= (.*);( +// (\d+) bits)", r"= fit(\1, \3);\2", code)


def caller(prefix, code, calls):
    """Returns C that makes the same calls, and prints each one's outputs on a line."""
    outputs = re.findall(r"(\w+) \*out_(\w+)", code)
    count = len(calls[0][0])
    rows = ("{" + ", ".join(map(str, inputs.values())) + "}" for inputs, _ in calls)
    arguments = [*(f"in[i][{n}]" for n in range(count)), *(f"&{name}" for _, name in outputs)]
    prints = " ".join(f'printf("%lld ", (long long){name});' for _, name in outputs)
    return f"""
      for (int i = 0; i < {len(calls)}; i++) {{
        static const long long in[][{count}] = {{{", ".join(rows)}}};
        {" ".join(f"{type} {name};" for type, name in outputs)}
        {prefix}_step({", ".join(arguments)});
        {prints}
        puts("");
      }}"""


Program = namedtuple("Program", "text prefix code calls")


def check_on_model(group, texts):
    """Runs each file that's accepted on the model, and returns those programs."""
    programs = []
    for index, text in enumerate(texts):
        prefix = f"{group}{index}"
        if (code := translate(text, prefix)) is not None:
            programs.append(Program(text, prefix, code, run_on_model(text, prefix, code)))
    return programs


def check_warnings(programs):
    """A random min(x, x) compares a value with itself, which is the only warning that is allowed."""
    Path("printed.c").write_text("\n".join(program.code for program in programs))
    subprocess.run("cc -std=c11 -Wall -Wextra -pedantic -Werror -Wno-tautological-compare -c printed.c",
                   shell=True, check=True)


def check_with_compiler(programs):
    """Makes the model's calls again in compiled C, which has to give the same integers."""
    functions = [with_word_checks(program.code) for program in programs]
    callers = [caller(program.prefix, program.code, program.calls) for program in programs]
    Path("checked.c").write_text("\n".join([WORD_CHECK, *functions, "int main(void) {", *callers, "}"]))
    subprocess.run("cc -fsanitize=undefined -fsanitize-undefined-trap-on-error -o checked checked.c",
                   shell=True, check=True)

    results = subprocess.check_output("./checked", text=True).splitlines()
    calls = [(program.text, *call) for program in programs for call in program.calls]
    for result, (text, inputs, outputs) in zip(results, calls, strict=True):
        assert list(map(int, result.split())) == list(outputs.values()), (text, inputs, result)
    print(f"{len(programs)} programs and {len(results)} calls were checked")


def main():
    check_example_ends()
    random_files = [random_file() for _ in range(FILES)]
    state_files = [state_file() for _ in range(STATE_FILES)]
    good_files = files_that_must_compile()

    good = check_on_model("good", good_files)
    refused = set(good_files) - {program.text for program in good}
    assert not refused, refused
    drawn = check_on_model("random", random_files)
    assert len(drawn) > FILES / 3, f"only {len(drawn)} random files were accepted"
    with_state = check_on_model("state", state_files)
    assert len(with_state) > STATE_FILES / 2, f"only {len(with_state)} files with state were accepted"

    if not shutil.which("cc"):
        Path(os.environ["SKIP_FILE"]).write_text("there's no C compiler")
        return

    programs = good + drawn + with_state
    check_warnings(programs)
    check_with_compiler(programs)


if __name__ == "__main__":
    main()
