#!/usr/bin/env python3
"""Runs the C that the built program prints against exact fractions.

It runs on a model of a controller whose int has 16 bits, and then through this machine's C compiler,
which has to give the same integers.
This reads only the printed text, so it also checks the casts, the scales and the written bounds.
"""
import math
import os
import random
import re
import shutil
import subprocess
import sys
from fractions import Fraction
from pathlib import Path

import c_machine

EXAMPLE = Path(__file__).parent / "../examples/pitch.ctl"
FILES = 300
SAMPLES = 40
FUNCTIONS = {"abs": abs, "min": min, "max": max, "F": Fraction,
             "clamp": lambda x, low, high: min(max(x, low), high)}
rng = random.Random(1)


def number():
    digits = rng.choice([1, 2, 3, 127, rng.randrange(10), rng.randrange(10000)])
    return f"{digits}e{rng.choice([0, 0, 0, -1, -2, -4, 2])}"


def expression(names, depth):
    if depth == 0 or rng.random() < 0.1:
        return rng.choice(names) if rng.random() < 0.75 else number()
    form = rng.choice(["({} + {})", "({} - {})", "{} * {}", "{} / {}", "{} / (-3e0 - abs({}))",
                       "min({}, {})", "max({}, {})", "(-{})", "abs({})", "({})^2", "({})^3",
                       "clamp({}, -1e-1, 9e1)"])
    return form.format(expression(names, depth - 1), expression(names, depth - 1))


def random_file():
    word = rng.choice([4, 8, 12, 16, 16, 24, 32, 64])
    accumulator = min(rng.choice([word, 2 * word, 2 * word, 2 * word + 8]), 64)
    text = f"word {word} accumulator {accumulator}"
    names = ["int", "t1", "x"]  # These names would clash in C if they had no prefix.
    for name in names:
        ends = sorted((rng.choice(["", "", "-"]) + number() for _ in range(2)), key=Fraction)
        text += f"\ninput {name} in [{ends[0]}, {ends[1]}]"
        text += rng.choice(["", "", f" bits {rng.randint(2, accumulator)}"])
    for name in ["middle", "y", "z"]:
        form = "\nlet {} = {}" if name == "middle" else "\noutput {} = {} within 1e90"
        text += form.format(name, expression(names, 2))
        text += rng.choice(["", "", f" bits {rng.randint(2, accumulator)}"])
        names.append(name)
    return text


def full_words(word):
    """Each operation on inputs that fill their words, so that its result needs a wider type."""
    forms = ["a + b", "a - b", "a * b", "a * a", "a / b", "-a", "abs(a)", "min(a, b / 64)",
             "max(a, 3 * b)"]
    return "\n".join([f"word {word}", "input a in [-1.98, 1.98]", "input b in [1, 1.98]",
                      *(f"output y{i} = {form} within 1" for i, form in enumerate(forms))])


def exactly(text, values):
    python = re.sub(r"\b\d[\d.]*(e-?\d+)?", r"F('\g<0>')", text).replace("^", "**")
    return eval(python, dict(FUNCTIONS), values)


class Formulas:
    """What a file declares, if it has one declaration on each line."""

    def __init__(self, text):
        self.ranges, self.definitions = {}, {}
        for line in re.sub("#.*", "", text).splitlines():
            if found := re.match(r"input (\w+) in (\[.*\])", line):
                self.ranges[found[1]] = exactly(found[2], {})
            elif found := re.match(r"(?:let|output) (\w+) = (.*?)( within | bits |$)", line):
                self.definitions[found[1]] = found[2]

    def sample(self):
        """Returns each name's exact value, for inputs at the ends of their ranges or inside."""
        values = {name: low + (high - low) * Fraction(rng.choice([0, 999, rng.randrange(999)]), 999)
                  for name, (low, high) in self.ranges.items()}
        for name, definition in self.definitions.items():
            values[name] = exactly(definition, values)
        return values


def translate(text, prefix):
    """Returns the C, or None if the formulas are refused."""
    run = subprocess.run([os.environ["PROGRAM"], "--name", prefix], input=text, text=True,
                         capture_output=True)
    if run.returncode == 0:
        return run.stdout
    assert run.returncode == 1 and run.stdout == "", (text, run)
    assert re.search("includes zero|larger than 1e100", run.stderr), (text, run)
    return None


def run_on_model(text, prefix, code):
    """Holds the outputs to their bounds, and returns the integers that went in and came out."""
    formulas, function = Formulas(text), c_machine.Function(code)
    steps = {name: Fraction(2) ** -int(scale)
             for name, scale in re.findall(rf"{prefix}_(\w+)_scale = (-?\d+),", code)}
    bounds = dict(re.findall(r"// (\w+): error at most (\S+),", code))
    calls = []
    for _ in range(SAMPLES):
        values = formulas.sample()
        inputs = {name: math.floor(values[name] / steps[name] + Fraction(1, 2))
                  for name in formulas.ranges}
        outputs = function.call(inputs, int_bits=16)
        assert list(outputs) == re.findall(r"^output (\w+)", text, re.M), text
        for name, integer in outputs.items():
            error = abs(integer * steps[name] - values[name])
            assert error <= Fraction(bounds[name]), (text, values, name, integer)
        calls.append((inputs, outputs))
    return calls


def with_word_checks(code):
    """C narrows a result silently, so each line's result is tested against its stated word."""
    return re.sub(r"= (.*);( +// (\d+) bits)", r"= fit(\1, \3);\2", code)


def caller(prefix, code, calls):
    """Returns C that makes the same calls, and prints each one's outputs on a line."""
    outputs = re.findall(r"(\w+) \*out_(\w+)", code)
    count = len(calls[0][0])
    rows = ("{" + ", ".join(map(str, inputs.values())) + "}" for inputs, _ in calls)
    arguments = [*(f"in[i][{n}]" for n in range(count)), *(f"&{name}" for _, name in outputs)]
    prints = " ".join(f'printf("%lld ", (long long){name});' for _, name in outputs)
    return f"""
      for (int i = 0; i < {len(calls)}; i++) {{
        static const long long in[][{count}] = {{{", ".join(rows)}}};
        {" ".join(f"{type} {name};" for type, name in outputs)}
        {prefix}_step({", ".join(arguments)});
        {prints}
        puts("");
      }}"""


sources = ["""
#include <assert.h>
#include <stdio.h>
static long long fit(long long n, int bits) {
  assert(n >> (bits - 1) == 0 || n >> (bits - 1) == -1);
  return n;
}"""]
printed, callers, expectations = [], [], []

reasonable = [EXAMPLE.read_text(), *map(full_words, [8, 9, 16, 17, 32])]
for index, text in enumerate([*reasonable, *(random_file() for _ in range(FILES))]):
    prefix = f"f{index}"
    code = translate(text, prefix)
    if code is None:
        assert text not in reasonable, text
        continue

    calls = run_on_model(text, prefix, code)
    printed.append(code)
    sources.append(with_word_checks(code))
    callers.append(caller(prefix, code, calls))
    expectations += [(text, inputs, outputs) for inputs, outputs in calls]

assert len(printed) - len(reasonable) > FILES / 3, f"only {len(printed)} files were accepted"
if not shutil.which("cc"):
    with open(os.environ["SKIP_FILE"], "w") as file:
        file.write("there's no C compiler")
    sys.exit(0)

# A random min(x, x) compares a value with itself, which is the only warning that is allowed.
with open("printed.c", "w") as file:
    file.write("\n".join(printed))
subprocess.run("cc -std=c11 -Wall -Wextra -pedantic -Werror -Wno-tautological-compare -c printed.c",
               shell=True, check=True)

with open("checked.c", "w") as file:
    file.write("\n".join([*sources, "int main(void) {", *callers, "}"]))
subprocess.run("cc -fsanitize=undefined -fsanitize-undefined-trap-on-error -o checked checked.c",
               shell=True, check=True)

results = subprocess.check_output("./checked", text=True).splitlines()
assert len(results) == len(expectations)
for result, (text, inputs, outputs) in zip(results, expectations):
    assert list(map(int, result.split())) == list(outputs.values()), (text, inputs, result)
print(f"{len(printed)} programs and {len(results)} calls were checked")
