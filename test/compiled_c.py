#!/usr/bin/env python3
"""Compiles what the built program prints with a C compiler, and runs it against exact fractions.

This reads only the printed text, so it also checks the casts, the scales and the written bounds.
"""
import math
import os
import random
import re
import shutil
import subprocess
import sys
from fractions import Fraction

FILES = 300
SAMPLES = 40
FUNCTIONS = {"abs": abs, "min": min, "max": max, "F": Fraction,
             "clamp": lambda x, low, high: min(max(x, low), high)}
rng = random.Random(1)


def number():
    digits = rng.choice([1, 2, 3, 127, rng.randrange(10), rng.randrange(10000)])
    return f"{digits}e{rng.choice([0, 0, 0, -1, -2, -4, 2])}"


def expression(names, depth):
    if depth == 0 or rng.random() < 0.1:
        return rng.choice(names) if rng.random() < 0.75 else number()
    form = rng.choice(["({} + {})", "({} - {})", "{} * {}", "{} / {}", "{} / (-3e0 - abs({}))",
                       "min({}, {})", "max({}, {})", "(-{})", "abs({})", "({})^2", "({})^3",
                       "clamp({}, -1e-1, 9e1)"])
    return form.format(expression(names, depth - 1), expression(names, depth - 1))


def exactly(text, values):
    python = re.sub(r"\d+e-?\d+", r"F('\g<0>')", text).replace("^", "**")
    return eval(python, dict(FUNCTIONS), values)


def random_file():
    """Returns the text, each input's range, and each other name's expression."""
    word = rng.choice([4, 8, 12, 16, 16, 24, 32, 64])
    accumulator = min(rng.choice([word, 2 * word, 2 * word, 2 * word + 8]), 64)
    text, ranges, definitions = f"word {word} accumulator {accumulator}", {}, {}
    for name in ["int", "t1", "x"]:  # These names would clash in C if they had no prefix.
        ends = sorted((rng.choice(["", "", "-"]) + number() for _ in range(2)), key=Fraction)
        ranges[name] = [Fraction(end) for end in ends]
        text += f"\ninput {name} in [{ends[0]}, {ends[1]}]"
        text += rng.choice(["", "", f" bits {rng.randint(2, accumulator)}"])
    for name in ["middle", "y", "z"]:
        definitions[name] = expression([*ranges, *definitions], 2)
        form = "\nlet {} = {}" if name == "middle" else "\noutput {} = {} within 1e90"
        text += form.format(name, definitions[name])
        text += rng.choice(["", "", f" bits {rng.randint(2, accumulator)}"])
    return text, ranges, definitions


def with_word_checks(code):
    """C narrows a result silently, so each line's result is tested against its stated word."""
    return re.sub(r"= (.*);( +// (\d+) bits)", r"= fit(\1, \3);\2", code)


sources = ["""
#include <assert.h>
#include <stdio.h>
static long long fit(long long n, int bits) {
  assert(n >> (bits - 1) == 0 || n >> (bits - 1) == -1);
  return n;
}"""]
printed, calls, expectations = [], [], []

for index in range(FILES):
    text, ranges, definitions = random_file()
    run = subprocess.run([os.environ["PROGRAM"], "--name", f"f{index}"], input=text, text=True,
                         capture_output=True)
    if run.returncode != 0:
        assert run.returncode == 1 and run.stdout == "", (text, run)
        assert re.search("includes zero|larger than 1e100", run.stderr), (text, run)
        continue

    code = run.stdout
    printed.append(code)
    sources.append(with_word_checks(code))
    steps = {name: Fraction(2) ** -int(scale)
             for name, scale in re.findall(rf"f{index}_(\w+)_scale = (-?\d+),", code)}
    bounds = dict(re.findall(r"// (\w+): error at most (\S+),", code))
    outputs = " ".join(f"{type} {name};" for type, name in re.findall(r"(\w+) \*out_(\w+)", code))
    rows = []
    for _ in range(SAMPLES):
        values = {name: low + (high - low) * Fraction(rng.choice([0, 999, rng.randrange(999)]), 999)
                  for name, (low, high) in ranges.items()}
        integers = (math.floor(values[name] / steps[name] + Fraction(1, 2)) for name in ranges)
        rows.append("{" + ", ".join(map(str, integers)) + "}")
        for name, definition in definitions.items():
            values[name] = exactly(definition, values)
        expectations += [(text, values, name, steps[name], Fraction(bounds[name])) for name in "yz"]
    calls.append(f"""
      for (int i = 0; i < {SAMPLES}; i++) {{
        static const long long in[][3] = {{{", ".join(rows)}}};
        {outputs}
        f{index}_step(in[i][0], in[i][1], in[i][2], &y, &z);
        printf("%lld %lld ", (long long)y, (long long)z);
      }}""")

assert len(printed) > FILES / 3, f"only {len(printed)} files were accepted"
if not shutil.which("cc"):
    with open(os.environ["SKIP_FILE"], "w") as file:
        file.write("there's no C compiler")
    sys.exit(0)

# A random min(x, x) compares a value with itself, which is the only warning that is allowed.
with open("printed.c", "w") as file:
    file.write("\n".join(printed))
subprocess.run("cc -std=c11 -Wall -Wextra -pedantic -Werror -Wno-tautological-compare -c printed.c",
               shell=True, check=True)

with open("checked.c", "w") as file:
    file.write("\n".join([*sources, "int main(void) {", *calls, "}"]))
subprocess.run("cc -fsanitize=undefined -fsanitize-undefined-trap-on-error -o checked checked.c",
               shell=True, check=True)

results = subprocess.run("./checked", text=True, capture_output=True, check=True).stdout.split()
assert len(results) == len(expectations)
for result, (text, values, name, step, bound) in zip(results, expectations):
    assert abs(int(result) * step - values[name]) <= bound, (text, values, name, result)
print(f"{len(printed)} programs and {len(results)} results were checked")
