#!/usr/bin/env python3
"""Runs what README.md advises through the built program, and the printed C on the 16-bit model."""
import os
import re
import subprocess
import textwrap
from pathlib import Path

import c_machine

README = (Path(__file__).parent / "../README.md").read_text()
EXAMPLES = [textwrap.dedent(block) for block in re.findall(r"^    word .*\n(?:    .*\n)*", README, re.M)]


def translate(text):
    run = subprocess.run([os.environ["PROGRAM"]], input=text, text=True, capture_output=True)
    assert run.returncode == 0, (text, run.stderr)
    return run.stdout


def settled(text, x, start=0):
    """Feeds the state s back, with a steady x, and returns the value at which it stops."""
    code = translate(text)
    function = c_machine.Function(code)
    unit = {name: 2 ** int(scale) for name, scale in re.findall(r"control_(\w+)_scale = (\S+),", code)}
    state = round(start * unit["s"])
    for _ in range(100_000):
        before = state
        state = function.call({"s": state, "x": round(x * unit["x"])}, int_bits=16)["next"]
        if state == before:
            return state / unit["s"]
    raise AssertionError(f"this never settles: {text}")


# The first example prints exactly what's shown.
command, shown = (re.search(rf"^```{kind}\n(.*?)^```", README, re.M | re.S)[1] for kind in ["sh", "c"])
assert subprocess.check_output(command.replace("tmp/main", '"$PROGRAM"'), shell=True, text=True) == shown
assert c_machine.Function(shown).call({"x": 48}, int_bits=16) == {"y": 58}

for example in EXAMPLES:
    translate(example)

# A filter is state that follows an input x. Wherever it starts, it has to stop within a step of x.
filters = [example for example in EXAMPLES if "feeds s\n" in example]
assert filters, "README.md has no filter that runs as shown"
for example in filters:
    for x, start in [(0, 90), (1.5, 0), (45, 0), (45, 90), (90, 0)]:
        assert abs(settled(example, x, start) - x) <= 2 ** -8, (example, x, start)

# These are the figures that README.md gives.
assert [round(settled(filters[0], x), 3) for x in [45, 1.5]] == [44.998, 1.498]
for coarse in ["", " bits 32 scale 8"]:
    assert round(settled(filters[0].replace(" bits 32", coarse), 45), 2) == 43.05
