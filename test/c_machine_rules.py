#!/usr/bin/env python3
"""A model of C that let everything through would pass compiled_c.py, so this tries its rules."""
from c_machine import Number, Overflow, evaluate, parse

VARIABLES = {"byte": Number(100, 8), "word": Number(30000, 16), "wide": Number(-70001, 32),
             "pair": [Number(-30000, 16), Number(30000, 16)]}

# The results where an int has 16 bits and where it has 32. None is an overflow.
CASES = {
    "byte * byte": (10000, 10000),
    "word * word": (None, 900000000),
    "(int32_t)word * word": (900000000, 900000000),
    "(int32_t)(word * word)": (None, 900000000),
    "word + word": (None, 60000),
    "-word - word": (None, -60000),
    "word + 32767": (None, 62767),
    "word + 32768": (62768, 62768),
    "word + wide": (-40001, -40001),
    "wide * wide": (None, None),
    "(int8_t)word": (None, None),
    "1 << 15": (None, 32768),
    "(int32_t)1 << 15": (32768, 32768),
    "wide << 1": (None, None),
    "word >> 16": (None, 0),
    "(wide >> 1) + ((wide >> 0) & 1)": (-35000, -35000),
    "wide / 100": (-700, -700),
    "wide / 0": (None, None),
    "wide < 0 ? -wide : wide": (70001, 70001),
    "byte > word ? byte : word": (30000, 30000),
    "word <= pair[1]": (1, 1),
    "pair[0] >= word": (0, 0),
    "pair[1] - pair[0]": (None, 60000),
    "pair[2]": (None, None),
    "pair[-1]": (None, None),
}


def result(text, int_bits):
    try:
        return evaluate(parse(text), VARIABLES, int_bits).value
    except Overflow:
        return None


for text, expected in CASES.items():
    assert (result(text, 16), result(text, 32)) == expected, text
