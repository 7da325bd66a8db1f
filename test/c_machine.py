"""Runs a printed function by C's rules, for any size of `int`.

This machine's compiler widens every short operand to 32 bits, which hides a missing cast. Here each
result has the type that it would have on the controller. Whatever C leaves undefined, and any
conversion that changes a value, raises Overflow. Code that isn't understood is an error too.
"""
import functools
import operator
import re
from collections import namedtuple

Number = namedtuple("Number", "value bits")

# C's binary operators, from the loosest to the tightest.
LEVELS = [["&"], ["<", ">"], ["<<", ">>"], ["+", "-"], ["*", "/"]]
ARITHMETIC = {"&": operator.and_, "+": operator.add, "-": operator.sub, "*": operator.mul,
              "/": lambda a, b: abs(a) // abs(b) * (1 if (a < 0) == (b < 0) else -1)}


class Overflow(Exception):
    pass


def held(value, bits):
    if not -2 ** (bits - 1) <= value < 2 ** (bits - 1):
        raise Overflow(f"{value} doesn't fit in {bits} bits")
    return Number(value, bits)


@functools.cache
def parse(text):
    """Returns a name, a literal, or a tuple of an operator and its operands."""
    tokens = re.findall(r"\(int\d+_t\)|\w+|<<|>>|--|\+\+|\S", text) + [";"]

    def followed_by(token):
        tree = conditional()
        assert tokens.pop(0) == token, text
        return tree

    def conditional():
        tree = binary(0)
        return (tokens.pop(0), tree, followed_by(":"), conditional()) if tokens[0] == "?" else tree

    def binary(level):
        if level == len(LEVELS):
            return unary()
        tree = binary(level + 1)
        while tokens[0] in LEVELS[level]:
            tree = (tokens.pop(0), tree, binary(level + 1))
        return tree

    def unary():
        token = tokens.pop(0)
        if cast := re.fullmatch(r"\(int(8|16|32|64)_t\)", token):
            return ("cast", int(cast[1]), unary())
        if token == "-":
            return ("-", "0", unary())
        return followed_by(")") if token == "(" else token

    return followed_by(";")


def evaluate(tree, variables, int_bits):
    def promoted(operand):
        value, bits = evaluate(operand, variables, int_bits)
        return Number(value, max(bits, int_bits))

    match tree:
        case str() if tree.isdigit():  # An int, a long or a long long, whichever is first to fit.
            value = int(tree)
            return held(value, next((n for n in [int_bits, 32] if value < 2 ** (n - 1)), 64))
        case str():
            return variables[tree]
        case ("cast", bits, operand):
            return held(promoted(operand).value, bits)
        case ("?", condition, yes, no):
            a, b = promoted(yes), promoted(no)
            return Number((a if promoted(condition).value else b).value, max(a.bits, b.bits))

    symbol, a, b = tree[0], promoted(tree[1]), promoted(tree[2])
    if symbol in ["<", ">"]:
        return Number(int(a.value < b.value if symbol == "<" else a.value > b.value), int_bits)
    if symbol in ["<<", ">>"]:
        if not 0 <= b.value < a.bits or (symbol == "<<" and a.value < 0):
            raise Overflow(f"{a.value} {symbol} {b.value} is undefined in {a.bits} bits")
        return held(a.value << b.value if symbol == "<<" else a.value >> b.value, a.bits)
    if symbol == "/" and b.value == 0:
        raise Overflow("a division by zero")
    return held(ARITHMETIC[symbol](a.value, b.value), max(a.bits, b.bits))


class Function:
    def __init__(self, code):
        head, body = re.search(r"^void \w+\((.*?)\) \{\n(.*)\}\n\Z", code, re.M | re.S).groups()
        self.parameters = {name: int(bits) for bits, name in re.findall(r"int(\d+)_t ([*\w]+)", head)}
        self.lines = [line.strip() for line in body.splitlines()]

    def call(self, inputs, int_bits):
        """Takes and returns integers, by the names that they have in the formulas."""
        variables = {f"in_{name}": held(value, self.parameters[f"in_{name}"])
                     for name, value in inputs.items()}
        outputs = {}

        def assigned(text, bits):
            return held(evaluate(parse(text), variables, int_bits).value, bits)

        for line in self.lines:
            try:
                if found := re.fullmatch(r"const int(\d+)_t (\w+) = (.*); +// (\d+) bits.*", line):
                    bits, name, text, word = found.groups()
                    variables[name] = assigned(text, int(bits))
                    held(abs(variables[name].value), int(word))
                elif found := re.fullmatch(r"(\*out_(\w+)) = (.*);", line):
                    outputs[found[2]] = assigned(found[3], self.parameters[found[1]]).value
                else:
                    assert re.fullmatch(r"\(void\)in_\w+;", line), line
            except Overflow as why:
                raise Overflow(f"{why}, with {inputs} and a {int_bits}-bit int, in: {line}") from None
        return outputs
