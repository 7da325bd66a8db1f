"""Runs a printed function by C's rules, for any size of `int`.

This machine's compiler widens every short operand to 32 bits, which hides a missing cast. Here each
result has the type that it would have on the controller. Whatever C leaves undefined, and any
conversion that changes a value, raises Overflow. Code that isn't understood is an error too.
"""
import functools
import operator
import re
from collections import namedtuple

Number = namedtuple("Number", "value bits")

# C's binary operators, from the loosest to the tightest.
LEVELS = [["&"], ["<", ">", "<=", ">="], ["<<", ">>"], ["+", "-"], ["*", "/"]]
COMPARISONS = {"<": operator.lt, ">": operator.gt, "<=": operator.le, ">=": operator.ge}
ARITHMETIC = {"&": operator.and_, "+": operator.add, "-": operator.sub, "*": operator.mul,
              "/": lambda a, b: abs(a) // abs(b) * (1 if (a < 0) == (b < 0) else -1)}


class Overflow(Exception):
    pass


def held(value, bits):
    if not -2 ** (bits - 1) <= value < 2 ** (bits - 1):
        raise Overflow(f"{value} doesn't fit in {bits} bits")
    return Number(value, bits)


@functools.cache
def parse(text):
    """Returns a name, a literal, or a tuple of an operator and its operands."""
    tokens = re.findall(r"\(int\d+_t\)|\w+|<<|>>|<=|>=|--|\+\+|\S", text) + [";"]

    def followed_by(token):
        tree = conditional()
        assert tokens.pop(0) == token, text
        return tree

    def conditional():
        tree = binary(0)
        return (tokens.pop(0), tree, followed_by(":"), conditional()) if tokens[0] == "?" else tree

    def binary(level):
        if level == len(LEVELS):
            return unary()
        tree = binary(level + 1)
        while tokens[0] in LEVELS[level]:
            tree = (tokens.pop(0), tree, binary(level + 1))
        return tree

    def unary():
        token = tokens.pop(0)
        if cast := re.fullmatch(r"\(int(8|16|32|64)_t\)", token):
            return ("cast", int(cast[1]), unary())
        if token == "-":
            return ("-", "0", unary())
        if token == "(":
            return followed_by(")")
        return (tokens.pop(0), token, followed_by("]")) if tokens[0] == "[" else token

    return followed_by(";")


def evaluate(tree, variables, int_bits):
    def promoted(operand):
        value, bits = evaluate(operand, variables, int_bits)
        return Number(value, max(bits, int_bits))

    match tree:
        case str() if tree.isdigit():  # An int, a long or a long long, whichever is first to fit.
            value = int(tree)
            return held(value, next((n for n in [int_bits, 32] if value < 2 ** (n - 1)), 64))
        case str():
            return variables[tree]
        case ("cast", bits, operand):
            return held(promoted(operand).value, bits)
        case ("[", array, index):
            position = promoted(index).value
            if not 0 <= position < len(variables[array]):
                raise Overflow(f"{array}[{position}] is outside the array")
            return variables[array][position]
        case ("?", condition, yes, no):
            a, b = promoted(yes), promoted(no)
            return Number((a if promoted(condition).value else b).value, max(a.bits, b.bits))

    symbol, a, b = tree[0], promoted(tree[1]), promoted(tree[2])
    if symbol in COMPARISONS:
        return Number(int(COMPARISONS[symbol](a.value, b.value)), int_bits)
    if symbol in ["<<", ">>"]:
        if not 0 <= b.value < a.bits or (symbol == "<<" and a.value < 0):
            raise Overflow(f"{a.value} {symbol} {b.value} is undefined in {a.bits} bits")
        return held(a.value << b.value if symbol == "<<" else a.value >> b.value, a.bits)
    if symbol == "/" and b.value == 0:
        raise Overflow("a division by zero")
    return held(ARITHMETIC[symbol](a.value, b.value), max(a.bits, b.bits))


ARRAY = re.compile(r"static const int(\d+)_t (\w+)\[(\d+)\] = \{(.*?)\};", re.S)


def converted(number, c_type, int_bits):
    return held(number.value, {"int": int_bits, "long": 32}.get(c_type) or int(c_type[3:-2]))


class Lookup:
    """The function that searches a curve. `steps` is how often its loop ran in the last call."""

    def __init__(self, code, name):
        self.type, head, body = re.search(rf"^static (\w+) {name}\((.*?)\) \{{\n(.*?)^\}}", code,
                                          re.M | re.S).groups()
        self.parameters = re.findall(r"(\w+) (\w+)(\[\])?(?=,|\n)", head)
        self.statements = re.findall(r"while [^}]*\}|\S.*", body)

    def call(self, arguments, int_bits):
        self.variables, self.int_bits, self.steps = {}, int_bits, 0
        for (c_type, name, is_array), argument in zip(self.parameters, arguments, strict=True):
            assert not is_array or c_type == f"int{argument[0].bits}_t", name
            self.variables[name] = argument if is_array else converted(argument, c_type, int_bits)
        return converted(self.run(self.statements), self.type, int_bits)

    def value(self, text):
        return evaluate(parse(text), self.variables, self.int_bits)

    def run(self, statements):
        """Returns what the function does, or None if it goes on."""
        return next(filter(None, map(self.execute, statements)), None)

    def execute(self, statement):
        if found := re.fullmatch(r"while \((.*)\) \{([^}]*)\}", statement):
            while self.value(found[1]).value:
                self.steps += 1
                assert self.run(re.findall(r"\S.*", found[2])) is None and self.steps < 64, statement
        elif found := re.fullmatch(r"if \((.*?)\) ([^;]*;)(?: else (.*))?", statement):
            branch = found[2] if self.value(found[1]).value else found[3]
            return branch and self.execute(branch)
        elif found := re.fullmatch(r"return (.*);", statement):
            return self.value(found[1])
        elif found := re.fullmatch(r"const (\w+) (\w+) = (.*);(?: +// (\d+) bits)?", statement):
            c_type, name, text, word = found.groups()
            self.variables[name] = converted(self.value(text), c_type, self.int_bits)
            if c_type not in ["int", "long"]:  # Only a position in an array has no word.
                held(abs(self.variables[name].value), int(word))
        else:
            name, text = re.fullmatch(r"(\w+) = (.*);", statement).groups()
            self.variables[name] = held(self.value(text).value, self.variables[name].bits)


class Function:
    def __init__(self, code):
        head, body = re.search(r"^void \w+\((.*?)\) \{\n(.*)\}\n\Z", code, re.M | re.S).groups()
        self.parameters = {name: int(bits) for bits, name in re.findall(r"int(\d+)_t ([*\w]+)", head)}
        self.lookups = {name: Lookup(code, name) for name in re.findall(r"^static \w+ (\w+)", code, re.M)}
        self.arrays = {}
        for bits, name, size, numbers in ARRAY.findall(body):
            self.arrays[name] = [held(int(n), int(bits)) for n in numbers.replace(",", "").split()]
            assert len(self.arrays[name]) == int(size), name
        self.lines = re.findall(r"^ *(?!//)(\S.*)", ARRAY.sub("", body), re.M)

    def call(self, inputs, int_bits):
        """Takes and returns integers, by the names that they have in the formulas."""
        variables = {f"in_{name}": held(value, self.parameters[f"in_{name}"])
                     for name, value in inputs.items()} | self.arrays
        outputs = {}

        def assigned(text, bits):
            if found := re.fullmatch(r"(\w+)\((.*)\)", text):
                lookup = self.lookups[found[1]]
                arguments = [evaluate(parse(each), variables, int_bits) for each in found[2].split(",")]
                result = lookup.call(arguments, int_bits)
                assert lookup.steps <= len(arguments[0]).bit_length(), "the search isn't logarithmic"
                return held(result.value, bits)
            return held(evaluate(parse(text), variables, int_bits).value, bits)

        for line in self.lines:
            try:
                if found := re.fullmatch(r"const int(\d+)_t (\w+) = (.*); +// (\d+) bits.*", line):
                    bits, name, text, word = found.groups()
                    variables[name] = assigned(text, int(bits))
                    held(abs(variables[name].value), int(word))
                elif found := re.fullmatch(r"(\*out_(\w+)) = (.*);", line):
                    outputs[found[2]] = assigned(found[3], self.parameters[found[1]]).value
                else:
                    assert re.fullmatch(r"\(void\)in_\w+;", line), line
            except Overflow as why:
                raise Overflow(f"{why}, with {inputs} and a {int_bits}-bit int, in: {line}") from None
        return outputs
