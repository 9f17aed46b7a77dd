#!/usr/bin/env python3
# Publishes random formulas and the most extreme ones, and compares what's read back with Python's
# exact fractions. The check before a commit trusts the program's own calculation, so it can't do this.
import math
import operator
import random
from fractions import Fraction
from harness import registry, run, write_amendment

MILLIONTH = Fraction(1, 10**6)
rng = random.Random(1)


def nearest(number):
    """Ties go away from 0."""
    return math.floor(abs(number) + Fraction(1, 2)) * (-1 if number < 0 else 1)


def to_multiple(rounding):
    return lambda number, step: rounding(number / abs(step)) * abs(step)


SUMS = {"+": operator.add, "-": operator.sub}
PRODUCTS = {"*": operator.mul, "/": operator.truediv}
FUNCTIONS = {
    "min": min, "max": max,
    "round": to_multiple(nearest), "round_up": to_multiple(math.ceil), "round_down": to_multiple(math.floor),
}
NUMBERS = ["0", "1", "2", "3", "7", "10", "15", "0.5", "2.5", "0.000001", "0.000005", "12570", "8.75"]
formulas = {"start": ("1 / 3", Fraction("0.333333"))}


# Each of these returns a text and its exact value.
def chain(operations, part):
    text, value = part()
    while rng.random() < 0.4:
        sign = rng.choice(list(operations))
        right_text, right = part()
        text, value = f"{text} {sign} {right_text}", operations[sign](value, right)
    return text, value


def expression(depth):
    return chain(SUMS, lambda: chain(PRODUCTS, lambda: operand(depth)))


def operand(depth):
    kind = rng.choice(["number", "percent", "name"] + ["minus", "brackets", "call", "call"] * (depth > 0))
    if kind == "number":
        text = rng.choice(NUMBERS)
        return text, Fraction(text)
    if kind == "percent":
        text = rng.choice(["20", "8.75", "0.0001"])
        return f"{text}%", Fraction(text) / 100
    if kind == "name":
        name = rng.choice(list(formulas))
        return name, formulas[name][1]
    if kind == "minus":
        text, value = operand(depth - 1)
        return f"-{text}", -value
    text, value = expression(depth - 1)
    if kind == "brackets":
        return f"({text})", value
    function = rng.choice(list(FUNCTIONS))
    right_text, right = expression(depth - 1)
    return f"{function}({text}, {right_text})", FUNCTIONS[function](value, right)


while len(formulas) < 3000:
    try:
        text, exact = expression(rng.randrange(3))
    except ZeroDivisionError:
        continue
    if abs(exact) < 9 * 10**12:
        formulas[f"value{len(formulas)}"] = text, to_multiple(nearest)(exact, MILLIONTH)

formulas["largest"] = "9223372036854.775807", (2**63 - 1) * MILLIONTH
formulas["smallest"] = "-largest - 0.000001", -(2**63) * MILLIONTH
formulas["tie"] = "0.000001 / 2", MILLIONTH
formulas["negative_tie"] = "-0.000001 / 2", -MILLIONTH
formulas["deepest"] = "min(2, " * 499 + "1" + ")" * 499, 1

file = write_amendment("Ann", 0, [f"{name} from 0000-01-01 = {text}" for name, (text, _) in formulas.items()])
run("publish", file)
assert run("publish", file).endswith("Already published as revision 1.\n")

published = {piece["name"]: piece["entry"] for piece in registry.revisions[0]["pieces"]}
assert published.keys() == formulas.keys()
for name, (text, expected) in formulas.items():
    entry = published[name]
    assert entry["formula"] == text and Fraction(entry["value"]["amount"]) == expected, (entry, expected)

for text in ["largest + 0.000001", "smallest - 0.000001"]:
    too_large = write_amendment("Bob", 1, [f"beyond from 2027-01-01 = {text}"])
    assert "it's too large to publish" in run("publish", too_large, exit_code=1)
