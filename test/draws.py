"""Draws the random rounding rules, readings, uncertainties and formulas that compare_with_model.py sends."""
import ast
import random
from collections import namedtuple
from fractions import Fraction

from model import METHODS, OPERATORS

rng = random.Random(1)


def any_number():
    common = ["0", "0.5", "1", "2.5", "5", "9.95", "10", "100"]  # These make ties likely.
    return rng.choice(common) if rng.random() < 0.6 else f"{rng.randrange(120)}.{rng.randrange(1000):03}"


def any_rule():
    to, fewest = rng.choice([("decimal_places", 0), ("significant_figures", 1)])
    return {"to": to, "digits": rng.randint(fewest, 3), "ties": rng.choice(["half_even", "half_up"])}


def any_reading(low, high):
    mark, text = rng.choice(["", "", "<", ">"]), any_number()
    if (mark == "<" and Fraction(text) > high) or (mark == ">" and Fraction(text) < low):
        mark = ""
    return mark + text, rng.choice(["1", "1", "2.5", "10"])


def whole_number_rule():
    to, digits = rng.choice([("decimal_places", 0), ("significant_figures", 1), ("significant_figures", 2)])
    return {**any_rule(), "to": to, "digits": digits}


def reading_beside_a_tie(low, high):
    """Sums of these often stop just short of a half, which those of any_reading almost never do."""
    return rng.choice(["<0.5", str(rng.randint(1, 10))]), "1"


def no_uncertainty():
    return None


def any_uncertainty():
    percent, absolute = rng.choice(["0.01", "2.5", "10", "10", "50", "99.9"]), rng.choice(["0.004", "0.2", "0.499"])
    return rng.choice([None, {"percent": percent}, {"absolute": absolute}, {"percent": percent, "absolute": absolute}])


def close_repeat(low, high):
    """These often agree within a margin, and some only at its very end."""
    return rng.choice([(text, "1") for text in ("8", "9", "9.01", "9.9", "10", "11", ">9.9", "<8.1", "<9")]
                      + [("0.9", "10"), ("1.1", "10.0"), ("1.05", "10"), ("3.7", "2.5"), ("0", "20")])


def diluted_repeat(low, high):
    """These are often exactly 20% from a usable number, or just past that."""
    return rng.choice([(text, "1") for text in ("9", "9", "9", "10")] + [("4", "2.5"), ("4.32", "2.5")]
                      + [(text, "10") for text in ("0.71", "0.72", "0.8", "1.08", "1.09", "1.2")])


def any_formula(terms):
    if len(terms) == 1:
        return terms[0]
    split = rng.randrange(1, len(terms))
    return rng.choice(list(OPERATORS)), any_formula(terms[:split]), any_formula(terms[split:])


def any_sum(terms):
    """Adds and subtracts the terms, and multiplies or divides some of its parts by a number."""
    if len(terms) == 1:
        part = terms[0]
    else:
        split = rng.randrange(1, len(terms))
        part = rng.choice("+-"), any_sum(terms[:split]), any_sum(terms[split:])
    factor = rng.choice(["-1", "0.5", "2", "3", "-0.2"])
    return rng.choice([("*", factor, part), ("*", part, factor), ("/", part, factor)] + [part] * 6)


def formula_with_repeats():
    repeated = rng.sample(METHODS, rng.randint(1, 3))
    terms = repeated * 2 + rng.choices(repeated + [any_number()], k=rng.randint(0, 2))
    parts = [any_sum(rng.sample(terms, len(terms)))] + [code for code in METHODS if code not in repeated]
    return any_formula(rng.sample(parts, len(parts)))


def written(formula, name_of):
    """Writes a formula with all of its brackets. `name_of` may put a total in place of any part."""
    if isinstance(formula, str):
        return formula
    sign, left, right = formula
    first, second = (name_of(part) or written(part, name_of) for part in (left, right))
    if not sign.isalpha():
        return f"({first} {sign} {second})"
    if first.startswith(sign + "(") and rng.random() < 0.5:
        return f"{first[:-1]}, {second})"
    return f"{sign}({first}, {second})"


def in_any_style(text):
    """Python decides which brackets can go, so the server's parser has to agree with Python's."""
    bare = ast.unparse(ast.parse(text))
    return rng.choice([text, bare, bare.replace(" ", "")])


# Each kind of sample has its own way to draw a rounding rule, a reading and an uncertainty.
Kind = namedtuple("Kind", "rule reading uncertainty")
KINDS = [
    Kind(any_rule, any_reading, no_uncertainty),
    Kind(whole_number_rule, reading_beside_a_tie, no_uncertainty),
    Kind(any_rule, any_reading, any_uncertainty),
    Kind(any_rule, close_repeat, any_uncertainty),
    Kind(any_rule, diluted_repeat, no_uncertainty),
]
