#!/usr/bin/env python3
"""Compares the built server with a plain model, on random methods, totals, limits and readings.

The model does no arithmetic on ranges. It tries each method's lowest and highest possible value in
every combination, and rounds with Python's decimal module. A formula here uses each method at most
once, so its extremes are among those combinations. That checks what the proofs leave out: that a
result is no vaguer than it has to be, and that the right words are sent.
"""
import ast
import decimal
import itertools
import operator
import random
import sys
from collections import Counter
from fractions import Fraction

sys.dont_write_bytecode = True
from server import Server

TINY, HUGE = Fraction(1, 10**90), Fraction(10**90)  # These stand for an open end, and for no end.
METHODS = ["a", "b", "c"]
OPERATORS = {"+": operator.add, "-": operator.sub, "*": operator.mul, "/": operator.truediv,
             "max": max, "min": min}
decimal.getcontext().prec = 1000  # This has room for a product of three TINYs.
rng = random.Random(1)


def extremes_of_readings(low, high, readings):
    numbers, spans = [], []
    for text, dilution in readings:
        value, dilution = Fraction(text.lstrip("<>")), Fraction(dilution)
        if text[0] == "<" or value < low:
            spans.append((Fraction(0), max(value, low) * dilution - TINY))
        elif text[0] == ">" or value > high:
            spans.append((min(value, high) * dilution + TINY, HUGE))
        else:
            numbers.append((dilution, value * dilution))
    spans += [(value, value) for dilution, value in numbers if dilution == min(numbers)[0]]
    lows, highs = zip(*spans or [(Fraction(0), HUGE)])
    return (max(lows), min(highs)) if max(lows) <= min(highs) else (min(lows), max(highs))


def possible_values(formula, extremes):
    """Raises ZeroDivisionError if a divisor could be zero."""
    if isinstance(formula, str):
        return extremes.get(formula) or [Fraction(formula)]
    sign, left, right = formula
    lefts, rights = possible_values(left, extremes), possible_values(right, extremes)
    if sign == "/" and min(rights) <= 0 <= max(rights):
        raise ZeroDivisionError
    return [OPERATORS[sign](x, y) for x, y in itertools.product(lefts, rights)]


def rounded(value, rule, mode):
    exact = decimal.Decimal(value.numerator) / value.denominator
    if rule["to"] == "decimal_places":
        return exact.quantize(decimal.Decimal(1).scaleb(-rule["digits"]), mode) + 0
    if value == 0:
        return exact
    short = decimal.Context(prec=rule["digits"], rounding=mode).plus(exact)
    return short.quantize(decimal.Decimal(1).scaleb(short.adjusted() + 1 - rule["digits"]))


def reported(least, most, rule):
    low, high = (x.limit_denominator(10**30) if abs(x) < 10**45 else None for x in (least, most))
    if low is not None and high is not None:
        first, last = (rounded(x, rule, "ROUND_" + rule["ties"].upper()) for x in (least, most))
        if first == last and (first != 0 or least == most == 0):
            return f"{first:f}"
    floor = None if low is None else rounded(low, rule, decimal.ROUND_FLOOR)
    if high is None:
        if low is None or least == 0:
            return None
        return (">=" if Fraction(floor) == least else ">") + f"{floor:f}"
    ceiling = rounded(high, rule, decimal.ROUND_CEILING)
    if not floor:
        return ("<=" if Fraction(ceiling) == most else "<") + f"{ceiling:f}"
    return f"{floor:f} to {ceiling:f}"


def expected(formula, extremes, rule, limit):
    try:
        values = possible_values(formula, extremes)
    except ZeroDivisionError:
        return None, "undetermined"
    passes = [x < Fraction(limit[1:]) if limit[0] == "<" else x <= Fraction(limit) for x in values]
    verdict = "within" if all(passes) else "undetermined" if any(passes) else "over"
    return reported(min(values), max(values), rule), verdict


def any_number():
    common = ["0", "0.5", "1", "2.5", "5", "9.95", "10", "100"]  # These make ties likely.
    return rng.choice(common) if rng.random() < 0.6 else f"{rng.randrange(120)}.{rng.randrange(1000):03}"


def any_rule():
    to, fewest = rng.choice([("decimal_places", 0), ("significant_figures", 1)])
    return {"to": to, "digits": rng.randint(fewest, 3), "ties": rng.choice(["half_even", "half_up"])}


def any_reading(low, high):
    mark, text = rng.choice(["", "", "<", ">"]), any_number()
    if (mark == "<" and Fraction(text) > high) or (mark == ">" and Fraction(text) < low):
        mark = ""
    return mark + text, rng.choice(["1", "1", "2.5", "10"])


def whole_number_rule():
    to, digits = rng.choice([("decimal_places", 0), ("significant_figures", 1), ("significant_figures", 2)])
    return {**any_rule(), "to": to, "digits": digits}


def reading_beside_a_tie(low, high):
    """Sums of these often stop just short of a half, which those of any_reading almost never do."""
    return rng.choice(["<0.5", str(rng.randint(1, 10))]), "1"


def any_formula(terms):
    if len(terms) == 1:
        return terms[0]
    split = rng.randrange(1, len(terms))
    return rng.choice(list(OPERATORS)), any_formula(terms[:split]), any_formula(terms[split:])


def written(formula, name_of):
    """Writes a formula with all of its brackets. `name_of` may put a total in place of any part."""
    if isinstance(formula, str):
        return formula
    sign, left, right = formula
    first, second = (name_of(part) or written(part, name_of) for part in (left, right))
    if not sign.isalpha():
        return f"({first} {sign} {second})"
    if first.startswith(sign + "(") and rng.random() < 0.5:
        return f"{first[:-1]}, {second})"
    return f"{sign}({first}, {second})"


def in_any_style(text):
    """Python decides which brackets can go, so the server's parser has to agree with Python's."""
    bare = ast.unparse(ast.parse(text))
    return rng.choice([text, bare, bare.replace(" ", "")])


def check_one_sample(server, client, verdicts, draw_rule, draw_reading):
    tests, readings, extremes = {}, {}, {}

    def define(kind, code, formula, fields):
        rule, limit = draw_rule(), rng.choice(["", "<"]) + any_number()
        server.call("PUT", f"/{kind}/{code}", {"name": code, "unit": "", "rounding": rule, **fields})
        server.call("PUT", f"/clients/{client}/limits/{code}", {"limit": limit})
        tests[code] = formula, rule, limit

    def define_total(code, formula):
        numbers = itertools.count()

        def name_of(part):
            if isinstance(part, tuple) and rng.random() < 0.3:
                return define_total(f"{code}_{next(numbers)}", part)

        define("totals", code, formula, {"formula": in_any_style(written(formula, name_of))})
        return code

    for code in METHODS:
        low, high = rng.choice(["0.005", "0.5", "1"]), rng.choice(["10", "100"])
        define("methods", code, code, {"range": {"low": low, "high": high}})
        low, high = Fraction(low), Fraction(high)
        readings[code] = [draw_reading(low, high) for _ in range(rng.choice([0, 1, 1, 1, 1, 2, 3]))]
        extremes[code] = extremes_of_readings(low, high, readings[code])
    for number in range(8):
        terms = METHODS + [any_number(), "-" + any_number()]
        formula = any_formula(rng.sample(terms, rng.randint(2, 5)))
        define_total(f"total{number}", formula)

    sample = server.call("POST", "/samples", {"client": client, "label": "Tap", "tests": list(tests)})
    path = "/samples/" + sample["id"]
    for code in METHODS:
        for value, dilution in readings[code]:
            server.call("POST", path + "/readings", {"method": code, "value": value, "dilution": dilution})
    results = server.call("POST", path + "/reports")["results"]
    assert [result["test"] for result in results] == list(tests)
    for result in results:
        formula, rule, limit = tests[result["test"]]
        wanted = expected(formula, extremes, rule, limit)
        assert (result["reported"], result["verdict"]) == wanted, (result, wanted, formula, rule, readings)
        verdicts[result["verdict"]] += 1


with Server() as server:
    client, verdicts = server.call("POST", "/clients", {"name": "Hill Farm"})["id"], Counter()
    for draws in (any_rule, any_reading), (whole_number_rule, reading_beside_a_tie):
        for _ in range(int(sys.argv[1]) if len(sys.argv) > 1 else 200):
            check_one_sample(server, client, verdicts, *draws)
    assert len(verdicts) == 3, verdicts
    print(dict(verdicts))
