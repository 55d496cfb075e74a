"""A plain model of what the server should answer. compare_with_model.py checks the server against it.

It does no arithmetic on ranges. It tries each method's lowest and highest possible value in every
combination, and rounds with Python's decimal module. That's only right for a formula whose extremes
are among those combinations, so draws.py only repeats a method inside one weighted sum.
"""
import ast
import decimal
import functools
import itertools
import operator
import statistics
from collections import namedtuple
from fractions import Fraction

TINY, HUGE = Fraction(1, 10**90), Fraction(10**90)  # These stand for an open end, and for no end.
METHODS = ["a", "b", "c"]
OPERATORS = {"+": operator.add, "-": operator.sub, "*": operator.mul, "/": operator.truediv,
             "max": max, "min": min}
decimal.getcontext().prec = 1000  # This has room for a product of three TINYs.

# A method has a range, and its formula is its own code. A total's formula has only methods in it.
# `uses` has the test itself, and each one that it uses, directly or not.
Test = namedtuple("Test", "revision unit formula rule range uncertainty uses")
Finding = namedtuple("Finding", "extremes caveats readings mean", defaults=[None])


def finding(low, high, uncertainty, readings):
    """`readings` has the value and the dilution of each standing reading, by its id."""
    if not readings:
        return Finding((Fraction(0), HUGE), ["missing_reading"], [])
    numbers, spans = {}, {}
    for key, (text, dilution) in readings.items():
        value, dilution = Fraction(text.lstrip("<>")), Fraction(dilution)
        if text[0] == "<" or value < low:
            spans[key] = Fraction(0), max(value, low) * dilution - TINY
        elif text[0] == ">" or value > high:
            spans[key] = min(value, high) * dilution + TINY, HUGE
        else:
            numbers[key] = dilution, value * dilution
    usable = {key: (value, value) for key, (dilution, value) in numbers.items()
              if dilution == min(numbers.values())[0]}
    if uncertainty and usable:
        return finding_with_margins(uncertainty, numbers, spans, list(usable))
    for key, (_, value) in numbers.items():
        if key not in usable and any(abs(value - number) > number / 5 for number, _ in usable.values()):
            spans[key] = value, value
    lows, highs = zip(*spans.values(), *usable.values())
    if max(lows) <= min(highs):
        return Finding((max(lows), min(highs)), [], list(usable or spans))
    return Finding((min(lows), max(highs)), ["conflicting_readings"], [*spans, *usable])


def finding_with_margins(uncertainty, numbers, bounds, usable):
    percent, absolute = (Fraction(uncertainty.get(part, 0)) for part in ("percent", "absolute"))
    spans = dict(bounds)
    for key, (dilution, value) in numbers.items():
        margin = max(absolute * dilution, value * percent / 100)
        spans[key] = value - margin, value + margin
    ends = [end for span in spans.values() for end in span]
    if not any(all(low <= end <= high for low, high in spans.values()) for end in ends):
        return Finding((min(ends), max(ends)), ["conflicting_readings"], list(spans))
    ends = [end for key in usable for end in spans[key]]
    return Finding((min(ends), max(ends)), [], usable, statistics.mean(numbers[key][1] for key in usable))


def methods_in(formula):
    if isinstance(formula, str):
        return {formula} & set(METHODS)
    return methods_in(formula[1]) | methods_in(formula[2])


def possible_values(formula, combinations):
    """Returns a value for each combination. Raises ZeroDivisionError if a divisor could be zero."""
    if isinstance(formula, str):
        return [values[METHODS.index(formula)] if formula in METHODS else Fraction(formula) for values in combinations]
    sign, left, right = formula
    lefts, rights = possible_values(left, combinations), possible_values(right, combinations)
    if sign == "/" and min(rights) <= 0 <= max(rights):
        raise ZeroDivisionError
    return [OPERATORS[sign](x, y) for x, y in zip(lefts, rights)]


def rounded(value, rule, mode):
    exact = decimal.Decimal(value.numerator) / value.denominator
    if rule["to"] == "decimal_places":
        return exact.quantize(decimal.Decimal(1).scaleb(-rule["digits"]), mode) + 0
    if value == 0:
        return exact
    short = decimal.Context(prec=rule["digits"], rounding=mode).plus(exact)
    return short.quantize(decimal.Decimal(1).scaleb(short.adjusted() + 1 - rule["digits"]))


def reported(least, most, rule):
    low, high = (x.limit_denominator(10**30) if abs(x) < 10**45 else None for x in (least, most))
    if low is not None and high is not None:
        first, last = (rounded(x, rule, "ROUND_" + rule["ties"].upper()) for x in (least, most))
        if first == last and (first != 0 or least == most == 0):
            return f"{first:f}"
    floor = None if low is None else rounded(low, rule, decimal.ROUND_FLOOR)
    if high is None:
        if low is None or least == 0:
            return None
        return (">=" if Fraction(floor) == least else ">") + f"{floor:f}"
    ceiling = rounded(high, rule, decimal.ROUND_CEILING)
    if not floor:
        return ("<=" if Fraction(ceiling) == most else "<") + f"{ceiling:f}"
    return f"{floor:f} to {ceiling:f}"


def verdict(values, limit):
    passes = [x < Fraction(limit[1:]) if limit[0] == "<" else x <= Fraction(limit) for x in values]
    return "within" if all(passes) else "undetermined" if any(passes) else "over"


def measured(test, findings):
    choices = [[findings[code].mean] if findings[code].mean else findings[code].extremes for code in METHODS]
    try:
        values = possible_values(test.formula, list(itertools.product(*choices)))
    except ZeroDivisionError:
        return None
    return reported(min(values), max(values), test.rule)


def expected(code, tests, findings, limit):
    test = tests[code]
    is_uncertain = any(tests[method].uncertainty for method in methods_in(test.formula))
    used = [findings[method] for method in methods_in(test.formula)]
    caveats = {caveat for found in used for caveat in found.caveats}
    combinations = list(itertools.product(*(findings[method].extremes for method in METHODS)))
    try:
        values = possible_values(test.formula, combinations)
        words, judged = reported(min(values), max(values), test.rule), limit and verdict(values, limit)
    except ZeroDivisionError:
        words, judged = None, limit and "undetermined"
        caveats.add("may_divide_by_zero")
    return {"test": code, "revision": test.revision, "name": f"{code} {test.revision}", "unit": test.unit,
            "reported": words, "limit": limit, "verdict": judged, "caveats": sorted(caveats),
            "readings": sorted(key for found in used for key in found.readings),
            **({"measured": measured(test, findings)} if is_uncertain else {})}


class MixedUnits(Exception):
    pass


def meet(first, second):
    if None not in (first, second) and first != second:
        raise MixedUnits(first, second)
    return second if first is None else first


def unit_of(node, units):
    """Goes by Python's reading of a formula. Returns None for one that fits any unit."""
    match node:
        case ast.Name(code):
            return units[code]
        case ast.UnaryOp(_, operand):
            return unit_of(operand, units)
        case ast.Call(_, arguments):
            return functools.reduce(meet, (unit_of(argument, units) for argument in arguments))
        case ast.BinOp(left, sign, right):
            sides = unit_of(left, units), unit_of(right, units)
            return meet(*sides) if isinstance(sign, (ast.Add, ast.Sub)) else None


def check_units(formula, unit, units):
    """Raises MixedUnits unless the text of a formula suits a total in `unit`. `units` has each test's."""
    meet(unit_of(ast.parse(formula, mode="eval").body, units), unit)
