#!/usr/bin/env python3
"""Compares the built server with a plain model, on random methods, totals, limits and readings.

The model does no arithmetic on ranges. It tries each method's lowest and highest possible value in
every combination, and rounds with Python's decimal module. A formula here only repeats a method
inside one weighted sum, so its extremes are among those combinations. That checks what the proofs
leave out: that a result is no vaguer than it has to be, and that the right words are sent.

A total that mixes units has to be refused, and is then sent again with factors of 1.

Two clients have different limits. Each sample is looked at again after the tests have been revised,
the limits changed and a reading withdrawn. Some then have their label or client corrected. Before
each issue, every edition so far has to be just as it was issued, apart from the right marks. Each
client reads its own reports at the end.
"""
import ast
import decimal
import functools
import itertools
import operator
import random
import re
import statistics
import sys
from collections import Counter, namedtuple
from fractions import Fraction

sys.dont_write_bytecode = True
from server import Server

TINY, HUGE = Fraction(1, 10**90), Fraction(10**90)  # These stand for an open end, and for no end.
METHODS = ["a", "b", "c"]
NAME = r"[a-z]\w*"
OPERATORS = {"+": operator.add, "-": operator.sub, "*": operator.mul, "/": operator.truediv,
             "max": max, "min": min}
decimal.getcontext().prec = 1000  # This has room for a product of three TINYs.
rng = random.Random(1)

# A method has a range, and its formula is its own code. A total's formula has only methods in it.
# `uses` has the test itself, and each one that it uses, directly or not.
Test = namedtuple("Test", "revision unit formula rule range uncertainty uses")
Finding = namedtuple("Finding", "extremes caveats readings mean", defaults=[None])


def finding(low, high, uncertainty, readings):
    """`readings` has the value and the dilution of each standing reading, by its id."""
    if not readings:
        return Finding((Fraction(0), HUGE), ["missing_reading"], [])
    numbers, spans = {}, {}
    for key, (text, dilution) in readings.items():
        value, dilution = Fraction(text.lstrip("<>")), Fraction(dilution)
        if text[0] == "<" or value < low:
            spans[key] = Fraction(0), max(value, low) * dilution - TINY
        elif text[0] == ">" or value > high:
            spans[key] = min(value, high) * dilution + TINY, HUGE
        else:
            numbers[key] = dilution, value * dilution
    usable = {key: (value, value) for key, (dilution, value) in numbers.items()
              if dilution == min(numbers.values())[0]}
    if uncertainty and usable:
        return finding_with_margins(uncertainty, numbers, spans, list(usable))
    for key, (_, value) in numbers.items():
        if key not in usable and any(abs(value - number) > number / 5 for number, _ in usable.values()):
            spans[key] = value, value
    lows, highs = zip(*spans.values(), *usable.values())
    if max(lows) <= min(highs):
        return Finding((max(lows), min(highs)), [], list(usable or spans))
    return Finding((min(lows), max(highs)), ["conflicting_readings"], [*spans, *usable])


def finding_with_margins(uncertainty, numbers, bounds, usable):
    percent, absolute = (Fraction(uncertainty.get(part, 0)) for part in ("percent", "absolute"))
    spans = dict(bounds)
    for key, (dilution, value) in numbers.items():
        margin = max(absolute * dilution, value * percent / 100)
        spans[key] = value - margin, value + margin
    ends = [end for span in spans.values() for end in span]
    if not any(all(low <= end <= high for low, high in spans.values()) for end in ends):
        return Finding((min(ends), max(ends)), ["conflicting_readings"], list(spans))
    ends = [end for key in usable for end in spans[key]]
    return Finding((min(ends), max(ends)), [], usable, statistics.mean(numbers[key][1] for key in usable))


def methods_in(formula):
    if isinstance(formula, str):
        return {formula} & set(METHODS)
    return methods_in(formula[1]) | methods_in(formula[2])


def possible_values(formula, combinations):
    """Returns a value for each combination. Raises ZeroDivisionError if a divisor could be zero."""
    if isinstance(formula, str):
        return [values[METHODS.index(formula)] if formula in METHODS else Fraction(formula) for values in combinations]
    sign, left, right = formula
    lefts, rights = possible_values(left, combinations), possible_values(right, combinations)
    if sign == "/" and min(rights) <= 0 <= max(rights):
        raise ZeroDivisionError
    return [OPERATORS[sign](x, y) for x, y in zip(lefts, rights)]


def rounded(value, rule, mode):
    exact = decimal.Decimal(value.numerator) / value.denominator
    if rule["to"] == "decimal_places":
        return exact.quantize(decimal.Decimal(1).scaleb(-rule["digits"]), mode) + 0
    if value == 0:
        return exact
    short = decimal.Context(prec=rule["digits"], rounding=mode).plus(exact)
    return short.quantize(decimal.Decimal(1).scaleb(short.adjusted() + 1 - rule["digits"]))


def reported(least, most, rule):
    low, high = (x.limit_denominator(10**30) if abs(x) < 10**45 else None for x in (least, most))
    if low is not None and high is not None:
        first, last = (rounded(x, rule, "ROUND_" + rule["ties"].upper()) for x in (least, most))
        if first == last and (first != 0 or least == most == 0):
            return f"{first:f}"
    floor = None if low is None else rounded(low, rule, decimal.ROUND_FLOOR)
    if high is None:
        if low is None or least == 0:
            return None
        return (">=" if Fraction(floor) == least else ">") + f"{floor:f}"
    ceiling = rounded(high, rule, decimal.ROUND_CEILING)
    if not floor:
        return ("<=" if Fraction(ceiling) == most else "<") + f"{ceiling:f}"
    return f"{floor:f} to {ceiling:f}"


def verdict(values, limit):
    passes = [x < Fraction(limit[1:]) if limit[0] == "<" else x <= Fraction(limit) for x in values]
    return "within" if all(passes) else "undetermined" if any(passes) else "over"


def measured(test, findings):
    choices = [[findings[code].mean] if findings[code].mean else findings[code].extremes for code in METHODS]
    try:
        values = possible_values(test.formula, list(itertools.product(*choices)))
    except ZeroDivisionError:
        return None
    return reported(min(values), max(values), test.rule)


def expected(code, tests, findings, limit):
    test = tests[code]
    is_uncertain = any(tests[method].uncertainty for method in methods_in(test.formula))
    used = [findings[method] for method in methods_in(test.formula)]
    caveats = {caveat for found in used for caveat in found.caveats}
    combinations = list(itertools.product(*(findings[method].extremes for method in METHODS)))
    try:
        values = possible_values(test.formula, combinations)
        words, judged = reported(min(values), max(values), test.rule), limit and verdict(values, limit)
    except ZeroDivisionError:
        words, judged = None, limit and "undetermined"
        caveats.add("may_divide_by_zero")
    return {"test": code, "revision": test.revision, "name": f"{code} {test.revision}", "unit": test.unit,
            "reported": words, "limit": limit, "verdict": judged, "caveats": sorted(caveats),
            "readings": sorted(key for found in used for key in found.readings),
            **({"measured": measured(test, findings)} if is_uncertain else {})}


class MixedUnits(Exception):
    pass


def meet(first, second):
    if None not in (first, second) and first != second:
        raise MixedUnits(first, second)
    return second if first is None else first


def unit_of(node, units):
    """Goes by Python's reading of a formula. Returns None for one that fits any unit."""
    match node:
        case ast.Name(code):
            return units[code]
        case ast.UnaryOp(_, operand):
            return unit_of(operand, units)
        case ast.Call(_, arguments):
            return functools.reduce(meet, (unit_of(argument, units) for argument in arguments))
        case ast.BinOp(left, sign, right):
            sides = unit_of(left, units), unit_of(right, units)
            return meet(*sides) if isinstance(sign, (ast.Add, ast.Sub)) else None


def any_number():
    common = ["0", "0.5", "1", "2.5", "5", "9.95", "10", "100"]  # These make ties likely.
    return rng.choice(common) if rng.random() < 0.6 else f"{rng.randrange(120)}.{rng.randrange(1000):03}"


def any_rule():
    to, fewest = rng.choice([("decimal_places", 0), ("significant_figures", 1)])
    return {"to": to, "digits": rng.randint(fewest, 3), "ties": rng.choice(["half_even", "half_up"])}


def any_reading(low, high):
    mark, text = rng.choice(["", "", "<", ">"]), any_number()
    if (mark == "<" and Fraction(text) > high) or (mark == ">" and Fraction(text) < low):
        mark = ""
    return mark + text, rng.choice(["1", "1", "2.5", "10"])


def whole_number_rule():
    to, digits = rng.choice([("decimal_places", 0), ("significant_figures", 1), ("significant_figures", 2)])
    return {**any_rule(), "to": to, "digits": digits}


def reading_beside_a_tie(low, high):
    """Sums of these often stop just short of a half, which those of any_reading almost never do."""
    return rng.choice(["<0.5", str(rng.randint(1, 10))]), "1"


def no_uncertainty():
    return None


def any_uncertainty():
    percent, absolute = rng.choice(["0.01", "2.5", "10", "10", "50", "99.9"]), rng.choice(["0.004", "0.2", "0.499"])
    return rng.choice([None, {"percent": percent}, {"absolute": absolute}, {"percent": percent, "absolute": absolute}])


def close_repeat(low, high):
    """These often agree within a margin, and some only at its very end."""
    return rng.choice([(text, "1") for text in ("8", "9", "9.01", "9.9", "10", "11", ">9.9", "<8.1", "<9")]
                      + [("0.9", "10"), ("1.1", "10.0"), ("1.05", "10"), ("3.7", "2.5"), ("0", "20")])


def diluted_repeat(low, high):
    """These are often exactly 20% from a usable number, or just past that."""
    return rng.choice([(text, "1") for text in ("9", "9", "9", "10")] + [("4", "2.5"), ("4.32", "2.5")]
                      + [(text, "10") for text in ("0.71", "0.72", "0.8", "1.08", "1.09", "1.2")])


def any_formula(terms):
    if len(terms) == 1:
        return terms[0]
    split = rng.randrange(1, len(terms))
    return rng.choice(list(OPERATORS)), any_formula(terms[:split]), any_formula(terms[split:])


def any_sum(terms):
    """Adds and subtracts the terms, and multiplies or divides some of its parts by a number."""
    if len(terms) == 1:
        part = terms[0]
    else:
        split = rng.randrange(1, len(terms))
        part = rng.choice("+-"), any_sum(terms[:split]), any_sum(terms[split:])
    factor = rng.choice(["-1", "0.5", "2", "3", "-0.2"])
    return rng.choice([("*", factor, part), ("*", part, factor), ("/", part, factor)] + [part] * 6)


def formula_with_repeats():
    repeated = rng.sample(METHODS, rng.randint(1, 3))
    terms = repeated * 2 + rng.choices(repeated + [any_number()], k=rng.randint(0, 2))
    parts = [any_sum(rng.sample(terms, len(terms)))] + [code for code in METHODS if code not in repeated]
    return any_formula(rng.sample(parts, len(parts)))


def written(formula, name_of):
    """Writes a formula with all of its brackets. `name_of` may put a total in place of any part."""
    if isinstance(formula, str):
        return formula
    sign, left, right = formula
    first, second = (name_of(part) or written(part, name_of) for part in (left, right))
    if not sign.isalpha():
        return f"({first} {sign} {second})"
    if first.startswith(sign + "(") and rng.random() < 0.5:
        return f"{first[:-1]}, {second})"
    return f"{sign}({first}, {second})"


def in_any_style(text):
    """Python decides which brackets can go, so the server's parser has to agree with Python's."""
    bare = ast.unparse(ast.parse(text))
    return rng.choice([text, bare, bare.replace(" ", "")])


class Lab:
    def __init__(self, server):
        self.server, self.revisions, self.seen, self.marks = server, Counter(), Counter(), set()
        self.clients = [server.call("POST", "/clients", {"name": name})["id"] for name in ("Farm", "Town")]
        self.limits = {}  # by client and test
        self.units = {"a": "ug/L", "b": "ug/L", "c": "mg/L"}

    def revise_tests(self, draw_rule, draw_uncertainty):
        """Returns the tests that it defined, and those of them that a sample should ask for."""
        tests, asked = {}, []

        def define(kind, code, formula, fields, measures=None):
            self.revisions[code] += 1
            named = tests.keys() & re.findall(NAME, fields.get("formula", ""))
            test = tests[code] = Test(self.revisions[code], self.units[code], formula, draw_rule(), measures,
                                      fields.get("uncertainty"), {code}.union(*(tests[name].uses for name in named)))
            body = {"name": f"{code} {test.revision}", "unit": test.unit, "rounding": test.rule, **fields}
            self.server.call("PUT", f"/{kind}/{code}", body)
            for client in self.clients:
                self.change_limit(client, code)

        def define_total(code, formula):
            numbers = itertools.count()

            def name_of(part):
                if isinstance(part, tuple) and rng.random() < 0.3:
                    return define_total(f"{code}_{next(numbers)}", part)

            self.units.setdefault(code, rng.choice(["ug/L"] * 6 + ["mg/L", "mg/L", "ug/l", "µg/L", ""]))
            text = self.with_units_mended(code, in_any_style(written(formula, name_of)))
            define("totals", code, formula, {"formula": text})
            if "_" not in code or rng.random() < 0.5:
                asked.append(code)
            return code

        for code in METHODS:
            low, high = rng.choice(["0.005", "0.5", "1"]), rng.choice(["10", "100"])
            fields, uncertainty = {"range": {"low": low, "high": high}}, draw_uncertainty()
            if uncertainty and Fraction(uncertainty.get("absolute", 0)) < Fraction(low):
                fields["uncertainty"] = uncertainty
            define("methods", code, code, fields, (Fraction(low), Fraction(high)))
        for number in range(8):
            terms = METHODS + [any_number(), "-" + any_number()]
            define_total(f"total{number}", any_formula(rng.sample(terms, rng.randint(2, 5))))
        for number in range(3):
            define_total(f"repeats{number}", formula_with_repeats())
        return tests, METHODS + asked

    def with_units_mended(self, code, text):
        """If a formula mixes units, checks that it's refused, and returns one with the same value that doesn't."""
        unit = self.units[code]
        try:
            meet(unit_of(ast.parse(text, mode="eval").body, self.units), unit)
            return text
        except MixedUnits as mixed:
            body = {"name": code, "unit": unit, "formula": text, "rounding": any_rule()}
            message = self.server.call("PUT", f"/totals/{code}", body, (400,))["message"]
            assert all((named or '""') in message for named in mixed.args), (message, mixed)
            self.seen["mixed_units"] += 1
            return re.sub(NAME, lambda it: it[0] if self.units.get(it[0], unit) == unit else f"(1*{it[0]})", text)

    def change_limit(self, client, code):
        path = f"/clients/{client}/limits/{code}"
        if rng.random() < 0.9:
            self.limits[client, code] = rng.choice(["", "<"]) + any_number()
            self.server.call("PUT", path, {"limit": self.limits[client, code]})
        elif self.limits.pop((client, code), None):
            self.server.call("DELETE", path, expect=(204,))


class Sample:
    def __init__(self, lab, tests, asked):
        self.lab, self.tests, self.asked, self.client = lab, tests, asked, rng.choice(lab.clients)
        self.id = lab.server.call("POST", "/samples", {"client": self.client, "label": "Tap", "tests": asked})["id"]
        self.standing = {code: {} for code in METHODS}
        self.label, self.corrections, self.withdrawn = "Tap", [], set()
        self.editions = {client: [] for client in lab.clients}  # Each is a label and its results.

    def post(self, path, body=None):
        return self.lab.server.call("POST", f"/samples/{self.id}/{path}", body)

    def enter(self, code, draw_reading):
        value, dilution = draw_reading(*self.tests[code].range)
        entered = self.post("readings", {"method": code, "value": value, "dilution": dilution})
        self.standing[code][entered["id"]] = value, dilution

    def withdraw_one(self, code):
        key = rng.choice(list(self.standing[code]))
        self.post(f"readings/{key}/withdrawal", {"reason": "Wrong vial"})
        del self.standing[code][key]
        self.withdrawn.add(key)

    def correct_and_check(self):
        server, path = self.lab.server, f"/samples/{self.id}"
        choices = {"label": ["Tap", "Well"], "client": self.lab.clients}
        sent = {field: rng.choice(values) for field, values in choices.items() if rng.random() < 0.7}
        before, reason = {"label": self.label, "client": self.client}, f"Slip {len(self.corrections)}"
        after, shown = {**before, **sent}, server.call("GET", path)
        server.call("POST", f"{path}/corrections", {**sent, "reason": reason}, (400 if after == before else 201,))
        if after != before:
            self.corrections.append((before, after, reason))
        self.label, self.client = after["label"], after["client"]
        assert server.call("GET", path) == {**shown, **after}
        listed = server.call("GET", f"{path}/corrections")["items"]
        assert [(it["before"], it["after"], it["reason"]) for it in listed] == self.corrections

    def check_editions(self, client):
        editions = self.editions[client]
        shown = self.lab.server.call("GET", f"/clients/{client}/reports/{self.id}")["items"] if editions else []
        assert [(report["label"], report["results"]) for report in reversed(shown)] == editions
        for report in shown:
            listed = {key for result in report["results"] for key in result["readings"]}
            assert report["is_in_doubt"] == (client != self.client or bool(listed & self.withdrawn)), report
            assert report["is_superseded"] == (report["edition"] < len(editions)), report
            self.lab.marks.add((report["is_in_doubt"], report["is_superseded"]))

    def issue_and_check(self):
        for client in self.lab.clients:
            self.check_editions(client)
        waiting = self.lab.server.call("GET", f"/samples/{self.id}/results")
        report, editions = self.post("reports"), self.editions[self.client]
        is_new = not editions or editions[-1] != (self.label, report["results"])
        if is_new:
            editions.append((self.label, report["results"]))
        used = {code for asked in self.asked for code in self.tests[asked].uses}
        revised = sorted(code for code in used if self.lab.revisions[code] > self.tests[code].revision)
        assert waiting == {"results": report["results"], "is_issued": not is_new, "revised_since": revised}
        assert not report["is_in_doubt"] and not report["is_superseded"]
        assert (report["client"], report["label"], report["edition"]) == (self.client, self.label, len(editions))
        assert [result["test"] for result in report["results"]] == self.asked

        findings = {code: finding(*self.tests[code].range, self.tests[code].uncertainty, self.standing[code])
                    for code in METHODS}
        for code, result in zip(self.asked, report["results"]):
            wanted = expected(code, self.tests, findings, self.lab.limits.get((self.client, code)))
            found = {**result, "caveats": sorted(result["caveats"]), "readings": sorted(result["readings"])}
            assert found == wanted, (found, wanted, self.tests[code], self.standing)
            self.lab.seen.update([result["verdict"], *result["caveats"], *result.keys() & {"measured"}])


def add_sample(lab, earlier, draw_rule, draw_reading, draw_uncertainty):
    sample = Sample(lab, *lab.revise_tests(draw_rule, draw_uncertainty))
    for code in METHODS:
        withdrawn = rng.choice([0, 0, 0, 1])
        for _ in range(rng.choice([0, 1, 1, 1, 1, 2, 3]) + withdrawn):
            sample.enter(code, draw_reading)
        if withdrawn:
            sample.withdraw_one(code)
    sample.issue_and_check()

    # The one before keeps its revisions, but it's judged by the new limits.
    if earlier:
        code = rng.choice(METHODS)
        earlier[-1].enter(code, draw_reading)
        earlier[-1].withdraw_one(code)
        earlier[-1].issue_and_check()
        for _ in range(rng.randint(1, 3) if rng.random() < 0.1 else 0):
            earlier[-1].correct_and_check()
            earlier[-1].issue_and_check()
    return sample


def check_what_a_client_reads(server, client, samples):
    invitation = server.call("POST", "/people", {"name": f"reader{client[-6:]}", "role": "client", "client": client})
    password, manager_token = "a long password", server.token
    server.token = None
    server.call("POST", "/accept", {"invitation": invitation["invitation"], "password": password}, (204,))
    server.token = server.call("POST", "/login", {"name": invitation["name"], "password": password})["token"]

    listed, cursor = [], ""
    while cursor is not None:
        page = server.call("GET", f"/clients/{client}/reports?from={cursor}")
        listed, cursor = listed + page["items"], page["next"]
    own = [sample for sample in reversed(samples) if sample.editions[client]]
    assert ([(report["sample"], report["label"], report["results"]) for report in listed]
            == [(it.id, *it.editions[client][-1]) for it in own])
    for sample in own:
        sample.check_editions(client)

    other = next(sample for sample in samples if not sample.editions[client])
    for owner in client, other.client:
        server.call("GET", f"/clients/{owner}/reports/{other.id}", expect=(404,))
    server.token = manager_token


with Server() as server:
    lab, samples = Lab(server), []
    for draws in [(any_rule, any_reading, no_uncertainty), (whole_number_rule, reading_beside_a_tie, no_uncertainty),
                  (any_rule, any_reading, any_uncertainty), (any_rule, close_repeat, any_uncertainty),
                  (any_rule, diluted_repeat, no_uncertainty)]:
        for _ in range(int(sys.argv[1]) if len(sys.argv) > 1 else 50):
            samples.append(add_sample(lab, samples, *draws))
    for client in lab.clients:
        check_what_a_client_reads(server, client, samples)
    assert len(lab.seen) == 9, lab.seen  # three verdicts, none at all, three caveats, `measured` and mixed units
    assert len(lab.marks) == 4, lab.marks  # each mark with and without the other
    assert any(all(sample.editions.values()) for sample in samples), "no sample went to both clients"
    print(dict(lab.seen))
