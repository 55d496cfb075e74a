#!/usr/bin/env python3
"""Compares the built server with model.py, on the random tests, limits and readings of draws.py.

That checks what the proofs leave out: that a result is no vaguer than it has to be, and that the
right words are sent. An argument says how many samples of each kind to draw.

A total that mixes units has to be refused, and is then sent again with factors of 1.

Two clients have different limits. Each sample is looked at again after the tests have been revised,
the limits changed and a reading withdrawn. Some then have their label or client corrected. Before
each issue, every edition so far has to be just as it was issued, apart from the right marks. Each
client reads its own reports at the end.
"""
import itertools
import re
import sys
from collections import Counter
from fractions import Fraction

sys.dont_write_bytecode = True
import draws
import model
from draws import rng
from model import METHODS
from server import Server

NAME = r"[a-z]\w*"

# A run that never met one of these would have checked too little. None is the verdict with no limit.
VERDICTS = {"within", "over", "undetermined", None}
CAVEATS = {"missing_reading", "conflicting_readings", "may_divide_by_zero"}
OUTCOMES = VERDICTS | CAVEATS | {"measured", "mixed_units"}
MARKS = {(is_in_doubt, is_superseded) for is_in_doubt in (False, True) for is_superseded in (False, True)}


class Lab:
    def __init__(self, server):
        self.server, self.revisions, self.seen, self.marks = server, Counter(), Counter(), set()
        self.clients = [server.call("POST", "/clients", {"name": name})["id"] for name in ("Farm", "Town")]
        self.limits = {}  # by client and test
        self.units = {"a": "ug/L", "b": "ug/L", "c": "mg/L"}

    def revise_tests(self, kind):
        """Returns the tests that it defined, and those of them that a sample should ask for."""
        tests, asked = {}, []

        def define(route, code, formula, fields, measures=None):
            self.revisions[code] += 1
            named = tests.keys() & re.findall(NAME, fields.get("formula", ""))
            uses = {code}.union(*(tests[name].uses for name in named))
            test = tests[code] = model.Test(
                self.revisions[code], self.units[code], formula, kind.rule(), measures, fields.get("uncertainty"), uses)
            body = {"name": f"{code} {test.revision}", "unit": test.unit, "rounding": test.rule, **fields}
            self.server.call("PUT", f"/{route}/{code}", body)
            for client in self.clients:
                self.change_limit(client, code)

        def define_total(code, formula):
            numbers = itertools.count()

            def name_of(part):
                if isinstance(part, tuple) and rng.random() < 0.3:
                    return define_total(f"{code}_{next(numbers)}", part)

            self.units.setdefault(code, rng.choice(["ug/L"] * 6 + ["mg/L", "mg/L", "ug/l", "µg/L", ""]))
            text = self.with_units_mended(code, draws.in_any_style(draws.written(formula, name_of)))
            define("totals", code, formula, {"formula": text})
            if "_" not in code or rng.random() < 0.5:
                asked.append(code)
            return code

        for code in METHODS:
            low, high = rng.choice(["0.005", "0.5", "1"]), rng.choice(["10", "100"])
            fields, uncertainty = {"range": {"low": low, "high": high}}, kind.uncertainty()
            if uncertainty and Fraction(uncertainty.get("absolute", 0)) < Fraction(low):
                fields["uncertainty"] = uncertainty
            define("methods", code, code, fields, (Fraction(low), Fraction(high)))
        for number in range(8):
            terms = METHODS + [draws.any_number(), "-" + draws.any_number()]
            define_total(f"total{number}", draws.any_formula(rng.sample(terms, rng.randint(2, 5))))
        for number in range(3):
            define_total(f"repeats{number}", draws.formula_with_repeats())
        return tests, METHODS + asked

    def with_units_mended(self, code, text):
        """If a formula mixes units, checks that it's refused, and returns one with the same value that doesn't."""
        unit = self.units[code]
        try:
            model.check_units(text, unit, self.units)
            return text
        except model.MixedUnits as mixed:
            body = {"name": code, "unit": unit, "formula": text, "rounding": draws.any_rule()}
            message = self.server.call("PUT", f"/totals/{code}", body, (400,))["message"]
            assert all((named or '""') in message for named in mixed.args), (message, mixed)
            self.seen["mixed_units"] += 1
            return re.sub(NAME, lambda it: it[0] if self.units.get(it[0], unit) == unit else f"(1*{it[0]})", text)

    def change_limit(self, client, code):
        path = f"/clients/{client}/limits/{code}"
        if rng.random() < 0.9:
            self.limits[client, code] = rng.choice(["", "<"]) + draws.any_number()
            self.server.call("PUT", path, {"limit": self.limits[client, code]})
        elif self.limits.pop((client, code), None):
            self.server.call("DELETE", path, expect=(204,))


class Sample:
    def __init__(self, lab, tests, asked):
        self.lab, self.tests, self.asked, self.client = lab, tests, asked, rng.choice(lab.clients)
        self.id = lab.server.call("POST", "/samples", {"client": self.client, "label": "Tap", "tests": asked})["id"]
        self.standing = {code: {} for code in METHODS}
        self.label, self.corrections, self.withdrawn = "Tap", [], set()
        self.editions = {client: [] for client in lab.clients}  # Each is a label and its results.

    def post(self, path, body=None):
        return self.lab.server.call("POST", f"/samples/{self.id}/{path}", body)

    def enter(self, code, draw_reading):
        value, dilution = draw_reading(*self.tests[code].range)
        entered = self.post("readings", {"method": code, "value": value, "dilution": dilution})
        self.standing[code][entered["id"]] = value, dilution

    def withdraw_one(self, code):
        key = rng.choice(list(self.standing[code]))
        self.post(f"readings/{key}/withdrawal", {"reason": "Wrong vial"})
        del self.standing[code][key]
        self.withdrawn.add(key)

    def correct_and_check(self):
        server, path = self.lab.server, f"/samples/{self.id}"
        choices = {"label": ["Tap", "Well"], "client": self.lab.clients}
        sent = {field: rng.choice(values) for field, values in choices.items() if rng.random() < 0.7}
        before, reason = {"label": self.label, "client": self.client}, f"Slip {len(self.corrections)}"
        after, shown = {**before, **sent}, server.call("GET", path)
        server.call("POST", f"{path}/corrections", {**sent, "reason": reason}, (400 if after == before else 201,))
        if after != before:
            self.corrections.append((before, after, reason))
        self.label, self.client = after["label"], after["client"]
        assert server.call("GET", path) == {**shown, **after}
        listed = server.call("GET", f"{path}/corrections")["items"]
        assert [(it["before"], it["after"], it["reason"]) for it in listed] == self.corrections

    def check_editions(self, client):
        editions = self.editions[client]
        shown = self.lab.server.call("GET", f"/clients/{client}/reports/{self.id}")["items"] if editions else []
        assert [(report["label"], report["results"]) for report in reversed(shown)] == editions
        for report in shown:
            listed = {key for result in report["results"] for key in result["readings"]}
            assert report["is_in_doubt"] == (client != self.client or bool(listed & self.withdrawn)), report
            assert report["is_superseded"] == (report["edition"] < len(editions)), report
            self.lab.marks.add((report["is_in_doubt"], report["is_superseded"]))

    def issue_and_check(self):
        for client in self.lab.clients:
            self.check_editions(client)
        waiting = self.lab.server.call("GET", f"/samples/{self.id}/results")
        report, editions = self.post("reports"), self.editions[self.client]
        is_new = not editions or editions[-1] != (self.label, report["results"])
        if is_new:
            editions.append((self.label, report["results"]))
        used = {code for asked in self.asked for code in self.tests[asked].uses}
        revised = sorted(code for code in used if self.lab.revisions[code] > self.tests[code].revision)
        assert waiting == {"results": report["results"], "is_issued": not is_new, "revised_since": revised}
        assert not report["is_in_doubt"] and not report["is_superseded"]
        assert (report["client"], report["label"], report["edition"]) == (self.client, self.label, len(editions))
        assert [result["test"] for result in report["results"]] == self.asked

        findings = {code: model.finding(*self.tests[code].range, self.tests[code].uncertainty, self.standing[code])
                    for code in METHODS}
        for code, result in zip(self.asked, report["results"]):
            wanted = model.expected(code, self.tests, findings, self.lab.limits.get((self.client, code)))
            found = {**result, "caveats": sorted(result["caveats"]), "readings": sorted(result["readings"])}
            assert found == wanted, (found, wanted, self.tests[code], self.standing)
            self.lab.seen.update([result["verdict"], *result["caveats"], *result.keys() & {"measured"}])


def add_sample(lab, kind):
    sample = Sample(lab, *lab.revise_tests(kind))
    for code in METHODS:
        withdrawn = rng.choice([0, 0, 0, 1])
        for _ in range(rng.choice([0, 1, 1, 1, 1, 2, 3]) + withdrawn):
            sample.enter(code, kind.reading)
        if withdrawn:
            sample.withdraw_one(code)
    sample.issue_and_check()
    return sample


def revisit(sample, kind):
    """The tests have been revised since. The sample keeps its revisions, but it's judged by the new limits."""
    code = rng.choice(METHODS)
    sample.enter(code, kind.reading)
    sample.withdraw_one(code)
    sample.issue_and_check()
    for _ in range(rng.randint(1, 3) if rng.random() < 0.1 else 0):
        sample.correct_and_check()
        sample.issue_and_check()


def check_what_a_client_reads(server, client, samples):
    invitation = server.call("POST", "/people", {"name": f"reader{client[-6:]}", "role": "client", "client": client})
    password, manager_token = "a long password", server.token
    server.token = None
    server.call("POST", "/accept", {"invitation": invitation["invitation"], "password": password}, (204,))
    server.token = server.call("POST", "/login", {"name": invitation["name"], "password": password})["token"]

    listed, cursor = [], ""
    while cursor is not None:
        page = server.call("GET", f"/clients/{client}/reports?from={cursor}")
        listed, cursor = listed + page["items"], page["next"]
    own = [sample for sample in reversed(samples) if sample.editions[client]]
    assert ([(report["sample"], report["label"], report["results"]) for report in listed]
            == [(it.id, *it.editions[client][-1]) for it in own])
    for sample in own:
        sample.check_editions(client)

    other = next(sample for sample in samples if not sample.editions[client])
    for owner in client, other.client:
        server.call("GET", f"/clients/{owner}/reports/{other.id}", expect=(404,))
    server.token = manager_token


def main(samples_of_each_kind):
    with Server() as server:
        lab, samples = Lab(server), []
        for kind in draws.KINDS:
            for _ in range(samples_of_each_kind):
                sample = add_sample(lab, kind)
                if samples:
                    revisit(samples[-1], kind)
                samples.append(sample)
        for client in lab.clients:
            check_what_a_client_reads(server, client, samples)
    assert lab.seen.keys() == OUTCOMES, lab.seen
    assert lab.marks == MARKS, lab.marks
    assert any(all(sample.editions.values()) for sample in samples), "no sample went to both clients"
    print(dict(lab.seen))


if __name__ == "__main__":
    main(int(sys.argv[1]) if len(sys.argv) > 1 else 50)
