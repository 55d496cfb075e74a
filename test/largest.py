#!/usr/bin/env python3
"""Runs the largest samples that the limits allow through the built server, and then kills it."""
import sys
import time

sys.dont_write_bytecode = True
from server import Server

ROUNDING = {"to": "significant_figures", "digits": 18}
RANGE = {"low": "0.00000000000000001", "high": "999999999999999999"}
LONGEST = "9.87654321987654321"


def define_total(server, code, formula):
    body = {"name": code, "unit": "", "formula": formula.ljust(10_000), "rounding": ROUNDING}
    server.call("PUT", f"/totals/{code}", body)


def enter(server, sample, method, value, dilution=LONGEST, expect=(201,)):
    body = {"method": method, "value": value, "dilution": dilution}
    server.call("POST", f"/samples/{sample}/readings", body, expect)


def issue(server, sample, what):
    began = time.monotonic()
    report = server.call("POST", f"/samples/{sample}/reports")
    print(f"{what}: {time.monotonic() - began:.2f} s")
    now = server.call("GET", f"/samples/{sample}/results")
    assert now["results"] == report["results"] and now["is_issued"]
    return report


with Server() as server:
    client = server.call("POST", "/clients", {"name": "Town Works"})["id"]

    def register(tests):
        return server.call("POST", "/samples", {"client": client, "label": "Tap", "tests": tests})["id"]

    methods = [f"m{number}" for number in range(2000)]
    for code in methods:
        server.call("PUT", f"/methods/{code}", {"name": "n" * 200, "unit": "", "range": RANGE, "rounding": ROUNDING})
        define_total(server, f"t{code}", code)

    # The most tests, each with the longest formula.
    reports = [issue(server, register([f"t{code}" for code in methods]), "2,000 totals")]
    assert len(reports[0]["results"]) == 2000

    # The longest chain of totals.
    for number in range(500):
        define_total(server, f"c{number}", f"c{number - 1}" if number else "m0")
    reports.append(issue(server, register(["c499"] + [f"c{number}" for number in (498, 497, 496)]), "a chain of 500"))

    # The longest fractions, in ranges on both sides of zero, from the most readings.
    factors = [f"({methods[at]} - {methods[at + 1]})" for at in range(0, 250, 2)]
    half = "*".join(factors)
    define_total(server, "wide0", f"({half}) * ({half})")
    define_total(server, "wide1", f"{half} * {half}")
    define_total(server, "wide2", "/".join(methods[:250] * 2))
    define_total(server, "wide3", "+".join(methods[:250] * 2))
    sample = register([f"wide{number}" for number in range(4)])
    for code in methods[:250]:
        for number in range(20):
            enter(server, sample, code, f"{LONGEST[:-2]}{number:02}")
    enter(server, sample, "m0", "1", expect=(409,))
    reports.append(issue(server, sample, "5,000 readings in four totals of 500 terms"))
    assert all(result["reported"] for result in reports[-1]["results"])

    # A withdrawal makes room for a method's reading, but not once the sample has 5,000.
    first = server.call("GET", f"/samples/{sample}/readings")["items"][0]
    server.call("POST", f"/samples/{sample}/readings/{first['id']}/withdrawal", {"reason": "Wrong vial"})
    enter(server, sample, first["method"], "1", expect=(409,))
    reports[-1]["is_in_doubt"] = True

    # The most pairs of a usable number and a more diluted one, all of which have to be compared.
    sample = register([f"wide{number}" for number in range(4)])
    for code in methods[:250]:
        for number in range(20):
            enter(server, sample, code, f"{LONGEST[:-2]}{number:02}", f"{LONGEST[:-1]}{number // 10}")
    reports.append(issue(server, sample, "2,500 diluted repeats"))
    assert len(reports[-1]["results"][0]["readings"]) == 2500

    # The longest weights, for the most methods that are bounds and are mentioned twice.
    plain = "+".join(methods[:166])
    define_total(server, "heavy0", f"({plain}){f'/{LONGEST}' * 168} + {plain}")
    define_total(server, "heavy1", f"({plain}){f'*{LONGEST}' * 168} - ({plain})")
    define_total(server, "heavy2", "+".join(f"{code}/{LONGEST}-{code}" for code in methods[:166]))

    # Each level is exactly 1, and scales the next. Its fraction mustn't double in length each time.
    define_total(server, "heavy3", "min(1, (m0 + 1) * " * 30 + f"{LONGEST}/{LONGEST}" + ")" * 30)
    sample = register([f"heavy{number}" for number in range(4)])
    for code in methods[:166]:
        enter(server, sample, code, f"<{LONGEST}")
    reports.append(issue(server, sample, "166 repeated methods with long weights"))
    assert all(result["reported"] for result in reports[-1]["results"])
    assert reports[-1]["results"][3]["reported"] == "1." + "0" * 17

    # Both again with the longest margins, so that each total is worked out twice. Readings that agree
    # give the longest means, and those that conflict keep their ranges both times. The slowest are
    # products of ranges whose ends tie, as these do since the methods have the same readings.
    for code in methods[:250]:
        body = {"name": code, "unit": "", "range": RANGE, "uncertainty": {"percent": LONGEST}, "rounding": ROUNDING}
        server.call("PUT", f"/methods/{code}", body)
    for number in range(4):
        define_total(server, f"tied{number}", f"{half} * {half}")
    for kind, count, conflicts in ("wide", 250, False), ("heavy", 166, False), ("tied", 250, True):
        sample = register([f"{kind}{number}" for number in range(4)])
        for code in methods[:count]:
            for number in range(20):
                whole = 5 if conflicts and number == 0 else 9
                enter(server, sample, code, f"{whole}{LONGEST[1:-2]}{number:02}")
        reports.append(issue(server, sample, f"{kind} totals with margins"))
        assert all(result["measured"] and result["reported"] for result in reports[-1]["results"])
        assert reports[-1]["results"][0]["caveats"] == (["conflicting_readings"] if conflicts else [])

    # The longest label and reason, on the sample with the most tests, for more than a page of them.
    path, slowest = f"/samples/{reports[0]['sample']}", 0
    other = server.call("POST", "/clients", {"name": "Mill House"})["id"]
    labels = [f"{number:0200}" for number in range(201)]
    for label in labels:
        began = time.monotonic()
        corrected = server.call("POST", f"{path}/corrections", {"label": label, "client": other, "reason": "r" * 1000})
        slowest = max(slowest, time.monotonic() - began)
    print(f"the slowest correction: {slowest:.2f} s")
    assert issue(server, corrected["id"], "2,000 totals, corrected")["results"] == reports[0]["results"]
    assert server.call("GET", f"{path}/results")["revised_since"] == sorted(methods[:250])
    reports[0]["is_in_doubt"] = True

    server.crash_and_restart()
    first = server.call("GET", f"{path}/corrections?limit=200")
    second = server.call("GET", f"{path}/corrections?from={first['next']}")
    assert [item["after"]["label"] for item in first["items"] + second["items"]] == labels
    assert server.call("GET", path) == corrected
    for report in reports:
        assert server.call("GET", f"/clients/{client}/reports/{report['sample']}")["items"] == [report]

    listed, cursor, began = [], "", time.monotonic()
    while cursor is not None:
        page = server.call("GET", f"/clients/{client}/reports?limit=200&from={cursor}")
        listed, cursor = listed + page["items"], page["next"]
    print(f"listing the reports: {time.monotonic() - began:.2f} s")
    assert listed == reports[::-1]
