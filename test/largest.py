#!/usr/bin/env python3
"""Runs the largest samples that the limits allow through the built server, and then kills it.

Each case defines the tests that it needs, so it can be read or run alone. It returns its report as
Town Works should see it from then on.
"""
import sys
import time

sys.dont_write_bytecode = True
from server import Server

ROUNDING = {"to": "significant_figures", "digits": 18}
RANGE = {"low": "0.00000000000000001", "high": "999999999999999999"}
LONGEST = "9.87654321987654321"
LONGEST_MARGIN = {"percent": LONGEST}

# These are as many readings as a method may have. They differ only in their last two digits.
TWENTY_VALUES = [f"{LONGEST[:-2]}{number:02}" for number in range(20)]


class Lab:
    def __init__(self, server):
        self.server, self.call = server, server.call
        self.client = self.call("POST", "/clients", {"name": "Town Works"})["id"]

    def define_methods(self, count, uncertainty=None):
        codes = [f"m{number}" for number in range(count)]
        body = {"name": "n" * 200, "unit": "", "range": RANGE, "uncertainty": uncertainty, "rounding": ROUNDING}
        for code in codes:
            self.call("PUT", f"/methods/{code}", body)
        return codes

    def define_totals(self, prefix, formulas):
        """Pads each formula to the longest that's allowed. Returns their codes, which are numbered from 0."""
        codes = [f"{prefix}{number}" for number in range(len(formulas))]
        for code, formula in zip(codes, formulas):
            body = {"name": code, "unit": "", "formula": formula.ljust(10_000), "rounding": ROUNDING}
            self.call("PUT", f"/totals/{code}", body)
        return codes

    def register(self, tests):
        return self.call("POST", "/samples", {"client": self.client, "label": "Tap", "tests": tests})["id"]

    def enter(self, sample, methods, values, dilution=LONGEST, expect=(201,)):
        for method in methods:
            for value in values:
                body = {"method": method, "value": value, "dilution": dilution}
                self.call("POST", f"/samples/{sample}/readings", body, expect)

    def issue(self, sample, what):
        began = time.monotonic()
        report = self.call("POST", f"/samples/{sample}/reports")
        print(f"{what}: {time.monotonic() - began:.2f} s")
        now = self.call("GET", f"/samples/{sample}/results")
        assert now["results"] == report["results"] and now["is_issued"]
        return report


def product_of_differences(methods):
    return "*".join(f"({first} - {second})" for first, second in zip(methods[::2], methods[1::2]))


def wide_formulas(methods):
    """For 250 methods, these have 500 terms. They give the longest fractions, on both sides of zero."""
    half = product_of_differences(methods)
    return [f"({half}) * ({half})", f"{half} * {half}", "/".join(methods * 2), "+".join(methods * 2)]


def heavy_formulas(methods):
    """For 166 methods, these give the longest weights to the most methods that are mentioned twice."""
    plain = "+".join(methods)
    return [
        f"({plain}){f'/{LONGEST}' * 168} + {plain}",
        f"({plain}){f'*{LONGEST}' * 168} - ({plain})",
        "+".join(f"{code}/{LONGEST}-{code}" for code in methods),
        # Each level is exactly 1, and scales the next. Its fraction mustn't double in length each time.
        f"min(1, ({methods[0]} + 1) * " * 30 + f"{LONGEST}/{LONGEST}" + ")" * 30,
    ]


def longest_chain(lab):
    [method] = lab.define_methods(1)
    chain = lab.define_totals("chain", [method] + [f"chain{number}" for number in range(499)])
    return lab.issue(lab.register(chain[-4:]), "a chain of 500")


def most_readings(lab):
    methods = lab.define_methods(250)
    sample = lab.register(lab.define_totals("wide", wide_formulas(methods)))
    lab.enter(sample, methods, TWENTY_VALUES)
    lab.enter(sample, methods[:1], ["1"], expect=(409,))
    report = lab.issue(sample, "5,000 readings in four totals of 500 terms")
    assert all(result["reported"] for result in report["results"])

    # A withdrawal makes room for a method's reading, but not once the sample has 5,000.
    first = lab.call("GET", f"/samples/{sample}/readings")["items"][0]
    lab.call("POST", f"/samples/{sample}/readings/{first['id']}/withdrawal", {"reason": "Wrong vial"})
    lab.enter(sample, [first["method"]], ["1"], expect=(409,))
    return {**report, "is_in_doubt": True}


def most_diluted_repeats(lab):
    """This has the most pairs of a usable number and a more diluted one, all of which have to be compared."""
    methods = lab.define_methods(250)
    sample = lab.register(lab.define_totals("wide", wide_formulas(methods)))
    lab.enter(sample, methods, TWENTY_VALUES[:10], dilution=f"{LONGEST[:-1]}0")
    lab.enter(sample, methods, TWENTY_VALUES[10:], dilution=f"{LONGEST[:-1]}1")
    report = lab.issue(sample, "2,500 diluted repeats")
    assert len(report["results"][0]["readings"]) == 2500
    return report


def longest_weights(lab):
    methods = lab.define_methods(166)
    sample = lab.register(lab.define_totals("heavy", heavy_formulas(methods)))
    lab.enter(sample, methods, [f"<{LONGEST}"])
    report = lab.issue(sample, "166 repeated methods with long weights")
    assert all(result["reported"] for result in report["results"])
    assert report["results"][3]["reported"] == "1." + "0" * 17
    return report


def issue_with_margins(lab, name, methods, formulas, values, caveats):
    """With margins each total is worked out twice, the second time for `measured`."""
    sample = lab.register(lab.define_totals(name, formulas))
    lab.enter(sample, methods, values)
    report = lab.issue(sample, f"{name} totals with margins")
    assert all(result["measured"] and result["reported"] for result in report["results"])
    assert report["results"][0]["caveats"] == caveats
    return report


def longest_means(lab):
    methods = lab.define_methods(250, LONGEST_MARGIN)
    return issue_with_margins(lab, "wide", methods, wide_formulas(methods), TWENTY_VALUES, caveats=[])


def longest_weights_with_margins(lab):
    methods = lab.define_methods(166, LONGEST_MARGIN)
    return issue_with_margins(lab, "heavy", methods, heavy_formulas(methods), TWENTY_VALUES, caveats=[])


def most_ties(lab):
    """This is the slowest. The readings conflict, so each method keeps its range both times, and the ends
    of the products tie, since every method has the same readings."""
    methods = lab.define_methods(250, LONGEST_MARGIN)
    half = product_of_differences(methods)
    values = ["5" + TWENTY_VALUES[0][1:]] + TWENTY_VALUES[1:]
    return issue_with_margins(lab, "tied", methods, [f"{half} * {half}"] * 4, values, ["conflicting_readings"])


def most_tests_and_corrections(lab):
    """The sample with the most tests gets the longest label and reason, for more than a page of corrections."""
    sample = lab.register(lab.define_totals("total", lab.define_methods(2000)))
    report = lab.issue(sample, "2,000 totals")
    assert len(report["results"]) == 2000

    revised = lab.define_methods(250, LONGEST_MARGIN)
    path, slowest = f"/samples/{sample}", 0
    other = lab.call("POST", "/clients", {"name": "Mill House"})["id"]
    labels = [f"{number:0200}" for number in range(201)]
    for label in labels:
        began = time.monotonic()
        corrected = lab.call("POST", f"{path}/corrections", {"label": label, "client": other, "reason": "r" * 1000})
        slowest = max(slowest, time.monotonic() - began)
    print(f"the slowest correction: {slowest:.2f} s")
    assert lab.issue(sample, "2,000 totals, corrected")["results"] == report["results"]
    assert lab.call("GET", f"{path}/results")["revised_since"] == sorted(revised)

    lab.server.crash_and_restart()
    first = lab.call("GET", f"{path}/corrections?limit=200")
    second = lab.call("GET", f"{path}/corrections?from={first['next']}")
    assert [item["after"]["label"] for item in first["items"] + second["items"]] == labels
    assert lab.call("GET", path) == corrected
    return {**report, "is_in_doubt": True}


def check_after_a_kill(lab, reports):
    lab.server.crash_and_restart()
    for report in reports:
        assert lab.call("GET", f"/clients/{lab.client}/reports/{report['sample']}")["items"] == [report]

    listed, cursor, began = [], "", time.monotonic()
    while cursor is not None:
        page = lab.call("GET", f"/clients/{lab.client}/reports?limit=200&from={cursor}")
        listed, cursor = listed + page["items"], page["next"]
    print(f"listing the reports: {time.monotonic() - began:.2f} s")
    assert listed == reports[::-1]


CASES = [most_tests_and_corrections, longest_chain, most_readings, most_diluted_repeats, longest_weights,
         longest_means, longest_weights_with_margins, most_ties]


def main():
    with Server() as server:
        lab = Lab(server)
        check_after_a_kill(lab, [case(lab) for case in CASES])


if __name__ == "__main__":
    main()
