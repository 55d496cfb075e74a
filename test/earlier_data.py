#!/usr/bin/env python3
"""Opens data that was saved before far repeats counted, units were checked or reports were in doubt.

earlier_data.tar.gz is the data folder of a server built at 6ad4a1e. It has lead in ug/L, cu in mg/L,
and the total `mixed`, which is `lead + cu` in ug/L. Hill Farm's limit for lead is 10, and it was issued
a report on each of these:

    Kitchen tap   "9", and "50" at a dilution of 10
    Barn          "4"
    Well          "4", which was then withdrawn
    Yard          "4", and the sample was then corrected to Mill House
"""
import pathlib
import subprocess
import sys

sys.dont_write_bytecode = True
from server import Server


def put_total(server, code, formula, status):
    body = {"name": "Metals", "unit": "ug/L", "formula": formula, "rounding": {"to": "decimal_places", "digits": 2}}
    server.call("PUT", f"/totals/{code}", body, (status,))


subprocess.run(["tar", "-xozf", pathlib.Path(__file__).with_name("earlier_data.tar.gz")], check=True)
with Server() as server:
    farm = server.call("GET", "/clients")["items"][0]["id"]
    found = {}
    for report in server.call("GET", f"/clients/{farm}/reports")["items"]:
        now = server.call("GET", f"/samples/{report['sample']}/results")
        assert report["results"][0]["verdict"] == "within"
        found[report["label"]] = (report["results"][0]["reported"], report["is_in_doubt"],
                                  now["results"][0]["reported"], now["is_issued"])
    assert found == {
        "Kitchen tap": ("9.00", False, "9.00 to 500.00", False),
        "Barn": ("4.00", False, "4.00", True),
        "Well": ("4.00", True, None, False),
        "Yard": ("4.00", True, "4.00", False),
    }, found

    # The total that mixes units can't be sent again, but it still works, also inside another.
    put_total(server, "mixed", "lead + cu", 400)
    put_total(server, "outer", "mixed + lead", 201)
    sample = server.call("POST", "/samples", {"client": farm, "label": "Tap", "tests": ["mixed", "outer"]})["id"]
    for method, value in ("lead", "5"), ("cu", "2"):
        server.call("POST", f"/samples/{sample}/readings", {"method": method, "value": value})
    results = server.call("POST", f"/samples/{sample}/reports")["results"]
    assert [result["reported"] for result in results] == ["7.00", "12.00"]
    put_total(server, "mixed", "lead + 1000 * cu", 200)
