# Water test results

An HTTP service for a drinking water laboratory. A quality manager defines methods, totals and each
client's limits, and analysts enter readings. The service picks the usable reading, carries what's
known through each formula as a range of exact numbers, and rounds once at the end. Clients get a
reported value and a verdict of `within`, `over` or `undetermined`.

NOTES.md has the open questions, and the rules in detail.

## Running it

    stet build
    MANAGER_NAME=quinn MANAGER_PASSWORD='a long password' tmp/main

Those two settings add the first manager. It listens on `HOST` and `PORT` (127.0.0.1 and 8080), and
keeps its data in the folder `DATA` (data). In another shell:

    api() { curl -s -X "$1" "127.0.0.1:8080$2" -H "Authorization: Bearer $TOKEN" --json "$3"; echo; }
    field() { python3 -c "import json, sys; print(json.load(sys.stdin)['$1'])"; }
    TOKEN=$(curl -s 127.0.0.1:8080/login --json '{"name": "quinn", "password": "a long password"}' | field token)

    for code in chloroform bromoform; do
      api PUT /methods/$code '{"name": "'$code'", "unit": "ug/L", "range": {"low": "0.5", "high": "50"},
        "rounding": {"to": "significant_figures", "digits": 2}}'
    done
    api PUT /totals/thm '{"name": "Trihalomethanes", "unit": "ug/L", "formula": "chloroform + bromoform",
      "rounding": {"to": "decimal_places", "digits": 1, "ties": "half_up"}}'
    CLIENT=$(api POST /clients '{"name": "Hill Farm"}' | field id)
    api PUT /clients/$CLIENT/limits/thm '{"limit": "80"}'

    SAMPLE=$(api POST /samples '{"client": "'$CLIENT'", "label": "Kitchen tap",
      "tests": ["chloroform", "bromoform", "thm"]}' | field id)
    api POST /samples/$SAMPLE/readings '{"method": "chloroform", "value": ">50"}'
    api POST /samples/$SAMPLE/readings '{"method": "chloroform", "value": "7.98", "dilution": "10"}'
    api POST /samples/$SAMPLE/readings '{"method": "bromoform", "value": "<0.5"}'
    api POST /samples/$SAMPLE/reports '{}'

The report has chloroform as `80` and bromoform as `<0.50`. Their total is `79.8 to 80.3`, which is
`undetermined` against the limit of 80.

## Routes

| Route | Who | Body |
|-|-|-|
| `POST /login` | anyone | `name`, `password`. Send the reply's `token` as a bearer token |
| `POST /accept` | anyone invited | `invitation`, `password` |
| `GET /me`, `POST /logout` | signed in | |
| `POST /password` | signed in | `password`, `new_password` |
| `POST /people` | manager | `name`, `role` (`manager`, `analyst` or `client`), and a client's id as `client`. Hand over the reply's `invitation` |
| `GET /people`, `DELETE /people/:id` | manager | |
| `PUT /methods/:code` | manager | `name`, `unit`, `range`, `rounding` |
| `PUT /totals/:code` | manager | `name`, `unit`, `formula`, `rounding` |
| `GET /tests`, `GET /tests/:code/revisions` | staff | |
| `POST /clients` | manager | `name` |
| `PUT`, `DELETE /clients/:client/limits/:code` | manager | `limit`: `"10"` allows 10 itself, and `"<10"` doesn't |
| `GET /clients`, `GET /clients/:client/limits` | staff | |
| `POST /samples` | staff | `client`, `label`, `tests` |
| `GET /samples`, `GET /samples/:id` | staff | |
| `POST /samples/:id/readings` | staff | `method`, `value` (`"2.5"`, `"<0.5"` or `">100"`), and optionally `dilution` |
| `GET /samples/:id/readings` | staff | |
| `POST /samples/:id/readings/:reading/withdrawal` | staff | `reason` |
| `GET /samples/:id/results` | staff | Shows the results as they stand |
| `POST /samples/:id/reports` | staff | Issues them to the client |
| `GET /clients/:client/reports` | staff, or that client | Lists each sample's latest report |
| `GET /clients/:client/reports/:sample` | staff, or that client | Lists one sample's editions |
| `GET /healthz` | anyone | |

- Staff are analysts and managers. A test is a method or a total.
- Decimals go in quotes, so that nothing turns them into floats on the way.
- A range's `low` is the detection limit. A reading's `value` is what the instrument showed, before
  it's multiplied by the dilution.
- A formula has numbers, the codes of other tests, `+ - * /`, brackets, `max(…)` and `min(…)`.
- `ties` is `half_even`, unless you choose `half_up`.
- A list is `{"items", "next"}`, and takes `?limit=` and `?from=NEXT`.
- A write with an `Idempotency-Key` header can safely be sent again.

## What's proved

- **Verdicts.** A result is called within its limit only if every value that it could have is within
  it, and over only if every one is over. That holds through any formula, for the exact values, so
  rounding plays no part in it.
- **Readings.** One below detection stands for everything from zero up to its diluted detection
  limit, and one above the range for everything over the top of it. A method's result is what the
  readings that count all allow, or else it's marked as a conflict and has all that any of them allows.
- **Reported values.** A single number is the exact value, correctly rounded to the places shown. A
  bound or a range has every value that the result could have. A result that could be above zero is
  never reported as zero. With decimal places, if every value in the range that was worked out rounds
  to one number other than zero, that number is reported.
- **Records.** No route changes or removes a test's revision, a sample, a reading, a withdrawal or a
  report. A report belongs to its sample's client, and a saved one can only be read for staff or that
  client's people. These trust the library's store and sign-in.

## What's only tested, or checked as it runs

- The proofs are about the calculations in src/core. Finding a sample's readings, definitions and
  limits for them is only tested. So are reading numbers and formulas from text, writing one total
  out inside another, counting significant figures, and writing a reported value as text.
- With significant figures, it's only tested that a result is one number whenever all of its values
  round to it. So is showing an exact zero as zero.
- That a range is no wider than it has to be is only tested, and may not hold if a formula mentions
  a method twice. test/model.py compares 4,400 random results from the built server with a plain
  model.
- That only a manager changes definitions, limits and people, and only staff work on samples, is
  checked on every change, and tested for each route.
- Crashes, a failing disk and callers who act at once are tested by simulation. test/largest.py runs
  the largest samples that are allowed.
