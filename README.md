# Water test results

This is an HTTP service for a drinking water laboratory, which often knows only that a substance is
below what its instrument can detect. It turns readings into reports without inventing certainty.

A quality manager defines the *methods* that measure substances, the *totals* that are calculated
from them, and each client's limits. Analysts register samples, enter readings and issue reports.
Each result in a report has a `reported` value, such as `80`, `<0.50` or `79.8 to 80.3`, and a
`verdict` of `within`, `over` or `undetermined` against the client's limit.

A method may be read several times, at different dilutions. Its *usable numbers* are the least
diluted of those inside its measuring range. They're exact, unless the method has an uncertainty.
The service carries what's known through each formula as a range, and rounds once at the end.
NOTES.md has the rules in detail.

## Running it

    stet build
    MANAGER_NAME=quinn MANAGER_PASSWORD='a long password' tmp/main

Those two settings add the first manager. The server listens on `HOST` and `PORT` (127.0.0.1 and
8080), and keeps its data in the folder `DATA` (data). In another shell, sign in as that manager:

    api() { curl -s -X "$1" "127.0.0.1:8080$2" -H "Authorization: Bearer $TOKEN" --json "$3"; echo; }
    field() { python3 -c "import json, sys; print(json.load(sys.stdin)['$1'])"; }
    TOKEN=$(curl -s 127.0.0.1:8080/login --json '{"name": "quinn", "password": "a long password"}' | field token)

Define two methods and their total. Add a client with a limit, and invite one of its people:

    for code in chloroform bromoform; do
      api PUT /methods/$code '{"name": "'$code'", "unit": "ug/L", "range": {"low": "0.5", "high": "50"},
        "rounding": {"to": "significant_figures", "digits": 2}}'
    done
    api PUT /totals/thm '{"name": "Trihalomethanes", "unit": "ug/L", "formula": "chloroform + bromoform",
      "rounding": {"to": "decimal_places", "digits": 1, "ties": "half_up"}}'
    CLIENT=$(api POST /clients '{"name": "Hill Farm"}' | field id)
    api PUT /clients/$CLIENT/limits/thm '{"limit": "80"}'
    INVITATION=$(api POST /people '{"name": "fay", "role": "client", "client": "'$CLIENT'"}' | field invitation)

Register a sample, enter its readings and issue the report. The chloroform is above the range at
first, so it's diluted ten times and read again:

    SAMPLE=$(api POST /samples '{"client": "'$CLIENT'", "label": "Kitchen tap",
      "tests": ["chloroform", "bromoform", "thm"]}' | field id)
    api POST /samples/$SAMPLE/readings '{"method": "chloroform", "value": ">50"}'
    api POST /samples/$SAMPLE/readings '{"method": "chloroform", "value": "7.98", "dilution": "10"}'
    api POST /samples/$SAMPLE/readings '{"method": "bromoform", "value": "<0.5"}'
    api POST /samples/$SAMPLE/reports '{}'

Fay accepts her invitation, signs in and reads Hill Farm's report:

    curl -s 127.0.0.1:8080/accept --json '{"invitation": "'$INVITATION'", "password": "her own password"}'
    TOKEN=$(curl -s 127.0.0.1:8080/login --json '{"name": "fay", "password": "her own password"}' | field token)
    curl -s 127.0.0.1:8080/clients/$CLIENT/reports -H "Authorization: Bearer $TOKEN" | python3 -m json.tool

She sees chloroform as `80` and bromoform as `<0.50`. Their total is `79.8 to 80.3`, which is
`undetermined` against her limit of 80.

## Routes

| Route | Who | Body |
|-|-|-|
| `POST /login` | anyone | `name`, `password`. Send the reply's `token` as a bearer token |
| `POST /accept` | anyone invited | `invitation`, `password` |
| `GET /me`, `POST /logout` | signed in | |
| `POST /password` | signed in | `password`, `new_password` |
| `POST /people` | manager | `name`, `role` (`manager`, `analyst` or `client`), and a client's id as `client`. Hand over the reply's `invitation` |
| `GET /people`, `DELETE /people/:id` | manager | |
| `PUT /methods/:code` | manager | `name`, `unit`, `range`, `rounding`, and optionally `uncertainty` |
| `PUT /totals/:code` | manager | `name`, `unit`, `formula`, `rounding` |
| `GET /tests`, `GET /tests/:code/revisions` | staff | |
| `POST /clients` | manager | `name` |
| `PUT`, `DELETE /clients/:client/limits/:code` | manager | `limit`: `"10"` allows 10 itself, and `"<10"` doesn't |
| `GET /clients`, `GET /clients/:client/limits` | staff | |
| `POST /samples` | staff | `client`, `label`, `tests` |
| `GET /samples`, `GET /samples/:id` | staff | |
| `POST /samples/:id/corrections` | staff | `reason`, and `label`, `client` or both. Replies with the sample |
| `GET /samples/:id/corrections` | staff | Lists each one's `before`, `after`, `reason` and `corrected`, oldest first |
| `POST /samples/:id/readings` | staff | `method`, `value` (`"2.5"`, `"<0.5"` or `">100"`), and optionally `dilution` |
| `GET /samples/:id/readings` | staff | |
| `POST /samples/:id/readings/:reading/withdrawal` | staff | `reason` |
| `GET /samples/:id/results` | staff | Shows the `results` as they stand, with `is_issued` and `revised_since` |
| `POST /samples/:id/reports` | staff | Issues them to the client |
| `GET /clients/:client/reports` | staff, or that client | Lists each sample's latest report |
| `GET /clients/:client/reports/:sample` | staff, or that client | Lists one sample's editions |
| `GET /healthz` | anyone | |

- Staff are analysts and managers. A test is a method or a total.
- Decimals go in quotes, so that nothing turns them into floats on the way.
- A range's `low` is the detection limit. A reading's `value` is what the instrument showed, before
  it's multiplied by the dilution.
- An `uncertainty` has a `percent` under 100, an `absolute` under the detection limit, or both. A
  number in the range then stands for every value within its *margin*, which is the larger of the
  two, times the dilution. With `{"percent": "10", "absolute": "0.2"}` and two places, `9.5` is
  `reported` as `8.55 to 10.45`, and the result also has the plain figure `9.50` as `measured`.
- A formula has numbers, the codes of other tests, `+ - * /`, brackets, `max(…)` and `min(…)`.
  One that mixes units gets 400 `mixed_units`, so convert with a factor, as in `lead + 1000 * cu`.
- A rounding's `ties` is `half_even`, unless you choose `half_up`.
- `is_issued` is true if issuing now would make no new edition. `revised_since` lists the tests that
  the sample uses and that now have a later revision.
- A report `is_superseded` once its client has a later edition. It `is_in_doubt` once a reading that
  it lists is withdrawn, and while its sample is another client's.
- A list is `{"items", "next"}`, and takes `?limit=` and `?from=NEXT`.
- A request's body has up to 64 KiB.
- A write with an `Idempotency-Key` header can safely be sent again within a day. The repeat gets the
  first reply, with a report's marks as they were then, or 409 `already_done` if that was too large to keep.

## Limits

- A result may be wider than it has to be if its formula, with its totals written out, uses a method
  more than once, and anything but adding, subtracting or scaling by an exact number joins those
  uses. It's still true, but may be undetermined or null for no need. **Write each method once:**

  | In place of | Write |
  |-|-|
  | `a / r - b / r` | `(a - b) / r` |
  | `r - min(r, a)` | `max(0, r - a)` |
  | `100 * a / (a + b)` | `100 / (1 + b / a)`, which needs `a` to be detected, or `100 - 100 / (1 + a / b)`, which needs `b` to be |

- Without an uncertainty, a more diluted repeat within 20% of every usable number is ignored. So "9",
  and then "1.08" at a dilution of 10, is `9.00` and within a limit of 10, though the repeat says 10.8.
- Only a number in the range has a margin, so a reading just outside it is firmer than one just
  inside. With the range 0.5 to 50 and 10%, "0.49" is within a limit of 0.5 and "50.1" is over a limit
  of 50, while "0.5" and "50" are undetermined.
- The factors in a formula aren't checked, since a number, a product or a quotient fits any unit. With
  `cu` in mg/L, `lead + 1 * cu` is accepted in ug/L just as `lead + 1000 * cu` is. Nothing lists the
  totals that mix units and were saved before units were checked.
- A mended test takes a new sample. One that's already registered keeps its revisions, and can still
  be issued. Staff see the test in `revised_since`, and the client isn't told.
- Revising a total may take another past 500 terms, with no warning. A new sample that asks for the
  other is then refused, without saying which total is too long.
- Correcting a sample's client doesn't take back a report. The earlier client can still read what was
  issued to them. It's marked `is_in_doubt`, with no reason.
- Removing a manager leaves the people who accepted their invitations, even an account that the
  manager accepted themselves. `GET /people` doesn't say who invited whom.
- Staff have no storage quota. Every edition of a report stays in memory, and the largest takes about
  3 MB. A server that's full refuses such reports with 507, and may briefly answer a read with 503.
- Other writes wait while a report is issued, which takes up to about 2 s for the slowest sample.
- The server won't start if the journal in its data folder is missing or has been altered, and answers
  503 if the journal is replaced or deleted while it runs.
- Data that an earlier release saved still opens. Going back takes a backup if that release is from
  before uncertainties, or if it's from before corrections and one has been made.

## What's proved

`stet prove` proves these rules for every input. It trusts the formula parser, and the library's store
and sign-in. It doesn't rule out a request that fails with an error instead of answering.

These hold all the way from a sample's saved readings to the words of its results, through any formula:

- A result is within its limit only if every value that it could have is within it, and over only if
  every one is over.
- A single number is what every possible value rounds to, and a bound or a range has every possible
  value. A result that could be above zero never reads as zero.
- If each of a sample's methods has an exact usable number that nothing contradicts, no result is null
  or undetermined unless it divides by zero.

These hold of single steps on the way:

- A reading or a limit that's accepted means what its text says. A method's range, conflict and mean
  follow NOTES.md's rules, so a number more than 20% from an exact usable one is never hidden.
- Given the range that was worked out, the verdict is undetermined only if it has values on both sides
  of the limit. One number is reported if they all round to it, unless that would wrongly be zero. The
  limit has no say in the reported value.

These hold of the server:

- No route changes or removes a test's revision, a reading, a withdrawal, a correction or a report.
  A sample changes only in its label and client, with a correction that records the change.
- Only a manager changes clients, tests or limits, and only staff add samples, readings, withdrawals,
  corrections or reports.
- Only staff and a client's own people can read that client's reports. Both lists show each edition as
  it was saved, in doubt exactly when a reading that it lists is withdrawn or its sample is another's.

## What's only tested

Everything else is only tested, by `stet test --thorough --scripts`. These matter most:

- Valid requests are accepted and saved as they were sent, formulas are read correctly, and a total
  that mixes units is refused. A new sample gets the latest revisions.
- A result is no vaguer than it has to be, apart from the first limit above. It has the right
  `caveats`, `readings` and `measured`.
- A report is saved and sent with the results that were worked out, and with the right edition number
  and `is_superseded`. Staff see the right `is_issued` and `revised_since`.
- Only a manager invites or removes people, and each gets the role and the client that was chosen.
  Clients can't use staff's routes, and no reply tells them of another client's reports.
- Nothing that was acknowledged is lost or saved twice when the server crashes, the disk fails or
  callers act at once. No list repeats or loses an item between its pages.

test/compare_with_model.py checks about 10,000 random results from the built server against the plain
model in test/model.py, and slow/model.sh checks four times as many. test/largest.py runs the largest
samples that are allowed, and test/earlier_data.py opens data that an earlier build saved.
