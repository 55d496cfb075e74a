# Water test results

An HTTP service for a drinking water laboratory. A quality manager defines methods, totals and each
client's limits, and analysts enter readings. The service picks the usable reading, carries what's
known through each formula as a range of exact numbers, and rounds once at the end. Clients get a
reported value and a verdict of `within`, `over` or `undetermined`.

NOTES.md has the open questions, and the rules in detail.

## Running it

    stet build
    MANAGER_NAME=quinn MANAGER_PASSWORD='a long password' tmp/main

Those two settings add the first manager. It listens on `HOST` and `PORT` (127.0.0.1 and 8080), and
keeps its data in the folder `DATA` (data). In another shell:

    api() { curl -s -X "$1" "127.0.0.1:8080$2" -H "Authorization: Bearer $TOKEN" --json "$3"; echo; }
    field() { python3 -c "import json, sys; print(json.load(sys.stdin)['$1'])"; }
    TOKEN=$(curl -s 127.0.0.1:8080/login --json '{"name": "quinn", "password": "a long password"}' | field token)

    for code in chloroform bromoform; do
      api PUT /methods/$code '{"name": "'$code'", "unit": "ug/L", "range": {"low": "0.5", "high": "50"},
        "rounding": {"to": "significant_figures", "digits": 2}}'
    done
    api PUT /totals/thm '{"name": "Trihalomethanes", "unit": "ug/L", "formula": "chloroform + bromoform",
      "rounding": {"to": "decimal_places", "digits": 1, "ties": "half_up"}}'
    CLIENT=$(api POST /clients '{"name": "Hill Farm"}' | field id)
    api PUT /clients/$CLIENT/limits/thm '{"limit": "80"}'

    SAMPLE=$(api POST /samples '{"client": "'$CLIENT'", "label": "Kitchen tap",
      "tests": ["chloroform", "bromoform", "thm"]}' | field id)
    api POST /samples/$SAMPLE/readings '{"method": "chloroform", "value": ">50"}'
    api POST /samples/$SAMPLE/readings '{"method": "chloroform", "value": "7.98", "dilution": "10"}'
    api POST /samples/$SAMPLE/readings '{"method": "bromoform", "value": "<0.5"}'
    api POST /samples/$SAMPLE/reports '{}'

The report has chloroform as `80` and bromoform as `<0.50`. Their total is `79.8 to 80.3`, which is
`undetermined` against the limit of 80.

If a method has an `uncertainty`, each number in its range stands for every value within a margin:

    api PUT /methods/lead '{"name": "Lead", "unit": "ug/L", "range": {"low": "0.5", "high": "50"},
      "uncertainty": {"percent": "10", "absolute": "0.2"},
      "rounding": {"to": "decimal_places", "digits": 2}}'

A reading of `9.5` is then `reported` as `8.55 to 10.45`, which is `undetermined` against a limit
of 10. A result that uses such a method also has the plain figure as `measured`, here `9.50`.

Staff can correct a sample's label, its client or both, and each correction stays on record:

    api POST /samples/$SAMPLE/corrections '{"label": "Bathroom tap", "reason": "Wrong room"}'
    api POST /samples/$SAMPLE/reports '{}'

That report is edition 2, with the new label. Edition 1 keeps the old one.

A report never changes, apart from two marks. It `is_superseded` once its client has a later edition.
It `is_in_doubt` once a reading that it lists is withdrawn, and while its sample is another client's.

Data that an earlier release saved still opens. Going back takes a backup if that release is from
before uncertainties, or if it's from before corrections and one has been made.

## Routes

| Route | Who | Body |
|-|-|-|
| `POST /login` | anyone | `name`, `password`. Send the reply's `token` as a bearer token |
| `POST /accept` | anyone invited | `invitation`, `password` |
| `GET /me`, `POST /logout` | signed in | |
| `POST /password` | signed in | `password`, `new_password` |
| `POST /people` | manager | `name`, `role` (`manager`, `analyst` or `client`), and a client's id as `client`. Hand over the reply's `invitation` |
| `GET /people`, `DELETE /people/:id` | manager | |
| `PUT /methods/:code` | manager | `name`, `unit`, `range`, `rounding`, and optionally `uncertainty` |
| `PUT /totals/:code` | manager | `name`, `unit`, `formula`, `rounding` |
| `GET /tests`, `GET /tests/:code/revisions` | staff | |
| `POST /clients` | manager | `name` |
| `PUT`, `DELETE /clients/:client/limits/:code` | manager | `limit`: `"10"` allows 10 itself, and `"<10"` doesn't |
| `GET /clients`, `GET /clients/:client/limits` | staff | |
| `POST /samples` | staff | `client`, `label`, `tests` |
| `GET /samples`, `GET /samples/:id` | staff | |
| `POST /samples/:id/corrections` | staff | `reason`, and `label`, `client` or both. Replies with the sample |
| `GET /samples/:id/corrections` | staff | Lists each one's `before`, `after`, `reason` and `corrected`, oldest first |
| `POST /samples/:id/readings` | staff | `method`, `value` (`"2.5"`, `"<0.5"` or `">100"`), and optionally `dilution` |
| `GET /samples/:id/readings` | staff | |
| `POST /samples/:id/readings/:reading/withdrawal` | staff | `reason` |
| `GET /samples/:id/results` | staff | Shows the `results` as they stand, with `is_issued` and `revised_since` |
| `POST /samples/:id/reports` | staff | Issues them to the client |
| `GET /clients/:client/reports` | staff, or that client | Lists each sample's latest report |
| `GET /clients/:client/reports/:sample` | staff, or that client | Lists one sample's editions |
| `GET /healthz` | anyone | |

- Staff are analysts and managers. A test is a method or a total.
- Decimals go in quotes, so that nothing turns them into floats on the way.
- A range's `low` is the detection limit. A reading's `value` is what the instrument showed, before
  it's multiplied by the dilution.
- An `uncertainty` has a `percent` under 100, an `absolute` under the detection limit, or both. A
  number's margin is the larger of the two, times the dilution.
- A formula has numbers, the codes of other tests, `+ - * /`, brackets, `max(…)` and `min(…)`.
  One that mixes units gets 400 `mixed_units`, so convert with a factor, as in `lead + 1000 * cu`.
- `is_issued` is true if issuing now would make no new edition. `revised_since` lists the tests that
  the sample uses and that now have a later revision.
- `ties` is `half_even`, unless you choose `half_up`.
- A list is `{"items", "next"}`, and takes `?limit=` and `?from=NEXT`.
- A request's body has up to 64 KiB.
- A write with an `Idempotency-Key` header can safely be sent again within a day. The repeat gets the
  first reply, with a report's marks as they were then, or 409 `already_done` if that was too large to keep.

## Limits

- A formula may have a method on both sides of a ratio, a product, `max` or `min`. Its result is
  true, but may be wider than it has to be, and so undetermined for no need. With `a` ">100" and `b`
  "1", the share `100 * a / (a + b)` is just `>0`. **Write it with each method once,** as
  `100 / (1 + b / a)`, which gives `99.0 to 100`. That has no value if `a` wasn't detected, so where
  that's likely, write `100 - 100 / (1 + a / b)`, which needs `b` to be detected instead.
- Correcting a sample's client doesn't take back a report. The earlier client can still read what was
  issued to them. It's marked `is_in_doubt`, with no reason.
- Without an uncertainty, a more diluted repeat within 20% of every usable number is still ignored. So
  "9", and then "1.08" at a dilution of 10, is `9.00` and within a limit of 10, though the repeat says 10.8.
- The factors in a formula aren't checked, since a product or a quotient fits any unit. With `cu` in
  mg/L, `lead + 1 * cu` is accepted in ug/L just as `lead + 1000 * cu` is. A total that was saved before
  units were checked keeps working, with no warning if it mixes them.
- A mended test takes a new sample. One that's already registered keeps its revisions, and can still
  be issued. Staff see the test in `revised_since`, and the client isn't told.
- Staff have no storage quota. Every edition of a report stays in memory, and the largest takes about
  3 MB. A server that's full refuses such reports with 507.
- Revising a total may take another past 500 terms, with no warning. A new sample that asks for the
  other is then refused, without saying which total is too long.
- Removing a manager leaves the people who accepted their invitations, even an account that the
  manager accepted themselves.

## What's proved

The proofs don't rule out a request that fails with an error instead of answering. Reading a
formula's text, saving results in a report and sending them are only tested.

The rules below use these terms:

- Of a method's numbers inside its measuring range, the least diluted are its *usable numbers*.
- Every reading *counts* unless it was withdrawn, with one exception. If a method has no uncertainty,
  a number in the range that's more diluted than a usable one is ignored if, after dilution, it
  differs from every usable number by at most 20% of that usable number.
- A method *could have* any value within the margin of any usable number, however many repeats agree.
  With no usable number, it could have any value from zero up that all of its readings allow. If the
  readings that count conflict, it could have any value that one of them allows.

The first three rules run from a sample's saved readings to the words in each of its results. They go
by the revisions that it was registered with, and its own client's limits. src/accuracy.stet states
them.

- **Verdicts.** A result is called within its limit only if every value that it could have is within
  it, and over only if every one is over. That holds through any formula, and through totals inside
  totals, for the exact values, so rounding plays no part in it.
- **Reported values.** A single number is what every possible value rounds to, with just the places
  or significant figures that its test asks for. A bound or a range has every possible value. A
  result that could be above zero never reads as zero.
- **Firm answers.** If none of a sample's methods has an uncertainty, and each has a usable number
  that nothing contradicts, no result is null or undetermined, unless it divides by zero.

The next five are each about one step on the way. Apart from the three rules above, how the steps are
joined is only tested.

- **Readings.** A reading or a limit that's accepted means what its text says. One below detection
  stands for everything from zero up to its diluted detection limit, and one above the range for
  everything over the top of it. Readings conflict exactly when no value fits all that count. The
  range that's worked out for a method runs from the lowest value that it could have to the highest.
  Without an uncertainty, a number in the range that's more than 20% from a usable one is always a
  conflict, and is one of the values that the method could have.
- **Margins.** A number in the range stands for just the values within its unrounded margin, and all
  of those are above zero. No other reading has a margin.
- **Measured values.** A method has a mean exactly when it has an uncertainty, a usable number and no
  conflict. It's the exact mean of the usable numbers. `measured` is true if each such method is
  exactly its mean. So unlike `reported`, it may leave out the value that's really in the water.
- **Clients' limits.** Given the same ranges for its methods, a test has the same reported value
  whatever the client's limit is.
- **No needless doubt.** Given the range that was worked out for a result, the verdict is
  undetermined only if that range has values on both sides of the limit. One number is reported
  exactly when all of its values round to that number, except that only an exact zero is shown as
  zero. Otherwise each end is rounded outward by no more than the rule needs, and only a low end that
  rounds down to zero is left out. The result is null only if the range has everything from zero up.
  A total that might divide by zero has no range, and is null too.

The last five are about the server. They trust the library's store and sign-in, and go by the role
and the client that are saved for each person.

- **Records.** No route changes or removes a test's revision, a reading, a withdrawal, a correction
  or a report, and none removes a sample.
- **Corrections.** Whatever the route, only a sample's label and client can change. Each such change
  is saved with a correction that has both as they were and as they became, and no correction is saved
  without one. Making one saves the label, client and reason that it's given, keeps what's left out,
  and touches no reading, withdrawal, report or other sample.
- **Who changes what.** Whatever the route, only a manager changes clients, tests, limits or whom a
  person works for, and only staff add samples, corrections, readings, withdrawals or reports.
- **Private reports.** A report belongs to the client that its sample had when it was issued, and only
  staff and that client's people can read it. Anyone else who is signed in and asks for that client's
  reports gets the same refusal, whatever is saved. This covers only issued reports. That clients
  can't read samples, readings, corrections or the results as they stand is only tested.
- **Reports in doubt.** In both of a client's lists, each edition has just the label, results and
  signature that were saved. It's in doubt exactly when a reading that it lists has been withdrawn, or
  its sample is another client's. That it lists the right readings is only tested.

## What's only tested

- Reading a formula from its text. The proofs take the parser's word for what a formula says.
- That every valid decimal is accepted, and every valid request.
- That a test, a limit or a reading is saved as it was sent, and that a test keeps its unit. That
  staff are shown a reading below detection as "<", and not as the zero that they entered.
- That a sample is registered with the latest revisions. A result's `caveats`, and its list of
  `readings`. Saving the results in a report, numbering its editions, and sending them as JSON.
- Refusing a total that mixes units, and keeping one that's already saved. `is_superseded`, `is_issued`
  and `revised_since`.
- Which results have a `measured`, that it's worked out from that result's own formula, readings and
  rounding, and that it's no vaguer than it has to be. When a change makes a revision.
- That a result has a value at all, once any of the sample's methods has an uncertainty, a bound, a
  conflict or no reading.
- That a result is no vaguer than it has to be. That may not hold if a method is on both sides of a
  product, a quotient, `max` or `min`, or both inside and outside one, as in `a - min(a, b)`.
- That a result's `reported`, `measured` and `caveats` are the same after a correction as before. That
  a correction names the right person and time, and is listed as it was saved.
- That a list has each item once, whatever is saved between its pages.
- That only a manager invites or removes people, that a person gets the role and the client that they
  were invited with, and that staff's routes refuse clients. Each route is called as each kind of
  person.
- That nothing else a client is sent, even a page of its own reports, shows whether another client
  has a report. That `is_in_doubt` is all that shows of a correction since the last edition, and looks
  the same as it does for a withdrawal. Timing isn't compared.
- Crashes, a failing disk and callers who act at once, by simulation.

test/compare_with_model.py compares about 10,000 random results from the built server with a plain model. It has
two clients, uncertainties, totals inside totals, sums that repeat a method, withdrawals, corrections,
later revisions, diluted repeats, mixed units and formulas with and without brackets. slow/model.sh,
which the gate doesn't run, does four times as many. test/largest.py runs the largest samples that are
allowed, and test/earlier_data.py opens data that an earlier build saved.
