# Notes

## Rules that must always hold
1. A result is within its limit only if every value that it could have is within it, and over only if every value is over. That includes the whole margin of every usable number, however many repeats agree.
2. A reading below detection is never shown as zero, nor counted as zero in a total.
3. Rounding happens once, in exact decimal arithmetic. No margin, mean, total or verdict uses a rounded value.
4. A usable number never hides a reading that contradicts it. Without an uncertainty, the result covers every other usable number, every bound that contradicts it, and every standing number that's more than 20% from it.
5. A result is reported as one number exactly when every value that it could have rounds to that number, except that only an exact zero is shown as zero. If a formula, with its totals written out, uses a method more than once, and anything but adding, subtracting or scaling by an exact number joins those uses, this goes by the range that's worked out, which may be wider.
6. An issued report never changes, apart from its marks `is_superseded` and `is_in_doubt`. It's in doubt exactly when a reading that it lists has been withdrawn, or its sample is now another client's.
7. Nobody can alter or erase a reading or a correction.
8. A sample changes only in its label and its client, and only by a correction that records both as they were and as they became. That changes no reading, and no result's `reported`, `measured` or `caveats`.
9. No client sees another's reports, or any correction. Until a new edition, all that a client learns of a correction is `is_in_doubt`, which gives no reason and nothing about another client.
10. Only a quality manager changes a method, a total or a limit, and only staff enter readings or make corrections.

## Other rules
Readings
- A number under the detection limit, even zero or a negative one, is taken and shown as "<" that limit. So is a "<" that's lower than it. A number or a ">" over the range is taken as ">" its top.
- A ">" under the detection limit, or a "<" over the range, is refused, since the instrument can't know it.
- A dilution is at least 1, and multiplies the range too.
- A reading stands until it's withdrawn. It then counts for nothing, and stays on record.
- A method without readings could be anything from zero up, so a total may be over before all of its readings are in.
- With no number in the range, the bounds narrow each other: ">100" undiluted and "<0.5" at 1,000 times give 100 to 500.
- Every standing reading counts, with one exception. If the method has no uncertainty, a more diluted number is ignored if, after dilution, it differs from every usable number by at most 20% of that usable number. Each is judged by itself.
- Readings conflict if no one value fits all that count. The method could then have any value that one of them allows, so its range runs from the lowest to the highest, and `readings` lists them all. Otherwise `readings` lists just the usable numbers, if there are any.

Methods with an uncertainty
- Neither part of an uncertainty is negative, at least one is above zero, and one that's left out counts as zero.
- It's shown as it was sent. An `uncertainty` of null is none, but a part that's null is refused.
- A margin includes its ends, and may reach past the measuring range. If the readings agree, the method runs from the lowest to the highest value of any usable number.
- A result has `measured` if it uses such a method, through any total and even if it cancels out. That's the same test with each such method as the exact mean of its usable numbers, if it has one and no conflict. It's rounded and worded as `reported` is, and has no say in the verdict or the caveats.

Results
- An end that a result can't reach isn't one of its values. So to one place, 4.3 plus "<0.05" is "4.3", however ties are broken.
- If a result isn't one number, its ends are rounded outward, and it reads "<5", "<=5", ">5", ">=5" or "4 to 5". So by rule 5, 0.004 to two places is "<0.01". It's null if nothing is known.
- A total is null and undetermined if the range of one of its divisors has zero in it, as for something that wasn't detected.
- A result's `caveats` say if it rests on a `missing_reading` or `conflicting_readings`, or `may_divide_by_zero`. A report may be issued with them.
- `a + b - b` is just `a`, even through another total, though it keeps `b`'s caveats and readings.
- In a total, margins add in full, with no statistical combining.

Units
- Units are labels, which are compared exactly, as text. An empty one is a unit too. A limit is in its test's unit.
- A test in a formula has its own unit, and `+`, `-`, `max`, `min` and brackets pass a unit on. A total mixes units if two different ones meet anywhere in it, or if the whole has a unit that isn't the total's.
- A saved total that mixes units gets 400 if it's sent again unchanged. The saved one keeps working, also in new samples and inside other totals.

Verdicts
- A verdict is on the exact value, so 10.04 may be reported as "10" and be over a limit of 10.
- Limits are upper limits. A method can't measure something that's negative, though a total can be negative.
- "<1" is undetermined against a limit of 0. Give a test that counts whole things the limit "<1".
- Where a client has no limit, there's no verdict (null).

Revisions
- Changing a test adds a revision. So does writing "10.0" for "10", but writing "0" for a part of an uncertainty that was left out doesn't.
- A test's unit can't change, a method can't become a total or the reverse, and no test is ever removed. A total can't depend on itself.
- `revised_since` includes the tests that a sample uses only through totals, and names each once, in byte order. A test that was changed and changed back is still named.

Reports and corrections
- A client sees a report once staff issue it, and nobody has to approve it. It's judged by the client and the limits that the sample has at that time.
- Issuing again makes a new edition only if the results or the label differ.
- A sample may be corrected any number of times, even after a report. A correction that would change nothing is refused. Labels are compared exactly, so a change of case or spacing counts.
- A correction issues nothing, so the corrected label and client appear when staff issue again.
- Each client's editions of a sample are numbered and superseded apart from any other's. So a new client starts at edition 1, and a sample that's corrected back goes on from that client's last edition.

People
- An invitation works once, within a week, for whoever has it. Inviting that name again replaces it, and removing the manager who made it ends it.
- A manager can remove anyone but themselves. To change a role or a forgotten password, remove the person and invite them again.

Sizes
- A decimal has up to 18 digits. A code is a letter and then up to 63 letters, digits or underscores, and its case matters.
- A formula has up to 10,000 bytes and 31 levels of nesting. It has up to 500 terms, with those of the totals that it uses. A total that another's revision has taken past that can still be sent again unchanged.
- A sample's tests have up to 2,000 terms in all. It has up to 5,000 readings, and up to 20 for a method that aren't withdrawn.
