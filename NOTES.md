# Notes

## Open questions
- **Does rule 8 have to hold when a method is on both sides of a ratio, a product, `max` or `min`?** Today it may not, if that method isn't an exact number. With `a` ">100" and `b` "1", `100 * a / (a + b)` is ">0.0", though it's between 99 and 100. `max(a - b, 0) + b` can be too wide as well. Such a result is true, but may be a range or undetermined for no need. No quick method is exact for every formula, so the alternatives are to refuse these formulas, or to name the shapes that matter and handle each.
- **Should there be a limit on what staff store?** There's none. Every edition of a report stays in memory for good, and the largest takes about 3 MB. One analyst who reissued it 84 times filled a server with 400 MB, which then refused such reports with 507. The alternatives are a cap on a sample's editions, or keeping reports on disk.
- **Should a revision be refused if it takes another total past 500 terms?** Today it's saved without a warning. An analyst finds out when a new sample is refused, and isn't told which total is at fault.
- **Should removing a manager also remove the people whom they invited and who have accepted?** Today those stay. So a manager who accepted one of their own invitations keeps that account, and the list of people doesn't say who invited whom.

## Rules that must always hold
1. A result is called within my limit only if every value it could have is within it, and over only if every value is over.
2. A reading below detection is never shown as zero, nor counted as zero in a total.
3. Rounding happens once, in exact decimal arithmetic, and never feeds into a total or a verdict.
4. The usable reading never hides an equally good one, or a bound, that contradicts it.
5. A report that I was given never changes, and nobody can alter or erase a reading.
6. No other client sees my reports.
7. Only the quality manager changes a method, a total or a limit, and only staff enter readings.
8. A result is one number exactly when every value that it could have rounds to that number, except that only an exact zero is shown as zero.

## Other rules
Readings
- A number under the detection limit, even zero or a negative one, is taken and shown as "<" that limit. So is a "<" that's lower than it. A number or a ">" over the range is taken as ">" its top.
- A ">" under the detection limit, or a "<" over the range, is refused, since the instrument can't know it.
- A dilution is at least 1, and multiplies the range too.
- The usable reading is the least diluted one inside the measuring range. If two of those tie and differ, or a "less than" or "greater than" reading contradicts it, the result covers both until one is withdrawn.
- A more diluted number is ignored, however far it is from the usable one. A number in the range is taken as exact, with no measurement uncertainty.
- With no number in the range, the bounds narrow each other: ">100" undiluted and "<0.5" at 1,000 times give 100 to 500.
- A method without readings could be anything from zero up, so a total may be over before all of its readings are in.
- Any staff member may withdraw a reading, with a reason. It then counts for nothing, and stays on record.

Results
- An end that a result can't reach isn't one of its values. So to one place, 4.3 plus "<0.05" is "4.3", however ties are broken.
- If a result isn't one number, its ends are rounded outward, and it reads "<5", "<=5", ">5", ">=5" or "4 to 5". It's null if nothing is known.
- Only an exact zero is shown as zero, so 0.004 to two places is "<0.01".
- A total that might divide by zero, as by something that wasn't detected, is null and undetermined.
- A result's `caveats` say if it rests on a `missing_reading` or `conflicting_readings`, or `may_divide_by_zero`. A report may be issued with them.
- A method is one value wherever a formula adds it, subtracts it or scales it by an exact number, even through another total. So `a + b - b` is just `a`, though it keeps `b`'s caveats and readings. Any other step goes by the range of each side.
- Units are labels. A formula has to do its own converting, and a limit is in its test's unit.

Verdicts
- A verdict is on the exact value, so 10.04 may be reported as "10" and be over a limit of 10.
- Limits are upper limits. A method can't measure something that's negative, though a total can be negative.
- "<1" is undetermined against a limit of 0. Give a test that counts whole things the limit "<1".
- Where a client has no limit, there's no verdict (null).

Changes
- Changing a test adds a revision. Its unit can't change, a method can't become a total, and no test is ever removed. A total can't depend on itself.
- A sample keeps the revisions that it was registered with. It's judged by its client's limits as they are when a report is issued.
- A client sees a report once staff issue it, and nobody has to approve it. It can be superseded but not taken back, even if the sample was registered to the wrong client.
- Issuing again makes a new edition if the results differ, and the earlier ones stay readable, marked as superseded.

People
- An invitation works once, within a week, for whoever has it. Inviting that name again replaces it, and removing the manager who made it ends it.
- A manager can remove anyone but themselves. To change a role or a forgotten password, remove the person and invite them again.

Sizes
- A decimal has up to 18 digits. A code is a letter and then up to 63 letters, digits or underscores, and its case matters.
- A formula has up to 10,000 bytes, 31 levels of nesting and 500 terms, with those of the totals that it uses. If revising one total takes another past that, new samples can't ask for the other until it's shortened.
- A sample's tests have up to 2,000 terms in all. It has up to 5,000 readings, and up to 20 for a method that aren't withdrawn.
