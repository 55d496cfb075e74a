# Notes

## Open questions
1. Should a total that was saved with mixed units be refused if it's sent again unchanged? For now it is, with 400, so that the manager learns of it. The saved one keeps working.

## Rules that must always hold
1. A result is called within my limit only if every value it could have is within it, and over only if every value is over.
2. A reading below detection is never shown as zero, nor counted as zero in a total.
3. Rounding happens once, in exact decimal arithmetic, and never feeds into a total or a verdict.
4. The usable reading never hides an equally good one, or a bound, that contradicts it.
5. A report that I was given never changes, apart from its marks `is_superseded` and `is_in_doubt`, and nobody can alter or erase a reading.
6. No other client sees my reports.
7. Only the quality manager changes a method, a total or a limit, and only staff enter readings.
8. A result is reported as one number exactly when every value that it could have rounds to that number, except that only an exact zero is shown as zero. Where a method is on both sides of a ratio, a product, `max` or `min`, this goes by the wider range that's worked out.
9. A result is within, or over, only if it is so across the whole margin of every usable number, however many repeats agree.
10. No margin and no mean is rounded before it's used.
11. A correction changes no reading, and no result's `reported`, `measured` or `caveats`.
12. Only staff make or see a correction, and nobody can alter or erase one. Until a new edition, all that a client learns of one is `is_in_doubt`, which gives no reason and nothing about another client.
13. A sample changes only in its label and its client, and only by a correction that records both as they were and as they became.
14. Without an uncertainty, a result always covers a standing number that's more than 20% from a usable one.
15. A report whose listed reading was withdrawn, or whose sample is someone else's, is always marked as in doubt.

## Other rules
Readings
- A number under the detection limit, even zero or a negative one, is taken and shown as "<" that limit. So is a "<" that's lower than it. A number or a ">" over the range is taken as ">" its top.
- A ">" under the detection limit, or a "<" over the range, is refused, since the instrument can't know it.
- A dilution is at least 1, and multiplies the range too.
- The usable numbers are the least diluted ones inside the measuring range.
- If a method has no uncertainty, a usable number is exact, and a more diluted number is ignored only if, after dilution, it differs from every usable number by at most 20% of that usable number. Each is judged by itself.
- If two such usable numbers differ, or a bound or a number that isn't ignored contradicts one, the readings conflict. The result then covers and lists every reading that isn't ignored, until a withdrawal settles it.
- With no number in the range, the bounds narrow each other: ">100" undiluted and "<0.5" at 1,000 times give 100 to 500.
- A method without readings could be anything from zero up, so a total may be over before all of its readings are in.
- Any staff member may withdraw a reading, with a reason. It then counts for nothing, and stays on record.

Methods with an uncertainty
- An uncertainty has a `percent` under 100 and an `absolute` under the detection limit. Neither is negative, at least one is above zero, and one that's left out counts as zero. A total can't have one.
- It's shown as it was sent. An `uncertainty` of null is none, but a part that's null is refused.
- A number in the range has a margin: the larger of `absolute` and `percent` of what the instrument showed, times the dilution. It stands for every value within that margin, ends included, even past the measuring range. No other reading has a margin.
- Readings agree if one value fits them all, including bounds and more diluted numbers. The method then runs from the lowest to the highest value of any usable number, and `readings` lists only those.
- Otherwise they conflict. The method runs from the lowest to the highest value of any reading, and `readings` lists them all.
- A result that uses such a method, through any total and even if it cancels out, also has `measured`. That's the same test with each such method as the exact mean of its usable numbers, if it has one and no conflict. It's rounded and worded as `reported` is, and has no say in the verdict or the caveats.

Results
- An end that a result can't reach isn't one of its values. So to one place, 4.3 plus "<0.05" is "4.3", however ties are broken.
- If a result isn't one number, its ends are rounded outward, and it reads "<5", "<=5", ">5", ">=5" or "4 to 5". It's null if nothing is known.
- Only an exact zero is shown as zero, so 0.004 to two places is "<0.01".
- A total that might divide by zero, as by something that wasn't detected, is null and undetermined.
- A result's `caveats` say if it rests on a `missing_reading` or `conflicting_readings`, or `may_divide_by_zero`. A report may be issued with them.
- A method is one value wherever a formula adds it, subtracts it or scales it by an exact number, even through another total. So `a + b - b` is just `a`, though it keeps `b`'s caveats and readings. Any other step goes by the range of each side.
- In a total, margins add in full, with no statistical combining.
- Units are labels. A formula has to do its own converting, and a limit is in its test's unit.
- A test in a formula has its own unit, and `+`, `-`, `max`, `min` and brackets pass a unit on. A number, a product and a quotient have none, which fits any unit. A total is refused when it's sent if two different units meet anywhere in it, or if the whole has a unit that isn't the total's. Units are compared exactly, as text, and an empty one counts as a unit.
- A total that was saved before units were checked keeps working, also in new samples and inside other totals.

Verdicts
- A verdict is on the exact value, so 10.04 may be reported as "10" and be over a limit of 10.
- Limits are upper limits. A method can't measure something that's negative, though a total can be negative.
- "<1" is undetermined against a limit of 0. Give a test that counts whole things the limit "<1".
- Where a client has no limit, there's no verdict (null).

Changes
- Changing a test adds a revision. Its unit can't change, a method can't become a total, and no test is ever removed. A total can't depend on itself.
- Adding, changing or dropping an uncertainty adds a revision. So does writing "10.0" for "10", as in a range, but writing "0" for a part that was left out doesn't.
- A sample keeps the revisions that it was registered with. It's judged by the client and the limits that it has when a report is issued.
- A sample's `revised_since` has the codes of its tests that now have a later revision, including those that it uses only through totals, each once, in byte order. A test that was changed and changed back is still named. It's no part of a report, and doesn't stop one.
- A client sees a report once staff issue it, and nobody has to approve it. It can be superseded but not taken back, even if the sample was registered to the wrong client.
- Issuing again makes a new edition if the results or the label differ, and the earlier ones stay readable, marked as superseded. A sample's `is_issued` is true exactly when issuing now would make none.
- An edition `is_in_doubt` only for rule 15's two reasons, whether or not it's superseded. So a new reading, limit, label or revision doesn't mark it, and correcting the sample back clears the mark unless a listed reading was withdrawn.

Corrections
- Any staff member may correct a sample's label, its client or both, with a reason, any number of times and even after a report. One that would change neither is refused. Labels are compared exactly, so a change of case or spacing counts.
- A correction issues nothing. A report keeps the label and the client that it was issued with, and the corrected ones appear when staff issue again.
- Each client's editions of a sample are numbered and superseded apart from any other's. So a new client starts at edition 1 and sees none of the earlier client's, and a sample that's corrected back goes on from that client's last edition.

People
- An invitation works once, within a week, for whoever has it. Inviting that name again replaces it, and removing the manager who made it ends it.
- A manager can remove anyone but themselves. To change a role or a forgotten password, remove the person and invite them again.

Sizes
- A decimal has up to 18 digits. A code is a letter and then up to 63 letters, digits or underscores, and its case matters.
- A formula has up to 10,000 bytes, 31 levels of nesting and 500 terms, with those of the totals that it uses. If revising one total takes another past that, new samples can't ask for the other until it's shortened.
- A sample's tests have up to 2,000 terms in all. It has up to 5,000 readings, and up to 20 for a method that aren't withdrawn.
