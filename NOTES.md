# Notes

## Open questions
SPEC.md is a short brief. These are the choices that its owner should confirm.
- **Which reading is the usable one?** The least diluted one inside the measuring range. If two of those tie and differ, or a "less than" or "greater than" reading contradicts it, the result covers both until an analyst withdraws one. Taking the latest would let a sample be repeated until it passed.
- **Is the verdict on the rounded value or the exact one?** The exact one, since rounding never feeds into anything. So 10.04 may be reported as "10" and be over a limit of 10.
- **Are there lower limits, as for pH?** No, since the brief has no verdict of "under".
- **What is the verdict where a client has no limit?** There is none (null).
- **When does a client see a result?** Once an analyst or a manager issues a report. Nobody has to approve it.

## Rules that must always hold
1. A result is called within my limit only if every value it could have is within it, and over only if every value is over.
2. A reading below detection is never shown as zero, nor counted as zero in a total.
3. Rounding happens once, in exact decimal arithmetic, and never feeds into a total or a verdict.
4. Another reading can't hide one that contradicts it.
5. A report that I was given never changes, and nobody can alter or erase a reading.
6. No other client sees my reports.
7. Only the quality manager changes a method, a total or a limit, and only staff enter readings.
