# Reviews

## 2027-01-08, after corrections were added

**No bug found.** All of this was tried on the built server.

- About 110 formulas and readings: odd text, the ends of a range and of a margin, ties, negative
  totals, zero divisors, bounds that contradict each other, and the limits on terms and nesting.
- Corrections with null, repeated, unknown, blank and oversized fields. Staff's routes and another
  client's reports, as a stranger and as a client, and with another client's cursor.
- Eight callers correcting, reading and issuing at once, through four kills. All 1,647 acknowledged
  corrections were kept in an unbroken chain. All 2,095 replies to issuing matched a saved edition,
  and had their own client's limit.
- Repeats under one idempotency key, across a restart and a correction. Reusing a removed manager's
  name. A second server on the same folder, a journal cut short, and data saved before uncertainties.
- A sample of 2,000 tests with 301 editions, which its client lists in 0.5 s. Six shapes of total
  with about 500 terms and the longest numbers, of which the slowest report took 1.3 s.

### For the owner to decide

README.md or NOTES.md names each of these, so none is counted as a bug. Each could hurt a user.

1. **A diluted repeat that's far over the limit leaves no trace.** With the range 0.5 to 50, no
   uncertainty and a limit of 10, enter "9", and then "50" at a dilution of 10, which is 500. The
   result is "9.00" and within, with no caveat. With "51" in place of "50" it's undetermined, with
   `conflicting_readings`. Should a number that's ignored at least give a caveat?
2. **The wrong client keeps a report that looks current.** Issue lead "8" to Hill Farm, and correct
   the sample to Mill House. Hill Farm still reads "8.00", within and not superseded, about water that
   isn't theirs. That stays so after a second reading of "40" is issued to Mill House. This is the open
   question in NOTES.md.
3. **A method that's both inside and outside `min` or `max` gives needless doubt.** Non-carbonate
   hardness is `hardness - min(hardness, alkalinity)`. Give both methods 10%, round to whole numbers,
   and enter "100" and "200". Every possible value is 0, but it's reported as "-20 to 20", undetermined
   against 10. `max(0, hardness - alkalinity)` gives "0", within. The exception in NOTES.md's rule 8
   and the advice in README.md's "Limits" only cover a method on both sides of one step. Should they
   cover this shape too, or should it be worked out exactly?
4. **A removed manager can keep a way in.** Max invites a second manager and accepts that invitation
   himself. Once Max is removed, the second account still works, and `GET /people` doesn't say who
   invited it.
5. **A reading just outside the range is firmer than one just inside.** With the range 0.5 to 50 and
   10%, "0.49" is within a limit of 0.5 and "50.1" is over a limit of 50, while "0.5" and "50" are
   undetermined. Only a number in the range has a margin.
6. **Staff can fill the server.** With 400 MB, the 83rd edition of a 2,000-test report got 507. A
   client's read of that report then got 503, and worked a second later. Small writes and a restart
   still worked.
7. **Revising one total can block another.** With `outer` as 200 times `inner` added up, revising
   `inner` from `lead` to `lead + lead` is accepted. A new sample that asks for `outer` then gets 400,
   which doesn't name it.
