# Reviews

The owner has since had gaps 1, 2, 8, 9 and 10 mended, and the others stay as built.

## 2027-01-08, after corrections were added

**No bug found.** All of this was tried on the built server.

- About 110 formulas and readings: odd text, the ends of a range and of a margin, ties, negative
  totals, zero divisors, bounds that contradict each other, and the limits on terms and nesting.
- Corrections with null, repeated, unknown, blank and oversized fields. Staff's routes and another
  client's reports, as a stranger and as a client, and with another client's cursor.
- Eight callers correcting, reading and issuing at once, through four kills. All 1,647 acknowledged
  corrections were kept in an unbroken chain. All 2,095 replies to issuing matched a saved edition,
  and had their own client's limit.
- Repeats under one idempotency key, across a restart and a correction. Reusing a removed manager's
  name. A second server on the same folder, a journal cut short, and data saved before uncertainties.
- A sample of 2,000 tests with 301 editions, which its client lists in 0.5 s. Six shapes of total
  with about 500 terms and the longest numbers, of which the slowest report took 1.3 s.

### For the owner to decide

README.md or NOTES.md names each of these, so none is counted as a bug. Each could hurt a user.

1. **A diluted repeat that's far over the limit leaves no trace.** With the range 0.5 to 50, no
   uncertainty and a limit of 10, enter "9", and then "50" at a dilution of 10, which is 500. The
   result is "9.00" and within, with no caveat. With "51" in place of "50" it's undetermined, with
   `conflicting_readings`. Should a number that's ignored at least give a caveat?
2. **The wrong client keeps a report that looks current.** Issue lead "8" to Hill Farm, and correct
   the sample to Mill House. Hill Farm still reads "8.00", within and not superseded, about water that
   isn't theirs. That stays so after a second reading of "40" is issued to Mill House. This is the open
   question in NOTES.md.
3. **A method that's both inside and outside `min` or `max` gives needless doubt.** Non-carbonate
   hardness is `hardness - min(hardness, alkalinity)`. Give both methods 10%, round to whole numbers,
   and enter "100" and "200". Every possible value is 0, but it's reported as "-20 to 20", undetermined
   against 10. `max(0, hardness - alkalinity)` gives "0", within. The exception in NOTES.md's rule 8
   and the advice in README.md's "Limits" only cover a method on both sides of one step. Should they
   cover this shape too, or should it be worked out exactly?
4. **A removed manager can keep a way in.** Max invites a second manager and accepts that invitation
   himself. Once Max is removed, the second account still works, and `GET /people` doesn't say who
   invited it.
5. **A reading just outside the range is firmer than one just inside.** With the range 0.5 to 50 and
   10%, "0.49" is within a limit of 0.5 and "50.1" is over a limit of 50, while "0.5" and "50" are
   undetermined. Only a number in the range has a margin.
6. **Staff can fill the server.** With 400 MB, the 83rd edition of a 2,000-test report got 507. A
   client's read of that report then got 503, and worked a second later. Small writes and a restart
   still worked.
7. **Revising one total can block another.** With `outer` as 200 times `inner` added up, revising
   `inner` from `lead` to `lead + lead` is accepted. A new sample that asks for `outer` then gets 400,
   which doesn't name it.

## 2027-01-08, a second review of the same code

**No bug found.** This looked where the review above didn't, again on the built server.

- 6,000 random totals that use each method once, with readings chosen to tie at the ends of ranges and
  margins, against a separate model that tries every combination of ends. `reported` matched word for
  word in 5,361, and `measured` in 4,063. The other 639 said `may_divide_by_zero`, which the model didn't
  check. The other caveats and the lists of readings all matched. After a kill, issuing each again
  gave the same edition.
- Misspelled, null, repeated and mistyped fields in methods, readings and limits. 2,000 requests with
  damaged or swapped cursors, and odd ids in 12 routes. README.md's commands, and its advice on shares.
- Two managers replacing each other's invitations before one is removed, an invitation used as a
  session and the reverse, a new password and a logout across a kill, and a restart whose
  `MANAGER_NAME` is a client's person or a removed manager.
- Thirty callers at once for one method's 20 readings, one withdrawal and one invitation.
- One client with 50,000 reports, which restarts in 1.3 s and lists each once. Pages that end early
  because of their size, with new editions between them. A chain of 500 totals, each nested 31 deep.
- The slowest shape in test/largest.py, issued while others work. No request failed, and reads went
  on, but every other write waited for it: up to 1.8 s for one, and 6.5 s with six at once.
- The journal and its folder replaced or deleted while in use, which gives 503, and a linked folder.
  A changed byte or a missing journal, with which it won't start. Going back to the release before
  corrections, which works until one is made and is then refused, with nothing lost.

### For the owner to decide

README.md or NOTES.md allows each of these too. The numbers go on from the list above.

8. **A report stays current after its only reading is withdrawn.** With a limit of 10, enter "4" and
   issue it. Withdraw that as a typo, and enter "40". Staff see "40.00", over, while the client still
   reads "4.00", within and not superseded. Neither the sample nor its results say that it has to be
   issued again. Should they?
9. **Mending a formula doesn't reach samples that are waiting.** Define a total as `a - b` by mistake,
   register a sample, enter "8" and "7", and mend it to `a + b`. The report that's then issued says
   "1.00", within 10, where the mended formula gives 15. Only its `revision` shows that, and the only
   remedy is to register the sample again and retype its readings. Should staff be warned?
10. **A total may add different units.** With `a` in ug/L and `cu` in mg/L, `a + cu` is accepted as a
    total in ug/L. Readings of "5" and "2" give "7.00", within 100, though the water has 2,005 ug/L.
    Should adding tests whose units differ, with no factor, be refused?
11. **A method in two separate quotients gives needless doubt,** as in 3. Take `a / r - b / r`, with
    `a` exactly "40", `b` exactly "35", and `r` "1" with 10%. It reads "-2.53 to 12.63", undetermined
    against 10, while `(a - b) / r` gives "4.54 to 5.56", within. Rule 8's exception and the advice in
    "Limits" don't cover this shape either.
