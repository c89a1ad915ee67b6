# Reviews

## 2027-01-07, of commit 631897b
Tried by hand: late and repeated paperwork, slips and new meters, `earlier_use`, the edges of `--by`,
odd CSV, numbers and names, links, pipes and a full disk. On 6,000 random files, nothing crashed and
the curves' `working` matched a separate calculation from `lives`. Entering one row of each twice
changed the lives only for `meter` rows, as NOTES.md says, and in bug 1. Six shapes of 200,000
records each took at most 1.1 seconds.

The inputs below have this header:

    date,event,device,slot,part,supplier,hours,reason

### Bugs, worst first
**1. A late removal that's entered twice makes a second failure, and takes a working part off the
due list.**

    2026-01-01,fit,P1,battery,A,Acme,0,
    2026-03-01,fit,P1,battery,B,Acme,600,
    2026-03-06,remove,P1,battery,A,,,failed
    2026-03-09,remove,P1,battery,A,,,failed
    2026-12-01,reading,P1,,,,3000,

- Right answer: A failed once, at 600 hours, and B is in use with 2,400, as without the second
  removal. NOTES.md says that "a second removal within 7 days" is a repeat, and these are 3 apart.
- What it did: `lives` gives A a second, repaired life that also failed, and has B as `unexplained`
  on 2026-03-09, at 69.81 hours. `check` has three notes on line 5, such as "B must have left P1
  battery". With three more Acme failures, so that there's a limit, B is on neither list, though it
  has run four times that limit. Two identical removals, both on 2026-03-09, give the same lives.

**2. Minor: suppliers with plenty of failures get "too few failures to say".** Ten Acme parts have an
`earlier_use` of 3000, and fail at about 4,000 hours. Ten new Volta parts replace them, and fail at
about 1,000.

- Right answer: that the two weren't watched at the same ages, so can't be compared. NOTES.md asks
  for just 3 failures on each side, and more failures at these ages wouldn't help.
- What it did: both rows read `10  10.0  -  too few failures to say`. A test in src/suppliers.tests
  expects that verdict in a like case.

**3. Very minor: rounding leaves out a part on the day that it reaches its limit.** Add three Acme
failures at 1,000 hours to these rows, and run `report --by 2025-10-28`:

    2025-01-01,fit,P1,battery,A,Acme,0,
    2025-09-28,reading,P1,,,,900,
    2025-09-29,repair,P1,,,,,

- Right answer: A is due, by rule 15. It ran 900 hours in 270 days, so 30 more days make 1,000. It's
  listed if the service on the last row is left out.
- What it did: A isn't listed until the next day. It has 903.33 + 96.66 hours. That is the rounding
  that the ticket asks for, so the owner may prefer to reword rule 15.

### For the owner to decide
Each of these was seen, and could hurt, but README.md and NOTES.md allow it.

1. **One dud can empty the due list.** Thirty parts with an `earlier_use` of 500 give a limit of
   1,530 hours, with 20 due. Add one new part that's dead on fitting, and the report says "no
   schedule would help, since 10% fail within an hour", and lists none. README.md warns of this, but
   the report doesn't say that it rests on one part. Should advice need a few parts at risk?
2. **A meter that goes back at all can add thousands of hours.** An idle pump reads 3000.5, and 3000
   six months later. That's taken for a new meter, so its battery has "about 3,000" hours. Readings
   six months apart of 1000, 5100 (for 1500), 2000 and 2500 give 6,600 hours for 1,500. Both get a
   note. So does the reverse: 0, 1000, then 900 and 1900 on an unrecorded new meter give 1,900 hours
   for 2,900, which are marked `read`.
3. **An estimate can be more than the meter has ever shown.** A battery is fitted with no reading.
   The pump reads 10 a year later, and 1010 when the battery fails 100 days after that. It fails at
   an estimated 4,650 hours, with no note. Should the first reading cap the estimate?
4. **A wrong past year hides a part from `--by`.** A first reading dated 2015 for 2025 slows its
   pump's pace so much that a battery due at "about 4,260" hours, with a limit of 1,000, isn't
   listed. There's no note. On a fitting with no reading, 2016 for 2026 gave a life of 37,840 hours.
5. **A service hides a pump whose meter is never read.** A pump reads 0 on two days in a row, and
   has only a service 23 months later. Its battery has "about 0" hours, and is on neither list, even
   with `--by`. Should the year count from the last reading?
6. **Paperwork that's 8 days late takes two working parts out of use.** A moves to P2, B takes its
   place in P1, and A's removal from P1 is dated 8 days later. A is taken to have gone back, so both
   pumps are left empty and neither part can come due. There are notes. A late repair that names the
   old slot also puts B out.
7. **A removal that's months late can cancel a failure.** A is repaired on the bench as `failed` in
   March, goes back unrecorded, and is removed as a `precaution` in December. It gets one life, which
   ends in March as a precaution. There are notes.
8. **A failure with unknown hours is on no curve,** not even the worst case. A supplier with one such
   failure in two parts shows 100% still working, though the first table counts the failure.
9. **Some cells are taken literally, with no note.** An `earlier_use` of `2024`, `2024.03` or
   `20240301`, copied from a label, is that many hours. A supplier typed as `unknown` is compared as
   a real one. Two ditto marks (`"`) in the `note` column make one quoted cell, which swallows the
   second one's row.

## 2027-01-07, a second review, of commit 6fa3cfd
Tried what the review above didn't: whole days and files that are entered twice, late rows that give
a reading, stuck and dead meters, the order of one day's rows, files that are cut short, and flags
in fleets of like pumps. On 3,000 random fleets, the hours by which parts fail, their ranges, the
worst case, the suppliers' figures and verdicts, and the `--by` list all matched a separate
calculation. A report on 200,000 records took 1.1 seconds with 100,000 kinds, 1.8 with 2,000
suppliers, and 9 with 20,000.

The inputs have the same header as above.

### Bugs, worst first
**1. A late removal's date is "set aside", yet still dates its reading, so the next part loses its
hours.** A's removal is written up in September, with what the meter showed when it came out:

    2026-01-01,fit,P1,battery,A,Acme,0,
    2026-03-02,fit,P1,battery,B,Acme,600,
    2026-09-01,remove,P1,battery,A,,600,failed
    2026-09-18,reading,P1,,,,2600,

- Right answer: B has run 2,000 hours, from 600 to 2600 on one meter in 200 days. That's the answer
  if the removal's `hours` is blank. NOTES.md says that such a removal "supplies the reason, and
  doesn't move the date", and `check` says of it, "this date is set aside".
- What it did: B has an estimated 41.97 hours. `check` says that the meter "ran faster than the
  clock" from line 4, whose date it has just set aside. Add three Acme failures at 1,000 hours, so
  that the limit is 600, and B is on neither list, even with `--by 2027-01-01`. Without the last
  row, B has 0 hours, marked `read`, and there's no note about the meter.
- Paperwork that's only 7 days late does it too. On a pump that runs 20 hours a day, a life of 600
  hours became 411.94.

**2. A day's rows that are entered twice invent a failure at 0 hours, with no note, and can empty
the due list.**

    2026-01-01,fit,P1,battery,A,Acme,0,
    2026-03-02,remove,P1,battery,A,,600,failed
    2026-03-02,repair,,,A,,,
    2026-03-02,fit,P1,battery,A,,600,
    2026-03-02,remove,P1,battery,A,,600,failed
    2026-03-02,repair,,,A,,,
    2026-03-02,fit,P1,battery,A,,600,
    2026-12-01,reading,P1,,,,3000,

- Right answer: A failed once. NOTES.md says that a second removal within 7 days is a repeat. It
  also counts two failures on one day as one, where the repair is in place.
- What it did: A has an extra, repaired life that failed at 0 hours, and `check` says "0 notes".
  With three such pumps, repaired parts get "no schedule would help", and there's no due list.
  Without the repeats, all three are due, at 2,400 hours against a limit of 600.
- It breaks rule 3 too. Remove A as a `precaution`, and eight days later enter its repair on the
  bench and its fitting to P2, and then both again. A, which no row calls `failed`, is "taken to
  have failed in P2". That one has notes. Appending a file's rows to itself gives the same lives.

**3. Minor: a supplier that should have had exactly 3 failures can get "too few failures to say".**
Three Volta parts and three Acme parts are in use at 5,000 hours. Seven more Acme parts, with an
`earlier_use` of 0, 100 and so on to 600, each fail 50 hours after their fitting.

- Right answer: Volta "lasts longer", at p = 0.022, and so has no limit. It has 3 of the 7 parts at
  risk at each of 7 failures, so it should have had the 3 that NOTES.md asks for.
- What it did: its row reads `0  3.0  -  too few failures to say`, and its three parts are due, at
  a limit of 50 hours. With 3 of 5 at each of 5 failures, it does get its verdict.

### For the owner to decide
Each of these was seen, and could hurt, but README.md and NOTES.md allow it.

1. **A stuck meter passes for an idle pump.** A battery is fitted at 600, and fails eight months
   later at 600, on the day that the meter is replaced. That's a failure at 0 hours, marked `read`,
   with no note. Among five parts, it turned a limit of 1,000 into "no schedule would help".
2. **A dead meter that shows 0 loses its last months.** A pump reads 0 and 300 in January, and its
   `meter` row in December has `hours` of 0. Its battery has about 300 hours, against about 3,340 if
   that cell is blank, and isn't due. There's a note. Should a 0 there count as unread?
3. **A repair in the slot that a part has left gets no note.** A is removed as `failed`, and 21
   months later has a `failed` repair in that device and slot, at 4,400 more hours. There's no second
   failure, A isn't in use, and `check` says "0 notes". README.md's table calls that a repair in
   place, and only NOTES.md says that it's on the bench.
4. **Two rows of one day in the wrong order take a working part out of use,** so it's never due.
   That happens if a repair on the bench is written below the refitting, which also adds a failure.
   It happens too if the removal of a part with no recorded fitting is written below the new part's
   fitting. There are notes. Should the report list the slots that it takes to be empty?
5. **Sound pumps get flagged.** Of 200 like pumps over two years, with lives drawn from one Weibull
   curve (shape 2, scale 5,000 hours), 4 to 22 were flagged by chance in each of 20 runs. And five
   pumps with the same records, each with three failures of which two had unknown hours, were all
   flagged, at three times the "usual". The report says that they "shorten the lives".
6. **A `meter` row that's entered again later adds more than NOTES.md's 24 hours.** One with `hours`
   of 3000 added 63.82 hours when it was repeated 5 days later. Repeated 131 days later, it added
   3,000, marked `read`, with no note.
7. **A pump whose meter was never read looks new.** A part that's fitted with no reading, on its
   pump's only row, has 0 hours, marked `read`. Without `--by`, it's on neither list for a year.
   Readings whose `PUMP 1` is pasted with a no-break space go to another pump, with no note.
