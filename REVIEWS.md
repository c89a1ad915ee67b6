# Reviews

## 2027-01-07, of commit 631897b
Tried by hand: late and repeated paperwork, slips and new meters, `earlier_use`, the edges of `--by`,
odd CSV, numbers and names, links, pipes and a full disk. On 6,000 random files, nothing crashed and
the curves' `working` matched a separate calculation from `lives`. Entering one row of each twice
changed the lives only for `meter` rows, as NOTES.md says, and in bug 1. Six shapes of 200,000
records each took at most 1.1 seconds.

The inputs below have this header:

    date,event,device,slot,part,supplier,hours,reason

### Bugs, worst first
**1. A late removal that's entered twice makes a second failure, and takes a working part off the
due list.**

    2026-01-01,fit,P1,battery,A,Acme,0,
    2026-03-01,fit,P1,battery,B,Acme,600,
    2026-03-06,remove,P1,battery,A,,,failed
    2026-03-09,remove,P1,battery,A,,,failed
    2026-12-01,reading,P1,,,,3000,

- Right answer: A failed once, at 600 hours, and B is in use with 2,400, as without the second
  removal. NOTES.md says that "a second removal within 7 days" is a repeat, and these are 3 apart.
- What it did: `lives` gives A a second, repaired life that also failed, and has B as `unexplained`
  on 2026-03-09, at 69.81 hours. `check` has three notes on line 5, such as "B must have left P1
  battery". With three more Acme failures, so that there's a limit, B is on neither list, though it
  has run four times that limit. Two identical removals, both on 2026-03-09, give the same lives.

**2. Minor: suppliers with plenty of failures get "too few failures to say".** Ten Acme parts have an
`earlier_use` of 3000, and fail at about 4,000 hours. Ten new Volta parts replace them, and fail at
about 1,000.

- Right answer: that the two weren't watched at the same ages, so can't be compared. NOTES.md asks
  for just 3 failures on each side, and more failures at these ages wouldn't help.
- What it did: both rows read `10  10.0  -  too few failures to say`. A test in src/suppliers.tests
  expects that verdict in a like case.

**3. Very minor: rounding leaves out a part on the day that it reaches its limit.** Add three Acme
failures at 1,000 hours to these rows, and run `report --by 2025-10-28`:

    2025-01-01,fit,P1,battery,A,Acme,0,
    2025-09-28,reading,P1,,,,900,
    2025-09-29,repair,P1,,,,,

- Right answer: A is due, by rule 15. It ran 900 hours in 270 days, so 30 more days make 1,000. It's
  listed if the service on the last row is left out.
- What it did: A isn't listed until the next day. It has 903.33 + 96.66 hours. That is the rounding
  that the ticket asks for, so the owner may prefer to reword rule 15.

### For the owner to decide
Each of these was seen, and could hurt, but README.md and NOTES.md allow it.

1. **One dud can empty the due list.** Thirty parts with an `earlier_use` of 500 give a limit of
   1,530 hours, with 20 due. Add one new part that's dead on fitting, and the report says "no
   schedule would help, since 10% fail within an hour", and lists none. README.md warns of this, but
   the report doesn't say that it rests on one part. Should advice need a few parts at risk?
2. **A meter that goes back at all can add thousands of hours.** An idle pump reads 3000.5, and 3000
   six months later. That's taken for a new meter, so its battery has "about 3,000" hours. Readings
   six months apart of 1000, 5100 (for 1500), 2000 and 2500 give 6,600 hours for 1,500. Both get a
   note. So does the reverse: 0, 1000, then 900 and 1900 on an unrecorded new meter give 1,900 hours
   for 2,900, which are marked `read`.
3. **An estimate can be more than the meter has ever shown.** A battery is fitted with no reading.
   The pump reads 10 a year later, and 1010 when the battery fails 100 days after that. It fails at
   an estimated 4,650 hours, with no note. Should the first reading cap the estimate?
4. **A wrong past year hides a part from `--by`.** A first reading dated 2015 for 2025 slows its
   pump's pace so much that a battery due at "about 4,260" hours, with a limit of 1,000, isn't
   listed. There's no note. On a fitting with no reading, 2016 for 2026 gave a life of 37,840 hours.
5. **A service hides a pump whose meter is never read.** A pump reads 0 on two days in a row, and
   has only a service 23 months later. Its battery has "about 0" hours, and is on neither list, even
   with `--by`. Should the year count from the last reading?
6. **Paperwork that's 8 days late takes two working parts out of use.** A moves to P2, B takes its
   place in P1, and A's removal from P1 is dated 8 days later. A is taken to have gone back, so both
   pumps are left empty and neither part can come due. There are notes. A late repair that names the
   old slot also puts B out.
7. **A removal that's months late can cancel a failure.** A is repaired on the bench as `failed` in
   March, goes back unrecorded, and is removed as a `precaution` in December. It gets one life, which
   ends in March as a precaution. There are notes.
8. **A failure with unknown hours is on no curve,** not even the worst case. A supplier with one such
   failure in two parts shows 100% still working, though the first table counts the failure.
9. **Some cells are taken literally, with no note.** An `earlier_use` of `2024`, `2024.03` or
   `20240301`, copied from a label, is that many hours. A supplier typed as `unknown` is compared as
   a real one. Two ditto marks (`"`) in the `note` column make one quoted cell, which swallows the
   second one's row.
