# partlife

partlife tells an equipment workshop when to replace its pump batteries and other parts. It reads
the workshop's records of fittings, removals, repairs and hour meters, follows each part from device
to device, and infers the removals that nobody wrote down. From that it works out how many hours of
use the parts last, counting those that haven't failed yet.

## A first report
From this folder, build the program and run it on the sample records:

    stet release -o out/partlife
    out/partlife report examples/pumps.csv

The whole report is in examples/pumps-report.txt. It ends like this:

    When to replace, so that about 10% fail in use
      Acme   at 1,275 hours
      Volta  at 923 hours

    Due for replacement
      part  slot             hours  limit
      A106  PUMP-02 battery  6,607  1,275
      V134  PUMP-08 battery  3,039    923
      A116  PUMP-05 battery  3,087  1,275
      V104  PUMP-01 battery  2,623    923
      V141  PUMP-10 battery  2,024    923
      A144  PUMP-11 battery  2,306  1,275
      V108  PUMP-03 battery  1,152    923
      V154  PUMP-14 battery  1,112    923
      V120  PUMP-06 battery  1,104    923

    Devices that keep wearing them out, and so shorten the lives above
      device   failures  in hours  usual in those hours
      PUMP-07        11    12,754                   2.4

About 10% of Acme's batteries fail by 1,275 hours, so that's their *limit*. Battery A106 has run
6,607 hours and is still in PUMP-02, so it's *due*. PUMP-07 is *flagged*, because it has had 11
failures where the other pumps would have had 2 or 3. The earlier tables show how many parts survive
to each age, and compare the suppliers.

## Writing your own records
The records are one CSV file in UTF-8. Its columns may be in any order, and those that you don't use may
be left out. Rows may be in any order too, but those of one day are taken in the file's order.

    date,event,device,slot,part,supplier,hours,reason,new_hours
    2026-01-05,fit,PUMP-1,battery,A17,Acme,1000,,
    2026-03-02,meter,PUMP-1,,,,1400,,0
    2026-05-11,remove,PUMP-1,battery,A17,,350,working,
    2026-06-01,fit,PUMP-2,battery,A17,,7200,,
    2026-09-14,reading,PUMP-2,,,,7900,,

Here A17 has run 400 + 350 + 700 = 1,450 hours, and is still in use.

| `event` | Needs | Means |
|-|-|-|
| `fit` | device, slot, part | The part went in. If it wasn't new, give its `earlier_use`. |
| `remove` | device, slot, part | The part came out. Its `reason` is `failed`, `precaution`, `working`, or `unknown` if blank. |
| `repair` | part, device, or both and slot | The part broke and was mended: in place if a device and slot are given, or else on the bench. With just a device, or a `reason` other than `failed` or blank, it's only a service. |
| `reading` | device, hours | The hour meter was read. |
| `meter` | device | The meter was replaced. The old one showed `hours`, and the new one `new_hours` (0 if blank). |

Before you trust a report, run `out/partlife check` on your file. It prints a *note* for each thing
that the program inferred or set aside.

## What's proved, and what's only tested
These rules are proved for any records, once they've been read. The last section of this page gives
them in full.

- No part is in two slots at once, and no slot holds two parts.
- A part counts as having failed only if a row says that it failed, or was repaired.
- A device's total of hours never goes down, even when its meter is replaced. A part keeps its hours
  when it just moves, and gains none on the shelf.
- A part whose hours are known counts on its survival curve at just the ages that the records cover,
  whether or not it has failed.
- A part in use whose hours have reached its limit is always listed as due.

The rest is only tested. That includes reading the file, deciding what a late or repeated row or an
odd meter reading means, and working out how much a device runs each day. It also includes the
percentages, the comparison of suppliers, **the limits themselves** and the printing.

## Where it can mislead you
- A meter that goes back slightly, or a `meter` row that's entered again later, can add thousands of
  hours. Look into each new meter that `check` reports, and keep one `meter` row for each
  replacement, since a second may get no note.
- A stuck or dead meter loses hours. Leave its `hours` blank, even on its `meter` row, so that those
  days are estimated.
- An estimate can exceed anything that the meter has shown. Give a reading with each fitting and
  removal.
- A wrong past year, or a pump that's serviced but never read, can keep a part off both lists: those
  that are due, and those that may be. Look over the years, and read the meter at each service.
- Paperwork that's over 7 days late, or one day's rows in the wrong order, can take a working part
  out of use. Date each row on the day of the work, and write a day's rows in the order of the work.
- A repair in the slot that a part last left counts as on the bench. If the part had gone back,
  enter that fitting first.
- A repair's reading counts on the repair's own date. An old reading there can take the next part's
  hours, so it's best left blank.
- A year alone in `earlier_use` is read as hours. Write a whole date, such as 2024-01-01.
- A failure with unknown hours is on no curve. The report counts such lives under "hours unknown",
  and `lives` shows which they are, so that you can look for the missing rows or readings.
- Sound pumps can be flagged by chance, and bad ones lower everyone's limit. Inspect a flagged pump
  before you blame it. A higher `--repeats` flags fewer.
- "Too few failures to say" also appears where suppliers weren't watched at the same ages, and can
  appear at exactly 3 expected failures. It doesn't mean that the suppliers are alike.

The rest of this page gives the finer points, and NOTES.md has the rules that it leaves out.

## Commands and options

    out/partlife report examples/pumps.csv --risk 5 --repeats 4
    out/partlife report examples/pumps.csv --by 2027-07-01
    out/partlife check examples/pumps.csv       # what was inferred or set aside, by line
    out/partlife part examples/pumps.csv A147   # where one part has been
    out/partlife lives examples/pumps.csv       # every life, as CSV
    out/partlife curves examples/pumps.csv      # every step of the survival curves, as CSV

`--risk` is the percentage of parts that may fail before they're replaced (10 unless you say), and
`--repeats` is the fewest failures that can flag a device (3). `--by` lists the parts that will be
due by a date. A file named `-` is standard input.

The exit code is 1 for rows that can't be read, which are listed and stop the run, or for an unknown
part. It's 2 for a wrong command line or an unreadable file, and 3 if output was lost. A closed pipe
gives 141.

## More about the records
A *spell* is one part's time in one slot. A *life* is a part's spells from new, or from a repair, to
a failure or to the last that's known of it. A device's *pace* is its average hours a day, over the
days that its readings cover.

- A row whose `date` is before 1980 can't be read, and one that's dated after tomorrow gets a note.
  A wrong year from 1980 to today isn't caught.
- `hours` is what the device's meter showed, to at most two decimal places. Any row with a device
  may give it.
- **A removal's `hours` count only on the day that its part left.** If the removal is dated later,
  because it's late or a repeat, nobody can tell when the meter was read. Its `hours` are then taken
  as blank, with a note. To keep that reading, date the removal on the day that the part came out.
- `part` is a serial number that no other part has. Any one of its rows may give its `supplier` and
  its `kind`. Its kind is otherwise the name of the first slot that held it.
- A repair starts a part's hours again, even if it counts as no failure, as when a battery that came
  out as a `precaution` is given new cells. You then get a note. A service keeps the hours.
- Names ignore case. A `note` column is yours to use.
- A row whose cells all match an earlier row's, ignoring case, is a copy. It counts among the
  records, but is set aside with a note. So **two real events need rows that differ,** if only in
  `note`, as when a part is fitted, taken out and fitted again on one day.

## Parts that were already in use
Enter such a part as a `fit` on the day that your records of it begin, and say in `earlier_use` what
it had run by then:

    date,event,device,slot,part,supplier,hours,earlier_use
    2026-01-05,fit,PUMP-3,battery,A20,Acme,5200,1200.5
    2026-01-05,fit,PUMP-4,battery,A21,Acme,8100,2025-03-01
    2026-01-05,fit,PUMP-5,battery,A22,Acme,640,unknown

| `earlier_use` | Means |
|-|-|
| Hours, like a meter reading | They count as read. |
| The date that it went into use, from its label | The days up to the fitting are estimated at that device's pace. They're unknown until its readings give a pace. The date can't be before 1980, or after the fitting. |
| `unknown` | The life is on no curve, and the part is always listed as due if it has a limit. |
| Blank, 0 or the fitting's own date | The part is new. |

The cell has to be blank outside `fit` rows. It counts only if no fitting, removal or repair of that
part comes before it, and otherwise gets a note. Earlier hours are part of the first life's hours,
and count toward its being due, but are no device's. `lives` has them as `earlier_hours`, which is
blank if they're unknown, and `part` shows them as "before the records".

The parts that failed before your records began aren't in the file, so a used part is no evidence
that parts survive their youth. A life is *watched* from its earlier hours to its total, and counts
on the curves, and for or against its supplier, only at those ages.

- **Don't back-date the `fit`** to the day that the part went in. That flatters the curves, since it
  counts as a survivor at ages at which the parts that failed went unrecorded.
- **One failure moves a curve far where few parts were watched,** and every later figure with it,
  including the advice, unless it's a dud (see below). If the only part that's watched at some age
  fails, the curve stays at 0 from there on. Look at `at_risk` in `curves` before you trust a sudden
  drop.

## Checking the records
`check` says what was inferred or set aside, with the line of the record, and the report counts
those notes. They include each failure that's inferred from a repair, each `failed` that isn't
counted because it names no part, and each meter that was replaced with its last days unread.
Complete records that agree with each other get no notes.

The repair of a part that was removed as `failed` needs no note. Nor do the hours of a fitting or
removal that has no reading of its own, since `lives` and `part` already mark those lives as
estimated or unknown.

## Reading the report
Survival is the Kaplan-Meier estimate, with 95% ranges by Greenwood's formula. A `?` or a `-` means
that the records don't reach that age. Suppliers are compared by the log-rank test, where `expected`
is the number of failures that a supplier would have had if all were alike. A device is flagged if
it has repeated failures, at twice the other devices' rate for its hours or more.

"Still working" also has a `-` below the youngest age at which a part was watched. If a curve has an
hour or more at which none was, the report totals those hours. Failures at those ages are missed, so
the parts may not last as long as that curve says.

"No schedule would help" needs 3 duds, which are failures at under one hour. Where a group would get
that advice with fewer, its advice is worked out again without them, and ends with "leaving out 1
failure within an hour", or 2. The curves and all other figures keep them.

Without `--by`, a part in use is as old as it was at its device's last record. So after the parts
that are due, the report lists the others with a limit whose device has had no record for over a
year.

## What will be due by the next service round
With `report --by DATE`, each part in use keeps running from its device's last record until that
date. It's due if those hours reach its limit, or if they're unknown and could have. For
examples/pumps.csv, the table begins:

    Due for replacement by 2027-07-01
      part  slot                   hours  limit
      A106  PUMP-02 battery  about 8,086  1,275
      V134  PUMP-08 battery  about 4,293    923

**This assumes that each device keeps its average pace,** over all the days that its readings cover.
If a device has become busier, its parts will be due sooner than this says. If its readings give no
pace, their hours are unknown from the day after its last record. A part whose hours were known at
that record is then due only if 24 hours a day would bring it to its limit, counting both that day
and the date.

Write the date as in the records. It can't be before the file's last date, and that date itself
gives the parts that are past their limit already. The curves, the limits and the flags don't
change. A part that's due by then leaves the list of those with no record for over a year, which
still shows the others' hours at that record.

## The proofs and the tests in full
These rules are proved for any records, once they've been read. The jobs that are only tested are
listed after them.

**Where the parts are**
- No part is in two slots at once, and no slot holds two parts.
- After a fitting the part is in that slot, after a removal it isn't, and after a repair that names
  no slot it's in none.
- A spell begins only at a record of that part in that slot. It ends only at a fitting, removal or
  repair that names the part or the slot.

**What counts as a failure**
- A spell ends in a failure only if a repair, or a removal as `failed`, is about that very spell. No
  row is about two spells.
- A spell keeps the first reason that's written for it, however late. If it has ended and none is
  written, a later repair makes it a failure.

**Hours**
- Hours are worked out from the records as they're written, except that a removal has no reading if
  it's dated after the day that its spell ended.
- A device's running total never goes down, whatever its meters show.
- Its first record and its `meter` rows are never ignored as slips. From a reading that's kept to
  the next, the total gains just what the meter did, unless the meter went back or ran faster than
  the clock. So an old meter's hours and a new one's add up, if a `meter` row gives both readings.
- A spell has just the hours that its device's total gained meanwhile, so a part gains none on the
  shelf. Hours between readings are spread evenly over the days. A part that's still in a device is
  counted to that device's last record.
- A part whose removal is inferred after that record gains the days between, at the device's pace.
  If there's no pace, its hours are unknown.

**Lives**
- A part's lives hold each of its spells once, in order. The only spell that's left out begins with
  a repair in place and ends that day, with no hours or with a second failure.
- A life's hours are its spells' hours plus its earlier hours. It's a failure just when its last
  spell ended in one.
- Earlier hours count only in a part's first life, and only if no fitting, removal or repair of it
  comes before the row that gives them. A date gives its days at that device's pace, or unknown
  hours if it has none. If the earlier hours are estimated or unknown, the life is no better known.
- Only a failure or a repair starts a part's hours again, so a part that just moves keeps one life.
  After a failure, or a repair that names no slot, its next spell always begins a new life.
- If a part's hours start again without a failure, the row that begins the new life has a note.

**Curves and flags**
- Each life whose hours are known counts once on the curve of its kind and supplier, or of repaired
  parts, and as a failure only if it is one. Unless it follows a repair, it also counts on the curve
  of all new parts. Nothing else counts on those curves.
- At each step of a curve, the parts at risk are exactly those of its lives that were watched at
  that age, failed or not. Each failure counts once.
- A device is flagged just when the failures of one kind of part in it reach `--repeats`, and are at
  least twice what the other devices have in as many hours. If they have no known hours, the count
  alone decides. Its own count includes failures whose hours are unknown, and theirs doesn't.
  Earlier hours play no part.

**Parts that are due**
- No group is told that no schedule would help unless 3 of its lives failed at under one hour.
- A part in use is due just when it has reached its limit, or has a limit and unknown hours, with
  the one exception below. A part that's taken to have come out never is.
- With `--by`, a part gains the days from its device's last record to that date, at that device's
  pace. Its hours are then estimated, or unknown if they already were or the device has no pace.
  With no days to add, nothing changes.
- The exception: a part whose hours are known at that last record isn't due if 24 hours for each day
  from then to the date, counting both, couldn't bring it to its limit.
- A part that will reach its limit by that date is listed, going by its hours at that last record.
  Estimates are rounded down to a hundredth of an hour, so if those hours are estimated, a part that
  only just reaches its limit can be missed.
- A part in use that has a limit, in a device with no record for over a year, is on exactly one of
  the two lists: those that are due, and those that may be. No other part is on the second.

**Only tested**
- The program reads the options and the file, and sets copies aside. Of that, it's proved just that
  the rows are put in order of date, and that no row's `date` is before 1980.
- It decides whether a late or repeated row is about an earlier spell, or means that the part went
  back. A wrong choice can count a failure twice, and take a working part off the due list.
- It decides what a repair that names a slot does. One in place ends the spell as a failure and
  leaves the part there, and one after a removal starts the hours again.
- It tells a slip from an unrecorded new meter, and chooses which readings are kept after a slip.
- It works out a device's pace, and estimates the unread days before its last record.
- It marks hours as read, estimated or unknown, which is proved only in the cases above. That
  decides which lives are on the curves.
- It works out the curves' percentages, ranges and labels, the worst case and the unwatched hours.
- It compares suppliers, and chooses the limits at which parts are due, with or without the duds.
- It writes all the other notes, puts the lists in order, and prints them.
- It isn't proved never to crash. The proofs are about runs that finish.

The statistics are checked against published figures, and the lives against made-up workshops whose
true histories are known. The notes are checked against the lives and hours on random records.
200,000 records take about a second.
