# Notes

## Open questions
- Should a late repair's reading be set aside, as a late removal's is? A repair that names the slot
  that its part has left may also give what the meter showed back then, and so take hours from the
  next part. The ticket names only removals, so a repair's reading still counts on its own date.

## Rules that must always hold
1. A part is in at most one device at a time.
2. A slot holds one part at a time.
3. A part that's still working, or was removed as a precaution, never counts as a failure.
4. Replacing an hour meter never erases accumulated hours.
5. A part keeps its hours when it moves to another device, and gains none on the shelf.
6. A part that hasn't failed yet counts as a survivor for the hours that it was watched, and no
   longer.
7. Whatever the program infers or sets aside, it says so, with the line of the record. That
   includes an inferred failure, and a meter that's replaced unread. The hours of a fitting or
   removal that has no reading of its own get no note, since those lives are already marked as
   estimated or unknown. Nor do earlier hours that are estimated from a date.
8. Complete records that agree with each other get no notes. But a later fitting's `earlier_use`
   gets its note even if it matches the records, and so do a copy of a row and a late removal's
   reading.
9. A part whose removal is inferred has hours for all of its days up to that removal, or else its
   hours are unknown.
10. A part in use that has a limit, in a device with no record for over a year, is on exactly one
    of the two lists: those that are due, and those that may be. That holds with `--by` too.
11. A part's hours never start again without a failure or a note.
12. A part counts on a curve, and for or against its supplier, only at ages at which it was watched:
    from its earlier hours to its total, both included.
13. Earlier hours count once, in the part's first life, and never as a device's.
14. The rules for `earlier_use` change no answer for records that don't give any, apart from
    `earlier_hours`.
15. A part in use that will have reached its limit by the date of `--by`, at its device's pace, is
    listed as due.
16. The rules for `--by` change no answer unless that option is given.
17. Adding copies of any rows to the end of a file changes no life, curve, limit or list.
18. A reading on a removal that's dated after its part left changes no part's hours.
19. With `--by`, a part with known hours isn't due if 24 hours a day couldn't bring it to its limit.

## Other rules
Records
- A row that can't be read stops the run. So does a part with two suppliers or two kinds, since
  it may be two parts. Rows that contradict each other in any other way get a note.
- A copy has to match in every column, even one that's ignored. Spaces around a cell don't matter,
  but `600` and `600.0` differ. Its only note names the first such row. If that row can't be read,
  its copies are listed as mistakes too.
- Cells may be separated by commas, semicolons, tabs or bars. The decimal mark is always a point.
- An unknown column gets a note, unless it's empty and has no name. So does a date after tomorrow.
- A date before 1980-01-01 makes a row that can't be read. That goes for one in `earlier_use` too,
  and so does one there that's after its fitting.
- Earlier hours above 90,000,000,000,000,000 can't be read, since the life's total might not fit.

Parts
- A part is new when it's first fitted, unless that row's `earlier_use` says otherwise.
- An `earlier_use` counts only if no fitting, removal or repair of the part comes before it, by date
  and then in the file's order. A service doesn't matter. Any other value, even 0, is set aside with
  a note, and the rest of its row stands.
- A part hasn't failed just because nobody wrote down why it came out. That flatters the estimates
  if most such parts did fail, so the report shows that worst case too.
- A repair means that the part broke and was mended, which ends its life as a failure. What it runs
  afterwards is a new life, which isn't held against its supplier.
- An unrecorded removal is dated at the first record that shows it must have happened. That's the
  latest possible day, so the part may get hours that it didn't run.
- A removal that's written after it was inferred supplies the reason, and doesn't move the date.
  If the part has been fitted elsewhere since, that holds for 7 days. After that, it's taken to
  have gone back unrecorded. A removal that's dated back by more than 7 days gets a note.
- A removal within 7 days of the first one written for that spell is a repeat, however late that
  first one was. The first reason given stands. A repeat doesn't begin another 7 days.
- A fitting of a part that's already there is a repeat too.
- A part that's removed or repaired in a slot to which it was never fitted displaces the part
  that was there, and its hours are unknown.
- A repair on the bench makes a removal with no reason a failure. It never changes a stated reason,
  and a reason that's written after it, even in a repeat of the removal, replaces that failure.
- A repair gets a note if it makes such a failure, or if it counts as none because the part left as
  `working` or a `precaution`, or hasn't been in a device. The note goes by the reason that stands
  in the end. The repair of a part whose removal is already a failure gets none, unless it comes
  more than 7 days after the first repair since that removal.
- A repair that names the slot that its part last left is on the bench, however long ago it left, and
  doesn't mean that the part went back. If the part has been fitted elsewhere since, that holds for
  7 days, and the part stays where it is.
- A repair that counts as no failure still begins a new life when the part is next in a slot, even
  with no fitting recorded, since that's how a battery with new cells is entered. It doesn't if the
  part had already been fitted elsewhere.
- When a part begins another life and its last one didn't end in a failure, the row that begins it
  gets a note. The repair keeps its own note.
- A failed part that's in a slot again is taken to have been repaired.
- A part that's repaired in place, and removed or repaired again that day, has failed once. If that
  removal's reason is `working` or `precaution`, the failure stands, and the row that gives the
  reason gets a note, even if it's written up on a later day. Any hours that it ran between the two
  go to its new life, unless the second is a failure too. Then they're set aside, with a note.
- A service never moves a part. If it names a slot that the part isn't in then, it gets a note.
- A repair of a device that names no part is a service. It gets a note if its reason is `failed`,
  and none for any other reason or a blank.

Hours
- A removal whose reading is set aside is still a record of its device, like any row with blank
  `hours`. The note on its reading comes after its others.
- A meter can gain at most 24 hours for each day from one reading to the next, counting both days.
  A larger rise is a slip, or else those days count as unread.
- A meter that goes back is a typing slip if the next different reading fits the earlier one, and
  otherwise a new meter. So an unrecorded new meter that has passed the old one by its second
  reading is missed, and some hours go uncounted.
- An unrecorded new meter is taken to have started at 0, and the old one to have run no more after
  its last reading. If the new one hasn't had time to reach its reading, those days count as unread.
- Two `meter` rows of one day are two replacements unless one is a copy, and can add up to 24 hours.
- A `meter` row with no `hours` gets a note, unless it's the device's first record, or that meter
  was read or put in earlier the same day.
- Hours between two readings are spread evenly over the days. Unread days are estimated at the
  device's average pace, and are unknown if its readings give no pace.
- The days from a device's last record to an inferred removal are estimated in the same way, rounded
  down to a hundredth of an hour, with no note of their own. Only the part that left gains those
  hours. One that's still in the device is as old as it was at the last record, except with `--by`.
- The days from a label's date to the fitting go at the pace of the device that the part was fitted
  to, rounded down to a hundredth of an hour. At a pace of 0 that's "about 0", and not a new part.
- `part` and `earlier_hours` mark the earlier hours by how well those are known, whatever the rest
  of the life is.
- A life with any unknown hours is on no curve, not even as a survivor for the hours that are known.
  Its failure still counts toward flagging a device.

The report
- Repaired parts have their own curve. Neither they nor parts with no supplier are in the
  comparison of suppliers.
- A curve that has reached 0 stays there. Its later steps have their own counts, and repeat that
  step's `working`, `low` and `high`.
- "Still working" has `-` below the youngest age at which that curve watched a part. In a later gap
  it keeps the last figure.
- A curve's unwatched hours are totaled from 0 to its longest life, and listed from one hour on.
  With no such curve there's no table.
- A supplier gets a verdict if both it and the rest have had, or should have had, 3 failures. The
  level is 5%, divided by the number of suppliers if there are more than two.
- Advice on when to replace needs 3 failures. With fewer, a group follows the figure for all new
  parts of its kind, unless it's known to last longer.
- Duds that are left out of a group's advice, or out of the figure for all new parts, don't count
  toward those 3 failures. They're left out only where the advice would otherwise be that no
  schedule would help. A group that goes by all new parts takes that figure's "leaving out" ending,
  or lack of one, in place of its own.
- A part in use is due from its limit on. One with a limit is always listed if its hours at its
  device's last record are unknown.
- With `--by`, a part in use gains the days from its device's last record to that date, at that
  device's pace, rounded down to a hundredth of an hour. Its hours are then estimated, even at a
  pace of 0, or unknown if they already were or the device has no pace. If the last record is on
  that date, its hours and their mark stay as they are.
- Those hours decide which parts are due, and their order, and nothing else. A part that's due by
  then leaves the list of those that may be, whose year is still counted to the file's last date,
  and whose table keeps the hours at the last record.
- The 24 hours a day that are allowed in a device with no pace only decide whether a part is due.
  They aren't added to the hours that are shown, or that order the list.
- `--by` can't be before the file's last date, even if that's in the future. With no records, any
  date will do.
- A part in use that has a limit and isn't due is listed as one that may be, if the last row that
  names its device is more than 365 days before the file's last date. The oldest record comes first,
  and ties go in the order of `lives`. With no such part there's no table, and it adds no note.
- Where there are no hours to compare, a device is flagged on its count of failures alone.
- A flagged device's failures count against the suppliers, and the report says that they shorten
  the lives.
- The report rounds hours down. The CSV outputs give them exactly.
