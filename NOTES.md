# Notes

There are no open questions about the spec. README.md explains the words that are used here.

## Rules that must always hold
1. A part is in at most one device at a time, and a slot holds one part at a time.
2. A part that's still working, or was removed as a precaution, never counts as a failure.
3. Replacing an hour meter never erases accumulated hours.
4. A part keeps its hours when it moves to another device, and gains none on the shelf. Its hours
   never start again without a failure or a note.
5. A part counts on a curve, and for or against its supplier, only at ages at which it was watched:
   from its earlier hours to its total, both included. If it hasn't failed, it counts as a survivor
   at those ages.
6. Earlier hours count once, in the part's first life, and never as a device's.
7. Whatever the program infers or sets aside, it says so, with the line of the record. That
   includes an inferred failure, and a meter that's replaced unread. The hours of a fitting or
   removal that has no reading of its own get no note, since those lives are already marked as
   estimated or unknown. Nor do earlier hours that are estimated from a date.
8. Complete records that agree with each other get no notes. But a later fitting's `earlier_use`
   gets its note even if it matches the records, and so do a copy of a row and a late removal's
   reading.
9. A part whose removal is inferred has hours for all of its days up to that removal, or else its
   hours are unknown.
10. Adding copies of any rows to the end of a file changes no life, curve, limit or list.
11. A reading on a removal that's dated after its part left changes no part's hours.
12. A part in use that has a limit, in a device with no record for over a year, is on exactly one
    of the two lists: those that are due, and those that may be. That holds with `--by` too.
13. A part in use that will have reached its limit by the date of `--by`, at its device's pace, is
    listed as due, going by its hours at that device's last record. Estimates are rounded down to a
    hundredth of an hour, so if those hours are estimated, a part that only just reaches its limit
    can be missed.
14. With `--by`, a part with known hours isn't due if 24 hours a day couldn't bring it to its limit.

## Other rules
These are the rules that neither SPEC.md nor README.md gives.

### Reading the file
- A part with two suppliers or two kinds stops the run, like a row that can't be read, since it may
  be two parts. Rows that contradict each other in any other way get a note.
- A copy has to match even in the columns that are ignored. Spaces around a cell don't matter, but
  `600` and `600.0` differ. Its only note names the first such row. If that row can't be read, its
  copies are listed as mistakes too.
- Cells may be separated by commas, semicolons, tabs or bars. The decimal mark is always a point.
- An unknown column gets a note, unless it's empty and has no name.
- Earlier hours above 90,000,000,000,000,000 can't be read, since the life's total might not fit.

### Fittings and removals
- A part hasn't failed just because nobody wrote down why it came out. That flatters the estimates
  if most such parts did fail, so the report shows that worst case too.
- An unrecorded removal is dated at the first record that shows it must have happened. That's the
  latest possible day, so the part may get hours that it didn't run.
- A removal that's written after it was inferred supplies the reason, and doesn't move the date. It
  gets a note if the two dates are over 7 days apart. But if they are, and the part has been fitted
  elsewhere since, it's taken to have gone back unrecorded.
- A fitting of a part that's already there is a repeat. So is a removal within 7 days of the first
  one written for that spell, however late that first one was. A repeat doesn't begin another 7 days.
- A part that's removed or repaired in a slot to which it was never fitted displaces the part that
  was there, and its hours are unknown.
- An `earlier_use` that comes too late is set aside even if it's 0, and the rest of its row stands.
  A service before it doesn't make it too late.

### Repairs and services
- A repair that names the slot that its part last left is on the bench, however long ago it left.
  If the part has been fitted elsewhere since, that holds for 7 days after it left, and the part
  stays where it is.
- A repair on the bench never changes a removal's stated reason. If it made a failure of a removal
  with none, a reason that's written later, even in a repeat, replaces that failure.
- A repair on the bench gets a note, going by the reason that stands in the end, if it makes a
  failure, or if it counts as none because the part left as `working` or a `precaution`, or hasn't
  been in a device. If the removal is already a failure, it gets one only if it comes more than 7
  days after the first repair since that removal.
- A part that has failed, or has been repaired on the bench, begins a life as a repaired part when
  it's next in a slot, even with no repair or no fitting recorded. A repair that counts as no failure
  begins no life if the part had already been fitted elsewhere.
- A part that's repaired in place, and removed or repaired again that day, has failed once. If that
  removal's reason is `working` or `precaution`, the failure stands, and the row that gives the
  reason gets a note, even if it's written up on a later day. Any hours that it ran between the two
  go to its new life, unless the second is a failure too. Then they're set aside, with a note.
- A service never moves a part. It gets a note only if it names a slot that its part isn't in then,
  or if it names no part and its reason is `failed`.

### Hours
- A meter can gain at most 24 hours for each day from one reading to the next, counting both days.
  A larger rise is a slip, or else those days count as unread.
- A meter that goes back is a typing slip if the next different reading fits the earlier one, and
  otherwise a new meter. So an unrecorded new meter that has passed the old one by its second
  reading is missed, and some hours go uncounted.
- An unrecorded new meter is taken to have started at 0, and the old one to have run no more after
  its last reading. If the new one hasn't had time to reach its reading, those days count as unread.
- Two `meter` rows of one day are two replacements unless one is a copy, and can add up to 24 hours.
- A `meter` row with no `hours` needs no note if it's the device's first record, or if that meter
  was read or put in earlier the same day.
- Days that no readings cover are estimated at the device's pace, rounded down to a hundredth of an
  hour, and are unknown if it has no pace. That goes for unread days, for those from a label's date
  to the fitting, and for those from a device's last record to an inferred removal or to the date of
  `--by`. At a pace of 0 they're still estimated, so a label gives "about 0", and not a new part.
- A removal whose reading is set aside is still a record of its device, like any row with blank
  `hours`. The note on its reading comes after its others.
- `part` and `earlier_hours` mark the earlier hours by how well those are known, whatever the rest
  of the life is.

### The report
- A life with any unknown hours isn't even a survivor for the hours that are known.
- Once a curve has reached 0, its later steps have their own counts, and repeat that step's
  `working`, `low` and `high`.
- A curve's unwatched hours are totaled from 0 to its longest life. In a gap after the youngest age
  that was watched, "Still working" keeps the last figure.
- Neither repaired parts nor parts with no supplier are in the comparison of suppliers.
- A supplier gets a verdict if both it and the rest have had, or should have had, 3 failures. The
  level is 5%, divided by the number of suppliers if there are more than two.
- Advice on when to replace needs 3 failures, not counting any duds that are left out. With fewer, a
  group follows the figure for all new parts of its kind, unless it's known to last longer. That
  figure leaves out duds as a group's does, and its "leaving out" ending, or lack of one, replaces
  the group's own.
- The hours that `--by` adds decide which parts are due, and their order, and nothing else. The 24
  hours a day that are allowed in a device with no pace only decide whether a part is due. They
  aren't shown, and don't order the list.
- `--by` can't be before the file's last date even if that's in the future. With no records, any
  date will do.
- A device has had no record for over a year if the last row that names it is more than 365 days
  before the file's last date, even with `--by`. In the list of parts that may be due, the oldest
  record comes first, and ties go in the order of `lives`. That list adds no note.
- The tables of unwatched hours and of parts that are due, or may be, are left out if they're empty.
- A flagged device's failures count against the suppliers, and the report says that they shorten
  the lives.
- The report rounds hours down. The CSV outputs give them exactly.
