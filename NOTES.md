# Notes

## Open questions
SPEC.md is a short brief. These are the choices that the workshop should confirm.

1. **Did a part fail, if nobody wrote down why it came out?** It's taken not to have failed, since
   a working part must never count as a failure. That flatters the estimates if most such parts
   did fail.
2. **When did an unrecorded removal happen?** It's dated at the first record that shows it must
   have happened. That's the latest possible day, so the part may get hours that it didn't run.
3. **What is a repair?** It's taken to mean that the part broke and was mended. That ends its life
   as a failure. What it runs afterwards is a new life, which isn't held against its supplier.

## Rules that must always hold
1. A part is in at most one device at a time.
2. A slot holds one part at a time.
3. A part that's still working, or was removed as a precaution, never counts as a failure.
4. Replacing an hour meter never erases accumulated hours.
5. A part keeps its hours when it moves to another device, and gains none on the shelf.
6. A part that hasn't failed yet counts as a survivor for the hours that it ran, and no longer.
7. Whatever the program infers or sets aside, it says so, with the line of the record.
