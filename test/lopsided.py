#!/usr/bin/env python3
"""Checks that the time stays in step with the records, when they're all about one device or part."""
import datetime
import os
import resource
import subprocess

ROWS = 200_000
HEADER = "date,event,device,slot,part,hours,note"

SHAPES = {
    "a meter that's stuck": lambda n: "reading,P,,,1000",
    "a slip that's copied": lambda n: "reading,P,,,0",
    "a slip in every other row": lambda n: f"reading,P,,,{n % 2 * 1000}",
    "new meters": lambda n: "meter,P,,,",
    "unread visits": lambda n: "repair,P,,,",
    "one part that moves": lambda n: f"fit,P{n % 2},battery,A,",
    "one slot that's refilled": lambda n: f"fit,P,battery,A{n},",
    "repeated removals": lambda n: "remove,P,battery,A,",
    "late removals with readings": lambda n: f"remove,P,battery,A,{n}",
    "repairs in place": lambda n: "repair,P,battery,A,",
    "repairs on the bench": lambda n: "repair,,,A,",
}


def seconds_for(shape):
    """Returns the processor time of a report, which other work on the machine hardly changes."""
    rows = ["fit,P,battery,A,1000", *map(shape, range(ROWS)), "reading,P,,,1010"]
    start = datetime.date(2010, 1, 1)
    # Each row has a note of its own, so that none is set aside as a copy.
    lines = [f"{start + datetime.timedelta(n // 100)},{row},{n}" for n, row in enumerate(rows)]
    before = resource.getrusage(resource.RUSAGE_CHILDREN).ru_utime
    command = [os.environ["PROGRAM"], "report", "-"]
    subprocess.check_output(command, input="\n".join([HEADER, *lines]), text=True)
    return resource.getrusage(resource.RUSAGE_CHILDREN).ru_utime - before


usual = seconds_for(lambda n: f"fit,P{n},battery,A{n},0")
for name, shape in SHAPES.items():
    seconds = seconds_for(shape)
    assert seconds < 5 * usual, f"{name} took {seconds:.1f} s, and a whole fleet {usual:.1f} s"
