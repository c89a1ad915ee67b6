#!/usr/bin/env python3
"""Checks `report --by` against the true hours of a large fleet whose meters are read twice a year.

Each pump keeps its own steady pace. The argument is the number of pumps, each of which has about 7
records.
"""
import csv
import datetime
import math
import os
import random
import re
import subprocess
import sys
import time

PUMPS = int(sys.argv[1]) if len(sys.argv) > 1 else 30_000
SCALE, SHAPE = 4000, 3  # Of a Weibull distribution.
LAST_DAY = 730
NEXT_ROUND = LAST_DAY + 90
DAYS_BETWEEN_READINGS = 182


def date(day):
    return datetime.date(2023, 1, 1) + datetime.timedelta(day)


rng = random.Random(1)
rows = []
true_hours = {}  # Of each part in use, at the next round.

for number in range(PUMPS):
    pump, daily, fitted = f"P{number}", rng.randint(1, 16), 0
    for day in range(rng.randrange(DAYS_BETWEEN_READINGS), LAST_DAY + 1, DAYS_BETWEEN_READINGS):
        rows.append((date(day), day * daily, "reading", pump, "", "", ""))
    while True:
        part = f"B{number}-{fitted}"
        rows.append((date(fitted), fitted * daily, "fit", pump, "battery", part, ""))
        fails = fitted + math.ceil(rng.weibullvariate(SCALE, SHAPE) / daily)
        if fails > LAST_DAY:
            break
        rows.append((date(fails), fails * daily, "remove", pump, "battery", part, "failed"))
        fitted = fails
    true_hours[part] = (NEXT_ROUND - fitted) * daily

with open("log.csv", "w", newline="") as file:
    csv.writer(file).writerows(["date hours event device slot part reason".split(), *rows])

start = time.monotonic()
command = [os.environ["PROGRAM"], "report", "log.csv", "--by", str(date(NEXT_ROUND))]
report = subprocess.check_output(command, text=True).replace(",", "")
print(f"report --by: {len(rows)} records in {time.monotonic() - start:.1f} s")

limit = int(re.search(r" at (\d+) hours\n", report)[1])
listed = [(part, int(hours)) for part, hours in re.findall(r"\n  (B\S+) .* about (\d+) ", report)]
assert 0 < len(listed) < PUMPS
assert sorted(listed) == sorted(item for item in true_hours.items() if item[1] >= limit)
assert listed == sorted(listed, key=lambda item: -item[1])
