#!/usr/bin/env python3
"""Runs every command on a large fleet whose parts' lives come from known distributions.

The argument is the number of pumps, each of which has about 30 records.
"""
import csv
import datetime
import io
import math
import os
import random
import re
import subprocess
import sys
import time

PUMPS = int(sys.argv[1]) if len(sys.argv) > 1 else 8000
SCALES = {"Acme": 5000, "Volta": 3000}  # Of Weibull distributions.
SHAPE = 3
HOURS_A_DAY = 10
DAYS = 4000

rng = random.Random(1)
rows = []
true_lives = {}


def record(hour, *cells):
    rows.append((datetime.date(2010, 1, 1) + datetime.timedelta(hour // HOURS_A_DAY), *cells))


for number in range(PUMPS):
    pump, now, end = f"P{number}", 0, DAYS * HOURS_A_DAY
    new_meter_at = rng.randrange(1, end)

    def meter(hour):
        return hour if hour < new_meter_at else hour - new_meter_at

    while now < end:
        part, supplier = f"B{len(true_lives)}", rng.choice(list(SCALES))
        record(now, "fit", pump, "battery", part, supplier, meter(now), "")
        lasts = math.ceil(rng.weibullvariate(SCALES[supplier], SHAPE) / (5 if number == 0 else 1))
        hours, fate = min((lasts, "failed"), (rng.randrange(1, 15000), "precaution"), (end - now, "in_use"))
        true_lives[part] = (str(hours), fate)
        if now < new_meter_at <= now + hours:
            record(new_meter_at, "meter", pump, "", "", "", new_meter_at, "")
        now += hours
        if fate == "in_use":
            record(now, "reading", pump, "", "", "", meter(now), "")
        else:
            record(now, "remove", pump, "battery", part, "", meter(now), fate)

with open("log.csv", "w", newline="") as file:
    csv.writer(file).writerows(["date event device slot part supplier hours reason".split(), *rows])


def run(command, *rest):
    start = time.monotonic()
    output = subprocess.check_output([os.environ["PROGRAM"], command, "log.csv", *rest], text=True)
    print(f"{command}: {len(rows)} records in {time.monotonic() - start:.1f} s")
    return output


assert run("check") == f"{len(rows):,} records, 0 notes.\n"
assert run("part", "B0").startswith("B0: battery")

lives = csv.DictReader(io.StringIO(run("lives")))
assert {life["part"]: (life["hours"], life["fate"]) for life in lives} == true_lives

for step in csv.DictReader(io.StringIO(run("curves"))):
    if step["supplier"] in SCALES:
        truth = math.exp(-((float(step["hours"]) / SCALES[step["supplier"]]) ** SHAPE))
        assert abs(float(step["working"]) - truth) < 0.01, (step, truth)

report = run("report")
assert re.search(r"Acme .* lasts longer\n +Volta .* fails sooner\n", report)
assert re.search(r"usual in those hours\n +P0 .*\n\Z", report), "only the harsh pump is flagged"

# With every row entered twice, only the counts of records and notes change.
with open("log.csv", "a", newline="") as file:
    csv.writer(file).writerows(rows)
rows *= 2
assert run("report").partition("\n\n")[2] == report.partition("\n\n")[2]
assert run("check").endswith(f"\n{len(rows):,} records, {len(rows) // 2:,} notes.\n")
