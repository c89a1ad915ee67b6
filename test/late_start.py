#!/usr/bin/env python3
"""Runs every command on two years of records of a large fleet that had long been in use.

Every pump's first battery on record is a used one, and both suppliers' lives come from one known
distribution. The argument is the number of pumps, each of which has about 5 records.
"""
import csv
import datetime
import io
import math
import os
import random
import re
import subprocess
import sys
import time

PUMPS = int(sys.argv[1]) if len(sys.argv) > 1 else 40_000
SCALE, SHAPE = 4000, 3  # Of a Weibull distribution.
TRUE_LIMIT = 1889  # The hours by which 10% fail.
HOURS_A_DAY = 10
START, END = 30_000, 37_300  # The pumps' hours when the records begin and end.

rng = random.Random(1)
rows = []
true_lives = {}


def record(hour, *cells):
    rows.append((datetime.date(2010, 1, 1) + datetime.timedelta(hour // HOURS_A_DAY), hour, *cells))


for number in range(PUMPS):
    pump, fitted = f"P{number}", 0
    while fitted < END:
        fails = fitted + math.ceil(rng.weibullvariate(SCALE, SHAPE))
        if fails >= START:
            # Only Acme has used parts, so crediting them with their youth would favor it.
            part, supplier = f"B{len(true_lives)}", "Acme" if fitted < START else "Volta"
            entered = max(fitted, START)
            record(entered, "fit", pump, "battery", part, supplier, "", entered - fitted)
            if fails <= END:
                record(fails, "remove", pump, "battery", part, "", "failed", "")
            true_lives[part] = (str(entered - fitted), str(min(fails, END) - fitted))
        fitted = fails
    record(END, "reading", pump, "", "", "", "", "")

with open("log.csv", "w", newline="") as file:
    header = "date hours event device slot part supplier reason earlier_use"
    csv.writer(file).writerows([header.split(), *rows])


def run(command, *rest):
    start = time.monotonic()
    output = subprocess.check_output([os.environ["PROGRAM"], command, "log.csv", *rest], text=True)
    print(f"{command}: {len(rows)} records in {time.monotonic() - start:.1f} s")
    return output


assert run("check") == f"{len(rows):,} records, 0 notes.\n"
assert f"before the records: {int(true_lives['B0'][0]):,} hours\n" in run("part", "B0")

lives = csv.DictReader(io.StringIO(run("lives")))
assert {life["part"]: (life["earlier_hours"], life["hours"]) for life in lives} == true_lives

for step in csv.DictReader(io.StringIO(run("curves"))):
    truth = math.exp(-((float(step["hours"]) / SCALE) ** SHAPE))
    assert abs(float(step["working"]) - truth) < 0.01, (step, truth)

report = run("report")
assert report.count("no clear difference") == 2
limits = [int(hours.replace(",", "")) for hours in re.findall(r" at ([\d,]+) hours\n", report)]
assert len(limits) == 2 and all(abs(limit - TRUE_LIMIT) < 50 for limit in limits), limits
