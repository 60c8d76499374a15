#!/usr/bin/env python3
"""Runs the built program, $PROGRAM, on a school that needs every desk in every period, with papers fixed."""

import dataclasses
import random
import sys

sys.dont_write_bytecode = True
import schools

session = dataclasses.replace(schools.school_with_options(), halls=schools.numbered([180]))
timetable, _ = session.audit(session.run())

fixed = session.fixing(["Y0-4-1"], timetable)
fixed.audit(fixed.run())

for seed in range(40):
    chance = random.Random(seed)
    paper = chance.choice(sorted(timetable))
    moved = session.fixing([paper], {paper: chance.randrange(len(session.periods))})
    moved.audit(moved.run("--tries", "1000"))

for count in [2, 5, 10, 30, len(timetable)]:
    fixed = session.fixing(random.Random(count).sample(sorted(timetable), count), timetable)
    fixed.audit(fixed.run("--tries", "1000"))
