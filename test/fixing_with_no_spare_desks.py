#!/usr/bin/env python3
"""Checks that a school that needs every desk in every period still gets a timetable with papers fixed."""

import dataclasses
import random
import sys

sys.dont_write_bytecode = True
from support import made_up
from support.audit import audit_run

session = dataclasses.replace(made_up.school_with_options(), halls=made_up.numbered([180]))
timetable, _ = audit_run(session)

fixed = session.fixing(["Y0-4-1"], timetable)
audit_run(fixed)

for seed in range(40):
    chance = random.Random(seed)
    paper = chance.choice(sorted(timetable))
    moved = session.fixing([paper], {paper: chance.randrange(len(session.periods))})
    audit_run(moved, "--tries", "1000")

for count in [2, 5, 10, 30, len(timetable)]:
    fixed = session.fixing(random.Random(count).sample(sorted(timetable), count), timetable)
    audit_run(fixed, "--tries", "1000")
