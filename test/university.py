#!/usr/bin/env python3
"""Runs the built program, $PROGRAM, on 30,000 students and 1,500 papers, and audits each page.

It's run as it is, with limits, with extra time, and with two fixed papers that leave no room for that.
"""

import dataclasses
import sys

sys.dont_write_bytecode = True
from support import made_up, program
from support.audit import audit_run
from support.model import score

session = made_up.university()
timetable, stages = audit_run(session)
draft, single_moves, chain_swaps = map(score, stages)
assert score(session.burdens(timetable)) == chain_swaps < single_moves < draft

limited = made_up.with_limits(session, timetable, seed=1)
audit_run(limited)

# The most rows that --extra can have. Some of this extra time overlaps, so it's planned twice.
stretched = made_up.with_extra(session, count=len(session.enrollments), seed=1)
assert stretched.has_overlap(timetable)
audit_run(stretched)

# A search would take minutes to give up on this, and the reason is found in about a second.
periods = [(date, "11:15", "13:15") if start == "12:00" else (date, start, end) for date, start, end in session.periods]
fixed = {"C031-11": 0, "C031-10": 1}
cramped = dataclasses.replace(session, periods=periods, extra=[(f"S{n}", 25) for n in range(3000)]).fixing(fixed, fixed)
message = program.refusal(cramped, exit_code=1, timeout=30)
assert message == (
    "spread-exams: no timetable is possible: S920's extra time in C031-11, which can run only in 2027-05-10 09:00-11:00, "
    "would run into C031-10, which can run only in 2027-05-10 11:15-13:15\n"
), message
assert set(fixed) <= set(session.enrollments["S920"])
