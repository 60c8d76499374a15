#!/usr/bin/env python3
"""Runs the built program, $PROGRAM, on a school of 1,500 students, and audits what it publishes."""

import dataclasses
import sys

sys.dont_write_bytecode = True
import schools

session = schools.school()
output = session.run()
timetable, stages = session.audit(output)
draft, single_moves, chain_swaps = map(schools.score, stages)
assert schools.score(session.burdens(timetable)) == chain_swaps < 0.8 * single_moves < draft
assert session.run() == output, "the same files give the same timetable"

# In seven days, many students have exams back to back, and double time would run into the second.
crowded = dataclasses.replace(session, periods=schools.weekday_periods(7), halls=schools.numbered([1200]))
usual, _ = crowded.audit(crowded.run())
stretched = schools.with_extra(crowded, share=0.03, seed=1)
assert stretched.has_overlap(usual)
stretched.audit(stretched.run())
