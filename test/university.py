#!/usr/bin/env python3
"""Runs the built program, $PROGRAM, on 30,000 students and 1,500 papers, and audits each page.

It's run as it is, with limits, and with extra time.
"""

import sys

sys.dont_write_bytecode = True
import schools

session = schools.university()
timetable, stages = session.audit(session.run())
draft, single_moves, chain_swaps = map(schools.score, stages)
assert schools.score(session.burdens(timetable)) == chain_swaps < single_moves < draft

limited = schools.with_limits(session, timetable, seed=1)
limited.audit(limited.run())

# The most rows that --extra can have. Some of this extra time overlaps, so it's planned twice.
stretched = schools.with_extra(session, share=1, seed=1)
assert stretched.has_overlap(timetable)
stretched.audit(stretched.run())
