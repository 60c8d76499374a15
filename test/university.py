#!/usr/bin/env python3
"""Runs the built program, $PROGRAM, on 30,000 students and 1,500 papers, and audits what it publishes."""

import sys

sys.dont_write_bytecode = True
import schools

session = schools.university()
timetable, stages = session.audit(session.run())
draft, single_moves, chain_swaps = map(schools.score, stages)
assert schools.score(session.burdens(timetable)) == chain_swaps < single_moves < draft
