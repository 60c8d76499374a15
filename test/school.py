#!/usr/bin/env python3
"""Runs the built program, $PROGRAM, on a school of 1,500 students, and audits what it publishes."""

import sys

sys.dont_write_bytecode = True
import schools

session = schools.school()
output = session.run()
timetable, stages = session.audit(output)
draft, single_moves, chain_swaps = map(schools.score, stages)
assert schools.score(session.burdens(timetable)) == chain_swaps < 0.8 * single_moves < draft
assert session.run() == output, "the same files give the same timetable"
