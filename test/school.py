#!/usr/bin/env python3
"""Runs the built program, $PROGRAM, on a school of 1,500 students, and audits what it publishes."""

import sys

sys.dont_write_bytecode = True
import schools

session = schools.school()
output = session.run()
published, (draft, single_moves, chain_swaps) = session.audit(output)
assert published == chain_swaps < 0.8 * single_moves < draft
assert session.run() == output, "the same files give the same timetable"
