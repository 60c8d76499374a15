#!/usr/bin/env python3
"""Checks that chain swaps clearly beat single moves for a school of 1,500 students, and audits its pages."""

import dataclasses
import sys

sys.dont_write_bytecode = True
from support import made_up, program
from support.audit import audit_page, audit_run
from support.model import score

session = made_up.school()
output = program.run(session)
timetable, stages = audit_page(session, output)
draft, single_moves, chain_swaps = map(score, stages)
assert score(session.burdens(timetable)) == chain_swaps < 0.8 * single_moves < draft
assert program.run(session) == output, "the same files give the same timetable"

# In seven days, many students have exams back to back, and double time would run into the second.
crowded = dataclasses.replace(session, periods=made_up.weekday_periods(7), halls=made_up.numbered([1200]))
usual, _ = audit_run(crowded)
stretched = made_up.with_extra(crowded, count=45, seed=1)
assert stretched.has_overlap(usual)
audit_run(stretched)
