#!/usr/bin/env python3
"""Runs the built program, $PROGRAM, on a school with few spare desks, and audits what it publishes."""

import sys

sys.dont_write_bytecode = True
import schools

session = schools.full_school()
for options in [(), ("--tries", "0")]:
    timetable, _ = session.audit(session.run(*options))
    session.audit_exchanges(timetable)
    thirds, *_ = session.burdens(timetable)
    assert thirds == 0, "nobody sits three exams in a day"
