#!/usr/bin/env python3
"""Checks that no exchange of two periods would improve the timetable of a school with few spare desks."""

import sys

sys.dont_write_bytecode = True
from support import made_up
from support.audit import audit_exchanges, audit_run

session = made_up.full_school()
for options in [(), ("--tries", "0")]:
    timetable, _ = audit_run(session, *options)
    audit_exchanges(session, timetable)
    thirds, *_ = session.burdens(timetable)
    assert thirds == 0, "nobody sits three exams in a day"
