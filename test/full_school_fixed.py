#!/usr/bin/env python3
"""Runs the built program, $PROGRAM, on a school that needs every desk in every period, with papers fixed."""

import dataclasses
import sys

sys.dont_write_bytecode = True
import schools

session = dataclasses.replace(schools.school_with_options(), halls=schools.numbered([180]))
timetable, _ = session.audit(session.run())

fixed = session.fixing(["Y0-4-1"], timetable)
fixed.audit(fixed.run())
