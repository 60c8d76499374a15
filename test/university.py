#!/usr/bin/env python3
"""Runs the built program, $PROGRAM, on 30,000 students and 1,500 papers, and audits what it publishes."""

import sys

sys.dont_write_bytecode = True
import schools

session = schools.university()
published, (draft, single_moves, chain_swaps) = session.audit(session.run())
assert published == chain_swaps < single_moves < draft
