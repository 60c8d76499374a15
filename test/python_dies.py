#!/usr/bin/env python3
"""Has the system kill the built program's Python partway through its draft."""

import resource
import sys

sys.dont_write_bytecode = True
from support import made_up, program

# Each process gets this much. The Python would spend two minutes on this session, and the program under a second.
CPU_SECONDS = 5

session = made_up.by_course(1, courses=100, papers_per_course=15, students=30_000, papers_each=6, weekdays=4, halls=[60_000])
errors = program.refusal(session, exit_code=3, preexec_fn=lambda: resource.setrlimit(resource.RLIMIT_CPU, (CPU_SECONDS, CPU_SECONDS)))
assert errors.splitlines()[-1] == "spread-exams: the old timetabler failed: it stopped without an answer", errors
