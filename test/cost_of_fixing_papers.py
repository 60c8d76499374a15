#!/usr/bin/env python3
"""Checks that a school's score hardly rises when ten papers are fixed where they already were.

The timetable that they came from is still allowed, so any rise in the score is the search's doing.
To see the scores, run it by hand in an empty folder, with the built program's path in $PROGRAM.
"""

import dataclasses
import random
import sys

sys.dont_write_bytecode = True
from support import made_up
from support.audit import audit_run
from support.model import score


def with_desks(session, desks):
    return dataclasses.replace(session, halls=made_up.numbered([desks]))


def run(session):
    """Returns the published timetable, and its score."""
    timetable, _ = audit_run(session)
    return timetable, score(session.burdens(timetable))


for name, session in {
    "1,500 students, ample desks": with_desks(made_up.school(), 1500),
    "1,500 students, 90% in use": with_desks(made_up.school(), 500),
    "540 students, ample desks": with_desks(made_up.school_with_options(), 540),
    "540 students, 90% in use": made_up.school_with_options(),
}.items():
    timetable, points = run(session)
    scores = [run(session.fixing(random.Random(seed).sample(sorted(timetable), 10), timetable))[1] for seed in range(5)]
    print(f"{name}: {points} points, and with ten papers fixed, {sorted(scores)}")
    assert max(scores) <= 1.1 * points, "a few fixed papers don't cripple the search"
