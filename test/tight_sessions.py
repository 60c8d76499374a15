#!/usr/bin/env python3
"""Runs the built program, $PROGRAM, on small sessions with few desks to spare, and audits each page.

Each is run as it is, with limits of every kind, and with extra time. Either timetable can win on
these. The old module is also called directly, so that the page is compared with the real old
timetable, and not just with what the program says it was.
"""

import dataclasses
import datetime
import itertools
import pathlib
import random
import sys
from collections import Counter

sys.dont_write_bytecode = True
sys.path.insert(0, str(pathlib.Path(__file__).resolve().parent.parent / "legacy"))
import timetabler
from support import made_up, program
from support.audit import audit_exchanges, audit_run
from support.model import Session, score

TIMES = [*made_up.TIMES, ("17:00", "19:00")]

# On a paper that fills its period, 50% extra time just reaches the next.
PERCENTS = [25, 50, 51, 100, 100]


def session_of(enrollments, days, halls, together=()):
    """Papers are letters, and `days` has each period's day, counted from a Monday."""
    periods = [
        (made_up.MONDAY + datetime.timedelta(days=day), *TIMES[days[:at].count(day)]) for at, day in enumerate(days)
    ]
    students = {f"S{number}": list(papers) for number, papers in enumerate(enrollments)}
    return Session(students, list(together), periods, made_up.numbered(halls))


def random_session(seed):
    """Chooses a timetable, and then students and groups that suit it, and barely enough desks. Returns both."""
    chance = random.Random(seed)
    days = sorted(chance.sample([0, 0, 0, 0, 1, 1, 1, 2, 2, 4, 7], chance.randint(3, 7)))
    period_of = {paper: chance.randrange(len(days)) for paper in "ABCDEFGHI"[: chance.randint(4, 9)]}
    enrollments = [
        {period_of[paper]: paper for paper in chance.sample(list(period_of), chance.randint(2, 4))}.values()
        for _ in range(chance.randint(3, 8))
    ]
    taken = [paper for papers in enrollments for paper in papers]
    together = [
        [paper for paper in chance.sample(taken, 3) if period_of[paper] == period_of[first]] + [first]
        for first in chance.sample(taken, chance.randint(0, 3))
    ]
    together = [group for group in together if len(set(group)) > 1]  # A group of one paper is refused.
    desks = max(Counter(period_of[paper] for paper in taken).values()) + chance.randint(0, 1)
    first_hall = chance.randint(0, desks)
    session = session_of(enrollments, days, [first_hall, desks - first_hall], together)
    return session, {paper: period_of[paper] for paper in taken}


def reach(session, paper, period, percent):
    """Returns the last period to start before a student with this extra time finishes."""
    _, finish = session.with_extra_time(paper, period, percent)
    return max(other for other in range(len(session.periods)) if session.starts(other) < finish)


def old_timetables(session):
    """Returns the old module's draft, and its timetable after single moves."""
    names = sorted({paper for papers in session.enrollments.values() for paper in papers})
    periods = range(len(session.periods))
    school = timetabler.School(
        len(names),
        [[names.index(paper) for paper in papers] for papers in session.enrollments.values()],
        [[names.index(paper) for paper in group] for group in session.together],
        [date.toordinal() for date, _, _ in session.periods],
        [sum(session.open_halls(period).values()) for period in periods],
        [[session.allows(name, period) for period in periods] for name in names],
        [
            (names.index(paper), names.index(following), [reach(session, paper, period, percent) for period in periods])
            for student, percent in session.extra
            for paper, following in itertools.permutations(session.enrollments[student], 2)
        ],
    )
    draft = timetabler.draft(school)
    return dict(zip(names, draft)), dict(zip(names, timetabler.improve(school, draft)))


def winner(session, *options):
    """Audits a run, and returns "old", "new" or "tie"."""
    published, stages = audit_run(session, *options)
    draft, old = old_timetables(session)
    assert stages[:2] == [session.burdens(draft), session.burdens(old)], "these columns are the old module's"
    old_score, new_score = score(session.burdens(old)), score(stages[2])
    assert score(session.burdens(published)) <= old_score, "it's never harder than the old timetable"
    if new_score < old_score:
        audit_exchanges(session, published)
        return "new"
    assert published == old, "the old timetable is printed as it is"
    return "old" if old_score < new_score else "tie"


def effect_of_extra_time(session, *options):
    """Audits a run with extra time, and returns "none", "replanned" or "no room"."""
    plain = dataclasses.replace(session, extra=())
    usual = audit_run(plain, *options)
    if not session.has_overlap(usual[0]):
        assert audit_run(session, *options) == usual, "extra time that overlaps nothing changes nothing"
        return "none"
    if has_timetable(session, {}):
        winner(session, *options)
        return "replanned"
    message = program.refusal(session, *options, exit_code=1)
    assert "extra time" in message, message
    return "no room"


def has_timetable(session, period_of):
    """Tries every way to place the papers that aren't in `period_of` yet."""
    placed = {student: [paper for paper in papers if paper in period_of] for student, papers in session.enrollments.items()}
    so_far = dataclasses.replace(session, enrollments=placed)
    if (
        any(len({period_of[paper] for paper in papers}) < len(papers) for papers in placed.values())
        or any(len({period_of[paper] for paper in group if paper in period_of}) > 1 for group in session.together)
        or not so_far.keeps_limits(period_of)
        or so_far.has_overlap(period_of)
    ):
        return False
    left = [paper for papers in session.enrollments.values() for paper in papers if paper not in period_of]
    return not left or any(has_timetable(session, {**period_of, left[0]: period}) for period in range(len(session.periods)))


# Single moves are strictly better on these, even after the default number of tries.
assert winner(session_of(["DEF", "ACD", "BF", "BEF"], days=[0, 0, 1, 1, 2, 2], halls=[2, 1])) == "old"
assert winner(session_of(["CE", "CD", "BD", "BCE", "CD", "BCD"], days=[0, 0, 1, 1, 2, 2], halls=[5])) == "old"

winners, limited_winners, effects = Counter(), Counter(), Counter()
for seed in range(300):
    session, timetable = random_session(seed)
    limited = made_up.with_limits(session, timetable, seed)
    stretched = made_up.with_extra(limited if seed % 3 == 0 else session, count=3, seed=seed, percents=PERCENTS)
    try:
        tries = "--tries", "0" if seed % 2 else "1000"
        winners[winner(session, *tries)] += 1
        limited_winners[winner(limited, *tries)] += 1
        if seed < 150:
            effects[effect_of_extra_time(stretched, *tries)] += 1
        if seed % 10 == 0:
            fixed = session.fixing(timetable, timetable)
            assert audit_run(fixed, *tries)[0] == timetable, "fixing every paper gives that timetable"
    except Exception as problem:
        problem.add_note(f"seed {seed}: {session}, or with limits, {limited}, or with extra time, {stretched}")
        raise
assert set(winners) == set(limited_winners) == {"old", "new", "tie"}, (winners, limited_winners)
assert set(effects) == {"none", "replanned", "no room"}, effects
