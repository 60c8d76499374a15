"""Audits what the program prints, from the page and the session alone."""

import itertools
import re
from collections import Counter, defaultdict

from . import program
from .model import BURDENS, score


def audit_run(session, *options):
    """Runs the program, and returns what `audit_page` does for its page."""
    return audit_page(session, program.run(session, *options))


def audit_page(session, output):
    """Checks every rule, and returns the printed timetable, and each stage's printed count of each burden."""
    *tables, verdict = output.split("\n\n")
    (_, *timetable), (hall_names, *hall_totals), *extra_time, hardship = (
        [re.split(" {2,}", line) for line in table.splitlines()[1:]] for table in tables
    )
    labels = [f"{date} {start}-{end}" for date, start, end in session.periods]
    candidates = Counter(paper for papers in session.enrollments.values() for paper in papers)
    assert sorted(row[1] for row in timetable) == sorted(candidates), "each paper is listed once"

    period_of, seated = {}, defaultdict(Counter)
    for label, paper, count, halls in timetable:
        period_of[paper] = labels.index(label)
        seats = {hall: int(desks) for hall, desks in re.findall(r"(Hall \d+) \((\d+)\)", halls)}
        assert sum(seats.values()) == int(count) == candidates[paper], f"everyone in {paper} has a desk"
        seated[label].update(seats)

    for student, papers in session.enrollments.items():
        assert len({period_of[paper] for paper in papers}) == len(papers), f"{student} has no clash"
    for group in session.together:
        assert len({period_of[paper] for paper in group}) == 1, f"{group} run together"
    assert session.keeps_limits(period_of), "no limit is broken"

    assert [row[0] for row in hall_totals] == [*labels, "Desks"]
    for period, (label, *totals) in enumerate(hall_totals[:-1]):
        open_halls = session.open_halls(period)
        expected = [str(seated[label][hall]) if hall in open_halls else "closed" for hall in session.halls]
        assert totals == [*expected, str(seated[label].total())], f"the totals for {label} add up"
        assert all(count <= open_halls.get(hall, 0) for hall, count in seated[label].items()), f"{label} fits"

    assert hall_names == ["Period", *session.halls, "All halls"]
    assert [int(desks) for desks in hall_totals[-1][1:]] == [*session.halls.values(), sum(session.halls.values())]

    assert len(extra_time) == bool(session.extra), "there's a table of extra time just when someone has it"
    if session.extra:
        audit_extra_time(session, extra_time[0], timetable, period_of)

    return period_of, audit_hardship(hardship, verdict, session.burdens(period_of))


def audit_extra_time(session, table, timetable, period_of):
    listed = defaultdict(list)
    for student, percent in dict(session.extra).items():
        for paper in session.enrollments[student]:
            listed[paper].append((student, percent))

    expected = [["Period", "Paper", "Student", "Minutes", "Finishes"]]
    for label, paper, *_ in timetable:
        for student, percent in listed[paper]:
            minutes, finish = session.with_extra_time(paper, period_of[paper], percent)
            expected.append([label, paper, student, str(minutes), f"{finish:%Y-%m-%d %H:%M}".removeprefix(label[:11])])
    assert table == expected, "each exam with extra time is shown once, in order, with its finish"
    assert not session.has_overlap(period_of), "nobody's extra time runs into their next exam"


def audit_hardship(table, verdict, printed_counts):
    """Checks that the printed timetable is the better one, and that the page says so. Returns each stage's counts."""
    header, *rows, totals = table
    assert header == ["Burden", "Points each", "Draft", "Single moves", "Chain swaps"]
    assert [(row[0], int(row[1])) for row in rows] == list(BURDENS.items())
    stages = [[int(row[column]) for row in rows] for column in (2, 3, 4)]
    draft, old, new = scores = [score(counts) for counts in stages]
    assert totals == ["Total score", *map(str, scores)], "each total is its column's points"
    assert max(old, new) <= draft, "neither stage makes the draft worse"

    if new < old:
        assert printed_counts == stages[2], "the timetable is the one from chain swaps"
        saved = "1 point" if old - new == 1 else f"{old - new:,} points"
        assert verdict == f"Published: the timetable from chain swaps, which saves {saved}.\n"
    else:
        assert printed_counts == stages[1], "the timetable is the old one"
        assert verdict == "Published: the old timetable, from single moves. Chain swaps did no better.\n"
    return stages


def audit_exchanges(session, period_of):
    """Checks that exchanging all the papers of two periods never lowers the score, within the limits."""
    points = score(session.burdens(period_of))
    for first, second in itertools.combinations(range(len(session.periods)), 2):
        moved = {first: second, second: first}
        exchanged = {paper: moved.get(period, period) for paper, period in period_of.items()}
        lower = score(session.burdens(exchanged))
        assert lower >= points or not session.keeps_limits(exchanged) or session.has_overlap(exchanged), f"exchanging periods {first} and {second} takes {points} points to {lower}"
