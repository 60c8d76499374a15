"""Makes up schools and a university, and adds limits or extra time to a session."""

import dataclasses
import datetime
import random
from collections import Counter

from .model import Session

MONDAY = datetime.date(2027, 5, 10)
TIMES = [("09:00", "11:00"), ("12:00", "14:00"), ("15:00", "17:00")]


def numbered(halls):
    return {f"Hall {number}": desks for number, desks in enumerate(halls, 1)}


def weekday_periods(weekdays):
    dates = [MONDAY + datetime.timedelta(days=day // 5 * 7 + day % 5) for day in range(weekdays)]
    return [(date, start, end) for date in dates for start, end in TIMES]


def by_course(seed, courses, papers_per_course, students, papers_each, weekdays, halls):
    """Each student belongs to a course, and takes its two core papers and some of its options."""
    chance = random.Random(seed)
    papers = [[f"C{course:03}-{at:02}" for at in range(papers_per_course)] for course in range(courses)]

    # A course's last two papers are tiers of one subject, so they run together and nobody takes both.
    together = [course[-2:] for course in papers]
    enrollments = {}
    for student in range(students):
        course = chance.choice(papers)
        options = course[2:-2] + [chance.choice(course[-2:])]
        taken = course[:2] + chance.sample(options, papers_each - 2)
        if chance.random() < 0.1:  # Some swap a paper for one from another course.
            elsewhere = chance.choice(chance.choice(papers)[2:-2])
            taken[-1] = taken[-1] if elsewhere in taken else elsewhere
        enrollments[f"S{student}"] = taken

    return Session(enrollments, together, weekday_periods(weekdays), numbered(halls))


def school(seed=1):
    return by_course(seed, courses=5, papers_per_course=20, students=1500, papers_each=9, weekdays=10, halls=[400, 200, 90, 60])


def full_school():
    """Three years of 180 students each take seven papers, and every period uses 90% of the desks."""
    enrollments = {f"S{student}": [f"Y{student % 3}-{at}" for at in range(7)] for student in range(540)}
    return Session(enrollments, [], weekday_periods(7), numbered([120, 80]))


def school_with_options():
    """Like `full_school`, but four of a student's papers are each chosen from a block of four."""
    chance = random.Random(1)
    enrollments = {
        f"S{student}": [f"Y{student % 3}-{at}" + (f"-{chance.randrange(4)}" if at >= 3 else "") for at in range(7)]
        for student in range(540)
    }
    return dataclasses.replace(full_school(), enrollments=enrollments)


def university(seed=1):
    return by_course(seed, courses=100, papers_per_course=15, students=30_000, papers_each=6, weekdays=12, halls=[600] * 10)


def with_limits(session, period_of, seed):
    """Returns the session with limits of every kind, all of which this timetable keeps."""
    chance = random.Random(seed)

    def random_span():
        first, last = sorted(chance.choices(range(len(session.periods)), k=2))
        last = min(last, first + 3)
        return session.span(first)[0][: chance.choice([10, 16])], session.span(last)[1][: chance.choice([10, 16])]

    # Some periods are cut to an hour, so that long papers don't fit them.
    periods = [(date, start, chance.choice([end, end, f"{int(start[:2]) + 1}:00"])) for date, start, end in session.periods]
    session = dataclasses.replace(session, periods=periods)
    session = session.fixing([paper for paper in period_of if chance.random() < 0.1], period_of)
    for paper, period in period_of.items():
        day = str(periods[period][0])
        rows = [(paper, "only", day, day)] * (chance.random() < 0.1) + [(paper, "never", *random_span())] * (chance.random() < 0.4)
        limited = dataclasses.replace(session, when=[*session.when, *rows], lengths=[*session.lengths, (paper, chance.choice([60, 60, 61, 120]))])
        if limited.allows(paper, period):
            session = limited

    needed = Counter(period_of[paper] for papers in session.enrollments.values() for paper in papers)
    for _ in periods:
        limited = dataclasses.replace(session, closed=[*session.closed, (chance.choice(list(session.halls)), *random_span())])
        if all(desks <= sum(limited.open_halls(period).values()) for period, desks in needed.items()):
            session = limited
    return session


def with_extra(session, count, seed, percents=(25, 25, 25, 50, 100)):
    """Returns the session with extra time for this many students. Over 50% of one of TIMES reaches the next."""
    chance = random.Random(seed)
    students = chance.sample(list(session.enrollments), count)
    return dataclasses.replace(session, extra=[(student, chance.choice(percents)) for student in students])
