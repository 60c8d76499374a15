"""Makes up exam sessions, runs the built program on them, and audits what it prints.

The audit works from the printed page and the made-up enrollments, and shares no code with the program.
"""

import csv
import dataclasses
import datetime
import fractions
import itertools
import math
import os
import random
import re
import subprocess
from collections import Counter, defaultdict

MONDAY = datetime.date(2027, 5, 10)
TIMES = [("09:00", "11:00"), ("12:00", "14:00"), ("15:00", "17:00")]

# The hardship table's rows, in order, with their points.
BURDENS = {
    "Exams after a day's second": 100,
    "Pairs back to back": 10,
    "Other pairs on one day": 5,
    "Pairs on consecutive days": 1,
}


@dataclasses.dataclass
class Session:
    enrollments: dict  # each student's papers
    together: list  # groups of papers
    periods: list  # (date, start, end), in order of time
    halls: dict  # each hall's desks
    when: tuple = ()  # (paper, rule, from, to)
    lengths: tuple = ()  # (paper, minutes)
    closed: tuple = ()  # (hall, from, to)
    extra: tuple = ()  # (student, percent)

    def write(self):
        """Writes the files in the current folder, and returns the program's arguments."""
        tables = {
            "enrollments.csv": [("student", "paper")]
            + [(student, paper) for student, papers in self.enrollments.items() for paper in papers],
            "periods.csv": [("date", "start", "end"), *self.periods],
            "halls.csv": [("hall", "desks"), *self.halls.items()],
            "together.csv": [("group", "paper")]
            + [(at, paper) for at, group in enumerate(self.together) for paper in group],
        }
        arguments = ["enrollments.csv", "periods.csv", "halls.csv", "--together", "together.csv"]
        for option, header, rows in [
            ("when", ("paper", "rule", "from", "to"), self.when),
            ("lengths", ("paper", "minutes"), self.lengths),
            ("closed", ("hall", "from", "to"), self.closed),
            ("extra", ("student", "percent"), self.extra),
        ]:
            if rows:
                tables[f"{option}.csv"] = [header, *rows]
                arguments += [f"--{option}", f"{option}.csv"]
        for name, rows in tables.items():
            with open(name, "w", newline="") as file:
                csv.writer(file, lineterminator="\n").writerows(rows)
        return arguments

    def run(self, *options):
        command = [os.environ["PROGRAM"], *self.write(), *options]
        return subprocess.run(command, check=True, stdout=subprocess.PIPE, text=True).stdout

    def span(self, period):
        date, start, end = self.periods[period]
        return f"{date} {start}", f"{date} {end}"

    def overlaps(self, period, first, last):
        (start, end), (first, last) = self.span(period), with_times(first, last)
        return first < end and start < last

    def allows(self, paper, period):
        start, end = self.span(period)
        length = datetime.datetime.fromisoformat(end) - datetime.datetime.fromisoformat(start)
        only = [with_times(*span) for name, rule, *span in self.when if (name, rule) == (paper, "only")]
        return (
            (not only or any(first <= start and end <= last for first, last in only))
            and not any(self.overlaps(period, *span) for name, rule, *span in self.when if (name, rule) == (paper, "never"))
            and all(length.seconds >= 60 * minutes for name, minutes in self.lengths if name == paper)
        )

    def open_halls(self, period):
        closed = {hall for hall, *span in self.closed if self.overlaps(period, *span)}
        return {hall: desks for hall, desks in self.halls.items() if hall not in closed}

    def keeps_limits(self, period_of):
        """Returns whether each paper's period is allowed, and each period has enough open desks."""
        needed = Counter(period_of[paper] for papers in self.enrollments.values() for paper in papers)
        return all(self.allows(paper, period) for paper, period in period_of.items()) and all(
            desks <= sum(self.open_halls(period).values()) for period, desks in needed.items()
        )

    def starts(self, period):
        return datetime.datetime.fromisoformat(self.span(period)[0])

    def with_extra_time(self, paper, period, percent):
        """Returns a student's minutes for the paper, and when they finish."""
        start, end = map(datetime.datetime.fromisoformat, self.span(period))
        length = dict(self.lengths).get(paper, (end - start).seconds // 60)
        minutes = length + math.ceil(fractions.Fraction(length * percent, 100))
        return minutes, start + datetime.timedelta(minutes=minutes)

    def has_overlap(self, period_of):
        """Returns whether a student with extra time starts an exam before they've finished another."""
        for student, percent in self.extra:
            exams = sorted(
                (self.starts(period_of[paper]), self.with_extra_time(paper, period_of[paper], percent)[1])
                for paper in self.enrollments[student]
            )
            if any(start < finish for (_, finish), (start, _) in itertools.pairwise(exams)):
                return True
        return False

    def audit_extra_time(self, table, timetable, period_of):
        listed = defaultdict(list)
        for student, percent in dict(self.extra).items():
            for paper in self.enrollments[student]:
                listed[paper].append((student, percent))

        expected = [["Period", "Paper", "Student", "Minutes", "Finishes"]]
        for label, paper, *_ in timetable:
            for student, percent in listed[paper]:
                minutes, finish = self.with_extra_time(paper, period_of[paper], percent)
                expected.append([label, paper, student, str(minutes), f"{finish:%Y-%m-%d %H:%M}".removeprefix(label[:11])])
        assert table == expected, "each exam with extra time is shown once, in order, with its finish"
        assert not self.has_overlap(period_of), "nobody's extra time runs into their next exam"

    def fixing(self, papers, period_of):
        """Returns this session with these papers fixed where they are."""
        return dataclasses.replace(self, when=[*self.when, *((paper, "only", *self.span(period_of[paper])) for paper in papers)])

    def burdens(self, period_of):
        """Returns how often each of BURDENS falls on a student."""
        thirds = back_to_back = same_day = next_day = 0
        for papers in self.enrollments.values():
            periods = sorted(period_of[paper] for paper in papers)
            for first, second in itertools.combinations(periods, 2):
                apart = (self.periods[second][0] - self.periods[first][0]).days
                back_to_back += apart == 0 and second == first + 1
                same_day += apart == 0 and second > first + 1
                next_day += apart == 1
            thirds += sum(max(exams - 2, 0) for exams in Counter(self.periods[at][0] for at in periods).values())
        return [thirds, back_to_back, same_day, next_day]

    def audit_exchanges(self, period_of):
        """Checks that exchanging all the papers of two periods never lowers the score, within the limits."""
        points = score(self.burdens(period_of))
        for first, second in itertools.combinations(range(len(self.periods)), 2):
            moved = {first: second, second: first}
            exchanged = {paper: moved.get(period, period) for paper, period in period_of.items()}
            lower = score(self.burdens(exchanged))
            assert lower >= points or not self.keeps_limits(exchanged) or self.has_overlap(exchanged), f"exchanging periods {first} and {second} takes {points} points to {lower}"

    def audit(self, output):
        """Checks every rule, and returns the printed timetable, and each stage's printed count of each burden."""
        *tables, verdict = output.split("\n\n")
        (_, *timetable), (hall_names, *hall_totals), *extra_time, hardship = (
            [re.split(" {2,}", line) for line in table.splitlines()[1:]] for table in tables
        )
        labels = [f"{date} {start}-{end}" for date, start, end in self.periods]
        candidates = Counter(paper for papers in self.enrollments.values() for paper in papers)
        assert sorted(row[1] for row in timetable) == sorted(candidates), "each paper is listed once"

        period_of, seated = {}, defaultdict(Counter)
        for label, paper, count, halls in timetable:
            period_of[paper] = labels.index(label)
            seats = {hall: int(desks) for hall, desks in re.findall(r"(Hall \d+) \((\d+)\)", halls)}
            assert sum(seats.values()) == int(count) == candidates[paper], f"everyone in {paper} has a desk"
            seated[label].update(seats)

        for student, papers in self.enrollments.items():
            assert len({period_of[paper] for paper in papers}) == len(papers), f"{student} has no clash"
        for group in self.together:
            assert len({period_of[paper] for paper in group}) == 1, f"{group} run together"
        assert self.keeps_limits(period_of), "no limit is broken"

        assert [row[0] for row in hall_totals] == [*labels, "Desks"]
        for period, (label, *totals) in enumerate(hall_totals[:-1]):
            open_halls = self.open_halls(period)
            expected = [str(seated[label][hall]) if hall in open_halls else "closed" for hall in self.halls]
            assert totals == [*expected, str(seated[label].total())], f"the totals for {label} add up"
            assert all(count <= open_halls.get(hall, 0) for hall, count in seated[label].items()), f"{label} fits"

        assert hall_names == ["Period", *self.halls, "All halls"]
        assert [int(desks) for desks in hall_totals[-1][1:]] == [*self.halls.values(), sum(self.halls.values())]

        assert len(extra_time) == bool(self.extra), "there's a table of extra time just when someone has it"
        if self.extra:
            self.audit_extra_time(extra_time[0], timetable, period_of)

        return period_of, audit_hardship(hardship, verdict, self.burdens(period_of))


def with_times(first, last):
    """Returns a span's edges as text that sorts in order of time."""
    return f"{first} 00:00"[:16], f"{last} 24:00"[:16]


def with_limits(session, period_of, seed):
    """Returns the session with limits of every kind, all of which this timetable keeps."""
    chance = random.Random(seed)

    def random_span():
        first, last = sorted(chance.choices(range(len(session.periods)), k=2))
        last = min(last, first + 3)
        return session.span(first)[0][: chance.choice([10, 16])], session.span(last)[1][: chance.choice([10, 16])]

    # Some periods are cut to an hour, so that long papers don't fit them.
    periods = [(date, start, chance.choice([end, end, f"{int(start[:2]) + 1}:00"])) for date, start, end in session.periods]
    session = dataclasses.replace(session, periods=periods)
    session = session.fixing([paper for paper in period_of if chance.random() < 0.1], period_of)
    for paper, period in period_of.items():
        day = str(periods[period][0])
        rows = [(paper, "only", day, day)] * (chance.random() < 0.1) + [(paper, "never", *random_span())] * (chance.random() < 0.4)
        limited = dataclasses.replace(session, when=[*session.when, *rows], lengths=[*session.lengths, (paper, chance.choice([60, 60, 61, 120]))])
        if limited.allows(paper, period):
            session = limited

    needed = Counter(period_of[paper] for papers in session.enrollments.values() for paper in papers)
    for _ in periods:
        limited = dataclasses.replace(session, closed=[*session.closed, (chance.choice(list(session.halls)), *random_span())])
        if all(desks <= sum(limited.open_halls(period).values()) for period, desks in needed.items()):
            session = limited
    return session


def with_extra(session, share, seed):
    """Returns the session with extra time for this share of the students. Over 50% reaches the next period."""
    chance = random.Random(seed)
    students = chance.sample(list(session.enrollments), round(share * len(session.enrollments)))
    return dataclasses.replace(session, extra=[(student, chance.choice([25, 25, 25, 50, 100])) for student in students])


def score(counts):
    return sum(points * count for points, count in zip(BURDENS.values(), counts, strict=True))


def audit_hardship(table, verdict, printed_counts):
    """Checks that the printed timetable is the better one, and that the page says so. Returns each stage's counts."""
    header, *rows, totals = table
    assert header == ["Burden", "Points each", "Draft", "Single moves", "Chain swaps"]
    assert [(row[0], int(row[1])) for row in rows] == list(BURDENS.items())
    stages = [[int(row[column]) for row in rows] for column in (2, 3, 4)]
    draft, old, new = scores = [score(counts) for counts in stages]
    assert totals == ["Total score", *map(str, scores)], "each total is its column's points"
    assert max(old, new) <= draft, "neither stage makes the draft worse"

    if new < old:
        assert printed_counts == stages[2], "the timetable is the one from chain swaps"
        saved = "1 point" if old - new == 1 else f"{old - new:,} points"
        assert verdict == f"Published: the timetable from chain swaps, which saves {saved}.\n"
    else:
        assert printed_counts == stages[1], "the timetable is the old one"
        assert verdict == "Published: the old timetable, from single moves. Chain swaps did no better.\n"
    return stages


def numbered(halls):
    return {f"Hall {number}": desks for number, desks in enumerate(halls, 1)}


def weekday_periods(weekdays):
    dates = [MONDAY + datetime.timedelta(days=day // 5 * 7 + day % 5) for day in range(weekdays)]
    return [(date, start, end) for date in dates for start, end in TIMES]


def by_course(seed, courses, papers_per_course, students, papers_each, weekdays, halls):
    """Each student belongs to a course, and takes its two core papers and some of its options."""
    chance = random.Random(seed)
    papers = [[f"C{course:03}-{at:02}" for at in range(papers_per_course)] for course in range(courses)]

    # A course's last two papers are tiers of one subject, so they run together and nobody takes both.
    together = [course[-2:] for course in papers]
    enrollments = {}
    for student in range(students):
        course = chance.choice(papers)
        options = course[2:-2] + [chance.choice(course[-2:])]
        taken = course[:2] + chance.sample(options, papers_each - 2)
        if chance.random() < 0.1:  # Some swap a paper for one from another course.
            elsewhere = chance.choice(chance.choice(papers)[2:-2])
            taken[-1] = taken[-1] if elsewhere in taken else elsewhere
        enrollments[f"S{student}"] = taken

    return Session(enrollments, together, weekday_periods(weekdays), numbered(halls))


def school(seed=1):
    return by_course(seed, courses=5, papers_per_course=20, students=1500, papers_each=9, weekdays=10, halls=[400, 200, 90, 60])


def full_school():
    """Three years of 180 students each take seven papers, and every period uses 90% of the desks."""
    enrollments = {f"S{student}": [f"Y{student % 3}-{at}" for at in range(7)] for student in range(540)}
    return Session(enrollments, [], weekday_periods(7), numbered([120, 80]))


def school_with_options():
    """The same, but four of a student's papers are each chosen from a block of four."""
    chance = random.Random(1)
    enrollments = {
        f"S{student}": [f"Y{student % 3}-{at}" + (f"-{chance.randrange(4)}" if at >= 3 else "") for at in range(7)]
        for student in range(540)
    }
    return dataclasses.replace(full_school(), enrollments=enrollments)


def university(seed=1):
    return by_course(seed, courses=100, papers_per_course=15, students=30_000, papers_each=6, weekdays=12, halls=[600] * 10)
