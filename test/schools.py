"""Makes up exam sessions, runs the built program on them, and audits what it prints.

The audit works from the printed page and the made-up enrollments, and shares no code with the program.
"""

import csv
import datetime
import itertools
import os
import random
import re
import subprocess
from collections import Counter, defaultdict

TIMES = [("09:00", "11:00"), ("12:00", "14:00"), ("15:00", "17:00")]


class Session:
    """Each student belongs to a course, and takes its two core papers and some of its options."""

    def __init__(self, seed, courses, papers_per_course, students, papers_each, weekdays, halls):
        chance = random.Random(seed)
        papers = [[f"C{course:03}-{at:02}" for at in range(papers_per_course)] for course in range(courses)]

        # A course's last two papers are tiers of one subject, so they run together and nobody takes both.
        self.together = [course[-2:] for course in papers]
        self.enrollments = {}
        for student in range(students):
            course = chance.choice(papers)
            options = course[2:-2] + [chance.choice(course[-2:])]
            taken = course[:2] + chance.sample(options, papers_each - 2)
            if chance.random() < 0.1:  # Some swap a paper for one from another course.
                elsewhere = chance.choice(chance.choice(papers)[2:-2])
                taken[-1] = taken[-1] if elsewhere in taken else elsewhere
            self.enrollments[f"S{student}"] = taken

        monday = datetime.date(2027, 5, 10)
        dates = [monday + datetime.timedelta(days=day // 5 * 7 + day % 5) for day in range(weekdays)]
        self.periods = [(date, start, end) for date in dates for start, end in TIMES]
        self.halls = {f"Hall {number}": desks for number, desks in enumerate(halls, 1)}

    def write(self):
        """Writes the four files in the current folder, and returns the program's arguments."""
        tables = {
            "enrollments.csv": [("student", "paper")]
            + [(student, paper) for student, papers in self.enrollments.items() for paper in papers],
            "periods.csv": [("date", "start", "end"), *self.periods],
            "halls.csv": [("hall", "desks"), *self.halls.items()],
            "together.csv": [("group", "paper")] + [(group[0], paper) for group in self.together for paper in group],
        }
        for name, rows in tables.items():
            with open(name, "w", newline="") as file:
                csv.writer(file, lineterminator="\n").writerows(rows)
        return ["enrollments.csv", "periods.csv", "halls.csv", "--together", "together.csv"]

    def run(self):
        return subprocess.run([os.environ["PROGRAM"], *self.write()], check=True, stdout=subprocess.PIPE, text=True).stdout

    def hardship(self, period_of):
        total = 0
        for papers in self.enrollments.values():
            periods = sorted(period_of[paper] for paper in papers)
            for first, second in itertools.combinations(periods, 2):
                apart = (self.periods[second][0] - self.periods[first][0]).days
                total += {0: 10 if second == first + 1 else 5, 1: 1}.get(apart, 0)
            total += sum(100 * max(exams - 2, 0) for exams in Counter(self.periods[at][0] for at in periods).values())
        return total

    def audit(self, output):
        """Checks every rule, and returns the printed timetable's score and each stage's printed score."""
        timetable, hall_totals, hardship = (
            [re.split(" {2,}", line) for line in section.splitlines()[2:]] for section in output.split("\n\n")[:3]
        )
        labels = [f"{date} {start}-{end}" for date, start, end in self.periods]
        candidates = Counter(paper for papers in self.enrollments.values() for paper in papers)
        assert sorted(row[1] for row in timetable) == sorted(candidates), "each paper is listed once"

        period_of, seated = {}, defaultdict(Counter)
        for label, paper, count, halls in timetable:
            period_of[paper] = labels.index(label)
            seats = {hall: int(desks) for hall, desks in re.findall(r"(Hall \d+) \((\d+)\)", halls)}
            assert sum(seats.values()) == int(count) == candidates[paper], f"everyone in {paper} has a desk"
            seated[label].update(seats)

        for student, papers in self.enrollments.items():
            assert len({period_of[paper] for paper in papers}) == len(papers), f"{student} has no clash"
        for group in self.together:
            assert len({period_of[paper] for paper in group}) == 1, f"{group} run together"

        assert [row[0] for row in hall_totals] == [*labels, "Desks"]
        for label, *totals in hall_totals[:-1]:
            expected = [seated[label][hall] for hall in self.halls]
            assert [int(total) for total in totals] == [*expected, sum(expected)], f"the totals for {label} add up"
            assert all(seated[label][hall] <= desks for hall, desks in self.halls.items()), f"{label} fits"

        return self.hardship(period_of), [int(score) for score in hardship[-1][1:]]


def school(seed=1):
    return Session(seed, courses=5, papers_per_course=20, students=1500, papers_each=9, weekdays=10, halls=[400, 200, 90, 60])


def university(seed=1):
    return Session(seed, courses=100, papers_per_course=15, students=30_000, papers_each=6, weekdays=12, halls=[600] * 10)
