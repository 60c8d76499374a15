"""An exam session, with a slow and obvious model of its rules that shares no code with the program.

A timetable is a dict, `period_of`, that gives each paper's position in `periods`.
"""

import dataclasses
import datetime
import fractions
import itertools
import math
from collections import Counter

# The hardship table's rows, in order, with their points.
BURDENS = {
    "Exams after a day's second": 100,
    "Pairs back to back": 10,
    "Other pairs on one day": 5,
    "Pairs on consecutive days": 1,
}


@dataclasses.dataclass
class Session:
    enrollments: dict  # each student's papers
    together: list  # groups of papers
    periods: list  # (date, start, end), in order of time
    halls: dict  # each hall's desks
    when: tuple = ()  # (paper, rule, from, to)
    lengths: tuple = ()  # (paper, minutes)
    closed: tuple = ()  # (hall, from, to)
    extra: tuple = ()  # (student, percent)

    def span(self, period):
        date, start, end = self.periods[period]
        return f"{date} {start}", f"{date} {end}"

    def overlaps(self, period, first, last):
        (start, end), (first, last) = self.span(period), with_times(first, last)
        return first < end and start < last

    def allows(self, paper, period):
        start, end = self.span(period)
        length = datetime.datetime.fromisoformat(end) - datetime.datetime.fromisoformat(start)
        only = [with_times(*span) for name, rule, *span in self.when if (name, rule) == (paper, "only")]
        return (
            (not only or any(first <= start and end <= last for first, last in only))
            and not any(self.overlaps(period, *span) for name, rule, *span in self.when if (name, rule) == (paper, "never"))
            and all(length.seconds >= 60 * minutes for name, minutes in self.lengths if name == paper)
        )

    def open_halls(self, period):
        closed = {hall for hall, *span in self.closed if self.overlaps(period, *span)}
        return {hall: desks for hall, desks in self.halls.items() if hall not in closed}

    def keeps_limits(self, period_of):
        """Returns whether each paper's period is allowed, and each period has enough open desks."""
        needed = Counter(period_of[paper] for papers in self.enrollments.values() for paper in papers)
        return all(self.allows(paper, period) for paper, period in period_of.items()) and all(
            desks <= sum(self.open_halls(period).values()) for period, desks in needed.items()
        )

    def starts(self, period):
        return datetime.datetime.fromisoformat(self.span(period)[0])

    def with_extra_time(self, paper, period, percent):
        """Returns a student's minutes for the paper, and when they finish."""
        start, end = map(datetime.datetime.fromisoformat, self.span(period))
        length = dict(self.lengths).get(paper, (end - start).seconds // 60)
        minutes = length + math.ceil(fractions.Fraction(length * percent, 100))
        return minutes, start + datetime.timedelta(minutes=minutes)

    def has_overlap(self, period_of):
        """Returns whether a student with extra time starts an exam before they've finished another."""
        for student, percent in self.extra:
            exams = sorted(
                (self.starts(period_of[paper]), self.with_extra_time(paper, period_of[paper], percent)[1])
                for paper in self.enrollments[student]
            )
            if any(start < finish for (_, finish), (start, _) in itertools.pairwise(exams)):
                return True
        return False

    def burdens(self, period_of):
        """Returns how often each of BURDENS falls on a student."""
        thirds = back_to_back = same_day = next_day = 0
        for papers in self.enrollments.values():
            periods = sorted(period_of[paper] for paper in papers)
            for first, second in itertools.combinations(periods, 2):
                apart = (self.periods[second][0] - self.periods[first][0]).days
                back_to_back += apart == 0 and second == first + 1
                same_day += apart == 0 and second > first + 1
                next_day += apart == 1
            thirds += sum(max(exams - 2, 0) for exams in Counter(self.periods[at][0] for at in periods).values())
        return [thirds, back_to_back, same_day, next_day]

    def fixing(self, papers, period_of):
        """Returns this session with these papers fixed where they are."""
        return dataclasses.replace(self, when=[*self.when, *((paper, "only", *self.span(period_of[paper])) for paper in papers)])


def with_times(first, last):
    """Returns a span's edges as text that sorts in order of time."""
    return f"{first} 00:00"[:16], f"{last} 24:00"[:16]


def score(counts):
    return sum(points * count for points, count in zip(BURDENS.values(), counts, strict=True))
