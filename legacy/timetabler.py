"""The school's old exam timetabler.

Papers are numbered from 0, and so are periods, in order of time. A timetable is a list that gives
each paper's period. `draft` makes one, and `improve` then moves one exam at a time.
"""

import random
from collections import Counter

# How many placements the draft may make for each sitting before it gives up.
PLACEMENTS_PER_SITTING = 200

# A student's hardship points.
THIRD_IN_A_DAY = 100  # for each exam after the second on one day
BACK_TO_BACK = 10  # for two exams in neighboring periods of one day
SAME_DAY = 5  # for any other two on one day
NEXT_DAY = 1  # for two on consecutive days


class NoTimetable(Exception):
    """The draft gave up. A timetable may exist all the same."""


class School:
    """An exam session, with its papers merged into sittings: papers that run at the same time.

    `enrollments` has each student's papers, `together` has groups of papers that must run together,
    `days` has each period's calendar day as a number, and `desks` has each period's total in the
    halls that are open. `allowed[paper][period]` says whether a paper may run in a period, and
    without it any paper may run in any. Each of `overruns` is (paper, next, reach), for a student
    with extra time: if `paper` is in period p, `next` can't be in any after p up to `reach[p]`.
    """

    def __init__(self, paper_count, enrollments, together, days, desks, allowed=(), overruns=()):
        self.days = list(days)
        self.desks = list(desks)
        self.sitting_of = merge_papers(paper_count, together)
        self.sittings = range(len(set(self.sitting_of)))
        self.periods = range(len(self.days))
        self.candidates = [[] for _ in self.sittings]

        # shared[a][b] is the number of students who are in both sittings.
        self.shared = [Counter() for _ in self.sittings]
        for student, papers in enumerate(enrollments):
            sittings = [self.sitting_of[paper] for paper in papers]
            if len(set(sittings)) < len(sittings):
                raise NoTimetable("a student takes two papers that must run together")
            for sitting in sittings:
                self.candidates[sitting].append(student)
                self.shared[sitting].update(other for other in sittings if other != sitting)

        self.sizes = [len(students) for students in self.candidates]

        # The periods that all of a sitting's papers may run in, and that have enough desks for it.
        self.suitable = [[p for p in self.periods if self.desks[p] >= size] for size in self.sizes]
        for paper, is_allowed in enumerate(allowed):
            sitting = self.sitting_of[paper]
            self.suitable[sitting] = [p for p in self.suitable[sitting] if is_allowed[p]]

        # reach[a][b][p] is the last period that extra time keeps sitting b out of, if sitting a is in p.
        self.reach = [{} for _ in self.sittings]
        for paper, following, reach in overruns:
            first, second = self.sitting_of[paper], self.sitting_of[following]
            self.reach[first][second] = list(map(max, reach, self.reach[first].get(second, self.periods)))
            self.reach[second].setdefault(first, self.periods)

    def overlap(self, sitting, period, rival, other):
        """Returns whether extra time in either sitting would run into the other. `rival` is one of reach[sitting]."""
        return period < other <= self.reach[sitting][rival][period] or other < period <= self.reach[rival][sitting][other]

    def too_close(self, sitting, period):
        """Returns each (rival, period) that extra time rules out while this sitting is in this period."""
        return [(rival, p) for rival in self.reach[sitting] for p in self.periods if self.overlap(sitting, period, rival, p)]

    def by_paper(self, period_of_sitting):
        return [period_of_sitting[sitting] for sitting in self.sitting_of]


def merge_papers(paper_count, together):
    """Returns each paper's sitting. Groups that have a paper in common are one sitting."""
    labels = list(range(paper_count))
    for group in together:
        merged = {labels[paper] for paper in group}
        label = min(merged, default=None)
        labels = [label if each in merged else each for each in labels]
    numbers = {}
    return [numbers.setdefault(label, len(numbers)) for label in labels]


def draft(school):
    """Returns a timetable that keeps every rule and limit, paying no attention to hardship.

    The sitting with the fewest periods left goes next, in the first period that suits it. If none
    does, it bumps other sittings out of a period, and those wait for another turn.
    """
    if not all(school.suitable):
        raise NoTimetable("a sitting fits in no period")

    chance = random.Random(0)
    period_of = [None] * len(school.sittings)
    placed = [set() for _ in school.periods]
    free_desks = list(school.desks)
    # Each sitting's rivals, counted by period. A period that doesn't suit it has one that never leaves.
    blocked = [Counter(set(school.periods).difference(periods)) for periods in school.suitable]
    times_bumped = [0] * len(school.sittings)
    is_fixed = [len(periods) == 1 for periods in school.suitable]  # If bumped, it could only come back.
    waiting = set(school.sittings)

    def place(sitting, period):
        waiting.remove(sitting)
        period_of[sitting] = period
        placed[period].add(sitting)
        free_desks[period] -= school.sizes[sitting]
        for rival in school.shared[sitting]:
            blocked[rival][period] += 1
        for rival, other in school.too_close(sitting, period):
            blocked[rival][other] += 1

    def bump(sitting):
        period = period_of[sitting]
        waiting.add(sitting)
        times_bumped[sitting] += 1
        placed[period].remove(sitting)
        free_desks[period] += school.sizes[sitting]
        for rival in school.shared[sitting]:
            blocked[rival][period] -= 1
            if not blocked[rival][period]:
                del blocked[rival][period]
        for rival, other in school.too_close(sitting, period):
            blocked[rival][other] -= 1
            if not blocked[rival][other]:
                del blocked[rival][other]

    def in_the_way(sitting, period):
        rivals = [other for other in placed[period] if other in school.shared[sitting]]
        room = free_desks[period] + sum(school.sizes[rival] for rival in rivals)
        if room < school.sizes[sitting]:
            others = sorted(placed[period].difference(rivals), key=lambda other: (is_fixed[other], times_bumped[other], other))
            for other in others:
                rivals.append(other)
                room += school.sizes[other]
                if room >= school.sizes[sitting]:
                    break
        for rival in school.reach[sitting]:
            if rival not in waiting and school.overlap(sitting, period, rival, period_of[rival]):
                rivals.append(rival)
        return rivals

    def urgency(sitting):
        return len(blocked[sitting]), school.sizes[sitting], -sitting

    def disruption(sitting, period):
        # A sitting gets dearer each time it's bumped, so that two can't bump each other forever.
        bumped = in_the_way(sitting, period)
        return any(is_fixed[other] for other in bumped), sum(1 + times_bumped[other] for other in bumped), chance.random()

    for _ in range(PLACEMENTS_PER_SITTING * len(school.sittings)):
        if not waiting:
            break
        sitting = max(waiting, key=urgency)
        size = school.sizes[sitting]
        period = next((p for p in school.periods if p not in blocked[sitting] and free_desks[p] >= size), None)
        if period is None:
            period = min(school.suitable[sitting], key=lambda p: disruption(sitting, p))
            for other in in_the_way(sitting, period):
                bump(other)
        place(sitting, period)

    if waiting:
        raise NoTimetable("some papers couldn't be placed")
    return school.by_paper(period_of)


def pair_points(days, first, second):
    """Returns the hardship of sitting exams in both of two different periods."""
    if days[first] == days[second]:
        return BACK_TO_BACK if abs(first - second) == 1 else SAME_DAY
    return NEXT_DAY if abs(days[first] - days[second]) == 1 else 0


def improve(school, timetable):
    """Moves one sitting at a time to its best free period, until no such move lowers hardship."""
    days = school.days
    points = [[pair_points(days, first, second) for second in school.periods] for first in school.periods]
    period_of = [None] * len(school.sittings)
    for paper, period in enumerate(timetable):
        period_of[school.sitting_of[paper]] = period

    free_desks = list(school.desks)
    exams_on = {day: Counter() for day in days}  # Each day's exams, counted by student.

    def place(sitting, period):
        period_of[sitting] = period
        free_desks[period] -= school.sizes[sitting]
        exams_on[days[period]].update(school.candidates[sitting])

    def lift(sitting):
        free_desks[period_of[sitting]] += school.sizes[sitting]
        exams_on[days[period_of[sitting]]].subtract(school.candidates[sitting])

    def best_period(sitting):
        """Chooses a period for a sitting that has been lifted. A tie leaves it where it was."""
        busy = Counter()  # The other exams of this sitting's candidates, counted by period.
        for rival, students in school.shared[sitting].items():
            busy[period_of[rival]] += students

        def added_hardship(period):
            exams = exams_on[days[period]]
            thirds = sum(exams[student] >= 2 for student in school.candidates[sitting])
            return THIRD_IN_A_DAY * thirds + sum(points[period][other] * count for other, count in busy.items())

        free = [p for p in school.suitable[sitting] if p not in busy and free_desks[p] >= school.sizes[sitting]]
        for rival in school.reach[sitting]:
            free = [p for p in free if not school.overlap(sitting, p, rival, period_of[rival])]
        return min(free, key=lambda period: (added_hardship(period), period != period_of[sitting]))

    for sitting in school.sittings:
        place(sitting, period_of[sitting])

    has_moved = True
    while has_moved:
        has_moved = False
        for sitting in school.sittings:
            lift(sitting)
            period = best_period(sitting)
            has_moved = has_moved or period != period_of[sitting]
            place(sitting, period)

    return school.by_paper(period_of)
