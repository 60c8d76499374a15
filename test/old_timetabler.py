#!/usr/bin/env python3
"""Tests the old Python timetabler by itself, against slow and obvious versions of its rules."""

import itertools
import pathlib
import random
import sys
import unittest

sys.dont_write_bytecode = True
sys.path.insert(0, str(pathlib.Path(__file__).resolve().parent.parent / "legacy"))
from timetabler import NoTimetable, School, draft, improve


def small_sessions(count):
    """Yields the arguments of Schools that are small enough to try every timetable.

    Each comes first with no limits, then with some desks closed and some periods ruled out, and then
    with extra time.
    """
    chance, limiter, stretcher = random.Random(1), random.Random(2), random.Random(3)
    for _ in range(count):
        papers = range(chance.randint(3, 6))
        enrollments = [chance.sample(papers, chance.randint(1, 3)) for _ in range(chance.randint(1, 6))]
        together = [chance.sample(papers, 2) for _ in range(chance.randint(0, 2))]
        days = sorted(chance.choices([0, 0, 1, 3], k=chance.randint(2, 4)))
        desks = chance.randint(2, 7)
        yield len(papers), enrollments, together, days, [desks] * len(days), [[True] * len(days) for _ in papers], []

        open_desks = [limiter.choice([desks, limiter.randint(0, desks)]) for _ in days]
        allowed = [[limiter.random() < 0.75 for _ in days] for _ in papers]
        yield len(papers), enrollments, together, days, open_desks, allowed, []

        overruns = [
            (*pair, [min(period + stretcher.choice([0, 0, 1, 2]), len(days) - 1) for period in range(len(days))])
            for taken in enrollments
            for pair in itertools.permutations(taken, 2)
            if stretcher.random() < 0.5
        ]
        yield len(papers), enrollments, together, days, [desks] * len(days), [[True] * len(days) for _ in papers], overruns


def is_sound(session, timetable):
    paper_count, enrollments, together, days, desks, allowed, overruns = session
    sat = [[timetable[paper] for paper in papers] for papers in enrollments]
    return (
        len(timetable) == paper_count
        and all(0 <= period < len(days) for period in timetable)
        and all(len(set(periods)) == len(periods) for periods in sat)
        and all(sum(period in periods for periods in sat) <= desks[period] for period in range(len(days)))
        and all(allowed[paper][period] for paper, period in enumerate(timetable))
        and all(len({timetable[paper] for paper in group}) == 1 for group in together)
        and not any(timetable[paper] < timetable[following] <= reach[timetable[paper]] for paper, following, reach in overruns)
    )


def hardship(session, timetable):
    _, enrollments, _, days, *_ = session
    total = 0
    for papers in enrollments:
        periods = sorted(timetable[paper] for paper in papers)
        for first, second in itertools.combinations(periods, 2):
            if days[second] == days[first]:
                total += 10 if second == first + 1 else 5
            elif days[second] == days[first] + 1:
                total += 1
        for day in set(days):
            total += 100 * max(sum(days[period] == day for period in periods) - 2, 0)
    return total


def draft_or_none(session):
    try:
        return draft(School(*session))
    except NoTimetable:
        return None


class Drafts(unittest.TestCase):
    def test_a_small_session_gets_a_sound_draft_whenever_one_exists(self):
        for session in small_sessions(400):
            timetable = draft_or_none(session)
            if timetable is None:
                every_timetable = itertools.product(range(len(session[3])), repeat=session[0])
                self.assertFalse(any(is_sound(session, each) for each in every_timetable), session)
            else:
                self.assertTrue(is_sound(session, timetable), session)

    def test_groups_with_a_paper_in_common_all_run_together(self):
        self.assertEqual(draft(School(5, [[0, 4]], [[0, 1], [2, 3], [1, 2]], [0, 0], [9, 9])), [0, 0, 0, 0, 1])

    def test_desks_are_packed_where_first_fit_fails(self):
        sizes = [4, 4, 3, 3, 3, 3]
        session = (6, [[paper] for paper, size in enumerate(sizes) for _ in range(size)], [], [0, 0], [10, 10], [[True, True]] * 6, [])
        self.assertTrue(is_sound(session, draft(School(*session))))

    def test_blocks_of_options_are_fitted_around_fixed_papers(self):
        """Each period has to take one whole block, and some of the blocks' papers are fixed."""
        periods, papers = range(15), range(60)
        for seed in range(20):
            chance = random.Random(seed)
            enrollments = [[block + 15 * chance.randrange(4) for block in chance.sample(periods, 5)] for _ in range(1500)]
            shares = [chance.choice([0, 0.8, 0.8, 1, 1, 1, 1, 1]) for _ in papers]
            allowed = [[period == paper % 15 or chance.random() < shares[paper] for period in periods] for paper in papers]
            session = (60, enrollments, [], list(periods), [1500] * 15, allowed, [])
            self.assertTrue(is_sound(session, draft(School(*session))), seed)

    def test_no_papers_need_no_periods(self):
        self.assertEqual(draft(School(0, [], [], [], [])), [])


class SingleMoves(unittest.TestCase):
    def test_the_result_is_sound_and_no_single_move_beats_it(self):
        for session in small_sessions(400):
            first = draft_or_none(session)
            if first is None:
                continue
            school = School(*session)
            last = improve(school, first)
            self.assertTrue(is_sound(session, last), session)
            self.assertLessEqual(hardship(session, last), hardship(session, first), session)
            for sitting, period in itertools.product(school.sittings, school.periods):
                moved = [period if school.sitting_of[paper] == sitting else at for paper, at in enumerate(last)]
                if is_sound(session, moved):
                    self.assertGreaterEqual(hardship(session, moved), hardship(session, last), session)

    def test_three_exams_on_one_day_are_spread_over_the_week(self):
        school = School(3, [[0, 1, 2]], [], [0, 0, 0, 2, 4], [1] * 5)
        self.assertEqual(draft(school), [0, 1, 2])
        self.assertEqual(improve(school, [0, 1, 2]), [3, 4, 2])


unittest.main()
