import random
import ./samples { periods_on, random_extra_session, session_of }

test "the extra time is rounded up to a whole minute" {
  (minutes, percent, total) =
    each((90, 25, 113), (120, 25, 150), (100, 7, 107), (20, 1, 21), (1, 1, 2), (1440, 100, 2880))
  expect time_allowed(Limits { minutes }, periods_on([0])[0], percent) == 1m * total
}

// The period is 90 minutes long.
expect time_allowed(Limits {}, periods_on([0])[0], 25) == 113m

// The periods start two hours apart, and 33% on 90 minutes gives just two hours.
test "extra time may end as the student's next exam starts, and no later" {
  session = session_of([[2], [0, 1]], days: [0, 0, 0], extra: [(0, 100), (1, 33)])
  expect find_overlap(session, [0, 1, 0]) is none

  longer = Session { ..session, extra: [Allowance { student: 1, percent: 34 }] }
  expect find_overlap(longer, [0, 1, 0]) == Overlap { student: 1, paper: 0, next: 1 }
  expect find_overlap(longer, [2, 1, 0]) == Overlap { student: 1, paper: 1, next: 0 }
  expect find_overlap(longer, [0, 2, 1]) is none
}

test "a short paper's extra time can fit where its period's wouldn't" {
  session = session_of([[0, 1]], days: [0, 0], extra: [(0, 100)])
  short = Session { ..session, limits: [Limits { minutes: 60 }, Limits {}] }
  expect find_overlap(short, [0, 1]) is none and find_overlap(short, [1, 0]) is not none
}

test "the overruns forbid just the timetables that have an overlap" (seed: u32) {
  (session, _) = random_extra_session(seed)
  overruns = list_overruns(session)
  var rng = random.new(seed)
  for _ in 0..20 {
    period_of: List<Size> = session.papers.map(_ => rng.below(session.periods.size))
    expect overruns.any(
      overrun => overrun.forbids(period_of[overrun.paper], period_of[overrun.next])
    ) == (find_overlap(session, period_of) is not none)
  }
}
