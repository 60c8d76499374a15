import random
import ./samples { exchanged, random_limited_session, session_of }

test "a timetable whose periods were shuffled is fitted to its limits again" (seed: u32) {
  (session, sound) = random_limited_session(seed)
  var rng = random.new(seed), shuffled = copy sound
  for period in 0..session.periods.size {
    shuffled = exchanged(shuffled, period, rng.below(session.periods.size))
  }

  expect reorder_periods(session, shuffled) is some(reordered)
    and find_breach(session, reordered) is none
}

test "papers that share a period aren't parted to meet their limits" {
  session = session_of([[0], [1]], days: [0, 1], only: [(0, 0), (1, 1)])
  expect reorder_periods(session, [0, 0]) is none
}

test "an order that has no room for extra time isn't returned" {
  session = session_of([[0, 1]], days: [0, 0, 1], only: [(0, 0), (1, 1)], extra: [(0, 50)])
  expect reorder_periods(session.without_extra_time(), [0, 2]) == some([0, 1])
  expect reorder_periods(session, [0, 2]) is none
}
