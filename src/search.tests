import ./hardship { recount }
import ./samples {
  exchanged, random_extra_session, random_limited_session, random_session, session_of,
}
import ./timetable { find_breach }

test "the result is sound, no harder than the draft, and no swap improves it" (
  seed: u32,
  tries: u8,
) {
  (session, draft) =
    each(random_session(seed), random_limited_session(seed), random_extra_session(seed))
  spread = spread_out(session, draft, tries)
  expect find_breach(session, spread) is none
  expect recount(session, spread).score() <= recount(session, draft).score()

  var board = Board(session, spread)
  for sitting in 0..board.sitting_count() {
    for target in 0..board.period_count() {
      if board.propose(sitting, target) is some(swap) { expect swap.change >= 0 }
    }
  }
}

test "no exchange of two whole periods lowers the result's score, by a full recount" (
  seed: u32,
  tries: u8,
) {
  (session, draft) =
    each(random_session(seed), random_limited_session(seed), random_extra_session(seed))
  spread = spread_out(session, draft, each(0, Size(tries)))
  score = recount(session, spread).score()
  for second in 0..session.periods.size {
    for first in 0..second {
      other = exchanged(spread, first, second)
      if find_breach(session, other) is none { expect recount(session, other).score() >= score }
    }
  }
}

expect spread_out(session_of([], days: []), [], tries: 9) == []

test "more tries never end worse than none, and sometimes get out of a dead end" {
  var escapes = 0
  for seed in 0..200 {
    (session, draft) = random_session(u32(seed))
    greedy = recount(session, spread_out(session, draft, tries: 0)).score()
    annealed = recount(session, spread_out(session, draft, tries: 1000)).score()
    expect annealed <= greedy
    if annealed < greedy { escapes += 1 }
  }

  expect escapes > 0
}
