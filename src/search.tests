import ./hardship { recount }
import ./samples { random_session, session_of }
import ./timetable { find_breach }

test "the result is sound, no harder than the draft, and no swap improves it" (seed: u32) {
  (session, draft) = random_session(seed)
  spread = spread_out(session, draft)
  expect find_breach(session, spread) is none
  expect recount(session, spread).score() <= recount(session, draft).score()

  var board = Board(session, spread)
  for sitting in 0..board.sitting_count() {
    for target in 0..board.period_count() {
      if board.propose(sitting, target) is some(swap) { expect swap.change >= 0 }
    }
  }
}

expect spread_out(session_of([], days: []), []) == []
