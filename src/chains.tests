import random
import ./hardship { recount }
import ./samples {
  exchanged, random_extra_session, random_limited_session, random_session, session_of,
}
import ./timetable { find_breach }

test "a chain takes in its rivals' rivals, and leaves other papers alone" {
  session = session_of([[0, 1], [1, 2], [3], [0, 4]], days: [0, 1, 1])
  var board = Board(session, [0, 1, 0, 0, 2])
  swap = board.propose(0, 1) else panic("there are desks to spare")
  expect swap.change == 10 - 1
  board.apply(swap)
  expect board.timetable() == [1, 0, 1, 0, 2]
}

test "a swap is refused if either period would run out of desks" {
  session = session_of([[0, 1], [0], [2]], days: [0, 1], halls: [2])
  var board = Board(session, [0, 1, 1])
  expect board.propose(0, 1) is none and board.propose(1, 0) is none
}

test "a swap or an exchange is refused if any paper in it would break a limit" {
  session = session_of([[0, 1], [2]], days: [0, 1, 2], only: [(1, 1)])
  var board = Board(session, [0, 1, 0])
  expect board.propose(0, 1) is none and board.propose_exchange(0, 1) is none
  expect board.propose(2, 1) is not none and board.propose_exchange(0, 2) is not none
}

test "an exchange is refused if a closed hall leaves too few desks" {
  session = session_of([[0], [1]], days: [0, 1], halls: [1, 1], closed: [(0, 1)])
  expect Board(session, [0, 0]).propose_exchange(0, 1) is none
  expect Board(session, [0, 1]).propose_exchange(0, 1) is not none
}

test "a swap or an exchange is refused if extra time would run into a student's next exam" {
  session = session_of([[0, 1]], days: [0, 0, 0, 1], extra: [(0, 50)])
  var board = Board(session, [0, 2])
  expect board.propose(0, 1) is none and board.propose(1, 1) is none
  expect board.propose_exchange(0, 1) is none
  expect board.propose(0, 2) is not none and board.propose_exchange(0, 3) is not none
}

// The model: papers are linked if they share a student or a group, and all that's linked to `first`
// within the two periods changes sides.
fn plain_swap(session: Session, period_of: [Size], first: Size, target: Size) -> List<Size> {
  origin = period_of[first]
  links = session.students.map(student => student.papers) + session.together
  var moving = Set.of([first])
  for _ in period_of {
    for link in links {
      if link.any(paper => moving.has(paper)) {
        moving.extend(
          link.filter(paper => period_of[paper] == origin or period_of[paper] == target)
        )
      }
    }
  }

  List.filled_by(period_of.size, paper => {
    if moving.has(paper) { origin + target - period_of[paper] } else { period_of[paper] }
  })
}

test "each swap matches the model, keeps the rules, and is priced as a recount would" (seed: u32) {
  (session, start) =
    each(random_session(seed), random_limited_session(seed), random_extra_session(seed))
  var board = Board(session, start)
  expect board.timetable() == start
  for paper in 0..start.size {
    for target in 0..session.periods.size {
      before = board.timetable()
      expected = plain_swap(session, before, paper, target)
      if board.propose(board.sittings.of_paper[paper], target) is some(swap) {
        board.apply(swap)
        expect board.timetable() == expected and find_breach(session, expected) is none
        expect swap.change == recount(session, expected).score() - recount(session, before).score()
      } else {
        expect before[paper] == target
          or find_breach(session, expected) is some(:too_few_desks | :ruled_out | :overlap)
      }
    }
  }
}

test "each exchange matches the model, keeps the rules, and is priced as a recount would" (
  seed: u32,
) {
  (session, start) =
    each(random_session(seed), random_limited_session(seed), random_extra_session(seed))
  var board = Board(session, start)
  for second in 0..session.periods.size {
    for first in 0..second {
      before = board.timetable()
      expected = exchanged(before, first, second)
      swap = board.propose_exchange(first, second) else {
        expect find_breach(session, expected) is some(:too_few_desks | :ruled_out | :overlap)
        continue
      }

      board.apply(swap)
      expect board.timetable() == expected and find_breach(session, expected) is none
      expect swap.change == recount(session, expected).score() - recount(session, before).score()
    }
  }
}

// Every desk is taken, and paper 2 is fixed, so only paper 3 can make room for paper 0.
test "a trade makes room with other chains, and leaves those that can't move" (seed: u32) {
  session = session_of([[0], [1], [2], [3]], days: [0, 1], halls: [2], only: [(2, 1)])
  var board = Board(session, [0, 0, 1, 1]), rng = random.new(seed)
  expect board.propose(0, 1) is none and board.propose_exchange(0, 1) is none
  expect board.propose_trade(2, 0, edit rng) is none
  board.apply(board.propose_trade(0, 1, edit rng) else panic("paper 3 can move"))
  expect board.timetable() == [1, 0, 1, 0]
}

test "each trade moves its sitting, keeps the rules, and is priced as a recount would" (seed: u32) {
  (session, start) = each(random_limited_session(seed), random_extra_session(seed))
  var board = Board(session, start), rng = random.new(seed)
  for paper in 0..start.size {
    for target in 0..session.periods.size {
      before = board.timetable()
      sitting = board.sittings.of_paper[paper]
      swap = board.propose_trade(sitting, target, edit rng) else {
        expect board.propose(sitting, target) is none
        continue
      }

      board.apply(swap)
      after = board.timetable()
      expect after[paper] == target and find_breach(session, after) is none
      expect swap.change == recount(session, after).score() - recount(session, before).score()
    }
  }
}

test "a board needs trades only if a limit rules something out, or someone has extra time" {
  expect not Board(session_of([[0]], days: [0, 1], only: [(0, 0), (0, 1)]), [0]).needs_trades
  expect Board(session_of([[0]], days: [0, 1], only: [(0, 0)]), [0]).needs_trades
  expect Board(session_of([[0]], days: [0, 1], halls: [1, 1], closed: [(0, 0)]), [0]).needs_trades
  expect Board(session_of([[0]], days: [0, 1], extra: [(0, 25)]), [0]).needs_trades
}
