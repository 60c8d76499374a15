import random
import ./extra_time { Allowance, find_overlap }
import ./samples { all_papers, fixing, random_extra_session, random_limited_session, session_of }
import ./session { Student }

expect find_obstacle(session_of([[0, 1], [0, 1]], days: [0, 0], halls: [1, 1])) is none

expect find_obstacle(session_of([[0], [0, 1]], days: [0]))
  == "S1 has more papers than there are periods"

expect find_obstacle(session_of([[0, 2]], days: [0, 1], together: [[0, 1], [1, 2]]))
  == "S0 takes both P0 and P2, which must run together"

expect find_obstacle(session_of([[0], [1], [1]], days: [0, 1], halls: [2], together: [[0, 1]]))
  == "P0 with P1 needs 3 desks, and the halls have 2"

expect find_obstacle(session_of([[0], [1], [2]], days: [0, 1], halls: [1]))
  == "the exams need 3 desks in all, and the periods have 2"

test "papers that no one period suits are all named" {
  session = session_of([[0], [1]], days: [0, 1], together: [[0, 1]], only: [(0, 0), (1, 1)])
  expect find_obstacle(session)
    == "P0 with P1 has no period that's allowed, is long enough and has 2 open desks"
  expect find_obstacle(session_of([[0]], days: [0, 1], only: [(0, 1)], closed: [(0, 1)]))
    == "P0 has no period that's allowed, is long enough and has 1 open desk"
}

test "two papers that need the same period are named, with their student" {
  reason = "S1 takes both P0 and P2, which can each run only in 2027-05-10 08:00-09:30"
  for session in [
    session_of([[1], [0, 2]], days: [0, 1], only: [(0, 0), (2, 0)]),
    session_of([[1], [0, 2]], days: [0, 1], together: [[1, 2]], only: [(0, 0), (1, 0)]),
    session_of([[1], [0, 2]], days: [0, 1], closed: [(0, 1)]),
    session_of([[1], [0, 2]], days: [0], only: [(0, 0)]),
  ] {
    expect find_obstacle(session) == reason
  }
}

expect find_obstacle(session_of([[0], [1], [2]], days: [0, 1, 2], halls: [1], closed: [(0, 1)]))
  == "the exams need 3 desks in all, and the periods have 2"

test "a session that has a timetable is never called impossible" (seed: u32) {
  (session, period_of) = each(random_limited_session(seed), random_extra_session(seed))
  expect find_obstacle(session) is none
  expect find_obstacle(fixing(session, all_papers(session), period_of)) is none
}

test "fixed papers are blamed just when they leave no room for extra time, and never any others" (
  seed: u32,
) {
  (drawn, period_of) = random_extra_session(seed)
  var rng = random.new(seed)
  fixed = all_papers(drawn).filter(_ => rng.chance(0.7))
  extra = List.filled_by(drawn.students.size, student => Allowance {
    student,
    percent: rng.between(1, 100),
  })

  session = Session { ..fixing(drawn, fixed, period_of), extra }

  sitting_of = Sittings(session).of_paper
  var true_reasons = List<Text>()
  for allowance in extra {
    student = session.students[allowance.student]
    stuck =
      student.papers.filter(paper => fixed.any(other => sitting_of[other] == sitting_of[paper]))
    for paper in stuck {
      for next in stuck.filter(other => period_of[paper] < period_of[other]) {
        alone = Session {
          ..session,
          students: [Student { ..student, papers: [paper, next] }],
          extra: [Allowance { ..allowance, student: 0 }],
        }

        if find_overlap(alone, period_of) is none { continue }
        both =
          [paper, next].map(at => "P{at}, which can run only in {session.periods[period_of[at]]}")
        true_reasons.push("{student.name}'s extra time in {both[0]}, would run into {both[1]}")
      }
    }
  }

  if find_obstacle(session) is some(reason) {
    expect true_reasons.has(reason)
  } else {
    expect true_reasons == []
  }
}

// The periods start two hours apart, and 33% on 90 minutes gives just two hours.
test "closed halls can fix papers too, and extra time may end just as the next one starts" {
  (percent, is_impossible) = each((33, false), (34, true))
  session = session_of(
    [[0, 1], [0]],
    days: [0, 0],
    halls: [1, 1],
    only: [(1, 1)],
    closed: [(0, 1)],
    extra: [(0, percent)],
  )
  expect (find_obstacle(session) is not none) == is_impossible
}
