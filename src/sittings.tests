import ./samples { random_limited_session, session_of }

test "groups with a paper in common are one sitting" {
  session = session_of([[0], [5]], days: [0], together: [[1, 2], [3, 4], [4, 2]])
  expect Sittings(session) == Sittings { of_paper: [0, 1, 1, 1, 1, 2], count: 3 }
}

expect find_obstacle(session_of([[0, 1], [0, 1]], days: [0, 0], halls: [1, 1])) is none

expect find_obstacle(session_of([[0], [0, 1]], days: [0]))
  == "S1 has more papers than there are periods"

expect find_obstacle(session_of([[0, 2]], days: [0, 1], together: [[0, 1], [1, 2]]))
  == "S0 takes both P0 and P2, which must run together"

expect find_obstacle(session_of([[0], [1], [1]], days: [0, 1], halls: [2], together: [[0, 1]]))
  == "P0 with P1 needs 3 desks, and the halls have 2"

expect find_obstacle(session_of([[0], [1], [2]], days: [0, 1], halls: [1]))
  == "the exams need 3 desks in all, and the periods have 2"

test "a period suits a sitting if it suits all of its papers, and has the desks for them all" {
  session = session_of(
    [[0], [1], [2]],
    days: [0, 0, 0],
    halls: [1, 1],
    together: [[0, 1]],
    only: [(1, 0), (1, 1)],
    closed: [(0, 0)],
  )
  expect Sittings(session).suitability(session) == [[false, true, false], [true, true, true]]
}

test "papers that no one period suits are all named" {
  session = session_of([[0], [1]], days: [0, 1], together: [[0, 1]], only: [(0, 0), (1, 1)])
  expect find_obstacle(session)
    == "P0 with P1 has no period that's allowed, is long enough and has 2 open desks"
  expect find_obstacle(session_of([[0]], days: [0, 1], only: [(0, 1)], closed: [(0, 1)]))
    == "P0 has no period that's allowed, is long enough and has 1 open desk"
}

test "two papers that need the same period are named, with their student" {
  reason = "S1 takes both P0 and P2, which can each run only in 2027-05-10 08:00-09:30"
  for session in [
    session_of([[1], [0, 2]], days: [0, 1], only: [(0, 0), (2, 0)]),
    session_of([[1], [0, 2]], days: [0, 1], together: [[1, 2]], only: [(0, 0), (1, 0)]),
    session_of([[1], [0, 2]], days: [0, 1], closed: [(0, 1)]),
    session_of([[1], [0, 2]], days: [0], only: [(0, 0)]),
  ] {
    expect find_obstacle(session) == reason
  }
}

expect find_obstacle(session_of([[0], [1], [2]], days: [0, 1, 2], halls: [1], closed: [(0, 1)]))
  == "the exams need 3 desks in all, and the periods have 2"

test "a session that has a timetable is never called impossible" (seed: u32) {
  (session, _) = random_limited_session(seed)
  expect find_obstacle(session) is none
}
