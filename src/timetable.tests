import ./samples { session_of }

test "each paper needs a period that exists" {
  session = session_of([[0], [1]], days: [0, 0])
  expect find_breach(session, [0, 1]) is none
  expect find_breach(session, [0]) == :incomplete
  expect find_breach(session, [0, 1, 1]) == :incomplete
  expect find_breach(session, [0, 2]) == :incomplete
}

test "two papers clash only if a student takes both" {
  session = session_of([[0, 1], [1, 2]], days: [0, 0])
  expect find_breach(session, [0, 1, 0]) is none
  expect find_breach(session, [0, 1, 1]) == :clash
}

test "a period may fill every desk of every hall, and no more" {
  enrollments: List<List<Size>> = [[0], [0], [1], [2]]
  expect find_breach(session_of(enrollments, [0, 0], halls: [2, 1]), [0, 0, 1]) is none
  expect find_breach(session_of(enrollments, [0, 0], halls: [2, 1]), [1, 1, 1]) == :too_few_desks
  expect find_breach(session_of(enrollments, [0, 0], halls: []), [0, 1, 1]) == :too_few_desks
}

test "a closed hall's desks don't count, in just the periods that it's closed in" {
  session = session_of([[0], [0], [1]], days: [0, 0], halls: [1, 2], closed: [(1, 0)])
  expect find_breach(session, [1, each(0, 1)]) is none
  expect find_breach(session, [0, 1]) == :too_few_desks
}

test "every paper of a group has to be in one period" {
  session = session_of([[0], [1], [2]], days: [0, 0], together: [[0, 1, 2]])
  expect find_breach(session, [1, 1, 1]) is none
  expect find_breach(session, [1, 1, 0]) == :parted
}

test "every paper has to be in a period that its limits allow" {
  session = session_of([[0], [1]], days: [0, 0, 1], only: [(1, 0), (1, 2)])
  expect find_breach(session, [1, each(0, 2)]) is none
  expect find_breach(session, [0, 1]) == :ruled_out
}

test "extra time may run into the next period, but not into the student's own exam there" {
  session = session_of([[0, 1], [0, 2]], days: [0, 0, 0], extra: [(0, 50)])
  expect find_breach(session, [0, 2, 1]) is none
  expect find_breach(session, [0, 1, 2]) == :overlap
}

test "a session with nothing in it is sound" {
  expect find_breach(session_of([], days: [], halls: []), []) is none
}
