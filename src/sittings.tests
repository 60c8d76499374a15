import ./samples { session_of }

test "groups with a paper in common are one sitting" {
  session = session_of([[0], [5]], days: [0], together: [[1, 2], [3, 4], [4, 2]])
  expect Sittings(session) == Sittings { of_paper: [0, 1, 1, 1, 1, 2], count: 3 }
}

test "a period suits a sitting if it suits all of its papers, and has the desks for them all" {
  session = session_of(
    [[0], [1], [2]],
    days: [0, 0, 0],
    halls: [1, 1],
    together: [[0, 1]],
    only: [(1, 0), (1, 1)],
    closed: [(0, 0)],
  )
  expect Sittings(session).suitability(session) == [[false, true, false], [true, true, true]]
}
