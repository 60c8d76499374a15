import ./samples { session_of }

// Seats papers of these sizes, all in one period.
fn seat(sizes: [Size], halls: [u32]) -> Seating {
  var enrollments = List<List<Size>>()
  for paper, size in sizes { enrollments.grow_by(size, [paper]) }
  seat_period(session_of(enrollments, days: [0], halls), List.filled(sizes.size, 0), 0)
}

test "the largest paper goes first, in the first hall that holds it whole" {
  expect seat([2, 5, 3], halls: [4, 7, 9]) == Seating {
    papers: [
      Seats { paper: 1, in_hall: [0, 5, 0] },
      Seats { paper: 2, in_hall: [3, 0, 0] },
      Seats { paper: 0, in_hall: [0, 2, 0] },
    ],
    hall_totals: [3, 7, 0],
  }
}

test "a paper that fits in no hall is split, down to the last desk" {
  expect seat([7, 2], halls: [4, 0, 5]) == Seating {
    papers: [Seats { paper: 0, in_hall: [4, 0, 3] }, Seats { paper: 1, in_hall: [0, 0, 2] }],
    hall_totals: [4, 0, 5],
  }
}

test "a period with no papers leaves the halls empty" {
  expect seat_period(session_of([[0]], days: [0, 0], halls: [3, 3]), [0], 1)
    == Seating { papers: [], hall_totals: [0, 0] }
}

test "a closed hall is passed over, whether a paper is whole or split" {
  session = session_of([[0], [0], [0], [1]], days: [0, 0], halls: [9, 2, 2], closed: [(0, 0)])
  expect seat_period(session, [0, 0], 0) == Seating {
    papers: [Seats { paper: 0, in_hall: [0, 2, 1] }, Seats { paper: 1, in_hall: [0, 0, 1] }],
    hall_totals: [0, 2, 2],
  }

  expect seat_period(session, [1, 1], 1).hall_totals == [4, 0, 0]
}
