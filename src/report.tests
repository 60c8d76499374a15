import ./samples { session_of }

test "a closed hall's total says so, and the Desks row still counts its desks" {
  session = session_of([[0]], days: [0, 0], halls: [3, 2], closed: [(0, 0)])
  seatings = [seat_period(session, [0], 0), seat_period(session, [0], 1)]
  expect hall_rows(session, seatings).map(cells => cells[1..].join(" "))
    == ["H0 H1 All halls", "closed 1 1", "0 0 0", "3 2 5"]
}
