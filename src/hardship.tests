import ./samples { session_of }

// Four periods on Monday, and one each on Tuesday and Thursday.
const week: [Int] = [0, 0, 0, 0, 1, 3]

fn of_one_student(exams: [Size]) -> Hardship {
  recount(session_of([List.filled_by(exams.size, paper => paper)], week), exams)
}

expect of_one_student([]) == Hardship {}
expect of_one_student([1, 0]) == Hardship { back_to_back: 1 }
expect of_one_student([0, 2]) == Hardship { same_day: 1 }
expect of_one_student([3, 4]) == Hardship { next_day: 1 }
expect of_one_student([4, 5]) == Hardship {}
expect of_one_student([2, 0, 1]) == Hardship { third_in_a_day: 1, back_to_back: 2, same_day: 1 }

expect of_one_student([0, 1, 2, 3, 4])
  == Hardship { third_in_a_day: 2, back_to_back: 3, same_day: 3, next_day: 4 }

expect of_one_student([0, 1, 2, 3, 4]).score() == 249

test "each student's hardship counts, and one student's exams don't burden another" {
  session = session_of([[0, 1], [0, 1], [2]], week)
  expect recount(session, [0, 1, 2]) == Hardship { back_to_back: 2 }
}

test "the last day of a month and the first of the next are consecutive" {
  expect recount(session_of([[0, 1]], days: [21, 22]), [0, 1]) == Hardship { next_day: 1 }
}
