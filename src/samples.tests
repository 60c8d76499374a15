// Small sessions for the other tests.
import time
import ./session { Hall, Period, Session, Student }

// Returns a period for each item of `days`, which counts from 2027-05-10 and has to be sorted.
pub fn periods_on(days: [Int]) -> List<Period> {
  List.filled_by(days.size, at => {
    hour = 8 + 2 * days[..at].count(day => day == days[at])
    Period {
      date: time.Date.of(2027, 5, 10)?.plus_days(days[at]) else panic("that's a date"),
      start: time.TimeOfDay.of(hour, 0, 0) else panic("that's a time"),
      end: time.TimeOfDay.of(hour + 1, 30, 0) else panic("that's a time"),
    }
  })
}

// `enrollments` has each student's papers, and `halls` has each hall's desks.
pub fn session_of(
  enrollments: [List<Size>],
  days: [Int],
  halls: [u32] = [100],
  together: [List<Size>] = [],
) -> Session {
  last_paper = (enrollments + together).flat_map(papers => copy papers).max()
  Session {
    papers: List.filled_by(last_paper.map(last => last + 1) else 0, at => "P{at}"),
    students: List.filled_by(enrollments.size, at => Student {
      name: "S{at}",
      papers: enrollments[at],
    }),
    together: copy together,
    periods: periods_on(days),
    halls: List.filled_by(halls.size, at => Hall { name: "H{at}", desks: halls[at] }),
  }
}
