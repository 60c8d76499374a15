// Reads the optional file of students who have extra time.
part of input

data ExtraRow { student: Name, percent: Percent }

ExtraRow is csv.Csv

fn read_extra(text: Str, students: [Student]) -> List<Allowance> {
  claim if succeeds {
    csv.decode<ExtraRow>(text, ',', trimmed) returns found
      and has_allowances(result, students, found)
  }

  rows = read_rows<ExtraRow>(:extra, text)
  var numbers = Map<Text, Size>()
  for number, student in students {
    invariant every name, known in numbers { known < number and students[known].name == name }

    numbers[student.name] = number
  }

  var percents = Map<Size, Percent>()
  for at, row in rows {
    invariant every done in rows[..at] {
      numbers.get(done.student) is some(number) and percents.get(number) == done.percent
    }

    invariant every number, percent in percents {
      any done in rows[..at] {
        numbers.get(done.student) == number and done.percent == percent
      }
    }

    student = numbers.get(row.student)
      else fail BadInput { source: :extra, message: "{row.student} isn't among the enrollments" }
    first = percents.get_or_insert(student, row.percent)
    if first != row.percent {
      message = "{row.student} has two percents, {first} and {row.percent}"
      fail BadInput { source: :extra, message }
    }
  }

  percents.map((student, percent) => Allowance { student, percent })
}

// The harm that a mistake would do: however a sound timetable is found, a student who's listed can
// use all of their row's extra time in each paper, and still never has two exams at once.
pub proof fn sound_timetables_leave_extra_time(files: Files, session: Session, period_of: [Size]) {
  require read_session(files) returns parsed and identical(parsed, session)
  require is_sound(session, period_of)

  claim if files.extra is some(text) {
    csv.decode<ExtraRow>(text, ',', trimmed) returns rows and every row in rows {
      any student in session.students {
        student.name == row.student and are_apart(session, period_of, student.papers, row.percent)
      }
    }
  }

  exams_are_apart(session, period_of)
}

proof fn exams_are_apart(session: Session, period_of: [Size]) {
  require is_sound(session, period_of)
  claim every allowance in session.extra {
    are_apart(session, period_of, session.students[allowance.student].papers, allowance.percent)
  }
}

spec fn are_apart(session: Session, period_of: [Size], papers: [Size], percent: Int) -> Bool {
  every first in papers {
    every second in papers {
      first == second
        or is_done_by(session, period_of, first, second, percent)
        or is_done_by(session, period_of, second, first, percent)
    }
  }
}

spec fn is_done_by(
  session: Session,
  period_of: [Size],
  paper: Int,
  next: Int,
  percent: Int,
) -> Bool {
  session.limits.get(paper) is some(limits)
    and period_of.get(paper) is some(at)
    and session.periods.get(at) is some(period)
    and period_of.get(next) is some(next_at)
    and session.periods.get(next_at) is some(later)
    and finish(limits, period, percent) <= instant(later.date, later.start)
}

// Each row's student has that row's percent, nobody else has extra time, and nobody has it twice.
spec fn has_allowances(extra: [Allowance], students: [Student], rows: [ExtraRow]) -> Bool {
  extra.all_distinct(allowance => allowance.student)
    and (every row in rows {
      any allowance in extra { is_for_row(allowance, students, row) }
    })
    and every allowance in extra {
      any row in rows { is_for_row(allowance, students, row) }
    }
}

spec fn is_for_row(allowance: Allowance, students: [Student], row: ExtraRow) -> Bool {
  students.get(allowance.student) is some(student)
    and student.name == row.student
    and allowance.percent == row.percent
}
