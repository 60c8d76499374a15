// Reads the optional file of students who have extra time.
part of input

data ExtraRow { student: Name, percent: Percent }

ExtraRow is csv.Csv

fn read_extra(text: Str, students: [Student]) -> List<Allowance> {
  claim if succeeds {
    csv.decode<ExtraRow>(text, ',', trimmed) returns found
      and has_allowances(result, students, found)
  }

  rows = read_rows<ExtraRow>(:extra, text)
  names = Set.of(students.map(student => student.name))
  var percents = Map<Size, Percent>()
  for row in rows {
    student = names.position(row.student)
      else fail BadInput { source: :extra, message: "{row.student} isn't among the enrollments" }
    first = percents.get_or_insert(student, row.percent)
    if first != row.percent {
      message = "{row.student} has two percents, {first} and {row.percent}"
      fail BadInput { source: :extra, message }
    }
  }

  percents.map((student, percent) => Allowance { student, percent })
}

// Each row's student has that row's percent, nobody else has extra time, and nobody has it twice.
spec fn has_allowances(extra: [Allowance], students: [Student], rows: [ExtraRow]) -> Bool {
  extra.all_distinct(allowance => allowance.student)
    and (every row in rows {
      any allowance in extra { is_for_row(allowance, students, row) }
    })
    and every allowance in extra {
      any row in rows { is_for_row(allowance, students, row) }
    }
}

spec fn is_for_row(allowance: Allowance, students: [Student], row: ExtraRow) -> Bool {
  students.get(allowance.student) is some(student)
    and student.name == row.student
    and allowance.percent == row.percent
}
