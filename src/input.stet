// Reads a Session from the text of its CSV files.
import csv
import time
import ./session { Hall, Period, Session, Student }

pub data Files { enrollments: Text, periods: Text, halls: Text, together: Text? = none }

pub type Source = enrollments | periods | halls | together
pub data BadInput { source: Source, message: Text }

type Name = Text where not it.is_empty(), "can't be blank"

data EnrollmentRow { student: Name, paper: Name }
data PeriodRow { date: time.Date, start: time.TimeOfDay, end: time.TimeOfDay }
data HallRow { hall: Name, desks: u32 }
data TogetherRow { group: Name, paper: Name }

EnrollmentRow is csv.Csv
PeriodRow is csv.Csv
HallRow is csv.Csv
TogetherRow is csv.Csv

const trimmed = csv.RecordOptions { trim_cells: true }

pub fn read_session(files: Files) -> Session {
  // The session has just what the CSV library finds in the files.
  claim if succeeds {
    csv.decode<EnrollmentRow>(files.enrollments, ',', trimmed) returns rows
      and has_enrollments(result.students, result.papers, rows)
  }

  claim if succeeds { result.papers.all_distinct(name => name) }

  enrollments = read_rows<EnrollmentRow>(:enrollments, files.enrollments)
  if enrollments.is_empty() {
    fail BadInput { source: :enrollments, message: "it has no enrollments" }
  }

  // Papers are numbered in order of name, so that the order of the rows doesn't matter.
  papers = Set.of(enrollments.map(row => Text(row.paper)).sorted())
  Session {
    papers: papers.keys(),
    students: group_by_student(enrollments, papers),
    together: if files.together is some(text) { read_groups(text, papers) } else { [] },
    periods: read_periods(files.periods),
    halls: read_halls(files.halls),
  }
}

fn read_rows<T: csv.Csv + Owned>(source: Source, text: Str) -> List<T> {
  csv.decode<T>(text, ',', trimmed) catch e { fail BadInput { source, message: "{e}" } }
}

fn group_by_student(enrollments: [EnrollmentRow], papers: Set<Text>) -> List<Student> {
  claim has_enrollments(result, papers.keys(), enrollments)

  var taken = Map<Text, List<Size>>()
  for at, row in enrollments {
    invariant every done in enrollments[..at] {
      taken.get(done.student) is some(numbers) and is_among(papers.keys(), numbers, done.paper)
    }

    invariant every name, numbers in taken {
      every paper in numbers {
        any done in enrollments[..at] {
          done.student == name and papers.keys().get(paper) == done.paper
        }
      }
    }

    paper = papers.position(row.paper) else panic("the papers come from these rows")
    taken.get_or_insert(row.student, []).push_unique(paper)
  }

  taken.map((name, numbers) => Student { name, papers: numbers })
}

fn read_groups(text: Str, papers: Set<Text>) -> List<List<Size>> {
  var groups = Map<Text, List<Size>>()
  for row in read_rows<TogetherRow>(:together, text) {
    // Skipping a misspelled name would let the real paper run apart from its group.
    paper = papers.position(row.paper)
      else fail BadInput { source: :together, message: "nobody is enrolled in {row.paper}" }
    groups.get_or_insert(row.group, []).push_unique(paper)
  }

  groups.values()
}

fn read_periods(text: Str) -> List<Period> {
  periods = read_rows<PeriodRow>(:periods, text)
    .map(row => Period { date: row.date, start: row.start, end: row.end })
    .sorted_by(period => (period.day(), period.start.ms_since_midnight()))

  for at, period in periods {
    if period.end.ms_since_midnight() <= period.start.ms_since_midnight() {
      fail BadInput { source: :periods, message: "{period} has to end after it starts" }
    }

    // A student could have two exams at once in periods that overlap.
    if at > 0 and not periods[at - 1].is_over_by(period) {
      fail BadInput { source: :periods, message: "{periods[at - 1]} overlaps {period}" }
    }
  }

  periods
}

fn read_halls(text: Str) -> List<Hall> {
  var halls = List<Hall>(), names = Set<Text>()
  for row in read_rows<HallRow>(:halls, text) {
    if not names.add(row.hall) {
      fail BadInput { source: :halls, message: "{row.hall} is listed twice" }
    }

    halls.push(Hall { name: row.hall, desks: row.desks })
  }

  halls
}

// What it means for a session to have the files' rows.

// Each row is there, nothing else is, and no student is split into two.
spec fn has_enrollments(students: [Student], papers: [Text], rows: [EnrollmentRow]) -> Bool {
  students.all_distinct(student => student.name)
    and (every row in rows {
      any student in students {
        student.name == row.student and is_among(papers, student.papers, row.paper)
      }
    })
    and every student in students {
      every paper in student.papers {
        any row in rows {
          row.student == student.name and papers.get(paper) == row.paper
        }
      }
    }
}

spec fn is_among(papers: [Text], numbers: [Size], name: Str) -> Bool {
  any paper in numbers { papers.get(paper) == name }
}
