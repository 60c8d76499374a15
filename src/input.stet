// Reads a Session from the text of its CSV files.
part input_extra, input_limits

import csv
import time
import ./csv_damage { refuse_swallowed_rows, refuse_unheaded_cells }
import ./extra_time { Allowance, Percent, finish }
import ./limits {
  Edge, Limits, Minutes, Span, instant, is_clear_of, is_within, lasts, meets_limits,
}
import ./names { Name, appearance, find_look_alikes, has_no_look_alikes, has_word }
import ./session { Hall, Period, Session, Student, usable_desks }
import ./timetable { is_complete, is_sound }

pub data Files {
  enrollments: Text,
  periods: Text,
  halls: Text,
  together: Text? = none,
  when: Text? = none,
  lengths: Text? = none,
  closed: Text? = none,
  extra: Text? = none,
}

pub type Source = enrollments | periods | halls | together | when | lengths | closed | extra
pub data BadInput { source: Source, message: Text }

data EnrollmentRow { student: Name, paper: Name }
  where not is_header(student, paper), "the headings are repeated as an enrollment"

data PeriodRow { date: time.Date, start: time.TimeOfDay, end: time.TimeOfDay }
data HallRow { hall: Name, desks: u32 }
data TogetherRow { group: Name, paper: Name }

EnrollmentRow is csv.Csv
PeriodRow is csv.Csv
HallRow is csv.Csv
TogetherRow is csv.Csv

// When two exports are joined, the second one's header becomes a row.
fn is_header(student: Str, paper: Str) -> Bool {
  match appearance(student) {
    "student" => appearance(paper) == "paper"
    "paper" => appearance(paper) == "student"
    else => false
  }
}

const trimmed = csv.RecordOptions { trim_cells: true }

pub fn read_session(files: Files) -> Session {
  // The session has just what the CSV library finds in the files.
  claim if succeeds {
    csv.decode<EnrollmentRow>(files.enrollments, ',', trimmed) returns rows
      and has_enrollments(result.students, result.papers, rows)
      and has_no_look_alikes(rows.map(row => Text(row.student)))
  }

  claim if succeeds and files.together is some(text) {
    csv.decode<TogetherRow>(text, ',', trimmed) returns rows
      and has_groups(result.together, result.papers, rows)
      and has_no_look_alikes(rows.map(row => Text(row.group)))
      and has_no_lone_papers(rows)
  }

  claim if succeeds {
    csv.decode<PeriodRow>(files.periods, ',', trimmed) returns rows
      and has_periods(result.periods, rows)
  }

  claim if succeeds {
    csv.decode<HallRow>(files.halls, ',', trimmed) returns rows and has_halls(result.halls, rows)
  }

  claim if succeeds and files.extra is some(text) {
    csv.decode<ExtraRow>(text, ',', trimmed) returns rows
      and has_allowances(result.extra, result.students, rows)
  }

  claim if succeeds and files.extra is none { result.extra.is_empty() }
  claim if succeeds { has_limits_of(files, result.limits, result.papers) }
  claim if succeeds { has_closures_of(files, result.halls) }
  claim if succeeds and files.together is none { result.together.is_empty() }
  claim if succeeds { result.papers.all_distinct(name => appearance(name)) }
  claim if succeeds { never_overlap(result.periods) }

  enrollments = read_rows<EnrollmentRow>(:enrollments, files.enrollments)
  if enrollments.is_empty() {
    fail BadInput { source: :enrollments, message: "it has no enrollments" }
  }

  check_spellings(:enrollments, enrollments.map(row => Text(row.student)))
  check_spellings(:enrollments, enrollments.map(row => Text(row.paper)))

  // Papers are numbered in order of name, so that the order of the rows doesn't matter.
  papers = Set.of(enrollments.map(row => Text(row.paper)).sorted())
  together = if files.together is some(text) {
    read_groups(text, papers)
  } else {
    List<List<Size>>()
  }

  periods = read_periods(files.periods)
  var halls = read_halls(files.halls)
  if files.closed is some(text) { add_closures(edit halls, text, periods) }

  limits = read_limits(files, papers, periods)
  students = group_by_student(enrollments, papers)
  extra = if files.extra is some(text) { read_extra(text, students) } else { List<Allowance>() }
  Session { papers: papers.keys(), students, together, periods, halls, limits, extra }
}

fn read_rows<T: csv.Csv + Owned>(source: Source, text: Str) -> List<T> {
  {
    refuse_swallowed_rows(text)
    rows = csv.decode<T>(text, ',', trimmed)
    refuse_unheaded_cells(text)
    rows
  } catch e {
    fail BadInput { source, message: "{e}" }
  }
}

fn check_spellings(source: Source, column: [Text]) {
  claim succeeds == has_no_look_alikes(column)

  if find_look_alikes(column) is some(pair) { fail BadInput { source, message: "{pair}" } }
}

fn group_by_student(enrollments: [EnrollmentRow], papers: Set<Text>) -> List<Student> {
  claim has_enrollments(result, papers.keys(), enrollments)

  var taken = Map<Text, List<Size>>()
  for at, row in enrollments {
    invariant every done in enrollments[..at] {
      taken.get(done.student) is some(numbers) and is_among(papers.keys(), numbers, done.paper)
    }

    invariant every name, numbers in taken {
      every paper in numbers {
        any done in enrollments[..at] {
          done.student == name and papers.keys().get(paper) == done.paper
        }
      }
    }

    paper = papers.position(row.paper) else panic("the papers come from these rows")
    taken.get_or_insert(row.student, []).push_unique(paper)
  }

  taken.map((name, numbers) => Student { name, papers: numbers })
}

fn read_groups(text: Str, papers: Set<Text>) -> List<List<Size>> {
  claim if succeeds {
    csv.decode<TogetherRow>(text, ',', trimmed) returns found
      and has_groups(result, papers.keys(), found)
      and has_no_look_alikes(found.map(row => Text(row.group)))
      and has_no_lone_papers(found)
  }

  rows = read_rows<TogetherRow>(:together, text)
  check_spellings(:together, rows.map(row => Text(row.group)))
  var groups = Map<Text, List<Size>>()
  for at, row in rows {
    invariant every done in rows[..at] {
      groups.get(done.group) is some(numbers) and is_among(papers.keys(), numbers, done.paper)
    }

    invariant every name, numbers in groups {
      every paper in numbers {
        any done in rows[..at] {
          done.group == name and papers.keys().get(paper) == done.paper
        }
      }
    }

    paper = find_paper(:together, papers, row.paper)
    groups.get_or_insert(row.group, []).push_unique(paper)
  }

  // A misspelled group has only one paper, and would let that paper run apart from the others.
  for name, numbers in groups {
    if numbers.all(paper => paper == numbers[0]) {
      fail BadInput { source: :together, message: "the group '{name}' has only one paper" }
    }
  }

  groups.values()
}

// Skipping a misspelled name would free the real paper from its group or its limits.
fn find_paper(source: Source, papers: Set<Text>, name: Str) -> Size {
  papers.position(name) else fail BadInput { source, message: "nobody is enrolled in {name}" }
}

fn read_periods(text: Str) -> List<Period> {
  claim if succeeds {
    csv.decode<PeriodRow>(text, ',', trimmed) returns rows and has_periods(result, rows)
  }

  claim if succeeds { never_overlap(result) }

  periods = read_rows<PeriodRow>(:periods, text)
    .map(row => Period { date: row.date, start: row.start, end: row.end })
    .sorted_by(period => (period.day(), period.start.ms_since_midnight()))

  for at, period in periods {
    if period.end.ms_since_midnight() <= period.start.ms_since_midnight() {
      fail BadInput { source: :periods, message: "{period} has to end after it starts" }
    }

    // A student could have two exams at once in periods that overlap.
    if at > 0 and not periods[at - 1].is_over_by(period) {
      fail BadInput { source: :periods, message: "{periods[at - 1]} overlaps {period}" }
    }
  }

  periods
}

fn read_halls(text: Str) -> List<Hall> {
  claim if succeeds {
    csv.decode<HallRow>(text, ',', trimmed) returns rows and has_halls(result, rows)
  }

  claim if succeeds {
    every hall in result { hall.closed.is_empty() }
  }

  listed = read_rows<HallRow>(:halls, text)
  check_spellings(:halls, listed.map(row => Text(row.hall)))
  var halls = List<Hall>(), seen = Set<Text>()
  for at, row in listed {
    invariant has_halls(halls, listed[..at])
    invariant every hall in halls { seen.has(hall.name) }

    if not seen.add(row.hall) {
      fail BadInput { source: :halls, message: "{row.hall} is listed twice" }
    }

    if is_total(row.hall) {
      fail BadInput { source: :halls, message: "'{row.hall}' looks like a total, and not a hall" }
    }

    halls.push(Hall { name: row.hall, desks: row.desks })
  }

  halls
}

// A spreadsheet's row of totals would double the desks.
fn is_total(hall: Str) -> Bool { has_word(hall, "total") or has_word(hall, "totals") }

// The harm that a mistake in reading would do, in the files' own names and times: however a sound
// timetable is found, it can't have a clash or part a group.
pub proof fn sound_timetables_suit_the_files(files: Files, session: Session, period_of: [Size]) {
  require read_session(files) returns parsed and identical(parsed, session)
  require is_sound(session, period_of)

  claim csv.decode<EnrollmentRow>(files.enrollments, ',', trimmed) returns rows
    and every first in rows {
      every second in rows {
        if appearance(first.student) == appearance(second.student) and first.paper != second.paper {
          period_named(session, period_of, first.paper) is some(one)
            and period_named(session, period_of, second.paper) is some(other)
            and (ends_before(one, other) or ends_before(other, one))
        }
      }
    }

  claim if files.together is some(text) {
    csv.decode<TogetherRow>(text, ',', trimmed) returns rows and every first in rows {
      every second in rows {
        if appearance(first.group) == appearance(second.group) {
          period_named(session, period_of, first.paper) is some(one)
            and period_named(session, period_of, second.paper) == one
        }
      }
    }
  }

  names_find_their_periods(session, period_of)
  if files.together is some(text) and csv.decode<TogetherRow>(text, ',', trimmed) returns rows {
    prove has_groups(session.together, session.papers, rows)
    prove every first in rows {
      every second in rows {
        if appearance(first.group) == appearance(second.group) { first.group == second.group }
      }
    }
  }
}

proof fn names_find_their_periods(session: Session, period_of: [Size]) {
  require session.papers.all_distinct(name => appearance(name)) and is_complete(session, period_of)
  claim every paper, name in session.papers {
    period_named(session, period_of, name) == session.periods[period_of[paper]]
  }
}

spec fn period_named(session: Session, period_of: [Size], paper: Str) -> Period? {
  session.periods.get(try period_of.get(try session.papers.find_where(name => name == paper)))
}

// What it means for a session to have the files' rows.

// Each row is there, nothing else is, and no student is split into two.
spec fn has_enrollments(students: [Student], papers: [Text], rows: [EnrollmentRow]) -> Bool {
  students.all_distinct(student => student.name)
    and (every row in rows {
      any student in students {
        student.name == row.student and is_among(papers, student.papers, row.paper)
      }
    })
    and every student in students {
      every paper in student.papers {
        any row in rows {
          row.student == student.name and papers.get(paper) == row.paper
        }
      }
    }
}

// Papers that share a group in the file share one in the session, and no others do.
spec fn has_groups(groups: [List<Size>], papers: [Text], rows: [TogetherRow]) -> Bool {
  (every first in rows {
    every second in rows {
      if first.group == second.group {
        any group in groups {
          is_among(papers, group, first.paper) and is_among(papers, group, second.paper)
        }
      }
    }
  })
    and every group in groups {
      every one in group {
        every other in group {
          any first in rows {
            any second in rows {
              first.group == second.group
                and papers.get(one) == first.paper
                and papers.get(other) == second.paper
            }
          }
        }
      }
    }
}

// Each paper that's listed for a group has a different one to run with.
spec fn has_no_lone_papers(rows: [TogetherRow]) -> Bool {
  every row in rows {
    any other in rows { other.group == row.group and other.paper != row.paper }
  }
}

spec fn has_periods(periods: [Period], rows: [PeriodRow]) -> Bool {
  is_permutation(periods, rows.map(row => Period {
    date: row.date,
    start: row.start,
    end: row.end,
  }))
}

// No hall is there twice, or is a total, since desks would then count twice.
spec fn has_halls(halls: [Hall], rows: [HallRow]) -> Bool {
  halls.size == rows.size
    and (every at, row in rows { halls[at].name == row.hall and halls[at].desks == row.desks })
    and halls.all_distinct(hall => appearance(hall.name))
    and every hall in halls { not is_total(hall.name) }
}

// Each period ends after it starts, and before any later one does. So exams in different periods
// are never at once.
spec fn never_overlap(periods: [Period]) -> Bool {
  every at, later in periods {
    instant(later.date, later.start) < instant(later.date, later.end)
      and every earlier in periods[..at] { ends_before(earlier, later) }
  }
}

spec fn ends_before(earlier: Period, later: Period) -> Bool {
  instant(earlier.date, earlier.end) <= instant(later.date, later.start)
}

spec fn is_among(papers: [Text], numbers: [Size], name: Str) -> Bool {
  any paper in numbers { papers.get(paper) == name }
}
