// An exam session: who takes what, and the periods and halls that there are for it. Papers,
// students, periods and halls are known by their positions in a Session's lists.
import time
import ./extra_time { Allowance }
import ./limits { Limits, Span, is_clear_of }

pub data Student { name: Text, papers: List<Size> }
  where every i in 0..papers.size { not papers[..i].has(papers[i]) }

pub data Period { date: time.Date, start: time.TimeOfDay, end: time.TimeOfDay }
pub data Hall { name: Text, desks: u32, closed: List<Span> = [] }

pub data Session {
  papers: List<Text>,
  limits: List<Limits>,  // by paper
  students: List<Student>,
  together: List<List<Size>>,  // Each group's papers must run in one period.
  periods: List<Period>,
  halls: List<Hall>,
  extra: List<Allowance> = [],  // in the order that the students were first listed
}
  where limits.size == papers.size,
    every student in students {
      every paper in student.papers { paper < papers.size }
    },
    every group in together {
      every paper in group { paper < papers.size }
    },
    every allowance in extra { allowance.student < students.size },
    every i in 1..periods.size { periods[i - 1].is_over_by(periods[i]) }

pub fn Period.is_over_by(self, next: Period) -> Bool {
  @day() < next.day()
    or (@day() == next.day() and @end.ms_since_midnight() <= next.start.ms_since_midnight())
}

// Consecutive dates have consecutive numbers.
pub fn Period.day(self) -> Int { @date.day_number() }

pub Period is Shown {
  fn text(self) -> Text { "{@date} {clock_text(@start)}-{clock_text(@end)}" }
}

// Leaves out the seconds, unless there are some.
pub fn clock_text(at: time.TimeOfDay) -> Text {
  if at.second == 0 and at.ms == 0 {
    "{at.hour.zero_pad(2)}:{at.minute.zero_pad(2)}"
  } else {
    "{at}"
  }
}

pub spec fn all_desks(session: Session) -> Int { session.halls.sum(hall => hall.desks) }

pub fn Session.desks(self) -> Int {
  claim result == all_desks(self)

  @halls.sum(hall => Int(hall.desks))
}

// Returns true if --when, --lengths or --closed has any rows, even ones that rule nothing out.
pub fn Session.has_limit_rows(self) -> Bool {
  @limits.any(limits => limits != Limits {}) or @halls.any(hall => not hall.closed.is_empty())
}

pub fn Session.without_extra_time(self) -> Session { Session { ..self, extra: [] } }

pub fn Session.has_when_rows(self) -> Bool {
  @limits.any(limits => not limits.only.is_empty() or not limits.never_in.is_empty())
}

pub fn Session.without_when_rows(self) -> Session {
  Session { ..self, limits: @limits.map(limits => Limits { ..limits, only: [], never_in: [] }) }
}

pub spec fn is_open(hall: Hall, period: Period) -> Bool {
  every span in hall.closed { is_clear_of(period, span) }
}

pub fn Hall.is_closed_in(self, period: Period) -> Bool {
  claim result == not is_open(self, period)

  @closed.any(span => span.overlaps(period))
}

pub spec fn usable_desks(hall: Hall, period: Period) -> Int {
  if is_open(hall, period) { hall.desks } else { 0 }
}

pub fn Hall.desks_in(self, period: Period) -> u32 {
  claim result == usable_desks(self, period)

  if @is_closed_in(period) { 0 } else { @desks }
}

pub spec fn open_desks(session: Session, period: Period) -> Int {
  session.halls.sum(hall => usable_desks(hall, period))
}

// Returns how many desks the open halls have in each period.
pub fn Session.desks_by_period(self) -> List<Int> {
  claim result.size == @periods.size
  claim every at, period in @periods { result[at] == open_desks(self, period) }

  @periods.map(period => @halls.sum(hall => Int(hall.desks_in(period))))
}

pub spec fn candidates(session: Session, paper: Int) -> Int { takers(session.students, paper) }

spec fn takers(students: [Student], paper: Int) -> Int {
  students.count(student => any taken in student.papers { taken == paper })
}

// Returns how many students take each paper.
pub fn Session.candidate_counts(self) -> List<Size> {
  claim result.size == @papers.size
  claim every paper in 0..result.size { result[paper] == candidates(self, paper) }

  var counts: List<Size> = List.filled(@papers.size, 0)
  for at, student in @students {
    for done, taken in student.papers {
      invariant every paper in 0..counts.size {
        counts[paper]
          == takers(@students[..at], paper) + if student.papers[..done].has(paper) { 1 } else { 0 }
      }

      counts[taken] += 1
    }
  }

  counts
}
