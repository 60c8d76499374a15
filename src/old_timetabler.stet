// The way in to the school's old Python module, legacy/timetabler.py. old_timetabler.py answers the
// port. Nothing is proved about the Python, so check every timetable that it returns.
import glue
import ./extra_time { Overrun, list_overruns }
import ./limits { meets_limits }
import ./session { Session, open_desks }

// A session in the old module's terms.
pub data Request {
  paper_count: Size,
  enrollments: List<List<Size>>,
  together: List<List<Size>>,
  days: List<Int>,
  desks: List<Int>,           // by period
  allowed: List<List<Bool>>,  // by paper, and then by period
  overruns: List<Overrun>,
}

pub port OldTimetabler {
  // Returns a timetable that keeps the rules, or none if it gave up.
  draft(request: Request) readonly -> List<Size>? fails glue.LibraryError

  // Moves one exam at a time, until no such move helps.
  improve(request: Request, draft: [Size]) readonly -> List<Size> fails glue.LibraryError
}

pub fn Request.new(session: Session) -> Request {
  Request {
    paper_count: session.papers.size,
    enrollments: session.students.map(student => student.papers),
    together: session.together,
    days: session.periods.map(period => period.day()),
    desks: session.desks_by_period(),
    allowed: session.limits.map(limits => session.periods.map(period => limits.allow(period))),
    overruns: list_overruns(session),
  }
}

// The request has all of the session. With less, the old timetable could be too easy to beat.
pub spec fn describes(request: Request, session: Session) -> Bool {
  request.paper_count == session.papers.size
    and request.enrollments == session.students.map(student => student.papers)
    and request.together == session.together
    and request.days == session.periods.map(period => Int(period.date.day_number()))
    and request.desks == session.periods.map(period => open_desks(session, period))
    and request.allowed.size == session.limits.size
    and every paper, limits in session.limits {
      request.allowed[paper] == session.periods.map(period => meets_limits(limits, period))
    }
}
