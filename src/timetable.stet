// The rules that every timetable has to keep, and the check that it does. A timetable is a list,
// `period_of`, that gives each paper's period.
import ./extra_time { find_overlap, has_no_overlap }
import ./limits { meets_limits }
import ./session { Session, Student, candidates, open_desks }

// Every paper has one period, and that period exists.
pub spec fn is_complete(session: Session, period_of: [Size]) -> Bool {
  period_of.size == session.papers.size
    and every period in period_of { period < session.periods.size }
}

// No student has two exams at once.
spec fn has_no_clash(session: Session, period_of: [Size]) -> Bool {
  every student in session.students {
    every first in student.papers {
      every second in student.papers {
        if first != second { period_of.get(first) != period_of.get(second) }
      }
    }
  }
}

pub spec fn desks_needed(session: Session, period_of: [Size], period: Int) -> Int {
  range_list(0, period_of.size)
    .sum(paper => if period_of.get(paper) == period { candidates(session, paper) } else { 0 })
}

// No period needs more desks than its open halls have.
spec fn has_enough_desks(session: Session, period_of: [Size]) -> Bool {
  every at, period in session.periods {
    desks_needed(session, period_of, at) <= open_desks(session, period)
  }
}

// Papers that must run together stay together.
spec fn keeps_together(session: Session, period_of: [Size]) -> Bool {
  every group in session.together {
    every first in group {
      every second in group { period_of.get(first) == period_of.get(second) }
    }
  }
}

// No paper is in a period that its spans or its length rule out.
spec fn keeps_limits(session: Session, period_of: [Size]) -> Bool {
  every paper, limits in session.limits {
    period_of.get(paper) is some(at)
      and session.periods.get(at) is some(period)
      and meets_limits(limits, period)
  }
}

pub spec fn is_sound(session: Session, period_of: [Size]) -> Bool {
  is_sound_by_periods(session, period_of) and has_no_overlap(session, period_of)
}

pub spec fn is_sound_by_periods(session: Session, period_of: [Size]) -> Bool {
  is_complete(session, period_of)
    and has_no_clash(session, period_of)
    and has_enough_desks(session, period_of)
    and keeps_together(session, period_of)
    and keeps_limits(session, period_of)
}

pub table Breach | message: LogLine {
  incomplete     | "it doesn't give each paper one of the periods"
  clash          | "a student has two exams at once"
  too_few_desks  | "a period needs more desks than exist"
  parted         | "papers that must run together are apart"
  ruled_out      | "a paper is in a period that its dates or its length rule out"
  overlap        | "a student's extra time runs into their next exam"
}

// Returns a rule that the timetable breaks, or none if it keeps them all.
pub fn find_breach(session: Session, period_of: [Size]) -> Breach? {
  claim (result is none) == is_sound(session, period_of)

  if period_of.size != session.papers.size { return :incomplete }
  if period_of.any(period => period >= session.periods.size) { return :incomplete }
  if session.students.any(student => has_clash(student, period_of)) { return :clash }
  if session.together.any(group => is_parted(group, period_of)) { return :parted }
  for paper, period in period_of {
    if not session.limits[paper].allow(session.periods[period]) { return :ruled_out }
  }

  desks = session.desks_by_period()
  counts = session.candidate_counts()
  for period in 0..session.periods.size {
    if count_desks(session, counts, period_of, period) > desks[period] { return :too_few_desks }
  }

  if find_overlap(session, period_of) is not none { return :overlap }
  none
}

fn has_clash(student: Student, period_of: [Size]) -> Bool {
  student.papers.any(
    first => student.papers.any(second => first != second and period_of[first] == period_of[second])
  )
}

fn is_parted(group: [Size], period_of: [Size]) -> Bool {
  group.any(paper => period_of[paper] != period_of[group[0]])
}

fn count_desks(session: Session, counts: [Size], period_of: [Size], period: Size) -> Int {
  proved require counts.size == period_of.size
  proved require every paper in 0..counts.size { counts[paper] == candidates(session, paper) }
  claim result == desks_needed(session, period_of, period)

  var desks = 0
  for paper in 0..period_of.size {
    if period_of[paper] == period { desks += counts[paper] }
  }

  desks
}
