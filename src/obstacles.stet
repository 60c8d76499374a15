// Explains why a session can have no timetable, in words that let the user put it right. These
// reasons are quick to find, and a session that has none of them may still be impossible.
import ./extra_time { runs_into }
import ./session { Session, Student }
import ./sittings { Sittings }

// Returns the first reason that's found.
pub fn find_obstacle(session: Session) -> Text? {
  sittings = Sittings(session)
  suits = sittings.suitability(session)
  sole_period = sole_periods(sittings, suits)

  // Without limits, these two could only find a shortage of desks or of periods. The later reasons
  // say that more plainly, and don't blame limits that aren't there.
  if session.has_limit_rows() {
    blamed =
      find_unsuited_sitting(session, sittings, suits) else find_fixed_clash(session, sole_period)
    if blamed is not none { return blamed }
  }

  find_overbooked_student(session, sittings)
    else find_desk_shortage(session, sittings)
    else find_fixed_overlap(session, sole_period)
}

// Returns each paper's period, if just one suits its sitting.
fn sole_periods(sittings: Sittings, suits: [List<Bool>]) -> List<Size?> {
  sittings.of_paper.map(sitting => {
    if suits[sitting].count(it_suits => it_suits) == 1 { suits[sitting].find(true) } else { none }
  })
}

fn find_unsuited_sitting(session: Session, sittings: Sittings, suits: [List<Bool>]) -> Text? {
  sitting = try suits.find_where(periods => not periods.has(true))
  desks = sittings.sizes(session)[sitting].with_noun("open desk", "open desks")
  "{name_of(session, sittings, sitting)} has no period that's allowed, is long enough and has {desks}"
}

// Looks for a student who has two exams that only one period suits.
fn find_fixed_clash(session: Session, sole_period: [Size?]) -> Text? {
  for student in session.students {
    if find_both(session, student, paper => sole_period[paper]) is some((takes_both, period)) {
      return "{takes_both}, which can each run only in {session.periods[period]}"
    }
  }

  none
}

// Looks for a student whose papers can't each have a period of their own, whatever the limits.
fn find_overbooked_student(session: Session, sittings: Sittings) -> Text? {
  for student in session.students {
    if student.papers.size > session.periods.size {
      return "{student.name} has more papers than there are periods"
    }

    if find_both(session, student, paper => some(sittings.of_paper[paper]))
        is some((takes_both, _)) {
      return "{takes_both}, which must run together"
    }
  }

  none
}

// Looks for two of a student's papers that are tied to the same thing, such as a period. Returns
// the words that name them, and that thing.
fn find_both(session: Session, student: Student, tied_to: fn(Size) -> Size?) -> (Text, Size)? {
  for at, paper in student.papers {
    tie = tied_to(paper) else continue
    if student.papers[..at].first_where(other => tied_to(other) == tie) is some(other) {
      return ("{student.name} takes both {session.papers[other]} and {session.papers[paper]}", tie)
    }
  }

  none
}

fn find_desk_shortage(session: Session, sittings: Sittings) -> Text? {
  sizes = sittings.sizes(session)
  desks = session.desks()
  if sizes.find_where(size => size > desks) is some(sitting) {
    name = name_of(session, sittings, sitting)
    return "{name} needs {sizes[sitting].with_noun("desk", "desks")}, and the halls have {desks}"
  }

  open = session.desks_by_period().sum(count => i128(count))
  if sizes.sum() > open {
    return "the exams need {sizes.sum()} desks in all, and the periods have {open}"
  }

  none
}

// Looks for a student whose extra time runs from one exam into another, when neither can move.
fn find_fixed_overlap(session: Session, sole_period: [Size?]) -> Text? {
  for allowance in session.extra {
    student = session.students[allowance.student]
    for paper in student.papers {
      at = sole_period[paper] else continue
      for next in student.papers {
        next_at = sole_period[next] else continue
        if runs_into(session, paper, allowance.percent, at, next_at) {
          first = "{session.papers[paper]}, which can run only in {session.periods[at]}"
          second = "{session.papers[next]}, which can run only in {session.periods[next_at]}"
          return "{student.name}'s extra time in {first}, would run into {second}"
        }
      }
    }
  }

  none
}

// Names all of a sitting's papers, as in "French with German".
fn name_of(session: Session, sittings: Sittings, sitting: Size) -> Text {
  var names = List<Text>()
  for paper, name in session.papers {
    if sittings.of_paper[paper] == sitting { names.push(name) }
  }

  names.join(" with ")
}
