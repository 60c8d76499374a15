// A sitting is a paper, with all the papers that must run together with it. Timetables are searched
// for by moving whole sittings.
import graph
import ./extra_time { runs_into }
import ./session { Session }

pub data Sittings { of_paper: List<Size>, count: Size }

// Groups that have a paper in common are one sitting.
pub fn Sittings.new(session: Session) -> Sittings {
  var joined = graph.UnionFind.new()
  for group in session.together {
    for paper in group { _ = joined.union(group[0], paper) }
  }

  var numbers = Map<Size, Size>(), of_paper = List<Size>()
  for paper in 0..session.papers.size {
    next = numbers.size
    of_paper.push(numbers.get_or_insert(joined.find(paper), next))
  }

  Sittings { of_paper, count: numbers.size }
}

// Returns how many desks each sitting needs.
fn Sittings.sizes(self, session: Session) -> List<Int> {
  var sizes = List.filled(@count, 0)
  for paper, count in session.candidate_counts() { sizes[@of_paper[paper]] += count }
  sizes
}

// Returns, by sitting and then by period, whether all of the sitting's papers may run then, and the
// open halls could hold them.
pub fn Sittings.suitability(self, session: Session) -> List<List<Bool>> {
  desks = session.desks_by_period()
  var suits = @sizes(session).map(size => desks.map(open => size <= open))
  for paper, limits in session.limits {
    for at, period in session.periods {
      if not limits.allow(period) { suits[@of_paper[paper]][at] = false }
    }
  }

  suits
}

// Returns a plain reason why no timetable can exist, for the user to put right. A session with none
// of these may still be impossible.
pub fn find_obstacle(session: Session) -> Text? {
  sittings = Sittings(session)
  if session.has_limits() and find_conflicting_limits(session, sittings) is some(reason) {
    return reason
  }

  for student in session.students {
    if student.papers.size > session.periods.size {
      return "{student.name} has more papers than there are periods"
    }

    for at, paper in student.papers {
      sitting = sittings.of_paper[paper]
      if student.papers[..at].first_where(other => sittings.of_paper[other] == sitting)
          is some(other) {
        both = "{session.papers[other]} and {session.papers[paper]}"
        return "{student.name} takes both {both}, which must run together"
      }
    }
  }

  sizes = sittings.sizes(session)
  desks = session.desks()
  if sizes.find_where(size => size > desks) is some(sitting) {
    names = names_in(session, sittings, sitting).join(" with ")
    return "{names} needs {sizes[sitting].with_noun("desk", "desks")}, and the halls have {desks}"
  }

  open = session.desks_by_period().sum(count => i128(count))
  if sizes.sum() > open {
    return "the exams need {sizes.sum()} desks in all, and the periods have {open}"
  }

  find_fixed_overlap(session, sittings)
}

// Looks for a sitting that no period suits, and then for a student who has two exams that only one
// period does.
fn find_conflicting_limits(session: Session, sittings: Sittings) -> Text? {
  suits = sittings.suitability(session)
  if suits.find_where(periods => not periods.has(true)) is some(sitting) {
    names = names_in(session, sittings, sitting).join(" with ")
    desks = sittings.sizes(session)[sitting].with_noun("open desk", "open desks")
    return "{names} has no period that's allowed, is long enough and has {desks}"
  }

  sole_period = sole_periods(suits)
  for student in session.students {
    for at, paper in student.papers {
      period = sole_period[sittings.of_paper[paper]] else continue
      if student.papers[..at].first_where(other => sole_period[sittings.of_paper[other]] == period)
          is some(other) {
        both = "{session.papers[other]} and {session.papers[paper]}"
        return "{student.name} takes both {both}, which can each run only in {session.periods[period]}"
      }
    }
  }

  none
}

// Looks for a student whose extra time runs from one exam into another, when neither can move.
fn find_fixed_overlap(session: Session, sittings: Sittings) -> Text? {
  sole_period = sole_periods(sittings.suitability(session))
  for allowance in session.extra {
    student = session.students[allowance.student]
    for paper in student.papers {
      at = sole_period[sittings.of_paper[paper]] else continue
      for next in student.papers {
        next_at = sole_period[sittings.of_paper[next]] else continue
        if runs_into(session, paper, allowance.percent, at, next_at) {
          first = "{session.papers[paper]}, which can run only in {session.periods[at]}"
          second = "{session.papers[next]}, which can run only in {session.periods[next_at]}"
          return "{student.name}'s extra time in {first}, would run into {second}"
        }
      }
    }
  }

  none
}

// Returns each sitting's period, if just one suits it.
fn sole_periods(suits: [List<Bool>]) -> List<Size?> {
  suits.map(periods => if periods.count(it_suits => it_suits) == 1 {
    periods.find(true)
  } else {
    none
  })
}

fn names_in(session: Session, sittings: Sittings, sitting: Size) -> List<Text> {
  var names = List<Text>()
  for paper, name in session.papers {
    if sittings.of_paper[paper] == sitting { names.push(name) }
  }

  names
}
