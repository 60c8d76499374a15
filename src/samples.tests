// Small sessions for the other tests.
import random { Rng }
import time
import ./extra_time { Allowance, Percent, find_overlap }
import ./limits { Edge, Limits, Span }
import ./session { Hall, Period, Session, Student }

// Returns a period for each item of `days`, which counts from 2027-05-10 and has to be sorted.
pub fn periods_on(days: [Int]) -> List<Period> {
  List.filled_by(days.size, at => {
    hour = 8 + 2 * days[..at].count(day => day == days[at])
    Period {
      date: time.Date.of(2027, 5, 10)?.plus_days(days[at]) else panic("that's a date"),
      start: time.TimeOfDay.of(hour, 0, 0) else panic("that's a time"),
      end: time.TimeOfDay.of(hour + 1, 30, 0) else panic("that's a time"),
    }
  })
}

pub fn span(from: Str, to: Str) -> Span {
  Span {
    from: Edge.read(from) else panic("that's an edge"),
    to: Edge.read(to) else panic("that's an edge"),
  }
}

fn span_of(period: Period) -> Span {
  Span {
    from: Edge { date: period.date, time_of_day: period.start },
    to: Edge { date: period.date, time_of_day: period.end },
  }
}

// `enrollments` has each student's papers, and `halls` has each hall's desks. `only` has some
// papers, each with a period that it's limited to, and `closed` has some halls, each with a period
// that it's closed in. `extra` has some students, each with their extra time.
pub fn session_of(
  enrollments: [List<Size>],
  days: [Int],
  halls: [u32] = [100],
  together: [List<Size>] = [],
  only: [(Size, Size)] = [],
  closed: [(Size, Size)] = [],
  extra: [(Size, Percent)] = [],
) -> Session {
  last_paper = (enrollments + together).flat_map(papers => copy papers).max()
  periods = periods_on(days)
  var limits = List.filled(last_paper.map(last => last + 1) else 0, Limits {})
  for (paper, period) in only { limits[paper].only.push(span_of(periods[period])) }

  Session {
    papers: List.filled_by(limits.size, at => "P{at}"),
    limits,
    students: List.filled_by(enrollments.size, at => Student {
      name: "S{at}",
      papers: enrollments[at],
    }),
    together: copy together,
    periods,
    halls: List.filled_by(halls.size, at => Hall {
      name: "H{at}",
      desks: halls[at],
      closed: closed.filter(pair => pair.0 == at).map(pair => span_of(periods[pair.1])),
    }),
    extra: extra.map(((student, percent)) => Allowance { student, percent }),
  }
}

pub fn all_papers(session: Session) -> List<Size> {
  List.filled_by(session.papers.size, paper => paper)
}

// Returns the session with these papers fixed where the timetable has them.
pub fn fixing(session: Session, papers: [Size], period_of: [Size]) -> Session {
  var limits = copy session.limits
  for paper in papers {
    limits[paper].only = [span_of(session.periods[period_of[paper]])]
  }

  Session { ..session, limits }
}

// Returns the session with some more rows of --when, all of which the timetable keeps. Each paper
// may get an `only` row for its own period, and a `never` row for another.
pub fn with_random_dates(
  session: Session,
  period_of: [Size],
  edit rng: Rng,
  only_chance: F64 = 0.4,
  never_chance: F64 = 1.0,
) -> Session {
  var limits = copy session.limits
  for paper, own in period_of {
    if rng.chance(only_chance) { limits[paper].only.push(span_of(session.periods[own])) }
    other = rng.below(session.periods.size)
    if other != own and rng.chance(never_chance) {
      limits[paper].never_in.push(span_of(session.periods[other]))
    }
  }

  Session { ..session, limits }
}

// Returns the timetable after all the papers of two periods have changed places.
pub fn exchanged(period_of: [Size], first: Size, second: Size) -> List<Size> {
  period_of.map(period => if period == first {
    second
  } else if period == second {
    first
  } else {
    period
  })
}

// Returns a small, crowded session with no limits or extra time, and a sound timetable for it.
pub fn random_session(seed: u32) -> (Session, List<Size>) {
  var rng = random.new(seed)
  draw_session(edit rng)
}

// The timetable is chosen first, and the students, groups and desks are made to suit it.
fn draw_session(edit rng: Rng) -> (Session, List<Size>) {
  days = rng.sample([0, 0, 0, 0, 1, 1, 1, 2, 4, 4], rng.between(1, 7)).sorted()
  period_of: List<Size> = List.filled_by(rng.between(1, 10), _ => rng.below(days.size))
  papers: List<Size> = List.filled_by(period_of.size, paper => paper)

  var enrollments: List<List<Size>> = papers.map(paper => [paper])
  for _ in 0..rng.below(9) {
    var taken = List<Size>()
    for paper in rng.sample(papers, rng.between(2, 6)) {
      if taken.all(other => period_of[other] != period_of[paper]) { taken.push(paper) }
    }

    enrollments.push(taken)
  }

  var together = List<List<Size>>()
  for _ in 0..rng.below(4) {
    group = rng.sample(papers, 3)
    together.push(group.filter(paper => period_of[paper] == period_of[group[0]]))
  }

  var desks = 0
  for period in period_of {
    desks = max(desks, enrollments.count(taken => taken.any(paper => period_of[paper] == period)))
  }

  (session_of(enrollments, days, halls: [u32(desks), u32(rng.below(4))], together), period_of)
}

// Like `random_session`, but with rows of --when and --closed that the timetable keeps.
pub fn random_limited_session(seed: u32) -> (Session, List<Size>) {
  var rng = random.new(seed)
  (plain, period_of) = draw_session(edit rng)
  dated = with_random_dates(plain, period_of, edit rng, only_chance: 0.2, never_chance: 0.5)

  var halls = copy plain.halls
  counts = plain.candidate_counts()
  for at, period in plain.periods {
    hall = rng.below(2)
    needed = List
      .filled_by(counts.size, paper => if period_of[paper] == at { counts[paper] } else { 0 })
      .sum()
    if needed <= halls[1 - hall].desks and rng.chance(0.5) {
      halls[hall].closed.push(span_of(period))
    }
  }

  (Session { ..dated, halls }, period_of)
}

// Like `random_session`, but with lengths for some papers, and extra time that the timetable leaves
// room for. Periods are of all lengths, so that extra time can run through a short one and into the
// next.
pub fn random_extra_session(seed: u32) -> (Session, List<Size>) {
  var rng = random.new(seed)
  (plain, period_of) = draw_session(edit rng)
  var periods = List<Period>(), start = plain.periods[0].start
  for period in plain.periods {
    end = start.plus(10m * rng.between(1, 10))
    periods.push(Period { date: period.date, start, end })
    start = end.plus(10m * rng.below(3))
  }

  limits = plain.limits.map(own => if rng.chance(0.3) { Limits { minutes: 10 } } else { own })
  var session = Session { ..plain, periods, limits }
  for student in reverse 0..plain.students.size {
    extra = session.extra + [Allowance { student, percent: rng.between(1, 100) }]
    longer = Session { ..session, extra }
    if find_overlap(longer, period_of) is none { session = longer }
  }

  (session, period_of)
}
