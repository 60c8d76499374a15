// Extra time: how long a candidate who has it gets, and when it would run into their next exam.
import ./limits { Limits, instant }
import ./session { Period, Session }

pub type Percent = Int where 1 <= it <= 100

// One student's extra time, which they get in every paper.
pub data Allowance { student: Size, percent: Percent }

// Returns how long a candidate gets for a paper that has these limits, from the period's start.
pub fn time_allowed(limits: Limits, period: Period, percent: Percent) -> Duration {
  claim instant(period.date, period.start) + result.ms() == finish(limits, period, percent)

  // Nobody loses any of their time, or gains a whole minute more.
  claim 0 <= result.ms() * 100 - paper_length(limits, period) * (100 + percent) < 60_000 * 100

  length = if limits.minutes is some(minutes) {
    1m * minutes
  } else {
    period.date.at(period.end) - period.date.at(period.start)
  }

  length + (length * percent / 100).round_up(1m)
}

// Returns true if a candidate who sits the paper in period `at` is still writing when the later
// period `next` starts.
pub fn runs_into(session: Session, paper: Size, percent: Percent, at: Size, next: Size) -> Bool {
  if next <= at { return false }

  period = session.periods[at]
  later = session.periods[next]
  later.date.at(later.start) - period.date.at(period.start)
    < time_allowed(session.limits[paper], period, percent)
}

// A student who's still writing `paper` when `next` starts.
pub data Overlap { student: Size, paper: Size, next: Size }

pub fn find_overlap(session: Session, period_of: [Size]) -> Overlap? {
  claim (result is none) == has_no_overlap(session, period_of)

  for allowance in session.extra {
    papers = session.students[allowance.student].papers
    for paper in papers {
      for next in papers {
        if runs_into(session, paper, allowance.percent, period_of[paper], period_of[next]) {
          return Overlap { student: allowance.student, paper, next }
        }
      }
    }
  }

  none
}

// Two papers that a student with extra time takes. If `paper` is in period p, then `next` can't be
// in any period after p up to `reach[p]`, which is the last to start before that student finishes.
pub data Overrun { paper: Size, next: Size, reach: List<Size> }

pub fn Overrun.forbids(self, at: Size, next_at: Size) -> Bool { at < next_at <= @reach[at] }

// Returns what a search has to avoid, for no student's extra time to run into their next exam.
pub fn list_overruns(session: Session) -> List<Overrun> {
  var longest = Map<(Size, Size), Percent>()
  for allowance in session.extra {
    papers = session.students[allowance.student].papers
    for paper in papers {
      for next in papers {
        if next == paper { continue }
        edit percent = longest.get_or_insert((paper, next), allowance.percent)
        percent = max(percent, allowance.percent)
      }
    }
  }

  longest.map((pair, percent) => Overrun {
    paper: pair.0,
    next: pair.1,
    reach: List.filled_by(session.periods.size, at => last_reached(session, pair.0, percent, at)),
  })
}

fn last_reached(session: Session, paper: Size, percent: Percent, at: Size) -> Size {
  var last = at
  while last + 1 < session.periods.size and runs_into(session, paper, percent, at, last + 1) {
    last += 1
  }

  last
}

// What extra time means, in milliseconds. The claims use this, so it shares no arithmetic with the
// code above.

// Each student who has extra time finishes each exam by the time that any later one starts.
pub spec fn has_no_overlap(session: Session, period_of: [Size]) -> Bool {
  every allowance in session.extra {
    papers = session.students[allowance.student].papers
    every paper in papers {
      every next in papers {
        if period_of.get(paper) is some(at)
            and period_of.get(next) is some(next_at)
            and at < next_at < session.periods.size {
          later = session.periods[next_at]
          finish(session.limits[paper], session.periods[at], allowance.percent)
            <= instant(later.date, later.start)
        }
      }
    }
  }
}

pub spec fn finish(limits: Limits, period: Period, percent: Int) -> Int {
  length = paper_length(limits, period)
  instant(period.date, period.start) + length + (length * percent).ceil_div(100 * 60_000) * 60_000
}

spec fn paper_length(limits: Limits, period: Period) -> Int {
  minutes =
    limits.minutes else return instant(period.date, period.end) - instant(period.date, period.start)
  minutes * 60_000
}
