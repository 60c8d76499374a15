// Limits on when a paper may run, and the spans of time that they're given in.
import time
import ./session { Period, clock_text }

// One end of a span, as it was written.
pub data Edge { date: time.Date, time_of_day: time.TimeOfDay? = none }

pub data Span { from: Edge, to: Edge }

// A paper with no `only` spans may run at any time that the others allow.
pub data Limits { only: List<Span> = [], never_in: List<Span> = [], minutes: Minutes? = none }

pub type Minutes = Int where 1 <= it <= 1440

fn Span.start(self) -> Moment {
  if @from.time_of_day is some(at) { @from.date.at(at) } else { @from.date.start_of_day() }
}

fn Span.end(self) -> Moment {
  if @to.time_of_day is some(at) { @to.date.at(at) } else { @to.date.start_of_day() + 24h }
}

pub fn Span.ends_after_it_starts(self) -> Bool { @start() < @end() }

pub fn Span.overlaps(self, period: Period) -> Bool {
  @start() < period.date.at(period.end) and period.date.at(period.start) < @end()
}

fn Span.contains(self, period: Period) -> Bool {
  @start() <= period.date.at(period.start) and period.date.at(period.end) <= @end()
}

pub fn Limits.allow(self, period: Period) -> Bool {
  claim result == meets_limits(self, period)

  length = period.date.at(period.end) - period.date.at(period.start)
  if @minutes is some(minutes) and length < 1m * minutes { return false }
  if @never_in.any(span => span.overlaps(period)) { return false }
  @only.is_empty() or @only.any(span => span.contains(period))
}

// What the limits mean. The claims use this, so it shares no arithmetic with the code above.

pub spec fn meets_limits(limits: Limits, period: Period) -> Bool {
  (limits.only.size == 0 or any span in limits.only { is_within(period, span) })
    and (every span in limits.never_in { is_clear_of(period, span) })
    and if limits.minutes is some(minutes) { lasts(period, minutes) }
}

pub spec fn is_within(period: Period, span: Span) -> Bool {
  first_instant(span) <= instant(period.date, period.start)
    and instant(period.date, period.end) <= last_instant(span)
}

// The period may touch the span's edge.
pub spec fn is_clear_of(period: Period, span: Span) -> Bool {
  instant(period.date, period.end) <= first_instant(span)
    or last_instant(span) <= instant(period.date, period.start)
}

pub spec fn lasts(period: Period, minutes: Int) -> Bool {
  instant(period.date, period.end) - instant(period.date, period.start) >= minutes * 60_000
}

spec fn first_instant(span: Span) -> Int { instant_or_hour(span.from, 0) }
spec fn last_instant(span: Span) -> Int { instant_or_hour(span.to, 24) }

spec fn instant_or_hour(edge: Edge, hour: Int) -> Int {
  at = edge.time_of_day else return (edge.date.day_number() * 24 + hour) * 3_600_000
  instant(edge.date, at)
}

pub spec fn instant(date: time.Date, at: time.TimeOfDay) -> Int {
  (((date.day_number() * 24 + at.hour) * 60 + at.minute) * 60 + at.second) * 1000 + at.ms
}

pub Edge is Shown {
  fn text(self) -> Text {
    if @time_of_day is some(at) { "{@date} {clock_text(at)}" } else { "{@date}" }
  }
}

pub Edge is FromText {
  misfit = "must be a date or a date and time, such as 2027-05-10 or 2027-05-10 09:00"

  fn read(text: Str) -> Edge? {
    (day, rest) = text.cut(' ')
    date = try time.Date.parse(day)
    clock = rest else return Edge { date }
    Edge { date, time_of_day: try time.TimeOfDay.parse(clock) }
  }
}
