// Lays out what's published: the timetable, its hall totals, when candidates with extra time
// finish, and the hardship of each stage.
import unicode { Align }
import ./extra_time { Allowance, time_allowed }
import ./hardship { Burden, total_count, total_hardship }
import ./plan { Plan, is_publishable }
import ./seating { Seating, Seats, has_papers_of, has_true_totals, seat_period }
import ./session { Hall, Period, Session, candidates, clock_text, is_open }

type Rows = List<List<Text>>

// What the page says, cell by cell. Each table's first row is its header.
data Page { timetable: Rows, hall_totals: Rows, extra_time: Rows, hardship: Rows, verdict: Text }

pub fn render(session: Session, plan: Plan) -> Text {
  proved require is_publishable(session, plan)
  claim any lay_out(_) returned text { result == text }
  claim before lay_out(page) {
    shows_timetable(page.timetable, session, plan.published().period_of)
  }

  claim before lay_out(page) {
    any hall_rows(_, seated) returned _ {
      seats_everyone(seated, session, plan.published().period_of)
        and shows_hall_totals(page.hall_totals, session, seated)
    }
  }

  claim before lay_out(page) {
    shows_extra_time(page.extra_time, session, plan.published().period_of)
  }

  claim before lay_out(page) { shows_hardship(page.hardship, session, plan) }
  claim before lay_out(page) { is_true_verdict(page.verdict, session, plan) }

  var seatings = List<Seating>()
  for period in 0..session.periods.size {
    invariant seatings.size == period
    invariant every at, seating in seatings {
      has_papers_of(seating, session, plan.published().period_of, at)
        and has_true_totals(seating, session.halls, session.periods[at])
    }

    seatings.push(seat_period(session, plan.published().period_of, period))
  }

  timetable = timetable_rows(session, seatings)
  prove every paper, period in plan.published().period_of {
    any cells in timetable[1..] {
      is_row_for(cells, session, paper, period, candidates(session, paper))
    }
  } by {
    prove has_papers_of(seatings[period], session, plan.published().period_of, period)
    prove any seats in seatings[period].papers { seats.paper == paper }
  }

  extra_time = extra_time_rows(session, seatings)
  prove every allowance in session.extra {
    every paper in session.students[allowance.student].papers {
      plan.published().period_of.get(paper) is some(period)
        and any cells in extra_time[1..] { is_extra_row(cells, session, allowance, paper, period) }
    }
  } by {
    spec period = plan.published().period_of[paper]
    prove has_papers_of(seatings[period], session, plan.published().period_of, period)
    prove any seats in seatings[period].papers { seats.paper == paper }
  }

  lay_out(Page {
    timetable,
    hall_totals: hall_rows(session, seatings),
    extra_time,
    hardship: hardship_rows(plan),
    verdict: verdict(plan),
  })
}

fn lay_out(page: Page) -> Text {
  var parts: List<Text> = [
    "TIMETABLE\n{unicode.format_table(page.timetable, [:left, :left, :right, :left])}",
    "HALL TOTALS\n{number_table(page.hall_totals)}",
  ]

  if page.extra_time.size > 1 {
    parts.push("EXTRA TIME\n{unicode.format_table(page.extra_time, [:left, :left, :left, :right])}")
  }

  parts.push("HARDSHIP\n{number_table(page.hardship)}")
  parts.push("{page.verdict}\n")
  parts.join("\n")
}

fn timetable_rows(session: Session, seatings: [Seating]) -> Rows {
  claim result.size >= 1
  claim every period, seating in seatings {
    every seats in seating.papers {
      any cells in result[1..] {
        is_row_for(cells, session, seats.paper, period, seats.in_hall.sum())
      }
    }
  }

  claim every cells in result[1..] {
    any period, seating in seatings {
      any seats in seating.papers {
        is_row_for(cells, session, seats.paper, period, seats.in_hall.sum())
      }
    }
  }

  var rows: Rows = [["Period", "Paper", "Candidates", "Halls"]]
  for period, seating in seatings {
    for seats in seating.papers {
      rows.push([
        "{session.periods[period]}",
        session.papers[seats.paper],
        "{seats.in_hall.sum()}",
        halls_used(session.halls, seats),
      ])
    }
  }

  rows
}

fn halls_used(halls: [Hall], seats: Seats) -> Text {
  var used = List<Text>()
  for hall, count in seats.in_hall {
    if count > 0 { used.push("{halls[hall].name} ({count})") }
  }

  used.join(", ")
}

fn hall_rows(session: Session, seatings: [Seating]) -> Rows {
  claim shows_hall_totals(result, session, seatings)

  var rows: Rows = [row("Period", session.halls.map(hall => hall.name) + ["All halls"])]
  for period, seating in seatings {
    totals = seating.hall_totals
    times = session.periods[period]
    cells = List.filled_by(totals.size, hall => {
      if session.halls[hall].is_closed_in(times) { Text("closed") } else { "{totals[hall]}" }
    })

    rows.push(row("{times}", cells + ["{totals.sum()}"]))
  }

  rows.push(row("Desks", session.halls.map(hall => "{hall.desks}") + ["{session.desks()}"]))
  rows
}

fn extra_time_rows(session: Session, seatings: [Seating]) -> Rows {
  claim result.size >= 1
  claim every period, seating in seatings {
    every seats in seating.papers {
      every allowance in session.extra {
        if session.students[allowance.student].papers.has(seats.paper) {
          any cells in result[1..] { is_extra_row(cells, session, allowance, seats.paper, period) }
        }
      }
    }
  }

  claim every cells in result[1..] {
    any period, seating in seatings {
      any seats in seating.papers {
        any allowance in session.extra {
          session.students[allowance.student].papers.has(seats.paper)
            and is_extra_row(cells, session, allowance, seats.paper, period)
        }
      }
    }
  }

  var rows: Rows = [["Period", "Paper", "Student", "Minutes", "Finishes"]]
  for period, seating in seatings {
    for seats in seating.papers {
      for allowance in session.extra {
        if session.students[allowance.student].papers.has(seats.paper) {
          rows.push(extra_time_row(session, allowance, seats.paper, period))
        }
      }
    }
  }

  rows
}

fn extra_time_row(session: Session, allowance: Allowance, paper: Size, period: Size) -> List<Text> {
  claim is_extra_row(result, session, allowance, paper, period)

  times = session.periods[period]
  allowed = time_allowed(session.limits[paper], times, allowance.percent)
  [
    "{times}",
    session.papers[paper],
    session.students[allowance.student].name,
    minutes_text(allowed),
    finish_text(times, allowed),
  ]
}

// There are odd seconds only if the period's length has them.
fn minutes_text(allowed: Duration) -> Text {
  rest = allowed - allowed.round_down(1m)
  if rest == 0s { "{allowed / 1m}" } else { "{allowed / 1m}m{rest.float_seconds()}s" }
}

fn finish_text(period: Period, allowed: Duration) -> Text {
  clock = clock_text(period.start.plus(allowed))
  days_later = (period.date.at(period.start) + allowed - period.date.start_of_day()) / 24h
  if days_later == 0 { return clock }

  // A paper fits in its period, so even double time ends by the next day. Dates stop at 9999-12-31.
  date = period.date.plus_days(days_later) else return "10000-01-01 {clock}"
  "{date} {clock}"
}

fn hardship_rows(plan: Plan) -> Rows {
  stages = [plan.draft.hardship, plan.single_moves.hardship, plan.chain_swaps.hardship]
  var rows: Rows = [["Burden", "Points each", "Draft", "Single moves", "Chain swaps"]]
  for burden in Burden.all {
    counts = stages.map(stage => "{stage.count(burden)}")
    rows.push(row(burden.label, ["{burden.points}"] + counts))
  }

  rows.push(row("Total score", [""] + stages.map(stage => "{stage.score()}")))
  rows
}

fn verdict(plan: Plan) -> Text {
  if not plan.is_improved() {
    return "Published: the old timetable, from single moves. Chain swaps did no better."
  }

  saved = plan.single_moves.hardship.score() - plan.chain_swaps.hardship.score()
  "Published: the timetable from chain swaps, which saves {saved.with_noun("point", "points")}."
}

fn row(take label: Text, cells: [Text]) -> List<Text> { [label] + cells }

// Aligns the first column left, and the others right.
fn number_table(rows: [List<Text>]) -> Text {
  alignments = List.filled_by(rows[0].size, at => if at == 0 { Align.left } else { Align.right })
  unicode.format_table(rows, alignments)
}

// What the page has to say. These work from the timetables, and not from the plan's recounts.

// Every paper is listed, and each row has a paper with its own period and its number of candidates.
spec fn shows_timetable(rows: Rows, session: Session, period_of: [Size]) -> Bool {
  rows.size >= 1
    and (every paper, period in period_of {
      any cells in rows[1..] {
        is_row_for(cells, session, paper, period, candidates(session, paper))
      }
    })
    and every cells in rows[1..] {
      any paper, period in period_of {
        is_row_for(cells, session, paper, period, candidates(session, paper))
      }
    }
}

spec fn is_row_for(cells: [Text], session: Session, paper: Int, period: Int, count: Int) -> Bool {
  opaque
  cells is [when, name, how_many, _]
    and session.periods.get(period) is some(times)
    and when == "{times}"
    and session.papers.get(paper) == name
    and how_many == signed_decimal(count)
}

// Each period's seating has that period's candidates, overfills no hall and uses no closed one.
spec fn seats_everyone(seatings: [Seating], session: Session, period_of: [Size]) -> Bool {
  seatings.size == session.periods.size and every period, seating in seatings {
    has_papers_of(seating, session, period_of, period)
      and has_true_totals(seating, session.halls, session.periods[period])
  }
}

// Each total is in its period's row, under its hall's name. A closed hall says so instead.
spec fn shows_hall_totals(rows: Rows, session: Session, seatings: [Seating]) -> Bool {
  opaque
  rows.size == seatings.size + 2
    and (every at, hall in session.halls { has_cell(rows, 0, 1 + at, hall.name) })
    and every period, seating in seatings {
      is_totals_row(rows[1 + period], session, period, seating.hall_totals)
    }
}

spec fn is_totals_row(cells: [Text], session: Session, period: Int, totals: [Size]) -> Bool {
  cells.size == totals.size + 2
    and session.periods.get(period) is some(times)
    and cells[0] == "{times}"
    and (every hall, total in totals {
      session.halls.get(hall) is some(room)
        and if is_open(room, times) {
          cells[1 + hall] == signed_decimal(total)
        } else {
          cells[1 + hall] == "closed"
        }
    })
    and cells[1 + totals.size] == signed_decimal(totals.sum())
}

// Each exam of each student with extra time has a row, in its own period, and there are no others.
spec fn shows_extra_time(rows: Rows, session: Session, period_of: [Size]) -> Bool {
  rows.size >= 1
    and (every allowance in session.extra {
      every paper in session.students[allowance.student].papers {
        period_of.get(paper) is some(period)
          and any cells in rows[1..] { is_extra_row(cells, session, allowance, paper, period) }
      }
    })
    and every cells in rows[1..] {
      any allowance in session.extra {
        any paper in session.students[allowance.student].papers {
          period_of.get(paper) is some(period)
            and is_extra_row(cells, session, allowance, paper, period)
        }
      }
    }
}

spec fn is_extra_row(
  cells: [Text],
  session: Session,
  allowance: Allowance,
  paper: Int,
  period: Int,
) -> Bool {
  opaque
  cells is [when, name, who, minutes, finishes]
    and session.periods.get(period) is some(times)
    and when == "{times}"
    and session.papers.get(paper) == name
    and session.students.get(allowance.student) is some(student)
    and who == student.name
    and session.limits.get(paper) is some(limits)
    and minutes == minutes_text(time_allowed(limits, times, allowance.percent))
    and finishes == finish_text(times, time_allowed(limits, times, allowance.percent))
}

// Each column has the counts and the score of the timetable that its heading names.
spec fn shows_hardship(rows: Rows, session: Session, plan: Plan) -> Bool {
  rows.size == 6
    and (every cells in rows { cells.size == 5 })
    and (every burden: Burden { rows[1 + Int(burden)][0] == burden.label })
    and shows_column(rows, 2, "Draft", session, plan.draft.period_of)
    and shows_column(rows, 3, "Single moves", session, plan.single_moves.period_of)
    and shows_column(rows, 4, "Chain swaps", session, plan.chain_swaps.period_of)
}

spec fn shows_column(
  rows: Rows,
  column: Int,
  heading: Str,
  session: Session,
  period_of: [Size],
) -> Bool {
  has_cell(rows, 0, column, heading)
    and has_cell(rows, 5, column, signed_decimal(total_hardship(session, period_of)))
    and every burden: Burden {
      count = total_count(session, period_of, burden)
      has_cell(rows, 1 + Int(burden), column, signed_decimal(count))
    }
}

spec fn has_cell(rows: Rows, at: Int, column: Int, text: [u8]) -> Bool {
  rows.get(at) is some(cells) and cells.get(column) is some(cell) and cell == text
}

spec fn is_true_verdict(text: [u8], session: Session, plan: Plan) -> Bool {
  saved = total_hardship(session, plan.single_moves.period_of)
    - total_hardship(session, plan.chain_swaps.period_of)
  if saved > 0 {
    points = decimal_with_commas(saved) + if saved == 1 { " point" } else { " points" }
    plan.published().period_of == plan.chain_swaps.period_of
      and text == "Published: the timetable from chain swaps, which saves " + points + "."
  } else {
    plan.published().period_of == plan.single_moves.period_of
      and text == "Published: the old timetable, from single moves. Chain swaps did no better."
  }
}
