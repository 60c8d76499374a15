// Reads the optional files that limit when papers run and halls are open.
part of input

type Rule = only | never_in

data WhenRow { paper: Name, rule: Rule, from: Edge, to: Edge }
  where Span { from, to }.ends_after_it_starts(), "the span has to end after it starts"

data LengthRow { paper: Name, minutes: Minutes }

data ClosedRow { hall: Name, from: Edge, to: Edge }
  where Span { from, to }.ends_after_it_starts(), "the span has to end after it starts"

Rule is csv.Csv { never_in as "never" }
WhenRow is csv.Csv
LengthRow is csv.Csv
ClosedRow is csv.Csv

fn read_limits(files: Files, papers: Set<Text>, periods: [Period]) -> List<Limits> {
  claim if succeeds { has_limits_of(files, result, papers.keys()) }

  var limits = List.filled(papers.size, Limits {})
  if files.when is some(text) { add_rules(edit limits, text, papers, periods) }
  if files.lengths is some(text) { add_lengths(edit limits, text, papers) }
  limits
}

fn add_rules(edit limits: [Limits], text: Str, papers: Set<Text>, periods: [Period]) {
  proved require limits.size == papers.size
  proved require every own in limits { own.only.is_empty() and own.never_in.is_empty() }
  claim if succeeds {
    csv.decode<WhenRow>(text, ',', trimmed) returns found
      and has_rules(limits, papers.keys(), found)
  }

  claim every at, own in limits { own.minutes == (old limits)[at].minutes }

  rows = read_rows<WhenRow>(:when, text)
  for at, row in rows {
    invariant has_rules(limits, papers.keys(), rows[..at])

    paper = find_paper(:when, papers, row.paper)
    span = Span { from: row.from, to: row.to }
    check_span(:when, row.paper, span, periods)
    match row.rule {
      :only => limits[paper].only.push(span)
      :never_in => limits[paper].never_in.push(span)
    }
  }
}

fn add_lengths(edit limits: [Limits], text: Str, papers: Set<Text>) {
  proved require limits.size == papers.size and every own in limits { own.minutes is none }
  claim if succeeds {
    csv.decode<LengthRow>(text, ',', trimmed) returns found
      and has_lengths(limits, papers.keys(), found)
  }

  claim every at, own in limits {
    own.only == (old limits)[at].only and own.never_in == (old limits)[at].never_in
  }

  rows = read_rows<LengthRow>(:lengths, text)
  for at, row in rows {
    invariant has_lengths(limits, papers.keys(), rows[..at])

    paper = find_paper(:lengths, papers, row.paper)
    if limits[paper].minutes is some(other) and other != row.minutes {
      message = "{row.paper} has two lengths, {other} and {row.minutes} minutes"
      fail BadInput { source: :lengths, message }
    }

    limits[paper].minutes = row.minutes
  }
}

fn add_closures(edit halls: [Hall], text: Str, periods: [Period]) {
  proved require every hall in halls { hall.closed.is_empty() }
  claim if succeeds {
    csv.decode<ClosedRow>(text, ',', trimmed) returns found and has_closures(halls, found)
  }

  claim every at, hall in halls {
    hall.name == (old halls)[at].name and hall.desks == (old halls)[at].desks
  }

  rows = read_rows<ClosedRow>(:closed, text)
  for at, row in rows {
    invariant has_closures(halls, rows[..at])

    number = halls.find_where(hall => hall.name == row.hall)
      else fail BadInput { source: :closed, message: "{row.hall} isn't among the halls" }
    span = Span { from: row.from, to: row.to }
    check_span(:closed, row.hall, span, periods)
    halls[number].closed.push(span)
  }
}

// A span that misses every period is usually a mistyped date, and the real one would go unheeded.
fn check_span(source: Source, owner: Str, span: Span, periods: [Period]) {
  if not periods.any(period => span.overlaps(period)) {
    message = "the span for {owner} from {span.from} to {span.to} overlaps no period"
    fail BadInput { source, message }
  }
}

// The harm that a mistake would do, in the files' own names and times: however a sound timetable is
// found, it can't put a paper where a row rules it out.
pub proof fn sound_timetables_keep_the_rows(files: Files, session: Session, period_of: [Size]) {
  require read_session(files) returns parsed and identical(parsed, session)
  require is_sound(session, period_of)

  claim if files.when is some(text) {
    csv.decode<WhenRow>(text, ',', trimmed) returns rows and every row in rows {
      period_named(session, period_of, row.paper) is some(period) and obeys(period, row, rows)
    }
  }

  claim if files.lengths is some(text) {
    csv.decode<LengthRow>(text, ',', trimmed) returns rows and every row in rows {
      period_named(session, period_of, row.paper) is some(period) and lasts(period, row.minutes)
    }
  }

  names_find_their_periods(session, period_of)
  if files.when is some(text) and csv.decode<WhenRow>(text, ',', trimmed) returns rows {
    prove every paper, name in session.papers {
      every row in rows {
        if row.paper == name { obeys(session.periods[period_of[paper]], row, rows) }
      }
    } by {
      row_is_obeyed(session.limits, session.papers, rows, paper, session.periods[period_of[paper]])
    }
  }
}

proof fn row_is_obeyed(
  limits: [Limits],
  papers: [Text],
  rows: [WhenRow],
  paper: Size,
  period: Period,
) {
  require has_rules(limits, papers, rows) and papers.all_distinct(name => appearance(name))
  require paper < papers.size and meets_limits(limits[paper], period)
  claim every row in rows {
    if row.paper == papers[paper] { obeys(period, row, rows) }
  }

  prove every row in rows {
    if row.paper == papers[paper] { has_rule(limits[paper], row) }
  }
}

spec fn obeys(period: Period, row: WhenRow, rows: [WhenRow]) -> Bool {
  match row.rule {
    :never_in => is_clear_of(period, Span { from: row.from, to: row.to })
    :only => any other in rows {
      other.paper == row.paper
        and other.rule == :only
        and is_within(period, Span { from: other.from, to: other.to })
    }
  }
}

// A hall has no desks to give in a period that overlaps one of its rows.
pub proof fn closed_halls_have_no_desks(files: Files, session: Session) {
  require read_session(files) returns parsed and identical(parsed, session)

  claim if files.closed is some(text) {
    csv.decode<ClosedRow>(text, ',', trimmed) returns rows and every row in rows {
      every hall in session.halls {
        every period in session.periods {
          if hall.name == row.hall
              and not is_clear_of(period, Span { from: row.from, to: row.to }) {
            usable_desks(hall, period) == 0
          }
        }
      }
    }
  }

  if files.closed is some(text) and csv.decode<ClosedRow>(text, ',', trimmed) returns rows {
    prove session.halls.all_distinct(hall => appearance(hall.name))
    prove every row in rows {
      every hall in session.halls {
        if hall.name == row.hall { hall.closed.has(Span { from: row.from, to: row.to }) }
      }
    }
  }
}

// What it means for a session to have the files' limits, and no others. A file that wasn't given is
// like one with no rows.

spec fn has_limits_of(files: Files, limits: [Limits], papers: [Text]) -> Bool {
  (if files.when is some(text) {
    csv.decode<WhenRow>(text, ',', trimmed) returns rows and has_rules(limits, papers, rows)
  } else {
    has_rules(limits, papers, [])
  })
    and if files.lengths is some(text) {
      csv.decode<LengthRow>(text, ',', trimmed) returns rows and has_lengths(limits, papers, rows)
    } else {
      has_lengths(limits, papers, [])
    }
}

spec fn has_closures_of(files: Files, halls: [Hall]) -> Bool {
  if files.closed is some(text) {
    csv.decode<ClosedRow>(text, ',', trimmed) returns rows and has_closures(halls, rows)
  } else {
    has_closures(halls, [])
  }
}

spec fn has_rules(limits: [Limits], papers: [Text], rows: [WhenRow]) -> Bool {
  limits.size == papers.size
    and (every row in rows {
      any paper, name in papers { name == row.paper and has_rule(limits[paper], row) }
    })
    and every paper, name in papers {
      (every span in limits[paper].only { is_listed(rows, name, :only, span) })
        and every span in limits[paper].never_in { is_listed(rows, name, :never_in, span) }
    }
}

spec fn has_rule(limits: Limits, row: WhenRow) -> Bool {
  match row.rule {
    :only => limits.only.has(Span { from: row.from, to: row.to })
    :never_in => limits.never_in.has(Span { from: row.from, to: row.to })
  }
}

spec fn is_listed(rows: [WhenRow], paper: Str, rule: Rule, span: Span) -> Bool {
  any row in rows {
    row.paper == paper and row.rule == rule and Span { from: row.from, to: row.to } == span
  }
}

spec fn has_lengths(limits: [Limits], papers: [Text], rows: [LengthRow]) -> Bool {
  limits.size == papers.size
    and (every row in rows {
      any paper, name in papers { name == row.paper and limits[paper].minutes == row.minutes }
    })
    and every paper, name in papers {
      limits[paper].minutes is none or any row in rows { row.paper == name }
    }
}

spec fn has_closures(halls: [Hall], rows: [ClosedRow]) -> Bool {
  (every row in rows {
    any hall in halls {
      hall.name == row.hall and hall.closed.has(Span { from: row.from, to: row.to })
    }
  })
    and every hall in halls {
      every span in hall.closed {
        any row in rows {
          row.hall == hall.name and Span { from: row.from, to: row.to } == span
        }
      }
    }
}
