// Lays out what's published: the timetable, its hall totals, and the hardship of each stage.
import unicode { Align }
import ./hardship { Burden }
import ./plan { Plan, is_checked }
import ./seating { Seating, Seats, seat_period }
import ./session { Hall, Session }

pub fn render(session: Session, plan: Plan) -> Text {
  proved require is_checked(session, plan.published())

  var seatings = List<Seating>()
  for period in 0..session.periods.size {
    seatings.push(seat_period(session, plan.published().period_of, period))
  }

  [
    "TIMETABLE\n{timetable_table(session, seatings)}",
    "HALL TOTALS\n{hall_table(session, seatings)}",
    "HARDSHIP\n{hardship_table(plan)}",
    "{verdict(plan)}\n",
  ].join("\n")
}

fn timetable_table(session: Session, seatings: [Seating]) -> Text {
  var rows: List<List<Text>> = [["Period", "Paper", "Candidates", "Halls"]]
  for period, seating in seatings {
    for seats in seating.papers {
      rows.push([
        "{session.periods[period]}",
        session.papers[seats.paper],
        "{seats.in_hall.sum()}",
        halls_used(session.halls, seats),
      ])
    }
  }

  unicode.format_table(rows, [:left, :left, :right, :left])
}

fn halls_used(halls: [Hall], seats: Seats) -> Text {
  var used = List<Text>()
  for hall, count in seats.in_hall {
    if count > 0 { used.push("{halls[hall].name} ({count})") }
  }

  used.join(", ")
}

fn hall_table(session: Session, seatings: [Seating]) -> Text {
  var rows: List<List<Text>> = [row("Period", session.halls.map(hall => hall.name) + ["All halls"])]
  for period, seating in seatings {
    totals = seating.hall_totals
    rows.push(row("{session.periods[period]}", totals.map(n => "{n}") + ["{totals.sum()}"]))
  }

  rows.push(row("Desks", session.halls.map(hall => "{hall.desks}") + ["{session.desks()}"]))
  number_table(rows)
}

fn hardship_table(plan: Plan) -> Text {
  stages = [plan.draft.hardship, plan.single_moves.hardship, plan.chain_swaps.hardship]
  var rows: List<List<Text>> = [["Burden", "Points each", "Draft", "Single moves", "Chain swaps"]]
  for burden in Burden.all {
    counts = stages.map(stage => "{stage.count(burden)}")
    rows.push(row(burden.label, ["{burden.points}"] + counts))
  }

  rows.push(row("Total score", [""] + stages.map(stage => "{stage.score()}")))
  number_table(rows)
}

fn verdict(plan: Plan) -> Text {
  if not plan.is_improved() {
    return "Published: the old timetable, from single moves. Chain swaps did no better."
  }

  saved = plan.single_moves.hardship.score() - plan.chain_swaps.hardship.score()
  "Published: the timetable from chain swaps, which saves {saved.with_noun("point", "points")}."
}

fn row(take label: Text, cells: [Text]) -> List<Text> { [label] + cells }

// Aligns the first column left, and the others right.
fn number_table(rows: [List<Text>]) -> Text {
  alignments = List.filled_by(rows[0].size, at => if at == 0 { Align.left } else { Align.right })
  unicode.format_table(rows, alignments)
}
