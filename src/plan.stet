// Gets the timetables, checks them and recounts their hardship.
import ./hardship { Hardship, recount, total_hardship }
import ./old_timetabler { OldTimetabler, Request }
import ./session { Session }
import ./sittings { find_obstacle }
import ./timetable { Breach, find_breach, is_sound }

pub data Scored { period_of: List<Size>, hardship: Hardship }

pub spec fn is_checked(session: Session, scored: Scored) -> Bool {
  is_sound(session, scored.period_of)
    and scored.hardship.score() == total_hardship(session, scored.period_of)
}

pub data Plan { draft: Scored, single_moves: Scored }

pub type PlanError =
  | impossible(Text)
  | no_draft
  | bad_draft(Breach)
  | bad_old_timetable(Breach)
  | python_failed(Text)

pub fn Plan.published(self) -> read Scored { @single_moves }

pub fn make_plan(session: Session) -> Plan {
  claim if succeeds { is_checked(session, result.published()) }

  if find_obstacle(session) is some(reason) { fail PlanError.impossible(reason) }

  request = Request(session)
  drafted = OldTimetabler.draft(request) catch e { fail PlanError.python_failed(e.message) }
  proposed = drafted else fail PlanError.no_draft
  draft = check_and_score(session, proposed) catch breach { fail PlanError.bad_draft(breach) }

  improved = OldTimetabler.improve(request, draft.period_of) catch e {
    fail PlanError.python_failed(e.message)
  }

  single_moves = check_and_score(session, improved) catch breach {
    fail PlanError.bad_old_timetable(breach)
  }

  Plan { draft, single_moves }
}

fn check_and_score(session: Session, period_of: [Size]) -> Scored {
  claim succeeds == is_sound(session, period_of)
  claim if succeeds {
    result.period_of == period_of and is_checked(session, result)
  }

  if find_breach(session, period_of) is some(breach) { fail breach }
  Scored { period_of: copy period_of, hardship: recount(session, period_of) }
}
