// Makes a plan, which is a draft and the two timetables that are made from it, by single moves and
// by chain swaps. All three are checked and recounted, and the better of the two is published.
//
// Python's draft can give up, so `make_plan` tries several ways to get one, in order. Each way
// returns none if it gives up, and otherwise hands its draft to `improve_draft`.
import glue
import tasks
import ./extra_time { Overlap, find_overlap, has_no_overlap }
import ./hardship { Burden, Hardship, recount, total_count, total_hardship }
import ./obstacles { find_obstacle }
import ./old_timetabler { OldTimetabler, Request, describes }
import ./reorder { reorder_periods }
import ./search { spread_out }
import ./session { Session }
import ./timetable { Breach, find_breach, is_sound, is_sound_by_periods }

pub data Scored { period_of: List<Size>, hardship: Hardship }

// The timetable keeps the rules, and its score and its count of each burden are true.
pub spec fn is_checked(session: Session, scored: Scored) -> Bool {
  is_sound(session, scored.period_of) and is_counted(session, scored)
}

// Like `is_checked`, but someone's extra time may run into their next exam.
spec fn is_counted(session: Session, scored: Scored) -> Bool {
  is_sound_by_periods(session, scored.period_of)
    and scored.hardship.score() == total_hardship(session, scored.period_of)
    and every burden: Burden {
      scored.hardship.count(burden) == total_count(session, scored.period_of, burden)
    }
}

pub data Plan { draft: Scored, single_moves: Scored, chain_swaps: Scored }

// The page shows the hardship of all three timetables, and not just the published one's. Only
// that one has to leave room for extra time.
pub spec fn is_publishable(session: Session, plan: Plan) -> Bool {
  is_checked(session, plan.published())
    and is_counted(session, plan.draft)
    and is_counted(session, plan.single_moves)
    and is_counted(session, plan.chain_swaps)
}

// The plan is publishable, and its other two timetables leave room for extra time as well.
spec fn has_room_in_all(session: Session, plan: Plan) -> Bool {
  is_checked(session, plan.draft)
    and is_checked(session, plan.single_moves)
    and is_checked(session, plan.chain_swaps)
}

spec fn has_room_in_none(session: Session, plan: Plan) -> Bool {
  every stage in [plan.draft, plan.single_moves, plan.chain_swaps] {
    not has_no_overlap(session, stage.period_of)
  }
}

// All three timetables have room for extra time, and the draft is no harder than any of `usual`'s
// that has.
spec fn starts_from_best_with_room(session: Session, plan: Plan, usual: Plan) -> Bool {
  has_room_in_all(session, plan)
    and every stage in [usual.draft, usual.single_moves, usual.chain_swaps] {
      if has_no_overlap(session, stage.period_of) {
        plan.draft.hardship.score() <= stage.hardship.score()
      }
    }
}

// Only `make_plan` fails with this, once there's nothing left to try.
pub type NoPlan = impossible(Text) | no_draft | no_room_for_extra_time(Overlap)

// Nothing else is tried after one of these, since there's no old score to beat.
pub type PythonFault = bad_draft(Breach) | bad_old_timetable(Breach) | python_failed(Text)

// A tie goes to the old timetable.
pub fn Plan.is_improved(self) -> Bool {
  @chain_swaps.hardship.score() < @single_moves.hardship.score()
}

pub fn Plan.published(self) -> read Scored {
  if @is_improved() { @chain_swaps } else { @single_moves }
}

fn Plan.stages(self) -> List<Scored> { [@draft, @single_moves, @chain_swaps] }

pub fn make_plan(session: Session, tries: Size) -> Plan {
  claim if succeeds { is_publishable(session, result) }

  // Whichever plan it is, what's published is never harder than the old timetable on the same page.
  claim if succeeds {
    any OldTimetabler.improve(_, _) returned old_timetable {
      old_timetable == result.single_moves.period_of
        and total_hardship(session, result.published().period_of)
          <= total_hardship(session, old_timetable)
    }
  }

  claim before spread_out(_, _, allowed) { allowed == tries }

  // If Python has a draft for no extra time, its plan stands unless the published timetable has an
  // overlap. Even then, a plan is only borrowed if planning again gives none.
  claim if succeeds {
    any plan_from_draft(first_session, first_tries) returned first {
      identical(first_session, session.without_extra_time())
        and first_tries == tries
        and if first is some(unchanged) {
          if has_no_overlap(session, unchanged.published().period_of) {
            identical(result, unchanged)
          } else {
            any plan_again(whole, given, more_tries) returned again {
              identical(whole, session)
                and identical(given, unchanged)
                and more_tries == tries
                and if again is some(replanned) { identical(result, replanned) }
            }
          }
        }
    }
  }

  // In every plan but one that stands like that, all three timetables have room for extra time.
  claim if succeeds {
    has_room_in_all(session, result)
      or any plan_from_draft(first_session, _) returned some(unchanged) {
        identical(first_session, session.without_extra_time()) and identical(result, unchanged)
      }
  }

  // Extra time is only given up on if none of the three timetables without it has room.
  claim if fails NoPlan.no_room_for_extra_time(_) {
    any improve_draft(without, _, _) returned cramped {
      identical(without, session.without_extra_time()) and has_room_in_none(session, cramped)
    }
  }

  if find_obstacle(session) is some(reason) { fail NoPlan.impossible(reason) }

  // Extra time is left out at first, so that it changes the plan only if it has to.
  plain = session.without_extra_time()
  if plan_from_draft(plain, tries) is some(usual) {
    overlap = find_overlap(session, usual.published().period_of) else return usual
    return plan_again(session, usual, tries)
      else borrow_plan(session, plan_without_when(plain, tries), tries)
      else fail NoPlan.no_room_for_extra_time(overlap)
  }

  // The draft gave up even without extra time, so it isn't worth asking for one with it.
  lender = plan_without_when(plain, tries)
  usual = borrow_plan(plain, lender, tries) else {
    // With extra time there may be another timetable to borrow, whose periods can be reordered.
    return borrow_plan(session, lender, tries) else fail NoPlan.no_draft
  }

  overlap = find_overlap_in_any(session, usual) else return usual
  plan_from_best_with_room(session, usual, tries)
    else borrow_plan(session, lender, tries)
    else fail NoPlan.no_room_for_extra_time(overlap)
}

// Starts from Python's draft for this session.
fn plan_from_draft(session: Session, tries: Size) -> Plan? {
  claim if succeeds and result is some(plan) { has_room_in_all(session, plan) }

  // Python is asked about this session, and both stages start from the draft that it returned.
  claim before OldTimetabler.draft(asked) { describes(asked, session) }
  claim if succeeds {
    any OldTimetabler.draft(_) returned answer {
      if result is some(plan) { answer == some(plan.draft.period_of) } else { answer is none }
    }
  }

  request = Request(session)
  drafted = try ask_python(() => OldTimetabler.draft(request))
  improve_draft(session, drafted, tries)
}

// Replaces `usual`, which was planned without extra time and would publish an overlap.
fn plan_again(session: Session, usual: Plan, tries: Size) -> Plan? {
  proved require has_room_in_all(session.without_extra_time(), usual)
  claim if succeeds and result is some(plan) { has_room_in_all(session, plan) }
  claim if succeeds and result is none { has_room_in_none(session, usual) }

  // One of the usual timetables only takes the second draft's place if that gives up.
  claim if succeeds and result is some(plan) {
    any plan_from_draft(whole, more_tries) returned second {
      identical(whole, session)
        and more_tries == tries
        and if second is some(replanned) {
          identical(plan, replanned)
        } else {
          starts_from_best_with_room(session, plan, usual)
        }
    }
  }

  plan_from_draft(session, tries) else plan_from_best_with_room(session, usual, tries)
}

// Starts from the least hard of `usual`'s three timetables that has room for everyone's extra time.
fn plan_from_best_with_room(session: Session, usual: Plan, tries: Size) -> Plan? {
  proved require has_room_in_all(session.without_extra_time(), usual)
  claim if succeeds and result is some(plan) { starts_from_best_with_room(session, plan, usual) }
  claim if succeeds and result is none { has_room_in_none(session, usual) }

  start = try best_with_room(session, usual)
  improve_draft(session, start.period_of, tries)
}

// Returns a plan to borrow from, for a session that has no extra time. If --when has no rows, it
// would only be the same plan over again, so there's none.
fn plan_without_when(plain: Session, tries: Size) -> Plan? {
  if plain.has_when_rows() { plan_from_draft(plain.without_when_rows(), tries) } else { none }
}

// Starts from the timetable that would be published without --when, with its periods reordered if
// it breaks a row. `lender` is the plan from `plan_without_when`, which leaves out extra time too.
fn borrow_plan(session: Session, lender: Plan?, tries: Size) -> Plan? {
  proved require if lender is some(plan) {
    has_room_in_all(session.without_when_rows().without_extra_time(), plan)
  }

  claim if succeeds and result is some(plan) { has_room_in_all(session, plan) }

  usual = try lender
  has_room = find_overlap(session, usual.published().period_of) is none
  undated = if has_room { usual } else { try plan_again(session.without_when_rows(), usual, tries) }
  improve_draft(session, try reorder_periods(session, undated.published().period_of), tries)
}

fn find_overlap_in_any(session: Session, plan: Plan) -> Overlap? {
  proved require has_room_in_all(session.without_extra_time(), plan)
  claim if result is none { has_room_in_all(session, plan) }

  find_overlap(session, plan.chain_swaps.period_of)
    else find_overlap(session, plan.single_moves.period_of)
    else find_overlap(session, plan.draft.period_of)
}

fn best_with_room(session: Session, plan: Plan) -> Scored? {
  claim if result is some(best) {
    plan.stages().has(best) and has_no_overlap(session, best.period_of)
  }

  claim every stage in plan.stages() {
    if has_no_overlap(session, stage.period_of) {
      result is some(best) and best.hardship.score() <= stage.hardship.score()
    }
  }

  plan.stages()
    .filter(stage => find_overlap(session, stage.period_of) is none)
    .min_by(stage => stage.hardship.score())
}

// Improves one draft in the old way and in the new, and checks and recounts all three timetables.
fn improve_draft(session: Session, proposed: [Size], tries: Size) -> Plan {
  claim if succeeds { result.draft.period_of == proposed }
  claim if succeeds { has_room_in_all(session, result) }

  // Python is asked about this session.
  claim before OldTimetabler.improve(asked, _) { describes(asked, session) }

  // The old timetable is the one that Python made from the draft.
  claim if succeeds {
    any OldTimetabler.improve(_, start) returned old_timetable {
      start == result.draft.period_of and old_timetable == result.single_moves.period_of
    }
  }

  // The new timetable is the one that the search made from the same draft, with these tries.
  claim if succeeds {
    any spread_out(_, start, allowed) returned spread {
      start == result.draft.period_of
        and allowed == tries
        and spread == result.chain_swaps.period_of
    }
  }

  // The published timetable is never harder than the one that Python returned.
  claim if succeeds {
    any OldTimetabler.improve(_, _) returned old_timetable {
      total_hardship(session, result.published().period_of)
        <= total_hardship(session, old_timetable)
    }
  }

  // It's the better of the two.
  claim if succeeds {
    total_hardship(session, result.published().period_of) == min(
      total_hardship(session, result.single_moves.period_of),
      total_hardship(session, result.chain_swaps.period_of),
    )
  }

  draft = check_and_score(session, proposed) catch breach { fail PythonFault.bad_draft(breach) }

  request = Request(session)
  improved = ask_python(() => OldTimetabler.improve(request, draft.period_of))
  single_moves = check_and_score(session, improved) catch breach {
    fail PythonFault.bad_old_timetable(breach)
  }

  chain_swaps = check_and_score(session, spread_out(session, draft.period_of, tries)) catch breach {
    panic("after the chain swaps, {breach.message}")
  }

  Plan { draft, single_moves, chain_swaps }
}

// The call is isolated because it panics if the Python's process dies.
fn ask_python<R: Copy + Owned>(call: concurrent fn() -> R fails glue.LibraryError) -> R {
  tasks.isolated(call) catch e {
    match e {
      glue.LibraryError(raised) => fail PythonFault.python_failed(raised.message)
      tasks.StopReport(_) => fail PythonFault.python_failed("it stopped without an answer")
    }
  }
}

fn check_and_score(session: Session, period_of: [Size]) -> Scored {
  claim succeeds == is_sound(session, period_of)
  claim if succeeds {
    result.period_of == period_of and is_checked(session, result)
  }

  if find_breach(session, period_of) is some(breach) { fail breach }
  Scored { period_of: copy period_of, hardship: recount(session, period_of) }
}
