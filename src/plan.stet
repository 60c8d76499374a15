// Improves one draft in the old way and in the new, checks and recounts both timetables, and
// chooses which to publish.
import glue
import tasks
import ./extra_time { Overlap, find_overlap, has_no_overlap }
import ./hardship { Burden, Hardship, recount, total_count, total_hardship }
import ./old_timetabler { OldTimetabler, Request, describes }
import ./reorder { reorder_periods }
import ./search { spread_out }
import ./session { Session }
import ./sittings { find_obstacle }
import ./timetable { Breach, find_breach, is_sound, is_sound_by_periods }

pub data Scored { period_of: List<Size>, hardship: Hardship }

// The timetable keeps the rules, and its score and its count of each burden are true.
pub spec fn is_checked(session: Session, scored: Scored) -> Bool {
  is_sound(session, scored.period_of) and is_counted(session, scored)
}

// The same, but leaving extra time aside.
spec fn is_counted(session: Session, scored: Scored) -> Bool {
  is_sound_by_periods(session, scored.period_of)
    and scored.hardship.score() == total_hardship(session, scored.period_of)
    and every burden: Burden {
      scored.hardship.count(burden) == total_count(session, scored.period_of, burden)
    }
}

pub data Plan { draft: Scored, single_moves: Scored, chain_swaps: Scored }

// The page shows the hardship of all three timetables, and not just the published one's. Only
// that one has to leave room for extra time.
pub spec fn is_all_checked(session: Session, plan: Plan) -> Bool {
  is_checked(session, plan.published())
    and is_counted(session, plan.draft)
    and is_counted(session, plan.single_moves)
    and is_counted(session, plan.chain_swaps)
}

spec fn has_room_in_all(session: Session, plan: Plan) -> Bool {
  is_checked(session, plan.draft)
    and is_checked(session, plan.single_moves)
    and is_checked(session, plan.chain_swaps)
}

// All three timetables have room for extra time, and the draft is no harder than any of `usual`'s
// that has.
spec fn starts_from_best_with_room(session: Session, plan: Plan, usual: Plan) -> Bool {
  has_room_in_all(session, plan)
    and every stage in [usual.draft, usual.single_moves, usual.chain_swaps] {
      if has_no_overlap(session, stage.period_of) {
        plan.draft.hardship.score() <= stage.hardship.score()
      }
    }
}

pub type PlanError =
  | impossible(Text)
  | no_draft
  | no_room_for_extra_time(Overlap)
  | bad_draft(Breach)
  | bad_old_timetable(Breach)
  | python_failed(Text)

// A tie goes to the old timetable.
pub fn Plan.is_improved(self) -> Bool {
  @chain_swaps.hardship.score() < @single_moves.hardship.score()
}

pub fn Plan.published(self) -> read Scored {
  if @is_improved() { @chain_swaps } else { @single_moves }
}

fn Plan.stages(self) -> List<Scored> { [@draft, @single_moves, @chain_swaps] }

// If a draft gives up, a plan is borrowed from the session as it would be without --when.
pub fn make_plan(session: Session, tries: Size) -> Plan {
  claim if succeeds { is_all_checked(session, result) }

  // Whichever plan it is, what's published is never harder than the old timetable on the same page.
  claim if succeeds {
    any OldTimetabler.improve(_, _) returned old_timetable {
      old_timetable == result.single_moves.period_of
        and total_hardship(session, result.published().period_of)
          <= total_hardship(session, old_timetable)
    }
  }

  claim before spread_out(_, _, allowed) { allowed == tries }

  // A plan is only borrowed if there's no other, and then all three timetables have room for extra
  // time.
  claim if succeeds {
    (any plan_afresh(whole, usual_tries) returned fresh {
      identical(whole, session) and usual_tries == tries and identical(result, fresh)
    }) or (plan_afresh failed _ and has_room_in_all(session, result))
  }

  if find_obstacle(session) is some(reason) { fail PlanError.impossible(reason) }

  plan_afresh(session, tries) catch problem {
    match problem {
      :no_draft => plan_without_draft(session, tries)
      :no_room_for_extra_time(_) =>
        (borrow_plan(session, tries) catch :no_draft { none }) else fail problem
      else => fail problem
    }
  }
}

// Plans from Python's draft for this session. Extra time changes the plan only if it would
// otherwise give a student two exams at once.
fn plan_afresh(session: Session, tries: Size) -> Plan {
  claim if succeeds { is_all_checked(session, result) }

  // It's the plan for no extra time if that has no overlap, and otherwise one that avoids them.
  claim if succeeds {
    any run_stages(plain, usual_tries) returned usual {
      identical(plain, session.without_extra_time())
        and usual_tries == tries
        and if has_no_overlap(session, usual.published().period_of) {
          identical(result, usual)
        } else {
          (any run_stages(whole, more_tries) returned replanned {
            identical(whole, session) and more_tries == tries and identical(result, replanned)
          }) or (run_stages failed _ and starts_from_best_with_room(session, result, usual))
        }
    }
  }

  // Extra time is only given up on if none of the three timetables without it has room.
  claim if fails PlanError.no_room_for_extra_time(_) {
    any run_stages(plain, _) returned usual {
      identical(plain, session.without_extra_time())
        and every stage in usual.stages() { not has_no_overlap(session, stage.period_of) }
    }
  }

  usual = run_stages(session.without_extra_time(), tries)
  overlap = find_overlap(session, usual.published().period_of) else return usual
  run_stages(session, tries) catch :no_draft {
    start = best_with_room(session, usual) else fail PlanError.no_room_for_extra_time(overlap)
    improve_draft(session, start.period_of, tries)
  }
}

// For a session whose draft gives up even without extra time, so that another isn't worth trying.
fn plan_without_draft(session: Session, tries: Size) -> Plan {
  claim if succeeds { has_room_in_all(session, result) }

  usual = borrow_plan(session.without_extra_time(), tries) else {
    if session.extra.is_empty() { fail PlanError.no_draft }
    return borrow_plan(session, tries) else fail PlanError.no_draft
  }

  overlap = find_overlap(session, usual.chain_swaps.period_of)
    else find_overlap(session, usual.single_moves.period_of)
    else find_overlap(session, usual.draft.period_of)
    else return usual
  if best_with_room(session, usual) is some(start) {
    return improve_draft(session, start.period_of, tries)
  }

  borrow_plan(session, tries) else fail PlanError.no_room_for_extra_time(overlap)
}

// Takes the timetable that would be published without --when, in place of a draft. Fails with
// `no_draft` if the draft gives up even without --when and --extra.
fn borrow_plan(session: Session, tries: Size) -> Plan? {
  claim if succeeds and result is some(plan) { has_room_in_all(session, plan) }

  if not session.has_dates() { return none }

  undated = plan_afresh(session.without_dates(), tries) catch :no_room_for_extra_time(_) {
    return none
  }

  improve_draft(session, try reorder_periods(session, undated.published().period_of), tries)
}

// Of a plan's three timetables, returns the least hard that has room for everyone's extra time.
fn best_with_room(session: Session, plan: Plan) -> Scored? {
  claim if result is some(best) {
    plan.stages().has(best) and has_no_overlap(session, best.period_of)
  }

  claim every stage in plan.stages() {
    if has_no_overlap(session, stage.period_of) {
      result is some(best) and best.hardship.score() <= stage.hardship.score()
    }
  }

  plan.stages()
    .filter(stage => find_overlap(session, stage.period_of) is none)
    .min_by(stage => stage.hardship.score())
}

fn run_stages(session: Session, tries: Size) -> Plan {
  claim if succeeds { has_room_in_all(session, result) }

  // Python is asked about this session, and both stages start from the draft that it returned.
  claim before OldTimetabler.draft(asked) { describes(asked, session) }
  claim if succeeds {
    any OldTimetabler.draft(_) returned some(drafted) { drafted == result.draft.period_of }
  }

  request = Request(session)
  drafted = ask_python(() => OldTimetabler.draft(request))
  improve_draft(session, drafted else fail PlanError.no_draft, tries)
}

fn improve_draft(session: Session, proposed: [Size], tries: Size) -> Plan {
  claim if succeeds { result.draft.period_of == proposed }
  claim if succeeds { is_checked(session, result.published()) }
  claim if succeeds { has_room_in_all(session, result) }

  // Python is asked about this session.
  claim before OldTimetabler.improve(asked, _) { describes(asked, session) }

  // The old timetable is the one that Python made from the draft.
  claim if succeeds {
    any OldTimetabler.improve(_, start) returned old_timetable {
      start == result.draft.period_of and old_timetable == result.single_moves.period_of
    }
  }

  // The new timetable is the one that the search made from the same draft, with these tries.
  claim if succeeds {
    any spread_out(_, start, allowed) returned spread {
      start == result.draft.period_of
        and allowed == tries
        and spread == result.chain_swaps.period_of
    }
  }

  // The published timetable is never harder than the one that Python returned.
  claim if succeeds {
    any OldTimetabler.improve(_, _) returned old_timetable {
      total_hardship(session, result.published().period_of)
        <= total_hardship(session, old_timetable)
    }
  }

  // It's the better of the two.
  claim if succeeds {
    total_hardship(session, result.published().period_of) == min(
      total_hardship(session, result.single_moves.period_of),
      total_hardship(session, result.chain_swaps.period_of),
    )
  }

  draft = check_and_score(session, proposed) catch breach { fail PlanError.bad_draft(breach) }

  request = Request(session)
  improved = ask_python(() => OldTimetabler.improve(request, draft.period_of))
  single_moves = check_and_score(session, improved) catch breach {
    fail PlanError.bad_old_timetable(breach)
  }

  chain_swaps = check_and_score(session, spread_out(session, draft.period_of, tries)) catch breach {
    panic("after the chain swaps, {breach.message}")
  }

  Plan { draft, single_moves, chain_swaps }
}

// The call is isolated because it panics if the Python's process dies.
fn ask_python<R: Copy + Owned>(call: concurrent fn() -> R fails glue.LibraryError) -> R {
  tasks.isolated(call) catch e {
    match e {
      glue.LibraryError(raised) => fail PlanError.python_failed(raised.message)
      tasks.StopReport(_) => fail PlanError.python_failed("it stopped without an answer")
    }
  }
}

fn check_and_score(session: Session, period_of: [Size]) -> Scored {
  claim succeeds == is_sound(session, period_of)
  claim if succeeds {
    result.period_of == period_of and is_checked(session, result)
  }

  if find_breach(session, period_of) is some(breach) { fail breach }
  Scored { period_of: copy period_of, hardship: recount(session, period_of) }
}
