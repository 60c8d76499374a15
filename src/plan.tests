import glue
import random
import ./extra_time { Allowance }
import ./limits { Limits, Minutes }
import ./samples {
  fixing, random_extra_session, random_limited_session, random_session, session_of,
  with_random_dates,
}

const tries = 1000

test "Python drafts a timetable, and its single moves spread the exams out" {
  plan = make_plan(session_of([[0, 1, 2]], days: [0, 0, 0, 2, 4]), tries)
  expect plan.draft.period_of == [0, 1, 2] and plan.draft.hardship.score() == 125
  expect plan.single_moves == Scored { period_of: [3, 4, 2], hardship: Hardship {} }
}

test "the draft and the single moves keep to a paper's periods, and to open halls" {
  session =
    session_of([[0, 1]], days: [0, 0, 0, 2, 4], only: [(0, 2), (1, 1), (1, 3)], closed: [(0, 3)])
  request = Request(session)
  expect OldTimetabler.draft(request) == some([2, 1])
  expect OldTimetabler.improve(request, [2, 1]) == [2, 1]
}

test "the draft and the single moves leave room for extra time" {
  session = session_of([[0, 1]], days: [0, 0, 0], extra: [(0, 50)])
  expect OldTimetabler.draft(Request(session)) == some([0, 2])

  // Without extra time, the second student's papers would be moved apart at the first one's cost.
  crowded = session_of([[0, 1], [1, 2], [1, 2]], days: [0, 0, 0, 0], only: [(0, 0), (2, 3)])
  expect OldTimetabler.improve(Request(crowded), [0, 2, 3]) == [0, 1, 3]
  expect OldTimetabler.improve(Request(Session { ..crowded, extra: session.extra }), [0, 2, 3])
    == [0, 2, 3]
}

// Each paper conflicts with both others, and so has no free period to move to.
test "chain swaps reach a timetable that single moves can't" {
  plan =
    make_plan(session_of([[0, 1], [0, 1], [0, 1], [1, 2], [1, 2], [2, 0]], days: [0, 0, 2]), tries)
  expect plan.single_moves == plan.draft and plan.draft.hardship.score() == 30
  expect plan.published() == plan.chain_swaps and plan.chain_swaps.hardship.score() == 10
}

test "a tie goes to the old timetable" {
  OldTimetabler.improve.answer_next([1])
  plan = make_plan(session_of([[0]], days: [0, 1]), tries)
  expect plan.chain_swaps.period_of == [0] and plan.published().period_of == [1]
}

// Every desk is taken, so no paper can move alone. Three students have each pair of three periods,
// so however those are exchanged, one of them has two exams on a day.
test "the old timetable is published when it's the better one" {
  OldTimetabler.draft.answer_next(some([0, 1, 1, 2, 2, 0, 3, 3]))
  OldTimetabler.improve.answer_next([0, 2, 0, 2, 1, 3, 1, 3])
  session = session_of([[0, 1], [2, 3], [4, 5], [6], [7]], days: [0, 0, 2, 2], halls: [2])
  plan = make_plan(session, tries)
  expect plan.chain_swaps.hardship.score() == 10
  expect plan.published() == Scored { period_of: [0, 2, 0, 2, 1, 3, 1, 3], hardship: Hardship {} }
}

test "extra time leaves the plan as it is, unless the published timetable would have an overlap" (
  seed: u32,
) {
  (session, _) = random_extra_session(seed)
  usual = make_plan(session.without_extra_time(), tries) catch :no_draft { return }
  if find_breach(session, usual.published().period_of) is none {
    expect make_plan(session, tries) == usual
    return
  }

  plan = make_plan(session, tries) catch :no_room_for_extra_time(_) { return }
  for stage in [plan.draft, plan.single_moves, plan.chain_swaps] {
    expect find_breach(session, stage.period_of) is none
    expect plan.published().hardship.score() <= stage.hardship.score()
  }
}

fn stages_with_room(session: Session, plan: Plan) -> List<Scored> {
  [plan.draft, plan.single_moves, plan.chain_swaps].filter(
    stage => find_breach(session, stage.period_of) is none
  )
}

// The second draft seldom gives up by itself, so `answer_next` makes it.
test "if a timetable made without extra time has room for it, one that's no harder is published" (
  seed: u32,
) {
  (session, drafted) = random_extra_session(seed)
  plain = session.without_extra_time()
  start = each(some(drafted), OldTimetabler.draft(Request(plain))) else return
  OldTimetabler.draft.answer_next(some(start))
  usual = make_plan(plain, tries)

  // Each student in turn gets double time, so that any of the three may have room, or none.
  for student in 0..session.students.size {
    longer = Session { ..plain, extra: [Allowance { student, percent: 100 }] }
    if find_breach(longer, usual.published().period_of) is none { continue }

    OldTimetabler.draft.answer_next(some(start))
    OldTimetabler.draft.answer_next(none)
    with_room = stages_with_room(longer, usual)
    if with_room.is_empty() {
      expect make_plan(longer, tries) fails :no_room_for_extra_time(_)
      continue
    }

    plan = make_plan(longer, tries)
    for stage in with_room {
      expect plan.published().hardship.score() <= stage.hardship.score()
    }

    expect stages_with_room(longer, plan).size == 3
  }
}

// P1 has to be next to P0 or P2, and fewer students take it with P0.
test "room is made for extra time, though that adds hardship" {
  session = session_of(
    [[0, 1], [1, 2], [1, 2]],
    days: [0, 0, 0, 0],
    only: [(0, 0), (2, 3)],
    extra: [(0, 50)],
  )
  expect make_plan(session.without_extra_time(), tries).published().period_of == [0, 1, 3]
  expect make_plan(session, tries).published().period_of == [0, 2, 3]
}

test "with no room for extra time there's no plan, and an overlap is given as an example" {
  session = session_of([[1], [0, 1]], days: [0, 0], only: [(0, 1)], extra: [(1, 50)])
  expect make_plan(session, tries) fails :no_room_for_extra_time(Overlap {
    student: 1,
    paper: 1,
    next: 0,
  })
}

// Which of the drafts that have rows of --when give up.
type GivingUp = every_draft | only_with_extra_time

// The real Python, but its draft gives up on --when, as it seldom would by itself. It knows that a
// request has those rows because its allowed periods aren't the ones in `without_when`.
type GivesUpOnWhen { without_when: Request, giving_up: GivingUp = :every_draft }

GivesUpOnWhen is OldTimetabler {
  fn draft(self, request: Request) -> List<Size>? {
    gives_up = request.allowed != @without_when.allowed and match @giving_up {
      :every_draft => true
      :only_with_extra_time => not request.overruns.is_empty()
    }

    if gives_up { none } else { OldTimetabler.draft(request) }
  }

  fn improve(self, request: Request, draft: [Size]) -> List<Size> {
    OldTimetabler.improve(request, draft)
  }
}

// Returns sessions with closed halls, or with extra time and long papers, but with no --when.
fn undated_sessions(seed: u32) -> List<Session> {
  (closed, _) = random_limited_session(seed)
  (longer, period_of) = random_extra_session(seed)
  var lengths = copy longer.limits
  first = longer.periods[period_of[0]]
  lengths[0].minutes =
    Minutes.of((first.end.ms_since_midnight() - first.start.ms_since_midnight()) / 60_000)
  [
    Session { ..closed, limits: closed.limits.map(_ => Limits {}) },
    longer,
    Session { ..longer, limits: lengths },
  ]
}

test "dates that the timetable without them keeps always leave a timetable" (
  seed: u32,
  dates_seed: u32,
  giving_up: GivingUp,
) {
  var rng = random.new(dates_seed)
  for undated in undated_sessions(seed) {
    usual = make_plan(undated, tries) catch :no_draft | :no_room_for_extra_time(_) { continue }
    session = with_random_dates(undated, usual.published().period_of, edit rng)
    with OldTimetabler = GivesUpOnWhen { without_when: Request(undated), giving_up } {
      expect find_breach(session, make_plan(session, tries).published().period_of) is none
    }
  }
}

test "if the periods are all alike, any one paper can be fixed in any of them" (
  seed: u32,
  picks: (u8, u8),
) {
  (undated, _) = random_session(seed)
  _ = make_plan(undated, tries) catch :no_draft { return }
  paper = Int(picks.0) % undated.papers.size
  period = Int(picks.1) % undated.periods.size
  session = fixing(undated, [paper], List.filled(undated.papers.size, period))
  with OldTimetabler = GivesUpOnWhen { without_when: Request(undated) } {
    expect make_plan(session, tries).published().period_of[paper] == period
  }
}

test "when dates defeat the draft, a timetable with room for extra time still isn't lost" (
  seed: u32,
  dates_seed: u32,
) {
  var rng = random.new(dates_seed)
  (drawn, _) = random_extra_session(seed)
  undated = drawn.without_extra_time()
  first = make_plan(undated, tries) catch :no_draft { return }
  plain = with_random_dates(undated, first.published().period_of, edit rng)
  if Request(plain).allowed == Request(undated).allowed { return }

  with OldTimetabler = GivesUpOnWhen { without_when: Request(undated) } {
    usual = make_plan(plain, tries)
    for student in 0..plain.students.size {
      session = Session { ..plain, extra: [Allowance { student, percent: 100 }] }
      with_room = stages_with_room(session, usual)
      if with_room.is_empty() { continue }

      plan = make_plan(session, tries)
      expect stages_with_room(session, plan).size == 3
      for stage in with_room {
        expect plan.published().hardship.score() <= stage.hardship.score()
      }

      if with_room.size == 3 { expect plan == usual }
    }
  }
}

test "a plainly impossible session is explained before Python is asked" {
  session = each(
    session_of([[0, 1]], days: [0]),
    session_of([[0, 1]], days: [0, 0, 1], only: [(0, 0), (1, 1)], extra: [(0, 50)]),
  )
  expect make_plan(session, tries) fails :impossible(_)
  expect OldTimetabler.draft never called
}

test "three papers that all conflict don't fit in two periods" {
  expect make_plan(session_of([[0, 1], [1, 2], [2, 0]], days: [0, 1]), tries) fails :no_draft
}

// `answer_next` stands in for a bug in the Python.
test "a draft with a clash is refused" {
  OldTimetabler.draft.answer_next(some([0, 0]))
  expect make_plan(session_of([[0, 1]], days: [0, 1]), tries) fails :bad_draft(:clash)
}

test "an old timetable that breaks a rule is refused" {
  session = session_of([[0], [1]], days: [0, 1], together: [[0, 1]])
  OldTimetabler.improve.answer_next([0, 1])
  expect make_plan(session, tries) fails :bad_old_timetable(:parted)
  OldTimetabler.improve.answer_next([2, 2])
  expect make_plan(session, tries) fails :bad_old_timetable(:incomplete)
}

test "a draft that breaks a limit is refused" {
  session = session_of([[0]], days: [0, 1, 2], only: [(0, 0), (0, 1)], closed: [(0, 1)])
  OldTimetabler.draft.answer_next(some([2]))
  expect make_plan(session, tries) fails :bad_draft(:ruled_out)
  OldTimetabler.draft.answer_next(some([1]))
  expect make_plan(session, tries) fails :bad_draft(:too_few_desks)
}

test "an exception in the Python is reported" {
  OldTimetabler.improve.answer_next(glue.LibraryError { message: "KeyError: 3" })
  expect make_plan(session_of([[0]], days: [0]), tries) fails :python_failed("KeyError: 3")
}

test "on crowded sessions, the published timetable is sound and no harder than the old" (
  seed: u32,
) {
  (session, _) = each(random_session(seed), random_limited_session(seed))
  plan = make_plan(session, tries) catch :no_draft { return }  // The draft is allowed to give up.
  expect find_breach(session, plan.published().period_of) is none
  expect plan.published().hardship.score() <= plan.single_moves.hardship.score()
  expect plan.single_moves.hardship.score() <= plan.draft.hardship.score()
}
