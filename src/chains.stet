// Swaps chains of conflicting sittings between two periods. These are known as Kempe chains.
//
// A sitting can't move to a period that holds a rival, which is a sitting that shares a student
// with it. But it can if its rivals there move the other way, and their rivals in turn, and so on.
// Swapping that whole chain never causes a clash.
//
// When desks are short, there may be no room to swap any one chain. Two periods can still exchange
// all of their sittings, which swaps every chain between them at once. Limits and extra time often
// forbid that, and then they can trade just enough chains to make room.
import random { Rng }
import ./extra_time { Overrun, list_overruns }
import ./hardship { Burden, pair_burden }
import ./session { Period, Session }
import ./sittings { Sittings }

data Rival { sitting: Size, shared_students: Size }

// A swap that's been worked out, and is good until its Board next changes. `change` is what it
// would add to the hardship score.
pub type Swap { members: List<Size>, periods: (Size, Size), pub readonly change: Int }

// A timetable being worked on, with the counts that let a swap be priced without a full recount.
pub type Board {
  // Whether an exchange might be forbidden, because a limit rules out a period or closes a desk, or
  // because someone has extra time.
  pub readonly needs_trades: Bool,

  sittings: Sittings,
  candidates: List<List<Size>>,   // by sitting
  rivals: List<List<Rival>>,      // by sitting
  suits: List<List<Bool>>,        // by sitting, and then by period
  overruns: List<List<Overrun>>,  // by sitting, for either of the two papers
  day_of: List<Size>,             // by period, counting only days that have periods
  pair_points: List<List<Int>>,   // by period, and then by period

  period_of: List<Size>,          // by sitting
  free_desks: List<Int>,          // by period
  is_busy: List<List<Bool>>,      // by period, and then by student
  exam_counts: List<List<Size>>,  // by day, and then by student
  is_in_chain: List<Bool>,        // by sitting, and all false between calls
}

// The timetable has to be sound.
pub fn Board.new(session: Session, timetable: [Size]) -> Board {
  sittings = Sittings(session)
  candidates = candidates_by_sitting(session, sittings)
  days = Set.of(session.periods.map(period => period.day()))
  suits = sittings.suitability(session)
  desks = session.desks_by_period()
  overruns = overruns_by_sitting(session, sittings)
  var board = Board {
    needs_trades: suits.any(periods => periods.has(false))
      or desks.any(open => open < session.desks())
      or not session.extra.is_empty(),
    sittings,
    candidates,
    rivals: List.filled_by(
      sittings.count,
      at => find_rivals(session, sittings, at, candidates[at]),
    ),
    suits,
    overruns,
    day_of: session.periods.map(period => days.position(period.day()) else panic("it was added")),
    pair_points: tabulate_pair_points(session.periods),
    period_of: List.filled(sittings.count, 0),
    free_desks: desks,
    is_busy: List.filled(session.periods.size, List.filled(session.students.size, false)),
    exam_counts: List.filled(days.size, List.filled(session.students.size, 0)),
    is_in_chain: List.filled(sittings.count, false),
  }

  for paper, period in timetable { board.period_of[sittings.of_paper[paper]] = period }
  for sitting in 0..sittings.count { board.place(sitting, board.period_of[sitting]) }
  board
}

fn candidates_by_sitting(session: Session, sittings: Sittings) -> List<List<Size>> {
  var candidates = List.filled(sittings.count, List<Size>())
  for number, student in session.students {
    for paper in student.papers { candidates[sittings.of_paper[paper]].push(number) }
  }

  candidates
}

fn overruns_by_sitting(session: Session, sittings: Sittings) -> List<List<Overrun>> {
  var overruns = List.filled(sittings.count, List<Overrun>())
  for overrun in list_overruns(session) {
    for paper in [overrun.paper, overrun.next] { overruns[sittings.of_paper[paper]].push(overrun) }
  }

  overruns
}

fn find_rivals(
  session: Session,
  sittings: Sittings,
  sitting: Size,
  students: [Size],
) -> List<Rival> {
  var shared = Map<Size, Size>()
  for student in students {
    for paper in session.students[student].papers {
      other = sittings.of_paper[paper]
      if other != sitting { shared.get_or_insert(other, 0) += 1 }
    }
  }

  shared.map((other, count) => Rival { sitting: other, shared_students: count })
}

fn tabulate_pair_points(periods: [Period]) -> List<List<Int>> {
  var points = List.filled(periods.size, List.filled(periods.size, 0))
  for later in 0..periods.size {
    for earlier in 0..later {
      if pair_burden(periods, earlier, later) is some(burden) {
        points[earlier][later] = burden.points
        points[later][earlier] = burden.points
      }
    }
  }

  points
}

pub fn Board.sitting_count(self) -> Size { @period_of.size }
pub fn Board.period_count(self) -> Size { @free_desks.size }

// Returns each paper's period.
pub fn Board.timetable(self) -> List<Size> {
  @sittings.of_paper.map(sitting => @period_of[sitting])
}

// Works out the swap that takes a sitting to `target`. Returns none if it's already there, or if
// the swap would break a limit, leave either period short of desks, or run someone's extra time
// into their next exam.
pub fn Board.propose(edit self, sitting: Size, target: Size) -> Swap? {
  origin = @period_of[sitting]
  if origin == target { return none }

  periods = (origin, target)
  @work_out(@find_chain(sitting, periods), periods)
}

// Works out the swap of everything in two different periods. Returns none if it would break a
// rule, as `propose` does.
pub fn Board.propose_exchange(self, first: Size, second: Size) -> Swap? {
  require first != second

  @work_out(@sittings_in((first, second)), (first, second))
}

// Like `propose`, but while either period would run out of desks, a random chain that has a sitting
// there is swapped too. Returns none if the chains that may move run out first.
pub fn Board.propose_trade(edit self, sitting: Size, target: Size, edit rng: Rng) -> Swap? {
  periods = (@period_of[sitting], target)
  if periods.0 == target { return none }

  var members = @find_chain(sitting, periods)
  if not @may_move(members, periods) { return none }
  if @overfilled(members, periods) is none { return @work_out(members, periods) }

  var untried = @sittings_in(periods).filter(other => not members.has(other))
  while @overfilled(members, periods) is some(full) {
    leaving = try rng.choice(untried.filter(other => @period_of[other] == full))
    chain = @find_chain(leaving, periods)
    untried.retain(other => not chain.has(other))
    if @may_move(chain, periods) { members.extend(chain) }
  }

  @work_out(members, periods)
}

fn Board.sittings_in(self, periods: (Size, Size)) -> List<Size> {
  var found = List<Size>()
  for sitting, period in @period_of {
    if period == periods.0 or period == periods.1 { found.push(sitting) }
  }

  found
}

// `members` has to be made up of whole chains.
fn Board.work_out(self, take members: List<Size>, periods: (Size, Size)) -> Swap? {
  if @overfilled(members, periods) is not none or not @may_move(members, periods) { return none }

  change = members.sum(member => @price_move(member, opposite(periods, @period_of[member])))
  Swap { members, periods, change }
}

fn Board.may_move(self, members: [Size], periods: (Size, Size)) -> Bool {
  members.all(member => {
    @suits[member][opposite(periods, @period_of[member])] and not @would_overrun(member, periods)
  })
}

// An overrun's papers are rivals, so if both are in these periods, they change sides together.
fn Board.would_overrun(self, member: Size, periods: (Size, Size)) -> Bool {
  @overruns[member].any(overrun => {
    overrun.forbids(@period_after(overrun.paper, periods), @period_after(overrun.next, periods))
  })
}

fn Board.period_after(self, paper: Size, periods: (Size, Size)) -> Size {
  period = @period_of[@sittings.of_paper[paper]]
  if period == periods.0 or period == periods.1 { opposite(periods, period) } else { period }
}

// Returns the period that would run out of desks if these sittings changed sides.
fn Board.overfilled(self, members: [Size], periods: (Size, Size)) -> Size? {
  (origin, target) = periods
  arriving = members.sum(member => {
    if @period_of[member] == origin { @candidates[member].size } else { -@candidates[member].size }
  })

  if arriving > @free_desks[target] { return target }
  if -arriving > @free_desks[origin] { return origin }
  none
}

pub fn Board.apply(edit self, swap: Swap) {
  // All are lifted first, since a student may be in both halves of a chain.
  for member in swap.members { @lift(member) }
  for member in swap.members { @place(member, opposite(swap.periods, @period_of[member])) }
}

fn opposite(periods: (Size, Size), period: Size) -> Size {
  if period == periods.0 { periods.1 } else { periods.0 }
}

fn Board.find_chain(edit self, first: Size, periods: (Size, Size)) -> List<Size> {
  var chain: List<Size> = [first], done = 0
  @is_in_chain[first] = true
  while done < chain.size {
    member = chain[done]
    destination = opposite(periods, @period_of[member])
    for rival in @rivals[member] {
      if @period_of[rival.sitting] == destination and not @is_in_chain[rival.sitting] {
        @is_in_chain[rival.sitting] = true
        chain.push(rival.sitting)
      }
    }

    done += 1
  }

  for member in chain { @is_in_chain[member] = false }
  chain
}

// Returns one chain member's share of a swap's change in hardship. A student who has exams in both
// periods still does afterward. That pair is left out, the student's other pairs cancel out between
// the two members, and the student's days stay as full as they were.
fn Board.price_move(self, sitting: Size, destination: Size) -> Int {
  origin = @period_of[sitting]
  points_before = @pair_points[origin]
  points_after = @pair_points[destination]
  var change = 0
  for rival in @rivals[sitting] {
    period = @period_of[rival.sitting]
    if period != destination {
      change += rival.shared_students * (points_after[period] - points_before[period])
    }
  }

  if @day_of[origin] == @day_of[destination] { return change }

  is_busy = @is_busy[destination]
  day_left = @exam_counts[@day_of[origin]]
  day_joined = @exam_counts[@day_of[destination]]
  var thirds = 0
  for student in @candidates[sitting] {
    if is_busy[student] { continue }
    if day_joined[student] >= 2 { thirds += 1 }
    if day_left[student] >= 3 { thirds -= 1 }
  }

  change + thirds * Burden.third_in_a_day.points
}

fn Board.place(edit self, sitting: Size, period: Size) {
  @period_of[sitting] = period
  @free_desks[period] -= @candidates[sitting].size
  edit is_busy = @is_busy[period]
  edit exam_counts = @exam_counts[@day_of[period]]
  for student in @candidates[sitting] {
    is_busy[student] = true
    exam_counts[student] += 1
  }
}

// Takes a sitting out of the counts. It remembers its period until it's placed again.
fn Board.lift(edit self, sitting: Size) {
  period = @period_of[sitting]
  @free_desks[period] += @candidates[sitting].size
  edit is_busy = @is_busy[period]
  edit exam_counts = @exam_counts[@day_of[period]]
  for student in @candidates[sitting] {
    is_busy[student] = false
    exam_counts[student] -= 1
  }
}
