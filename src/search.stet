// Chooses which chains to swap. The result isn't proved, so its caller checks and recounts it.
import random { Rng }
import ./chains { Board, Swap }
import ./session { Session }

// Returns a timetable that's no harder than the draft, and that can't be improved by swapping one
// chain or by exchanging two whole periods, unless that breaks a rule. The draft has to be sound.
// `tries` is how many random swaps to consider on the way.
pub fn spread_out(session: Session, draft: [Size], tries: Size) -> List<Size> {
  claim anneal(tries: tries) called

  var board = Board(session, draft)
  descend(edit board)
  var best = Board(session, anneal(board, tries))
  descend(edit best)
  best.timetable()
}

// Makes every swap and exchange that helps, until none does. Each lowers the score, so this ends.
fn descend(edit board: Board) {
  var has_improved = true
  while has_improved {
    has_improved = false
    for sitting in 0..board.sitting_count() {
      for target in 0..board.period_count() {
        if board.propose(sitting, target) is some(swap) and swap.change < 0 {
          board.apply(swap)
          has_improved = true
        }
      }
    }

    for second in 0..board.period_count() {
      for first in 0..second {
        if board.propose_exchange(first, second) is some(exchange) and exchange.change < 0 {
          board.apply(exchange)
          has_improved = true
        }
      }
    }
  }
}

// The first and last temperatures, as shares of a typical setback. They were tuned on the sessions
// in test/support/made_up.py.
const hottest = 0.03
const coldest = 0.002

// Where limits or extra time stop whole periods from being exchanged, the papers have to find their
// way by smaller steps, which takes more heat.
const hottest_with_trades = 0.2

// Gets out of dead ends by simulated annealing: it makes random swaps, even some that add hardship,
// and fewer of those as it cools. Returns the best timetable that it saw.
fn anneal(take board: Board, tries: Size) -> List<Size> {
  var best = board.timetable()
  if board.sitting_count() == 0 { return best }

  var rng = random.new(0)  // The seed is fixed, so that the same files give the same timetable.
  setback = typical_setback(edit board, edit rng)
  heat = if board.needs_trades { hottest_with_trades } else { hottest }
  var above_best = 0
  for done in 0..tries {
    sitting = rng.below(board.sitting_count())
    target = rng.below(board.period_count())
    swap = random_swap(edit board, sitting, target, edit rng) else continue
    temperature = setback * heat * (coldest / heat).pow(F64(done) / F64(tries))
    if swap.change > 0 and not rng.chance((-F64(swap.change) / temperature).exp()) { continue }

    board.apply(swap)
    above_best += swap.change
    if above_best < 0 {
      best = board.timetable()
      above_best = 0
    }
  }

  best
}

// With few spare desks, a session gets by on exchanges, unless limits or extra time might forbid
// them. Then it trades.
fn random_swap(edit board: Board, sitting: Size, target: Size, edit rng: Rng) -> Swap? {
  if board.needs_trades {
    board.propose_trade(sitting, target, edit rng)
  } else {
    board.propose(sitting, target)
  }
}

// Returns the median of what the swaps that add hardship would add, or 1 if there are none.
fn typical_setback(edit board: Board, edit rng: Rng) -> F64 {
  var setbacks = List<Int>()
  for sitting in 0..board.sitting_count() {
    for target in 0..board.period_count() {
      if random_swap(edit board, sitting, target, edit rng) is some(swap) and swap.change > 0 {
        setbacks.push(swap.change)
      }
    }
  }

  if setbacks.is_empty() { return 1.0 }
  setbacks.sort()
  F64(setbacks[setbacks.size / 2])
}
