// Chooses which chains to swap. Nothing here is proved, so its caller checks and recounts the
// result.
import ./chains { Board }
import ./session { Session }

// Returns a timetable that's no harder than the draft, and that no single swap can improve. The
// draft has to be sound.
pub fn spread_out(session: Session, draft: [Size]) -> List<Size> {
  var board = Board(session, draft)
  descend(edit board)
  board.timetable()
}

// Makes every swap that helps, until none does. Each one lowers the score, so this ends.
fn descend(edit board: Board) {
  var has_improved = true
  while has_improved {
    has_improved = false
    for sitting in 0..board.sitting_count() {
      for target in 0..board.period_count() {
        if board.propose(sitting, target) is some(swap) and swap.change < 0 {
          board.apply(swap)
          has_improved = true
        }
      }
    }
  }
}
