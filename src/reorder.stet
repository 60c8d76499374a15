// Fits a timetable to limits that it wasn't made for. A period's papers all move together, which
// can't cause a clash or part a group, and needs no spare desks.
import graph
import ./session { Session }
import ./timetable { find_breach, is_sound }

// Returns the timetable as it is if it's sound, and otherwise with its periods in an order that
// meets the limits. Returns none if there's no such order, or if the one that's found has no room
// for someone's extra time.
pub fn reorder_periods(session: Session, period_of: [Size]) -> List<Size>? {
  claim if is_sound(session, period_of) { result is some(same) and same == period_of }
  claim if result is some(reordered) { is_sound(session, reordered) }

  if find_breach(session, period_of) is none { return copy period_of }

  // Each period is a node for the papers that leave it, and `count` later, one for those that come.
  count = session.periods.size
  edges = possible_moves(session, period_of).map(((from, to)) => (from, count + to))
  network = graph.Network.undirected(2 * count, edges) else panic("those are its nodes")
  partners = network.maximum_matching()
  var reordered = List<Size>()
  for period in period_of { reordered.push(Int(try partners[period]) - count) }

  if find_breach(session, reordered) is none { reordered } else { none }
}

// Returns each pair of periods where all the papers of the first could run in the second.
fn possible_moves(session: Session, period_of: [Size]) -> List<(Int, Int)> {
  var papers_in = List.filled(session.periods.size, List<Size>())
  for paper, period in period_of { papers_in[period].push(paper) }

  counts = session.candidate_counts()
  desks = session.desks_by_period()
  var moves = List<(Int, Int)>()
  for from, papers in papers_in {
    needed = papers.sum(paper => counts[paper])
    for to, period in session.periods {
      if needed <= desks[to] and papers.all(paper => session.limits[paper].allow(period)) {
        moves.push((from, to))
      }
    }
  }

  moves
}
