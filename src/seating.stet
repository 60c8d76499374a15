// Shares out one period's candidates among the halls that are open.
import ./session { Hall, Period, Session, candidates, usable_desks }
import ./timetable { desks_needed, is_sound }

// `in_hall` has how many of the paper's candidates sit in each hall.
pub data Seats { paper: Size, in_hall: List<Size> }

// `hall_totals` has the desks that are used in each hall.
pub data Seating { papers: List<Seats>, hall_totals: List<Size> }

spec fn seated_in(papers: [Seats], hall: Int) -> Int {
  papers.sum(seats => seats.in_hall.get(hall) else 0)
}

// Seats the largest paper first, so that it's the least likely to be split.
pub fn seat_period(session: Session, period_of: [Size], period: Size) -> Seating {
  proved require is_sound(session, period_of) and period < session.periods.size

  // Each of this period's papers is seated once, no other is, and every candidate has a desk.
  claim is_permutation(result.papers.map(seats => seats.paper), papers_in(period_of, period))
  claim every seats in result.papers { seats.in_hall.sum() == candidates(session, seats.paper) }
  claim has_true_totals(result, session.halls, session.periods[period])
  claim has_papers_of(result, session, period_of, period)

  counts = session.candidate_counts()
  var papers = List<Size>()
  for paper in 0..period_of.size {
    invariant papers == range_list(0, paper).filter(each => period_of.get(each) == period)
    invariant papers.sum(each => counts.get(each) else 0)
      == range_list(0, paper)
        .sum(each => if period_of.get(each) == period { candidates(session, each) } else { 0 })

    if period_of[paper] == period { papers.push(paper) }
  }

  prove papers.sum(paper => counts.get(paper) else 0) == desks_needed(session, period_of, period)
  spec unsorted = papers
  largest_first = papers.sorted_by(paper => -counts[paper])
  proof permutation_sum(unsorted, largest_first, paper => counts.get(paper) else 0)
  seating = seat_papers(largest_first, counts, session.halls, session.periods[period])
  prove seating.papers.map(seats => seats.paper) == largest_first
  seating
}

spec fn papers_in(period_of: [Size], period: Int) -> [Int] {
  range_list(0, period_of.size).filter(paper => period_of.get(paper) == period)
}

// It seats all the candidates of each of this period's papers, and has no other paper.
pub spec fn has_papers_of(
  seating: Seating,
  session: Session,
  period_of: [Size],
  period: Int,
) -> Bool {
  (every seats in seating.papers {
    period_of.get(seats.paper) == period and seats.in_hall.sum() == candidates(session, seats.paper)
  })
    and every paper, its_period in period_of {
      if its_period == period {
        any seats in seating.papers { seats.paper == paper }
      }
    }
}

// Each hall's total is what the papers put in it, and no more than its desks, or 0 if it's closed.
pub spec fn has_true_totals(seating: Seating, halls: [Hall], period: Period) -> Bool {
  seating.hall_totals.size == halls.size
    and (every seats in seating.papers { seats.in_hall.size == halls.size })
    and every hall in 0..halls.size {
      seating.hall_totals[hall]
        == seated_in(seating.papers, hall)
        <= usable_desks(halls[hall], period)
    }
}

fn seat_papers(papers: [Size], counts: [Size], halls: [Hall], period: Period) -> Seating {
  proved require papers.sum(paper => counts.get(paper) else 0)
    <= halls.sum(hall => usable_desks(hall, period))
  claim result.papers.size == papers.size
  claim every at in 0..papers.size {
    result.papers[at].paper == papers[at]
      and counts.get(papers[at]) == result.papers[at].in_hall.sum()
  }

  claim has_true_totals(result, halls, period)

  desks: List<Size> = halls.map(hall => Size(hall.desks_in(period)))
  var free = copy desks, seated = List<Seats>()
  for at, paper in papers {
    invariant free.size == halls.size and seated.size == at
    invariant free.sum() == desks.sum() - papers[..at].sum(each => counts.get(each) else 0)
    invariant every hall in 0..halls.size { free[hall] + seated_in(seated, hall) == desks[hall] }

    seated.push(Seats { paper, in_hall: take_desks(edit free, counts[paper]) })
  }

  hall_totals = List.filled_by(halls.size, hall => Size(desks[hall] - free[hall]))
  Seating { papers: seated, hall_totals }
}

// Takes the desks from the first hall that has them all. If none has, it fills the halls in order.
fn take_desks(edit free: [Size], count: Size) -> List<Size> {
  proved require count <= free.sum()
  claim result.size == free.size and result.sum() == count
  claim free.sum() == (old free).sum() - count
  claim every hall in 0..free.size { free[hall] + result[hall] == (old free)[hall] }

  var taken: List<Size> = List.filled(free.size, 0)
  if free.find_where(desks => desks >= count) is some(hall) {
    taken[hall] = count
    free[hall] -= count
    return taken
  }

  var left = count
  for hall in 0..free.size {
    invariant taken.size == free.size and taken.sum() == count - left
    invariant free.sum() == (old free).sum() - taken.sum()
    invariant left <= (old free)[hall..].sum()

    here = min(left, free[hall])
    taken[hall] = here
    free[hall] -= here
    left -= here
  }

  taken
}
