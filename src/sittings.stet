// A sitting is a paper, with all the papers that must run together with it. Timetables are searched
// for by moving whole sittings.
import graph
import ./session { Session }

pub data Sittings { of_paper: List<Size>, count: Size }

// Groups that have a paper in common are one sitting.
pub fn Sittings.new(session: Session) -> Sittings {
  var joined = graph.UnionFind.new()
  for group in session.together {
    for paper in group { _ = joined.union(group[0], paper) }
  }

  var numbers = Map<Size, Size>(), of_paper = List<Size>()
  for paper in 0..session.papers.size {
    next = numbers.size
    of_paper.push(numbers.get_or_insert(joined.find(paper), next))
  }

  Sittings { of_paper, count: numbers.size }
}

// Returns how many desks each sitting needs.
pub fn Sittings.sizes(self, session: Session) -> List<Int> {
  var sizes = List.filled(@count, 0)
  for paper, count in session.candidate_counts() { sizes[@of_paper[paper]] += count }
  sizes
}

// Returns, by sitting and then by period, whether all of the sitting's papers may run then, and the
// open halls could hold them.
pub fn Sittings.suitability(self, session: Session) -> List<List<Bool>> {
  desks = session.desks_by_period()
  var suits = @sizes(session).map(size => desks.map(open => size <= open))
  for paper, limits in session.limits {
    for at, period in session.periods {
      if not limits.allow(period) { suits[@of_paper[paper]][at] = false }
    }
  }

  suits
}
