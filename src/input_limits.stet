// Reads the optional files that limit when papers run and halls are open.
part of input

type Rule = only | never_in

data WhenRow { paper: Name, rule: Rule, from: Edge, to: Edge }
  where Span { from, to }.ends_after_it_starts(), "the span has to end after it starts"

data LengthRow { paper: Name, minutes: Minutes }

data ClosedRow { hall: Name, from: Edge, to: Edge }
  where Span { from, to }.ends_after_it_starts(), "the span has to end after it starts"

Rule is csv.Csv { never_in as "never" }
WhenRow is csv.Csv
LengthRow is csv.Csv
ClosedRow is csv.Csv

fn read_limits(files: Files, papers: Set<Text>, periods: [Period]) -> List<Limits> {
  var limits = List.filled(papers.size, Limits {})
  if files.when is some(text) { add_rules(edit limits, text, papers, periods) }
  if files.lengths is some(text) { add_lengths(edit limits, text, papers) }
  limits
}

fn add_rules(edit limits: [Limits], text: Str, papers: Set<Text>, periods: [Period]) {
  for row in read_rows<WhenRow>(:when, text) {
    paper = find_paper(:when, papers, row.paper)
    span = Span { from: row.from, to: row.to }
    check_span(:when, row.paper, span, periods)
    match row.rule {
      :only => limits[paper].only.push(span)
      :never_in => limits[paper].never_in.push(span)
    }
  }
}

fn add_lengths(edit limits: [Limits], text: Str, papers: Set<Text>) {
  for row in read_rows<LengthRow>(:lengths, text) {
    paper = find_paper(:lengths, papers, row.paper)
    if limits[paper].minutes is some(other) and other != row.minutes {
      message = "{row.paper} has two lengths, {other} and {row.minutes} minutes"
      fail BadInput { source: :lengths, message }
    }

    limits[paper].minutes = row.minutes
  }
}

fn add_closures(edit halls: [Hall], text: Str, periods: [Period]) {
  for row in read_rows<ClosedRow>(:closed, text) {
    at = halls.find_where(hall => hall.name == row.hall)
      else fail BadInput { source: :closed, message: "{row.hall} isn't among the halls" }
    span = Span { from: row.from, to: row.to }
    check_span(:closed, row.hall, span, periods)
    halls[at].closed.push(span)
  }
}

// A span that misses every period is usually a mistyped date, and the real one would go unheeded.
fn check_span(source: Source, owner: Str, span: Span, periods: [Period]) {
  if not periods.any(period => span.overlaps(period)) {
    message = "the span for {owner} from {span.from} to {span.to} overlaps no period"
    fail BadInput { source, message }
  }
}
