import unicode
import ./samples { span }

fn valid_files() -> Files {
  Files {
    enrollments: "student,paper\nAnn,Latin\nBo,Art\nAnn,Art\nCy,Greek\n",
    periods: "date,start,end\n2027-05-11,09:00,11:00\n2027-05-10,11:00,13:00\n2027-05-10,09:00,11:00\n",
    halls: "hall,desks\nMain,80\nGym,0\n",
    together: "group,paper\nclassics,Latin\nclassics,Greek\n",
  }
}

// These are apart from the valid files, so that a test of those can change the papers and halls.
fn limited_files() -> Files {
  Files {
    ..valid_files(),
    when: "paper,rule,from,to\nArt,only,2027-05-10,2027-05-11 11:00\nLatin,never,2027-05-11,2027-05-11\n",
    lengths: "paper,minutes\nGreek,1440\nLatin,1\nGreek,1440\n",
    closed: "hall,from,to\nGym,2027-05-10 12:59,2027-05-10\nGym,2027-05-11,2027-06-01\n",
    extra: "student,percent\nCy,100\nAnn,1\nCy,100\n",
  }
}

fn Files.text_of(self, source: Source) -> Text {
  match source {
    :enrollments => @enrollments
    :periods => @periods
    :halls => @halls
    :together => @together else ""
    :when => @when else ""
    :lengths => @lengths else ""
    :closed => @closed else ""
    :extra => @extra else ""
  }
}

fn Files.with_text(take self, source: Source, text: Str) -> Files {
  match source {
    :enrollments => Files { ..self, enrollments: text }
    :periods => Files { ..self, periods: text }
    :halls => Files { ..self, halls: text }
    :together => Files { ..self, together: text }
    :when => Files { ..self, when: text }
    :lengths => Files { ..self, lengths: text }
    :closed => Files { ..self, closed: text }
    :extra => Files { ..self, extra: text }
  }
}

// Returns what's wrong with the valid files once one of them is replaced.
fn complaint(source: Source, text: Str) -> Text {
  _ = read_session(valid_files().with_text(source, text)) catch e {
    expect e.source == source
    return e.message
  }

  "nothing"
}

test "papers are put in order of name, and periods in order of time" {
  session = read_session(valid_files())
  expect session.papers == ["Art", "Greek", "Latin"]
  expect session.students.map(student => student.papers) == [[2, 0], [0], [1]]
  expect session.together == [[2, 1]]
  expect session.periods.map(period => "{period}")
    == ["2027-05-10 09:00-11:00", "2027-05-10 11:00-13:00", "2027-05-11 09:00-11:00"]
  expect session.halls == [Hall { name: "Main", desks: 80 }, Hall { name: "Gym", desks: 0 }]
}

test "a period's seconds are shown if it has any" {
  periods = "date,start,end\n2027-05-10,09:00:00,09:00:30\n2027-05-10,09:00:30,09:01:00.5\n"
  expect read_session(Files { ..valid_files(), periods }).periods.map(period => "{period}")
    == ["2027-05-10 09:00-09:00:30", "2027-05-10 09:00:30-09:01:00.500"]
}

test "a spreadsheet's export is read, and a repeated enrollment counts once" {
  enrollments = "\u{feff}paper,year,student\r\nArt,11,\"Lee, Ann\"\r\n Art ,11,\"Lee, Ann \"\r\n"
  session = read_session(Files { ..valid_files(), enrollments, together: none })
  expect session.papers == ["Art"]
  expect session.students == [Student { name: "Lee, Ann", papers: [0] }]
}

// Names that a careless reader would merge, cut short or skip.
table Awkward | text: Str {
  plain       | "Art"
  lower_case  | "art"
  longer      | "Art 2"
  comma       | "Art, 2"
  quoted      | "\"Art\""
  comment     | "#Art"
  header      | "paper"
  accented    | "Árt"
  number      | "7"
  padded      | "007"
}

// The ways in which programs write one table.
data Dialect {
  has_bom: Bool,
  has_crlf: Bool,
  has_gaps: Bool,
  is_quoted: Bool,
  is_reordered: Bool,
  has_last_newline: Bool,
}

fn Dialect.write(self, owner: Str, rows: [(Awkward, Awkward)]) -> Text {
  ending = if @has_crlf { "\r\n" } else { "\n" }
  lines = [@line(owner, "paper")] + rows.map(row => @line(row.0.text, row.1.text))
  var text = Text(if @has_bom { "\u{feff}" } else { "" })
  text.add(lines.join(ending.repeat(if @has_gaps { 2 } else { 1 })))
  if @has_last_newline { text.add(ending) }
  text
}

fn Dialect.line(self, owner: Str, paper: Str) -> Text {
  if @is_reordered { "{@cell(paper)},note,{@cell(owner)}" } else { "{@cell(owner)},{@cell(paper)}" }
}

fn Dialect.cell(self, name: Str) -> Text {
  padded = if @has_gaps { " {name}\t" } else { Text(name) }
  if @is_quoted or name.has(',') or name.has('"') {
    "\"{padded.replace("\"", "\"\"")}\""
  } else {
    padded
  }
}

// The model: the papers on the rows of each student or group, in order of first appearance.
fn papers_by_owner(rows: [(Awkward, Awkward)]) -> List<List<Text>> {
  Set.of(rows.map(row => row.0)).map(
    owner => Awkward.all
      .filter(paper => rows.has((owner, paper)))
      .map(paper => Text(paper.text))
      .sorted()
  )
}

// Leaves out each row that has another spelling of a name that's already in its column.
fn in_one_spelling(rows: [(Awkward, Awkward)]) -> List<(Awkward, Awkward)> {
  var kept = List<(Awkward, Awkward)>()
  for row in rows {
    if not kept.any(
      other => are_two_spellings(other.0, row.0) or are_two_spellings(other.1, row.1)
    ) {
      kept.push(row)
    }
  }

  kept
}

fn are_two_spellings(one: Awkward, other: Awkward) -> Bool {
  (one, other) is (:plain, :lower_case)
    | (:lower_case, :plain)
    | (:number, :padded)
    | (:padded, :number)
}

fn Session.names_of(self, papers: [Size]) -> List<Text> {
  papers.map(paper => @papers[paper]).sorted()
}

// The proofs start from the CSV library's rows, and say nothing of files that are refused.
test "valid files are accepted, with every enrollment and group, however they're written" (
  drawn: List<(Awkward, Awkward)>,
  grouped: List<(Awkward, Awkward)>,
  dialect: Dialect,
) {
  enrolled = in_one_spelling(drawn)
  if enrolled != drawn {
    expect complaint(:enrollments, dialect.write("student", drawn)).contains("look like one name")
  }

  files = Files {
    ..valid_files(),
    enrollments: dialect.write("student", enrolled),
    together: dialect.write("group", grouped),
  }

  if enrolled.is_empty() {
    expect read_session(files) fails BadInput { source: :enrollments, .. }
    return
  }

  listed = in_one_spelling(grouped.filter(row => enrolled.any(other => other.1 == row.1)))
  if listed != grouped {
    expect read_session(files) fails BadInput { source: :together, .. }
  }

  known = listed.filter(row => listed.any(other => other.0 == row.0 and other.1 != row.1))
  if known != listed {
    expect read_session(Files {
      ..files,
      together: dialect.write("group", listed),
    }) fails BadInput { source: :together, .. }
  }

  session = read_session(Files { ..files, together: dialect.write("group", known) })
  expect session.papers == Set.of(enrolled.map(row => Text(row.1.text))).keys().sorted()
  expect session.students.map(student => student.name)
    == Set.of(enrolled.map(row => Text(row.0.text))).keys()
  expect session.students.map(student => session.names_of(student.papers))
    == papers_by_owner(enrolled)
  expect session.together.map(group => session.names_of(group)) == papers_by_owner(known)
}

test "a row with a cell too many or too few is refused, and not skipped" {
  row = each("Bo", "Bo,Art,Latin")
  problem = "a row has a different number of cells than the header, on line 3"
  expect complaint(:enrollments, "student,paper\nAnn,Art\n{row}\nCy,Art\n") == problem
  expect complaint(:together, "group,paper\narts,Art\n{row}\n") == problem
}

fn stray_quotes(line: Int) -> Text {
  "a pair of quotes takes in what look like other rows, starting on line {line}"
}

// Each is valid CSV, and loses a row, which could hide a clash or part a group.
test "rows between two stray quotes or ditto marks are refused, in any column" {
  known = "student,paper,year\nBo,Latin,11\nCy,Greek,11\n"
  rows = each(
    "Ann,Art,\"\nAnn,Latin,\"\n",
    "Ann,Art,\"\r\n\r\nAnn,Latin,\"",
    "\"Lee, Ann\",Art,\"11\nDi,Art,11\nDi,Latin,11\"\n",
    "Bo,\"Art,11\nAnn,Latin,11\nCy,Art\",11\n",
    "\",Art,11\n\",Latin,11\n",
  )

  expect complaint(:enrollments, known + rows) == stray_quotes(4)
  expect complaint(:together, "group,paper\nold,Latin\n\",Greek\n\",Art\n") == stray_quotes(3)
  expect complaint(:together, "group,paper,\"note\nold,Latin,\"\nold,Greek,\n") == stray_quotes(1)
}

test "rows between two stray quotes are refused, even if some lines there aren't whole rows" {
  known = "student,paper,note\nBo,Latin,\nCy,Greek,\n"
  rows = each(
    "Ann,Art,\"extra time, scribe\nAnn,Latin,\nDi,Art,ruler 12\"\n",
    "Ann,Art,\"\n \nAnn,Latin,\"\n",
    "Ann,Art,\"\nAnn,Latin,\nCy,Art\nDi,Latin,\"\n",
    "\"Lee, Ann,Art,\nBo,Art,\nLee, Di\",Latin,\n",
  )

  expect complaint(:enrollments, known + rows) == stray_quotes(4)
}

test "a row after a lone carriage return between quotes is refused, as after a line feed" {
  enrollments = "student,paper,note\nBo,Art,\"{each("\n", "\r")}Ann,Art,\"\nAnn,Bio,\n"
  files = Files { ..valid_files(), enrollments, together: none }
  expect read_session(files) fails BadInput { source: :enrollments, .. }
  expect complaint(:enrollments, enrollments) == stray_quotes(2)
}

table Line | text: Str {
  whole    | "Bo,,Greek,"
  short    | "Bo,,Greek"
  long     | "Bo,,Greek,scribe, reader"
  empty    | ""
  spaces   | "  "
  commas   | ",,,"
  heading  | "Year 11"
}

table LineBreak | text: Str {
  lf            | "\n"
  crlf          | "\r\n"
  cr            | "\r"
}

test "two rows are never joined by stray quotes, wherever those are and whatever is between" (
  first_break: LineBreak,
  between: List<(Line, LineBreak)>,
  has_crlf: Bool,
  has_comma: (Bool, Bool),
) {
  var opening: List<Text> = ["Ann", "11", "Art", ""], closing: List<Text> = ["Ann", "", "Latin", ""]
  opening[each(0..4)].insert(0, if has_comma.0 { "\"so, " } else { "\"" })
  closing[each(0..4)].add(if has_comma.1 { ", so\"" } else { "\"" })
  inside = first_break.text + between.map(((line, ending)) => line.text + ending.text).join("")
  joined = opening.join(",") + inside + closing.join(",")
  lines: List<Text> = ["student,year,paper,note\nCy,,Greek,\nDi,,Latin,", joined]
  expect complaint(:enrollments, lines.join(if has_crlf { "\r\n" } else { "\n" })) != "nothing"
}

test "a note may have line breaks and commas" {
  notes =
    "student,paper,note\nAnn,Art,\"Extra time,$and a scribe\"\nAnn,Latin,\"a, b, c\"\nBo,Art,\"$\""
  enrollments = notes.replace("$", each(LineBreak.all).text)
  session = read_session(Files { ..valid_files(), enrollments, together: none })
  expect session.students.map(student => student.papers) == [[0, 1], [0]]
}

test "a space that isn't dropped can't split one student into two" {
  name = each("Ann\u{a0}", "\u{a0}Ann", "Ann\u{3000}", "\u{a0}")
  expect complaint(:enrollments, "student,paper\nAnn,Art\n{name},Latin\n")
    == "student: can't start or end with a special space, such as a no-break space, on line 3"
}

test "a ditto mark that a spreadsheet has quoted isn't taken for a name" {
  expect complaint(:enrollments, "student,paper\nAnn,Greek\n\"\"\"\",Latin\n")
    == "student: needs a letter or a number, on line 3"
  expect complaint(:together, "group,paper\nclassics,Greek\n\"\"\"\",Latin\n")
    == "group: needs a letter or a number, on line 3"
}

fn two_spellings(both: Str) -> Text {
  "{both} look like one name; spell them the same, or make them differ more"
}

test "a student who's spelled in two ways is refused, and the message shows the difference" {
  (first, second, shown) = each(
    ("1001", "1001\u{200b}", "'1001' and '1001<U+200B>'"),
    ("1001", "\u{feff}1001", "'1001' and '<U+FEFF>1001'"),
    ("Zo\u{eb}", "Zoe\u{308}", "'Zo<U+00EB>' and 'Zoe<U+0308>'"),
    ("Zoë Lee", "Zoë\u{a0}Lee", "'Zoë Lee' and 'Zoë<U+00A0>Lee'"),
    ("Ann Lee", "Ann  Lee", "'Ann Lee' and 'Ann  Lee'"),
    ("ab12", "AB12", "'ab12' and 'AB12'"),
  )

  expect complaint(:enrollments, "student,paper\n{first},Greek\n{second},Latin\n")
    == two_spellings(shown)
}

test "a paper, a group or a hall that's spelled in two ways is refused" {
  (source, text) = each(
    (Source.enrollments, "student,paper\nAnn,Greek\nBo,Latin\nCy,Latin\u{200e}\n"),
    (Source.together, "group,paper\nLatin,Latin\nLatin\u{200e},Greek\n"),
    (Source.halls, "hall,desks\nLatin,5\nLatin\u{200e},5\n"),
  )

  expect complaint(source, text) == two_spellings("'Latin' and 'Latin<U+200E>'")
}

table Invisible    | text: Str {
  zero_width_space | "\u{200b}"
  joiner           | "\u{200d}"
  direction_mark   | "\u{200e}"
  embedding        | "\u{202a}"
  byte_order_mark  | "\u{feff}"
  soft_hyphen      | "\u{ad}"
  selector         | "\u{fe0f}"
  null             | "\u{0}"
}

const apostrophes = "'‘’ʼ"
const dashes = "-\u{2010}\u{2011}\u{2012}\u{2013}\u{2014}\u{2015}\u{2212}"
const forms_of_i = "iıIİ"

// Changes after which a person would still read the same name.
type Respelling =
  | hide(Invisible, u8)
  | upper
  | lower
  | decompose
  | double_space
  | no_break_space
  | tab
  | wide_digit
  | apostrophe(u8)
  | dash(u8)
  | letter_i(u8)

fn Respelling.apply(self, name: Str) -> Text {
  match self {
    :hide(invisible, position) => {
      start = name.first_bytes(Int(position) % (name.size + 1))
      "{start}{invisible.text}{name.trim_prefix(start)}"
    }
    :upper => unicode.upper(name)
    :lower => unicode.lower(name)
    :decompose => unicode.nfd(name)
    :double_space => name.replace(" ", "  ")
    :no_break_space => name.replace(" ", "\u{a0}")
    :tab => name.replace(" ", "\t")
    :wide_digit => name.replace("7", "\u{ff17}")
    :apostrophe(pick) => retyped(name, apostrophes, pick)
    :dash(pick) => retyped(name, dashes, pick)
    :letter_i(pick) => retyped(name, forms_of_i, pick)
  }
}

// Puts one of the `forms` in place of all of them.
fn retyped(name: Str, forms: Str, pick: u8) -> Text {
  chars = forms.char_list()
  unicode.split_where(name, char => chars.has(char)).join("{chars[Int(pick) % chars.size]}")
}

// A file for each column of names. The two to fill in, $1 and $2, aren't on neighboring rows.
table NameColumn | source: Source | file: Str {
  student        | :enrollments   | "student,paper\n$1,Latin\nBo,Art\n$2,Greek"
  paper          | :enrollments   | "student,paper\nAnn,$1\nBo,Latin\nCy,Greek\nDi,$2"
  group          | :together      | "group,paper\n$1,Latin\n$1,Art\nb,Art\nb,Latin\n$2,Greek\n$2,Art"
  hall           | :halls         | "hall,desks\n$1,5\nGym,5\n$2,5"
}

fn NameColumn.accepts(self, first: Str, second: Str) -> Bool {
  complaint(@source, @file.replace("$1", first).replace("$2", second)) == "nothing"
}

test "no column takes two spellings of a name for two names, and either will do by itself" (
  column: NameColumn,
  changes: List<Respelling>,
) {
  name = each("Zoë Lee 7", "Jo-Ann O'Dea 7", "İpek Işık 7", "ab7", "Οδός 7", "한국어 7")
  var respelled = Text(name)
  for change in changes.first_items(6) { respelled = change.apply(respelled) }

  if respelled != name { expect not column.accepts(name, respelled) }
  expect column.accepts(respelled, "{name}8")
}

test "no column has two forms of one character, and any of them will do by itself" {
  column = each(NameColumn.all)
  forms = each(apostrophes, dashes, forms_of_i)
  for one in forms.chars {
    for other in forms.chars {
      if one != other { expect not column.accepts("A{one}b", "A{other}b") }
    }

    for another in ["Ab", "A b", "A.b"] { expect column.accepts("A{one}b", another) }
  }
}

test "no column has two numbers that differ only in leading zeros, and either will do by itself" (
  column: NameColumn,
  number: u64,
  zeros: (u8, u8),
) {
  first = "0".repeat(zeros.0 % 4) + "{number}"
  second = "0".repeat(zeros.1 % 4) + "{number}"
  if first != second { expect not column.accepts(first, second) }
  expect column.accepts(first, "{second}1")
  expect column.accepts("{first}a", "0{first}a")
}

test "leading zeros count in any script, and in a number of any length" {
  (first, second) =
    each(("0", "000"), ("٧", "٠٠٧"), ("7", "００７"), ("0{"9".repeat(40)}", "9".repeat(40)))
  expect not each(NameColumn.all).accepts(first, second)
}

test "the headings are refused as an enrollment, in either order and however they're spelled" (
  changes: (List<Respelling>, List<Respelling>),
) {
  var student = Text("student"), paper = Text("paper")
  for change in changes.0.first_items(4) { student = change.apply(student) }
  for change in changes.1.first_items(4) { paper = change.apply(paper) }

  row = each("{student},{paper}", "{paper},{student}")
  expect complaint(:enrollments, "{valid_files().enrollments}{row}\nDi,Art\n")
    == "the headings are repeated as an enrollment, on line 6"
}

test "an enrollment may have one of the headings as a name" {
  row = each("student,Art", "Di,paper", "paper,paper", "student,student", "student 1,paper 1")
  expect complaint(:enrollments, valid_files().enrollments + row) == "nothing"
}

// What people put in a cell for "as above" or "unknown", and what only looks like an empty one.
const placeholders = "\"'”“’\u{2033}\u{3003}„»-–—.,?*_^↑=/\u{200b}\u{feff}\u{3164}\u{0}"

test "no column takes mere marks for a name, though a name may have them" (
  column: NameColumn,
  picks: List<u8>,
) {
  marks = placeholders.char_list()
  cell = picks.map(pick => "{marks[Int(pick) % marks.size]}").join("").replace("\"", "\"\"")
  expect not column.accepts("Zoë", "\"{cell}\"")
  expect column.accepts("Zoë", "\"{cell}{each("C", "7", "李", "Ⅱ", "①")}\"")
}

test "a hall is refused if its name has the word total or totals, in any case" {
  word =
    each("Total", "totals", "TOTAL", "toTALs", "Ｔｏｔａｌ", "To\u{ad}tal", "Grand\u{200b}Total")
  before = each("", "Grand ", "Sub-", "(", "2", "all_")
  hall = before + word + each("", ":", " desks", "2", "'s")
  expect complaint(:halls, "hall,desks\nMain,2\n{hall},3\nGym,1\n")
    == "'{hall}' looks like a total, and not a hall"
}

test "a hall may have total in a longer word, and other names may be Total" {
  hall =
    each("Totality Room", "Subtotal", "Totalsum", "Totalé", "E\u{301}total", "To tal", "Totalʼa")
  expect complaint(:halls, "hall,desks\n{hall},3\n") == "nothing"
  expect complaint(:enrollments, valid_files().enrollments + "Total,Total\n") == "nothing"
  expect complaint(:together, "group,paper\nTotal,Latin\nTotal,Greek\n") == "nothing"
}

table Blank | text: Str {
  empty     | ""
  spaces    | " \t"
  quoted    | "\"\""
  no_break  | "\u{a0}"
  invisible | "\u{200b}"
}

// Returns one of the files with a column put in. `cell` gives its cell for each line.
fn with_column(source: Source, column: Size, cell: fn(Int) -> Text) -> Text {
  var text = ""
  for at, line in limited_files().text_of(source).lines() {
    var cells = line.split(',').map(old_cell => Text(old_cell))
    cells.insert(min(column, cells.size), cell(at + 1))
    text.add("{cells.join(",")}\n")
  }

  text
}

test "in any file, an extra column is ignored only if it has a heading or is wholly blank" (
  source: Source,
  heading: Blank,
  blank: Blank,
) {
  column = each(0..=2)
  filled = each(2, 3)
  content = each("Bio", "0", "-")
  session = read_session(limited_files())
  for (top, cell) in [(heading.text, blank.text), ("note", content), (heading.text, content)] {
    text = with_column(source, column, line => if line == 1 {
      top
    } else if line == filled {
      cell
    } else {
      blank.text
    })

    if top != "note" and cell == content {
      expect complaint(source, text)
        == "column {column + 1} has no heading, but isn't blank on line {filled}"
    } else {
      expect read_session(limited_files().with_text(source, text)) == session
    }
  }
}

test "every column that has no heading is looked at" {
  expect complaint(:enrollments, "student,,paper,,\nAnn,,Art,,\n,,,,\n\nBo,,Art,,Bio\n")
    == "column 5 has no heading, but isn't blank on line 5"
}

test "mistakes in enrollments and groups are refused" {
  expect complaint(:enrollments, "student,paper\n") == "it has no enrollments"
  expect complaint(:enrollments, "student,paper\nAnn, \n") == "paper: can't be blank, on line 2"
  expect complaint(:enrollments, "student,exam\nAnn,Art\n")
    == "paper: there's no column with this name (no field matches 'exam'), on line 1"
  expect complaint(:together, "group,paper\nclassics,Latni\n") == "nobody is enrolled in Latni"
  expect complaint(:together, "classics,Latin\n")
    == "group: there's no column with this name (no field matches 'classics' or 'Latin'), on line 1"
}

test "mistakes in periods and halls are refused" {
  expect complaint(:periods, "date,start,end\n2027-05-10,09:00,11:00\n2027-05-10,10:59,12:00\n")
    == "2027-05-10 09:00-11:00 overlaps 2027-05-10 10:59-12:00"
  expect complaint(:periods, "date,start,end\n2027-05-10,09:00,09:00\n")
    == "2027-05-10 09:00-09:00 has to end after it starts"
  expect complaint(:periods, "date,start,end\n2027-02-30,09:00,11:00\n")
    == "date: must be a date, such as 2026-01-02, on line 2"
  expect complaint(:halls, "hall,desks\nGym,5\nGym,5\n") == "Gym is listed twice"
  expect complaint(:halls, "hall,desks\nGym,-5\n")
    == "desks: must be from 0 to 4294967295, on line 2"
}

test "each row of --when and --lengths goes to its own paper" {
  expect read_session(limited_files()).limits == [
    Limits { only: [span("2027-05-10", "2027-05-11 11:00")] },
    Limits { minutes: 1440 },
    Limits { never_in: [span("2027-05-11", "2027-05-11")], minutes: 1 },
  ]
}

test "each row of --closed goes to its own hall" {
  expect read_session(limited_files()).halls.map(hall => hall.closed)
    == [[], [span("2027-05-10 12:59", "2027-05-10"), span("2027-05-11", "2027-06-01")]]
}

test "each student in --extra has their percent once, in the order that they're first listed" {
  expect read_session(limited_files()).extra
    == [Allowance { student: 2, percent: 100 }, Allowance { student: 0, percent: 1 }]
}

test "a header alone sets no limit" {
  (source, text) = each(
    (Source.when, "paper,rule,from,to\n,,,\n"),
    (Source.lengths, "paper,minutes"),
    (Source.closed, "hall,from,to\n"),
    (Source.extra, "student,percent\n"),
  )
  expect read_session(valid_files().with_text(source, text)) == read_session(valid_files())
}

test "mistakes in --when are refused" {
  malformed = "must be a date or a date and time, such as 2027-05-10 or 2027-05-10 09:00"
  unknown = "rule: must be one of the allowed values (only, never), on line 2"
  backward = "the span has to end after it starts, on line 2"
  for (row, problem) in [
    ("art,only,2027-05-10,2027-05-10", Text("nobody is enrolled in art")),
    ("Art,Only,2027-05-10,2027-05-10", unknown),
    ("Art,never_in,2027-05-10,2027-05-10", unknown),
    ("paper,rule,from,to", unknown),
    ("Art,never,10/05/2027,2027-05-10", "from: {malformed}, on line 2"),
    ("Art,never,2027-05-10,", "to: {malformed}, on line 2"),
    ("Art,never,2027-05-11,2027-05-10", backward),
    ("Art,never,2027-05-10 10:00,2027-05-10 10:00", backward),
    ("Art,never,2027-05-10,2027-05-10 00:00", backward),
    (
      "Art,only,2027-05-10 13:00,2027-05-11 09:00",
      "the span for Art from 2027-05-10 13:00 to 2027-05-11 09:00 overlaps no period",
    ),
  ] {
    expect complaint(:when, "paper,rule,from,to\n{row}\n") == problem
  }
}

test "mistakes in --lengths are refused" {
  for (rows, problem) in [
    ("Latni,90", "nobody is enrolled in Latni"),
    ("Art,0", "minutes: must be 1 to 1440, on line 2"),
    ("Art,1441", "minutes: must be 1 to 1440, on line 2"),
    ("Art,90.5", "minutes: must be a whole number, on line 2"),
    ("Art,1:30", "minutes: must be a whole number, on line 2"),
    ("Art,", "minutes: is empty, but must be a whole number, on line 2"),
    ("Art,90\nLatin,60\nArt,60", "Art has two lengths, 90 and 60 minutes"),
  ] {
    expect complaint(:lengths, "paper,minutes\n{rows}\n") == problem
  }
}

test "mistakes in --closed are refused" {
  for (row, problem) in [
    ("gym,2027-05-10,2027-05-10", "gym isn't among the halls"),
    ("Gym,2027-05-11,2027-05-10", "the span has to end after it starts, on line 2"),
    (
      "Gym,2027-05-12,2027-05-12",
      "the span for Gym from 2027-05-12 to 2027-05-12 overlaps no period",
    ),
    (
      "Gym,,2027-05-10",
      "from: must be a date or a date and time, such as 2027-05-10 or 2027-05-10 09:00, on line 2",
    ),
  ] {
    expect complaint(:closed, "hall,from,to\n{row}\n") == problem
  }
}

test "mistakes in --extra are refused" {
  for (rows, problem) in [
    ("Anne,25", Text("Anne isn't among the enrollments")),
    ("Ann,25\nann,25", "ann isn't among the enrollments"),
    (",25", "student: can't be blank, on line 2"),
    ("Ann,0", "percent: must be 1 to 100, on line 2"),
    ("Ann,25\nBo,101", "percent: must be 1 to 100, on line 3"),
    ("Ann,12.5", "percent: must be a whole number, on line 2"),
    ("Ann,25%", "percent: must be a whole number, on line 2"),
    ("Ann,", "percent: is empty, but must be a whole number, on line 2"),
    ("Bo,25\nAnn,25\nBo,50", "Bo has two percents, 25 and 50"),
    ("\",25\n\",50", stray_quotes(2)),
  ] {
    expect complaint(:extra, "student,percent\n{rows}\n") == problem
  }
}

test "a damaged file is read or refused, and never causes a panic" (
  source: Source,
  position: u16,
  new_byte: u8?,
) {
  var bytes = limited_files().text_of(source).into_bytes()
  at = Int(position) % bytes.size
  if new_byte is some(byte) { bytes[at] = byte } else { bytes.truncate(at) }
  _ = read_session(limited_files().with_text(source, bytes.utf8_lossy())) catch _ { return }
}
