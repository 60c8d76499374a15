// These tests run the real main, and the real Python, on a simulated machine. This file has the
// setup, and tests the page, the command line and the exit codes. The files named main_*.tests each
// take another subject.
import glue
import server/scenarios { CommandResult, run_command }
import ./old_timetabler { OldTimetabler }

// Runs the tool once on these files, each given for the operand or the option of its name.
pub fn run_tool(files: Files, options: Str = "") -> CommandResult {
  var arguments = "", outcome = CommandResult {}
  for (source, _) in given(files) {
    if source is not (:enrollments | :periods | :halls) { arguments.add("--{source.name} ") }
    arguments.add("{source.name}.csv ")
  }

  with_files(files, () => { outcome = run_command(arguments + options) })
  outcome
}

// For a test that writes its own command line. The files are named as in "halls.csv".
fn with_files(files: Files, scene: fn()) {
  scenarios.run(main, autostart: false, scene: () => {
    for (source, text) in given(files) { scenarios.write_file("{source.name}.csv", text) }
    scene()
  })
}

fn given(files: Files) -> List<(Source, Text)> {
  Source.all.filter_map(source => {
    text: Text? = match source {
      :enrollments => files.enrollments
      :periods => files.periods
      :halls => files.halls
      :together => files.together
      :when => files.when
      :lengths => files.lengths
      :closed => files.closed
      :extra => files.extra
    }

    (source, try text)
  })
}

// Returns a file of enrollments. Each item is a student and their papers, as in "Ann Art Maths".
pub fn enrolling(students: [Str]) -> Text {
  var text = "student,paper\n"
  for student in students {
    words = student.words().list()
    for paper in words[1..] { text.add("{words[0]},{paper}\n") }
  }

  text
}

const pages = embed "../test/pages/"

// The outcome of a run that prints the page of this name in test/pages/.
pub fn page(name: Str) -> CommandResult {
  found = pages.first_where(file => file.0 == "{name}.out") else panic("there's no page {name}")
  CommandResult { stdout: found.1.utf8_lossy() }
}

pub fn refusal(exit_code: u8, message: Str) -> CommandResult {
  CommandResult { exit_code, stderr: "spread-exams: {message}\n" }
}

// Returns the scores of the draft, the single moves and the chain swaps.
pub fn total_scores(outcome: CommandResult) -> List<Text> {
  totals = outcome.stdout.lines().filter_map(line => line.strip_prefix("Total score"))
  totals.flat_map(line => line.words().map(score => Text(score)))
}

// Most tests start from one of these two sessions, and replace the files that they're about.
pub const small = Files {
  enrollments: enrolling(["Ann Art Biology French", "Bo Art German", "Cy Art"]),
  periods: """
    date,start,end
    2027-05-10,09:00,10:30
    2027-05-10,11:00,12:30
    2027-05-10,14:00,15:30
    2027-05-11,09:00,10:30
    """,
  halls: "hall,desks\nMain Hall,2\nGym,2\n",
}

pub const one_exam = Files {
  enrollments: enrolling(["Ann Maths", "Bob Maths"]),
  periods: "date,start,end\n2027-05-10,09:00,10:30\n",
  halls: "hall,desks\nGym,10\n",
}

const languages = Files { ..small, together: "group,paper\nlanguages,French\nlanguages,German\n" }

// The page, and which timetable is published.

test "the timetable is published with hall totals and hardship" with scenarios {
  expect run_tool(languages) == page("small")
}

const example_enrollments: [u8] = embed "../example/enrollments.csv"
const example_periods: [u8] = embed "../example/periods.csv"
const example_halls: [u8] = embed "../example/halls.csv"
const example_together: [u8] = embed "../example/together.csv"
const readme: [u8] = embed "../README.md"

test "chain swaps beat single moves on the files in example/, as README.md shows" with scenarios {
  files = Files {
    enrollments: example_enrollments.utf8_lossy(),
    periods: example_periods.utf8_lossy(),
    halls: example_halls.utf8_lossy(),
    together: example_together.utf8_lossy(),
  }

  expect run_tool(files) == page("example")
  expect readme.utf8_lossy().replace("\n    ", "\n").contains(page("example").stdout)
}

// Swaps that help at once get stuck at 22 points here, single moves reach 21, and random swaps 17.
test "--tries sets how long the search goes on" with scenarios {
  files = Files {
    ..small,
    enrollments: enrolling(["1 A", "2 F B E", "3 D A B", "4 C A", "5 E D", "6 D G"]),
    halls: "hall,desks\nGym,5",
  }

  stuck = "Published: the old timetable, from single moves. Chain swaps did no better."
  freed = "Published: the timetable from chain swaps, which saves 4 points."
  for (option, verdict) in [
    ("--tries 0", stuck),
    ("--tries 1", stuck),
    ("--tries 1000", freed),
    ("", freed),
  ] {
    expect run_tool(files, option).stdout.lines().last() == verdict
  }

  expect run_tool(files, "--tries 0") == page("old_timetable_wins")
  with_files(files, () => {
    expect run_command("--help").stdout.contains("(500000 by default)")
  })
}

// Art can't move to Drama's period, or Drama to Art's, since there wouldn't be enough desks.
test "with few spare desks, papers that share no student still change places" with scenarios {
  files = Files {
    enrollments: enrolling(["Ann Art Biology Chemistry", "Bo Biology", "Cy Drama", "Dev Drama"]),
    periods: small.periods.replace("2027-05-11", "2027-05-12"),
    halls: "hall,desks\nMain,2",
  }

  outcome = run_tool(files, each("", "--tries 0"))
  expect total_scores(outcome) == ["125", "125", "5"]
  expect outcome.stdout.lines().last()
    == "Published: the timetable from chain swaps, which saves 120 points."
}

// Exit code 1, when there's no timetable.

test "with no timetable, nothing is published and the exit code is 1" with scenarios {
  expect run_tool(Files { ..small, halls: "hall,desks\nCloset,2\n" })
    == refusal(1, "no timetable is possible: Art needs 3 desks, and the halls have 2")

  // Each two of these five papers have a student in common, and there are four periods.
  expect run_tool(Files { ..small, enrollments: enrolling(["1 A B C D", "2 A B E", "3 C D E"]) })
    == refusal(1, "no timetable was found; try more periods or more desks")
}

test "three papers that all share students are given up on in two periods" with scenarios {
  files = Files {
    ..one_exam,
    enrollments: enrolling(["Ann Art Bio", "Bo Bio Chem", "Cy Chem Art"]),
    periods: "date,start,end\n2027-05-10,09:00,10:30\n2027-05-11,09:00,10:30",
  }

  expect run_tool(files) == refusal(1, "no timetable was found; try more periods or more desks")
}

// Exit code 2, for a mistake in the arguments or the files.

test "a missing or mistaken file is named, and the exit code is 2" with scenarios {
  expect run_tool(Files { ..small, together: "group,paper\nlanguages,Frnch\n" })
    == refusal(2, "together.csv: nobody is enrolled in Frnch")
  with_files(small, () => {
    expect run_command("enrollments.csv periods.csv rooms")
      == refusal(2, "rooms: no such file or folder")
    expect run_command("enrollments.csv periods.csv").exit_code == 2
  })
}

test "a mistake is blamed on the file that has it" with scenarios {
  arguments = each(
    "empty periods.csv halls.csv",
    "enrollments.csv empty halls.csv",
    "enrollments.csv periods.csv empty",
    "enrollments.csv periods.csv halls.csv --together empty",
    "enrollments.csv periods.csv halls.csv --when empty",
    "enrollments.csv periods.csv halls.csv --lengths empty",
    "enrollments.csv periods.csv halls.csv --closed empty",
    "enrollments.csv periods.csv halls.csv --extra empty",
  )

  with_files(small, () => {
    scenarios.write_file("empty", "")
    outcome = run_command(arguments)
    expect outcome.exit_code == 2 and outcome.stdout == ""
    expect outcome.stderr.starts_with("spread-exams: empty: ")
  })
}

// Using only the last file would let the first one's groups run apart.
test "a second file of groups is refused" with scenarios {
  with_files(languages, () => {
    scenarios.write_file("more", "group,paper\nsmall,Biology\nsmall,German\n")
    expect run_command(
      "enrollments.csv periods.csv halls.csv --together together.csv --together more"
    ) == refusal(2, "--together was given twice (see --help)")
  })
}

// Exit code 3, for a fault that isn't the user's.

// `answer_next` stands in for a bug in the Python.
test "if the Python goes wrong, nothing is published and the exit code is 3" with scenarios {
  OldTimetabler.draft.answer_next(glue.LibraryError { message: "KeyError: 3" })
  expect run_tool(small) == refusal(3, "the old timetabler failed: KeyError: 3")

  OldTimetabler.draft.answer_next(some([0, 0, 1, 2]))
  expect run_tool(small)
    == refusal(3, "the old timetabler's draft is wrong: a student has two exams at once")

  OldTimetabler.improve.answer_next([0, 1, 2, 3])
  expect run_tool(languages)
    == refusal(3, "the old timetabler's result is wrong: papers that must run together are apart")
}

test "a timetable that can't be written is reported, and the exit code is 3" with scenarios {
  with_files(small, () => {
    process = scenarios.start_command("enrollments.csv periods.csv halls.csv --tries 10")
    process.close_output()
    expect process.wait_for_exit(1m) == 3
  })
}
