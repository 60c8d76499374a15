// These tests run the real main, and the real Python, on a simulated machine.
import glue
import server/scenarios { CommandResult, run_command }
import ./old_timetabler { OldTimetabler }

const enrollments = """
  student,paper
  Ann,Art
  Ann,Biology
  Ann,French
  Bo,Art
  Bo,German
  Cy,Art
  """

const periods = """
  date,start,end
  2027-05-10,09:00,10:30
  2027-05-10,11:00,12:30
  2027-05-10,14:00,15:30
  2027-05-11,09:00,10:30
  """

fn with_tool(scene: fn()) {
  files = [
    ("enrollments", enrollments),
    ("periods", periods),
    ("halls", "hall,desks\nMain Hall,2\nGym,2\n"),
    ("together", "group,paper\nlanguages,French\nlanguages,German\n"),
  ]

  scenarios.run(main, autostart: false, files: files.map(x => (x.0, x.1.bytes)), scene)
}

fn refusal(exit_code: u8, message: Str) -> CommandResult {
  CommandResult { exit_code, stderr: "spread-exams: {message}\n" }
}

const published: [u8] = embed "../test/small.out"

test "the timetable is published with hall totals and hardship" with scenarios {
  with_tool(() => {
    expect run_command("enrollments periods halls --together together")
      == CommandResult { stdout: published.utf8_lossy() }
  })
}

const example_enrollments: [u8] = embed "../example/enrollments.csv"
const example_periods: [u8] = embed "../example/periods.csv"
const example_halls: [u8] = embed "../example/halls.csv"
const example: [u8] = embed "../test/example.out"

test "chain swaps beat single moves on the files in example/" with scenarios {
  with_tool(() => {
    scenarios.write_file("enrollments", example_enrollments)
    scenarios.write_file("periods", example_periods)
    scenarios.write_file("halls", example_halls)
    expect run_command("enrollments periods halls --together together")
      == CommandResult { stdout: example.utf8_lossy() }
  })
}

const old_timetable_wins: [u8] = embed "../test/old_timetable_wins.out"

// Swaps that help at once get stuck at 22 points here, single moves reach 21, and random swaps 17.
test "--tries sets how long the search goes on" with scenarios {
  with_tool(() => {
    snag = "student,paper\n1,A\n2,F\n2,B\n2,E\n3,D\n3,A\n3,B\n4,C\n4,A\n5,E\n5,D\n6,D\n6,G"
    scenarios.write_file("snag", snag)
    scenarios.write_file("gym", "hall,desks\nGym,5")

    stuck = "Published: the old timetable, from single moves. Chain swaps did no better."
    freed = "Published: the timetable from chain swaps, which saves 4 points."
    for (option, verdict) in [
      (" --tries 0", stuck),
      (" --tries 1", stuck),
      (" --tries 1000", freed),
      ("", freed),
    ] {
      expect run_command("snag periods gym{option}").stdout.lines().last() == verdict
    }

    expect run_command("snag periods gym --tries 0")
      == CommandResult { stdout: old_timetable_wins.utf8_lossy() }
    expect run_command("--help").stdout.contains("(500000 by default)")
  })
}

// Art can't move to Drama's period, or Drama to Art's, since there wouldn't be enough desks.
test "with few spare desks, papers that share no student still change places" with scenarios {
  with_tool(() => {
    scenarios.write_file(
      "few",
      "student,paper\nAnn,Art\nAnn,Biology\nAnn,Chemistry\nBo,Biology\nCy,Drama\nDev,Drama",
    )
    scenarios.write_file("pair", "hall,desks\nMain,2")
    scenarios.write_file("gap", periods.replace("2027-05-11", "2027-05-12"))
    page = run_command("few gap pair{each("", " --tries 0")}").stdout.lines()
    expect page[page.size - 3].words().list() == ["Total", "score", "125", "125", "5"]
    expect page.last() == "Published: the timetable from chain swaps, which saves 120 points."
  })
}

test "a missing or mistaken file is named, and the exit code is 2" with scenarios {
  with_tool(() => {
    expect run_command("enrollments periods rooms") == refusal(2, "rooms: no such file or folder")
    scenarios.write_file("typo", "group,paper\nlanguages,Frnch\n")
    expect run_command("enrollments periods halls --together typo")
      == refusal(2, "typo: nobody is enrolled in Frnch")
    expect run_command("enrollments periods").exit_code == 2
  })
}

test "a mistake is blamed on the file that has it" with scenarios {
  with_tool(() => {
    scenarios.write_file("empty", "")
    arguments = each(
      "empty periods halls",
      "enrollments empty halls",
      "enrollments periods empty",
      "enrollments periods halls --when empty",
      "enrollments periods halls --lengths empty",
      "enrollments periods halls --closed empty",
      "enrollments periods halls --extra empty",
    )
    outcome = run_command(arguments)
    expect outcome.exit_code == 2 and outcome.stdout == ""
    expect outcome.stderr.starts_with("spread-exams: empty: ")
  })
}

// Runs the tool on one period and one hall, with these files in place of any of the same name.
fn run_on(files: [(Str, Str)]) -> CommandResult {
  scenarios.write_file("periods", "date,start,end\n2027-05-10,09:00,10:30\n")
  scenarios.write_file("halls", "hall,desks\nMain,10\n")
  for (name, text) in files { scenarios.write_file(name, text) }
  groups = if files.any(file => file.0 == "together") { " --together together" } else { "" }
  run_command("enrollments periods halls{groups}")
}

test "a row of totals isn't taken for a hall" with scenarios {
  with_tool(() => {
    students = "student,paper\nAnn,Art\nBo,Art\nCy,Art\nDev,Art\n"
    halls = "hall,desks\nMain,2\nGym,1\nGrand Total,3\n"
    expect run_on([("enrollments", students), ("halls", halls)])
      == refusal(2, "halls: 'Grand Total' looks like a total, and not a hall")
  })
}

test "a group with only one paper is refused, however often it's listed" with scenarios {
  with_tool(() => {
    students = "student,paper\nAnn,French\nBo,German\nBo,Art\nCy,Latin\n"
    groups =
      "group,paper\nlanguages,French\nlanguages,Latin\n" + "langauges,German\n".repeat(each(1, 2))
    expect run_on([("enrollments", students), ("together", groups)])
      == refusal(2, "together: the group 'langauges' has only one paper")
  })
}

test "a number with and without its leading zeros isn't taken for two names" with scenarios {
  with_tool(() => {
    (rows, both) =
      each(("007,Art\n7,Bio\n", "'007' and '7'"), ("Ann,0580\nBo,580\n", "'0580' and '580'"))

    problem = "{both} look like one name; spell them the same, or make them differ more"
    expect run_on([("enrollments", "student,paper\n{rows}")])
      == refusal(2, "enrollments: {problem}")
  })
}

test "another apostrophe or dash doesn't make another student or paper" with scenarios {
  with_tool(() => {
    (rows, both) = each(
      ("O'Neil,Art\nO’Neil,Maths\n", "'O'Neil' and 'O<U+2019>Neil'"),
      ("Ann-Marie,Art\nAnn–Marie,Maths\n", "'Ann-Marie' and 'Ann<U+2013>Marie'"),
      ("Ann,Maths-1\nBob,Maths–1\n", "'Maths-1' and 'Maths<U+2013>1'"),
    )

    problem = "{both} look like one name; spell them the same, or make them differ more"
    expect run_on([("enrollments", "student,paper\n{rows}")])
      == refusal(2, "enrollments: {problem}")
  })
}

test "a Turkish name in capitals isn't another student or hall" with scenarios {
  with_tool(() => {
    (source, rows, both) = each(
      ("enrollments", "Yılmaz,Art\nYILMAZ,Maths", "'Y<U+0131>lmaz' and 'YILMAZ'"),
      ("enrollments", "Yılmaz,Art\nYilmaz,Maths", "'Y<U+0131>lmaz' and 'Yilmaz'"),
      ("enrollments", "Ali,Art\nALİ,Maths", "'Ali' and 'AL<U+0130>'"),
      ("halls", "Sınıf 1,1\nSINIF 1,1", "'S<U+0131>n<U+0131>f 1' and 'SINIF 1'"),
      ("halls", "Ali Hall,1\nALİ HALL,1", "'Ali Hall' and 'AL<U+0130> HALL'"),
    )

    header = if source == "halls" { "hall,desks" } else { "student,paper" }
    problem = "{both} look like one name; spell them the same, or make them differ more"
    expect run_on([
      ("enrollments", "student,paper\nAnn,Art\nBob,Art"),
      (source, "{header}\n{rows}"),
    ]) == refusal(2, "{source}: {problem}")
  })
}

test "the header of a second export isn't taken for an enrollment" with scenarios {
  with_tool(() => {
    expect run_on([("enrollments", "student,paper\nAnn,Art\n\u{feff}Paper,Student\nBio,Ann\n")])
      == refusal(2, "enrollments: the headings are repeated as an enrollment, on line 3")
  })
}

test "a second paper under a blank heading isn't ignored" with scenarios {
  with_tool(() => {
    expect run_on([("enrollments", "student,paper,\nAnn,Art,Bio\nBo,Bio,\n")])
      == refusal(2, "enrollments: column 3 has no heading, but isn't blank on line 2")
  })
}

const unsuspicious: [u8] = embed "../test/unsuspicious.out"

test "files that only come close to the misleading ones are read as written" with scenarios {
  with_tool(() => {
    files = [
      ("enrollments", "student,paper,note,\n007,0580,extra time,\n70,0580,,\n700,paper,,\n"),
      ("halls", "hall,desks\nTotality Room,3\n"),
      ("together", "group,paper\nboth,0580\nboth,paper\n"),
    ]

    expect run_on(files) == CommandResult { stdout: unsuspicious.utf8_lossy() }
  })
}

// Using only the last file would let the first one's groups run apart.
test "a second file of groups is refused" with scenarios {
  with_tool(() => {
    scenarios.write_file("more", "group,paper\nsmall,Biology\nsmall,German\n")
    expect run_command("enrollments periods halls --together together --together more")
      == refusal(2, "--together was given twice (see --help)")
  })
}

test "with no timetable, nothing is published and the exit code is 1" with scenarios {
  with_tool(() => {
    scenarios.write_file("closet", "hall,desks\nCloset,2\n")
    expect run_command("enrollments periods closet")
      == refusal(1, "no timetable is possible: Art needs 3 desks, and the halls have 2")

    // Each two of these five papers have a student in common, and there are four periods.
    scenarios.write_file(
      "tangle",
      "student,paper\n1,A\n1,B\n1,C\n1,D\n2,A\n2,B\n2,E\n3,C\n3,D\n3,E",
    )
    expect run_command("tangle periods halls")
      == refusal(1, "no timetable was found; try more periods or more desks")
  })
}

// `answer_next` stands in for a bug in the Python.
test "if the Python goes wrong, nothing is published and the exit code is 3" with scenarios {
  with_tool(() => {
    OldTimetabler.draft.answer_next(glue.LibraryError { message: "KeyError: 3" })
    expect run_command("enrollments periods halls")
      == refusal(3, "the old timetabler failed: KeyError: 3")

    OldTimetabler.draft.answer_next(some([0, 0, 1, 2]))
    expect run_command("enrollments periods halls")
      == refusal(3, "the old timetabler's draft is wrong: a student has two exams at once")

    OldTimetabler.improve.answer_next([0, 1, 2, 3])
    expect run_command("enrollments periods halls --together together")
      == refusal(3, "the old timetabler's result is wrong: papers that must run together are apart")
  })
}

test "a timetable that can't be written is reported, and the exit code is 3" with scenarios {
  with_tool(() => {
    process = scenarios.start_command("enrollments periods halls --tries 10")
    process.close_output()
    expect process.wait_for_exit(1m) == 3
  })
}

test "a span in the wrong year is refused" with scenarios {
  with_tool(() => {
    scenarios.write_file("enrollments", "student,paper\nAnn,Maths\nAnn,French\nBo,Maths\nBo,German")
    scenarios.write_file(
      "periods",
      """
        date,start,end
        2027-05-10,09:00,11:00
        2027-05-10,13:00,14:00
        2027-05-11,09:00,11:00
        2027-05-11,13:00,14:00
        """,
    )
    scenarios.write_file("halls", "hall,desks\nMain Hall,5")
    scenarios.write_file("when", "paper,rule,from,to\nMaths,never,2026-05-10,2026-05-10")
    expect run_command("enrollments periods halls --when when")
      == refusal(2, "when: the span for Maths from 2026-05-10 to 2026-05-10 overlaps no period")
  })
}

test "--when keeps a paper to its dates, though that adds hardship" with scenarios {
  with_tool(() => {
    scenarios.write_file("when", "paper,rule,from,to\nArt,only,2027-05-10 11:00,2027-05-10 12:30")
    expect run_command("enrollments periods halls --when when").stdout
      .contains("\n2027-05-10 11:00-12:30  Art ")
  })
}

const long_papers: [u8] = embed "../test/long_papers.out"

test "a long paper, and any that run with it, get a period that's long enough" with scenarios {
  with_tool(() => {
    scenarios.write_file(
      "enrollments",
      """
        student,paper
        Ann,Essay
        Ann,Maths
        Ann,Spelling
        Bo,Essay
        Bo,Oral
        Cy,Maths
        """,
    )
    scenarios.write_file(
      "periods",
      """
        date,start,end
        2027-05-10,09:00,10:00
        2027-05-10,13:00,15:30
        2027-05-12,09:00,10:30
        """,
    )
    scenarios.write_file("halls", "hall,desks\nMain Hall,4")
    scenarios.write_file("together", "group,paper\ng0,Maths\ng0,Oral")
    scenarios.write_file("lengths", "paper,minutes\nEssay,150\nMaths,61\nOral,20")
    expect run_command("enrollments periods halls --together together --lengths lengths")
      == CommandResult { stdout: long_papers.utf8_lossy() }
  })
}

const fixed_dates: [u8] = embed "../test/fixed_dates.out"

test "papers keep to their dates, and take any that run with them along" with scenarios {
  with_tool(() => {
    scenarios.write_file(
      "enrollments",
      """
        student,paper
        Ann,Maths
        Ann,French
        Ann,Art
        Bo,Maths
        Bo,German
        Cy,Maths
        Cy,French
        """,
    )
    scenarios.write_file(
      "periods",
      """
        date,start,end
        2027-05-10,09:00,11:00
        2027-05-10,13:00,14:00
        2027-05-11,09:00,11:00
        2027-05-11,13:00,14:00
        """,
    )
    scenarios.write_file("halls", "hall,desks\nMain Hall,5")
    scenarios.write_file("together", "group,paper\ng0,French\ng0,German")
    scenarios.write_file(
      "when",
      """
        paper,rule,from,to
        Maths,only,2027-05-11 09:00,2027-05-11 11:00
        French,only,2027-05-11,2027-05-11
        Art,never,2027-05-10 11:00,2027-05-11
        French,only,2027-05-11,2027-05-11
        """,
    )
    scenarios.write_file("closed", "hall,from,to")
    expect run_command("enrollments periods halls --together together --when when --closed closed")
      == CommandResult { stdout: fixed_dates.utf8_lossy() }
  })
}

const closed_halls: [u8] = embed "../test/closed_halls.out"

test "nobody is seated in a closed hall, and its total says that it's closed" with scenarios {
  with_tool(() => {
    scenarios.write_file(
      "enrollments",
      """
        student,paper
        Ann,Maths
        Ann,Art
        Bo,Maths
        Bo,Art
        Cy,Maths
        Dev,Maths
        Eve,Maths
        """,
    )
    scenarios.write_file(
      "periods",
      """
        date,start,end
        2027-05-10,09:00,11:00
        2027-05-10,13:00,14:00
        2027-05-11,09:00,11:00
        """,
    )
    scenarios.write_file("halls", "hall,desks\nMain Hall,4\nGym,2")
    scenarios.write_file(
      "closed",
      """
        hall,from,to
        Main Hall,2027-05-10 10:59,2027-05-10 13:00
        Main Hall,2027-05-11,2027-05-11
        Gym,2027-05-11 08:00,2027-05-11 09:01
        """,
    )
    expect run_command("enrollments periods halls --closed closed")
      == CommandResult { stdout: closed_halls.utf8_lossy() }
  })
}

const all_limits: [u8] = embed "../test/all_limits.out"

test "no limit is bent to spare a student three exams in a day" with scenarios {
  with_tool(() => {
    scenarios.write_file(
      "enrollments",
      """
        student,paper
        Ann,Art
        Ann,Biology
        Ann,Chemistry
        Bo,Chemistry
        Cy,Chemistry
        Cy,Biology
        """,
    )
    scenarios.write_file(
      "periods",
      """
        date,start,end
        2027-05-10,09:00,11:00
        2027-05-10,12:00,13:00
        2027-05-10,14:00,15:30
        2027-05-14,09:00,11:00
        2027-05-14,12:00,13:00
        2027-05-14,14:00,15:30
        """,
    )
    scenarios.write_file("halls", "hall,desks\nMain Hall,3\nGym,2")
    scenarios.write_file(
      "when",
      """
        paper,rule,from,to
        Art,only,2027-05-10 12:00,2027-05-10 13:00
        Art,only,2027-05-14,2027-05-14
        Art,never,2027-05-14 10:00,2027-05-14 14:30
        Biology,only,2027-05-10,2027-05-14 10:59
        """,
    )
    scenarios.write_file("lengths", "paper,minutes\nBiology,120\nChemistry,90")
    scenarios.write_file(
      "closed",
      """
        hall,from,to
        Main Hall,2027-05-14,2027-05-20
        Main Hall,2027-05-10 08:00,2027-05-10 09:30
        """,
    )
    expect run_command("enrollments periods halls --when when --lengths lengths --closed closed")
      == CommandResult { stdout: all_limits.utf8_lossy() }
  })
}

test "closing a hall that doesn't exist is refused" with scenarios {
  with_tool(() => {
    scenarios.write_file("enrollments", "student,paper\nAnn,Maths\nAnn,French\nBo,Maths\nBo,German")
    scenarios.write_file(
      "periods",
      """
        date,start,end
        2027-05-10,09:00,11:00
        2027-05-10,13:00,14:00
        2027-05-11,09:00,11:00
        2027-05-11,13:00,14:00
        """,
    )
    scenarios.write_file("halls", "hall,desks\nMain Hall,5\nGym,2")
    scenarios.write_file("closed", "hall,from,to\nGymnasium,2027-05-10,2027-05-10")
    expect run_command("enrollments periods halls --closed closed")
      == refusal(2, "closed: Gymnasium isn't among the halls")
  })
}

test "a group that no period suits is impossible, and its papers are named" with scenarios {
  with_tool(() => {
    scenarios.write_file("enrollments", "student,paper\nAnn,Maths\nAnn,French\nBo,Maths\nBo,German")
    scenarios.write_file(
      "periods",
      """
        date,start,end
        2027-05-10,09:00,11:00
        2027-05-10,13:00,14:00
        2027-05-11,09:00,11:00
        2027-05-11,13:00,14:00
        """,
    )
    scenarios.write_file("halls", "hall,desks\nMain Hall,5")
    scenarios.write_file("together", "group,paper\ng0,French\ng0,German")
    scenarios.write_file(
      "when",
      "paper,rule,from,to\nFrench,only,2027-05-10 13:00,2027-05-10 14:00",
    )
    scenarios.write_file("lengths", "paper,minutes\nGerman,61")
    expect run_command(
      "enrollments periods halls --together together --when when --lengths lengths"
    )
      == refusal(
        1,
        "no timetable is possible: French with German has no period that's allowed, is long enough and has 2 open desks",
      )
  })
}

test "two papers that need one period are impossible, and their student is named" with scenarios {
  with_tool(() => {
    scenarios.write_file("enrollments", "student,paper\nAnn,Maths\nAnn,French\nBo,Maths\nBo,German")
    scenarios.write_file(
      "periods",
      """
        date,start,end
        2027-05-10,09:00,11:00
        2027-05-10,13:00,14:00
        2027-05-11,09:00,11:00
        2027-05-11,13:00,14:00
        """,
    )
    scenarios.write_file("halls", "hall,desks\nMain Hall,5")
    scenarios.write_file(
      "when",
      """
        paper,rule,from,to
        Maths,only,2027-05-11 09:00,2027-05-11 11:00
        French,never,2027-05-10,2027-05-10
        """,
    )
    scenarios.write_file("lengths", "paper,minutes\nFrench,90")
    expect run_command("enrollments periods halls --when when --lengths lengths") == refusal(
      1,
      "no timetable is possible: Ann takes both Maths and French, which can each run only in 2027-05-11 09:00-11:00",
    )
  })
}

// Ann's three papers are left with two periods, which isn't one of the reasons that are looked for.
test "when the draft gives up on the limits, the session isn't called impossible" with scenarios {
  with_tool(() => {
    rows = ["Art", "Biology", "French"].map(paper => "{paper},only,2027-05-10,2027-05-10 12:30\n")
    scenarios.write_file("when", "paper,rule,from,to\n{rows.join("")}")
    expect run_command("enrollments periods halls --when when")
      == refusal(1, "no timetable was found; try fewer limits, more periods or more desks")
  })
}

// Runs the tool with --extra on Ann's and Bob's Maths, with these files in place of any of the same
// name.
fn run_with_extra(rows: Str, files: [(Str, Str)] = [], options: Str = "") -> CommandResult {
  scenarios.write_file("enrollments", "student,paper\nAnn,Maths\nBob,Maths\n")
  scenarios.write_file("periods", "date,start,end\n2027-05-10,09:00,10:30\n")
  scenarios.write_file("halls", "hall,desks\nGym,10\n")
  scenarios.write_file("extra.csv", "student,percent\n{rows}")
  for (name, text) in files { scenarios.write_file(name, text) }
  run_command("enrollments periods halls --extra extra.csv{options}")
}

test "a mistake in --extra is named, with its file" with scenarios {
  with_tool(() => {
    expect run_with_extra("Anne,25\n") == refusal(2, "extra.csv: Anne isn't among the enrollments")
    expect run_with_extra("Ann,25\nBob,101\n")
      == refusal(2, "extra.csv: percent: must be 1 to 100, on line 3")
    expect run_with_extra("Bob,25\nAnn,25\nBob,50\n")
      == refusal(2, "extra.csv: Bob has two percents, 25 and 50")
  })
}

test "with just a header in --extra, the page is as it is without the option" with scenarios {
  with_tool(() => {
    outcome = run_with_extra("")
    expect outcome.exit_code == 0 and outcome == run_command("enrollments periods halls")
  })
}

test "nothing is published if extra time has to run into a next exam" with scenarios {
  with_tool(() => {
    files = [
      ("enrollments", "student,paper\nAnn,Art\nAnn,Maths\n"),
      ("periods", "date,start,end\n2027-05-10,09:00,10:30\n2027-05-10,10:52,12:00\n"),
    ]

    expect run_with_extra("Ann,24\n", files).exit_code == 0
    expect run_with_extra("Ann,25\n", files) == refusal(
      1,
      "no timetable was found in which nobody's extra time runs into their next exam, as Ann's in Art would into Maths; try longer breaks or more periods",
    )
  })
}

// Ann's papers overlap too at first, but they could change places.
test "two fixed papers that leave no room for extra time are named, with their student"
    with scenarios {
  with_tool(() => {
    when = """
      paper,rule,from,to
      Art,only,2027-05-10 09:00,2027-05-10 11:00
      Bio,only,2027-05-10 11:15,2027-05-10 13:15
      """

    files = [
      ("enrollments", "student,paper\nAnn,Chem\nAnn,Drama\nZoe,Art\nZoe,Bio\n"),
      ("periods", "date,start,end\n2027-05-10,09:00,11:00\n2027-05-10,11:15,13:15\n"),
      ("when", when),
      ("lengths", "paper,minutes\nDrama,60\n"),
    ]

    expect run_with_extra("Ann,25\nZoe,25\n", files, " --when when --lengths lengths") == refusal(
      1,
      "no timetable is possible: Zoe's extra time in Art, which can run only in 2027-05-10 09:00-11:00, would run into Bio, which can run only in 2027-05-10 11:15-13:15",
    )
  })
}

const extra_time: [u8] = embed "../test/extra_time.out"

test "EXTRA TIME shows when a listed student finishes" with scenarios {
  with_tool(() => {
    expect run_with_extra("Ann,25\n") == CommandResult { stdout: extra_time.utf8_lossy() }
  })
}

const extra_time_order: [u8] = embed "../test/extra_time_order.out"

test "EXTRA TIME has papers in the timetable's order, and students in the file's" with scenarios {
  with_tool(() => {
    students = """
      student,paper
      Ann,Maths
      Ann,French
      Bob,Maths
      Bob,German
      Cy,Maths
      Cy,German
      Di,Maths
      """

    files = [
      ("enrollments", students),
      ("periods", "date,start,end\n2027-05-10,09:00,11:00\n2027-05-10,14:00,15:00\n"),
      ("halls", "hall,desks\nGym,4\n"),
      ("together", "group,paper\ng0,French\ng0,German\n"),
      ("lengths", "paper,minutes\nMaths,120\nFrench,45\nGerman,50\n"),
    ]

    options = " --together together --lengths lengths"
    expect run_with_extra("Cy,10\nAnn,25\nCy,10\nBob,50\n", files, options)
      == CommandResult { stdout: extra_time_order.utf8_lossy() }
  })
}

const extra_time_overnight: [u8] = embed "../test/extra_time_overnight.out"

test "a finish on a later day has its date" with scenarios {
  with_tool(() => {
    files = [
      ("enrollments", "student,paper\nAnn,Art\nAnn,Latin\nBob,Art\nBob,Latin\n"),
      ("periods", "date,start,end\n2027-05-10,09:00,10:40\n2027-05-11,21:00,23:00\n"),
      ("halls", "hall,desks\nGym,2\n"),
      ("when", "paper,rule,from,to\nArt,only,2027-05-10,2027-05-10\n"),
    ]

    expect run_with_extra("Ann,100\nBob,7\n", files, " --when when")
      == CommandResult { stdout: extra_time_overnight.utf8_lossy() }
  })
}

const extra_time_short_paper: [u8] = embed "../test/extra_time_short_paper.out"

test "extra time goes by the paper's own length, and is at least a minute" with scenarios {
  with_tool(() => {
    files = [
      ("enrollments", "student,paper\nAnn,Oral\nBob,Oral\n"),
      ("periods", "date,start,end\n2027-05-10,09:00,09:30\n"),
      ("halls", "hall,desks\nRoom 1,2\n"),
      ("lengths", "paper,minutes\nOral,20\n"),
    ]

    expect run_with_extra("Bob,1\n", files, " --lengths lengths")
      == CommandResult { stdout: extra_time_short_paper.utf8_lossy() }
  })
}

test "a finish is exact at midnight, with odd seconds, and on the last date there is"
    with scenarios {
  with_tool(() => {
    for (period, percent, cells) in [
      ("2027-05-10,22:00,23:00", 98, "119  23:59"),
      ("2027-12-31,22:00,23:00", 100, "120  2028-01-01 00:00"),
      ("2027-05-10,09:00,10:30:30", 25, "113m30s  10:53:30"),
      ("2027-05-10,09:00:30,10:30:30", 25, "113  10:53:30"),
      ("2027-05-10,09:00,10:00:00.001", 100, "121m0.001s  11:01:00.001"),
      ("9999-12-31,00:00,23:59:59", 100, "2879m59s  10000-01-01 23:59:59"),
    ] {
      page = run_with_extra("Ann,{percent}\n", [("periods", "date,start,end\n{period}\n")]).stdout
      expect page.contains(" {cells}\n\nHARDSHIP\n")
    }
  })
}

test "extra time that would run overnight into a next exam changes the timetable" with scenarios {
  with_tool(() => {
    files = [
      ("enrollments", "student,paper\nAnn,Art\nAnn,Maths\n"),
      ("periods", "date,start,end\n2027-05-10,21:00,23:00\n2027-05-11,00:30,02:30\n"),
      ("lengths", "paper,minutes\nMaths,60\n"),
    ]

    expect run_with_extra("Ann,75\n", files, " --lengths lengths").stdout.contains("""
      2027-05-10 21:00-23:00  Art    Ann          210  2027-05-11 00:30
      2027-05-11 00:30-02:30  Maths  Ann          105  02:15
      """)
    expect run_with_extra("Ann,76\n", files, " --lengths lengths").stdout.contains("""
      2027-05-10 21:00-23:00  Maths  Ann          106  22:46
      2027-05-11 00:30-02:30  Art    Ann          212  04:02
      """)
  })
}

const written_as_given: [u8] = embed "../test/written_as_given.out"

test "a name alone is printed as written, and extra time may end as a fixed paper starts"
    with scenarios {
  with_tool(() => {
    students = """
      student,paper
      O’Neil,Art
      O’Neil,Bio
      ONeil,Art
      Ann–Marie,Bio
      Yılmaz,Art
      Yılmaz,Bio
      """

    when = """
      paper,rule,from,to
      Art,only,2027-05-10 09:00,2027-05-10 11:00
      Bio,only,2027-05-10 11:15,2027-05-10 13:15
      """

    files = [
      ("enrollments", students),
      ("periods", "date,start,end\n2027-05-10,09:00,11:00\n2027-05-10,11:15,13:15\n"),
      ("halls", "hall,desks\nSınıf 1,10\n"),
      ("when", when),
      ("lengths", "paper,minutes\nArt,108\n"),
    ]

    expect run_with_extra("O’Neil,25\nAnn–Marie,100\n", files, " --when when --lengths lengths")
      == CommandResult { stdout: written_as_given.utf8_lossy() }
  })
}

// Each word has one student's papers, a letter for each. There are three periods, and one hall.
fn write_tight_session(students: Str, desks: Int) {
  var rows = "student,paper\n"
  for number, papers in students.words().list() {
    for paper in papers.chars { rows.add("s{number},{paper}\n") }
  }

  times = "2027-05-10,09:00,11:00\n2027-05-10,11:15,13:15\n2027-05-11,09:00,11:00\n"
  scenarios.write_file("enrollments", rows)
  scenarios.write_file("periods", "date,start,end\n{times}")
  scenarios.write_file("halls", "hall,desks\nHall,{desks}\n")
}

test "the old timetable stands in for a draft that gives up, if it has room for extra time"
    with scenarios {
  with_tool(() => {
    write_tight_session("JAE AD AH H FBN DM HE DG CL KLI FL EM MEF", desks: 10)
    scenarios.write_file("extra", "student,percent\ns7,25\n")
    outcome = run_command("enrollments periods halls --extra extra")
    expect outcome.stderr == "" and outcome.exit_code == 0
    totals = outcome.stdout.lines().first_where(line => line.starts_with("Total score"))
    expect totals.map(line => line.words().list()) == some(["Total", "score", "83", "83", "74"])
  })
}

const room_for_extra_time: [u8] = embed "../test/room_for_extra_time.out"

test "every column of hardship is then for a timetable that has room" with scenarios {
  with_tool(() => {
    write_tight_session("C G EGJ IJ EFC ABH AG DH D AG KH KB EFH C K H", desks: 10)
    scenarios.write_file("lengths", "paper,minutes\nC,90\nG,90\n")
    scenarios.write_file("extra", "student,percent\ns9,25\ns7,25\ns10,25\n")
    expect run_command("enrollments periods halls --lengths lengths --extra extra")
      == CommandResult { stdout: room_for_extra_time.utf8_lossy() }
  })
}

const fixed_in_place: [u8] = embed "../test/fixed_in_place.out"

test "fixing papers where they were published gives a timetable" with scenarios {
  with_tool(() => {
    write_tight_session("FBK ID HBE FBK FK IAK B HGJ IJ GK", desks: 8)
    scenarios.write_file(
      "when",
      """
        paper,rule,from,to
        J,only,2027-05-11 09:00,2027-05-11 11:00
        H,only,2027-05-10 09:00,2027-05-10 11:00
        """,
    )
    expect run_command("enrollments periods halls --when when")
      == CommandResult { stdout: fixed_in_place.utf8_lossy() }
  })
}

const planned_again: [u8] = embed "../test/planned_again.out"

test "a session is planned again if extra time would run into a next exam" with scenarios {
  with_tool(() => {
    times = """
      date,start,end
      2027-05-10,08:00,09:30
      2027-05-10,10:00,11:30
      2027-05-10,12:00,13:30
      2027-05-10,14:00,15:30
      """

    when = """
      paper,rule,from,to
      Art,only,2027-05-10 08:00,2027-05-10 09:30
      Chem,only,2027-05-10 14:00,2027-05-10 15:30
      """

    files = [
      ("enrollments", "student,paper\nAnn,Art\nAnn,Bio\nBo,Bio\nBo,Chem\nCy,Bio\nCy,Chem"),
      ("periods", times),
      ("halls", "hall,desks\nGym,5"),
      ("when", when),
    ]

    expect run_with_extra("Ann,50\n", files, " --when when")
      == CommandResult { stdout: planned_again.utf8_lossy() }
  })
}

const borrowed: [u8] = embed "../test/borrowed.out"

test "if the draft gives up on --when, the timetable without it takes its place" with scenarios {
  with_tool(() => {
    write_tight_session("DEL GKL DBC EC DBF AKI GC GI D DHC B GI K DHC JH HF", desks: 12)
    scenarios.write_file("when", "paper,rule,from,to\nJ,only,2027-05-11 09:00,2027-05-11 11:00")
    scenarios.write_file("lengths", "paper,minutes\nC,90\nH,90\nI,90\nK,90")
    expect run_command("enrollments periods halls --when when --lengths lengths")
      == CommandResult { stdout: borrowed.utf8_lossy() }
  })
}

const borrowed_with_extra_time: [u8] = embed "../test/borrowed_with_extra_time.out"

test "a timetable that's taken from the session without --when has room for extra time"
    with scenarios {
  with_tool(() => {
    write_tight_session("B G MBC MHI GK JHI JBI GL JHF AC JH BC BL JI MBC EI", desks: 12)
    scenarios.write_file("when", "paper,rule,from,to\nK,only,2027-05-10 09:00,2027-05-10 11:00")
    scenarios.write_file("lengths", "paper,minutes\nA,90\nB,90\nL,90")
    scenarios.write_file("extra", "student,percent\ns0,25\ns2,25")
    expect run_command("enrollments periods halls --when when --lengths lengths --extra extra")
      == CommandResult { stdout: borrowed_with_extra_time.utf8_lossy() }
  })
}

test "if no fallback has room for extra time, an overlap is named" with scenarios {
  with_tool(() => {
    write_tight_session("AE E JE DBL JBL E JKL DHI KI ABC JKL C C AL EC DF G G", desks: 12)
    scenarios.write_file("when", "paper,rule,from,to\nG,only,2027-05-10 09:00,2027-05-10 11:00")
    scenarios.write_file("lengths", "paper,minutes\nC,90\nG,90\nH,90")
    scenarios.write_file("extra", "student,percent\ns14,25\ns10,25")
    expect run_command("enrollments periods halls --when when --lengths lengths --extra extra")
      == refusal(
        1,
        "no timetable was found in which nobody's extra time runs into their next exam, as s10's in J would into L; try longer breaks or more periods",
      )
  })
}

test "three papers that all share students are given up on in two periods" with scenarios {
  with_tool(() => {
    students = "student,paper\nAnn,Art\nAnn,Bio\nBo,Bio\nBo,Chem\nCy,Chem\nCy,Art"
    times = "date,start,end\n2027-05-10,09:00,10:30\n2027-05-11,09:00,10:30"
    expect run_on([("enrollments", students), ("periods", times)])
      == refusal(1, "no timetable was found; try more periods or more desks")
  })
}
