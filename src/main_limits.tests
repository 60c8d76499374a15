// Runs the tool with --when, --lengths and --closed.
import server/scenarios
import ./input { Files }
import ./main { enrolling, page, refusal, run_tool, small }

// Each day has a long period and a short one.
const two_days = Files {
  enrollments: enrolling(["Ann Maths French", "Bo Maths German"]),
  periods: """
    date,start,end
    2027-05-10,09:00,11:00
    2027-05-10,13:00,14:00
    2027-05-11,09:00,11:00
    2027-05-11,13:00,14:00
    """,
  halls: "hall,desks\nMain Hall,5",
}

const french_with_german = "group,paper\ng0,French\ng0,German"

// Limits that are kept.

test "--when keeps a paper to its dates, though that adds hardship" with scenarios {
  when = "paper,rule,from,to\nArt,only,2027-05-10 11:00,2027-05-10 12:30"
  expect run_tool(Files { ..small, when }).stdout.contains("\n2027-05-10 11:00-12:30  Art ")
}

test "papers keep to their dates, and take any that run with them along" with scenarios {
  files = Files {
    ..two_days,
    enrollments: enrolling(["Ann Maths French Art", "Bo Maths German", "Cy Maths French"]),
    together: french_with_german,
    when: """
      paper,rule,from,to
      Maths,only,2027-05-11 09:00,2027-05-11 11:00
      French,only,2027-05-11,2027-05-11
      Art,never,2027-05-10 11:00,2027-05-11
      French,only,2027-05-11,2027-05-11
      """,
    closed: "hall,from,to",
  }

  expect run_tool(files) == page("fixed_dates")
}

test "a long paper, and any that run with it, get a period that's long enough" with scenarios {
  files = Files {
    enrollments: enrolling(["Ann Essay Maths Spelling", "Bo Essay Oral", "Cy Maths"]),
    periods: """
      date,start,end
      2027-05-10,09:00,10:00
      2027-05-10,13:00,15:30
      2027-05-12,09:00,10:30
      """,
    halls: "hall,desks\nMain Hall,4",
    together: "group,paper\ng0,Maths\ng0,Oral",
    lengths: "paper,minutes\nEssay,150\nMaths,61\nOral,20",
  }

  expect run_tool(files) == page("long_papers")
}

test "nobody is seated in a closed hall, and its total says that it's closed" with scenarios {
  files = Files {
    enrollments: enrolling(["Ann Maths Art", "Bo Maths Art", "Cy Maths", "Dev Maths", "Eve Maths"]),
    periods: """
      date,start,end
      2027-05-10,09:00,11:00
      2027-05-10,13:00,14:00
      2027-05-11,09:00,11:00
      """,
    halls: "hall,desks\nMain Hall,4\nGym,2",
    closed: """
      hall,from,to
      Main Hall,2027-05-10 10:59,2027-05-10 13:00
      Main Hall,2027-05-11,2027-05-11
      Gym,2027-05-11 08:00,2027-05-11 09:01
      """,
  }

  expect run_tool(files) == page("closed_halls")
}

test "no limit is bent to spare a student three exams in a day" with scenarios {
  files = Files {
    enrollments: enrolling(["Ann Art Biology Chemistry", "Bo Chemistry", "Cy Chemistry Biology"]),
    periods: """
      date,start,end
      2027-05-10,09:00,11:00
      2027-05-10,12:00,13:00
      2027-05-10,14:00,15:30
      2027-05-14,09:00,11:00
      2027-05-14,12:00,13:00
      2027-05-14,14:00,15:30
      """,
    halls: "hall,desks\nMain Hall,3\nGym,2",
    when: """
      paper,rule,from,to
      Art,only,2027-05-10 12:00,2027-05-10 13:00
      Art,only,2027-05-14,2027-05-14
      Art,never,2027-05-14 10:00,2027-05-14 14:30
      Biology,only,2027-05-10,2027-05-14 10:59
      """,
    lengths: "paper,minutes\nBiology,120\nChemistry,90",
    closed: """
      hall,from,to
      Main Hall,2027-05-14,2027-05-20
      Main Hall,2027-05-10 08:00,2027-05-10 09:30
      """,
  }

  expect run_tool(files) == page("all_limits")
}

// Limits that leave no timetable.

test "a group that no period suits is impossible, and its papers are named" with scenarios {
  files = Files {
    ..two_days,
    together: french_with_german,
    when: "paper,rule,from,to\nFrench,only,2027-05-10 13:00,2027-05-10 14:00",
    lengths: "paper,minutes\nGerman,61",
  }

  expect run_tool(files) == refusal(
    1,
    "no timetable is possible: French with German has no period that's allowed, is long enough and has 2 open desks",
  )
}

test "two papers that need one period are impossible, and their student is named" with scenarios {
  files = Files {
    ..two_days,
    when: """
      paper,rule,from,to
      Maths,only,2027-05-11 09:00,2027-05-11 11:00
      French,never,2027-05-10,2027-05-10
      """,
    lengths: "paper,minutes\nFrench,90",
  }

  expect run_tool(files) == refusal(
    1,
    "no timetable is possible: Ann takes both Maths and French, which can each run only in 2027-05-11 09:00-11:00",
  )
}

// Ann's three papers are left with two periods, which isn't one of the reasons that are looked for.
test "when the draft gives up on the limits, the session isn't called impossible" with scenarios {
  rows = ["Art", "Biology", "French"].map(paper => "{paper},only,2027-05-10,2027-05-10 12:30\n")
  expect run_tool(Files { ..small, when: "paper,rule,from,to\n{rows.join("")}" })
    == refusal(1, "no timetable was found; try fewer limits, more periods or more desks")
}

// Mistakes in the files.

test "a span in the wrong year is refused" with scenarios {
  when = "paper,rule,from,to\nMaths,never,2026-05-10,2026-05-10"
  expect run_tool(Files { ..two_days, when })
    == refusal(2, "when.csv: the span for Maths from 2026-05-10 to 2026-05-10 overlaps no period")
}

test "closing a hall that doesn't exist is refused" with scenarios {
  files = Files {
    ..two_days,
    halls: "hall,desks\nMain Hall,5\nGym,2",
    closed: "hall,from,to\nGymnasium,2027-05-10,2027-05-10",
  }

  expect run_tool(files) == refusal(2, "closed.csv: Gymnasium isn't among the halls")
}
