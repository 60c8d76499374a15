// Runs the tool with --extra.
import server/scenarios
import ./input { Files }
import ./main { enrolling, one_exam, page, refusal, run_tool }

fn with_extra(take files: Files, rows: Str) -> Files {
  Files { ..files, extra: "student,percent\n{rows}" }
}

// The EXTRA TIME table.

test "EXTRA TIME shows when a listed student finishes" with scenarios {
  expect run_tool(with_extra(one_exam, "Ann,25\n")) == page("extra_time")
}

test "with just a header in --extra, the page is as it is without the option" with scenarios {
  outcome = run_tool(with_extra(one_exam, ""))
  expect outcome.exit_code == 0 and outcome == run_tool(one_exam)
}

test "EXTRA TIME has papers in the timetable's order, and students in the file's" with scenarios {
  files = Files {
    enrollments: enrolling(["Ann Maths French", "Bob Maths German", "Cy Maths German", "Di Maths"]),
    periods: "date,start,end\n2027-05-10,09:00,11:00\n2027-05-10,14:00,15:00\n",
    halls: "hall,desks\nGym,4\n",
    together: "group,paper\ng0,French\ng0,German\n",
    lengths: "paper,minutes\nMaths,120\nFrench,45\nGerman,50\n",
  }

  expect run_tool(with_extra(files, "Cy,10\nAnn,25\nCy,10\nBob,50\n")) == page("extra_time_order")
}

test "extra time goes by the paper's own length, and is at least a minute" with scenarios {
  files = Files {
    enrollments: enrolling(["Ann Oral", "Bob Oral"]),
    periods: "date,start,end\n2027-05-10,09:00,09:30\n",
    halls: "hall,desks\nRoom 1,2\n",
    lengths: "paper,minutes\nOral,20\n",
  }

  expect run_tool(with_extra(files, "Bob,1\n")) == page("extra_time_short_paper")
}

test "a finish on a later day has its date" with scenarios {
  files = Files {
    enrollments: enrolling(["Ann Art Latin", "Bob Art Latin"]),
    periods: "date,start,end\n2027-05-10,09:00,10:40\n2027-05-11,21:00,23:00\n",
    halls: "hall,desks\nGym,2\n",
    when: "paper,rule,from,to\nArt,only,2027-05-10,2027-05-10\n",
  }

  expect run_tool(with_extra(files, "Ann,100\nBob,7\n")) == page("extra_time_overnight")
}

test "a finish is exact at midnight, with odd seconds, and on the last date there is"
    with scenarios {
  for (period, percent, cells) in [
    ("2027-05-10,22:00,23:00", 98, "119  23:59"),
    ("2027-12-31,22:00,23:00", 100, "120  2028-01-01 00:00"),
    ("2027-05-10,09:00,10:30:30", 25, "113m30s  10:53:30"),
    ("2027-05-10,09:00:30,10:30:30", 25, "113  10:53:30"),
    ("2027-05-10,09:00,10:00:00.001", 100, "121m0.001s  11:01:00.001"),
    ("9999-12-31,00:00,23:59:59", 100, "2879m59s  10000-01-01 23:59:59"),
  ] {
    files = Files { ..one_exam, periods: "date,start,end\n{period}\n" }
    expect run_tool(with_extra(files, "Ann,{percent}\n")).stdout.contains(" {cells}\n\nHARDSHIP\n")
  }
}

// Extra time that would run into a student's next exam.

test "a session is planned again if extra time would run into a next exam" with scenarios {
  files = Files {
    enrollments: enrolling(["Ann Art Bio", "Bo Bio Chem", "Cy Bio Chem"]),
    periods: """
      date,start,end
      2027-05-10,08:00,09:30
      2027-05-10,10:00,11:30
      2027-05-10,12:00,13:30
      2027-05-10,14:00,15:30
      """,
    halls: "hall,desks\nGym,5",
    when: """
      paper,rule,from,to
      Art,only,2027-05-10 08:00,2027-05-10 09:30
      Chem,only,2027-05-10 14:00,2027-05-10 15:30
      """,
  }

  expect run_tool(with_extra(files, "Ann,50\n")) == page("planned_again")
}

test "extra time that would run overnight into a next exam changes the timetable" with scenarios {
  files = Files {
    ..one_exam,
    enrollments: enrolling(["Ann Art Maths"]),
    periods: "date,start,end\n2027-05-10,21:00,23:00\n2027-05-11,00:30,02:30\n",
    lengths: "paper,minutes\nMaths,60\n",
  }

  expect run_tool(with_extra(files, "Ann,75\n")).stdout.contains("""
    2027-05-10 21:00-23:00  Art    Ann          210  2027-05-11 00:30
    2027-05-11 00:30-02:30  Maths  Ann          105  02:15
    """)
  expect run_tool(with_extra(files, "Ann,76\n")).stdout.contains("""
    2027-05-10 21:00-23:00  Maths  Ann          106  22:46
    2027-05-11 00:30-02:30  Art    Ann          212  04:02
    """)
}

test "nothing is published if extra time has to run into a next exam" with scenarios {
  files = Files {
    ..one_exam,
    enrollments: enrolling(["Ann Art Maths"]),
    periods: "date,start,end\n2027-05-10,09:00,10:30\n2027-05-10,10:52,12:00\n",
  }

  expect run_tool(with_extra(files, "Ann,24\n")).exit_code == 0
  expect run_tool(with_extra(files, "Ann,25\n")) == refusal(
    1,
    "no timetable was found in which nobody's extra time runs into their next exam, as Ann's in Art would into Maths; try longer breaks or more periods",
  )
}

// Art is fixed just before Bio, with a quarter of an hour between them.
const art_then_bio = Files {
  ..one_exam,
  periods: "date,start,end\n2027-05-10,09:00,11:00\n2027-05-10,11:15,13:15\n",
  when: """
    paper,rule,from,to
    Art,only,2027-05-10 09:00,2027-05-10 11:00
    Bio,only,2027-05-10 11:15,2027-05-10 13:15
    """,
}

// Ann's papers overlap too at first, but they could change places.
test "two fixed papers that leave no room for extra time are named, with their student"
    with scenarios {
  files = Files {
    ..art_then_bio,
    enrollments: enrolling(["Ann Chem Drama", "Zoe Art Bio"]),
    lengths: "paper,minutes\nDrama,60\n",
  }

  expect run_tool(with_extra(files, "Ann,25\nZoe,25\n")) == refusal(
    1,
    "no timetable is possible: Zoe's extra time in Art, which can run only in 2027-05-10 09:00-11:00, would run into Bio, which can run only in 2027-05-10 11:15-13:15",
  )
}

test "a name alone is printed as written, and extra time may end as a fixed paper starts"
    with scenarios {
  files = Files {
    ..art_then_bio,
    enrollments: enrolling(["O’Neil Art Bio", "ONeil Art", "Ann–Marie Bio", "Yılmaz Art Bio"]),
    halls: "hall,desks\nSınıf 1,10\n",
    lengths: "paper,minutes\nArt,108\n",
  }

  expect run_tool(with_extra(files, "O’Neil,25\nAnn–Marie,100\n")) == page("written_as_given")
}

// Mistakes in the file.

test "a mistake in --extra is named, with its file" with scenarios {
  expect run_tool(with_extra(one_exam, "Anne,25\n"))
    == refusal(2, "extra.csv: Anne isn't among the enrollments")
  expect run_tool(with_extra(one_exam, "Ann,25\nBob,101\n"))
    == refusal(2, "extra.csv: percent: must be 1 to 100, on line 3")
  expect run_tool(with_extra(one_exam, "Bob,25\nAnn,25\nBob,50\n"))
    == refusal(2, "extra.csv: Bob has two percents, 25 and 50")
}
