// Runs the tool on sessions that are so tight that the real Python's draft gives up.
import server/scenarios
import ./input { Files }
import ./main { enrolling, page, refusal, run_tool, total_scores }

// Each word has one student's papers, a letter for each, and the students are s0, s1 and so on.
// There are three periods, and one hall.
fn tight_session(students: Str, desks: Int) -> Files {
  var enrollments = "student,paper\n"
  for number, papers in students.words().list() {
    for paper in papers.chars { enrollments.add("s{number},{paper}\n") }
  }

  Files {
    enrollments,
    periods: """
      date,start,end
      2027-05-10,09:00,11:00
      2027-05-10,11:15,13:15
      2027-05-11,09:00,11:00
      """,
    halls: "hall,desks\nHall,{desks}\n",
  }
}

// The second draft gives up on --extra.

test "the old timetable stands in for a draft that gives up, if it has room for extra time"
    with scenarios {
  outcome = run_tool(Files {
    ..tight_session("JAE AD AH H FBN DM HE DG CL KLI FL EM MEF", desks: 10),
    extra: "student,percent\ns7,25\n",
  })

  expect outcome.stderr == "" and outcome.exit_code == 0
  expect total_scores(outcome) == ["83", "83", "74"]
}

test "every column of hardship is then for a timetable that has room" with scenarios {
  files = Files {
    ..tight_session("C G EGJ IJ EFC ABH AG DH D AG KH KB EFH C K H", desks: 10),
    lengths: "paper,minutes\nC,90\nG,90\n",
    extra: "student,percent\ns9,25\ns7,25\ns10,25\n",
  }

  expect run_tool(files) == page("room_for_extra_time")
}

// A draft gives up on --when.

test "fixing papers where they were published gives a timetable" with scenarios {
  files = Files {
    ..tight_session("FBK ID HBE FBK FK IAK B HGJ IJ GK", desks: 8),
    when: """
      paper,rule,from,to
      J,only,2027-05-11 09:00,2027-05-11 11:00
      H,only,2027-05-10 09:00,2027-05-10 11:00
      """,
  }

  expect run_tool(files) == page("fixed_in_place")
}

test "if the draft gives up on --when, the timetable without it takes its place" with scenarios {
  files = Files {
    ..tight_session("DEL GKL DBC EC DBF AKI GC GI D DHC B GI K DHC JH HF", desks: 12),
    when: "paper,rule,from,to\nJ,only,2027-05-11 09:00,2027-05-11 11:00",
    lengths: "paper,minutes\nC,90\nH,90\nI,90\nK,90",
  }

  expect run_tool(files) == page("borrowed")
}

test "a timetable that's taken from the session without --when has room for extra time"
    with scenarios {
  files = Files {
    ..tight_session("B G MBC MHI GK JHI JBI GL JHF AC JH BC BL JI MBC EI", desks: 12),
    when: "paper,rule,from,to\nK,only,2027-05-10 09:00,2027-05-10 11:00",
    lengths: "paper,minutes\nA,90\nB,90\nL,90",
    extra: "student,percent\ns0,25\ns2,25",
  }

  expect run_tool(files) == page("borrowed_with_extra_time")
}

test "if no fallback has room for extra time, an overlap is named" with scenarios {
  files = Files {
    ..tight_session("AE E JE DBL JBL E JKL DHI KI ABC JKL C C AL EC DF G G", desks: 12),
    when: "paper,rule,from,to\nG,only,2027-05-10 09:00,2027-05-10 11:00",
    lengths: "paper,minutes\nC,90\nG,90\nH,90",
    extra: "student,percent\ns14,25\ns10,25",
  }

  expect run_tool(files) == refusal(
    1,
    "no timetable was found in which nobody's extra time runs into their next exam, as s10's in J would into L; try longer breaks or more periods",
  )
}
