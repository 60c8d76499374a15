// Runs the tool on files that would mislead if they were read as written.
import server/scenarios
import ./input { Files }
import ./main { enrolling, one_exam, page, refusal, run_tool }

test "a row of totals isn't taken for a hall" with scenarios {
  files = Files {
    ..one_exam,
    enrollments: enrolling(["Ann Art", "Bo Art", "Cy Art", "Dev Art"]),
    halls: "hall,desks\nMain,2\nGym,1\nGrand Total,3\n",
  }

  expect run_tool(files)
    == refusal(2, "halls.csv: 'Grand Total' looks like a total, and not a hall")
}

test "a group with only one paper is refused, however often it's listed" with scenarios {
  misspelled = "langauges,German\n".repeat(each(1, 2))
  files = Files {
    ..one_exam,
    enrollments: enrolling(["Ann French", "Bo German Art", "Cy Latin"]),
    together: "group,paper\nlanguages,French\nlanguages,Latin\n{misspelled}",
  }

  expect run_tool(files) == refusal(2, "together.csv: the group 'langauges' has only one paper")
}

fn look_alikes(file: Str, both: Str) -> scenarios.CommandResult {
  refusal(2, "{file}: {both} look like one name; spell them the same, or make them differ more")
}

test "a number with and without its leading zeros isn't taken for two names" with scenarios {
  (students, both) =
    each((["007 Art", "7 Bio"], "'007' and '7'"), (["Ann 0580", "Bo 580"], "'0580' and '580'"))
  expect run_tool(Files { ..one_exam, enrollments: enrolling(students) })
    == look_alikes("enrollments.csv", both)
}

test "another apostrophe or dash doesn't make another student or paper" with scenarios {
  (students, both) = each(
    (["O'Neil Art", "O’Neil Maths"], "'O'Neil' and 'O<U+2019>Neil'"),
    (["Ann-Marie Art", "Ann–Marie Maths"], "'Ann-Marie' and 'Ann<U+2013>Marie'"),
    (["Ann Maths-1", "Bob Maths–1"], "'Maths-1' and 'Maths<U+2013>1'"),
  )

  expect run_tool(Files { ..one_exam, enrollments: enrolling(students) })
    == look_alikes("enrollments.csv", both)
}

test "a Turkish name in capitals isn't another student or hall" with scenarios {
  for (students, both) in [
    (["Yılmaz Art", "YILMAZ Maths"], "'Y<U+0131>lmaz' and 'YILMAZ'"),
    (["Yılmaz Art", "Yilmaz Maths"], "'Y<U+0131>lmaz' and 'Yilmaz'"),
    (["Ali Art", "ALİ Maths"], "'Ali' and 'AL<U+0130>'"),
  ] {
    expect run_tool(Files { ..one_exam, enrollments: enrolling(students) })
      == look_alikes("enrollments.csv", both)
  }

  for (rows, both) in [
    ("Sınıf 1,1\nSINIF 1,1", "'S<U+0131>n<U+0131>f 1' and 'SINIF 1'"),
    ("Ali Hall,1\nALİ HALL,1", "'Ali Hall' and 'AL<U+0130> HALL'"),
  ] {
    expect run_tool(Files { ..one_exam, halls: "hall,desks\n{rows}" })
      == look_alikes("halls.csv", both)
  }
}

test "the header of a second export isn't taken for an enrollment" with scenarios {
  enrollments = "student,paper\nAnn,Art\n\u{feff}Paper,Student\nBio,Ann\n"
  expect run_tool(Files { ..one_exam, enrollments })
    == refusal(2, "enrollments.csv: the headings are repeated as an enrollment, on line 3")
}

test "a second paper under a blank heading isn't ignored" with scenarios {
  expect run_tool(Files { ..one_exam, enrollments: "student,paper,\nAnn,Art,Bio\nBo,Bio,\n" })
    == refusal(2, "enrollments.csv: column 3 has no heading, but isn't blank on line 2")
}

test "files that only come close to the misleading ones are read as written" with scenarios {
  files = Files {
    ..one_exam,
    enrollments: "student,paper,note,\n007,0580,extra time,\n70,0580,,\n700,paper,,\n",
    halls: "hall,desks\nTotality Room,3\n",
    together: "group,paper\nboth,0580\nboth,paper\n",
  }

  expect run_tool(files) == page("unsuspicious")
}
