fn valid_files() -> Files {
  Files {
    enrollments: "student,paper\nAnn,Latin\nBo,Art\nAnn,Art\nCy,Greek\n",
    periods: "date,start,end\n2027-05-11,09:00,11:00\n2027-05-10,11:00,13:00\n2027-05-10,09:00,11:00\n",
    halls: "hall,desks\nMain,80\nGym,0\n",
    together: "group,paper\nclassics,Latin\nclassics,Greek\n",
  }
}

fn Files.with_text(take self, source: Source, text: Str) -> Files {
  match source {
    :enrollments => Files { ..self, enrollments: text }
    :periods => Files { ..self, periods: text }
    :halls => Files { ..self, halls: text }
    :together => Files { ..self, together: text }
  }
}

// Returns what's wrong with the valid files once one of them is replaced.
fn complaint(source: Source, text: Str) -> Text {
  _ = read_session(valid_files().with_text(source, text)) catch e {
    expect e.source == source
    return e.message
  }

  "nothing"
}

test "papers are put in order of name, and periods in order of time" {
  session = read_session(valid_files())
  expect session.papers == ["Art", "Greek", "Latin"]
  expect session.students.map(student => student.papers) == [[2, 0], [0], [1]]
  expect session.together == [[2, 1]]
  expect session.periods.map(period => "{period}")
    == ["2027-05-10 09:00-11:00", "2027-05-10 11:00-13:00", "2027-05-11 09:00-11:00"]
  expect session.halls == [Hall { name: "Main", desks: 80 }, Hall { name: "Gym", desks: 0 }]
}

test "a spreadsheet's export is read, and a repeated enrollment counts once" {
  enrollments = "\u{feff}paper,year,student\r\nArt,11,\"Lee, Ann\"\r\n Art ,11,\"Lee, Ann \"\r\n"
  session = read_session(Files { ..valid_files(), enrollments, together: none })
  expect session.papers == ["Art"]
  expect session.students == [Student { name: "Lee, Ann", papers: [0] }]
}

test "mistakes in enrollments and groups are refused" {
  expect complaint(:enrollments, "student,paper\n") == "it has no enrollments"
  expect complaint(:enrollments, "student,paper\nAnn, \n") == "paper: can't be blank, on line 2"
  expect complaint(:enrollments, "student,exam\nAnn,Art\n")
    == "paper: there's no column with this name (no field matches 'exam'), on line 1"
  expect complaint(:together, "group,paper\nclassics,Latni\n") == "nobody is enrolled in Latni"
  expect complaint(:together, "classics,Latin\n")
    == "group: there's no column with this name (no field matches 'classics' or 'Latin'), on line 1"
}

test "mistakes in periods and halls are refused" {
  expect complaint(:periods, "date,start,end\n2027-05-10,09:00,11:00\n2027-05-10,10:59,12:00\n")
    == "2027-05-10 09:00-11:00 overlaps 2027-05-10 10:59-12:00"
  expect complaint(:periods, "date,start,end\n2027-05-10,09:00,09:00\n")
    == "2027-05-10 09:00-09:00 has to end after it starts"
  expect complaint(:periods, "date,start,end\n2027-02-30,09:00,11:00\n")
    == "date: must be a date, such as 2026-01-02, on line 2"
  expect complaint(:halls, "hall,desks\nGym,5\nGym,5\n") == "Gym is listed twice"
  expect complaint(:halls, "hall,desks\nGym,-5\n")
    == "desks: must be from 0 to 4294967295, on line 2"
}

test "a damaged file is read or refused, and never causes a panic" (
  source: Source,
  position: u16,
  new_byte: u8?,
) {
  files = valid_files()
  var bytes = copy (match source {
    :enrollments => files.enrollments
    :periods => files.periods
    :halls => files.halls
    :together => files.together else ""
  }).bytes

  at = Int(position) % bytes.size
  if new_byte is some(byte) { bytes[at] = byte } else { bytes.truncate(at) }
  _ = read_session(valid_files().with_text(source, bytes.utf8_lossy())) catch _ { return }
}
