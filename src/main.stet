// spread-exams ENROLLMENTS PERIODS HALLS [--together FILE] [--when FILE] [--lengths FILE]
//   [--closed FILE] [--extra FILE] [--tries N]
//
// Reads an exam session from CSV files, and prints its timetable with hall totals.
import cli
import io
import system
import ./input { Files, Source, read_session }
import ./plan { NoPlan, PythonFault, make_plan }
import ./report
import ./session { Session }

// The only timetable that's printed is the plan's, for the session that it was checked against.
claim before io.write_stdout(page) {
  any make_plan(session, _) returned plan {
    any report.render(shown_session, shown_plan) returned text {
      identical(shown_session, session) and identical(shown_plan, plan) and page == text.bytes
    }
  }
}

// The plan is made with the tries that were asked for, from the files that were named.
claim before make_plan(session, tries) {
  any cli.read<Options>(_, _, _, _, _) returned options {
    tries == options.tries and any read_files(named) returned files {
      identical(named, options) and any read_session(given) returned parsed {
        given == files and identical(parsed, session)
      }
    }
  }
}

claim never uses Stdout except [io.write_stdout, cli.read, cli.report]

// Prints an exam timetable that spaces out each student's papers.
data Options {
  enrollments: cli.File,  // a CSV file with the columns student and paper
  periods: cli.File,  // a CSV file with the columns date, start and end
  halls: cli.File,  // a CSV file with the columns hall and desks
  together: cli.File?,  // a CSV file of papers that run together, with the columns group and paper
  when: cli.File?,  // a CSV file of when papers may run, with the columns paper, rule, from and to
  lengths: cli.File?,  // a CSV file of how long papers are, with the columns paper and minutes
  closed: cli.File?,  // a CSV file of when halls are closed, with the columns hall, from and to
  extra: cli.File?,  // a CSV file of who has extra time, with the columns student and percent
  tries: Size = 500_000,  // how many random swaps to consider; more may find a better timetable
}

Options is cli.Cli {
  enrollments as "ENROLLMENTS", periods as "PERIODS", halls as "HALLS"
}

table Exit     | code: u8 {
  no_timetable | 1
  bad_input    | 2
  fault        | 3
}

type Failure { exit: Exit, message: Text }

fn read_files(options: Options) -> Files {
  claim if succeeds {
    was_read(options.enrollments, result.enrollments)
      and was_read(options.periods, result.periods)
      and was_read(options.halls, result.halls)
  }

  claim if succeeds {
    was_read_if_given(options.together, result.together)
      and was_read_if_given(options.when, result.when)
      and was_read_if_given(options.lengths, result.lengths)
      and was_read_if_given(options.closed, result.closed)
      and was_read_if_given(options.extra, result.extra)
  }

  Files {
    enrollments: io.read_text(options.enrollments.path()),
    periods: io.read_text(options.periods.path()),
    halls: io.read_text(options.halls.path()),
    together: read_if_given(options.together),
    when: read_if_given(options.when),
    lengths: read_if_given(options.lengths),
    closed: read_if_given(options.closed),
    extra: read_if_given(options.extra),
  }
}

fn read_if_given(given: cli.File?) -> Text? { io.read_text((try given).path()) }

spec fn was_read_if_given(given: cli.File?, contents: Text?) -> Bool {
  if given is some(file) {
    contents is some(text) and was_read(file, text)
  } else {
    contents is none
  }
}

spec fn was_read(file: cli.File, text: Str) -> Bool {
  any io.read_text(path, _) returned contents { path == file.path() and contents == text }
}

fn file_name(options: Options, source: Source) -> Text {
  file: cli.File? = match source {
    :enrollments => options.enrollments
    :periods => options.periods
    :halls => options.halls
    :together => options.together
    :when => options.when
    :lengths => options.lengths
    :closed => options.closed
    :extra => options.extra
  }

  "{file else panic("only a file that was given can be wrong")}"
}

fn explain_no_plan(problem: NoPlan, session: Session) -> Text {
  match problem {
    :impossible(reason) => "no timetable is possible: {reason}"
    :no_draft if session.has_limit_rows() =>
      "no timetable was found; try fewer limits, more periods or more desks"
    :no_draft => "no timetable was found; try more periods or more desks"
    :no_room_for_extra_time(overlap) => {
      whose = "{session.students[overlap.student].name}'s in {session.papers[overlap.paper]}"
      example = "as {whose} would into {session.papers[overlap.next]}"
      rule = "nobody's extra time runs into their next exam"
      "no timetable was found in which {rule}, {example}; try longer breaks or more periods"
    }
  }
}

fn explain_fault(fault: PythonFault) -> Text {
  match fault {
    :bad_draft(breach) => "the old timetabler's draft is wrong: {breach.message}"
    :bad_old_timetable(breach) => "the old timetabler's result is wrong: {breach.message}"
    :python_failed(reason) => "the old timetabler failed: {reason}"
  }
}

fn run(options: Options) {
  claim if succeeds { io.write_stdout returned _ }

  files = read_files(options) catch e { fail Failure { exit: :bad_input, message: e.unquoted() } }
  session = read_session(files) catch e {
    fail Failure { exit: :bad_input, message: "{file_name(options, e.source)}: {e.message}" }
  }

  plan = make_plan(session, options.tries) catch e {
    fail match e {
      NoPlan(problem) => Failure { exit: :no_timetable, message: explain_no_plan(problem, session) }
      PythonFault(fault) => Failure { exit: :fault, message: explain_fault(fault) }
    }
  }

  io.write_stdout(report.render(session, plan)) catch e {
    fail Failure { exit: :fault, message: "the timetable wasn't all written: {e}" }
  }
}

fn main() -> u8 {
  // Otherwise a second --together would silently replace the first.
  options = cli.read<Options>("spread-exams", reject_repeats: true) catch e { return cli.report(e) }
  run(options) catch failure {
    return io.report(failure.exit.code, "spread-exams: {system.unquoted_line(failure.message)}")
  }

  0
}
