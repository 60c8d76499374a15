# Spreading out exams

`spread-exams` prints an exam timetable that spaces out each student's papers.

The school's old Python module, legacy/timetabler.py, drafts a clash-free timetable and then moves one exam at a time. This command starts from the same draft, but swaps whole chains of conflicting papers between two periods. It also exchanges all the papers of two periods, which works even when there are too few spare desks to swap a chain. It recounts hardship student by student for both timetables, and publishes the better one with hall totals. Papers can be limited to certain dates or to long enough periods, and halls can be closed. It can also show when candidates with extra time finish.

## Running it

Building needs Python 3.11 or later and a C compiler. Keep the folder tmp/spread-exams.foreign beside the program, since it holds the Python.

    stet build -o tmp/spread-exams
    tmp/spread-exams example/enrollments.csv example/periods.csv example/halls.csv --together example/together.csv

That prints each paper's period and halls, then the desks used in each hall in each period, and then:

    HARDSHIP
    Burden                      Points each  Draft  Single moves  Chain swaps
    Exams after a day's second          100      6             2            0
    Pairs back to back                   10     16            10            4
    Other pairs on one day                5      6             8           12
    Pairs on consecutive days             1     26            30           32
    Total score                                816           370          132

    Published: the timetable from chain swaps, which saves 238 points.

The inputs are CSV files in UTF-8, with a header row.

| File | Columns | Each row is |
|-|-|-|
| ENROLLMENTS | `student,paper` | a paper that a student takes |
| PERIODS | `date,start,end` | a period, as in `2027-05-10,09:00,10:30` |
| HALLS | `hall,desks` | a hall, in the order that you'd like them used |
| `--together` (optional) | `group,paper` | a paper that must run with the others in its group |
| `--when` (optional) | `paper,rule,from,to` | a span that a paper may `only` or `never` run in, as in `Art,never,2027-05-10 11:00,2027-05-11` |
| `--lengths` (optional) | `paper,minutes` | how long a period a paper needs, from 1 to 1440 minutes |
| `--closed` (optional) | `hall,from,to` | a span in which a hall is closed |
| `--extra` (optional) | `student,percent` | a student's extra time in every paper, from 1 to 100 percent |

`from` and `to` are each a date, or a date and time. A date alone means its day's start in `from`, and its day's end in `to`. A paper with `only` rows gets a period that's wholly within one of them, and no paper's period overlaps one of its `never` rows. A hall is closed for the whole of each period that overlaps one of its rows, and its total then reads `closed`. Touching a span's edge isn't overlapping it. Every stage keeps these limits, whatever that costs in hardship. A span that overlaps no period is refused, since it's usually a mistyped date.

Some files are refused because they would mislead: two spellings of a name in one column, such as `O'Neil` and `O’Neil` or `Yılmaz` and `YILMAZ`, a hall with the word "total" or "totals" in its name, a group with only one paper, two numbers in a column such as `007` and `7`, a header that's repeated among the enrollments, or a cell under a blank heading. NOTES.md has the exact rules. Nothing else is guessed at, so **typos, the word "ditto" and a paper under some other heading are read as written**. A misspelled student is another student, `ditto` is a name, and a column such as `paper2` is ignored. In the same way:
- A dropped accent, or a letter from another alphabet, makes another name.
- `Subtotal` and `All halls` are read as halls, and a name that's cut short is read as written.

Line breaks and tabs in names print as `�`.

`--tries N` sets how many random swaps are considered, 500,000 by default. In our trials a school of 1,500 students took 3 seconds. A university of 30,000 students and 1,500 papers took 10 seconds, or over a minute when it was squeezed into six days. With ten of its papers fixed, it took 15 seconds. Limits can slow a run greatly when desks are short: one `never` row took a session with 99% of its desks in use from 3 seconds to 45.

It exits with 1 if it found no timetable, with 2 for a mistake in the arguments or files, and with 3 if the Python went wrong or the output couldn't be written. A large session that has no timetable can take two minutes to give up, or twice that with `--when`, since it's tried without that too. "No timetable is possible" comes with a reason, while "no timetable was found" only means that the search gave up.

## Extra time

With `--extra`, another table comes before HARDSHIP, with a row for each paper that a listed student takes:

    EXTRA TIME
    Period                  Paper  Student  Minutes  Finishes
    2027-05-10 09:00-10:30  Maths  Ann          113  10:53

The student starts with everyone else. They get the paper's length, which is its `--lengths` minutes or else its period's, plus their percentage of it, rounded up to a whole minute. A finish on a later day has its date too.

Extra time may run past the period's end. Limits, desks and hardship still go by the periods, so no desk is set aside for a student who's still writing when the next period starts.

But it never runs into that student's own next exam. **If it would, the session is planned again to keep those papers apart, and the whole timetable can change.** That takes two or three times as long. If the new draft gives up, it starts from the best of the first three timetables that has room for everyone's extra time. It exits with 1 if no such timetable is found, and at once if two fixed papers leave a student no room. With no overlap, the rest of the page is just as it is without the option, unless the draft gave up on `--when`. Then an overlap in any of the three timetables has it planned again.

## What fixing papers costs

Fixing papers where they were published without `--when` always gives a timetable, though it may be a different one. If the draft gives up, the timetable without `--when` takes its place in the Draft column, with whole periods reordered if it breaks a row. So a school that needs every desk in every period can still fix any one paper in any period.

A fixed paper stops its period from being exchanged with another. So when there are limits, the search also trades several chains at once, to make room where desks are short.

test/cost_of_fixing_papers.py takes a school's published timetable, fixes ten random papers where they already were, and runs it again. These are the scores for five such choices.

| School | Desks | Nothing fixed | Ten papers fixed | Change |
|-|-|-:|-:|-:|
| 1,500 students, 100 papers | ample | 19,457 | 19,303 to 19,490 | -0.8% to +0.2% |
| | 90% in use | 23,902 | 23,801 to 24,119 | -0.4% to +0.9% |
| 540 students, 57 papers | ample | 2,700 | 2,700 | none |
| | 90% in use | 2,700 | 2,700 | none |

Among 17 other made-up schools, with 8 or 32 choices each, the average rise was at most 3%, and for the university it was up to 4%. The search can still be unlucky where every period is needed for a whole year's papers: in two such schools, the worst of 32 choices cost 18% and 61%.

## How sure it is

Neither the Python nor the chain search is proved, so **their timetables are checked on every run**, and nothing is published if one breaks a rule.

**Proved, from the files to the session.** This starts at the rows that Stet's CSV library finds, and covers the files that are accepted.
- The plan is made from the files that the command line names, and the search is given the `--tries` that it asks for.
- The session has every enrollment, group, period and hall in those rows, and no others. No student, paper or hall is in it twice, even under two spellings that look alike, and no two periods overlap.
- Every group in the file has at least two different papers, and no hall has a name that's recognized as a total.
- Each paper has the spans and the length that `--when` and `--lengths` give it, each hall has the spans that `--closed` gives it, and none has any others.
- Each student in `--extra` has their row's percent, once, and nobody else has extra time.
- A hall's desks don't count in a period that overlaps one of its `--closed` rows.
- So in a timetable that passes the check, no student's papers overlap, even if they use all of their extra time. Each group's papers are in one period, and no paper is in a period that its `--when` rows or its length rule out.

**Proved, from the session to the plan.** The plan is the draft and the two timetables that are made from it. These rules don't promise that one is found. Desks are counted by period, so they leave out a student whose extra time runs on into the next period.
- The check passes exactly the timetables in which every paper has one of the periods, no student has two exams at once, counting their extra time, no period needs more desks than its open halls have, papers that must run together do, and each paper's period meets its limits. A timetable that hasn't passed it is never printed.
- The time that a student gets is the paper's length plus their percentage of it, rounded up by less than a minute.
- If Python finds a draft without extra time, then extra time changes the plan only if the timetable that would be published runs it into a student's next exam. In a plan that it leaves unchanged, the hardship table's other two columns may score timetables that do have such an overlap. In every other plan, all three have room.
- If only the second draft gives up, the best of the first three timetables that has room for extra time is chosen to take its place. That a page then follows is only tested.
- For the draft and for both timetables, the recount's score and its count of each burden are as they're defined at the end of src/hardship.stet.
- The request that's sent to the Python has all of the session's enrollments, groups and days, each period's open desks and each paper's allowed periods, and both stages start from the draft that it returned, or from what takes its place if it gave up.
- The published timetable has the lower total of the two, so it's never harder than the old timetable on the same page. If extra time makes it plan again, that's the second run's old timetable, and the first run's may have scored less.
- Each of a period's papers is seated once, every candidate has a desk, nobody is seated in a closed hall, and each hall's total is what was seated there and no more than its desks.

**Proved, of the page.** This stops at the text of each cell. Printing the tables from those cells is only tested.
- Every paper is listed, with its period in the published timetable and its number of candidates, and no row says otherwise.
- Each hall total is what the published timetable's seating puts in that hall in that period, and no more than the hall's desks. It reads `closed` instead just when the hall is closed. Each period's row ends with their sum.
- EXTRA TIME has a row for each exam of each student with extra time, in that paper's published period, and no other rows. That its Minutes and Finishes are right is only tested.
- Each count and total in the hardship table is true of the timetable that its column names.
- The last line names the timetable that was published, and the points that it says were saved are the difference between the two scores.

**Only tested:**
- Turning a file's text into rows, accepting valid files, and refusing stray quotes. Generated files with awkward names are compared with a plain model.
- Reading a span's dates and times, and refusing a malformed one, an unknown rule, or a span that doesn't end after it starts or overlaps no period.
- Which spellings look alike, including numbers with leading zeros, apostrophes, dashes and every letter's other case, and which halls' names are totals. NOTES.md has the rules.
- Refusing a header that's repeated among the enrollments, and a cell under a blank heading.
- Handing the request on to the old module, in src/old_timetabler.py. On 300 small, tight sessions, each with and without limits, and half of them with extra time, a script compares the page with that module's own answer. The old timetable wins some of those, the new one wins others, and the rest are ties.
- Copying the seating into the page's Halls column, the Desks row, how labels, dates and times are written, the "Points each" column, and printing every table with its columns lined up. Scripts audit the printed page for those sessions, a school and a university, with a recount of their own.
- The rest of EXTRA TIME: adding the time to the period's start for Finishes, writing both cells, the order of the rows, and that none is there twice. The same scripts work out the whole table for themselves.
- Telling the Python and the chain swaps which periods extra time rules out. Generated timetables are compared with the check.
- That the Python finds a draft. It's a heuristic, and on a very tight session it may give up though a timetable exists.
- That there's a timetable whenever the one without `--when` keeps that file's rows, and that reordering periods finds a place for any one fixed paper. Also that if one of the three timetables without `--extra` has room for it, one is published, and that it's no harder whichever draft gave up. Generated sessions try these with a draft that's made to give up.
- That fixing every paper as in a valid timetable gives that timetable, and that a few fixed papers cost little.
- That neither stage ends with a higher score than its draft.
- That chain swaps and trades keep the rules and lower the score, and that the search makes use of its tries. They needn't find the best timetable there is.
- That no single chain swap, and no exchange of two whole periods, would improve the chain swaps' timetable within the limits. Both are compared with a plain model and a full recount on generated sessions, and a script tries every exchange for a school that fills 90% of its desks.
- The reasons given for an impossible session, that a session with a timetable is never called one, the exit codes, and which hall a paper gets.
