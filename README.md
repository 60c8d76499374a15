# Spreading out exams

`spread-exams` makes an exam timetable that spaces out each student's papers. You give it CSV files of who takes what, the periods and the halls. It prints when and where each paper runs.

The school's old Python module, legacy/timetabler.py, drafts a timetable with no clashes and then moves one exam at a time. This command also improves that draft by swapping whole chains of conflicting papers between two periods, which reaches timetables that single moves can't. It counts the hardship of both results, student by student, and publishes the one with the lower total.

## Running it

You need Stet, Python 3.11 or later and a C compiler. Run these from the top of this project.

    stet build -o tmp/spread-exams
    tmp/spread-exams example/enrollments.csv example/periods.csv example/halls.csv --together example/together.csv

The second command prints this page.

    TIMETABLE
    Period                  Paper    Candidates  Halls
    2027-05-10 09:00-10:30  Art               5  Main Hall (5)
    2027-05-10 09:00-10:30  History           1  Main Hall (1)
    2027-05-10 11:00-12:30  Biology           4  Main Hall (4)
    2027-05-10 14:00-15:30  Physics           6  Main Hall (6)
    2027-05-11 09:00-10:30  French            6  Main Hall (6)
    2027-05-11 09:00-10:30  German            2  Gym (2)
    2027-05-11 14:00-15:30  Maths             8  Main Hall (6), Gym (2)

    HALL TOTALS
    Period                  Main Hall  Gym  All halls
    2027-05-10 09:00-10:30          6    0          6
    2027-05-10 11:00-12:30          4    0          4
    2027-05-10 14:00-15:30          6    0          6
    2027-05-11 09:00-10:30          6    2          8
    2027-05-11 11:00-12:30          0    0          0
    2027-05-11 14:00-15:30          6    2          8
    Desks                           6    4         10

    HARDSHIP
    Burden                      Points each  Draft  Single moves  Chain swaps
    Exams after a day's second          100      6             2            0
    Pairs back to back                   10     16            10            4
    Other pairs on one day                5      6             8           12
    Pairs on consecutive days             1     26            30           32
    Total score                                816           370          132

    Published: the timetable from chain swaps, which saves 238 points.

If you move the program, keep the folder tmp/spread-exams.foreign beside it, since that holds the Python.

If it can't publish a page, the program says why. It then exits with 1 if it has no timetable, with 2 for a mistake in the arguments or files, and with 3 if the Python went wrong or the page couldn't be written.

## The files

Each file is CSV in UTF-8, with a header row. The first three are required.

| File | Columns | Each row is |
|-|-|-|
| ENROLLMENTS | `student,paper` | a paper that a student takes |
| PERIODS | `date,start,end` | a period, as in `2027-05-10,09:00,10:30` |
| HALLS | `hall,desks` | a hall, in the order that you'd like them used |
| `--together` | `group,paper` | a paper that must run with the others in its group |
| `--when` | `paper,rule,from,to` | a span that a paper may `only` or `never` run in, as in `Art,never,2027-05-10 11:00,2027-05-11` |
| `--lengths` | `paper,minutes` | how long a period a paper needs, from 1 to 1440 minutes |
| `--closed` | `hall,from,to` | a span in which a hall is closed |
| `--extra` | `student,percent` | a student's extra time in every paper, from 1 to 100 percent |

`from` and `to` are each a date, or a date and time. A date alone means its day's start in `from`, and its day's end in `to`. To fix a paper in one period, give it an `only` row for that period. With `--extra`, the page also has an EXTRA TIME table, which shows each listed student's minutes and finishing time for each of their papers.

`--tries N` sets how many random swaps are considered, which is 500,000 by default. NOTES.md has the finer rules, including which files are refused.

## What to watch for

- **Typos are read as written.** Some misleading files are refused, such as one that has both `O'Neil` and `O’Neil`, but nothing else is guessed at. A misspelling, a dropped accent, a letter from another alphabet or a name that's cut short makes another name, which can hide a clash. `ditto` is a name, `Subtotal` and `All halls` are halls, and a column such as `paper2` is ignored. Line breaks and tabs in names print as `�`.
- **The draft can give up** on a very tight session, even though a timetable exists. "No timetable is possible" comes with a reason, while "no timetable was found" only means that the search gave up. The search also needn't find the best timetable there is.
- **Extra time can change the whole timetable.** If it would run into a student's next exam, the session is planned again, which takes two or three times as long. Extra time may run past the end of a period, and no desk is set aside in the next one for a student who's still writing.
- **Fixing papers can move the others, and add hardship.** In our trials, fixing ten papers where they already were raised the score by at most 3% on average for a school, and 4% for a university. In two schools that needed every period for one year's papers, the worst of 32 choices cost 18% and 61%.
- **Large or tight sessions take longer.** A school of 1,500 students took 3 seconds. A university of 30,000 took 10 seconds, or over a minute when it was squeezed into six days. One `never` row took a session with 99% of its desks in use from 3 seconds to 45. A large session can take two minutes to give up, or twice that with `--when`.

## What's proved, and what's only tested

Neither the Python nor the chain search is proved. Instead, **their timetables are checked on every run**, and nothing is published if one breaks a rule. So the proofs don't promise that a timetable is found.

These things are proved:
- **The files are followed.** For files that are accepted, the timetable is made from just the enrollments, groups, periods, halls, limits and extra time in the rows that Stet's CSV library finds. No student, paper or hall is there twice under spellings that the program counts as alike.
- **A timetable is only printed if it passed the check.** The check passes exactly those in which every paper has a period that meets its limits, no student has two exams at once even with their extra time, no period needs more desks than its open halls have, and papers that must run together do. Desks are counted by period.
- **The published timetable is never harder than the old one on the same page.** If extra time had the session planned again, the old timetable from before that may have scored less.
- **Extra time is worked out in full,** and rounded up by less than a minute. So long as the first draft doesn't give up, extra time only changes a timetable that has no room for it.
- **Every candidate has a desk** in an open hall, and no hall is given more than it holds.
- **The page's main cells are true.** Those are each paper's period and number of candidates, the hall totals, which exams EXTRA TIME lists, the hardship counts and scores, and the last line.

These things are only tested:
- Tests check turning text into rows, reading dates and times, accepting good files and refusing bad ones, and which names look alike or are totals.
- Tests check that the draft finds timetables, that there's still one in the cases that NOTES.md promises if the draft gives up, and that fixing a few papers costs little.
- Tests check that the old module is handed the session faithfully, that both searches keep the rules and never end worse than the draft, and that no single chain swap, or exchange of two whole periods, would improve the chain swaps' timetable.
- Tests check the rest of the page, including the Halls column, the Desks row, the Minutes and Finishes of extra time, the order of the rows and the printing of the tables.
- Tests check the exit codes, the reasons given for an impossible session, and that a session with a timetable is never called impossible.

To check all of this, run `stet prove --thorough`, and then `stet test --thorough --scripts`. The tests in src/ compare small, generated sessions with plain models. The scripts in test/ run the built program on made-up schools and a university, and audit each page with the helpers in test/support/.
