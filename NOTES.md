# Notes

## Open questions
- **What is hardship?** The spec names a score and doesn't define it. We chose, for each student: 100 points for each exam after the second on one day, 10 for two exams back to back, 5 for any other two on one day, and 1 for two on consecutive calendar days. Are those the school's weights?
- **Is "better" the total alone?** We took it so. A lower total can leave one student worse off, and can even add a third exam to someone's day if that saves others more than it costs.
- **What are hall totals?** We took them as the desks used in each hall in each period. Every hall is open in every period, papers may share a hall, and a paper may be split between halls.
- **Can two candidate numbers differ only in case?** We took `ab12` and `AB12` for a slip, and refuse the file. If they can be two people, that has to be relaxed.
- **Should files that are only suspicious be refused?** Each of these may be meant, so it's read as written. If it's a slip, the timetable can be wrong without a word.
  - `007` and `7` are two students, though a spreadsheet may have dropped the zeros. So are two names that differ by a typo, and so is the word `ditto`.
  - A group with one paper is accepted, though its name may be a misspelling of another group's.
  - A second paper on a row, under a blank or different heading, is ignored as an extra column.
  - A `Total` row among the halls is a hall, and a repeated header among the enrollments is an enrollment.
- **Should the chain swaps also start from the old timetable?** They start only from the draft, as the spec says. So they occasionally lose, and the old timetable is published without being tried for a helpful swap.

## Rules that must always hold
1. No student has two exams at once.
2. No period needs more desks than exist.
3. Papers that must run together stay together.
4. The published timetable never has a higher total hardship score than the old one.
5. No paper is left out: each has one period, and that period exists.
6. Every candidate has a desk, and no hall is given more candidates than it has desks.
7. These rules hold for every row of the files. A row that isn't blank is used, or else its file is refused.
8. Every count and score on the page is true of the timetable that it's shown for.

## Other rules
- If the two timetables have the same score, the old one is published.
- The same files and options always give the same timetable.
- Two exams are back to back if their periods are neighbors on one day, however long the break between them.
- Rows are matched by name, once the plain spaces and tabs around it are dropped. Two students with one name are one student, so use candidate numbers.
- Two names in one column are refused if they differ only in case, in the kind or number of spaces between words, in invisible characters, or in how a letter was typed (an accent as one character or two, a full-width digit).
- A repeated enrollment counts once, extra columns are ignored, and periods may be listed in any order.
- Groups that have a paper in common all run together. If a student takes two papers that must run together, there's no timetable, and the message names the student.
- These are refused: a file of enrollments with none in it, a name that's blank or only marks (a ditto mark, a dash), a group's paper that nobody takes, a hall that's listed twice, periods that overlap, and a period that doesn't end later on the day that it starts.
- A name that starts or ends with any other kind of space, such as a no-break space, is refused.
- A quoted cell may have line breaks, but it's refused if, without the quotes, more than one of its lines would have enough cells to be a row. That's how two stray quotes or ditto marks lose rows.
- An option that's given twice is refused, so all the groups go in one `--together` file.
- In each period the largest paper is seated first, in the first hall that holds it whole. If no hall does, it fills the halls' free desks in order.
- If the Python fails or returns a timetable that breaks a rule, nothing is published, since there's no old score to beat.
