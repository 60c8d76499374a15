# Notes

## Open questions
None.

## Rules that must always hold
1. No student has two exams at once, counting their extra time.
2. No period needs more desks than its open halls have.
3. Papers that must run together stay together.
4. The published timetable never has a higher total hardship score than the old one.
5. No paper is left out: each has one period, and that period exists.
6. Every candidate has a desk, no hall is given more candidates than it has desks, and nobody is seated in a closed hall.
7. These rules hold for every row of the files. A row that isn't blank is used, or else its file is refused.
8. Every count and score on the page is true of the timetable that it's shown for.
9. A file that would mislead in one of these ways is refused, with exit code 2 and a message that names the file and the offending name or line. Nothing else is guessed at.
   - A hall's name has the word "total" or "totals", in any case. A word is a run of letters, so `Totality Room` is a hall.
   - A group has only one paper, however often it's listed.
   - Two names in one column are all digits and differ only in leading zeros, as `007` and `7` do. Either alone is fine, and is printed as written.
   - An enrollment's student and paper look like "student" and "paper", in either order.
   - A cell that isn't blank is under a heading that is, in any file.
10. At any `--tries`, neither a single chain swap nor an exchange of all the papers of two periods would lower the score of the chain swaps' timetable, unless it broke one of these rules.
11. No paper is in a period that its `--when` rows or its length rule out.
12. The draft, the single moves and the chain swaps all keep every limit. None is bent to spare hardship.
13. A session is never called impossible when the search merely gave up.
14. Every student who's listed in `--extra` gets all of their extra time in every paper, and EXTRA TIME shows each of those exams once, with its true finish.
15. Nobody is in a session twice under spellings that differ only in case, apostrophes or dashes.
16. If the timetable that's published without `--when` keeps every row of that file, there's a timetable with it too, though it may be another. So fixing papers where they were published always gives one.
17. If any of the three timetables that are made without `--extra` has room for everyone's extra time, a timetable is published with it.

## Other rules
- Hardship is, for each student: 100 points for each exam after the second on one day, 10 for two exams back to back, 5 for any other two on one day, and 1 for two on consecutive calendar days.
- The better timetable is the one with the lower total. That can leave one student worse off, and can even add a third exam to someone's day if that saves others more than it costs.
- Hall totals are the desks used in each hall in each period. Papers may share a hall, and a paper may be split between halls.
- The chain swaps start only from the draft, so they occasionally lose to the old timetable, which is then published as it is.
- If the two timetables have the same score, the old one is published.
- The same files and options always give the same timetable.
- Two exams are back to back if their periods are neighbors on one day, however long the break between them.
- Rows are matched by name, once the plain spaces and tabs around it are dropped. Two students with one name are one student, so use candidate numbers.
- Two names in one column are refused if they differ only in case, in the kind or number of spaces between words, in invisible characters, or in how a letter was typed (an accent as one character or two, a full-width digit). For this, `'`, `‘`, `’` and `ʼ` are one character, `-`, U+2010 to U+2015 and U+2212 are another, and `i`, `ı`, `I` and `İ` are one letter. Either name alone is fine, and is printed as written. `ONeil` and `O'Neil` are two names.
- A repeated enrollment counts once, wholly blank columns and extra columns with headings are ignored, and periods may be listed in any order.
- Groups that have a paper in common all run together. If a student takes two papers that must run together, there's no timetable, and the message names the student.
- These are refused: a file of enrollments with none in it, a name that's blank or only marks (a ditto mark, a dash), a group's paper that nobody takes, a hall that's listed twice, periods that overlap, and a period that doesn't end later on the day that it starts.
- A name that starts or ends with any other kind of space, such as a no-break space, is refused.
- A quoted cell may have line breaks, but it's refused if, without the quotes, more than one of its lines would have enough cells to be a row. That's how two stray quotes or ditto marks lose rows. A lone carriage return counts as a line break.
- A heading, or a cell under a blank one, is blank if it has only spaces and invisible characters. Two columns can't have the same heading, even one that's just a space, but any number may have an empty one.
- A hall's name is also refused if it only looks as though it has the word "total", as when that's in full-width letters or has an invisible character in it.
- An option that's given twice is refused, so all the groups go in one `--together` file.
- In each period the largest paper is seated first, in the first open hall that holds it whole. If no hall does, it fills the open halls' free desks in order.
- A span's `from` and `to` are each a date, or a date and a time with one space between them. A date alone is its day's start in `from`, and its day's end in `to`. A period that only touches a span's edge doesn't overlap it.
- A span's time may have seconds, as a period's may. `24:00` is refused, so give the date alone for a day's end.
- Limits that rule out no period and close no desk leave the timetable as it is without them. Any others can change all of it, even if it already kept them.
- A paper with `only` rows needs a period that's wholly within one of those spans. Two that meet aren't joined into one. Its period may overlap none of its `never` spans, whatever its `only` rows say.
- A paper that has a length needs a period at least that long. Papers that run together need one period that suits them all.
- A hall is closed for the whole of each period that overlaps any of its spans. Its hall total then reads `closed`, and the Desks row still has all of its desks.
- Fixing every paper as in a valid timetable gives that timetable, and a few fixed papers mustn't cripple the search.
- If the draft gives up and `--when` has rows, the timetable that's published without them takes its place, and is the page's Draft. If it breaks a row, whole periods are reordered until it doesn't, where they can be. So if no length, closed hall or extra time tells the periods apart, any one paper can be fixed in any period.
- No timetable is possible if a paper, with any that run with it, has no period that's allowed, long enough and has enough open desks. The message names those papers. Nor is one possible if two papers that share a student each have just one such period, and it's the same one. Nor if they each have just one, and the student's extra time in one would run into the other. The message names both, and the student, and comes before any search. Only the first reason that's found is given.
- In the files of limits, a repeated row counts once and a header alone is fine. These are refused: a paper that nobody takes, a hall that isn't among the halls, a rule that isn't exactly `only` or `never`, a blank or malformed date or time, a span that doesn't end after it starts or that overlaps no period, minutes that aren't a whole number from 1 to 1440, and two different lengths for one paper.
- Extra time is a percentage of the paper's `--lengths` minutes, or else of its period's length, rounded up to a whole minute. It may run past the period's end, and may end just as the student's next exam starts. Limits, desks and hardship go by the periods, so a student who's still writing has no desk counted in the next one.
- `--extra` leaves the timetable and the hardship table as they are without it, unless that timetable would run someone's extra time into their next exam. Then all three stages are run again with that ruled out, which can change the whole timetable, and the old timetable is the one from that run. Nobody starts late, and the page doesn't say that it was planned again.
- If that second draft gives up, the least hard of the first run's three timetables that has room for everyone's extra time takes its place. What's published then scores no more, and all three columns of hardship are for timetables that have room. If none has room, and leaving out `--when` doesn't help, the exit code is 1, and the message names a student and two papers that overlapped.
- If the first draft gave up on `--when`, no second one is tried, and all three columns always have room. So there, an overlap in any of the three timetables makes it plan again, even if the published one had none.
- EXTRA TIME has its papers in TIMETABLE's order, and each paper's students in the order that `--extra` first lists them. A finish on a later day has its date, so midnight is the next day's `00:00`. If a period's length has seconds they're kept, as in `113m30s` under Minutes and `10:53:30` under Finishes.
- In `--extra`, a repeated row counts once, and a header alone leaves the page as it is without the option. These are refused: a student who isn't among the enrollments, a percent that isn't a whole number from 1 to 100, and two different percents for one student.
- If the Python fails or returns a timetable that breaks a rule, nothing is published, since there's no old score to beat.
