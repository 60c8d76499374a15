# Notes

These add to SPEC.md and README.md.

## Rules that must always hold
1. No student has two exams at once, counting their extra time.
2. No period needs more desks than its open halls have. Every candidate has a desk, no hall is given more candidates than it has desks, and nobody is seated in a closed hall.
3. Papers that must run together stay together.
4. The published timetable never has a higher total hardship score than the old one.
5. Every paper has one period, which exists and which its `--when` rows and its length allow. The draft, the single moves and the chain swaps all keep every limit, whatever that costs in hardship.
6. These rules hold for every row of the files. A row that isn't blank is used, or else its file is refused.
7. Every count and score on the page is true of the timetable that it's shown for.
8. Every student who's listed in `--extra` gets all of their extra time in every paper, and EXTRA TIME shows each of those exams once, with its true finish.
9. Nobody is in a session twice under names that look alike. Two names in one column are refused if they differ only in the ways below. Either alone is fine, and is printed as written.
   - They differ in case, in the kind or number of spaces between words, in invisible characters, or in how a letter was typed (an accent as one character or two, a full-width digit).
   - They differ in the form of an apostrophe (`'`, `‘`, `’`, `ʼ`), a dash (`-`, U+2010 to U+2015, U+2212) or an i (`i`, `ı`, `I`, `İ`). `ONeil` and `O'Neil` are two names.
   - They're all digits and differ in leading zeros, as `007` and `7` do.
10. A file that would mislead is refused, with exit code 2 and a message that names the file and the offending name or line. That means look-alike names and the cases below, and nothing else is guessed at.
    - A hall's name has the word "total" or "totals", in any case, even in full-width letters or with an invisible character in it. A word is a run of letters, so `Totality Room` is a hall.
    - A group has only one paper, however often it's listed.
    - An enrollment's student and paper look like "student" and "paper", in either order.
    - A cell that isn't blank is under a heading that is, in any file. Here, blank means only spaces and invisible characters.
11. At any `--tries`, neither a single chain swap nor an exchange of all the papers of two periods would lower the score of the chain swaps' timetable, unless it broke one of these rules.
12. A session is never called impossible when the search merely gave up.
13. If the timetable that's published without `--when` keeps every row of that file, there's a timetable with it too, though it may be another. So fixing papers where they were published always gives one.
14. If any of the three timetables that are made without `--extra` has room for everyone's extra time, a timetable is published with it.

## Other rules

### The timetable and the page
- Two exams are back to back if their periods are neighbors on one day, however long the break between them. Consecutive days are calendar days.
- Only total hardship counts. So the better timetable can leave one student worse off, and can even add a third exam to someone's day.
- The chain swaps start only from the draft, so they can lose to the old timetable. If they lose or tie, the old one is published as it is.
- The same files and options always give the same timetable.
- In each period the largest paper is seated first, in the first open hall that holds it whole. If no hall does, it fills the open halls' free desks in order. Papers may share a hall.

### Reading the files
- Rows are matched by name, once the plain spaces and tabs around it are dropped. Two students with one name are one student, so use candidate numbers.
- A repeated enrollment counts once, and so does a repeated row of `--when`, `--lengths`, `--closed` or `--extra`. Those four files may have just a header. Periods may be listed in any order.
- Wholly blank columns, and extra columns with headings, are ignored. Two columns can't have the same heading, even one that's just a space, but any number may have an empty one.
- Groups that have a paper in common all run together. An option that's given twice is refused, so all the groups go in one file.
- A name is refused if it's blank, if it's only marks (a ditto mark, a dash), or if it starts or ends with a special space, such as a no-break space.
- A quoted cell may have line breaks, but it's refused if, without the quotes, more than one of its lines would have enough cells to be a row. A lone carriage return counts as a line break.
- A time may have seconds. In a span, it follows its date after one space, and `24:00` is refused, so give the date alone for a day's end.
- These are refused too:
  - enrollments with no rows, a hall that's listed twice, periods that overlap, or a period that doesn't end later on the day that it starts;
  - in an optional file, a paper, a hall or a student that the required files don't have;
  - a rule that isn't exactly `only` or `never`, a blank or malformed date or time, or a span that doesn't end after it starts or that overlaps no period;
  - minutes or a percent that isn't a whole number in its range, two different lengths for one paper, or two different percents for one student.

### Limits
- A paper with `only` rows needs a period that's wholly within one of those spans, and two that meet aren't joined into one. Its period may overlap none of its `never` spans, whatever its `only` rows say. Papers that run together need one period that suits them all.
- A hall is closed for the whole of each period that overlaps any of its spans. Its hall total then reads `closed`, and the Desks row still has all of its desks.
- A period that only touches a span's edge doesn't overlap it.
- Limits change the timetable only if they rule out a period or close a desk. Then they can change all of it, even if it already kept them.
- Fixing every paper as in a valid timetable gives that timetable, and a few fixed papers mustn't cripple the search.

### Extra time
- A student starts with everyone else. They get the paper's `--lengths` minutes, or else its period's length, plus their percentage of that, rounded up to a whole minute. They may finish just as their next exam starts. Limits, desks and hardship go by the periods.
- EXTRA TIME comes before HARDSHIP, unless nobody is listed. It has its papers in TIMETABLE's order, and each paper's students in the order that `--extra` first lists them. A finish on a later day has its date, so midnight is the next day's `00:00`. If a period's length has seconds they're kept, as in `113m30s` under Minutes and `10:53:30` under Finishes.

### Fallbacks, and giving up
- These sessions are called impossible before any search, with the first reason that's found:
  - A paper, with any that run with it, has no period that's allowed, is long enough and has enough open desks. The message names those papers.
  - Two papers that share a student must run together, or each has just one such period and it's the same one, or each has just one and the student's extra time in one would run into the other. The message names both, and the student.
  - A student has more papers than there are periods, or the exams need more desks in all than the periods have.
- If the draft gives up and `--when` has rows, the timetable that's published without them takes its place, and is the page's Draft. If it breaks a row, whole periods are reordered until it doesn't, where they can be. So if no length, closed hall or extra time tells the periods apart, any one paper can be fixed in any period.
- A session is first planned without `--extra`. It's planned again only if the published timetable would run someone's extra time into their next exam, so the other two columns of hardship may be for timetables that would. But if the first draft gave up on `--when`, an overlap in any of the three is enough. Planning again starts from the first of these that there is:
  1. A second draft that avoids overlaps, which isn't tried if the first one gave up.
  2. The least hard of the first three timetables that has room for everyone's extra time. What's published then scores no more.
  3. The timetable that's published without `--when`, as above.

  All three columns are then for timetables that have room, and the old timetable is the one from that run. The page doesn't say that it was planned again. If there's nothing to start from, the exit code is 1, and the message names a student and two papers that overlapped.
