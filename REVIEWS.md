# Reviews

## 2027-01-07, at fb36ab4
I found no page that breaks a rule, no wrong count or finish, and no panic. Both bugs are sessions that get no timetable, though the program has already made one that suits them. README.md warns that the draft may give up on a very tight session, and both are tight.

### What I tried
- The 24 given cases, about 60 odd `--extra` files and periods (midnight, a leap day, seconds, stray quotes, look-alike names), a link, a pipe and a full disk.
- 6,000 small sessions with extra time. Each page was audited, and each exit with 1 was compared with a search of my own.
- 2,500 small sessions that mix groups, fixed papers, lengths, closed halls and extra time. Wherever the chain swaps won, I tried every chain swap and exchange, and none did better.
- 1,528 sessions that were planned again though the first old timetable had no overlap. The published one was never harder than it.
- Schools with fixed papers and few spare desks, and schools and the university with 15-minute breaks and 25% extra time.

### Bugs
**1. Fixing one paper where it already is leaves a school with no timetable.** This is `school_with_options()` from test/schools.py, with a hall that holds just one year of 180 students. In an empty folder, with test/ on `PYTHONPATH`:

    import schools
    session = schools.school_with_options()
    session.halls = {"Hall 1": 180}
    session.when = [("Y0-4-1", "only", "2027-05-13 12:00", "2027-05-13 14:00")]
    session.write()

Then run it on `enrollments.csv periods.csv halls.csv --when when.csv`.
- Right: a timetable. Without `--when` it publishes one that scores 2,700 and has Y0-4-1 in that very period. NOTES.md says that "a few fixed papers mustn't cripple the search".
- It did: exit 1, "no timetable was found; try fewer limits, more periods or more desks". Allowing the paper that whole day, or ten times the tries, doesn't help.
- Of ten random choices of papers to fix where they were, it gave up on 5 with one paper, 9 with two, and all 10 with five. With ten papers it gave up on 7 at 181 desks, and on none at 182 to 185, or at 190.

**2. One student's extra time leaves no timetable, though the old timetable has room for it.** There's one hall of 10 desks. The periods are 09:00-11:00 and 11:15-13:15 on 2027-05-10, and 09:00-11:00 on 2027-05-11. `--extra` has `s7,25`. Each letter here is a paper:

    s0 JAE   s1 AD   s2 AH    s3 H     s4 FBN   s5 DM    s6 HE
    s7 DG    s8 CL   s9 KLI   s10 FL   s11 EM   s12 MEF

- Right: a timetable, such as BDEI, then ALMN, then CFGHJK, which has s7's papers on different days. That's the old timetable that the program makes for these files, scored 83 under "Single moves" when `--extra` is left out. With every paper fixed like that, it's published with `--extra` too. SPEC.md says to publish the better of the two timetables, and this one keeps every rule.
- It did: exit 1, "no timetable was found in which nobody's extra time runs into their next exam, as s7's in D would into G; try longer breaks or more periods". NOTES.md allows that exit when the second draft gives up, but here the message is untrue, since such a timetable had been found.
- It's rare: 2 of 17,601 small, tight sessions.

### For the owner to decide
These are as README.md and NOTES.md describe them, but could hurt.
1. **Ordinary extra time can leave a school with no page at all.** Take `school()` from test/schools.py over 9 weekdays, with periods at 09:00-11:00, 11:15-13:15 and 14:00-16:00. It gets a timetable, but exits with 1 once S0 to S149 have 25%. I couldn't find one for it either. The same exit came for 19 of 120 crowded sessions that had ample desks and were built around a valid timetable. The university, in six such days with 15,000 desks and a tenth of its students at 25%, took 216 seconds to give up, on a busy machine. Would you rather have the usual timetable, with the overlaps listed?
2. **Listing one student can move nearly every paper, and the page doesn't say so.** In that school over 8 weekdays, `S2,25` moved 99 of the 100 papers. If the timetable has already gone out, the EXTRA TIME table that the invigilators get is for another one.
3. **A student on extra time can be left without a desk, and the page doesn't say so.** The Gym has 2 desks. Ann, at 25%, takes Maths at 09:00-10:30, and Bob and Cy take Art at 10:45-12:15. The page has Ann writing until 10:53, so three people need the two desks. She's also seated in a Gym that closes at 10:30, when another hall is open and empty.

## 2027-01-07, at 1b7b0f0
This looked where the last review didn't: the three main files, names, the search without extra time, running time, and how the program is started. I found two bugs and no panic. The code hasn't changed since that review, so its bugs still stand.

### What I tried
- About 130 odd files and options: numbers, dates, times, headings, encodings, joined exports and files cut short. Also 3,688 pairs of names that differ in one letter's case.
- Moving, linking and renaming the program, stray Python modules and settings, closed streams, and 12 runs at once.
- 8,000 small sessions, half with limits, against an exhaustive search. It found a timetable whenever there was one, and the best one in 5,767 of 5,835. It never gave anyone three exams in a day where the best gave nobody that.
- 3,000 schools with option blocks and few spare desks, and 120 with free choices in ever fewer periods. Wherever it gave up, a search of my own did too.
- 240 schools with a class trip, long papers, a closed hall or fixed papers, and at least 5% of desks spare. Each still got a timetable.
- 100,000 students (114 seconds, on a busy machine), 400 halls, 480 periods, and 300 one-candidate orals. Each page passed the audit in test/schools.py.

### Bugs
**1. A Turkish name in capitals counts as another student, who then gets two exams at once.** There's one period, `2027-05-10,09:00,10:30`, one hall, `Gym,10`, and these enrollments:

    student,paper
    Yılmaz,Art
    YILMAZ,Maths

- Right: exit 2, as for `Yilmaz` and `YILMAZ`, or `Strauß` and `STRAUSS`. NOTES.md says that two names in one column are refused if they differ only in case, and `YILMAZ` is `Yılmaz` in capitals, even by Python's plain `upper()`.
- It did: exit 0, with Art and Maths both at 09:00, and no warning.
- `Ali` and `ALİ` do the same. The halls `Sınıf 1` and `SINIF 1` count one room's desks twice, and two candidates were seated at its one desk. I found no letter but the Turkish i's that gets through.

**2. When two fixed papers leave no room for extra time, it works for minutes and then names the wrong student and papers.** In an empty folder, with test/ on `PYTHONPATH`:

    import schools
    session = schools.university()
    session.periods = [(d, "11:15", "13:15") if a == "12:00" else (d, a, b) for d, a, b in session.periods]
    session.when = [("C031-11", "only", *session.span(0)), ("C031-10", "only", *session.span(1))]
    session.extra = [(f"S{n}", 25) for n in range(3000)]
    print(*session.write())

Then run it with the arguments that are printed.
- Right: exit 1 within seconds, naming C031-11, C031-10 and one of the five listed students who take both, such as S920. The first is fixed at 09:00 and takes them until 11:30, and the second is fixed at 11:15, so no search can help. With both fixed at 09:00, it names them and S920 in 0.3 seconds.
- It did: exit 1 after 162 seconds on an idle machine, and 224 on a busy one, where README.md warns of two minutes. The message says "as S910's in C058-11 would into C046-01; try longer breaks or more periods". More periods can't help, and S910 isn't the trouble: without those five in `--extra`, but with S910, it publishes a timetable in 37 seconds.
- NOTES.md only promises "a student and two papers that overlapped", which these did in the first run. But nothing leads the user to the two rows that have to change.

### For the owner to decide
These are as README.md and NOTES.md allow, but could hurt.
1. **`O'Neil` and `O’Neil` are two students,** and so are `Ann-Marie` and `Ann–Marie`. Each pair got two exams at once, with exit 0. Word processors and phones make those changes unasked, and README.md says that nobody is in the session twice "under two spellings that look alike". Should they be refused too?
2. **A row of totals called `Subtotal` or `All halls` is taken for a hall.** It doubles the desks, and candidates are seated in it. `All halls` is the page's own name for the total.
3. **One limit can make a run 14 times as long when desks are short.** `by_course(1, 200, 8, 20000, 3, 4, [5050])` from test/schools.py has 1,600 papers and uses 99% of its desks. It takes 3 seconds, or 45 with one `never` row for one paper. The university in six days, with 10,200 desks, goes from 40 seconds to 127. README.md's only time with limits is 15 seconds, against 10.
4. **A file that's cut off in its last name is accepted.** `Cy,Bio` cut to `Cy,Bi` publishes a paper called Bi. Refusing a last line that has no line break would catch that, but would also refuse some good files.
5. **A line break or a tab inside a name is printed as `�`,** as in `Main�Hall`, from a spreadsheet's cell of two lines.
