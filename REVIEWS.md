# Reviews

## 2027-01-07, at fb36ab4
I found no page that breaks a rule, no wrong count or finish, and no panic. Both bugs are sessions that get no timetable, though the program has already made one that suits them. README.md warns that the draft may give up on a very tight session, and both are tight.

### What I tried
- The 24 given cases, about 60 odd `--extra` files and periods (midnight, a leap day, seconds, stray quotes, look-alike names), a link, a pipe and a full disk.
- 6,000 small sessions with extra time. Each page was audited, and each exit with 1 was compared with a search of my own.
- 2,500 small sessions that mix groups, fixed papers, lengths, closed halls and extra time. Wherever the chain swaps won, I tried every chain swap and exchange, and none did better.
- 1,528 sessions that were planned again though the first old timetable had no overlap. The published one was never harder than it.
- Schools with fixed papers and few spare desks, and schools and the university with 15-minute breaks and 25% extra time.

### Bugs
**1. Fixing one paper where it already is leaves a school with no timetable.** This is `school_with_options()` from test/schools.py, with a hall that holds just one year of 180 students. In an empty folder, with test/ on `PYTHONPATH`:

    import schools
    session = schools.school_with_options()
    session.halls = {"Hall 1": 180}
    session.when = [("Y0-4-1", "only", "2027-05-13 12:00", "2027-05-13 14:00")]
    session.write()

Then run it on `enrollments.csv periods.csv halls.csv --when when.csv`.
- Right: a timetable. Without `--when` it publishes one that scores 2,700 and has Y0-4-1 in that very period. NOTES.md says that "a few fixed papers mustn't cripple the search".
- It did: exit 1, "no timetable was found; try fewer limits, more periods or more desks". Allowing the paper that whole day, or ten times the tries, doesn't help.
- Of ten random choices of papers to fix where they were, it gave up on 5 with one paper, 9 with two, and all 10 with five. With ten papers it gave up on 7 at 181 desks, and on none at 182 to 185, or at 190.

**2. One student's extra time leaves no timetable, though the old timetable has room for it.** There's one hall of 10 desks. The periods are 09:00-11:00 and 11:15-13:15 on 2027-05-10, and 09:00-11:00 on 2027-05-11. `--extra` has `s7,25`. Each letter here is a paper:

    s0 JAE   s1 AD   s2 AH    s3 H     s4 FBN   s5 DM    s6 HE
    s7 DG    s8 CL   s9 KLI   s10 FL   s11 EM   s12 MEF

- Right: a timetable, such as BDEI, then ALMN, then CFGHJK, which has s7's papers on different days. That's the old timetable that the program makes for these files, scored 83 under "Single moves" when `--extra` is left out. With every paper fixed like that, it's published with `--extra` too. SPEC.md says to publish the better of the two timetables, and this one keeps every rule.
- It did: exit 1, "no timetable was found in which nobody's extra time runs into their next exam, as s7's in D would into G; try longer breaks or more periods". NOTES.md allows that exit when the second draft gives up, but here the message is untrue, since such a timetable had been found.
- It's rare: 2 of 17,601 small, tight sessions.

### For the owner to decide
These are as README.md and NOTES.md describe them, but could hurt.
1. **Ordinary extra time can leave a school with no page at all.** Take `school()` from test/schools.py over 9 weekdays, with periods at 09:00-11:00, 11:15-13:15 and 14:00-16:00. It gets a timetable, but exits with 1 once S0 to S149 have 25%. I couldn't find one for it either. The same exit came for 19 of 120 crowded sessions that had ample desks and were built around a valid timetable. The university, in six such days with 15,000 desks and a tenth of its students at 25%, took 216 seconds to give up, on a busy machine. Would you rather have the usual timetable, with the overlaps listed?
2. **Listing one student can move nearly every paper, and the page doesn't say so.** In that school over 8 weekdays, `S2,25` moved 99 of the 100 papers. If the timetable has already gone out, the EXTRA TIME table that the invigilators get is for another one.
3. **A student on extra time can be left without a desk, and the page doesn't say so.** The Gym has 2 desks. Ann, at 25%, takes Maths at 09:00-10:30, and Bob and Cy take Art at 10:45-12:15. The page has Ann writing until 10:53, so three people need the two desks. She's also seated in a Gym that closes at 10:30, when another hall is open and empty.
