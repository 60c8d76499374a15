# Notes

## Open questions
- **What is hardship?** The spec names a score and doesn't define it. We chose, for each student: 100 points for each exam after the second on one day, 10 for two exams back to back, 5 for any other two on one day, and 1 for two on consecutive calendar days. Are those the school's weights?
- **Is "better" the total alone?** We took it so. A lower total can leave one student worse off, and can even add a third exam to someone's day if that saves others more than it costs.
- **What are hall totals?** We took them as the desks used in each hall in each period. Every hall is open in every period, papers may share a hall, and a paper may be split between halls.

## Rules that must always hold
1. No student has two exams at once.
2. No period needs more desks than exist.
3. Papers that must run together stay together.
4. The published timetable never has a higher total hardship score than the old one.
5. No paper is left out: each has one period, and that period exists.
6. Every candidate has a desk, and no hall is given more candidates than it has desks.
