TIMETABLE
Period                  Paper  Candidates  Halls
2027-05-10 09:00-10:40  Art             2  Gym (2)
2027-05-11 21:00-23:00  Latin           2  Gym (2)

HALL TOTALS
Period                  Gym  All halls
2027-05-10 09:00-10:40    2          2
2027-05-11 21:00-23:00    2          2
Desks                     2          2

EXTRA TIME
Period                  Paper  Student  Minutes  Finishes
2027-05-10 09:00-10:40  Art    Ann          200  12:20
2027-05-10 09:00-10:40  Art    Bob          107  10:47
2027-05-11 21:00-23:00  Latin  Ann          240  2027-05-12 01:00
2027-05-11 21:00-23:00  Latin  Bob          129  23:09

HARDSHIP
Burden                      Points each  Draft  Single moves  Chain swaps
Exams after a day's second          100      0             0            0
Pairs back to back                   10      0             0            0
Other pairs on one day                5      0             0            0
Pairs on consecutive days             1      2             2            2
Total score                                  2             2            2

Published: the old timetable, from single moves. Chain swaps did no better.
