TIMETABLE
Period                  Paper  Candidates  Halls
2027-05-10 09:00-11:00  Art             2  Gym (2)
2027-05-10 13:00-14:00  Maths           5  Main Hall (4), Gym (1)

HALL TOTALS
Period                  Main Hall     Gym  All halls
2027-05-10 09:00-11:00     closed       2          2
2027-05-10 13:00-14:00          4       1          5
2027-05-11 09:00-11:00     closed  closed          0
Desks                           4       2          6

HARDSHIP
Burden                      Points each  Draft  Single moves  Chain swaps
Exams after a day's second          100      0             0            0
Pairs back to back                   10      2             2            2
Other pairs on one day                5      0             0            0
Pairs on consecutive days             1      0             0            0
Total score                                 20            20           20

Published: the old timetable, from single moves. Chain swaps did no better.
