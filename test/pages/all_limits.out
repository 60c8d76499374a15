TIMETABLE
Period                  Paper      Candidates  Halls
2027-05-10 09:00-11:00  Biology             2  Gym (2)
2027-05-10 12:00-13:00  Art                 1  Main Hall (1)
2027-05-10 14:00-15:30  Chemistry           3  Main Hall (3)

HALL TOTALS
Period                  Main Hall  Gym  All halls
2027-05-10 09:00-11:00     closed    2          2
2027-05-10 12:00-13:00          1    0          1
2027-05-10 14:00-15:30          3    0          3
2027-05-14 09:00-11:00     closed    0          0
2027-05-14 12:00-13:00     closed    0          0
2027-05-14 14:00-15:30     closed    0          0
Desks                           3    2          5

HARDSHIP
Burden                      Points each  Draft  Single moves  Chain swaps
Exams after a day's second          100      1             1            1
Pairs back to back                   10      2             2            2
Other pairs on one day                5      2             2            2
Pairs on consecutive days             1      0             0            0
Total score                                130           130          130

Published: the old timetable, from single moves. Chain swaps did no better.
