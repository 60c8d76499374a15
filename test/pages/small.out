TIMETABLE
Period                  Paper    Candidates  Halls
2027-05-10 09:00-10:30  French            1  Main Hall (1)
2027-05-10 09:00-10:30  German            1  Main Hall (1)
2027-05-10 14:00-15:30  Biology           1  Main Hall (1)
2027-05-11 09:00-10:30  Art               3  Main Hall (2), Gym (1)

HALL TOTALS
Period                  Main Hall  Gym  All halls
2027-05-10 09:00-10:30          2    0          2
2027-05-10 11:00-12:30          0    0          0
2027-05-10 14:00-15:30          1    0          1
2027-05-11 09:00-10:30          2    1          3
Desks                           2    2          4

HARDSHIP
Burden                      Points each  Draft  Single moves  Chain swaps
Exams after a day's second          100      1             0            0
Pairs back to back                   10      3             0            0
Other pairs on one day                5      1             1            1
Pairs on consecutive days             1      0             3            3
Total score                                135             8            8

Published: the old timetable, from single moves. Chain swaps did no better.
