TIMETABLE
Period                  Paper   Candidates  Halls
2027-05-10 09:00-11:00  Art              1  Main Hall (1)
2027-05-11 09:00-11:00  Maths            3  Main Hall (3)
2027-05-11 13:00-14:00  French           2  Main Hall (2)
2027-05-11 13:00-14:00  German           1  Main Hall (1)

HALL TOTALS
Period                  Main Hall  All halls
2027-05-10 09:00-11:00          1          1
2027-05-10 13:00-14:00          0          0
2027-05-11 09:00-11:00          3          3
2027-05-11 13:00-14:00          3          3
Desks                           5          5

HARDSHIP
Burden                      Points each  Draft  Single moves  Chain swaps
Exams after a day's second          100      0             0            0
Pairs back to back                   10      3             3            3
Other pairs on one day                5      0             0            0
Pairs on consecutive days             1      2             2            2
Total score                                 32            32           32

Published: the old timetable, from single moves. Chain swaps did no better.
