TIMETABLE
Period                  Paper    Candidates  Halls
2027-05-10 09:00-10:30  Art               5  Main Hall (5)
2027-05-10 09:00-10:30  History           1  Main Hall (1)
2027-05-10 11:00-12:30  Biology           4  Main Hall (4)
2027-05-10 14:00-15:30  Physics           6  Main Hall (6)
2027-05-11 09:00-10:30  French            6  Main Hall (6)
2027-05-11 09:00-10:30  German            2  Gym (2)
2027-05-11 14:00-15:30  Maths             8  Main Hall (6), Gym (2)

HALL TOTALS
Period                  Main Hall  Gym  All halls
2027-05-10 09:00-10:30          6    0          6
2027-05-10 11:00-12:30          4    0          4
2027-05-10 14:00-15:30          6    0          6
2027-05-11 09:00-10:30          6    2          8
2027-05-11 11:00-12:30          0    0          0
2027-05-11 14:00-15:30          6    2          8
Desks                           6    4         10

HARDSHIP
Burden                      Points each  Draft  Single moves  Chain swaps
Exams after a day's second          100      6             2            0
Pairs back to back                   10     16            10            4
Other pairs on one day                5      6             8           12
Pairs on consecutive days             1     26            30           32
Total score                                816           370          132

Published: the timetable from chain swaps, which saves 238 points.
