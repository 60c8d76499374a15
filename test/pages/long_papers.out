TIMETABLE
Period                  Paper     Candidates  Halls
2027-05-10 09:00-10:00  Spelling           1  Main Hall (1)
2027-05-10 13:00-15:30  Essay              2  Main Hall (2)
2027-05-12 09:00-10:30  Maths              2  Main Hall (2)
2027-05-12 09:00-10:30  Oral               1  Main Hall (1)

HALL TOTALS
Period                  Main Hall  All halls
2027-05-10 09:00-10:00          1          1
2027-05-10 13:00-15:30          2          2
2027-05-12 09:00-10:30          3          3
Desks                           4          4

HARDSHIP
Burden                      Points each  Draft  Single moves  Chain swaps
Exams after a day's second          100      0             0            0
Pairs back to back                   10      1             1            1
Other pairs on one day                5      0             0            0
Pairs on consecutive days             1      0             0            0
Total score                                 10            10           10

Published: the old timetable, from single moves. Chain swaps did no better.
