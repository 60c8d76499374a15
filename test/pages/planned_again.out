TIMETABLE
Period                  Paper  Candidates  Halls
2027-05-10 08:00-09:30  Art             1  Gym (1)
2027-05-10 12:00-13:30  Bio             3  Gym (3)
2027-05-10 14:00-15:30  Chem            2  Gym (2)

HALL TOTALS
Period                  Gym  All halls
2027-05-10 08:00-09:30    1          1
2027-05-10 10:00-11:30    0          0
2027-05-10 12:00-13:30    3          3
2027-05-10 14:00-15:30    2          2
Desks                     5          5

EXTRA TIME
Period                  Paper  Student  Minutes  Finishes
2027-05-10 08:00-09:30  Art    Ann          135  10:15
2027-05-10 12:00-13:30  Bio    Ann          135  14:15

HARDSHIP
Burden                      Points each  Draft  Single moves  Chain swaps
Exams after a day's second          100      0             0            0
Pairs back to back                   10      2             2            2
Other pairs on one day                5      1             1            1
Pairs on consecutive days             1      0             0            0
Total score                                 25            25           25

Published: the old timetable, from single moves. Chain swaps did no better.
