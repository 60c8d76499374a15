TIMETABLE
Period                  Paper  Candidates  Halls
2027-05-10 09:00-10:30  D               3  Gym (3)
2027-05-10 09:00-10:30  F               1  Gym (1)
2027-05-10 11:00-12:30  C               1  Gym (1)
2027-05-10 14:00-15:30  B               2  Gym (2)
2027-05-10 14:00-15:30  G               1  Gym (1)
2027-05-11 09:00-10:30  A               3  Gym (3)
2027-05-11 09:00-10:30  E               2  Gym (2)

HALL TOTALS
Period                  Gym  All halls
2027-05-10 09:00-10:30    4          4
2027-05-10 11:00-12:30    1          1
2027-05-10 14:00-15:30    3          3
2027-05-11 09:00-10:30    5          5
Desks                     5          5

HARDSHIP
Burden                      Points each  Draft  Single moves  Chain swaps
Exams after a day's second          100      2             0            0
Pairs back to back                   10      7             0            1
Other pairs on one day                5      2             3            1
Pairs on consecutive days             1      0             6            7
Total score                                280            21           22

Published: the old timetable, from single moves. Chain swaps did no better.
