TIMETABLE
Period                  Paper  Candidates  Halls
2027-05-10 09:00-10:30  Maths           2  Gym (2)

HALL TOTALS
Period                  Gym  All halls
2027-05-10 09:00-10:30    2          2
Desks                    10         10

EXTRA TIME
Period                  Paper  Student  Minutes  Finishes
2027-05-10 09:00-10:30  Maths  Ann          113  10:53

HARDSHIP
Burden                      Points each  Draft  Single moves  Chain swaps
Exams after a day's second          100      0             0            0
Pairs back to back                   10      0             0            0
Other pairs on one day                5      0             0            0
Pairs on consecutive days             1      0             0            0
Total score                                  0             0            0

Published: the old timetable, from single moves. Chain swaps did no better.
