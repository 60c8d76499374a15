TIMETABLE
Period                  Paper  Candidates  Halls
2027-05-10 09:00-09:30  Oral            2  Room 1 (2)

HALL TOTALS
Period                  Room 1  All halls
2027-05-10 09:00-09:30       2          2
Desks                        2          2

EXTRA TIME
Period                  Paper  Student  Minutes  Finishes
2027-05-10 09:00-09:30  Oral   Bob           21  09:21

HARDSHIP
Burden                      Points each  Draft  Single moves  Chain swaps
Exams after a day's second          100      0             0            0
Pairs back to back                   10      0             0            0
Other pairs on one day                5      0             0            0
Pairs on consecutive days             1      0             0            0
Total score                                  0             0            0

Published: the old timetable, from single moves. Chain swaps did no better.
