TIMETABLE
Period                  Paper  Candidates  Halls
2027-05-10 09:00-10:30  0580            2  Totality Room (2)
2027-05-10 09:00-10:30  paper           1  Totality Room (1)

HALL TOTALS
Period                  Totality Room  All halls
2027-05-10 09:00-10:30              3          3
Desks                               3          3

HARDSHIP
Burden                      Points each  Draft  Single moves  Chain swaps
Exams after a day's second          100      0             0            0
Pairs back to back                   10      0             0            0
Other pairs on one day                5      0             0            0
Pairs on consecutive days             1      0             0            0
Total score                                  0             0            0

Published: the old timetable, from single moves. Chain swaps did no better.
