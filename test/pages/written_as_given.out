TIMETABLE
Period                  Paper  Candidates  Halls
2027-05-10 09:00-11:00  Art             3  Sınıf 1 (3)
2027-05-10 11:15-13:15  Bio             3  Sınıf 1 (3)

HALL TOTALS
Period                  Sınıf 1  All halls
2027-05-10 09:00-11:00        3          3
2027-05-10 11:15-13:15        3          3
Desks                        10         10

EXTRA TIME
Period                  Paper  Student    Minutes  Finishes
2027-05-10 09:00-11:00  Art    O’Neil         135  11:15
2027-05-10 11:15-13:15  Bio    O’Neil         150  13:45
2027-05-10 11:15-13:15  Bio    Ann–Marie      240  15:15

HARDSHIP
Burden                      Points each  Draft  Single moves  Chain swaps
Exams after a day's second          100      0             0            0
Pairs back to back                   10      2             2            2
Other pairs on one day                5      0             0            0
Pairs on consecutive days             1      0             0            0
Total score                                 20            20           20

Published: the old timetable, from single moves. Chain swaps did no better.
