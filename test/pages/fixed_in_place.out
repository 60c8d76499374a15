TIMETABLE
Period                  Paper  Candidates  Halls
2027-05-10 09:00-11:00  F               3  Hall (3)
2027-05-10 09:00-11:00  I               3  Hall (3)
2027-05-10 09:00-11:00  H               2  Hall (2)
2027-05-10 11:15-13:15  B               4  Hall (4)
2027-05-10 11:15-13:15  G               2  Hall (2)
2027-05-10 11:15-13:15  A               1  Hall (1)
2027-05-10 11:15-13:15  D               1  Hall (1)
2027-05-11 09:00-11:00  K               5  Hall (5)
2027-05-11 09:00-11:00  J               2  Hall (2)
2027-05-11 09:00-11:00  E               1  Hall (1)

HALL TOTALS
Period                  Hall  All halls
2027-05-10 09:00-11:00     8          8
2027-05-10 11:15-13:15     8          8
2027-05-11 09:00-11:00     8          8
Desks                      8          8

HARDSHIP
Burden                      Points each  Draft  Single moves  Chain swaps
Exams after a day's second          100      0             0            0
Pairs back to back                   10      6             6            6
Other pairs on one day                5      0             0            0
Pairs on consecutive days             1     13            13           13
Total score                                 73            73           73

Published: the old timetable, from single moves. Chain swaps did no better.
