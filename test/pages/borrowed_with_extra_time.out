TIMETABLE
Period                  Paper  Candidates  Halls
2027-05-10 09:00-11:00  B               6  Hall (6)
2027-05-10 09:00-11:00  H               4  Hall (4)
2027-05-10 09:00-11:00  E               1  Hall (1)
2027-05-10 09:00-11:00  K               1  Hall (1)
2027-05-10 11:15-13:15  J               5  Hall (5)
2027-05-10 11:15-13:15  G               3  Hall (3)
2027-05-10 11:15-13:15  M               3  Hall (3)
2027-05-10 11:15-13:15  A               1  Hall (1)
2027-05-11 09:00-11:00  I               5  Hall (5)
2027-05-11 09:00-11:00  C               4  Hall (4)
2027-05-11 09:00-11:00  L               2  Hall (2)
2027-05-11 09:00-11:00  F               1  Hall (1)

HALL TOTALS
Period                  Hall  All halls
2027-05-10 09:00-11:00    12         12
2027-05-10 11:15-13:15    12         12
2027-05-11 09:00-11:00    12         12
Desks                     12         12

EXTRA TIME
Period                  Paper  Student  Minutes  Finishes
2027-05-10 09:00-11:00  B      s0           113  10:53
2027-05-10 09:00-11:00  B      s2           113  10:53
2027-05-10 11:15-13:15  M      s2           150  13:45
2027-05-11 09:00-11:00  C      s2           150  11:30

HARDSHIP
Burden                      Points each  Draft  Single moves  Chain swaps
Exams after a day's second          100      0             0            0
Pairs back to back                   10      8             8            8
Other pairs on one day                5      0             0            0
Pairs on consecutive days             1     18            18           18
Total score                                 98            98           98

Published: the old timetable, from single moves. Chain swaps did no better.
