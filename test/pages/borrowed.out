TIMETABLE
Period                  Paper  Candidates  Halls
2027-05-10 09:00-11:00  H               4  Hall (4)
2027-05-10 09:00-11:00  B               3  Hall (3)
2027-05-10 09:00-11:00  K               3  Hall (3)
2027-05-10 09:00-11:00  E               2  Hall (2)
2027-05-10 11:15-13:15  C               5  Hall (5)
2027-05-10 11:15-13:15  I               3  Hall (3)
2027-05-10 11:15-13:15  F               2  Hall (2)
2027-05-10 11:15-13:15  L               2  Hall (2)
2027-05-11 09:00-11:00  D               6  Hall (6)
2027-05-11 09:00-11:00  G               4  Hall (4)
2027-05-11 09:00-11:00  A               1  Hall (1)
2027-05-11 09:00-11:00  J               1  Hall (1)

HALL TOTALS
Period                  Hall  All halls
2027-05-10 09:00-11:00    12         12
2027-05-10 11:15-13:15    12         12
2027-05-11 09:00-11:00    12         12
Desks                     12         12

HARDSHIP
Burden                      Points each  Draft  Single moves  Chain swaps
Exams after a day's second          100      0             0            0
Pairs back to back                   10      9             9            9
Other pairs on one day                5      0             0            0
Pairs on consecutive days             1     18            18           18
Total score                                108           108          108

Published: the old timetable, from single moves. Chain swaps did no better.
