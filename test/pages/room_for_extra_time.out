TIMETABLE
Period                  Paper  Candidates  Halls
2027-05-10 09:00-11:00  G               4  Hall (4)
2027-05-10 09:00-11:00  B               2  Hall (2)
2027-05-10 09:00-11:00  D               2  Hall (2)
2027-05-10 09:00-11:00  F               2  Hall (2)
2027-05-10 11:15-13:15  A               3  Hall (3)
2027-05-10 11:15-13:15  E               3  Hall (3)
2027-05-10 11:15-13:15  K               3  Hall (3)
2027-05-10 11:15-13:15  I               1  Hall (1)
2027-05-11 09:00-11:00  H               5  Hall (5)
2027-05-11 09:00-11:00  C               3  Hall (3)
2027-05-11 09:00-11:00  J               2  Hall (2)

HALL TOTALS
Period                  Hall  All halls
2027-05-10 09:00-11:00    10         10
2027-05-10 11:15-13:15    10         10
2027-05-11 09:00-11:00    10         10
Desks                     10         10

EXTRA TIME
Period                  Paper  Student  Minutes  Finishes
2027-05-10 09:00-11:00  G      s9           113  10:53
2027-05-10 09:00-11:00  D      s7           150  11:30
2027-05-10 11:15-13:15  A      s9           150  13:45
2027-05-10 11:15-13:15  K      s10          150  13:45
2027-05-11 09:00-11:00  H      s7           150  11:30
2027-05-11 09:00-11:00  H      s10          150  11:30

HARDSHIP
Burden                      Points each  Draft  Single moves  Chain swaps
Exams after a day's second          100      0             0            0
Pairs back to back                   10      7             7            7
Other pairs on one day                5      0             0            0
Pairs on consecutive days             1     11            11           11
Total score                                 81            81           81

Published: the old timetable, from single moves. Chain swaps did no better.
