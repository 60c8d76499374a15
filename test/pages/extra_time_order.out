TIMETABLE
Period                  Paper   Candidates  Halls
2027-05-10 09:00-11:00  Maths            4  Gym (4)
2027-05-10 14:00-15:00  German           2  Gym (2)
2027-05-10 14:00-15:00  French           1  Gym (1)

HALL TOTALS
Period                  Gym  All halls
2027-05-10 09:00-11:00    4          4
2027-05-10 14:00-15:00    3          3
Desks                     4          4

EXTRA TIME
Period                  Paper   Student  Minutes  Finishes
2027-05-10 09:00-11:00  Maths   Cy           132  11:12
2027-05-10 09:00-11:00  Maths   Ann          150  11:30
2027-05-10 09:00-11:00  Maths   Bob          180  12:00
2027-05-10 14:00-15:00  German  Cy            55  14:55
2027-05-10 14:00-15:00  German  Bob           75  15:15
2027-05-10 14:00-15:00  French  Ann           57  14:57

HARDSHIP
Burden                      Points each  Draft  Single moves  Chain swaps
Exams after a day's second          100      0             0            0
Pairs back to back                   10      3             3            3
Other pairs on one day                5      0             0            0
Pairs on consecutive days             1      0             0            0
Total score                                 30            30           30

Published: the old timetable, from single moves. Chain swaps did no better.
