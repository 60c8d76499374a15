date,start,end
2027-05-10,09:00,10:30
2027-05-10,11:00,12:30
2027-05-10,14:00,15:30
2027-05-11,09:00,10:30
2027-05-11,11:00,12:30
2027-05-11,14:00,15:30
