day,scene,location,start,end,crew
14,60,Quarry,2027-01-08 07:00,2027-01-08 12:00,Ann Lee; Di Novak
14,61,Farm,2027-01-08 14:00,2027-01-08 18:00,Ann Lee; Di Novak
