day,scene,location,start,end,crew
14,72,Farm,2027-01-08 06:00,2027-01-08 11:00,Bo Okafor
