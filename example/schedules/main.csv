day,scene,location,start,end,crew
13,41,Studio,2027-01-07 08:00,2027-01-07 13:00,Ann Lee; Bo Okafor; Cy Marsh
13,42,Studio,2027-01-07 14:00,2027-01-07 20:00,Ann Lee; Cy Marsh
14,45,Studio,2027-01-08 08:00,2027-01-08 19:00,Cy Marsh
