time,action,lot,room,all_of,part_of
2027-01-05T06:00:00Z,haul,H1,deck,,
2027-01-05T06:30:00Z,move,H1,bin,,
2027-01-05T07:00:00Z,block,K1,freezer,,H1
2027-01-05T08:00:00Z,haul,H2,deck,,
2027-01-05T08:30:00Z,batch,B1,bin,H1,H2
2027-01-05T09:00:00Z,block,K2,freezer,,B1
2027-01-05T10:30:00Z,pallet,P1,hold,K1,
2027-01-05T11:00:00Z,haul,H3,deck,,
2027-01-05T11:15:00Z,add,P1,,K2,
