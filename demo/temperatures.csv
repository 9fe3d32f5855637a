time,room,celsius
2027-01-05T06:00:00Z,deck,5
2027-01-05T08:00:00Z,deck,6.5
2027-01-05T06:00:00Z,bin,2
2027-01-05T08:00:00Z,bin,2
2027-01-05T10:00:00Z,bin,1.5
2027-01-05T07:00:00Z,freezer,-34
2027-01-05T09:00:00Z,freezer,-35
2027-01-05T11:00:00Z,freezer,-35
2027-01-05T10:00:00Z,hold,-24
