grade,year
7,2027
8,2027
9,2027
10,2028
