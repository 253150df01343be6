grade,year
4,2027
5,2029
6,2029
7,2032
