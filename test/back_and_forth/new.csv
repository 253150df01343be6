grade,topic,goal
4,Place value,Read numbers up to a million
4,Number,Solve word problems
4,Angles,Measure an angle
5,Number,Solve word problems
5,Fractions,Compare two fractions
5,Decimals,Write tenths as decimals
6,Sums with fractions,Add and subtract fractions
6,Solids,Find the volume of a cuboid
7,Percent,Find a percentage of an amount
7,Polygons,Find the angles of a polygon
