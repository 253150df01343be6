grade,topic,goal
4,Place value,Read numbers up to a million
4,Number,Solve word problems
4,Fractions,Compare two fractions
4,Decimals,Write tenths as decimals
5,Number,Solve word problems
5,Adding fractions,Add fractions
5,Adding fractions,Subtract fractions
5,Angles,Measure an angle
6,Percent,Find a percentage of an amount
6,Polygons,Find the angles of a polygon
7,Interest,Work out simple interest
7,Volume,Find the volume of a cuboid
