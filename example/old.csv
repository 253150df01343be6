grade,topic,goal
7,Integers,Add and subtract negative numbers
7,Ratio and percent,Share an amount in a given ratio
7,Ratio and percent,Find a percentage of an amount
7,Roman numerals,Read and write Roman numerals
8,Expressions,Simplify an expression by collecting like terms
8,Charts,Draw a bar chart
8,Triangles,Find the area of a triangle
9,Linear equations,Solve a linear equation in one unknown
9,Linear equations,Write an equation for a word problem
9,Averages,"Find the mean, median and mode"
9,Pythagoras,Use Pythagoras' theorem to find a missing side
10,Simultaneous equations,Solve two linear equations in two unknowns
10,Trigonometry,Use sine and cosine in a right triangle
