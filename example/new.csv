grade,topic,goal
7,Integers,Add and subtract negative numbers
7,Ratio,Share an amount in a given ratio
7,Expressions,Simplify an expression by collecting like terms
8,Percent,Find a percentage of an amount
8,Linear equations,Solve a linear equation in one unknown
8,Linear equations,Write an equation for a word problem
8,Area,Calculate the area of a triangle
8,Right triangles,Find a missing side with Pythagoras' theorem
9,Simultaneous equations,Solve two linear equations in two unknowns
9,Statistics,Draw a bar chart
9,Statistics,"Find the mean, median and mode"
10,Trigonometry,Use sine and cosine in a right triangle
10,Probability,Work out the chance of a single event
