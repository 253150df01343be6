syllabus,topic,prerequisite
old,Expressions,Integers
old,Linear equations,Expressions
old,Simultaneous equations,Linear equations
old,Trigonometry,Pythagoras
new,Expressions,Integers
new,Linear equations,Expressions
new,Simultaneous equations,Linear equations
new,Trigonometry,Right triangles
new,Probability,Percent
