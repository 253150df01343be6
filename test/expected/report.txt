These classes meet both syllabuses. The numbers count learning goals.

Class                   Gaps  Repeats  Missing prerequisites  To bridge
Starts grade 7 in 2025     4        1                      3          4
Starts grade 7 in 2026     1        1                      1          1

Not counted as coverage: 2 uncertain matches (see changeover review).

== Starts grade 7 in 2025 ==

Grade     7     8     9     10
Year      2025  2026  2027  2028
Syllabus  old   old   new   new

Gaps
  Linear equations (new grade 8)
    - Solve a linear equation in one unknown [also misses Linear equations (old grade 9)]
    - Write an equation for a word problem [also misses Linear equations (old grade 9)]
  Area (new grade 8)
    - Calculate the area of a triangle [uncertain match with Triangles (old grade 8), not counted]
  Right triangles (new grade 8)
    - Find a missing side with Pythagoras' theorem [no certain match in the other syllabus]

Repeats
  Statistics (new grade 9), already taught in Charts (old grade 8)
    - Draw a bar chart

Missing prerequisites
  Linear equations (new grade 8), needed by grade 9 for Simultaneous equations (new grade 9)
    - Solve a linear equation in one unknown
    - Write an equation for a word problem
  Right triangles (new grade 8), needed by grade 10 for Trigonometry (new grade 10)
    - Find a missing side with Pythagoras' theorem

Bridging lessons
  1. At the start of grade 9, in 2027: Linear equations (new grade 8)
    - Solve a linear equation in one unknown
    - Write an equation for a word problem
  2. At the start of grade 9, in 2027: Area (new grade 8)
    - Calculate the area of a triangle
  3. At the start of grade 9, in 2027: Right triangles (new grade 8)
    - Find a missing side with Pythagoras' theorem

== Starts grade 7 in 2026 ==

Grade     7     8     9     10
Year      2026  2027  2028  2029
Syllabus  old   new   new   new

Gaps
  Expressions (new grade 7)
    - Simplify an expression by collecting like terms [also misses Expressions (old grade 8)]

Repeats
  Percent (new grade 8), already taught in Ratio and percent (old grade 7)
    - Find a percentage of an amount

Missing prerequisites
  Expressions (new grade 7), needed by grade 8 for Linear equations (new grade 8)
    - Simplify an expression by collecting like terms

Bridging lessons
  1. At the start of grade 8, in 2027: Expressions (new grade 7)
    - Simplify an expression by collecting like terms
