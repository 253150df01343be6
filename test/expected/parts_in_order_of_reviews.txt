These classes meet both syllabuses. The numbers count learning goals.

Class                   Gaps  Repeats  Missing prerequisites  To bridge
Starts grade 4 in 2026     1        2                      0          1

== Starts grade 4 in 2026 ==

Grade     4     5
Year      2026  2027
Syllabus  old   new

Gaps
  Fractions (new grade 4)
    - Add and subtract fractions [also misses Subtracting (old grade 5), Adding (old grade 5)]

Repeats
  Shapes (new grade 5), already taught in Circles (old grade 4)
    - Draw lines and circles [in part: Draw a circle]
  Shapes (new grade 5), already taught in Lines (old grade 4)
    - Draw lines and circles [in part: Draw a line]

Missing prerequisites: none

Bridging lessons
  1. At the start of grade 5, in 2027: Fractions (new grade 4)
    - Add and subtract fractions
