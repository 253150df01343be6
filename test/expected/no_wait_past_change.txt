These classes meet both syllabuses. The numbers count learning goals.

Class                   Gaps  Repeats  Missing prerequisites  To bridge  Over limit
Starts grade 4 in 2026     3        0                      0          3           1

== Starts grade 4 in 2026 ==

Grade     4     5     6     7     8
Year      2026  2027  2028  2029  2030
Syllabus  old   new   new   old   new
Limit     -     1     1     -     5
Bridged   0     1     2     0     0

Gaps
  Shapes (new grade 4)
    - Name a polygon [no certain match in the other syllabus]
    - Find a mirror line [no certain match in the other syllabus]
    - Sort solids [no certain match in the other syllabus]

Repeats: none

Missing prerequisites: none

Bridging lessons
  1. At the start of grade 5, in 2027: Shapes (new grade 4)
    - Name a polygon
  2. At the start of grade 6, in 2028: Shapes (new grade 4)
    - Find a mirror line
    - Sort solids [over the limit]
