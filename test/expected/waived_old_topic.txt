These classes meet both syllabuses. The numbers count learning goals.

Class                   Gaps  Repeats  Missing prerequisites  To bridge
Starts grade 1 in 2025     1        1                      0          0
Starts grade 1 in 2026     2        0                      0          2

== Starts grade 1 in 2025 ==

Grade     1     2     3     4
Year      2025  2026  2027  2028
Syllabus  old   old   new   old

Gaps
  Time (old grade 3)
    - Read an analog clock [also misses Time (new grade 2)] [waived]

Repeats
  Money (new grade 3), already taught in Money (old grade 2)
    - Give change from a dollar

Missing prerequisites: none

Bridging lessons: none

== Starts grade 1 in 2026 ==

Grade     1     2     3     4
Year      2026  2027  2028  2029
Syllabus  old   new   new   new

Gaps
  Patterns (new grade 1)
    - Continue a bead pattern [no certain match in the other syllabus]
    - Sort blocks by color [no certain match in the other syllabus]

Repeats: none

Missing prerequisites: none

Bridging lessons
  1. At the start of grade 2, in 2027: Patterns (new grade 1)
    - Continue a bead pattern
    - Sort blocks by color
