These classes meet both syllabuses. The numbers count learning goals.

Class                   Gaps  Repeats  Missing prerequisites  To bridge
Starts grade 1 in 2024     3        0                      0          1
Starts grade 1 in 2025     4        1                      0          2
Starts grade 1 in 2026     2        0                      0          2

== Starts grade 1 in 2024 ==

Grade     1     2     3     4
Year      2024  2025  2026  2027
Syllabus  old   old   old   new

Gaps
  Patterns (new grade 1)
    - Continue a bead pattern [no certain match in the other syllabus] [waived]
    - Sort blocks by color [no certain match in the other syllabus] [waived]
  Time (new grade 2)
    - Name the months in order [no certain match in the other syllabus]

Repeats: none

Missing prerequisites: none

Bridging lessons
  1. At the start of grade 4, in 2027: Time (new grade 2)
    - Name the months in order

== Starts grade 1 in 2025 ==

Grade     1     2     3     4
Year      2025  2026  2027  2028
Syllabus  old   old   new   new

Gaps
  Patterns (new grade 1)
    - Continue a bead pattern [no certain match in the other syllabus] [waived]
    - Sort blocks by color [no certain match in the other syllabus] [waived]
  Time (new grade 2)
    - Read an analog clock [also misses Time (old grade 3)]
    - Name the months in order [no certain match in the other syllabus]

Repeats
  Money (new grade 3), already taught in Money (old grade 2)
    - Give change from a dollar

Missing prerequisites: none

Bridging lessons
  1. At the start of grade 3, in 2027: Time (new grade 2)
    - Read an analog clock
    - Name the months in order

== Starts grade 1 in 2026 ==

Grade     1     2     3     4
Year      2026  2027  2028  2029
Syllabus  old   new   new   new

Gaps
  Patterns (new grade 1)
    - Continue a bead pattern [no certain match in the other syllabus]
    - Sort blocks by color [no certain match in the other syllabus]

Repeats: none

Missing prerequisites: none

Bridging lessons
  1. At the start of grade 2, in 2027: Patterns (new grade 1)
    - Continue a bead pattern
    - Sort blocks by color
