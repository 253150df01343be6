These classes meet both syllabuses. The numbers count learning goals.

Class                   Gaps  Repeats  Missing prerequisites  To bridge
Starts grade 4 in 2026     1        0                      0          1

== Starts grade 4 in 2026 ==

Grade     4     5
Year      2026  2027
Syllabus  old   new

Gaps
  Decimals (new grade 4)
    - Solve word problems [no certain match in the other syllabus]

Repeats: none

Missing prerequisites: none

Bridging lessons
  1. At the start of grade 5, in 2027: Decimals (new grade 4)
    - Solve word problems
