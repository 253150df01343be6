These classes meet both syllabuses. The numbers count learning goals.

Class                   Gaps  Repeats  Missing prerequisites  To bridge
Starts grade 4 in 2026     1        0                      1          1

== Starts grade 4 in 2026 ==

Grade     4     5
Year      2026  2027
Syllabus  old   new

Gaps
  Number (new grade 4)
    - Round, then estimate [also misses Number (old grade 5)]

Repeats: none

Missing prerequisites
  Number (new grade 4), needed by grade 5 for Number (new grade 5)
    - Round, then estimate

Bridging lessons
  1. At the start of grade 5, in 2027: Number (new grade 4)
    - Round, then estimate
