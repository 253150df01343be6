These classes meet both syllabuses. The numbers count learning goals.

Class                   Gaps  Repeats  Missing prerequisites  To bridge
Starts grade 4 in 2026     1        0                      0          1

Not counted as coverage: 1 uncertain match (see changeover review).

== Starts grade 4 in 2026 ==

Grade     4     5
Year      2026  2027
Syllabus  old   new

Gaps
  Algebra (new grade 4)
    - Solve equations and inequalities [may also need Inequalities (old grade 5), not yet reviewed]

Repeats: none

Missing prerequisites: none

Bridging lessons
  1. At the start of grade 5, in 2027: Algebra (new grade 4)
    - Solve equations and inequalities
