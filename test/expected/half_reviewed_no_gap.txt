These classes meet both syllabuses. The numbers count learning goals.

Class                   Gaps  Repeats  Missing prerequisites  To bridge
Starts grade 4 in 2026     0        0                      0          0

Not counted as coverage: 1 uncertain match (see changeover review).

== Starts grade 4 in 2026 ==

Grade     4     5
Year      2026  2027
Syllabus  old   new

Gaps: none

Repeats: none

Missing prerequisites: none

Bridging lessons: none
