These classes meet both syllabuses. The numbers count learning goals.

Class                   Gaps  Repeats  Missing prerequisites  To bridge
Starts grade 4 in 2026     1        1                      0          1

Not counted as coverage: 1 uncertain match (see changeover review).

== Starts grade 4 in 2026 ==

Grade     4     5
Year      2026  2027
Syllabus  old   new

Gaps
  Angles (new grade 4)
    - Measure an angle [no certain match in the other syllabus]

Repeats
  Fractions (new grade 5), already taught in Fractions (old grade 4)
    - Add and subtract fractions [in part: Add fractions]

Missing prerequisites: none

Bridging lessons
  1. At the start of grade 5, in 2027: Angles (new grade 4)
    - Measure an angle
