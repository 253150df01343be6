These classes meet both syllabuses. The numbers count learning goals.

Class                   Gaps  Repeats  Missing prerequisites  To bridge
Starts grade 4 in 2026     2        0                      0          2

Not counted as coverage: 2 uncertain matches (see changeover review).

== Starts grade 4 in 2026 ==

Grade     4     5
Year      2026  2027
Syllabus  old   new

Gaps
  Mixed (new grade 4)
    - Subtract mixed fractions [no certain match in the other syllabus]
  Fractions (new grade 4)
    - Add and subtract fractions [may also need Subtracting (old grade 5), not yet reviewed]

Repeats: none

Missing prerequisites: none

Bridging lessons
  1. At the start of grade 5, in 2027: Mixed (new grade 4)
    - Subtract mixed fractions
  2. At the start of grade 5, in 2027: Fractions (new grade 4)
    - Add and subtract fractions
