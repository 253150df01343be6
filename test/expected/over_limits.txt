These classes meet both syllabuses. The numbers count learning goals.

Class                   Gaps  Repeats  Missing prerequisites  To bridge  Over limit
Starts grade 6 in 2026     5        0                      2          5           2

== Starts grade 6 in 2026 ==

Grade     6     7     8     9
Year      2026  2027  2028  2029
Syllabus  old   new   new   new
Limit     -     0     1     2
Bridged   0     0     2     3

Gaps
  Charts (new grade 6)
    - Draw a bar chart [also misses Charts (old grade 7)]
    - Read a pie chart [also misses Charts (old grade 7)]
  Expressions (new grade 6)
    - Collect like terms [also misses Expressions (old grade 8)]
    - Expand a bracket [also misses Expressions (old grade 8)]
  Angles (new grade 6)
    - Measure an angle [also misses Angles (old grade 8)]

Repeats: none

Missing prerequisites
  Expressions (new grade 6), needed by grade 8 for Equations (new grade 8)
    - Collect like terms
    - Expand a bracket

Bridging lessons
  1. At the start of grade 8, in 2028: Expressions (new grade 6)
    - Collect like terms
    - Expand a bracket [over the limit]
  2. At the start of grade 9, in 2029: Charts (new grade 6)
    - Draw a bar chart
    - Read a pie chart
  3. At the start of grade 9, in 2029: Angles (new grade 6)
    - Measure an angle [over the limit]
