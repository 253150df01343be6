These classes meet both syllabuses. The numbers count learning goals.

Class                   Gaps  Repeats  Missing prerequisites  To bridge
Starts grade 4 in 2027     4        4                      4          4
Starts grade 4 in 2028     2        1                      1          2

== Starts grade 4 in 2027 ==

Grade     4     5     6     7
Year      2027  2028  2029  2030
Syllabus  new   old   new   old

Gaps
  Decimals (old grade 4)
    - Write tenths as decimals [also misses Decimals (new grade 5)]
  Fractions (old grade 4)
    - Compare two fractions [also misses Fractions (new grade 5)]
  Percent (old grade 6)
    - Find a percentage of an amount [also misses Percent (new grade 7)]
  Polygons (old grade 6)
    - Find the angles of a polygon [also misses Polygons (new grade 7)]

Repeats
  Angles (old grade 5), already taught in Angles (new grade 4)
    - Measure an angle
  Volume (old grade 7), already taught in Solids (new grade 6)
    - Find the volume of a cuboid
  Sums with fractions (new grade 6), already taught in Adding fractions (old grade 5)
    - Add and subtract fractions [in part: Add fractions]
    - Add and subtract fractions [in part: Subtract fractions]

Missing prerequisites
  Decimals (old grade 4), needed by grade 5 for Fractions (old grade 4)
    - Write tenths as decimals
  Fractions (old grade 4), needed by grade 5 for Adding fractions (old grade 5)
    - Compare two fractions
  Fractions (new grade 5), needed by grade 6 for Sums with fractions (new grade 6)
    - Compare two fractions
  Percent (old grade 6), needed by grade 7 for Interest (old grade 7)
    - Find a percentage of an amount

Bridging lessons
  1. At the start of grade 5, in 2028: Decimals (old grade 4)
    - Write tenths as decimals
  2. At the start of grade 5, in 2028: Fractions (old grade 4)
    - Compare two fractions
  3. At the start of grade 7, in 2030: Percent (old grade 6)
    - Find a percentage of an amount
  4. At the start of grade 7, in 2030: Polygons (old grade 6)
    - Find the angles of a polygon

== Starts grade 4 in 2028 ==

Grade     4     5     6     7
Year      2028  2029  2030  2031
Syllabus  new   new   new   old

Gaps
  Percent (old grade 6)
    - Find a percentage of an amount [also misses Percent (new grade 7)]
  Polygons (old grade 6)
    - Find the angles of a polygon [also misses Polygons (new grade 7)]

Repeats
  Volume (old grade 7), already taught in Solids (new grade 6)
    - Find the volume of a cuboid

Missing prerequisites
  Percent (old grade 6), needed by grade 7 for Interest (old grade 7)
    - Find a percentage of an amount

Bridging lessons
  1. At the start of grade 7, in 2031: Percent (old grade 6)
    - Find a percentage of an amount
  2. At the start of grade 7, in 2031: Polygons (old grade 6)
    - Find the angles of a polygon
