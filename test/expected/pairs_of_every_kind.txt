Change              Grade  Old topic  Goals   Grade  New topic  Goals
split               7      Number     1 of 2  7      Fractions  1 of 1
split and combined  7      Number     1 of 2  8      Data       1 of 2
combined            8      Charts     1 of 1  8      Data       1 of 2
same grade          8      Angles     1 of 1  8      Angles     1 of 1
moved               9      Equations  1 of 1  8      Equations  1 of 1
old only            9      Triangles  0 of 1
new only                                      9      Area       0 of 1

Uncertain matches, which don't count as coverage:

  66% alike
    Triangles (old grade 9): Find the area of a triangle
    Area (new grade 9): Calculate the area of a triangle
