Change      Grade  Old topic               Goals   Grade  New topic               Goals
same grade  7      Integers                1 of 1  7      Integers                1 of 1
split       7      Ratio and percent       1 of 2  7      Ratio                   1 of 1
split       7      Ratio and percent       1 of 2  8      Percent                 1 of 1
old only    7      Roman numerals          0 of 1
moved       8      Expressions             1 of 1  7      Expressions             1 of 1
combined    8      Charts                  1 of 1  9      Statistics              1 of 2
old only    8      Triangles               0 of 1
moved       9      Linear equations        2 of 2  8      Linear equations        2 of 2
combined    9      Averages                1 of 1  9      Statistics              1 of 2
old only    9      Pythagoras              0 of 1
moved       10     Simultaneous equations  1 of 1  9      Simultaneous equations  1 of 1
same grade  10     Trigonometry            1 of 1  10     Trigonometry            1 of 1
new only                                           8      Area                    0 of 1
new only                                           8      Right triangles         0 of 1
new only                                           10     Probability             0 of 1

Uncertain matches, which don't count as coverage:

  66% alike
    Triangles (old grade 8): Find the area of a triangle
    Area (new grade 8): Calculate the area of a triangle

  90% alike
    Pythagoras (old grade 9): Use Pythagoras' theorem to find a missing side
    Right triangles (new grade 8): Find a missing side with Pythagoras' theorem
