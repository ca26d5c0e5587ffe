$ The equipment deck: four panels, in metres. Narrow fields.
$FACE corners 1 3 7 9
$FACE middle 5
GRID    1               -1.     -1.     1.2
GRID    2               0.      -1.     1.2
GRID    3               1.      -1.     1.2
GRID    4               -1.     0.      1.2
GRID    5               0.      0.      1.2
GRID    6               1.      0.      1.2
GRID    7               -1.     1.      1.2
GRID    8               0.      1.      1.2
GRID    9               1.      1.      1.2
CQUAD4  1       1       1       2       5       4
CQUAD4  2       1       2       3       6       5
CQUAD4  3       1       4       5       8       7
CQUAD4  4       1       5       6       9       8
PSHELL  1       1       .025    1               1
MAT1    1       7.17+10         .33     2810.                           +AL
+AL     5.03+8  5.03+8  3.31+8
$ The panels have no stiffness about their normal.
SPC1    1       6       2       4       6       8
$ Standing on the Moon is set 10: gravity, and the cargo's weight with a margin.
GRAV    1               1.62    0.      0.      -1.
PLOAD4  2       1       -150.                           THRU    4
LOAD    10      1.      1.      1       1.25    2
