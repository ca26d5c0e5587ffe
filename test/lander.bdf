BEGIN BULK
$
$ ---- deck ----
$ The equipment deck: four panels, in metres. Narrow fields.
GRID    1               -1.     -1.     1.2
GRID    2               0.      -1.     1.2
GRID    3               1.      -1.     1.2
GRID    4               -1.     0.      1.2
GRID    5               0.      0.      1.2
GRID    6               1.      0.      1.2
GRID    7               -1.     1.      1.2
GRID    8               0.      1.      1.2
GRID    9               1.      1.      1.2
CQUAD4  1       1       1       2       5       4
CQUAD4  2       1       2       3       6       5
CQUAD4  3       1       4       5       8       7
CQUAD4  4       1       5       6       9       8
PSHELL  1       1       .025    1               1
MAT1    1       7.17+10         .33     2810.
+       5.03+8  5.03+8  3.31+8
$ The panels have no stiffness about their normal.
SPC1    1       6       2       4       6       8
$ Standing on the Moon is set 10: gravity, and the cargo's weight with a margin.
GRAV    1               1.62    0.      0.      -1.
PLOAD4  2       1       -150.
PLOAD4  2       2       -150.
PLOAD4  2       3       -150.
PLOAD4  2       4       -150.
LOAD    10      1.      1.      1       1.25    2
$FACE deck:corners 1 3 7 9
$FACE deck:middle 5
$
$ ---- legs ----
$ Four legs, placed in a cylindrical system. Some cards are wide.
CORD2C  1               0.      0.      0.      0.      0.      1.
+       1.      0.      0.
$ The feet.
GRID*   21              1               2.12132034356   45.
*       0.
GRID*   10              1               2.12132034356   135.
*       0.
GRID*   11              1               2.12132034356   225.
*       0.
GRID*   12              1               2.12132034356   315.
*       0.
CBAR    101     2       9       21      0.      0.      1.
CBAR    102     2       7       10      0.      0.      1.
CBAR    103     2       1       11      0.      0.      1.
CBAR    104     2       3       12      0.      0.      1.
PBARL   2       2               TUBE
+       .04     .037
MAT1    2       1.138+11        .342    4430.
SPC1    1       123     21      10      11      12
$ The cargo ramp hangs from the top of one leg.
FORCE   2       9               80.     0.      0.      -1.
$FACE legs:tops 9 7 1 3
$
$ ---- tanks ----
$ Two tanks on one mount. Free fields.
$ These touch the deck's points 4 and 6, but aren't fastened there.
GRID    22              -1.     0.      1.2
GRID    20              1.      0.      1.2
RBE2    203     5       123456  22      20
CONM2*  201             22                              412.3456789
*       0.              0.              .45
CONM2   202     20              250.    0.      0.      .45
$FACE tanks:mount 5
ENDDATA
