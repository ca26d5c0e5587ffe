$ Four legs, placed in a cylindrical system. Some cards are wide.
$FACE tops 1 THRU 4
CORD2C  1               0.      0.      0.      0.      0.      1.
        1.      0.      0.
GRID*   1               1               1.41421356237   45.
*       1.2
GRID*   2               1               1.41421356237   135.
*       1.2
GRID*   3               1               1.41421356237   225.
*       1.2
GRID*   4               1               1.41421356237   315.
*       1.2
$ The feet.
GRID*   9               1               2.12132034356   45.
*       0.
GRID*   10              1               2.12132034356   135.
*       0.
GRID*   11              1               2.12132034356   225.
*       0.
GRID*   12              1               2.12132034356   315.
*       0.
CBAR    101     1       1       9       0.      0.      1.
CBAR    102     1       2       10      0.      0.      1.
CBAR    103     1       3       11      0.      0.      1.
CBAR    104     1       4       12      0.      0.      1.
PBARL   1       1               TUBE
        .04     .037
MAT1    1       1.138+11        .342    4430.
SPC1    1       123     9       THRU    12
GRAV    2               1.62    0.      0.      -1.
$ The cargo ramp hangs from the top of one leg.
FORCE   7       1               80.     0.      0.      -1.
