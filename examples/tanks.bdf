$ Two tanks on one mount. Free fields.
$FACE mount 1
GRID,1,,0.,0.,1.2
$ These touch the deck's points 4 and 6, but aren't fastened there.
GRID,2,,-1.,0.,1.2
GRID,20,,1.,0.,1.2
RBE2,1,1,123456,2,20
CONM2,201,2,,412.3456789,0.,0.,.45
CONM2,202,20,,2.5000000E+02,0.,0.,.45
GRAV,1,,1.62,0.,0.,-1.
