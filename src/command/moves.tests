// What moving a joined point may do to its directions, and to the cards that are on it.
import server/scenarios
import ./runner { Run, run, stopped }
import ./samples { mated }

// Returns a deck whose point has a cylindrical CD about the basic z axis.
fn on_cylinder(position: Str, toward_x: Str) -> Text {
  "$FACE f 1\nGRID,1,,{position},1\nCORD2C,1,,0.,0.,0.,0.,0.,1.\n,{toward_x}\n"
}

test "points with opposite radial directions aren't joined" with scenarios {
  models = [on_cylinder(".00002,0.,0.", "1.,0.,0."), on_cylinder("-.00002,0.,0.", "1.,0.,0.")]
  expect run(models, mated) == stopped(
    1,
    "point 1 of b can't be joined to point 1 of a: their displacement directions (CD) differ by more than one degree",
  )
}

test "points whose radial directions agree are joined, wherever theta starts" with scenarios {
  models = [on_cylinder("2.,0.,0.", "1.,0.,0."), on_cylinder("2.,.00008,0.", "0.,1.,0.")]
  ended = run(models, mated)
  expect ended.exit_code == 0
  expect ended.map == """
    deck,kind,old,new,change,joined_deck,joined_old
    a,point,1,1,kept,,
    a,frame,1,1,kept,,
    b,point,1,1,joined,a,1
    b,frame,1,2,renumbered,,

    """
}

// Mates a deck's face to one point, which is at `target`.
fn moved_to(target: Str, deck: Str, options: Str = "") -> Run {
  run(["$FACE f 1\nGRID,1,,{target}\n", deck], "{mated} {options}")
}

test "joining can't swing a bush's stiff axis" with scenarios {
  deck = """
    $FACE f 1
    GRID,1,,0.,0.,0.
    GRID,2,,.2,0.,0.
    CBUSH,1,1,1,2,0.,0.,1.
    PBUSH,1,K,1.+6,10.,10.
    """
  message = "CBUSH 1 of b: joining would change the vector between its points by more than half"
  expect moved_to(".2,.3,0.", deck, "--tolerance 0.5") == stopped(1, message)
}

test "joining can't push a solid's tip through its base" with scenarios {
  deck = """
    $FACE f 4
    GRID,1,,0.,0.,0.
    GRID,2,,5.,0.,0.
    GRID,3,,0.,5.,0.
    GRID,4,,1.,1.,.2
    CTETRA,1,1,1,2,3,4
    PSOLID,1,1
    MAT1,1,7.+4,,.3
    """
  message = "CTETRA 1 of b: joining would change the volume at its point 1 by more than half"
  expect moved_to("1.,1.,-.1", deck, "--tolerance 0.5") == stopped(1, message)
}

test "joining can't turn a shell over" with scenarios {
  deck = """
    $FACE f 3
    GRID,1,,0.,0.,0.
    GRID,2,,4.,0.,0.
    GRID,3,,2.,.2,0.
    CTRIA3,1,1,1,2,3
    PSHELL,1,1,.1
    MAT1,1,7.+4,,.3
    """
  message = "CTRIA3 1 of b: joining would change the area vector at its point 1 by more than half"
  expect moved_to("2.,-.1,0.", deck, "--tolerance 0.5") == stopped(1, message)
}

test "a rod may move whole, and a bush with a CID or an RBE2 may have any length" with scenarios {
  deck = """
    $FACE f 1 2
    GRID,1,,0.,0.,0.
    GRID,2,,.55,0.,0.
    GRID,3,,-10.,0.,0.
    GRID,4,,0.,0.,0.
    GRID,5,,.55,.3,0.
    CROD,1,1,1,2
    CROD,2,1,1,3
    CBUSH,3,2,1,4,,,,0
    RBE2,4,2,123456,5
    PROD,1,1,1.
    PBUSH,2,K,1.+6
    MAT1,1,7.+4,,.3
    """
  ended =
    run(["$FACE f 1 2\nGRID,1,,0.,.3,0.\nGRID,2,,.55,.3,0.\n", deck], "{mated} --tolerance 0.5")
  expect ended.exit_code == 0
  expect ended.deck == """
    BEGIN BULK
    $
    $ ---- a ----
    GRID    1               0.      .3      0.
    GRID    2               .55     .3      0.
    $FACE a:f 1 2
    $
    $ ---- b ----
    GRID    3               -10.    0.      0.
    GRID    4               0.      0.      0.
    GRID    5               .55     .3      0.
    CROD    1       1       1       2
    CROD    2       1       1       3
    CBUSH   3       2       1       4                               0
    RBE2    4       2       123456  5
    PROD    1       1       1.
    PBUSH   2       K       1.+6
    MAT1    1       7.+4            .3
    $FACE b:f 1 2
    ENDDATA

    """
}

const about_z = "CORD2C,1,,0.,0.,0.,0.,0.,1.\n,1.,0.,0.\n"

test "joining can't reverse a radial force" with scenarios {
  deck = "$FACE f 1\n{about_z}GRID,1,,4.-5,0.,0.\nFORCE,1,1,1,100.,1.,0.,0.\n"
  message = "FORCE 1 of b: joining would turn its vector at point 1 by more than one degree"
  expect moved_to("-4.-5,0.,0.", deck) == stopped(1, message)
}

test "an axial force, and cards that are far from the axis, are joined" with scenarios {
  deck = """
    $FACE f 1 2
    {about_z}GRID,1,,4.-5,0.,0.
    GRID,2,,2.,0.,0.
    FORCE,1,1,1,100.,0.,0.,1.
    MOMENT,1,2,1,5.,1.,0.,0.
    CONM2,1,2,1,40.,.1
    """
  ended = run(["$FACE f 1 2\nGRID,1,,-4.-5,0.,0.\nGRID,2,,2.,5.-5,0.\n", deck], mated)
  expect ended.exit_code == 0
  expect ended.deck == """
    BEGIN BULK
    $
    $ ---- a ----
    GRID    1               -4.-5   0.      0.
    GRID    2               2.      5.-5    0.
    $FACE a:f 1 2
    $
    $ ---- b ----
    CORD2C  1               0.      0.      0.      0.      0.      1.
    +       1.      0.      0.
    FORCE   1       1       1       100.    0.      0.      1.
    MOMENT  1       2       1       5.      1.      0.      0.
    CONM2   1       2       1       40.     .1
    $FACE b:f 1 2
    ENDDATA

    """
}

test "a rod's end can't move if its other end can't be placed" with scenarios {
  deck = """
    $FACE f 1
    GRID,1,,0.,0.,0.
    GRID,2,5,9.,0.,0.
    CORD2R,5,,0.,0.,0.,0.,0.,1.
    ,0.,0.,2.
    CROD,7,1,1,2
    PROD,1,1,1.
    MAT1,1,7.+10,,.3
    """
  expect moved_to("5.-5,0.,0.", deck) == stopped(
    1,
    "CROD 7 of b: what joining would do to it can't be worked out: line 4: coordinate system 5 has its three points on one line",
  )
}
