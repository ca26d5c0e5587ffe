// Which numbers change, and how the deck and the map show that.
import server/scenarios
import ./runner { run, stopped }
import ./samples { mass }

test "it writes one deck and a map" with scenarios {
  ended = run([mass, mass])
  expect ended.exit_code == 0 and ended.messages == ""
  expect ended.deck == """
    BEGIN BULK
    $
    $ ---- a ----
    GRID    1
    CONM2   1       1               9.
    $
    $ ---- b ----
    GRID    2
    CONM2   2       2               9.
    ENDDATA

    """
  expect ended.map == """
    deck,kind,old,new,change,joined_deck,joined_old
    a,point,1,1,kept,,
    a,element,1,1,kept,,
    b,point,1,2,renumbered,,
    b,element,1,2,renumbered,,

    """
}

test "a reference to nothing isn't handed to another deck's point" with scenarios {
  expect run([mass, "GRID,2\nCONM2,1,1\n"])
    == stopped(1, "b.bdf:2: CONM2 1 refers to point 1, which this deck doesn't define")
}

test "sets that collide stay separate, with a warning" with scenarios {
  held = "GRID,1\nSPC1,1,1,1\nSPC1,1,2,1\n"
  ended = run([held, held])
  expect ended.messages
    == "warning: constraint set 1 of b is now 2, so case control has to select that\n"
  expect ended.deck.ends_with("SPC1    2       1       2\nSPC1    2       2       2\nENDDATA\n")
}

test "a blank property and a range follow what was renumbered" with scenarios {
  strut = """
    $ strut
    GRID    1               0.      0.      1.
    GRID    4               0.      0.      2.
    CROD    5               1       4
    PROD    5       1       1.5-3
    MAT1    1       7.+10           .3      2800.                           +M1
    +M1     5.+8
    SPC1    1       123     1       THRU    9
    """
  ended = run(["GRID,1,,0.,0.,0.\nPROD,5,1,1.\nMAT1,1,2.+11,,.3\n", strut])
  expect ended.exit_code == 0
  expect ended.deck == """
    BEGIN BULK
    $
    $ ---- a ----
    GRID    1               0.      0.      0.
    PROD    5       1       1.
    MAT1    1       2.+11           .3
    $
    $ ---- b ----
    $ strut
    GRID    5               0.      0.      1.
    GRID    4               0.      0.      2.
    CROD    5       6       5       4
    PROD    6       2       1.5-3
    MAT1    2       7.+10           .3      2800.
    +       5.+8
    SPC1    1       123     5       4
    ENDDATA

    """
}

test "after the highest number that fits, new ones fill the gaps" with scenarios {
  ended = run(["GRID,2\nGRID,99999998\n", "GRID,2\n", "GRID,1\nGRID,2\n"])
  expect ended.exit_code == 0
  expect ended.map == """
    deck,kind,old,new,change,joined_deck,joined_old
    a,point,2,2,kept,,
    a,point,99999998,99999998,kept,,
    b,point,2,99999999,renumbered,,
    c,point,1,1,kept,,
    c,point,2,3,renumbered,,

    """
}
