// RBE2s and RBE3s: how they're renumbered, and which joined points they may share.
import server/scenarios
import ./runner { run, stopped }
import ./samples { mated, on_face }

test "a joined point can't depend on two decks' rigid elements" with scenarios {
  models: List<Text> = [
    on_face,
    "{on_face}GRID,2,,1.,0.,0.\nRBE2,1,2,123,1\n",
    "$FACE f 5\nGRID,5,,0.,0.,0.\nGRID,6,,-1.,0.,0.\nRBE2,7,6,345,5\n",
  ]
  expect run(models, each("--mate b:f=c:f", "--mate a:f=b:f --mate a:f=c:f")) == stopped(
    1,
    "point 5 of c can't be joined to point 1 of b: component 3 would be dependent in both rigid element 7 of c and rigid element 1 of b",
  )
}

test "of a deck's overlapping elements, a refusal names the first and a warning the last"
    with scenarios {
  overlapping = "{on_face}GRID,2\nRBE2,5,2,3,1\nRBE2,6,2,3,1\n"
  expect run([overlapping, "{on_face}GRID,2\nRBE2,7,2,3,1\n"], mated).messages
    .ends_with("dependent in both rigid element 7 of b and rigid element 5 of a\n")
  expect run([overlapping, "{on_face}SPC1,1,3,1\n"], mated).messages
    .ends_with("where it's dependent in rigid element 6\n")
}

test "rigid elements may share a joined point if no component depends on both" with scenarios {
  ended = run(
    [
      "{on_face}GRID,2,,1.,0.,0.\nRBE2,1,2,123,1\n",
      "{on_face}GRID,2,,-1.,0.,0.\nGRID,3,,0.,1.,0.\nRBE2,1,2,456,1\nRBE2,2,1,123456,3\n",
    ],
    mated,
  )
  expect ended.exit_code == 0
  expect ended.map == """
    deck,kind,old,new,change,joined_deck,joined_old
    a,point,1,1,kept,,
    a,point,2,2,kept,,
    a,element,1,1,kept,,
    b,point,1,1,joined,a,1
    b,point,2,4,renumbered,,
    b,point,3,3,kept,,
    b,element,1,3,renumbered,,
    b,element,2,2,kept,,

    """
}

const tripod = "GRID,1,,0.,0.,1.\nGRID,2,,1.,0.,0.\nGRID,3,,0.,1.,0.\nGRID,4,,-1.,0.,0.\n"

test "an RBE3's point 123 is renumbered, and its components 123 aren't" with scenarios {
  ended = run([
    "GRID,1,,5.,0.,0.\nGRID,123,,6.,0.,0.\nCONM2,1,1,,5.\n",
    tripod.replace("GRID,4", "GRID,123") + "RBE3,1,,1,123,1.,123,2,3\n,123\nCONM2,2,1,,40.\n",
  ])
  expect ended.exit_code == 0 and ended.messages == ""
  expect ended.deck == """
    BEGIN BULK
    $
    $ ---- a ----
    GRID    1               5.      0.      0.
    GRID    123             6.      0.      0.
    CONM2   1       1               5.
    $
    $ ---- b ----
    GRID    124             0.      0.      1.
    GRID    2               1.      0.      0.
    GRID    3               0.      1.      0.
    GRID    125             -1.     0.      0.
    RBE3    3               124     123     1.      123     2       3
    +       125
    CONM2   2       124             40.
    ENDDATA

    """
}

test "an RBE3's groups, UM and ALPHA are written in their places" with scenarios {
  ended = run([
    "GRID,1,,5.,0.,0.\nGRID,3,,6.,0.,0.\nGRID,4,,7.,0.,0.\n",
    "{tripod}RBE3,7,,1,123456,1.,123,2,3\n,,2.5,3,4\n,UM,1,123,2,3,3,3\n,,4,3\n,ALPHA,2.3-5,20.\n",
  ])
  expect ended.exit_code == 0 and ended.messages == ""
  expect ended.deck == """
    BEGIN BULK
    $
    $ ---- a ----
    GRID    1               5.      0.      0.
    GRID    3               6.      0.      0.
    GRID    4               7.      0.      0.
    $
    $ ---- b ----
    GRID    5               0.      0.      1.
    GRID    2               1.      0.      0.
    GRID    6               0.      1.      0.
    GRID    7               -1.     0.      0.
    RBE3    7               5       123456  1.      123     2       6
    +               2.5     3       7
    +       UM      5       123     2       3       6       3
    +               7       3
    +       ALPHA   2.3-5   20.
    ENDDATA

    """
}

test "an RBE3 may hang a mass on a joined point" with scenarios {
  ended = run(
    ["$FACE f 8\nGRID,8,,1.,0.,0.\n", "$FACE f 2\n{tripod}RBE3,1,,1,123,1.,123,2,3\n,4\n"],
    mated,
  )
  expect ended.exit_code == 0
  expect ended.deck == """
    BEGIN BULK
    $
    $ ---- a ----
    GRID    8               1.      0.      0.
    $FACE a:f 8
    $
    $ ---- b ----
    GRID    1               0.      0.      1.
    GRID    3               0.      1.      0.
    GRID    4               -1.     0.      0.
    RBE3    1               1       123     1.      123     8       3
    +       4
    $FACE b:f 8
    ENDDATA

    """
}

test "a long weight makes an RBE3 wide, and ALPHA still starts a row" with scenarios {
  ended = run(["{tripod}RBE3,1,,1,123,.333333333,123,2,3\n,1.,123,4\n,ALPHA,2.3-5\n"])
  expect ended.exit_code == 0 and ended.messages == ""
  expect ended.deck == """
    BEGIN BULK
    $
    $ ---- a ----
    GRID    1               0.      0.      1.
    GRID    2               1.      0.      0.
    GRID    3               0.      1.      0.
    GRID    4               -1.     0.      0.
    RBE3*   1                               1               123
    *       .333333333      123             2               3
    *       1.              123             4
    *
    *       ALPHA           2.3-5
    *
    ENDDATA

    """
}

test "an RBE3 is numbered with the elements" with scenarios {
  ended = run(["GRID,1,,5.,0.,0.\nCONM2,6,1,,5.\n", "{tripod}RBE3,6,,1,123,1.,123,2,3\n,4\n"])
  expect ended.exit_code == 0 and ended.messages == ""
  expect ended.map == """
    deck,kind,old,new,change,joined_deck,joined_old
    a,point,1,1,kept,,
    a,element,6,6,kept,,
    b,point,1,5,renumbered,,
    b,point,2,2,kept,,
    b,point,3,3,kept,,
    b,point,4,4,kept,,
    b,element,6,7,renumbered,,

    """
}

test "a faulty RBE3 is refused with its file and line" with scenarios {
  (rest, message) = each(
    ("2.,123\n,2,3,4", `RBE3: field 8 should be a point's number, but is "2."`),
    ("2,3\n,4\n,UM,2,12,3", "RBE3: its UM ends with half a pair"),
    ("2,3\n,UM,9,1", "RBE3 1 refers to point 9, which this deck doesn't define"),
  )
  expect run(["{tripod}RBE3,1,,1,123,1.,123,{rest}\n"]) == stopped(1, "a.bdf:5: {message}")
}
