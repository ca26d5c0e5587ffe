// Load sets and constraint sets, and the options that join them.
import server/scenarios
import ./runner { run, stopped }
import ./samples { force, lunar, on_face, origin, turned }

test "pressures and combinations follow what was renumbered" with scenarios {
  panel = """
    GRID,1,,0.,0.,1.
    GRID,2,,1.,0.,1.
    GRID,3,,0.,1.,1.
    GRID,4,,1.,1.,1.
    CTRIA3,4,1,2,4,3
    CTRIA3,2,1,1,2,3
    CONM2,3,4,,1.
    PSHELL,1,1,.01
    MAT1,1,7.+10,,.3
    PLOAD4,1,2,2.+5,,,,THRU,9
    LOAD,6,1.,1.5,1
    SPC1,1,3,1
    SPCADD,5,1
    """
  ended = run(["{origin}CONM2,2,1,,5.\n{force(1)}SPC1,1,123,1\n", panel])
  expect ended.exit_code == 0
  expect ended.deck == """
    BEGIN BULK
    $
    $ ---- a ----
    GRID    1               0.      0.      0.
    CONM2   2       1               5.
    FORCE   1       1               10.     1.      0.      0.
    SPC1    1       123     1
    $
    $ ---- b ----
    GRID    5               0.      0.      1.
    GRID    2               1.      0.      1.
    GRID    3               0.      1.      1.
    GRID    4               1.      1.      1.
    CTRIA3  4       1       2       4       3
    CTRIA3  5       1       5       2       3
    CONM2   3       4               1.
    PSHELL  1       1       .01
    MAT1    1       7.+10           .3
    PLOAD4  7       5       2.+5
    PLOAD4  7       4       2.+5
    LOAD    6       1.      1.5     7
    SPC1    6       3       5
    SPCADD  5       6
    ENDDATA

    """
}

test "joined sets take the number that the earliest gets, and collide with nothing" with scenarios {
  start = "{origin}{force(1)}SPC1,3,1,1\n"
  ended = run(
    [start, "{start}SPC1,8,2,1\n", "{start}{force(4)}SPC1,8,2,1\n"],
    "--load b:1=c:4 --constraint b:8=c:3 --constraint c:3=a:3",
  )
  expect ended.exit_code == 0
  expect ended.map == """
    deck,kind,old,new,change,joined_deck,joined_old
    a,point,1,1,kept,,
    a,load,1,1,kept,,
    a,constraint,3,3,kept,,
    b,point,1,2,renumbered,,
    b,load,1,5,renumbered,,
    b,constraint,3,9,renumbered,,
    b,constraint,8,3,joined,a,3
    c,point,1,3,renumbered,,
    c,load,1,6,renumbered,,
    c,load,4,5,joined,b,1
    c,constraint,3,3,joined,a,3
    c,constraint,8,8,kept,,

    """
  expect ended.messages == """
    warning: load set 1 of b is now 5, so case control has to select that
    warning: constraint set 3 of b is now 9, so case control has to select that
    warning: constraint set 8 of b is now 3, so case control has to select that
    warning: load set 1 of c is now 6, so case control has to select that
    warning: load set 4 of c is now 5, so case control has to select that

    """
}

const combined = "{origin}{force(1)}{force(2)}LOAD,9,1.,1.,1\nSPC1,3,1,1\nSPCADD,4,3\n"

test "a wrong option is reported ahead of a refusal" with scenarios {
  (option, reason) = each(
    ("--load a:1", "it should be DECK:SET=DECK:SET"),
    ("--load a=b", "it should be DECK:SET=DECK:SET"),
    ("--load a:=b:1", "it should be DECK:SET=DECK:SET"),
    ("--load a:1=b:1=a:2", "it should be DECK:SET=DECK:SET"),
    ("--load a:1.=b:1", "it should be DECK:SET=DECK:SET"),
    ("--load a:0=b:1", "it should be DECK:SET=DECK:SET"),
    ("--load a:1=x:1", "no deck is called x (there's a, b)"),
    ("--load a:1=b:3", "b has no load set 3"),
    ("--constraint a:1=b:3", "a has no constraint set 1"),
    ("--load a:1=a:2", "the sets have to be in different decks"),
    ("--constraint b:3=b:3", "the sets have to be in different decks"),
  )
  expect run([combined, combined], "--load a:9=b:9 {option}") == stopped(2, "{option}: {reason}")
}

test "a combination can't be joined, on either side" with scenarios {
  advice = "is a combination, so join its members"
  expect run([combined, combined], "--load a:9=b:1")
    == stopped(1, "load set 1 of b can't be joined to load set 9 of a: LOAD 9 of a {advice}")
  expect run([combined, combined], "--constraint a:3=b:4") == stopped(
    1,
    "constraint set 4 of b can't be joined to constraint set 3 of a: SPCADD 4 of b {advice}",
  )
}

test "a chain can't bring two sets of one deck together" with scenarios {
  message = "a chain of --load options would make one set of load set 1 and load set 2"
  models: List<Text> = [combined, combined, combined]
  expect run(models, "--load a:1=b:1 --load b:1=c:1 --load c:1=a:2") == stopped(1, "{message} of a")
  expect run(models, "--load a:1=b:1 --load a:1=b:2") == stopped(1, "{message} of b")
}

test "a joined case has all its loads and supports, and gravity once" with scenarios {
  ended = run(
    [
      "{on_face}{lunar(2)}{force(2)}SPC1,1,123,1\nSPC,1,1,5,.001\n",
      "{on_face}{turned}$ lunar gravity\nGRAV,7,5,.81,-2.,0.,0.\n{force(7)}"
        + "LOAD,9,1.,1.5,7\nSPC,1,1,34\nSPC,1,1,5,1.-3\n",
    ],
    "--mate a:f=b:f --load b:7=a:2 --constraint a:1=b:1",
  )
  expect ended.exit_code == 0
  expect ended.deck == """
    BEGIN BULK
    $
    $ ---- a ----
    GRID    1               0.      0.      0.
    GRAV    2               1.62    0.      0.      -1.
    FORCE   2       1               10.     1.      0.      0.
    SPC1    1       123     1
    SPC     1       1       5       .001
    $FACE a:f 1
    $
    $ ---- b ----
    CORD2R  5               0.      0.      0.      1.      0.      0.
    +       0.      0.      1.
    $ lunar gravity
    FORCE   2       1               10.     1.      0.      0.
    LOAD    9       1.      1.5     2
    SPC     1       1       34
    SPC     1       1       5       1.-3
    $FACE b:f 1
    ENDDATA

    """
}
