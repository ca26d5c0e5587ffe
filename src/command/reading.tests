// What's read of a deck, how its values are written, and how a fault in one is reported.
import server/scenarios
import ./runner { run, stopped }
import ./samples { mass, mated }

test "it warns of case control that's left out" with scenarios {
  ended = run([mass, "SPC = 1\nBEGIN BULK\n{mass}ENDDATA\n"])
  expect ended.exit_code == 0
  expect ended.messages == "warning: b.bdf: left out 1 line before BEGIN BULK or after ENDDATA\n"
}

test "a deck that was cut short is refused" with scenarios {
  expect run(["BEGIN BULK\nGRID,1,,0.,0.,1\n"]) == stopped(
    1,
    "a.bdf:1: BEGIN BULK has no ENDDATA after it, so the file may have been cut short",
  )
}

test "an old face after ENDDATA joins no points" with scenarios {
  points = "GRID,1,,0.,0.,0.\nGRID,2,,1.,0.,0.\n"
  ended = run(
    [
      "$FACE f 1\n{points}ENDDATA\n$FACE f 2\n$FACE SHEET PROPERTIES\n",
      "$FACE f 1 2\nBEGIN BULK\n{points}ENDDATA\n",
    ],
    mated,
  )
  expect ended.exit_code == 0
  expect ended.messages == """
    warning: a.bdf: left out 2 lines before BEGIN BULK or after ENDDATA
    a:f=b:f: joined 1 pair of points, at most 0 apart
    warning: b:f has no partner there for point 2

    """
  expect ended.deck == """
    BEGIN BULK
    $
    $ ---- a ----
    GRID    1               0.      0.      0.
    GRID    2               1.      0.      0.
    $FACE a:f 1
    $
    $ ---- b ----
    GRID    3               1.      0.      0.
    $FACE b:f 1 3
    ENDDATA

    """
}

test "prose that starts with $FACE is refused, and the message says what to write" with scenarios {
  expect run(["{mass}$FACE SHEET PROPERTIES\nENDDATA\n"]) == stopped(
    1,
    `a.bdf:3: $FACE SHEET: "PROPERTIES" should be a point's number ($ FACE, with a space, starts a plain comment)`,
  )

  ended = run(["{mass}$ FACE SHEET PROPERTIES\nENDDATA\n"])
  expect ended.exit_code == 0 and ended.messages == ""
  expect ended.deck.ends_with("\n$ FACE SHEET PROPERTIES\nENDDATA\n")
}

test "a narrow line can't follow half a wide row" with scenarios {
  expect run(["MAT1*,1,7.+10,,.3\n,2800.\n"]) == stopped(
    1,
    "a.bdf:2: this line is narrow, but the second half of a wide row has to start with *",
  )
}

test "a narrow line may follow a whole wide row, and a card may end after half" with scenarios {
  ended = run(["MAT1*,1,7.+10,,.3\n*,2800.\n,5.+8\nMAT1*,2,7.+10,,.3\n"])
  expect ended.exit_code == 0 and ended.messages == ""
  expect ended.deck == """
    BEGIN BULK
    $
    $ ---- a ----
    MAT1    1       7.+10           .3      2800.
    +       5.+8
    MAT1    2       7.+10           .3
    ENDDATA

    """
}

test "a value is respelled, or its card is widened, so that it keeps its digits" with scenarios {
  ended = run([
    "GRID,1,,2.5000000E+02,1.2345E-07,0.\nGRID,2,,1.2345678,0.,0.\nGRID,3,,0.30000000000000004,0.,0.\n",
  ])
  expect ended.exit_code == 0
  expect ended.deck == """
    BEGIN BULK
    $
    $ ---- a ----
    GRID    1               250.    1.2345-70.
    GRID*   2                               1.2345678       0.
    *       0.
    GRID*,3,,.30000000000000004,0.
    *,0.
    ENDDATA

    """
}
