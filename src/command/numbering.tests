// Which numbers change, and how the deck and the map show that.
import server/scenarios
import ./runner { run, stopped }
import ./samples { mass }

test "it writes one deck and a map" with scenarios {
  ended = run([mass, mass])
  expect ended.exit_code == 0 and ended.messages == ""
  expect ended.deck == """
    BEGIN BULK
    $
    $ ---- a ----
    GRID    1
    CONM2   1       1               9.
    $
    $ ---- b ----
    GRID    2
    CONM2   2       2               9.
    ENDDATA

    """
  expect ended.map == """
    deck,kind,old,new,change,joined_deck,joined_old
    a,point,1,1,kept,,
    a,element,1,1,kept,,
    b,point,1,2,renumbered,,
    b,element,1,2,renumbered,,

    """
}

test "a reference to nothing isn't handed to another deck's point" with scenarios {
  expect run([mass, "GRID,2\nCONM2,1,1\n"])
    == stopped(1, "b.bdf:2: CONM2 1 refers to point 1, which this deck doesn't define")
}

test "sets that collide stay separate, with a warning" with scenarios {
  held = "GRID,1\nSPC1,1,1,1\nSPC1,1,2,1\n"
  ended = run([held, held])
  expect ended.messages
    == "warning: constraint set 1 of b is now 2, so case control has to select that\n"
  expect ended.deck.ends_with("SPC1    2       1       2\nSPC1    2       2       2\nENDDATA\n")
}
