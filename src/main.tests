// These tests run the real main on a simulated machine.
import server/scenarios { CommandResult, read_file, run_command, write_file }

const mass = "GRID,1\nCONM2,1,1,,9.\n"

fn with_tool(scene: fn()) {
  scenarios.run(
    main,
    autostart: false,
    files: [("a.bdf", mass), ("b.bdf", mass), ("out", "old deck"), ("map", "old map")],
    scene,
  )
}

// Expects a run to stop with this message, and to change no file.
fn expect_failure(arguments: Str, exit_code: Int, message: Str) {
  expect run_command(arguments) == CommandResult { exit_code, stderr: "deckjoin: {message}\n" }
  expect read_file("out") == "old deck"
  expect read_file("map") == "old map"
  expect read_file("a.bdf") == mass
}

const mated = "a.bdf b.bdf --mate a:f=b:f -o out -m map"

test "a joined point can't depend on two decks' rigid elements" with scenarios {
  with_tool(() => {
    write_file("hub.bdf", "$FACE f 1\nGRID,1,,0.,0.,0.\n")
    write_file("b.bdf", "$FACE f 1\nGRID,1,,0.,0.,0.\nGRID,2,,1.,0.,0.\nRBE2,1,2,123,1\n")
    write_file("c.bdf", "$FACE f 5\nGRID,5,,0.,0.,0.\nGRID,6,,-1.,0.,0.\nRBE2,7,6,345,5\n")
    for options in ["--mate b:f=c:f", "--mate hub:f=b:f --mate hub:f=c:f"] {
      expect_failure(
        "hub.bdf b.bdf c.bdf {options} -o out -m map",
        1,
        "point 5 of c can't be joined to point 1 of b: component 3 would be dependent in both rigid element 7 of c and rigid element 1 of b",
      )
    }
  })
}

test "rigid elements may share a joined point if no component depends on both" with scenarios {
  with_tool(() => {
    start = "$FACE f 1\nGRID,1,,0.,0.,0.\n"
    write_file("a.bdf", "{start}GRID,2,,1.,0.,0.\nRBE2,1,2,123,1\n")
    write_file(
      "b.bdf",
      "{start}GRID,2,,-1.,0.,0.\nGRID,3,,0.,1.,0.\nRBE2,1,2,456,1\nRBE2,2,1,123456,3\n",
    )
    expect run_command(mated).exit_code == 0
    expect read_file("map") == """
      deck,kind,old,new,change,joined_deck,joined_old
      a,point,1,1,kept,,
      a,point,2,2,kept,,
      a,element,1,1,kept,,
      b,point,1,1,joined,a,1
      b,point,2,4,renumbered,,
      b,point,3,3,kept,,
      b,element,1,3,renumbered,,
      b,element,2,2,kept,,

      """
  })
}

const tripod = "GRID,1,,0.,0.,1.\nGRID,2,,1.,0.,0.\nGRID,3,,0.,1.,0.\nGRID,4,,-1.,0.,0.\n"

test "an RBE3's point 123 is renumbered, and its components 123 aren't" with scenarios {
  with_tool(() => {
    write_file("a.bdf", "GRID,1,,5.,0.,0.\nGRID,123,,6.,0.,0.\nCONM2,1,1,,5.\n")
    write_file(
      "b.bdf",
      tripod.replace("GRID,4", "GRID,123") + "RBE3,1,,1,123,1.,123,2,3\n,123\nCONM2,2,1,,40.\n",
    )
    expect run_command("a.bdf b.bdf -o out -m map") == CommandResult {}
    expect read_file("out") == """
      BEGIN BULK
      $
      $ ---- a ----
      GRID    1               5.      0.      0.
      GRID    123             6.      0.      0.
      CONM2   1       1               5.
      $
      $ ---- b ----
      GRID    124             0.      0.      1.
      GRID    2               1.      0.      0.
      GRID    3               0.      1.      0.
      GRID    125             -1.     0.      0.
      RBE3    3               124     123     1.      123     2       3
      +       125
      CONM2   2       124             40.
      ENDDATA

      """
  })
}

test "an RBE3's groups, UM and ALPHA are written in their places" with scenarios {
  with_tool(() => {
    write_file("a.bdf", "GRID,1,,5.,0.,0.\nGRID,3,,6.,0.,0.\nGRID,4,,7.,0.,0.\n")
    write_file(
      "b.bdf",
      "{tripod}RBE3,7,,1,123456,1.,123,2,3\n,,2.5,3,4\n,UM,1,123,2,3,3,3\n,,4,3\n,ALPHA,2.3-5,20.\n",
    )
    expect run_command("a.bdf b.bdf -o out -m map") == CommandResult {}
    expect read_file("out") == """
      BEGIN BULK
      $
      $ ---- a ----
      GRID    1               5.      0.      0.
      GRID    3               6.      0.      0.
      GRID    4               7.      0.      0.
      $
      $ ---- b ----
      GRID    5               0.      0.      1.
      GRID    2               1.      0.      0.
      GRID    6               0.      1.      0.
      GRID    7               -1.     0.      0.
      RBE3    7               5       123456  1.      123     2       6
      +               2.5     3       7
      +       UM      5       123     2       3       6       3
      +               7       3
      +       ALPHA   2.3-5   20.
      ENDDATA

      """
  })
}

test "an RBE3 may hang a mass on a joined point" with scenarios {
  with_tool(() => {
    write_file("a.bdf", "$FACE f 8\nGRID,8,,1.,0.,0.\n")
    write_file("b.bdf", "$FACE f 2\n{tripod}RBE3,1,,1,123,1.,123,2,3\n,4\n")
    expect run_command(mated).exit_code == 0
    expect read_file("out") == """
      BEGIN BULK
      $
      $ ---- a ----
      GRID    8               1.      0.      0.
      $FACE a:f 8
      $
      $ ---- b ----
      GRID    1               0.      0.      1.
      GRID    3               0.      1.      0.
      GRID    4               -1.     0.      0.
      RBE3    1               1       123     1.      123     8       3
      +       4
      $FACE b:f 8
      ENDDATA

      """
  })
}

test "a long weight makes an RBE3 wide, and ALPHA still starts a row" with scenarios {
  with_tool(() => {
    write_file("a.bdf", "{tripod}RBE3,1,,1,123,.333333333,123,2,3\n,1.,123,4\n,ALPHA,2.3-5\n")
    expect run_command("a.bdf -o out -m map") == CommandResult {}
    expect read_file("out") == """
      BEGIN BULK
      $
      $ ---- a ----
      GRID    1               0.      0.      1.
      GRID    2               1.      0.      0.
      GRID    3               0.      1.      0.
      GRID    4               -1.     0.      0.
      RBE3*   1                               1               123
      *       .333333333      123             2               3
      *       1.              123             4
      *
      *       ALPHA           2.3-5
      *
      ENDDATA

      """
  })
}

test "an RBE3 is numbered with the elements" with scenarios {
  with_tool(() => {
    write_file("a.bdf", "GRID,1,,5.,0.,0.\nCONM2,6,1,,5.\n")
    write_file("b.bdf", "{tripod}RBE3,6,,1,123,1.,123,2,3\n,4\n")
    expect run_command("a.bdf b.bdf -o out -m map") == CommandResult {}
    expect read_file("map") == """
      deck,kind,old,new,change,joined_deck,joined_old
      a,point,1,1,kept,,
      a,element,6,6,kept,,
      b,point,1,5,renumbered,,
      b,point,2,2,kept,,
      b,point,3,3,kept,,
      b,point,4,4,kept,,
      b,element,6,7,renumbered,,

      """
  })
}

test "a faulty RBE3 is refused with its file and line" with scenarios {
  (rest, message) = each(
    ("2.,123\n,2,3,4", `RBE3: field 8 should be a point's number, but is "2."`),
    ("2,3\n,4\n,UM,2,12,3", "RBE3: its UM ends with half a pair"),
    ("2,3\n,UM,9,1", "RBE3 1 refers to point 9, which this deck doesn't define"),
  )
  with_tool(() => {
    write_file("b.bdf", "{tripod}RBE3,1,,1,123,1.,123,{rest}\n")
    expect_failure("b.bdf -o out -m map", 1, "b.bdf:5: {message}")
  })
}
