// These tests run the real main on a simulated machine.
import server/scenarios { CommandResult, read_file, run_command, write_file }

const mass = "GRID,1\nCONM2,1,1,,9.\n"

fn with_tool(scene: fn()) {
  scenarios.run(
    main,
    autostart: false,
    files: [("a.bdf", mass), ("b.bdf", mass), ("out", "old deck"), ("map", "old map")],
    scene,
  )
}

// Expects a run to stop with this message, and to change no file.
fn expect_failure(arguments: Str, exit_code: Int, message: Str) {
  expect run_command(arguments) == CommandResult { exit_code, stderr: "deckjoin: {message}\n" }
  expect read_file("out") == "old deck"
  expect read_file("map") == "old map"
  expect read_file("a.bdf") == mass
}

// Both decks have points at x = 0, 1 and 2, and only the first two are on their faces.
fn write_rails(second_x: Str) {
  write_file("left.bdf", "$FACE end 1 2\nGRID,1\nGRID,2,,1.\nGRID,3,,2.\n")
  write_file(
    "right.bdf",
    "$FACE end 7 8\nGRID,7\nGRID,8,,{second_x}\nGRID,3,,2.\nRBE2,1,3,123,7,8\n",
  )
}

const rails = "left.bdf right.bdf -o out -m map"

test "faces are only joined when they're mated" with scenarios {
  with_tool(() => {
    write_rails("1.00005")
    expect run_command(rails) == CommandResult {}
    expect read_file("out")?.contains("RBE2    1       9       123     7       8\n") == true

    expect run_command("{rails} --mate left:end=right:end") == CommandResult {
      stderr: "deckjoin: left:end=right:end: joined 2 pairs of points, at most 5e-05 apart\n",
    }

    expect read_file("out")?.contains("RBE2    1       9       123     1       2\n") == true
    expect read_file("map")?.contains("right,point,8,2,joined,left,2\n") == true
  })
}

test "points with no partner get a warning, and the tolerance can be changed" with scenarios {
  with_tool(() => {
    write_rails("1.01")
    expect run_command("{rails} --mate left:end=right:end") == CommandResult {
      stderr: """
        deckjoin: left:end=right:end: joined 1 pair of points, at most 0 apart
        deckjoin: warning: left:end has no partner there for point 2
        deckjoin: warning: right:end has no partner there for point 8

        """,
    }

    expect run_command("{rails} --mate left:end=right:end -t 0.02") == CommandResult {
      stderr: "deckjoin: left:end=right:end: joined 2 pairs of points, at most 0.01 apart\n",
    }

    expect run_command("{rails} --tolerance=-1").exit_code == 2
  })
}

test "mates that can't be made" with scenarios {
  with_tool(() => {
    write_rails("1.")
    expect_failure(
      "{rails} --mate left:end",
      2,
      "--mate left:end: it should be DECK:FACE=DECK:FACE",
    )
    expect_failure(
      "{rails} --mate left:end=x:end",
      2,
      "--mate left:end=x:end: no deck is called x (there's left, right)",
    )
    expect_failure(
      "{rails} --mate left:x=right:end",
      2,
      "--mate left:x=right:end: left has no face called x (it has end)",
    )
    expect_failure(
      "{rails} --mate left:end=left:end",
      2,
      "--mate left:end=left:end: the faces have to be in different decks",
    )
    expect_failure(
      "{rails} --mate left:end=right:end -t 5",
      1,
      "point 1 of left is within the tolerance of both point 7 and point 8 of right",
    )
  })
}

test "a joined deck can be mated in its turn" with scenarios {
  with_tool(() => {
    write_rails("1.")
    write_file("third.bdf", "$FACE end 1 2\nGRID,1,,1.\nGRID,2\n")
    expect run_command("{rails} --mate left:end=right:end").exit_code == 0
    expect run_command("out third.bdf -o all -m map --mate out:right:end=third:end").exit_code == 0
    expect read_file("all")?.contains("$FACE third:end 2 1\n") == true
  })
}

test "a mate needs a face on each side" with scenarios {
  with_tool(() => {
    command = "a.bdf b.bdf -o out -m map --mate"
    expect_failure("{command} a=b", 2, "--mate a=b: it should be DECK:FACE=DECK:FACE")
    expect_failure(
      "{command} a:x=b:x",
      2,
      "--mate a:x=b:x: a has no face called x (it has no $FACE lines)",
    )
  })
}

test "a warning counts the points with no partner that it doesn't list" with scenarios {
  with_tool(() => {
    write_file(
      "a.bdf",
      "$FACE f 1 THRU 13\n" + List.filled_by(13, x => "GRID,{x + 1},,{x}.\n").join(""),
    )
    write_file("b.bdf", "$FACE f 1\nGRID,1\n")
    expect run_command("a.bdf b.bdf -o out -m map --mate a:f=b:f").stderr
      .ends_with("a:f has no partner there for points 2, 3, 4, 5, 6, 7, 8, 9, 10, 11 and 2 more\n")
  })
}

const mated = "a.bdf b.bdf --mate a:f=b:f -o out -m map"

test "a joined point can't depend on two decks' rigid elements" with scenarios {
  with_tool(() => {
    write_file("hub.bdf", "$FACE f 1\nGRID,1,,0.,0.,0.\n")
    write_file("b.bdf", "$FACE f 1\nGRID,1,,0.,0.,0.\nGRID,2,,1.,0.,0.\nRBE2,1,2,123,1\n")
    write_file("c.bdf", "$FACE f 5\nGRID,5,,0.,0.,0.\nGRID,6,,-1.,0.,0.\nRBE2,7,6,345,5\n")
    for options in ["--mate b:f=c:f", "--mate hub:f=b:f --mate hub:f=c:f"] {
      expect_failure(
        "hub.bdf b.bdf c.bdf {options} -o out -m map",
        1,
        "point 5 of c can't be joined to point 1 of b: component 3 would be dependent in both rigid element 7 of c and rigid element 1 of b",
      )
    }
  })
}

test "rigid elements may share a joined point if no component depends on both" with scenarios {
  with_tool(() => {
    start = "$FACE f 1\nGRID,1,,0.,0.,0.\n"
    write_file("a.bdf", "{start}GRID,2,,1.,0.,0.\nRBE2,1,2,123,1\n")
    write_file(
      "b.bdf",
      "{start}GRID,2,,-1.,0.,0.\nGRID,3,,0.,1.,0.\nRBE2,1,2,456,1\nRBE2,2,1,123456,3\n",
    )
    expect run_command(mated).exit_code == 0
    expect read_file("map") == """
      deck,kind,old,new,change,joined_deck,joined_old
      a,point,1,1,kept,,
      a,point,2,2,kept,,
      a,element,1,1,kept,,
      b,point,1,1,joined,a,1
      b,point,2,4,renumbered,,
      b,point,3,3,kept,,
      b,element,1,3,renumbered,,
      b,element,2,2,kept,,

      """
  })
}

// Returns a deck whose point has a cylindrical CD about the basic z axis.
fn on_cylinder(position: Str, toward_x: Str) -> Text {
  "$FACE f 1\nGRID,1,,{position},1\nCORD2C,1,,0.,0.,0.,0.,0.,1.\n,{toward_x}\n"
}

test "points with opposite radial directions aren't joined" with scenarios {
  with_tool(() => {
    write_file("b.bdf", on_cylinder(".00002,0.,0.", "1.,0.,0."))
    write_file("c.bdf", on_cylinder("-.00002,0.,0.", "1.,0.,0."))
    expect_failure(
      "b.bdf c.bdf --mate b:f=c:f -o out -m map",
      1,
      "point 1 of c can't be joined to point 1 of b: their displacement directions (CD) differ by more than one degree",
    )
  })
}

test "points whose radial directions agree are joined, wherever theta starts" with scenarios {
  with_tool(() => {
    write_file("a.bdf", on_cylinder("2.,0.,0.", "1.,0.,0."))
    write_file("b.bdf", on_cylinder("2.,.00008,0.", "0.,1.,0."))
    expect run_command(mated).exit_code == 0
    expect read_file("map") == """
      deck,kind,old,new,change,joined_deck,joined_old
      a,point,1,1,kept,,
      a,frame,1,1,kept,,
      b,point,1,1,joined,a,1
      b,frame,1,2,renumbered,,

      """
  })
}

const tripod = "GRID,1,,0.,0.,1.\nGRID,2,,1.,0.,0.\nGRID,3,,0.,1.,0.\nGRID,4,,-1.,0.,0.\n"

test "an RBE3's point 123 is renumbered, and its components 123 aren't" with scenarios {
  with_tool(() => {
    write_file("a.bdf", "GRID,1,,5.,0.,0.\nGRID,123,,6.,0.,0.\nCONM2,1,1,,5.\n")
    write_file(
      "b.bdf",
      tripod.replace("GRID,4", "GRID,123") + "RBE3,1,,1,123,1.,123,2,3\n,123\nCONM2,2,1,,40.\n",
    )
    expect run_command("a.bdf b.bdf -o out -m map") == CommandResult {}
    expect read_file("out") == """
      BEGIN BULK
      $
      $ ---- a ----
      GRID    1               5.      0.      0.
      GRID    123             6.      0.      0.
      CONM2   1       1               5.
      $
      $ ---- b ----
      GRID    124             0.      0.      1.
      GRID    2               1.      0.      0.
      GRID    3               0.      1.      0.
      GRID    125             -1.     0.      0.
      RBE3    3               124     123     1.      123     2       3
      +       125
      CONM2   2       124             40.
      ENDDATA

      """
  })
}

test "an RBE3's groups, UM and ALPHA are written in their places" with scenarios {
  with_tool(() => {
    write_file("a.bdf", "GRID,1,,5.,0.,0.\nGRID,3,,6.,0.,0.\nGRID,4,,7.,0.,0.\n")
    write_file(
      "b.bdf",
      "{tripod}RBE3,7,,1,123456,1.,123,2,3\n,,2.5,3,4\n,UM,1,123,2,3,3,3\n,,4,3\n,ALPHA,2.3-5,20.\n",
    )
    expect run_command("a.bdf b.bdf -o out -m map") == CommandResult {}
    expect read_file("out") == """
      BEGIN BULK
      $
      $ ---- a ----
      GRID    1               5.      0.      0.
      GRID    3               6.      0.      0.
      GRID    4               7.      0.      0.
      $
      $ ---- b ----
      GRID    5               0.      0.      1.
      GRID    2               1.      0.      0.
      GRID    6               0.      1.      0.
      GRID    7               -1.     0.      0.
      RBE3    7               5       123456  1.      123     2       6
      +               2.5     3       7
      +       UM      5       123     2       3       6       3
      +               7       3
      +       ALPHA   2.3-5   20.
      ENDDATA

      """
  })
}

test "an RBE3 may hang a mass on a joined point" with scenarios {
  with_tool(() => {
    write_file("a.bdf", "$FACE f 8\nGRID,8,,1.,0.,0.\n")
    write_file("b.bdf", "$FACE f 2\n{tripod}RBE3,1,,1,123,1.,123,2,3\n,4\n")
    expect run_command(mated).exit_code == 0
    expect read_file("out") == """
      BEGIN BULK
      $
      $ ---- a ----
      GRID    8               1.      0.      0.
      $FACE a:f 8
      $
      $ ---- b ----
      GRID    1               0.      0.      1.
      GRID    3               0.      1.      0.
      GRID    4               -1.     0.      0.
      RBE3    1               1       123     1.      123     8       3
      +       4
      $FACE b:f 8
      ENDDATA

      """
  })
}

test "a long weight makes an RBE3 wide, and ALPHA still starts a row" with scenarios {
  with_tool(() => {
    write_file("a.bdf", "{tripod}RBE3,1,,1,123,.333333333,123,2,3\n,1.,123,4\n,ALPHA,2.3-5\n")
    expect run_command("a.bdf -o out -m map") == CommandResult {}
    expect read_file("out") == """
      BEGIN BULK
      $
      $ ---- a ----
      GRID    1               0.      0.      1.
      GRID    2               1.      0.      0.
      GRID    3               0.      1.      0.
      GRID    4               -1.     0.      0.
      RBE3*   1                               1               123
      *       .333333333      123             2               3
      *       1.              123             4
      *
      *       ALPHA           2.3-5
      *
      ENDDATA

      """
  })
}

test "an RBE3 is numbered with the elements" with scenarios {
  with_tool(() => {
    write_file("a.bdf", "GRID,1,,5.,0.,0.\nCONM2,6,1,,5.\n")
    write_file("b.bdf", "{tripod}RBE3,6,,1,123,1.,123,2,3\n,4\n")
    expect run_command("a.bdf b.bdf -o out -m map") == CommandResult {}
    expect read_file("map") == """
      deck,kind,old,new,change,joined_deck,joined_old
      a,point,1,1,kept,,
      a,element,6,6,kept,,
      b,point,1,5,renumbered,,
      b,point,2,2,kept,,
      b,point,3,3,kept,,
      b,point,4,4,kept,,
      b,element,6,7,renumbered,,

      """
  })
}

test "a faulty RBE3 is refused with its file and line" with scenarios {
  (rest, message) = each(
    ("2.,123\n,2,3,4", `RBE3: field 8 should be a point's number, but is "2."`),
    ("2,3\n,4\n,UM,2,12,3", "RBE3: its UM ends with half a pair"),
    ("2,3\n,UM,9,1", "RBE3 1 refers to point 9, which this deck doesn't define"),
  )
  with_tool(() => {
    write_file("b.bdf", "{tripod}RBE3,1,,1,123,1.,123,{rest}\n")
    expect_failure("b.bdf -o out -m map", 1, "b.bdf:5: {message}")
  })
}

// Expects a deck to be refused when its face is mated to one point, which is at `target`.
fn expect_refused_move(target: Str, deck: Str, options: Str, message: Str) {
  with_tool(() => {
    write_file("hub.bdf", "$FACE f 1\nGRID,1,,{target}\n")
    write_file("b.bdf", deck)
    expect_failure("hub.bdf b.bdf --mate hub:f=b:f -o out -m map {options}", 1, message)
  })
}

test "joining can't swing a bush's stiff axis" with scenarios {
  deck = """
    $FACE f 1
    GRID,1,,0.,0.,0.
    GRID,2,,.2,0.,0.
    CBUSH,1,1,1,2,0.,0.,1.
    PBUSH,1,K,1.+6,10.,10.
    """
  message = "CBUSH 1 of b: joining would change the vector between its points by more than half"
  expect_refused_move(".2,.3,0.", deck, "--tolerance 0.5", message)
}

test "joining can't push a solid's tip through its base" with scenarios {
  deck = """
    $FACE f 4
    GRID,1,,0.,0.,0.
    GRID,2,,5.,0.,0.
    GRID,3,,0.,5.,0.
    GRID,4,,1.,1.,.2
    CTETRA,1,1,1,2,3,4
    PSOLID,1,1
    MAT1,1,7.+4,,.3
    """
  message = "CTETRA 1 of b: joining would change the volume at its point 1 by more than half"
  expect_refused_move("1.,1.,-.1", deck, "--tolerance 0.5", message)
}

test "joining can't turn a shell over" with scenarios {
  deck = """
    $FACE f 3
    GRID,1,,0.,0.,0.
    GRID,2,,4.,0.,0.
    GRID,3,,2.,.2,0.
    CTRIA3,1,1,1,2,3
    PSHELL,1,1,.1
    MAT1,1,7.+4,,.3
    """
  message = "CTRIA3 1 of b: joining would change the area vector at its point 1 by more than half"
  expect_refused_move("2.,-.1,0.", deck, "--tolerance 0.5", message)
}

test "a rod may move whole, and a bush with a CID or an RBE2 may have any length" with scenarios {
  with_tool(() => {
    write_file("a.bdf", "$FACE f 1 2\nGRID,1,,0.,.3,0.\nGRID,2,,.55,.3,0.\n")
    write_file(
      "b.bdf",
      """
        $FACE f 1 2
        GRID,1,,0.,0.,0.
        GRID,2,,.55,0.,0.
        GRID,3,,-10.,0.,0.
        GRID,4,,0.,0.,0.
        GRID,5,,.55,.3,0.
        CROD,1,1,1,2
        CROD,2,1,1,3
        CBUSH,3,2,1,4,,,,0
        RBE2,4,2,123456,5
        PROD,1,1,1.
        PBUSH,2,K,1.+6
        MAT1,1,7.+4,,.3
        """,
    )
    expect run_command("{mated} --tolerance 0.5").exit_code == 0
    expect read_file("out") == """
      BEGIN BULK
      $
      $ ---- a ----
      GRID    1               0.      .3      0.
      GRID    2               .55     .3      0.
      $FACE a:f 1 2
      $
      $ ---- b ----
      GRID    3               -10.    0.      0.
      GRID    4               0.      0.      0.
      GRID    5               .55     .3      0.
      CROD    1       1       1       2
      CROD    2       1       1       3
      CBUSH   3       2       1       4                               0
      RBE2    4       2       123456  5
      PROD    1       1       1.
      PBUSH   2       K       1.+6
      MAT1    1       7.+4            .3
      $FACE b:f 1 2
      ENDDATA

      """
  })
}

const about_z = "CORD2C,1,,0.,0.,0.,0.,0.,1.\n,1.,0.,0.\n"

test "joining can't reverse a radial force" with scenarios {
  deck = "$FACE f 1\n{about_z}GRID,1,,4.-5,0.,0.\nFORCE,1,1,1,100.,1.,0.,0.\n"
  message = "FORCE 1 of b: joining would turn its vector at point 1 by more than one degree"
  expect_refused_move("-4.-5,0.,0.", deck, "", message)
}

test "an axial force, and cards that are far from the axis, are joined" with scenarios {
  with_tool(() => {
    write_file("a.bdf", "$FACE f 1 2\nGRID,1,,-4.-5,0.,0.\nGRID,2,,2.,5.-5,0.\n")
    write_file(
      "b.bdf",
      """
        $FACE f 1 2
        {about_z}GRID,1,,4.-5,0.,0.
        GRID,2,,2.,0.,0.
        FORCE,1,1,1,100.,0.,0.,1.
        MOMENT,1,2,1,5.,1.,0.,0.
        CONM2,1,2,1,40.,.1
        """,
    )
    expect run_command(mated).exit_code == 0
    expect read_file("out") == """
      BEGIN BULK
      $
      $ ---- a ----
      GRID    1               -4.-5   0.      0.
      GRID    2               2.      5.-5    0.
      $FACE a:f 1 2
      $
      $ ---- b ----
      CORD2C  1               0.      0.      0.      0.      0.      1.
      +       1.      0.      0.
      FORCE   1       1       1       100.    0.      0.      1.
      MOMENT  1       2       1       5.      1.      0.      0.
      CONM2   1       2       1       40.     .1
      $FACE b:f 1 2
      ENDDATA

      """
  })
}

test "points that are exactly the tolerance apart are joined" with scenarios {
  with_tool(() => {
    face = "$FACE f 1 2 3\n"
    write_file("a.bdf", "{face}GRID,1,,2.,0.,0.\nGRID,2,,123.4567,0.,0.\nGRID,3,,5.,0.,0.\n")
    write_file(
      "b.bdf",
      "{face}GRID,1,,2.0001,0.,0.\nGRID,2,,123.4568,0.,0.\nGRID,3,,5.000101,0.,0.\n",
    )
    expect run_command(mated).exit_code == 0
    expect read_file("out") == """
      BEGIN BULK
      $
      $ ---- a ----
      GRID    1               2.      0.      0.
      GRID    2               123.45670.      0.
      GRID    3               5.      0.      0.
      $FACE a:f 1 2 3
      $
      $ ---- b ----
      GRID    4               5.0001010.      0.
      $FACE b:f 1 2 4
      ENDDATA

      """
  })
}
