// Runs the real main on decks that share their loads and supports.
import server/scenarios { CommandResult, read_file, run_command, write_file }
import ./main

data Run { exit_code: Int, messages: Text, deck: Text = "old deck", map: Text = "old map" }

// The decks are called a, b, c and d.
fn run(texts: [Text], options: Str = "") -> Run {
  var outcome = Run { exit_code: -1, messages: "" }
  scenarios.run(
    main.main,
    autostart: false,
    files: [("out", "old deck"), ("map", "old map")],
    () => {
      files = List.filled_by(texts.size, at => "{Char("abcd"[at])}.bdf")
      for at, text in texts { write_file(files[at], text) }
      ended = run_command("{files.join(" ")} -o out -m map {options}")
      outcome = Run {
        exit_code: ended.exit_code,
        messages: ended.stderr.replace("deckjoin: ", ""),
        deck: read_file("out") else panic("it's never removed"),
        map: read_file("map") else panic("it's never removed"),
      }
    },
  )

  outcome
}

// A run that stops changes no file.
fn stopped(exit_code: Int, message: Str) -> Run { Run { exit_code, messages: "{message}\n" } }

const origin = "GRID,1,,0.,0.,0.\n"

fn force(set: Int) -> Text { "FORCE,{set},1,,10.,1.,0.,0.\n" }

test "pressures and combinations follow what was renumbered" with scenarios {
  panel = """
    GRID,1,,0.,0.,1.
    GRID,2,,1.,0.,1.
    GRID,3,,0.,1.,1.
    GRID,4,,1.,1.,1.
    CTRIA3,4,1,2,4,3
    CTRIA3,2,1,1,2,3
    CONM2,3,4,,1.
    PSHELL,1,1,.01
    MAT1,1,7.+10,,.3
    PLOAD4,1,2,2.+5,,,,THRU,9
    LOAD,6,1.,1.5,1
    SPC1,1,3,1
    SPCADD,5,1
    """
  ended = run(["{origin}CONM2,2,1,,5.\n{force(1)}SPC1,1,123,1\n", panel])
  expect ended.exit_code == 0
  expect ended.deck == """
    BEGIN BULK
    $
    $ ---- a ----
    GRID    1               0.      0.      0.
    CONM2   2       1               5.
    FORCE   1       1               10.     1.      0.      0.
    SPC1    1       123     1
    $
    $ ---- b ----
    GRID    5               0.      0.      1.
    GRID    2               1.      0.      1.
    GRID    3               0.      1.      1.
    GRID    4               1.      1.      1.
    CTRIA3  4       1       2       4       3
    CTRIA3  5       1       5       2       3
    CONM2   3       4               1.
    PSHELL  1       1       .01
    MAT1    1       7.+10           .3
    PLOAD4  7       5       2.+5
    PLOAD4  7       4       2.+5
    LOAD    6       1.      1.5     7
    SPC1    6       3       5
    SPCADD  5       6
    ENDDATA

    """
}

test "joined sets take the number that the earliest gets, and collide with nothing" with scenarios {
  start = "{origin}{force(1)}SPC1,3,1,1\n"
  ended = run(
    [start, "{start}SPC1,8,2,1\n", "{start}{force(4)}SPC1,8,2,1\n"],
    "--load b:1=c:4 --constraint b:8=c:3 --constraint c:3=a:3",
  )
  expect ended.exit_code == 0
  expect ended.map == """
    deck,kind,old,new,change,joined_deck,joined_old
    a,point,1,1,kept,,
    a,load,1,1,kept,,
    a,constraint,3,3,kept,,
    b,point,1,2,renumbered,,
    b,load,1,5,renumbered,,
    b,constraint,3,9,renumbered,,
    b,constraint,8,3,joined,a,3
    c,point,1,3,renumbered,,
    c,load,1,6,renumbered,,
    c,load,4,5,joined,b,1
    c,constraint,3,3,joined,a,3
    c,constraint,8,8,kept,,

    """
  expect ended.messages == """
    warning: load set 1 of b is now 5, so case control has to select that
    warning: constraint set 3 of b is now 9, so case control has to select that
    warning: constraint set 8 of b is now 3, so case control has to select that
    warning: load set 1 of c is now 6, so case control has to select that
    warning: load set 4 of c is now 5, so case control has to select that

    """
}

const combined = "{origin}{force(1)}{force(2)}LOAD,9,1.,1.,1\nSPC1,3,1,1\nSPCADD,4,3\n"

test "a wrong option is reported ahead of a refusal" with scenarios {
  (option, reason) = each(
    ("--load a:1", "it should be DECK:SET=DECK:SET"),
    ("--load a=b", "it should be DECK:SET=DECK:SET"),
    ("--load a:=b:1", "it should be DECK:SET=DECK:SET"),
    ("--load a:1=b:1=a:2", "it should be DECK:SET=DECK:SET"),
    ("--load a:1.=b:1", "it should be DECK:SET=DECK:SET"),
    ("--load a:0=b:1", "it should be DECK:SET=DECK:SET"),
    ("--load a:1=x:1", "no deck is called x (there's a, b)"),
    ("--load a:1=b:3", "b has no load set 3"),
    ("--constraint a:1=b:3", "a has no constraint set 1"),
    ("--load a:1=a:2", "the sets have to be in different decks"),
    ("--constraint b:3=b:3", "the sets have to be in different decks"),
  )
  expect run([combined, combined], "--load a:9=b:9 {option}") == stopped(2, "{option}: {reason}")
}

test "a combination can't be joined, on either side" with scenarios {
  advice = "is a combination, so join its members"
  expect run([combined, combined], "--load a:9=b:1")
    == stopped(1, "load set 1 of b can't be joined to load set 9 of a: LOAD 9 of a {advice}")
  expect run([combined, combined], "--constraint a:3=b:4") == stopped(
    1,
    "constraint set 4 of b can't be joined to constraint set 3 of a: SPCADD 4 of b {advice}",
  )
}

test "a chain can't bring two sets of one deck together" with scenarios {
  message = "a chain of --load options would make one set of load set 1 and load set 2"
  models: List<Text> = [combined, combined, combined]
  expect run(models, "--load a:1=b:1 --load b:1=c:1 --load c:1=a:2") == stopped(1, "{message} of a")
  expect run(models, "--load a:1=b:1 --load a:1=b:2") == stopped(1, "{message} of b")
}

const on_face = "$FACE f 1\n{origin}"

// Its z is along basic x, and its x along basic z.
const turned = "CORD2R,5,,0.,0.,0.,1.,0.,0.\n,0.,0.,1.\n"

fn lunar(set: Int) -> Text { "GRAV,{set},,1.62,0.,0.,-1.\n" }

test "a joined case has all its loads and supports, and gravity once" with scenarios {
  ended = run(
    [
      "{on_face}{lunar(2)}{force(2)}SPC1,1,123,1\nSPC,1,1,5,.001\n",
      "{on_face}{turned}$ lunar gravity\nGRAV,7,5,.81,-2.,0.,0.\n{force(7)}"
        + "LOAD,9,1.,1.5,7\nSPC,1,1,34\nSPC,1,1,5,1.-3\n",
    ],
    "--mate a:f=b:f --load b:7=a:2 --constraint a:1=b:1",
  )
  expect ended.exit_code == 0
  expect ended.deck == """
    BEGIN BULK
    $
    $ ---- a ----
    GRID    1               0.      0.      0.
    GRAV    2               1.62    0.      0.      -1.
    FORCE   2       1               10.     1.      0.      0.
    SPC1    1       123     1
    SPC     1       1       5       .001
    $FACE a:f 1
    $
    $ ---- b ----
    CORD2R  5               0.      0.      0.      1.      0.      0.
    +       0.      0.      1.
    $ lunar gravity
    FORCE   2       1               10.     1.      0.      0.
    LOAD    9       1.      1.5     2
    SPC     1       1       34
    SPC     1       1       5       1.-3
    $FACE b:f 1
    ENDDATA

    """
}

test "gravity comes from the earliest deck that has any, and the others have to agree"
    with scenarios {
  options = "--load a:1=b:1 --load a:1=c:1"
  halves = "GRAV,1,,.81,0.,0.,-1.\n".repeat(2)
  ended = run(["{origin}{force(1)}", halves, lunar(1)], options)
  expect ended.deck.count("GRAV") == 2 and ended.deck.count(" .81 ") == 2

  sideways = "{origin}GRAV,1,,1.62,0.,-1.,0.\n"
  expect run(["{origin}{force(1)}", "{origin}{lunar(1)}", sideways], options) == stopped(
    1,
    "load set 1 of c can't be joined to load set 1 of b: their GRAV cards come to (0, -1.62, 0) and (0, 0, -1.62) in basic coordinates",
  )
}

test "gravity may differ by 0.0001 of the kept one's length, at any scale" with scenarios {
  scale = each("1.", "9810.", "1.+200", "1.-200")
  (direction, exit_code) = each(("3.,4.,.00049", 0), ("3.,4.,.00051", 1), ("-3.,-4.", 1))
  expect run(["GRAV,1,,{scale},3.,4.", "GRAV,1,,{scale},{direction}"], "--load a:1=b:1").exit_code
    == exit_code
}

test "each gravity is compared with the kept one, and not with its neighbor" with scenarios {
  models = ["1.", "1.00008", "1.00016"].map(scale => "GRAV,1,,{scale},1.")
  expect run(models, "--load a:1=b:1 --load b:1=c:1").messages
    .starts_with("load set 1 of c can't be joined to load set 1 of a: their GRAV")
}

test "a GRAV of zero is still a GRAV" with scenarios {
  expect run(["GRAV,1", "GRAV,1,,0.,1."], "--load a:1=b:1").deck.count("GRAV") == 1
  expect run(["GRAV,1", lunar(1)], "--load a:1=b:1").exit_code == 1
}

test "a rectangular system's origin doesn't matter, nor what it's defined in" with scenarios {
  systems = "CORD2R,8,7,2.,90.,0.,2.,90.,1.\n,3.,90.,0.\nCORD2C,7,,0.,0.,0.,0.,0.,1.\n,1.\n"
  expect run(["GRAV,1,,2.,0.,1.", "{systems}GRAV,1,8,2.,1."], "--load a:1=b:1").exit_code == 0
}

test "a GRAV that can't be worked out is only refused if it has to be compared" with scenarios {
  (system, scale, reason) = each(
    (turned.replace("2R", "2C"), "1.62", "line 1: coordinate system 5 is cylindrical"),
    (turned.replace("2R", "2S"), "1.62", "line 1: coordinate system 5 is spherical"),
    (copy "CORD2R,5,5", "1.62", "line 2: coordinate system 5 is defined in terms of itself"),
    (copy turned, "1.+999", "line 1: load set 1 has a coordinate that's too large"),
  )
  odd = "GRAV,1,5,{scale},-1.\n{system}"
  expect run([odd, "{origin}{force(1)}{lunar(2)}"], "--load a:1=b:1").exit_code == 0
  expect run([odd, lunar(1)], "--load a:1=b:1")
    == stopped(1, "the GRAV cards in load set 1 of a can't be compared: {reason}")
  expect run([lunar(1), odd], "--load a:1=b:1")
    == stopped(1, "the GRAV cards in load set 1 of b can't be compared: {reason}")
}

test "a LOAD may gain its first GRAV, but not another" with scenarios {
  other = "{origin}{lunar(2)}{force(2)}"
  load = "{origin}{force(2)}LOAD,10,1.,1.,1,1.,2\n"
  expect run(["{load}{force(1)}", other], "--load a:2=b:2").exit_code == 0
  expect run(["{load}{lunar(1)}", other], "--load a:1=b:2").exit_code == 0
  expect run(["{load}{lunar(1)}", other], "--load a:2=b:2") == stopped(
    1,
    "load set 2 of a can't be joined to load set 2 of b: LOAD 10 of a already reaches a GRAV, and would gain another",
  )
}

fn gained(load: Str) -> Text {
  "warning: {load} had no GRAV, and gains gravity through two or more members, which will add up\n"
}

test "a LOAD that gains gravity through two members is accepted, with a warning" with scenarios {
  ended = run(
    [
      "{origin}{force(1)}FORCE,2,1,,10.,0.,0.,1.\nLOAD,10,1.,1.,1,1.,2\n",
      "GRAV,1,,9.81,1.,0.,0.\nGRAV,2,,9.81,0.,0.,1.\n",
    ],
    "--load a:1=b:1 --load a:2=b:2",
  )
  expect ended.exit_code == 0 and ended.messages == gained("LOAD 10 of a")
  expect ended.deck == """
    BEGIN BULK
    $
    $ ---- a ----
    GRID    1               0.      0.      0.
    FORCE   1       1               10.     1.      0.      0.
    FORCE   2       1               10.     0.      0.      1.
    LOAD    10      1.      1.      1       1.      2
    $
    $ ---- b ----
    GRAV    1               9.81    1.      0.      0.
    GRAV    2               9.81    0.      0.      1.
    ENDDATA

    """
}

test "each such LOAD gets one warning, and no other gets any" with scenarios {
  loads = """
    LOAD,11,1.,1.,4,1.,1,1.,2
    ,1.,3
    LOAD,12,1.,1.,1,1.,4
    LOAD,13,1.,1.,1,1.,1
    LOAD,14,1.,1.,3,0.,2
    """
  ended = run(
    [
      "{lunar(1)}{lunar(2)}{lunar(3)}LOAD,10,1.,1.,1,1.,2\n",
      "{origin}{force(1)}{force(2)}{force(3)}{force(4)}{loads}",
    ],
    "--load a:1=b:1 --load a:2=b:2 --load a:3=b:3",
  )
  expect ended.exit_code == 0
  expect ended.messages == gained("LOAD 11 of b") + gained("LOAD 14 of b")
}

const supported = "--mate a:f=b:f --constraint a:1=b:4"

test "two decks can't hold a joined point at different values in one set" with scenarios {
  models: List<Text> = ["{on_face}SPC1,1,123,1\n", "{on_face}SPC,4,1,3,.002\nSPC,5,1,4\n"]
  expect run(models, supported) == stopped(
    1,
    "point 1 of b can't be joined to point 1 of a: component 3 has the SPC value .002 in constraint set 4 of b, but 0. in constraint set 1 of a",
  )

  options = each("--mate a:f=b:f", "--constraint a:1=b:4", "--mate a:f=b:f --constraint a:1=b:5")
  expect run(models, options).exit_code == 0
}

test "a support's values are compared as numbers, to the last digit" with scenarios {
  (a, b, exit_code) = each(
    ("", "-0.", 0),
    ("0", "0.+5", 0),
    ("10", ".1D2", 0),
    ("-.001", "-1.00-3", 0),
    ("-.001", ".001", 1),
    ("", "1.-999", 1),
    (".1", ".10000000000000000001", 1),
  )
  expect run(
    ["{on_face}SPC,1,1,3,{a}", "{on_face}GRID,2\nSPC,4,2,3,7.,1,35,{b}"],
    supported,
  ).exit_code == exit_code
}

test "a deck's own two values are left to it, unless another deck holds that component"
    with scenarios {
  twice = "{on_face}SPC,1,1,3,1.,1,3,2.\n"
  expect run([twice, "{on_face}SPC,4,1,2,1."], supported).exit_code == 0
  expect run([twice, "{on_face}SPC,4,1,3,{each("1.", "2.")}"], supported).exit_code == 1
}

test "supports in different members of an SPCADD are left to the solver" with scenarios {
  ended = run(
    ["{on_face}SPC1,1,1,1\nSPC1,2,3,1\nSPCADD,3,1,2\n", "{on_face}SPC,1,1,3,.002\n"],
    "--mate a:f=b:f --constraint a:1=b:1",
  )
  expect ended.exit_code == 0 and ended.messages == one_pair
}

const spider = "{on_face}GRID,2,,1.,0.,0.\nRBE2,1,2,123,1\nSPC1,1,123456,2\n"
const pinned = "{on_face}SPC1,4,3,1\n"
const one_pair = "a:f=b:f: joined 1 pair of points, at most 0 apart\n"

fn clash(held: Str, rigid: Str) -> Text {
  "constraint set 4 of {held} holds component 3 of point 1, which is joined to point 1 of {rigid}, where it's dependent in rigid element 1"
}

test "a joined set can't hold what's dependent in another deck" with scenarios {
  expect run([spider, pinned], supported) == stopped(1, clash("b", "a"))
  expect run([pinned, spider], "--mate a:f=b:f --constraint a:4=b:1") == stopped(1, clash("a", "b"))
}

test "any other set that holds what's dependent in another deck gets a warning" with scenarios {
  ended = run([spider, pinned], "--mate a:f=b:f")
  expect ended.exit_code == 0
  expect ended.messages == "{one_pair}warning: {clash("b", "a")}\n"
  expect ended.map == """
    deck,kind,old,new,change,joined_deck,joined_old
    a,point,1,1,kept,,
    a,point,2,2,kept,,
    a,element,1,1,kept,,
    a,constraint,1,1,kept,,
    b,point,1,1,joined,a,1
    b,constraint,4,4,kept,,

    """
}

test "a support on what's dependent in another deck's RBE3 is refused or warned of too"
    with scenarios {
  (fields, is_dependent) = each(
    ("1,123,1.,123,2", true),
    ("2,123,1.,123,1\n,UM,1,123", true),
    ("2,123,1.,123,1", false),
    ("1,123,1.,123,2\n,UM,2,123", false),
  )
  models: List<Text> = ["{on_face}GRID,2,,1.\nRBE3,1,,{fields}\nSPC1,1,456,2\n", pinned]
  (apart, joined) = (run(models, "--mate a:f=b:f"), run(models, supported))

  expect apart.exit_code == 0
  if is_dependent {
    expect apart.messages == "{one_pair}warning: {clash("b", "a")}\n"
    expect joined == stopped(1, clash("b", "a"))
  } else {
    expect apart.messages == one_pair
    expect joined.exit_code == 0 and not joined.messages.contains("dependent")
  }
}

test "that warning counts the set's other points" with scenarios {
  edge = "$FACE f 1 2 3\n{origin}GRID,2,,1.\nGRID,3,,2.\n"
  ended =
    run(["{edge}GRID,4\nRBE2,1,4,345,1,2,3", "{edge}SPC1,4,123456,1,THRU,3"], "--mate a:f=b:f")
  expect ended.messages.lines()[1..]
    == ["warning: {clash("b", "a")}, and likewise at 2 more points"]
}

test "other components, and a deck's own rigid elements, get no warning" with scenarios {
  ended =
    run(["{spider}SPC1,1,3,1", "{on_face}SPC1,1,456,1"], "--mate a:f=b:f --constraint a:1=b:1")
  expect ended.exit_code == 0 and ended.messages == one_pair
}
