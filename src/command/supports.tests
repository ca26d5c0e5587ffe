// Supports at joined points, beside other decks' supports and rigid elements.
import server/scenarios
import ./runner { run, stopped }
import ./samples { on_face, origin }

const supported = "--mate a:f=b:f --constraint a:1=b:4"

test "two decks can't hold a joined point at different values in one set" with scenarios {
  models: List<Text> = ["{on_face}SPC1,1,123,1\n", "{on_face}SPC,4,1,3,.002\nSPC,5,1,4\n"]
  expect run(models, supported) == stopped(
    1,
    "point 1 of b can't be joined to point 1 of a: component 3 has the SPC value .002 in constraint set 4 of b, but 0. in constraint set 1 of a",
  )

  options = each("--mate a:f=b:f", "--constraint a:1=b:4", "--mate a:f=b:f --constraint a:1=b:5")
  expect run(models, options).exit_code == 0
}

test "a support's values are compared as numbers, to the last digit" with scenarios {
  (a, b, exit_code) = each(
    ("", "-0.", 0),
    ("0", "0.+5", 0),
    ("10", ".1D2", 0),
    ("-.001", "-1.00-3", 0),
    ("-.001", ".001", 1),
    ("", "1.-999", 1),
    (".1", ".10000000000000000001", 1),
  )
  expect run(
    ["{on_face}SPC,1,1,3,{a}", "{on_face}GRID,2\nSPC,4,2,3,7.,1,35,{b}"],
    supported,
  ).exit_code == exit_code
}

test "a deck's own two values are left to it, unless another deck holds that component"
    with scenarios {
  twice = "{on_face}SPC,1,1,3,1.,1,3,2.\n"
  expect run([twice, "{on_face}SPC,4,1,2,1."], supported).exit_code == 0
  expect run([twice, "{on_face}SPC,4,1,3,{each("1.", "2.")}"], supported).exit_code == 1
}

test "supports in different members of an SPCADD are left to the solver" with scenarios {
  ended = run(
    ["{on_face}SPC1,1,1,1\nSPC1,2,3,1\nSPCADD,3,1,2\n", "{on_face}SPC,1,1,3,.002\n"],
    "--mate a:f=b:f --constraint a:1=b:1",
  )
  expect ended.exit_code == 0 and ended.messages == one_pair
}

const spider = "{on_face}GRID,2,,1.,0.,0.\nRBE2,1,2,123,1\nSPC1,1,123456,2\n"
const pinned = "{on_face}SPC1,4,3,1\n"
const one_pair = "a:f=b:f: joined 1 pair of points, at most 0 apart\n"

fn clash(held: Str, rigid: Str) -> Text {
  "constraint set 4 of {held} holds component 3 of point 1, which is joined to point 1 of {rigid}, where it's dependent in rigid element 1"
}

test "a joined set can't hold what's dependent in another deck" with scenarios {
  expect run([spider, pinned], supported) == stopped(1, clash("b", "a"))
  expect run([pinned, spider], "--mate a:f=b:f --constraint a:4=b:1") == stopped(1, clash("a", "b"))
}

test "any other set that holds what's dependent in another deck gets a warning" with scenarios {
  ended = run([spider, pinned], "--mate a:f=b:f")
  expect ended.exit_code == 0
  expect ended.messages == "{one_pair}warning: {clash("b", "a")}\n"
  expect ended.map == """
    deck,kind,old,new,change,joined_deck,joined_old
    a,point,1,1,kept,,
    a,point,2,2,kept,,
    a,element,1,1,kept,,
    a,constraint,1,1,kept,,
    b,point,1,1,joined,a,1
    b,constraint,4,4,kept,,

    """
}

test "a support on what's dependent in another deck's RBE3 is refused or warned of too"
    with scenarios {
  (fields, is_dependent) = each(
    ("1,123,1.,123,2", true),
    ("2,123,1.,123,1\n,UM,1,123", true),
    ("2,123,1.,123,1", false),
    ("1,123,1.,123,2\n,UM,2,123", false),
  )
  models: List<Text> = ["{on_face}GRID,2,,1.\nRBE3,1,,{fields}\nSPC1,1,456,2\n", pinned]
  (apart, joined) = (run(models, "--mate a:f=b:f"), run(models, supported))

  expect apart.exit_code == 0
  if is_dependent {
    expect apart.messages == "{one_pair}warning: {clash("b", "a")}\n"
    expect joined == stopped(1, clash("b", "a"))
  } else {
    expect apart.messages == one_pair
    expect joined.exit_code == 0 and not joined.messages.contains("dependent")
  }
}

test "that warning counts the set's other points" with scenarios {
  edge = "$FACE f 1 2 3\n{origin}GRID,2,,1.\nGRID,3,,2.\n"
  ended =
    run(["{edge}GRID,4\nRBE2,1,4,345,1,2,3", "{edge}SPC1,4,123456,1,THRU,3"], "--mate a:f=b:f")
  expect ended.messages.lines()[1..]
    == ["warning: {clash("b", "a")}, and likewise at 2 more points"]
}

test "other components, and a deck's own rigid elements, get no warning" with scenarios {
  ended =
    run(["{spider}SPC1,1,3,1", "{on_face}SPC1,1,456,1"], "--mate a:f=b:f --constraint a:1=b:1")
  expect ended.exit_code == 0 and ended.messages == one_pair
}
