// Which points --mate joins, and what it says of them.
import server/scenarios { read_file }
import ./runner { run, run_line, stopped, with_decks }
import ./samples { mass, mated }

// Both decks have points at x = 0, 1 and 2, and only the first two are on their faces.
fn rails(second_x: Str) -> List<Text> {
  [
    "$FACE f 1 2\nGRID,1\nGRID,2,,1.\nGRID,3,,2.\n",
    "$FACE f 7 8\nGRID,7\nGRID,8,,{second_x}\nGRID,3,,2.\nRBE2,1,3,123,7,8\n",
  ]
}

test "faces are only joined when they're mated" with scenarios {
  apart = run(rails("1.00005"))
  expect apart.exit_code == 0 and apart.messages == ""
  expect apart.deck.contains("RBE2    1       9       123     7       8\n")

  joined = run(rails("1.00005"), mated)
  expect joined.exit_code == 0
  expect joined.messages == "a:f=b:f: joined 2 pairs of points, at most 5e-05 apart\n"
  expect joined.deck.contains("RBE2    1       9       123     1       2\n")
  expect joined.map.contains("b,point,8,2,joined,a,2\n")
}

test "points with no partner get a warning, and the tolerance can be changed" with scenarios {
  tight = run(rails("1.01"), mated)
  expect tight.exit_code == 0
  expect tight.messages == """
    a:f=b:f: joined 1 pair of points, at most 0 apart
    warning: a:f has no partner there for point 2
    warning: b:f has no partner there for point 8

    """

  loose = run(rails("1.01"), "{mated} -t 0.02")
  expect loose.exit_code == 0
  expect loose.messages == "a:f=b:f: joined 2 pairs of points, at most 0.01 apart\n"

  expect run(rails("1.01"), "--tolerance=-1").exit_code == 2
}

test "a warning counts the points with no partner that it doesn't list" with scenarios {
  row = "$FACE f 1 THRU 13\n" + List.filled_by(13, x => "GRID,{x + 1},,{x}.\n").join("")
  expect run([row, "$FACE f 1\nGRID,1\n"], mated).messages
    .ends_with("a:f has no partner there for points 2, 3, 4, 5, 6, 7, 8, 9, 10, 11 and 2 more\n")
}

test "points that are exactly the tolerance apart are joined" with scenarios {
  face = "$FACE f 1 2 3\n"
  ended = run(
    [
      "{face}GRID,1,,2.,0.,0.\nGRID,2,,123.4567,0.,0.\nGRID,3,,5.,0.,0.\n",
      "{face}GRID,1,,2.0001,0.,0.\nGRID,2,,123.4568,0.,0.\nGRID,3,,5.000101,0.,0.\n",
    ],
    mated,
  )
  expect ended.exit_code == 0
  expect ended.deck == """
    BEGIN BULK
    $
    $ ---- a ----
    GRID    1               2.      0.      0.
    GRID    2               123.45670.      0.
    GRID    3               5.      0.      0.
    $FACE a:f 1 2 3
    $
    $ ---- b ----
    GRID    4               5.0001010.      0.
    $FACE b:f 1 2 4
    ENDDATA

    """
}

test "mates that can't be made" with scenarios {
  (option, reason) = each(
    ("--mate a:f", "it should be DECK:FACE=DECK:FACE"),
    ("--mate a:f=x:f", "no deck is called x (there's a, b)"),
    ("--mate a:x=b:f", "a has no face called x (it has f)"),
    ("--mate a:f=a:f", "the faces have to be in different decks"),
  )
  expect run(rails("1."), option) == stopped(2, "{option}: {reason}")
}

test "a mate needs a face on each side" with scenarios {
  expect run([mass, mass], "--mate a=b")
    == stopped(2, "--mate a=b: it should be DECK:FACE=DECK:FACE")
  expect run([mass, mass], "--mate a:x=b:x")
    == stopped(2, "--mate a:x=b:x: a has no face called x (it has no $FACE lines)")
}

test "a point that's within the tolerance of two others is refused" with scenarios {
  expect run(rails("1."), "{mated} -t 5")
    == stopped(1, "point 1 of a is within the tolerance of both point 7 and point 8 of b")
}

test "a joined deck can be mated in its turn" with scenarios {
  with_decks(rails("1.") + ["$FACE f 1 2\nGRID,1,,1.\nGRID,2\n"], () => {
    expect run_line("a.bdf b.bdf -o out -m map {mated}").exit_code == 0
    expect run_line("out c.bdf -o all -m map --mate out:b:f=c:f").exit_code == 0
    expect read_file("all")?.contains("$FACE c:f 2 1\n") == true
  })
}

test "a point in a cylindrical system is joined by where it really is" with scenarios {
  ended = run(
    [
      "$FACE f 1\nGRID,1,,0.,2.,0.\nGRID,2,,5.,0.,0.\n",
      "$FACE f 7\nCORD2C,1,,0.,0.,0.,0.,0.,1.\n,1.,0.,0.\nGRID,7,1,2.,90.,0.\nGRID,2,,5.,0.,0.\n",
    ],
    mated,
  )
  expect ended.exit_code == 0
  expect ended.map == """
    deck,kind,old,new,change,joined_deck,joined_old
    a,point,1,1,kept,,
    a,point,2,2,kept,,
    b,point,2,8,renumbered,,
    b,point,7,1,joined,a,1
    b,frame,1,1,kept,,

    """
}

test "one face may be mated to several decks" with scenarios {
  ended = run(
    [
      "$FACE f 1 THRU 4\nGRID,1,,0.,0.,0.\nGRID,2,,1.,0.,0.\nGRID,3,,2.,0.,0.\nGRID,4,,3.,0.,0.\n",
      "$FACE f 1\nGRID,1,,3.,0.,0.\n",
      "$FACE f 1\nGRID,1,,1.,0.,0.\n",
    ],
    "--mate a:f=b:f --mate a:f=c:f",
  )
  expect ended.exit_code == 0 and ended.messages.contains("has no partner")
  expect ended.map == """
    deck,kind,old,new,change,joined_deck,joined_old
    a,point,1,1,kept,,
    a,point,2,2,kept,,
    a,point,3,3,kept,,
    a,point,4,4,kept,,
    b,point,1,4,joined,a,4
    c,point,1,2,joined,a,2

    """
}

test "an exact match doesn't settle which of two close points is meant" with scenarios {
  expect run(
    ["$FACE f 1\nGRID,1,,0.,0.,0.\n", "$FACE f 1 2\nGRID,1,,0.,0.,0.\nGRID,2,,5.-5,0.,0.\n"],
    mated,
  ) == stopped(1, "point 1 of a is within the tolerance of both point 1 and point 2 of b")
}

test "short steps along a chain can't add up to more than the tolerance" with scenarios {
  models = ["0.", "8.-5", "1.6-4"].map(x => "$FACE f 1\nGRID,1,,{x},0.,0.\n")
  expect run(models, "--mate a:f=b:f --mate b:f=c:f") == stopped(
    1,
    "point 1 of c can't be joined to point 1 of a: a chain of mates would move it by 0.00016, which is over the tolerance",
  )
}
