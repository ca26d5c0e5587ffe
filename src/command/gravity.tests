// Which gravity a joined set keeps, and the LOADs that would gain some.
import server/scenarios
import ./runner { run, stopped }
import ./samples { force, lunar, origin, turned }

test "gravity comes from the earliest deck that has any, and the others have to agree"
    with scenarios {
  options = "--load a:1=b:1 --load a:1=c:1"
  halves = "GRAV,1,,.81,0.,0.,-1.\n".repeat(2)
  ended = run(["{origin}{force(1)}", halves, lunar(1)], options)
  expect ended.deck.count("GRAV") == 2 and ended.deck.count(" .81 ") == 2

  sideways = "{origin}GRAV,1,,1.62,0.,-1.,0.\n"
  expect run(["{origin}{force(1)}", "{origin}{lunar(1)}", sideways], options) == stopped(
    1,
    "load set 1 of c can't be joined to load set 1 of b: their GRAV cards come to (0, -1.62, 0) and (0, 0, -1.62) in basic coordinates",
  )
}

test "gravity may differ by 0.0001 of the kept one's length, at any scale" with scenarios {
  scale = each("1.", "9810.", "1.+200", "1.-200")
  (direction, exit_code) = each(("3.,4.,.00049", 0), ("3.,4.,.00051", 1), ("-3.,-4.", 1))
  expect run(["GRAV,1,,{scale},3.,4.", "GRAV,1,,{scale},{direction}"], "--load a:1=b:1").exit_code
    == exit_code
}

test "each gravity is compared with the kept one, and not with its neighbor" with scenarios {
  models = ["1.", "1.00008", "1.00016"].map(scale => "GRAV,1,,{scale},1.")
  expect run(models, "--load a:1=b:1 --load b:1=c:1").messages
    .starts_with("load set 1 of c can't be joined to load set 1 of a: their GRAV")
}

test "a GRAV of zero is still a GRAV" with scenarios {
  expect run(["GRAV,1", "GRAV,1,,0.,1."], "--load a:1=b:1").deck.count("GRAV") == 1
  expect run(["GRAV,1", lunar(1)], "--load a:1=b:1").exit_code == 1
}

test "a rectangular system's origin doesn't matter, nor what it's defined in" with scenarios {
  systems = "CORD2R,8,7,2.,90.,0.,2.,90.,1.\n,3.,90.,0.\nCORD2C,7,,0.,0.,0.,0.,0.,1.\n,1.\n"
  expect run(["GRAV,1,,2.,0.,1.", "{systems}GRAV,1,8,2.,1."], "--load a:1=b:1").exit_code == 0
}

test "a GRAV that can't be worked out is only refused if it has to be compared" with scenarios {
  (system, scale, reason) = each(
    (turned.replace("2R", "2C"), "1.62", "line 1: coordinate system 5 is cylindrical"),
    (turned.replace("2R", "2S"), "1.62", "line 1: coordinate system 5 is spherical"),
    (copy "CORD2R,5,5", "1.62", "line 2: coordinate system 5 is defined in terms of itself"),
    (copy turned, "1.+999", "line 1: load set 1 has a coordinate that's too large"),
  )
  odd = "GRAV,1,5,{scale},-1.\n{system}"
  expect run([odd, "{origin}{force(1)}{lunar(2)}"], "--load a:1=b:1").exit_code == 0
  expect run([odd, lunar(1)], "--load a:1=b:1")
    == stopped(1, "the GRAV cards in load set 1 of a can't be compared: {reason}")
  expect run([lunar(1), odd], "--load a:1=b:1")
    == stopped(1, "the GRAV cards in load set 1 of b can't be compared: {reason}")
}

test "a LOAD may gain its first GRAV, but not another" with scenarios {
  other = "{origin}{lunar(2)}{force(2)}"
  load = "{origin}{force(2)}LOAD,10,1.,1.,1,1.,2\n"
  expect run(["{load}{force(1)}", other], "--load a:2=b:2").exit_code == 0
  expect run(["{load}{lunar(1)}", other], "--load a:1=b:2").exit_code == 0
  expect run(["{load}{lunar(1)}", other], "--load a:2=b:2") == stopped(
    1,
    "load set 2 of a can't be joined to load set 2 of b: LOAD 10 of a already reaches a GRAV, and would gain another",
  )
}

fn gained(load: Str) -> Text {
  "warning: {load} had no GRAV, and gains gravity through two or more members, which will add up\n"
}

test "a LOAD that gains gravity through two members is accepted, with a warning" with scenarios {
  ended = run(
    [
      "{origin}{force(1)}FORCE,2,1,,10.,0.,0.,1.\nLOAD,10,1.,1.,1,1.,2\n",
      "GRAV,1,,9.81,1.,0.,0.\nGRAV,2,,9.81,0.,0.,1.\n",
    ],
    "--load a:1=b:1 --load a:2=b:2",
  )
  expect ended.exit_code == 0 and ended.messages == gained("LOAD 10 of a")
  expect ended.deck == """
    BEGIN BULK
    $
    $ ---- a ----
    GRID    1               0.      0.      0.
    FORCE   1       1               10.     1.      0.      0.
    FORCE   2       1               10.     0.      0.      1.
    LOAD    10      1.      1.      1       1.      2
    $
    $ ---- b ----
    GRAV    1               9.81    1.      0.      0.
    GRAV    2               9.81    0.      0.      1.
    ENDDATA

    """
}

test "each such LOAD gets one warning, and no other gets any" with scenarios {
  loads = """
    LOAD,11,1.,1.,4,1.,1,1.,2
    ,1.,3
    LOAD,12,1.,1.,1,1.,4
    LOAD,13,1.,1.,1,1.,1
    LOAD,14,1.,1.,3,0.,2
    """
  ended = run(
    [
      "{lunar(1)}{lunar(2)}{lunar(3)}LOAD,10,1.,1.,1,1.,2\n",
      "{origin}{force(1)}{force(2)}{force(3)}{force(4)}{loads}",
    ],
    "--load a:1=b:1 --load a:2=b:2 --load a:3=b:3",
  )
  expect ended.exit_code == 0
  expect ended.messages == gained("LOAD 11 of b") + gained("LOAD 14 of b")
}
