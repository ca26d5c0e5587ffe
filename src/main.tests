// These tests run the real main on a simulated machine.
import server/scenarios { CommandResult, read_file, run_command, write_file }

const mass = "GRID,1\nCONM2,1,1,,9.\n"

fn with_tool(scene: fn()) {
  scenarios.run(
    main,
    autostart: false,
    files: [("a.bdf", mass), ("b.bdf", mass), ("out", "old deck"), ("map", "old map")],
    scene,
  )
}

// Expects a run to stop with this message, and to change no file.
fn expect_failure(arguments: Str, exit_code: Int, message: Str) {
  expect run_command(arguments) == CommandResult { exit_code, stderr: "deckjoin: {message}\n" }
  expect read_file("out") == "old deck"
  expect read_file("map") == "old map"
  expect read_file("a.bdf") == mass
}

test "it writes one deck and a map" with scenarios {
  with_tool(() => {
    expect run_command("a.bdf b.bdf -o out -m map") == CommandResult {}
    expect read_file("out") == """
      BEGIN BULK
      $
      $ ---- a ----
      GRID    1
      CONM2   1       1               9.
      $
      $ ---- b ----
      GRID    2
      CONM2   2       2               9.
      ENDDATA

      """
    expect read_file("map") == """
      deck,kind,old,new,change,joined_deck,joined_old
      a,point,1,1,kept,,
      a,element,1,1,kept,,
      b,point,1,2,renumbered,,
      b,element,1,2,renumbered,,

      """
  })
}

test "it warns of case control that's left out" with scenarios {
  with_tool(() => {
    write_file("b.bdf", "SPC = 1\nBEGIN BULK\n{mass}")
    expect run_command("a.bdf b.bdf -o out -m map") == CommandResult {
      stderr: "deckjoin: warning: b.bdf: left out 1 line before BEGIN BULK or after ENDDATA\n",
    }
  })
}

test "a reference to nothing isn't handed to another deck's point" with scenarios {
  with_tool(() => {
    write_file("b.bdf", "GRID,2\nCONM2,1,1\n")
    expect_failure(
      "a.bdf b.bdf -o out -m map",
      1,
      "b.bdf:2: CONM2 1 refers to point 1, which this deck doesn't define",
    )
  })
}

test "files that can't be used" with scenarios {
  with_tool(() => {
    write_file("a.dat", mass)
    expect_failure("a.bdf c.bdf -o out -m map", 2, "c.bdf: no such file or folder")
    expect_failure("a.bdf ./a.bdf -o out -m map", 2, "./a.bdf is given twice")
    expect_failure(
      "a.bdf a.dat -o out -m map",
      2,
      "two decks would both be called a, so rename one",
    )
    expect_failure("a.bdf -o ./a.bdf -m map", 2, "a.bdf is an input, so it can't be an output too")
    expect_failure("a.bdf -o out -m a.bdf", 2, "a.bdf is an input, so it can't be an output too")
    expect_failure("a.bdf -o new -m ./new", 2, "--out and --map are the same file")
    expect run_command("-o out -m map").exit_code == 2
  })
}

test "if one output can't be started, the other isn't changed" with scenarios {
  with_tool(() => {
    expect_failure("a.bdf -o nowhere/out -m map", 3, "nowhere/out: no such file or folder")
    expect_failure("a.bdf -o out -m nowhere/map", 3, "nowhere/map: no such file or folder")
  })
}
