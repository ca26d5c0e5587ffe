// Runs the real main on a simulated machine, for the tests in this folder.
import server/scenarios { read_file, run_command, write_file }
import ../main

// `messages` is standard error, without the program's name at the start of each line.
pub data Run {
  exit_code: Int = 0,
  messages: Text = "",
  deck: Text = "old deck",
  map: Text = "old map",
}

const deck_files: List<Text> = ["a.bdf", "b.bdf", "c.bdf", "d.bdf"]

// Joins the decks, which are called a, b, c and d.
pub fn run(texts: [Text], options: Str = "") -> Run {
  var outcome = Run { exit_code: -1 }
  with_decks(texts, () => {
    outcome = run_line("{deck_files[..texts.size].join(" ")} -o out -m map {options}")
  })

  outcome
}

// A run that stops changes no file.
pub fn stopped(exit_code: Int, message: Str) -> Run { Run { exit_code, messages: "{message}\n" } }

// For a test that needs the machine itself. It has the decks, and old files called out and map.
pub fn with_decks(texts: [Text], scene: fn()) {
  scenarios.run(
    main.main,
    autostart: false,
    files: [("out", "old deck"), ("map", "old map")],
    () => {
      for at, text in texts { write_file(deck_files[at], text) }
      scene()
    },
  )
}

// Runs a whole command line inside `with_decks`.
pub fn run_line(arguments: Str) -> Run {
  inputs = deck_files.map(file => read_file(file))
  ended = run_command(arguments)
  expect deck_files.map(file => read_file(file)) == inputs
  expect ended.stdout == "" and ended.stderr.lines().all(line => line.starts_with("deckjoin: "))

  Run {
    exit_code: ended.exit_code,
    messages: "\n{ended.stderr}".replace("\ndeckjoin: ", "\n")[1..],
    deck: read_file("out") else panic("it's never removed"),
    map: read_file("map") else panic("it's never removed"),
  }
}
