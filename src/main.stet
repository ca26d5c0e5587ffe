// deckjoin DECK... --out FILE --map FILE
import cli
import io
import system
import ./assemblies { Assembly }
import ./decks { Deck }
import ./names
import ./numbering { OutOfNumbers }
import ./output
import ./reading { Problem }

// Joins bulk data decks into one, renumbering only the identifiers that collide.
data Options {
  decks: DeckFiles,  // the decks to join. Where numbers collide, the earlier deck keeps its own
  out: cli.File,     // where to write the joined deck
  map: cli.File,     // where to write the renumbering map, as CSV
}

type DeckFiles = List<cli.File> where it.size > 0

Options is cli.Cli {
  decks as "DECK", out as "-o --out FILE", map as "-m --map FILE"
}

table Cause     | exit_code: u8 {
  refused       | 1
  bad_arguments | 2
  unreadable    | 2
  unwritable    | 3
}

data Failure { cause: Cause, message: Text }

fn bad_arguments(message: Str) -> Failure { Failure { cause: :bad_arguments, message } }

fn check_files(inputs: [cli.File], out: Path, map: Path) {
  if io.is_within(out, map) and io.is_within(map, out) {
    fail bad_arguments("--out and --map are the same file")
  }

  for at, deck in inputs {
    if io.is_same_file(deck.path(), out) or io.is_same_file(deck.path(), map) {
      fail bad_arguments("{deck.text()} is an input, so it can't be an output too")
    }

    for earlier in inputs[..at] {
      if io.is_same_file(deck.path(), earlier.path()) {
        fail bad_arguments("{deck.text()} is given twice")
      }
    }
  }
}

fn read_decks(files: [cli.File]) -> List<Deck> {
  deck_names = names.for_decks(files.map(file => copy file.text()))
  var models = List<Deck>()
  for at, file in files {
    name = deck_names[at]
    if deck_names[..at].has(name) {
      fail bad_arguments("two decks would both be called {name}, so rename one")
    }

    deck = decks.parse(name, io.read(file.path())) catch Problem(problem) {
      fail Failure { cause: :refused, message: "{file.text()}:{problem.line}: {problem.message}" }
    }

    if deck.skipped_lines > 0 {
      lines = deck.skipped_lines.with_noun("line", "lines")
      warn("{file.text()}: left out {lines} before BEGIN BULK or after ENDDATA")
    }

    models.push(deck)
  }

  models
}

// The map is saved while the deck's save is still open, so that if either can't be started, both
// files stay as they were.
fn save(assembly: Assembly, out: Path, map: Path) {
  deck_bytes = output.joined_deck(assembly)
  map_text = output.renumbering_map(assembly)
  io.save_or_print(out, add_to_deck => {
    add_to_deck(deck_bytes)
    io.save_or_print(map, add_to_map => add_to_map(map_text))
  })
}

fn run(options: Options) {
  out = options.out.path()
  map = options.map.path()
  models = {
    check_files(options.decks, out, map)
    read_decks(options.decks)
  } catch io.Error(e) {
    fail Failure { cause: :unreadable, message: "{e.unquoted()}" }
  }

  assembly = Assembly.new(models, Map()) catch OutOfNumbers(e) {
    fail Failure { cause: :refused, message: "every {e.kind.noun} number is in use" }
  }

  save(assembly, out, map) catch e {
    fail Failure { cause: :unwritable, message: "{e.unquoted()}" }
  }
}

fn warn(message: Str) {
  Log.line("deckjoin: warning: {system.unquoted_line(message)}")
}

fn main() -> u8 {
  options = cli.read<Options>("deckjoin") catch e { return cli.report(e) }
  run(options) catch failure {
    return io.report(failure.cause.exit_code, "deckjoin: {system.unquoted_line(failure.message)}")
  }

  0
}
