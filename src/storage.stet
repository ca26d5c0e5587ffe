// The files that a run names. No other module touches the disk.
import cli
import file_changes
import io
import ./assemblies { Assembly }
import ./decks { Deck }
import ./failures { Failure, bad_arguments }
import ./messages
import ./names
import ./output
import ./reading { Problem }

// Outputs are compared by where their names lead, since they needn't exist yet. A shell's pipe is
// in no folder, so that's denied for one, but it does exist.
fn are_one_output(out: Path, map: Path) -> Bool {
  (io.is_within(out, map) and io.is_within(map, out)) catch io.Error { reason: :denied, .. } {
    io.is_same_file(out, map)
  }
}

pub fn check_files(inputs: [cli.File], out: Path, map: Path) {
  if are_one_output(out, map) { fail bad_arguments("--out and --map are the same file") }

  for at, deck in inputs {
    if io.is_same_file(deck.path(), out) or io.is_same_file(deck.path(), map) {
      fail bad_arguments("{deck.text()} is an input, so it can't be an output too")
    }

    for earlier in inputs[..at] {
      if io.is_same_file(deck.path(), earlier.path()) {
        fail bad_arguments("{deck.text()} is given twice")
      }
    }
  }
}

pub fn read_decks(files: [cli.File]) -> List<Deck> {
  deck_names = names.for_decks(files.map(file => copy file.text()))
  var models = List<Deck>()
  for at, file in files {
    name = deck_names[at]
    if deck_names[..at].has(name) {
      fail bad_arguments("two decks would both be called {name}, so rename one")
    }

    deck = decks.parse(name, io.read(file.path())) catch Problem(problem) {
      fail Failure { cause: :refused, message: "{file.text()}:{problem.line}: {problem.message}" }
    }

    messages.warn_of_skipped_lines(file.text(), deck)
    models.push(deck)
  }

  models
}

// The deck is on the disk before the map is replaced, and only takes its name afterward. So if
// either can't be written, both files stay as they were.
pub fn save(assembly: Assembly, out: Path, map: Path) {
  deck_bytes = output.joined_deck(assembly)
  map_text = output.renumbering_map(assembly)
  var has_begun = false
  file_changes.save_by_writer(out, deck => {
    has_begun = true
    deck.add(deck_bytes)
    deck.sync()
    write_output(map, map_text)
  }) catch e {
    // A pipe, a device or a link to one can't be held back like that, so it's written first.
    may_be_stream = not has_begun and e.reason is :invalid | :not_file | :denied
    if not may_be_stream { fail e }

    write_output(out, deck_bytes)
    write_output(map, map_text)
  }
}

fn write_output(path: Path, contents: [u8]) { io.save_or_print(path, add => add(contents)) }

// Until a file exists, two names for it can look different, as when one is a link to the other.
// A pipe can take both outputs.
pub fn check_both_saved(out: Path, map: Path) {
  claim if fails Failure(failure) { failure.cause is :unwritable }

  if io.is_same_file(out, map) and io.stat(out)?.kind is some(:file) {
    message = "--out and --map turned out to be the same file, so the map was lost"
    fail Failure { cause: :unwritable, message }
  }
}
