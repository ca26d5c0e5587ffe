// deckjoin DECK... --out FILE --map FILE [--mate DECK:FACE=DECK:FACE]... [--tolerance DISTANCE]
//   [--load DECK:SET=DECK:SET]... [--constraint DECK:SET=DECK:SET]...
import cli
import file_changes
import io
import system
import ./assemblies { Assembly }
import ./chains { Pair }
import ./decks { Deck }
import ./gravity
import ./ids { Kind }
import ./joining
import ./mates { BadOption }
import ./messages
import ./names
import ./numbering { OutOfNumbers }
import ./output
import ./reading { Problem }
import ./refusals { Refusal }
import ./seams { Mate }
import ./sets
import ./supports

// Joins bulk data decks into one, renumbering only the identifiers that collide. A deck is named
// after its file, and declares a face with a comment such as `$FACE top 1 2 10 THRU 20`.
data Options {
  decks: DeckFiles,  // the decks to join. Where numbers collide, the earlier deck keeps its own
  out: cli.File,  // where to write the joined deck
  map: cli.File,  // where to write the renumbering map, as CSV
  mates: List<Text>,  // two faces whose points to join, as DECK:FACE=DECK:FACE
  tolerance: Tolerance = 0.0001,  // how far apart coincident points may be, in the decks' units
  loads: List<Text>,  // two load sets to make one, as DECK:SET=DECK:SET
  constraints: List<Text>,  // two constraint sets to make one, as DECK:SET=DECK:SET
}

type DeckFiles = List<cli.File> where it.size > 0
type Tolerance = F64 where 0.0 <= it <= F64.max_value(), "can't be negative"

Options is cli.Cli {
  decks as "DECK",
  out as "-o --out FILE",
  map as "-m --map FILE",
  mates as "--mate MATE",
  tolerance as "-t --tolerance N",
  loads as "--load SETS",
  constraints as "--constraint SETS"
}

table Cause     | exit_code: u8 {
  refused       | 1
  bad_arguments | 2
  unreadable    | 2
  unwritable    | 3
}

data Failure { cause: Cause, message: Text }

// Only `save` changes a file.
claim never uses files except [files.read, save]

fn bad_arguments(message: Str) -> Failure { Failure { cause: :bad_arguments, message } }

// Outputs are compared by where their names lead, since they needn't exist yet. A shell's pipe is
// in no folder, so that's denied for one, but it does exist.
fn are_one_output(out: Path, map: Path) -> Bool {
  (io.is_within(out, map) and io.is_within(map, out)) catch io.Error { reason: :denied, .. } {
    io.is_same_file(out, map)
  }
}

fn check_files(inputs: [cli.File], out: Path, map: Path) {
  if are_one_output(out, map) { fail bad_arguments("--out and --map are the same file") }

  for at, deck in inputs {
    if io.is_same_file(deck.path(), out) or io.is_same_file(deck.path(), map) {
      fail bad_arguments("{deck.text()} is an input, so it can't be an output too")
    }

    for earlier in inputs[..at] {
      if io.is_same_file(deck.path(), earlier.path()) {
        fail bad_arguments("{deck.text()} is given twice")
      }
    }
  }
}

fn read_decks(files: [cli.File]) -> List<Deck> {
  deck_names = names.for_decks(files.map(file => copy file.text()))
  var models = List<Deck>()
  for at, file in files {
    name = deck_names[at]
    if deck_names[..at].has(name) {
      fail bad_arguments("two decks would both be called {name}, so rename one")
    }

    deck = decks.parse(name, io.read(file.path())) catch Problem(problem) {
      fail Failure { cause: :refused, message: "{file.text()}:{problem.line}: {problem.message}" }
    }

    messages.warn_of_skipped_lines(file.text(), deck)
    models.push(deck)
  }

  models
}

fn parse_mates(models: [Deck], texts: [Text]) -> List<Mate> {
  claim if succeeds {
    result.size == texts.size and every at, mate in result { mates.names(texts[at], mate, models) }
  }

  texts.map(text => mates.parse(models, text) catch BadOption(bad) {
    fail bad_arguments("--mate {text}: {bad.message}")
  })
}

fn parse_sets(models: [Deck], kind: Kind, texts: [Text]) -> List<Pair> {
  claim if succeeds {
    result.size == texts.size
      and every at, pair in result { mates.names_sets(texts[at], kind, pair, models) }
  }

  texts.map(text => mates.parse_sets(models, kind, text) catch BadOption(bad) {
    fail bad_arguments("--{kind.name} {text}: {bad.message}")
  })
}

// The deck is on the disk before the map is replaced, and only takes its name afterward. So if
// either can't be written, both files stay as they were.
fn save(assembly: Assembly, out: Path, map: Path) {
  deck_bytes = output.joined_deck(assembly)
  map_text = output.renumbering_map(assembly)
  var has_begun = false
  file_changes.save_by_writer(out, deck => {
    has_begun = true
    deck.add(deck_bytes)
    deck.sync()
    write_output(map, map_text)
  }) catch e {
    // A pipe, a device or a link to one can't be held back like that, so it's written first.
    may_be_stream = not has_begun and e.reason is :invalid | :not_file | :denied
    if not may_be_stream { fail e }

    write_output(out, deck_bytes)
    write_output(map, map_text)
  }
}

fn write_output(path: Path, contents: [u8]) { io.save_or_print(path, add => add(contents)) }

// Until a file exists, two names for it can look different, as when one is a link to the other.
// A pipe can take both outputs.
fn check_both_saved(out: Path, map: Path) {
  if io.is_same_file(out, map) and io.stat(out)?.kind is some(:file) {
    message = "--out and --map turned out to be the same file, so the map was lost"
    fail Failure { cause: :unwritable, message }
  }
}

// Decimals that are exactly the tolerance apart may be a little farther as floats. The result stays
// finite, or a distance that has overflowed would be within it.
fn widest_gap(tolerance: Tolerance) -> F64 { min(tolerance * 1.000001, F64.max_value()) }

fn run(options: Options) {
  // What's saved is the decks that were read, joined by the mates, the tolerance and the pairs of
  // sets that were given.
  claim before save(saved, _, _) {
    any joining.join(models, declared, tolerance) returned joined {
      identical(saved.decks, models)
        and (any sets.join(_, pairs) returned set_joins {
          saved.has_joins(joined.joins, set_joins)
            and gravity.repeats_agree(models, set_joins)
            and gravity.no_load_gains_more(models, set_joins)
            and supports.values_agree(models, joined.joins, set_joins)
            and supports.joined_sets_avoid_dependents(models, joined.joins, set_joins)
            and parse_sets(models, :load, options.loads) returns loads
            and parse_sets(models, :constraint, options.constraints) returns constraints
            and pairs == loads + constraints
        })
        and identical(tolerance, widest_gap(options.tolerance))
        and (any read_decks(_) returned read { identical(read, models) })
        and any parse_mates(_, texts) returned parsed {
          texts == options.mates and parsed == declared
        }
    }
  }

  // Nothing is refused once saving has begun.
  claim if fails Failure(failure) and failure.cause is not :unwritable { save never called }
  claim if fails Refusal(_) { save never called }
  claim if succeeds { save returned _ }

  out = options.out.path()
  map = options.map.path()
  models = {
    check_files(options.decks, out, map)
    read_decks(options.decks)
  } catch io.Error(e) {
    fail Failure { cause: :unreadable, message: "{e.unquoted()}" }
  }

  declared = parse_mates(models, options.mates)
  pairs =
    parse_sets(models, :load, options.loads) + parse_sets(models, :constraint, options.constraints)
  joined = joining.join(models, declared, widest_gap(options.tolerance))
  set_joins = sets.join(models, pairs)
  gravity.check(models, set_joins)
  supports.check_values(models, joined.joins, set_joins)
  clashes = supports.check_dependence(models, joined.joins, set_joins)
  assembly = Assembly.new(models, joined.joins, set_joins) catch OutOfNumbers(e) {
    fail Failure { cause: :refused, message: "every {e.kind.noun} number is in use" }
  }

  {
    save(assembly, out, map)
    check_both_saved(out, map)
  } catch io.Error(e) {
    fail Failure { cause: :unwritable, message: "{e.unquoted()}" }
  }

  for seam in joined.seams { messages.report_seam(assembly.decks, seam) }
  messages.warn_of_renumbered_sets(assembly)
  messages.warn_of_clashes(assembly.decks, clashes)
  messages.warn_of_gained_gravity(
    assembly.decks,
    gravity.find_loads_gaining_several(assembly.decks, set_joins),
  )
}

fn main() -> u8 {
  options = cli.read<Options>("deckjoin") catch e { return cli.report(e) }
  run(options) catch e {
    failure = match e {
      Failure(found) => found
      Refusal(refusal) => Failure { cause: :refused, message: refusal.message }
    }

    return io.report(failure.cause.exit_code, "deckjoin: {system.unquoted_line(failure.message)}")
  }

  0
}
