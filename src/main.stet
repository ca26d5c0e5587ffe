// deckjoin DECK... --out FILE --map FILE [--mate DECK:FACE=DECK:FACE]... [--tolerance DISTANCE]
//   [--load DECK:SET=DECK:SET]... [--constraint DECK:SET=DECK:SET]...
import cli
import io
import system
import ./assemblies { Assembly }
import ./failures { Failure }
import ./gravity
import ./joining
import ./messages
import ./numbering { OutOfNumbers }
import ./pairings
import ./refusals { Refusal }
import ./sets
import ./storage
import ./supports

// Joins bulk data decks into one, renumbering only the identifiers that collide. A deck is named
// after its file, and declares a face with a comment such as `$FACE top 1 2 10 THRU 20`.
data Options {
  decks: DeckFiles,  // the decks to join. Where numbers collide, the earlier deck keeps its own
  out: cli.File,  // where to write the joined deck
  map: cli.File,  // where to write the renumbering map, as CSV
  mates: List<Text>,  // two faces whose points to join, as DECK:FACE=DECK:FACE
  tolerance: Tolerance = 0.0001,  // how far apart coincident points may be, in the decks' units
  loads: List<Text>,  // two load sets to make one, as DECK:SET=DECK:SET
  constraints: List<Text>,  // two constraint sets to make one, as DECK:SET=DECK:SET
}

type DeckFiles = List<cli.File> where it.size > 0
type Tolerance = F64 where 0.0 <= it <= F64.max_value(), "can't be negative"

Options is cli.Cli {
  decks as "DECK",
  out as "-o --out FILE",
  map as "-m --map FILE",
  mates as "--mate MATE",
  tolerance as "-t --tolerance N",
  loads as "--load SETS",
  constraints as "--constraint SETS"
}

// Only `storage.save` changes a file.
claim never uses files except [files.read, storage.save]

// Decimals that are exactly the tolerance apart may be a little farther as floats. The result stays
// finite, or a distance that has overflowed would be within it.
fn widest_gap(tolerance: Tolerance) -> F64 { min(tolerance * 1.000001, F64.max_value()) }

fn run(options: Options) {
  // What's saved is the decks that were read, joined by the mates, the tolerance and the pairs of
  // sets that were given.
  claim before storage.save(saved, _, _) {
    any joining.join(models, declared, tolerance) returned joined {
      identical(saved.decks, models)
        and (any sets.join(_, pairs) returned set_joins {
          saved.has_joins(joined.joins, set_joins)
            and gravity.repeats_agree(models, set_joins)
            and gravity.no_load_adds_to_own(models, set_joins)
            and supports.values_agree(models, joined.joins, set_joins)
            and supports.joined_sets_avoid_dependents(models, joined.joins, set_joins)
            and pairings.parse_sets(models, :load, options.loads) returns loads
            and pairings.parse_sets(models, :constraint, options.constraints) returns constraints
            and pairs == loads + constraints
        })
        and identical(tolerance, widest_gap(options.tolerance))
        and (any storage.read_decks(_) returned read { identical(read, models) })
        and any pairings.parse_mates(_, texts) returned parsed {
          texts == options.mates and parsed == declared
        }
    }
  }

  // Nothing is refused once saving has begun.
  claim if fails Failure(failure) and failure.cause is not :unwritable { storage.save never called }
  claim if fails Refusal(_) { storage.save never called }
  claim if succeeds { storage.save returned _ }

  out = options.out.path()
  map = options.map.path()
  models = {
    storage.check_files(options.decks, out, map)
    storage.read_decks(options.decks)
  } catch io.Error(e) {
    fail Failure { cause: :unreadable, message: "{e.unquoted()}" }
  }

  declared = pairings.parse_mates(models, options.mates)
  pairs = pairings.parse_sets(models, :load, options.loads)
    + pairings.parse_sets(models, :constraint, options.constraints)
  joined = joining.join(models, declared, widest_gap(options.tolerance))
  set_joins = sets.join(models, pairs)
  gaining_loads = gravity.check(models, set_joins)
  supports.check_values(models, joined.joins, set_joins)
  clashes = supports.check_dependence(models, joined.joins, set_joins)
  assembly = Assembly.new(models, joined.joins, set_joins) catch OutOfNumbers(e) {
    fail Failure { cause: :refused, message: "every {e.kind.noun} number is in use" }
  }

  {
    storage.save(assembly, out, map)
    storage.check_both_saved(out, map)
  } catch io.Error(e) {
    fail Failure { cause: :unwritable, message: "{e.unquoted()}" }
  }

  for seam in joined.seams { messages.report_seam(assembly.decks, seam) }
  messages.warn_of_renumbered_sets(assembly)
  messages.warn_of_clashes(assembly.decks, clashes)
  messages.warn_of_gained_gravity(assembly.decks, gaining_loads)
}

fn main() -> u8 {
  options = cli.read<Options>("deckjoin") catch e { return cli.report(e) }
  run(options) catch e {
    failure = match e {
      Failure(found) => found
      Refusal(refusal) => Failure { cause: :refused, message: refusal.message }
    }

    return io.report(failure.cause.exit_code, "deckjoin: {system.unquoted_line(failure.message)}")
  }

  0
}
