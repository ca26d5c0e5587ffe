// A damaged deck may be refused, but mustn't crash the program or give a deck that can't be read.
import ./assemblies { Assembly }
import ./decks
import ./joining
import ./output
import ./reading { Problem }
import ./refusals { Refusal }
import ./seams { Mate, Side }

const panels: [u8] = embed "../examples/deck.bdf"
const legs: [u8] = embed "../examples/legs.bdf"
const tanks: [u8] = embed "../examples/tanks.bdf"

// The bytes that mean most to the format.
const telling = " \t\n,$*+-.019E"

type Damage = set(u8) | set_telling(u8) | insert_telling(u8) | delete | cut_off

fn damage(edit file: List<u8>, position: u16, how: Damage) {
  if file.is_empty() { return }

  at = Int(position) % file.size
  match how {
    :set(byte) => file[at] = byte
    :set_telling(choice) => file[at] = telling[Int(choice) % telling.size]
    :insert_telling(choice) => file.insert(at, telling[Int(choice) % telling.size])
    :delete => _ = file.remove(at)
    :cut_off => file.truncate(at)
  }
}

test "a damaged deck is refused, or else joined into a sound one" (
  is_legs: Bool,
  first: (u16, Damage),
  second: (u16, Damage)?,
) {
  var file = copy if is_legs { legs } else { tanks }
  damage(edit file, first.0, first.1)
  if second is some((position, how)) { damage(edit file, position, how) }

  damaged = decks.parse("damaged", file) catch Problem(_) { return }
  models = [decks.parse("deck", panels), damaged]
  mates = damaged.faces.keys().map(face => Mate {
    left: Side { deck: 0, face: if is_legs { "corners" } else { "middle" } },
    right: Side { deck: 1, face },
  })

  joined = joining.join(models, mates, 1e-4) catch Refusal(_) { return }
  read_back = decks.parse("joined", output.joined_deck(Assembly.new(models, joined.joins)))
  expect read_back.cards.size == models.sum(deck => deck.cards.size) - joined.joins.survivors.size
}
