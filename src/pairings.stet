// Reads the options that pair something of one deck with something of another: two faces, as in
// `--mate legs:top=deck:underside`, or two sets, as in `--load legs:7=deck:2`.
import ./cards
import ./chains { Pair }
import ./decks { Deck }
import ./failures { bad_arguments }
import ./ids { Item, Kind }
import ./seams { Mate, Side }

data BadOption { message: Text }

pub fn parse_mates(models: [Deck], texts: [Text]) -> List<Mate> {
  claim if succeeds {
    result.size == texts.size and every at, mate in result { names_mate(texts[at], mate, models) }
  }

  texts.map(text => parse_mate(models, text) catch BadOption(bad) {
    fail bad_arguments("--mate {text}: {bad.message}")
  })
}

pub fn parse_sets(models: [Deck], kind: Kind, texts: [Text]) -> List<Pair> {
  claim if succeeds {
    result.size == texts.size
      and every at, pair in result { names_sets(texts[at], kind, pair, models) }
  }

  texts.map(text => parse_set_pair(models, kind, text) catch BadOption(bad) {
    fail bad_arguments("--{kind.name} {text}: {bad.message}")
  })
}

spec fn names_mate(text: [u8], mate: Mate, models: [Deck]) -> Bool {
  text.cut('=') is (left, some(right))
    and names_side(left, mate.left, models)
    and names_side(right, mate.right, models)
}

spec fn names_side(text: [u8], side: Side, models: [Deck]) -> Bool {
  models.get(side.deck) is some(deck)
    and deck.faces.has(side.face)
    and text == deck.name + ":" + side.face
}

fn parse_mate(models: [Deck], text: Str) -> Mate {
  claim if succeeds { names_mate(text, result, models) }

  (left, some(right)) = text.cut('=') else fail malformed("FACE")
  mate = Mate { left: parse_side(models, left), right: parse_side(models, right) }
  if mate.left.deck == mate.right.deck {
    fail BadOption { message: "the faces have to be in different decks" }
  }

  mate
}

fn malformed(what: Str) -> BadOption {
  BadOption { message: "it should be DECK:{what}=DECK:{what}" }
}

// A deck's name has no colon, but a face's may.
fn parse_side(models: [Deck], text: Str) -> Side {
  claim if succeeds { names_side(text, result, models) }

  (name, some(face)) = text.cut(':') else fail malformed("FACE")
  deck = find_deck(models, name)
  faces = models[deck].faces
  if not faces.has(face) {
    known = if faces.is_empty() {
      "it has no $FACE lines"
    } else {
      "it has {faces.keys().join(", ")}"
    }

    fail BadOption { message: "{name} has no face called {face} ({known})" }
  }

  Side { deck, face }
}

fn find_deck(models: [Deck], name: Str) -> Size {
  models.find_where(model => model.name == name) else {
    known = models.map(model => copy model.name).join(", ")
    fail BadOption { message: "no deck is called {name} (there's {known})" }
  }
}

spec fn names_sets(text: [u8], kind: Kind, pair: Pair, models: [Deck]) -> Bool {
  text.cut('=') is (left, some(right))
    and names_set(left, kind, pair.left, models)
    and names_set(right, kind, pair.right, models)
}

spec fn names_set(text: [u8], kind: Kind, set: Item, models: [Deck]) -> Bool {
  decks.is_defined(models, set)
    and set.id.kind == kind
    and text.cut(':') is (name, some(number))
    and name == models[set.deck].name
    and parsed_int(number) == set.id.number
}

fn parse_set_pair(models: [Deck], kind: Kind, text: Str) -> Pair {
  claim if succeeds { names_sets(text, kind, result, models) }

  (left, some(right)) = text.cut('=') else fail malformed("SET")
  pair = Pair { left: parse_set(models, kind, left), right: parse_set(models, kind, right) }
  if pair.left.deck == pair.right.deck {
    fail BadOption { message: "the sets have to be in different decks" }
  }

  pair
}

fn parse_set(models: [Deck], kind: Kind, text: Str) -> Item {
  claim if succeeds { names_set(text, kind, result, models) }

  (name, some(number)) = text.cut(':') else fail malformed("SET")
  id = cards.parse_id(kind, number) else fail malformed("SET")
  deck = find_deck(models, name)
  if not models[deck].definitions.has(id) {
    fail BadOption { message: "{name} has no {id.describe()}" }
  }

  Item { deck, id }
}
