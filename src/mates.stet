// Reads a `--mate` option, such as `legs:top=deck:underside`.
import ./decks { Deck }
import ./seams { Mate, Side }

pub data BadMate { message: Text }

pub spec fn names(text: [u8], mate: Mate, models: [Deck]) -> Bool {
  text.cut('=') is (left, some(right))
    and names_side(left, mate.left, models)
    and names_side(right, mate.right, models)
}

spec fn names_side(text: [u8], side: Side, models: [Deck]) -> Bool {
  models.get(side.deck) is some(deck)
    and deck.faces.has(side.face)
    and text == deck.name + ":" + side.face
}

pub fn parse(models: [Deck], text: Str) -> Mate {
  claim if succeeds { names(text, result, models) }

  (left, some(right)) = text.cut('=') else fail malformed()
  mate = Mate { left: parse_side(models, left), right: parse_side(models, right) }
  if mate.left.deck == mate.right.deck {
    fail BadMate { message: "the faces have to be in different decks" }
  }

  mate
}

fn malformed() -> BadMate { BadMate { message: "it should be DECK:FACE=DECK:FACE" } }

// A deck's name has no colon, but a face's may.
fn parse_side(models: [Deck], text: Str) -> Side {
  claim if succeeds { names_side(text, result, models) }

  (name, some(face)) = text.cut(':') else fail malformed()
  deck = models.find_where(model => model.name == name) else {
    known = models.map(model => copy model.name).join(", ")
    fail BadMate { message: "no deck is called {name} (there's {known})" }
  }

  faces = models[deck].faces
  if not faces.has(face) {
    known = if faces.is_empty() {
      "it has no $FACE lines"
    } else {
      "it has {faces.keys().join(", ")}"
    }

    fail BadMate { message: "{name} has no face called {face} ({known})" }
  }

  Side { deck, face }
}
