// One team's model, checked to be complete in itself.
import ./cards { Card }
import ./faces
import ./ids { Id, IdNumber, Item }
import ./pressures
import ./reading { Comment, Problem }

pub type Deck {
  pub readonly name: Text,
  pub readonly cards: List<Card>,
  // Where in `cards` each identifier is first defined.
  pub readonly definitions: Map<Id, Size>,
  pub readonly faces: Map<Text, Set<Id>>,
  pub readonly closing_comments: List<Comment>,
  pub readonly skipped_lines: Int,
}
  claim every card in @cards { is_resolved(card, @definitions) }
  claim every card in @cards { card.id.kind == card.card_type.defines }
  // An identifier leads to a card that defines it, which is the only one unless it's a set's.
  claim every id, at in @definitions { at < @cards.size and @cards[at].id == id }
  claim every at, card in @cards {
    @definitions.get(card.id) is some(first)
      and (first == at or card.id.kind is :load | :constraint)
  }
  claim has_own_points(@faces, @definitions)
  claim has_sound_combinations(@cards)

// A LOAD or an SPCADD has a member, has its set to itself, and is no combination's member.
spec fn has_sound_combinations(all: [Card]) -> Bool {
  every at, card in all {
    if card.card_type is :load | :spcadd {
      (any field in card.fields { field is :reference(_) }) and every other_at, other in all {
        (other.id != card.id or other_at == at)
          and not (other.card_type is :load | :spcadd and other.fields.has(:reference(card.id)))
      }
    }
  }
}

spec fn has_own_points(declared: Map<Text, Set<Id>>, definitions: Map<Id, Size>) -> Bool {
  every _, face in declared {
    every id in face { id.kind is :point and definitions.has(id) }
  }
}

pub spec fn is_defined(models: [Deck], item: Item) -> Bool {
  item.deck < models.size and models[item.deck].definitions.has(item.id)
}

spec fn is_resolved(card: Card, definitions: Map<Id, Size>) -> Bool {
  every field in card.fields {
    if field is :reference(id) { definitions.has(id) }
  }
}

// Returns the card that defines something that this deck refers to.
pub fn Deck.card(self, id: Id) -> read Card {
  @cards[@definitions.get(id) else panic("a deck defines all that it refers to")]
}

// Names something as its own team knows it.
pub fn label(models: [Deck], item: Item) -> Text {
  "{item.id.describe()} of {models[item.deck].name}"
}

// Names one of this deck's cards, as in "LOAD 10 of a".
pub fn Deck.label_card(self, card: Card) -> Text { "{card.describe()} of {@name}" }

pub fn parse(name: Str, file: [u8]) -> Deck {
  // The deck has a card for each one in the file, in order, once ranges of pressures are expanded.
  claim if succeeds {
    reading.read(file) returns found
      and pressures.expand_ranges(found.cards) returns expanded
      and result.cards.size == expanded.size
      and every at, card in result.cards { cards.defines(expanded[at], card.id) }
  }

  listing = reading.read(file)
  if listing.cards.is_empty() { fail Problem { line: 1, message: "there are no cards" } }

  raw_cards = pressures.expand_ranges(take listing.cards)
  var definitions = Map<Id, Size>(), points = List<IdNumber>()
  spec raws = raw_cards
  for at, raw in raw_cards {
    invariant every id, first in definitions { first < at and cards.defines(raws[first], id) }
    invariant every done in 0..at {
      every id: Id {
        if cards.defines(raws[done], id) {
          definitions.get(id) is some(first) and (first == done or id.kind.is_set)
        }
      }
    }

    (_, id) = cards.identify(raw)
    if definitions.get(id) is some(first) {
      if id.kind.is_set { continue }
      message = "{id.describe()} is already defined on line {raw_cards[first].line}"
      fail Problem { line: raw.line, message }
    }

    definitions[id] = at
    if id.kind is :point { points.push(id.number) }
  }

  points.sort()
  var parsed = List<Card>(), declared = Map<Text, Set<Id>>()
  for at, raw in take raw_cards {
    invariant parsed.size == at
      and every done, card in parsed { cards.defines(raws[done], card.id) }

    card = cards.parse(raw, points)
    check_references(card, definitions)
    add_faces(edit declared, card.comments, points, definitions)
    parsed.push(card)
  }

  add_faces(edit declared, listing.closing_comments, points, definitions)
  check_combinations(parsed, definitions)

  Deck {
    name,
    cards: parsed,
    definitions,
    faces: declared,
    closing_comments: listing.closing_comments,
    skipped_lines: listing.skipped_lines,
  }
}

// A reference to nothing could come to lead to something of another deck's.
fn check_references(card: Card, definitions: Map<Id, Size>) {
  claim succeeds == is_resolved(card, definitions)

  for field in card.fields {
    if field is :reference(id) and not definitions.has(id) {
      fail problem(card, "refers to {id.describe()}, which this deck doesn't define")
    }
  }
}

fn check_combinations(all: [Card], definitions: Map<Id, Size>) {
  proved require every id, at in definitions { at < all.size and all[at].id == id }
  proved require every card in all {
    definitions.has(card.id) and card.id.kind == card.card_type.defines
  }

  claim succeeds == has_sound_combinations(all)

  for at, card in all {
    if not card.id.kind.is_set { continue }

    first = all[definitions[card.id]]
    is_combination = card.card_type.is_combination()
    if definitions[card.id] != at and (is_combination or first.card_type.is_combination()) {
      fail problem(
        card,
        "can't share its set with the {first.card_type.title()} on line {first.line}",
      )
    }

    if not is_combination { continue }

    members = card.references()
    if members.is_empty() { fail problem(card, "has no member") }
    if members.first_where(id => all[definitions[id]].card_type.is_combination()) is some(id) {
      fail problem(card, "has {id.describe()} as a member, which is itself a combination")
    }
  }
}

fn problem(card: Card, what: Str) -> Problem {
  Problem { line: card.line, message: "{card.describe()} {what}" }
}

// Several lines may add to one face.
fn add_faces(
  edit declared: Map<Text, Set<Id>>,
  comments: [Comment],
  points: [IdNumber],
  definitions: Map<Id, Size>,
) {
  proved require has_own_points(declared, definitions)
  claim has_own_points(declared, definitions)

  for comment in comments {
    if not faces.is_declaration(comment) { continue }

    face = faces.parse(comment, points)
    if face.points.first_where(id => not definitions.has(id)) is some(id) {
      message = "face {face.name} has {id.describe()}, which this deck doesn't define"
      fail Problem { line: comment.line, message }
    }

    declared.get_or_insert(face.name, Set()).extend(face.points)
  }
}
