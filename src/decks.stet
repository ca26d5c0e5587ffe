// One team's model, checked to be complete in itself.
import ./cards { Card }
import ./faces
import ./ids { Id, IdNumber }
import ./reading { Comment, Problem }

pub type Deck {
  pub readonly name: Text,
  pub readonly cards: List<Card>,
  // Where in `cards` each identifier is first defined.
  pub readonly definitions: Map<Id, Size>,
  pub readonly faces: Map<Text, Set<Id>>,
  pub readonly closing_comments: List<Comment>,
  pub readonly skipped_lines: Int,
}
  claim every card in @cards { is_resolved(card, @definitions) }

spec fn is_resolved(card: Card, definitions: Map<Id, Size>) -> Bool {
  every field in card.fields {
    if field is :reference(id) { definitions.has(id) }
  }
}

// Returns the card that defines something that this deck refers to.
pub fn Deck.card(self, id: Id) -> read Card {
  @cards[@definitions.get(id) else panic("a deck defines all that it refers to")]
}

pub fn parse(name: Str, file: [u8]) -> Deck {
  listing = reading.read(file)
  if listing.cards.is_empty() { fail Problem { line: 1, message: "there are no cards" } }

  var definitions = Map<Id, Size>(), points = List<IdNumber>()
  for at, raw in listing.cards {
    (_, id) = cards.identify(raw)
    if definitions.get(id) is some(first) {
      if id.kind.is_set { continue }
      message = "{id.describe()} is already defined on line {listing.cards[first].line}"
      fail Problem { line: raw.line, message }
    }

    definitions[id] = at
    if id.kind is :point { points.push(id.number) }
  }

  points.sort()
  var parsed = List<Card>(), declared = Map<Text, Set<Id>>()
  for raw in take listing.cards {
    card = cards.parse(raw, points)
    check_references(card, definitions)
    add_faces(edit declared, card.comments, points, definitions)
    parsed.push(card)
  }

  add_faces(edit declared, listing.closing_comments, points, definitions)

  Deck {
    name,
    cards: parsed,
    definitions,
    faces: declared,
    closing_comments: listing.closing_comments,
    skipped_lines: listing.skipped_lines,
  }
}

// A reference to nothing could come to lead to something of another deck's.
fn check_references(card: Card, definitions: Map<Id, Size>) {
  claim succeeds == is_resolved(card, definitions)

  for field in card.fields {
    if field is :reference(id) and not definitions.has(id) {
      message = "{card.card_type.title()} {card.id.number} refers to {id.describe()}, which this deck doesn't define"
      fail Problem { line: card.line, message }
    }
  }
}

// Several lines may add to one face.
fn add_faces(
  edit declared: Map<Text, Set<Id>>,
  comments: [Comment],
  points: [IdNumber],
  definitions: Map<Id, Size>,
) {
  for comment in comments {
    if not faces.is_declaration(comment) { continue }

    face = faces.parse(comment, points)
    if face.points.first_where(id => not definitions.has(id)) is some(id) {
      message = "face {face.name} has {id.describe()}, which this deck doesn't define"
      fail Problem { line: comment.line, message }
    }

    declared.get_or_insert(face.name, Set()).extend(face.points)
  }
}
