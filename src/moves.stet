// A point that's left out moves to the place of the one that's kept, and takes its deck's cards
// along. That mustn't change what they mean.
import ./cards { Card }
import ./decks { Deck }
import ./geometry { Frame, Vector }
import ./ids { Id, Item }
import ./reading { Problem }
import ./seams { Link, Refusal }
import ./shapes

data Move { from: Vector, to: Vector }

// One deck's points that move.
type Moves = Map<Id, Move>

pub fn check(models: [Deck], joins: Map<Item, Item>, links: [Link]) {
  for deck, moves in find(joins, links) {
    model = models[deck]
    var known = Map<Id, Frame>()
    for card in model.cards {
      fault = shape_fault(model, card, moves, edit known) catch Problem(problem) {
        reason = "line {problem.line}: {problem.message}"
        fail refusal(model, card, "what joining would do to it can't be worked out: {reason}")
      }

      if fault is some(harm) { fail refusal(model, card, "joining would {harm}") }
    }
  }
}

// Returns the moves of each deck that has any. A point that's joined in its own place has none.
fn find(joins: Map<Item, Item>, links: [Link]) -> Map<Size, Moves> {
  var positions = Map<Item, Vector>()
  for link in links {
    positions[link.left.item()] = link.left.point.position
    positions[link.right.item()] = link.right.point.position
  }

  var found = Map<Size, Moves>()
  for dropped, kept in joins {
    move = Move { from: positions[dropped], to: positions[kept] }
    if move.from != move.to { found.get_or_insert(dropped.deck, Map())[dropped.id] = move }
  }

  found
}

fn shape_fault(deck: Deck, card: Card, moves: Moves, edit known: Map<Id, Frame>) -> Text? {
  shape = try shapes.of(card)
  points = shape.points(card)
  if not points.any(id => moves.has(id)) { return none }

  var before = List<Vector>(), after = List<Vector>()
  for id in points {
    move = moves.get(id)
    from = move?.from else geometry.position_of(deck, deck.card(id), edit known)
    before.push(from)
    after.push(move?.to else from)
  }

  shape.fault(points, before, after)
}

fn refusal(deck: Deck, card: Card, reason: Str) -> Refusal {
  Refusal { message: "{card.card_type.title()} {card.id.number} of {deck.name}: {reason}" }
}
