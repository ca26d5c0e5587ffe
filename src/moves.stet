// A point that's left out moves to the place of the one that's kept, and takes its deck's cards
// along. That mustn't change what they mean.
import vectors { vec3 }
import ./card_types { CardType }
import ./cards { Card }
import ./coordinates
import ./decks { Deck }
import ./frames { Frame }
import ./geometry { Vector }
import ./grids
import ./ids { Id, Item }
import ./joins { PointJoins }
import ./places
import ./reading { Problem }
import ./refusals { Refusal }
import ./seams { Link }
import ./shapes

data Move { from: Vector, to: Vector }

// One deck's points that move.
type Moves = Map<Id, Move>

pub fn check(models: [Deck], point_joins: PointJoins, links: [Link]) {
  for deck, moves in find(point_joins, links) {
    model = models[deck]
    var known = Map<Id, Frame>()
    for card in model.cards {
      fault = {
        shape_fault(model, card, moves, edit known) else turn_fault(model, card, moves, edit known)
      } catch Problem(problem) {
        reason = "line {problem.line}: {problem.message}"
        fail refusal(model, card, "what joining would do to it can't be worked out: {reason}")
      }

      if fault is some(harm) { fail refusal(model, card, "joining would {harm}") }
    }
  }
}

// Returns the moves of each deck that has any. A point that's joined in its own place has none.
fn find(point_joins: PointJoins, links: [Link]) -> Map<Size, Moves> {
  var positions = Map<Item, Vector>()
  for link in links {
    positions[link.left.item()] = link.left.point.position
    positions[link.right.item()] = link.right.point.position
  }

  var found = Map<Size, Moves>()
  for dropped, kept in point_joins.survivors {
    move = Move { from: positions[dropped], to: positions[kept] }
    if move.from != move.to { found.get_or_insert(dropped.deck, Map())[dropped.id] = move }
  }

  found
}

fn shape_fault(deck: Deck, card: Card, moves: Moves, edit known: Map<Id, Frame>) -> Text? {
  shape = try shapes.of(card)
  points = shape.points(card)
  if not points.any(id => moves.has(id)) { return none }

  var before = List<Vector>(), after = List<Vector>()
  for id in points {
    move = moves.get(id)
    from = move?.from else grids.position_of(deck, deck.card(id), edit known)
    before.push(from)
    after.push(move?.to else from)
  }

  shape.fault(points, before, after)
}

// Something that a card gives in a system at a point, with the fields that name those two.
table Aim     | point_place: Size        | system_place: Size         | noun: Str {
  load        | places.point_load_point  | places.point_load_system   | "vector"
  mass        | places.conm2_point       | places.conm2_system        | "CID"
  bush        | places.cbush_first_point | places.cbush_system        | "CID"
  bush_offset | places.cbush_first_point | places.cbush_offset_system | "OCID"
}

fn aims(card_type: CardType) -> List<Aim> {
  match card_type {
    :force | :moment => [:load]
    :conm2 => [:mass]
    :cbush => [:bush, :bush_offset]
    else => []
  }
}

const axes: List<Vector> = [vec3(1.0, 0.0, 0.0), vec3(0.0, 1.0, 0.0), vec3(0.0, 0.0, 1.0)]

// Near the axis of a curved system, even a tiny move can turn its directions right around.
fn turn_fault(deck: Deck, card: Card, moves: Moves, edit known: Map<Id, Frame>) -> Text? {
  for aim in aims(card.card_type) {
    point = card.reference(aim.point_place) else panic("this slot only takes a point")
    move = moves.get(point) else continue
    system = card.reference(aim.system_place) else continue
    frame = frames.resolve_curved(deck, system, edit known) else continue

    // A load only has its own direction, so one along the axis may cross it.
    directions: List<Vector> = if aim is :load {
      [line_of_action(card) else continue]
    } else {
      axes
    }

    for local in directions {
      (was, now) = (frame.vector_at(move.from, local), frame.vector_at(move.to, local))
      if not geometry.are_aligned(was, now) {
        return "turn its {aim.noun} at {point.describe()} by more than one degree"
      }
    }
  }

  none
}

// Returns which way a FORCE or a MOMENT acts in its own system, up to its sign, or none if it's
// zero. No part is over 1, so that its products fit a float.
fn line_of_action(load: Card) -> Vector? {
  vector = coordinates.vector(load, places.point_load_vector)
  largest = vector.max_abs_component()
  if largest == 0.0 or coordinates.real(load, places.point_load_scale) == 0.0 { return none }
  vector.map(part => part / largest)
}

fn refusal(deck: Deck, card: Card, reason: Str) -> Refusal {
  Refusal { message: "{deck.label_card(card)}: {reason}" }
}
