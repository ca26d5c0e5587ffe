// Reads what a GRID card says of its point, in basic coordinates.
import ./cards { Card }
import ./decks { Deck }
import ./frames { Frame }
import ./geometry { Vector }
import ./ids { Id }
import ./places

// All that a GRID card says.
pub data Point {
  id: Id,
  position: Vector,
  // The system that its displacements, constraints and bar offsets are in. A fluid point has none.
  displacement: Frame?,
  // The components that the card itself fixes, as digits in order.
  fixed: List<u8>,
}

pub fn locate(deck: Deck, point_ids: [Id]) -> List<Point> {
  claim if succeeds {
    result.size == point_ids.size and every at in 0..result.size { result[at].id == point_ids[at] }
  }

  claim if succeeds {
    every point in result { point.position.is_finite() }
  }

  var known = Map<Id, Frame>(), points = List<Point>()
  for id in point_ids { points.push(locate_one(deck, id, edit known)) }
  points
}

fn locate_one(deck: Deck, id: Id, edit known: Map<Id, Frame>) -> Point {
  claim if succeeds { result.id == id and result.position.is_finite() }

  card = deck.card(id)
  position = position_of(deck, card, edit known)
  system = card.reference(places.grid_displacement_system)
  is_fluid = system is none and card.value(places.grid_displacement_system).to_int() == -1
  displacement: Frame? = if is_fluid { none } else { frames.resolve(deck, system, edit known) }

  Point { id, position, displacement, fixed: card.components(places.grid_fixed_components) }
}

pub fn position_of(deck: Deck, grid: Card, edit known: Map<Id, Frame>) -> Vector {
  frame = frames.resolve(deck, grid.reference(places.grid_system), edit known)
  frames.position_at(grid, places.grid_position, frame)
}
