// What moving some of an element's points may do to its shape.
import vectors { vec3 }
import ./cards { Card }
import ./geometry { Vector }
import ./ids { Id }
import ./places

// A corner's own point, and then the other end of each of its edges, as the card counts its points.
pub type Corner = List<Size>

const line: List<Corner> = [[1, 2], [2, 1]]
const triangle: List<Corner> = [[1, 2, 3], [2, 3, 1], [3, 1, 2]]
const quadrilateral: List<Corner> = [[1, 2, 4], [2, 3, 1], [3, 4, 2], [4, 1, 3]]
const tetrahedron: List<Corner> = [[1, 2, 3, 4], [2, 3, 1, 4], [3, 1, 2, 4], [4, 1, 3, 2]]

const wedge: List<Corner> = [
  [1, 2, 3, 4],
  [2, 3, 1, 5],
  [3, 1, 2, 6],
  [4, 6, 5, 1],
  [5, 4, 6, 2],
  [6, 5, 4, 3],
]

const brick: List<Corner> = [
  [1, 2, 4, 5],
  [2, 3, 1, 6],
  [3, 4, 2, 7],
  [4, 1, 3, 8],
  [5, 8, 6, 1],
  [6, 5, 7, 2],
  [7, 6, 8, 3],
  [8, 7, 5, 4],
]

pub table Shape | corners: List<Corner> {
  rod           | line
  // Its stiff axis runs from one point to the other.
  bush          | line
  triangle      | triangle
  quadrilateral | quadrilateral
  tetrahedron   | tetrahedron
  wedge         | wedge
  brick         | brick
}

// Returns none if the card means the same however its points lie to one another.
pub fn of(card: Card) -> Shape? {
  match card.card_type {
    :crod | :cbar | :cbeam => :rod
    :cbush if takes_axis_from_points(card) => :bush
    :ctria3 => :triangle
    :cquad4 => :quadrilateral
    :ctetra => :tetrahedron
    :cpenta => :wedge
    :chexa => :brick
    else => none
  }
}

// A grounded bush has just one point, and even a CID of 0 gives a bush its axes.
fn takes_axis_from_points(bush: Card) -> Bool {
  bush.reference(places.cbush_second_point) is not none
    and bush.reference(places.cbush_system) is none
    and bush.value(places.cbush_system).is_empty()
}

// Returns the points at an element's corners.
pub fn Shape.points(self, card: Card) -> List<Id> {
  List.filled_by(@corners.size, at => {
    card.reference(places.first_corner + at) else panic("a corner's slot only takes a point")
  })
}

// Floats blur a position by less than this share of the element's largest coordinate.
const blur = 1e-14

// Returns what moving the corners would do to the element, if that's too much.
pub fn Shape.fault(self, points: [Id], before: [Vector], after: [Vector]) -> Text? {
  // In this unit, a product of edges is neither too large nor too small for a float.
  largest = before.map(position => position.max_abs_component()).max() else panic("it has corners")
  (_, power) = largest.frexp()
  from = before.map(position => position.map(part => part.ldexp(-power)))
  to = after.map(position => position.map(part => part.ldexp(-power)))

  for corner in @corners {
    (was, now) = (span(corner, from), span(corner, to))
    size = geometry.magnitude(was)

    // Decimals that make a corner flat, or change it by exactly half, seldom do so as floats.
    rounding = blur * sensitivity(corner, from)
    if size <= rounding { continue }

    if not (2.0 * geometry.magnitude(now - was) < size + rounding) {
      return "change {describe(corner, points)} by more than half"
    }

    if self is :bush and not geometry.are_aligned(was, now) {
      return "turn {describe(corner, points)} by more than one degree"
    }
  }

  none
}

fn edge(corner: Corner, at: Size, positions: [Vector]) -> Vector {
  positions[corner[at] - 1] - positions[corner[0] - 1]
}

// Returns the vector, the area vector or the signed volume that a corner's edges span.
fn span(corner: Corner, positions: [Vector]) -> Vector {
  first = edge(corner, 1, positions)
  if corner.size == 2 { return first }

  area = first.cross(edge(corner, 2, positions))
  if corner.size == 3 { area } else { vec3(area.dot(edge(corner, 3, positions)), 0.0, 0.0) }
}

// Returns the most that a span changes for each unit that the ends of its edges move.
fn sensitivity(corner: Corner, positions: [Vector]) -> F64 {
  if corner.size == 2 { return 1.0 }

  (a, b) = (edge(corner, 1, positions).length(), edge(corner, 2, positions).length())
  if corner.size == 3 { a + b } else { a * b + (a + b) * edge(corner, 3, positions).length() }
}

fn describe(corner: Corner, points: [Id]) -> Text {
  if corner.size == 2 { return "the vector between its points" }

  measure = if corner.size == 3 { "area vector" } else { "volume" }
  "the {measure} at its {points[corner[0] - 1].describe()}"
}
