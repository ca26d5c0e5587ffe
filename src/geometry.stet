// Where a deck's points really are. Two teams may place one point through different coordinate
// systems, so points are only compared in the basic one.
import vectors { Vec3 }
import ./cards { Card }
import ./decks { Deck }
import ./ids { Id }
import ./numbers
import ./places
import ./reading { Problem }

pub type Vector = Vec3<F64>

type Shape = rectangular | cylindrical | spherical

// A coordinate system, with its origin and unit axes in basic coordinates.
pub type Frame { shape: Shape, origin: Vector, x: Vector, y: Vector, z: Vector }

const basic = Frame {
  shape: :rectangular,
  origin: Vec3 { x: 0.0, y: 0.0, z: 0.0 },
  x: Vec3 { x: 1.0, y: 0.0, z: 0.0 },
  y: Vec3 { x: 0.0, y: 1.0, z: 0.0 },
  z: Vec3 { x: 0.0, y: 0.0, z: 1.0 },
}

// All that a GRID card says.
pub data Point {
  id: Id,
  position: Vector,
  // The system that its displacements, constraints and bar offsets are in. A fluid point has none.
  displacement: Frame?,
  // The components that the card itself fixes, as digits in order.
  fixed: List<u8>,
}

// Axes come from narrow fields, so two spellings of one direction agree to about five digits.
const direction_tolerance = 1e-5

// Below this sine, three points count as being on one line, since rounding would set the plane.
const min_sine = 1e-9

// This near an axis or a sphere's centre, rounding would set a point's angle, so it's taken as 0.
const on_axis_radius = 1e-9

pub fn distance(a: Vector, b: Vector) -> F64 { (a - b).length() }

// Unlike `length`, this holds for parts whose squares are too large or too small for a float.
pub fn magnitude(vector: Vector) -> F64 { vector.x.hypot(vector.y).hypot(vector.z) }

pub fn degrees_between(a: Vector, b: Vector) -> F64 {
  a.cross(b).length().atan2(a.dot(b)).to_degrees()
}

const max_turn_degrees = 1.0

pub fn are_aligned(a: Vector, b: Vector) -> Bool { degrees_between(a, b) <= max_turn_degrees }

// The two halves are one condition, since `a - b` is exactly `-(b - a)`, but the prover can't tell.
pub spec fn coincide(a: Vector, b: Vector, tolerance: F64) -> Bool {
  is_near(a, b, tolerance) and is_near(b, a, tolerance)
}

// With exact arithmetic the distance would be enough, but a gap under about 1e-154 loses digits
// when it's squared.
spec fn is_near(a: Vector, b: Vector, tolerance: F64) -> Bool {
  distance(a, b) <= tolerance
    and -tolerance <= a.x - b.x <= tolerance
    and -tolerance <= a.y - b.y <= tolerance
    and -tolerance <= a.z - b.z <= tolerance
}

// Returns true if both systems give the same directions at any place that's well off their axis.
pub fn Frame.matches(self, other: Frame, tolerance: F64) -> Bool {
  offset = @origin - other.origin
  origins_agree = match @shape {
    :rectangular => true
    :cylindrical => offset.cross(@z).length() <= tolerance
    :spherical => offset.length() <= tolerance
  }

  @shape == other.shape
    and origins_agree
    and (@shape is :cylindrical | :spherical or distance(@x, other.x) <= direction_tolerance)
    and distance(@z, other.z) <= direction_tolerance
}

// Returns where components 1, 2 and 3 point at a position. All are in basic coordinates.
pub fn Frame.directions_at(self, position: Vector) -> [Vector; 3] {
  offset = position - @origin
  (x, y, z) = (offset.dot(@x), offset.dot(@y), offset.dot(@z))
  from_axis = x.hypot(y)
  about_axis = if from_axis <= on_axis_radius { 0.0 } else { y.atan2(x) }
  (outward, around) = turn(@x, @y, about_axis)
  match @shape {
    :rectangular => [@x, @y, @z]
    :cylindrical => [outward, around, @z]
    :spherical => {
      from_pole = if offset.length() <= on_axis_radius { 0.0 } else { from_axis.atan2(z) }
      (radial, southward) = turn(@z, outward, from_pole)
      [radial, southward, around]
    }
  }
}

// Returns a vector whose components are given along those directions, in basic coordinates.
pub fn Frame.vector_at(self, position: Vector, components: Vector) -> Vector {
  [first, second, third] = @directions_at(position)
  first.scale(components.x) + second.scale(components.y) + third.scale(components.z)
}

// Turns two perpendicular axes in their plane, from the first toward the second.
fn turn(first: Vector, second: Vector, radians: F64) -> (Vector, Vector) {
  (sine, cosine) = (radians.sin(), radians.cos())
  (first.scale(cosine) + second.scale(sine), second.scale(cosine) - first.scale(sine))
}

// Cylindrical coordinates are R, theta and Z, and spherical ones R, theta and phi, in degrees.
fn Frame.to_basic(self, local: Vector) -> Vector {
  (radius, theta, phi) = (local.x, local.y.to_radians(), local.z.to_radians())
  along: Vector = match @shape {
    :rectangular => local
    :cylindrical => Vec3 { x: radius * theta.cos(), y: radius * theta.sin(), z: local.z }
    :spherical =>
      Vec3 { x: theta.sin() * phi.cos(), y: theta.sin() * phi.sin(), z: theta.cos() }.scale(radius)
  }

  @origin + @x.scale(along.x) + @y.scale(along.y) + @z.scale(along.z)
}

pub fn locate(deck: Deck, point_ids: [Id]) -> List<Point> {
  claim if succeeds {
    result.size == point_ids.size and every at in 0..result.size { result[at].id == point_ids[at] }
  }

  claim if succeeds {
    every point in result { point.position.is_finite() }
  }

  var known = Map<Id, Frame>(), points = List<Point>()
  for id in point_ids { points.push(locate_one(deck, id, edit known)) }
  points
}

fn locate_one(deck: Deck, id: Id, edit known: Map<Id, Frame>) -> Point {
  claim if succeeds { result.id == id and result.position.is_finite() }

  card = deck.card(id)
  position = position_of(deck, card, edit known)
  system = card.reference(places.grid_displacement_system)
  is_fluid = system is none and card.value(places.grid_displacement_system).to_int() == -1
  displacement: Frame? = if is_fluid { none } else { resolve(deck, system, edit known) }

  Point { id, position, displacement, fixed: card.components(places.grid_fixed_components) }
}

pub fn position_of(deck: Deck, grid: Card, edit known: Map<Id, Frame>) -> Vector {
  frame = resolve(deck, grid.reference(places.grid_system), edit known)
  position_at(grid, places.grid_position, frame)
}

// Returns the sum of a load set's GRAV cards, in basic coordinates.
pub fn gravity(deck: Deck, set: Id) -> Vector {
  var known = Map<Id, Frame>(), sum: Vector = Vec3.zero()
  for card in deck.cards {
    if card.card_type is not :grav or card.id != set { continue }

    system = card.reference(places.grav_system)
    frame = resolve(deck, system, edit known)
    if system is some(id) and frame.shape is not :rectangular {
      fail Problem { line: card.line, message: "{id.describe()} is {frame.shape.name}" }
    }

    local = vector_at(card, places.grav_vector).scale(coordinate(card, places.grav_scale))
    sum = sum + frame.x.scale(local.x) + frame.y.scale(local.y) + frame.z.scale(local.z)
    if not magnitude(sum).is_finite() { fail too_large(card) }
  }

  sum
}

// Returns which way a FORCE or a MOMENT acts in its own system, up to its sign, or none if it's
// zero. No part is over 1, so that its products fit a float.
pub fn line_of_action(load: Card) -> Vector? {
  vector = vector_at(load, places.point_load_vector)
  largest = vector.max_abs_component()
  if largest == 0.0 or coordinate(load, places.point_load_scale) == 0.0 { return none }
  vector.map(part => part / largest)
}

// Returns none for a rectangular system, whose directions are the same everywhere.
pub fn curved_frame(deck: Deck, system: Id, edit known: Map<Id, Frame>) -> Frame? {
  if deck.card(system).card_type is :cord2r { none } else { resolve(deck, system, edit known) }
}

// Each system is defined in another, so this follows them down to one that's known, and back up.
fn resolve(deck: Deck, wanted: Id?, edit known: Map<Id, Frame>) -> Frame {
  var chain = Set<Id>(), next = wanted, frame = basic
  while next is some(id) {
    if known.get(id) is some(found) {
      frame = found
      break
    }

    card = deck.card(id)
    if chain.has(id) { fail problem(card, "is defined in terms of itself") }
    chain.add(id)
    next = card.reference(places.cord2_system)
  }

  for id in chain.keys().reversed() {
    frame = frame_from(deck.card(id), frame)
    known[id] = frame
  }

  frame
}

// The card gives the origin, a point on the z axis and a point in the xz plane.
fn frame_from(card: Card, parent: Frame) -> Frame {
  shape: Shape = match card.card_type {
    :cord2r => :rectangular
    :cord2c => :cylindrical
    :cord2s => :spherical
    else => panic("only CORD2 cards define coordinate systems")
  }

  origin = position_at(card, places.cord2_origin, parent)
  on_axis = position_at(card, places.cord2_on_z_axis, parent) - origin
  in_plane = position_at(card, places.cord2_in_xz_plane, parent) - origin
  if on_axis.normalize() is some(z) and in_plane.normalize() is some(toward_x) {
    normal = z.cross(toward_x)
    if normal.length() >= min_sine and normal.normalize() is some(y) {
      return Frame { shape, origin, x: y.cross(z), y, z }
    }
  }

  fail problem(card, "has its three points on one line")
}

fn position_at(card: Card, first: Size, frame: Frame) -> Vector {
  position = frame.to_basic(vector_at(card, first))
  if not position.is_finite() { fail too_large(card) }
  position
}

fn vector_at(card: Card, first: Size) -> Vector {
  Vec3 {
    x: coordinate(card, first),
    y: coordinate(card, first + 1),
    z: coordinate(card, first + 2),
  }
}

fn coordinate(card: Card, at: Size) -> F64 {
  if card.value(at).is_empty() { return 0.0 }
  number = numbers.parse(card.value(at)) else panic("a coordinate's slot only takes numbers")
  number.to_float() else fail too_large(card)
}

fn too_large(card: Card) -> Problem { problem(card, "has a coordinate that's too large") }

fn problem(card: Card, what: Str) -> Problem {
  Problem { line: card.line, message: "{card.id.describe()} {what}" }
}
