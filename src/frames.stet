// Coordinate systems. Two teams may place one point through different ones, so everything is worked
// out in the basic one.
import vectors { Vec3 }
import ./cards { Card }
import ./coordinates
import ./decks { Deck }
import ./geometry { Vector }
import ./ids { Id }
import ./places

pub type FrameKind = rectangular | cylindrical | spherical

// A coordinate system, with its origin and unit axes in basic coordinates.
pub type Frame {
  pub readonly kind: FrameKind,
  origin: Vector,
  pub readonly x: Vector,
  pub readonly y: Vector,
  pub readonly z: Vector,
}

const basic = Frame {
  kind: :rectangular,
  origin: Vec3 { x: 0.0, y: 0.0, z: 0.0 },
  x: Vec3 { x: 1.0, y: 0.0, z: 0.0 },
  y: Vec3 { x: 0.0, y: 1.0, z: 0.0 },
  z: Vec3 { x: 0.0, y: 0.0, z: 1.0 },
}

// Axes come from narrow fields, so two spellings of one direction agree to about five digits.
const direction_tolerance = 1e-5

// Below this sine, three points count as being on one line, since rounding would set the plane.
const min_sine = 1e-9

// This near an axis or a sphere's centre, rounding would set a point's angle, so it's taken as 0.
const on_axis_radius = 1e-9

// Returns true if both systems give the same directions at any place that's well off their axis.
pub fn Frame.matches(self, other: Frame, tolerance: F64) -> Bool {
  offset = @origin - other.origin
  origins_agree = match @kind {
    :rectangular => true
    :cylindrical => offset.cross(@z).length() <= tolerance
    :spherical => offset.length() <= tolerance
  }

  @kind == other.kind
    and origins_agree
    and (@kind is :cylindrical | :spherical
      or geometry.distance(@x, other.x) <= direction_tolerance)
    and geometry.distance(@z, other.z) <= direction_tolerance
}

// Returns where components 1, 2 and 3 point at a position. All are in basic coordinates.
pub fn Frame.directions_at(self, position: Vector) -> [Vector; 3] {
  offset = position - @origin
  (x, y, z) = (offset.dot(@x), offset.dot(@y), offset.dot(@z))
  from_axis = x.hypot(y)
  about_axis = if from_axis <= on_axis_radius { 0.0 } else { y.atan2(x) }
  (outward, around) = turn(@x, @y, about_axis)
  match @kind {
    :rectangular => [@x, @y, @z]
    :cylindrical => [outward, around, @z]
    :spherical => {
      from_pole = if offset.length() <= on_axis_radius { 0.0 } else { from_axis.atan2(z) }
      (radial, southward) = turn(@z, outward, from_pole)
      [radial, southward, around]
    }
  }
}

// Returns a vector whose components are given along those directions, in basic coordinates.
pub fn Frame.vector_at(self, position: Vector, components: Vector) -> Vector {
  [first, second, third] = @directions_at(position)
  first.scale(components.x) + second.scale(components.y) + third.scale(components.z)
}

// Turns two perpendicular axes in their plane, from the first toward the second.
fn turn(first: Vector, second: Vector, radians: F64) -> (Vector, Vector) {
  (sine, cosine) = (radians.sin(), radians.cos())
  (first.scale(cosine) + second.scale(sine), second.scale(cosine) - first.scale(sine))
}

// Cylindrical coordinates are R, theta and Z, and spherical ones R, theta and phi, in degrees.
fn Frame.to_basic(self, local: Vector) -> Vector {
  (radius, theta, phi) = (local.x, local.y.to_radians(), local.z.to_radians())
  along: Vector = match @kind {
    :rectangular => local
    :cylindrical => Vec3 { x: radius * theta.cos(), y: radius * theta.sin(), z: local.z }
    :spherical =>
      Vec3 { x: theta.sin() * phi.cos(), y: theta.sin() * phi.sin(), z: theta.cos() }.scale(radius)
  }

  @origin + @x.scale(along.x) + @y.scale(along.y) + @z.scale(along.z)
}

// Returns none for a rectangular system, whose directions are the same everywhere.
pub fn resolve_curved(deck: Deck, system: Id, edit known: Map<Id, Frame>) -> Frame? {
  if deck.card(system).card_type is :cord2r { none } else { resolve(deck, system, edit known) }
}

// Each system is defined in another, so this follows them down to one that's known, and back up.
pub fn resolve(deck: Deck, wanted: Id?, edit known: Map<Id, Frame>) -> Frame {
  var chain = Set<Id>(), next = wanted, frame = basic
  while next is some(id) {
    if known.get(id) is some(found) {
      frame = found
      break
    }

    card = deck.card(id)
    if chain.has(id) {
      fail coordinates.problem(card, "is defined in terms of itself")
    }

    chain.add(id)
    next = card.reference(places.cord2_system)
  }

  for id in chain.keys().reversed() {
    frame = frame_from(deck.card(id), frame)
    known[id] = frame
  }

  frame
}

// The card gives the origin, a point on the z axis and a point in the xz plane.
fn frame_from(card: Card, parent: Frame) -> Frame {
  kind: FrameKind = match card.card_type {
    :cord2r => :rectangular
    :cord2c => :cylindrical
    :cord2s => :spherical
    else => panic("only CORD2 cards define coordinate systems")
  }

  origin = position_at(card, places.cord2_origin, parent)
  on_axis = position_at(card, places.cord2_on_z_axis, parent) - origin
  in_plane = position_at(card, places.cord2_in_xz_plane, parent) - origin
  if on_axis.normalize() is some(z) and in_plane.normalize() is some(toward_x) {
    normal = z.cross(toward_x)
    if normal.length() >= min_sine and normal.normalize() is some(y) {
      return Frame { kind, origin, x: y.cross(z), y, z }
    }
  }

  fail coordinates.problem(card, "has its three points on one line")
}

// Returns a position that a card gives in this system, in basic coordinates.
pub fn position_at(card: Card, first: Size, frame: Frame) -> Vector {
  position = frame.to_basic(coordinates.vector(card, first))
  if not position.is_finite() { fail coordinates.too_large(card) }
  position
}
