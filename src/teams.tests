// Draws a team's deck for the tests, with every type of card in it. The layouts here are written
// apart from card_types.stet, and nothing here uses the program's code.
import random { Rng }
import vectors { Vec3 }
import ./typist { pick }

// A reference is to a kind, and may be blank or 0 if a ? follows. Of the values, r is a real, w is
// a word, and i is an integer that could be mistaken for a reference. `draw_cells` has the rest.
pub const layouts: List<(Text, Text)> = [
  ("CROD", "element property point point"),
  ("CBAR", "element property point point orientation w i i r r r r r r"),
  ("CBEAM", "element property point point orientation w i i r r r r r r"),
  ("CBUSH", "element property point point? orientation frame? r frame? r r r"),
  ("CTRIA3", "element property point point point angle r _ _ i r r r"),
  ("CQUAD4", "element property point point point point angle r _ i r r r r"),
  ("CTETRA", "element property" + " point".repeat(4) + " point?".repeat(6)),
  ("CPENTA", "element property" + " point".repeat(6) + " point?".repeat(9)),
  ("CHEXA", "element property" + " point".repeat(8) + " point?".repeat(12)),
  ("CONM2", "element point frame? r r r r _ r r r r r r"),
  ("RBE2", "element point i list reals"),
  ("RBE3", "element _ point components groups um alpha"),
  ("PROD", "property material r r r r"),
  ("PBAR", "property material r r r r r _" + " r".repeat(11)),
  ("PBARL", "property material w w _ _ _ _ r r r"),
  ("PBEAM", "property material" + " r".repeat(14) + " w" + " r".repeat(15)),
  ("PBEAML", "property material w w _ _ _ _ r r r w r r r r"),
  ("PBUSH", "property w r r r r r r _ w r r r r r r"),
  ("PSHELL", "property material? r material? r material? r r r r material?"),
  ("PCOMP", "property r r r w r r w" + " material? r r w".repeat(5)),
  ("PSOLID", "property material frame? i w i w"),
  ("MAT1", "material" + " r".repeat(10) + " frame?"),
  ("MAT8", "material" + " r".repeat(18)),
  ("SPC", "constraint point i r point? i r"),
  ("SPC1", "constraint i list"),
  ("FORCE", "load point frame? r r r r"),
  ("MOMENT", "load point frame? r r r r"),
  ("GRAV", "load frame? r r r r i"),
  ("PLOAD4", "load element r r r r point? point? frame? r r r w w"),
]

// Each of these has a set to itself.
const combinations: List<(Text, Text)> = [
  ("LOAD", "load r" + " i load r load".repeat(2)),
  ("SPCADD", "constraint" + " constraint _ constraint".repeat(3)),
]

pub data Thing { kind: Text, number: Int }
pub type Cell = value(Text) | reference(Thing)

// `cells` is what the fields after the card's own number mean, and `typed` is all its fields.
pub data Card { name: Text, own: Thing, cells: List<Cell> = [], typed: List<Text> }

// All teams put their points at the same few sites, and site 0 is on every face.
pub data Team { cards: List<Card>, sites: Map<Int, Int>, faces: List<List<Int>>, text: Text }

type Numbers = Map<Text, List<Int>>

fn Card.new(name: Str, kind: Str, number: Int) -> Card {
  Card { name, own: Thing { kind, number }, typed: ["{number}"] }
}

fn Card.add_value(edit self, text: Str) {
  @cells.push(:value(text))
  @typed.push(text)
}

fn Card.add_reference(edit self, kind: Str, number: Int) {
  @cells.push(:reference(Thing { kind, number }))
  @typed.push("{number}")
}

// There are few numbers, so that many collide. Some leave no room above them for new ones.
fn draw_numbers(edit rng: Rng, count: Size) -> List<Int> {
  var pool: List<Int> = List.filled_by(2 * count, at => at + 1)
  if rng.chance(0.2) { pool.extend([99_999_998, 99_999_999]) }
  rng.sample(pool, count)
}

// Returns a list's words, and the points that they stand for.
fn draw_list(edit rng: Rng, points: [Int], entries: Int) -> (List<Text>, List<Int>) {
  var words = List<Text>(), listed = List<Int>()
  for _ in 0..entries {
    point = pick(edit rng, points)
    if rng.chance(0.3) {
      (first, last) = (max(point - rng.below(3), 1), min(point + rng.below(4), 99_999_999))
      words.extend(["{first}", "THRU", "{last}"])
      listed.extend(points.filter(other => first <= other <= last).sorted())
    } else {
      words.push("{point}")
      listed.push(point)
    }
  }

  (words, listed)
}

// Leaves the rest of the row blank, and starts the next with a word.
fn Card.add_heading(edit self, word: Str) {
  while @typed.size % 8 != 0 { @add_value("") }
  @add_value(word)
}

fn Card.draw_groups(edit self, edit rng: Rng, numbers: Numbers) {
  for _ in 0..rng.between(1, 3) {
    for word in "real components{" point".repeat(rng.between(1, 4))}".words() {
      while rng.chance(0.2) { @add_value("") }
      @draw_cells(edit rng, word, numbers)
    }
  }
}

fn Card.draw_pairs(edit self, edit rng: Rng, numbers: Numbers) {
  count = rng.between(1, 5)
  for at in 0..count {
    if at > 0 and at % 3 == 0 { @add_heading("") }
    pair = if at < count - 1 and rng.chance(0.4) { "_ _" } else { "point components" }
    for word in pair.words() { @draw_cells(edit rng, word, numbers) }
  }
}

fn Card.draw_cells(edit self, edit rng: Rng, word: Str, numbers: Numbers) {
  real = typist.real(edit rng)
  integer = "{rng.between(1, 6)}"
  match word {
    "_" => @add_value("")
    "r" => @add_value(pick<Text>(edit rng, [real, "{integer}.5", integer, ""]))
    "i" => @add_value(pick<Text>(edit rng, [integer, integer, integer, ""]))
    "w" => @add_value(pick<Text>(edit rng, ["YES", "TUBE", ""]))
    "real" => @add_value(real)
    "components" => @add_value(integer)
    "groups" => @draw_groups(edit rng, numbers)
    "um" => if rng.chance(0.5) {
      @add_heading(pick<Text>(edit rng, ["UM", "um"]))
      @draw_pairs(edit rng, numbers)
    }
    "alpha" => if rng.chance(0.5) {
      @add_heading(pick<Text>(edit rng, ["ALPHA", "alpha"]))
      for _ in 0..rng.between(1, 2) { @draw_cells(edit rng, "real", numbers) }
    }
    "reals" => for _ in 0..rng.below(4) {
      choices: List<Text> = [typist.real(edit rng), ""]
      @add_value(pick(edit rng, choices))
    }
    "angle" => if rng.chance(0.3) {
      @add_value(real)
    } else {
      @draw_cells(edit rng, "frame?", numbers)
    }
    "orientation" => if rng.chance(0.5) {
      for part in ["point", "_", "_"] { @draw_cells(edit rng, part, numbers) }
    } else {
      for _ in 0..3 { @add_value(typist.real(edit rng)) }
    }
    "list" => {
      entries = rng.between(1, 8)
      (words, listed) = draw_list(edit rng, numbers["point"], entries)
      @typed.extend(words)
      for number in listed { @cells.push(:reference(Thing { kind: "point", number })) }
    }

    // A blank property is the one with the element's own number.
    "property" if numbers[word].has(@own.number) and integer <= "3" => {
      @cells.push(:reference(Thing { kind: word, number: @own.number }))
      @typed.push("")
    }
    else => if word.ends_with("?") and rng.chance(0.3) {
      @add_value(pick<Text>(edit rng, ["", "0"]))
    } else {
      kind = word.trim_suffix("?")
      @add_reference(kind, pick(edit rng, numbers[kind]))
    }
  }
}

type Vector = Vec3<F64>

// A coordinate system, in basic coordinates. The basic one has the number 0.
data Frame { name: Text, number: Int, origin: Vector, x: Vector, z: Vector }

const basic = Frame {
  name: "CORD2R",
  number: 0,
  origin: Vec3 { x: 0.0, y: 0.0, z: 0.0 },
  x: Vec3 { x: 1.0, y: 0.0, z: 0.0 },
  z: Vec3 { x: 0.0, y: 0.0, z: 1.0 },
}

fn draw_frame(edit rng: Rng, name: Str, number: Int) -> Frame {
  (tilt, turn, spin) = (rng.float() * 3.0, rng.float() * 6.0, rng.float() * 6.0)
  z = Vec3 { x: tilt.sin() * turn.cos(), y: tilt.sin() * turn.sin(), z: tilt.cos() }
  level = Vec3 { x: -turn.sin(), y: turn.cos(), z: 0.0 }
  origin = Vec3 { x: rng.normal(), y: rng.normal(), z: rng.normal() }
  Frame { name, number, origin, x: level.scale(spin.cos()) + z.cross(level).scale(spin.sin()), z }
}

fn Card.add_frame(edit self, frame: Frame) {
  if frame.number == 0 { @add_value("") } else { @add_reference("frame", frame.number) }
}

// This goes from basic coordinates to a system's own, where the program goes the other way.
fn Card.add_position(edit self, frame: Frame, position: Vector) {
  offset = position - frame.origin
  (x, y, z) = (offset.dot(frame.x), offset.dot(frame.z.cross(frame.x)), offset.dot(frame.z))
  (radius, bearing) = (x.hypot(y), y.atan2(x).to_degrees())
  coordinates = match frame.name {
    "CORD2C" => [radius, bearing, z]
    "CORD2S" => [offset.length(), radius.atan2(z).to_degrees(), bearing]
    else => [x, y, z]
  }

  for coordinate in coordinates { @add_value(coordinate.to_fixed(10)) }
}

// No four sites are in one plane, or rounding their coordinates would give a flat element a shape
// that joining then spoils.
fn position_of(site: Int) -> Vector {
  along = F64(site) / 4.0
  Vec3 { x: along, y: along.powi(2), z: along.powi(3) }
}

fn frame_card(frame: Frame, parent: Frame) -> Card {
  var card = Card(frame.name, "frame", frame.number)
  card.add_frame(parent)
  card.add_position(parent, frame.origin)
  card.add_position(parent, frame.origin + frame.z.scale(2.0))
  card.add_position(parent, frame.origin + frame.x.scale(3.0) + frame.z)
  card
}

// Retypes a pressure with THRU, and returns the cards that it then stands for.
fn draw_range(edit rng: Rng, pressure: Card, shells: [Int]) -> List<Card> {
  middle = pick(edit rng, shells)
  (first, last) = (max(middle - rng.below(12), 1), min(middle + rng.below(12), 99_999_999))
  shells.filter(number => first <= number <= last).sorted().map(number => {
    var card = copy pressure
    (card.typed[1], card.typed[6], card.typed[7]) = ("{first}", "THRU", "{last}")
    card.cells[0] = :reference(Thing { kind: "element", number })
    (card.cells[5], card.cells[6]) = (:value(""), :value(""))
    card
  })
}

pub fn draw(edit rng: Rng) -> Team {
  var numbers = Numbers(), cards = List<Card>(), text = ""
  for (kind, count) in [("point", 7), ("frame", 4), ("element", 12), ("property", 9)] {
    numbers[kind] = draw_numbers(edit rng, Size(count))
  }

  for kind in ["material", "load"] { numbers[kind] = draw_numbers(edit rng, 2) }
  sets = pick<Size>(edit rng, [1, 2])
  numbers["constraint"] = draw_numbers(edit rng, sets)

  // Each system is defined in an earlier one. The first is only moved, so joined points may use it.
  var frames: List<Frame> = [basic]
  for at, name in ["CORD2R", "CORD2C", "CORD2S", "CORD2R"] {
    var frame = draw_frame(edit rng, name, numbers["frame"][at])
    if at == 0 { (frame.x, frame.z) = (basic.x, basic.z) }
    cards.push(frame_card(frame, pick(edit rng, frames)))
    frames.push(frame)
  }

  points = numbers["point"]
  var faces = List<List<Int>>()
  for face in 0..2 {
    (words, listed) = draw_list(edit rng, points, 3)
    text.add("$FACE f{face} {points[0]}\n$FACE f{face} {words.join(" ")}\n")
    faces.push(Set.of(points[..1] + listed).keys())
  }

  var sites = Map<Int, Int>()
  for at, site in [0] + rng.sample([1, 2, 3, 4, 5, 6, 7], 6) {
    is_on_face = faces.any(face => face.has(points[at]))
    frame = pick(edit rng, frames)
    var card = Card("GRID", "point", points[at])
    card.add_frame(frame)
    card.add_position(frame, position_of(site))
    card.add_frame(pick(edit rng, if is_on_face { frames[..2] } else { frames[..] }))
    card.add_value(if site % 2 == 0 { "" } else { "3" })
    cards.push(card)
    sites[points[at]] = site
  }

  for (name, layout) in layouts {
    words = layout.words().list()
    kind = words[0]

    // Only sets have more cards than numbers.
    at = cards.count(card => card.own.kind == kind) % numbers[kind].size
    var card = Card(name, kind, numbers[kind][at])
    for word in words[1..] { card.draw_cells(edit rng, word, numbers) }
    cards.push(card)
  }

  for (name, layout) in combinations {
    words = layout.words().list()
    free = [1, 2, 3, 4, 5].filter(number => not numbers[words[0]].has(number))
    var card = Card(name, words[0], pick(edit rng, free))
    for word in words[1..] { card.draw_cells(edit rng, word, numbers) }
    cards.push(card)
  }

  rng.shuffle(edit cards)
  shells = cards.filter(card => card.name is "CTRIA3" | "CQUAD4").map(card => card.own.number)
  var meant = List<Card>()
  for card in cards {
    is_range = card.name == "PLOAD4" and rng.chance(0.5)
    parts: List<Card> = if is_range { draw_range(edit rng, card, shells) } else { [card] }
    text.add(typist.card(edit rng, card.name, parts[0].typed))
    meant.append(parts)
  }

  Team { cards: meant, sites, faces, text }
}
