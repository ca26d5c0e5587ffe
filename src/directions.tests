// Joins points whose displacements or cards are in curved systems. Each point is drawn by its
// angles, so its directions are known without working them out from its position, as the program
// has to.
import random { Rng }
import vectors { vec3 }
import ./decks { Deck }
import ./geometry { Vector }
import ./joining
import ./refusals { Refusal }
import ./seams { Mate, Side }
import ./typist { pick }

// The angles are in degrees, in a tilted system that all the decks share. `tilt` is from its z
// axis and `bearing` is about it. The point's own system is turned about that axis by `start`.
data Spot { radius: F64, tilt: F64, bearing: F64, start: F64 }

const axes: [Vector; 3] = [vec3(1.0, 0.0, 0.0), vec3(0.0, 1.0, 0.0), vec3(0.0, 0.0, 1.0)]

// Turns a vector about y, and then about z.
fn turned(vector: Vector, tilt: F64, bearing: F64) -> Vector {
  (z, level) = turned_in_plane(vector.z, vector.x, tilt)
  (x, y) = turned_in_plane(level, vector.y, bearing)
  vec3(x, y, z)
}

fn turned_in_plane(x: F64, y: F64, degrees: F64) -> (F64, F64) {
  (sine, cosine) = (degrees.to_radians().sin(), degrees.to_radians().cos())
  (x * cosine - y * sine, x * sine + y * cosine)
}

fn Spot.position(self) -> Vector { turned(axes[2], @tilt, @bearing).scale(@radius) }

// A sphere's components are R, theta and phi, which at its pole are along z, x and y.
fn Spot.direction(self, local: Vector, is_sphere: Bool) -> Vector {
  tilt = if is_sphere and @radius > 1e-9 { @tilt } else { 0.0 }
  bearing = if @position().xy().length() > 1e-9 { @bearing } else { @start }
  turned(if is_sphere { vec3(local.y, local.z, local.x) } else { local }, tilt, bearing)
}

fn fields(vector: Vector) -> Text {
  [vector.x, vector.y, vector.z].map(part => part.to_fixed(18)).join(",")
}

// The curved system is number 5.
fn Spot.deck(self, is_sphere: Bool, displacement: Str = "5", cards: Str = "") -> Deck {
  text = """
    $FACE f 1
    GRID,1,9,{fields(@position())},{displacement}
    {if is_sphere { "CORD2S" } else { "CORD2C" }},5,9,0.,0.,0.,0.,0.,1.
    ,{fields(turned(axes[0], 0.0, @start))}
    CORD2R,9,,1.,-2.,.5,2.,1.,3.
    ,-1.,0.,1.
    {cards}
    """
  decks.parse("team", text)
}

// Returns three spots, whose angles often differ by just under or just over a degree.
fn draw_spots(edit rng: Rng) -> List<Spot> {
  radii = [0.0, 9e-10, 1.1e-9, 2e-5, 2.0]
  radius = pick(edit rng, radii)
  tilt = pick(edit rng, [0.0, 30.0, 90.0, 90.0, 180.0])
  bearing = pick(edit rng, [0.0, 45.0, 179.5, 270.0])
  List.filled_by(3, _ => Spot {
    radius: if rng.chance(0.2) { pick(edit rng, radii) } else { radius },
    tilt: (tilt - draw_turn(edit rng)).abs(),
    bearing: bearing + draw_turn(edit rng),
    start: bearing + draw_turn(edit rng),
  })
}

fn draw_turn(edit rng: Rng) -> F64 {
  if rng.chance(0.6) { 0.0 } else { pick(edit rng, [0.6, 0.98, 1.02, 90.0, 180.0]) }
}

const chain: List<Mate> = List.filled_by(2, deck => Mate {
  left: Side { deck, face: "f" },
  right: Side { deck: deck + 1, face: "f" },
})

test "a chain of points is joined unless that would turn a direction over a degree" (seed: u64) {
  var rng = random.new(seed)
  for _ in 0..20 {
    is_sphere = rng.chance(0.5)
    spots = draw_spots(edit rng)
    do_agree = spots.all(spot => axes.all(axis => {
      cosine = spot.direction(axis, is_sphere).dot(spots[0].direction(axis, is_sphere))
      cosine >= F64(1).to_radians().cos()
    }))

    models = spots.map(spot => spot.deck(is_sphere))
    if do_agree {
      expect joining.join(models, chain, 5.0).joins.survivors.size == 2
    } else {
      expect joining.join(models, chain, 5.0) fails Refusal(refusal)
        and refusal.message.contains("CD")
    }
  }
}

// Returns a card at point 1, and the directions in system 5 that it depends on.
fn draw_card(edit rng: Rng) -> (Text, List<Vector>) {
  vector = pick(edit rng, axes[..] + [vec3(3.0, 0.0, -4.0), vec3(-1.0, 2.0, 9.0)])
  unit = pick<Text>(edit rng, ["", "", "-200", "+200"])
  parts = [vector.x, vector.y, vector.z].map(part => "{part}.{unit}").join(",")
  load = pick<Text>(edit rng, ["FORCE", "MOMENT"])
  match rng.below(8) {
    0..=2 => ("{load},7,1,5,{pick<Text>(edit rng, ["100.", "-1.-200"])},{parts}", [vector])
    3 => ("CONM2,7,1,5,40.", copy axes[..])
    4 => ("CBUSH,7,1,1,2,,,,5", copy axes[..])
    5 => ("CBUSH,7,1,1,,,,,{pick<Text>(edit rng, ["0", "9", "5"])}\n,,5", copy axes[..])
    else => {
      unaffected: List<Text> = [
        "{load},7,1,9,100.,{parts}",
        "{load},7,1,,100.,{parts}",
        "{load},7,2,5,100.,{parts}",
        "{load},7,1,5,0.,{parts}",
        "{load},7,1,5,100.",
        "CONM2,7,1,-1,40.",
        "CBUSH,7,1,2,1,,,,5\n,,5",
        "CBUSH,7,1,1,,,,,9\n,,-1",
      ]
      (pick(edit rng, unaffected), [])
    }
  }
}

test "a card's point is joined unless that would turn the card over a degree" (seed: u64) {
  var rng = random.new(seed)
  for _ in 0..20 {
    is_sphere = rng.chance(0.5)
    spots = draw_spots(edit rng)
    (card, directions) = draw_card(edit rng)
    owner = rng.below(3)

    // The card keeps its own system, wherever its point goes.
    (dropped, kept) = (spots[owner], Spot { ..spots[0], start: spots[owner].start })
    do_agree = directions.all(local => {
      product = dropped.direction(local, is_sphere).dot(kept.direction(local, is_sphere))
      product / local.length_squared() >= F64(1).to_radians().cos()
    })

    models = List.filled_by(3, at => {
      spots[at].deck(is_sphere, "", if at == owner { "GRID,2\nPBUSH,1\n{card}" } else { "" })
    })

    if do_agree {
      expect joining.join(models, chain, 5.0).joins.survivors.size == 2
    } else {
      expect joining.join(models, chain, 5.0) fails Refusal(refusal)
        and refusal.message.starts_with("{card.cut(',').0} 7 of team: ")
    }
  }
}
