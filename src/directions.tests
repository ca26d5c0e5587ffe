// Joins points whose displacement systems are curved. Each point is drawn by its angles, so its
// directions are known without working them out from its position, as the program has to.
import random { Rng }
import vectors { vec3 }
import ./decks { Deck }
import ./geometry { Vector }
import ./joining
import ./seams { Mate, Refusal, Side }
import ./typist { pick }

// The angles are in degrees, in a tilted system that all the decks share. `tilt` is from its z
// axis and `bearing` is about it. The point's own system is turned about that axis by `start`.
data Spot { radius: F64, tilt: F64, bearing: F64, start: F64 }

const axes: [Vector; 3] = [vec3(1.0, 0.0, 0.0), vec3(0.0, 1.0, 0.0), vec3(0.0, 0.0, 1.0)]

// Turns a vector about y, and then about z.
fn turned(vector: Vector, tilt: F64, bearing: F64) -> Vector {
  (z, level) = turned_in_plane(vector.z, vector.x, tilt)
  (x, y) = turned_in_plane(level, vector.y, bearing)
  vec3(x, y, z)
}

fn turned_in_plane(x: F64, y: F64, degrees: F64) -> (F64, F64) {
  (sine, cosine) = (degrees.to_radians().sin(), degrees.to_radians().cos())
  (x * cosine - y * sine, x * sine + y * cosine)
}

fn Spot.position(self) -> Vector { turned(axes[2], @tilt, @bearing).scale(@radius) }

fn Spot.direction(self, axis: Vector, is_sphere: Bool) -> Vector {
  tilt = if is_sphere and @radius > 1e-9 { @tilt } else { 0.0 }
  bearing = if @position().xy().length() > 1e-9 { @bearing } else { @start }
  turned(axis, tilt, bearing)
}

fn fields(vector: Vector) -> Text {
  [vector.x, vector.y, vector.z].map(part => part.to_fixed(18)).join(",")
}

fn Spot.deck(self, is_sphere: Bool) -> Deck {
  text = """
    $FACE f 1
    GRID,1,9,{fields(@position())},5
    {if is_sphere { "CORD2S" } else { "CORD2C" }},5,9,0.,0.,0.,0.,0.,1.
    ,{fields(turned(axes[0], 0.0, @start))}
    CORD2R,9,,1.,-2.,.5,2.,1.,3.
    ,-1.,0.,1.
    """
  decks.parse("team", text)
}

// Returns three spots, whose angles often differ by just under or just over a degree.
fn draw_spots(edit rng: Rng) -> List<Spot> {
  radii = [0.0, 9e-10, 1.1e-9, 2e-5, 2.0]
  radius = pick(edit rng, radii)
  tilt = pick(edit rng, [0.0, 30.0, 90.0, 90.0, 180.0])
  bearing = pick(edit rng, [0.0, 45.0, 179.5, 270.0])
  List.filled_by(3, _ => Spot {
    radius: if rng.chance(0.2) { pick(edit rng, radii) } else { radius },
    tilt: (tilt - draw_turn(edit rng)).abs(),
    bearing: bearing + draw_turn(edit rng),
    start: bearing + draw_turn(edit rng),
  })
}

fn draw_turn(edit rng: Rng) -> F64 {
  if rng.chance(0.6) { 0.0 } else { pick(edit rng, [0.6, 0.98, 1.02, 90.0, 180.0]) }
}

test "a chain of points is joined unless that would turn a direction over a degree" (seed: u64) {
  var rng = random.new(seed)
  chain = List.filled_by(2, deck => Mate {
    left: Side { deck, face: "f" },
    right: Side { deck: deck + 1, face: "f" },
  })

  for _ in 0..20 {
    is_sphere = rng.chance(0.5)
    spots = draw_spots(edit rng)
    do_agree = spots.all(spot => axes.all(axis => {
      cosine = spot.direction(axis, is_sphere).dot(spots[0].direction(axis, is_sphere))
      cosine >= F64(1).to_radians().cos()
    }))

    models = spots.map(spot => spot.deck(is_sphere))
    if do_agree {
      expect joining.join(models, chain, 5.0).joins.size == 2
    } else {
      expect joining.join(models, chain, 5.0) fails Refusal(refusal)
        and refusal.message.contains("CD")
    }
  }
}
