import vectors { Vec3 }

// A small lattice, so that there are many ties and many distances of exactly the radius.
type Step = Int where -3 <= it <= 3
data Spot { x: Step, y: Step, z: Step }

fn Spot.position(self) -> Vector { Vec3 { x: F64(@x), y: F64(@y), z: F64(@z) } }

test "it finds what comparing every point finds" (spots: List<Spot>, target: Spot, reach: Step) {
  var expected = List<Size>()
  for index, spot in spots {
    squared = (spot.x - target.x).pow(2) + (spot.y - target.y).pow(2) + (spot.z - target.z).pow(2)
    if squared <= reach * reach { expected.push(index) }
  }

  tree = Tree.new(spots.map(spot => spot.position()))
  expect tree.within(target.position(), F64(reach.abs())) == expected
}

test "each point of a flat mesh finds itself alone" {
  positions: List<Vector> =
    List.filled_by(2500, at => Vec3 { x: 1.0, y: F64(at / 50), z: F64(at % 50) })
  tree = Tree.new(positions)
  for index, position in positions { expect tree.within(position, 0.5) == [index] }
}
