import vectors { Vec3 }
import ./reading { Problem }

// Returns point 1 of a deck.
fn point(text: Str) -> Point {
  locate(decks.parse("legs", text), [Id { kind: :point, number: 1 }])[0]
}

fn is_at(text: Str, x: F64, y: F64, z: F64) -> Bool {
  geometry.distance(point(text).position, Vec3 { x, y, z }) < 1e-12
}

// The fields of a system that's lined up with the one that it's defined in.
const upright = "0.,0.,0.,0.,0.,1.\n,1.,0.,0."

expect is_at("GRID,1,,1.5,,-2.+1", 1.5, 0.0, -20.0)
expect is_at("GRID,1,7,2.,90.,3.\nCORD2C,7,,{upright}", 0.0, 2.0, 3.0)
expect is_at("GRID,1,7,2.,60.,90.\nCORD2S,7,,{upright}", 0.0, F64(3).sqrt(), 1.0)

test "a system may be moved and turned, and its third point needn't be on its x axis" {
  // Its z is along basic x, its x along basic y, and so its y along basic z.
  expect is_at(
    "GRID,1,7,1.,2.,3.\nCORD2R,7,,10.,20.,30.,15.,20.,30.\n,12.,24.,30.",
    13.0,
    21.0,
    32.0,
  )
}

test "a system may be defined in another" {
  // It stands at a radius of 2 and 90 degrees, with its x pointing outward.
  systems = "CORD2R,8,7,2.,90.,0.,2.,90.,1.\n,3.,90.,0.\nCORD2C,7,,{upright}"
  expect is_at("GRID,1,8,1.,1.,5.\n{systems}", -1.0, 3.0, 5.0)
}

test "a point that can't be placed is refused" {
  expect point("GRID,1,7\nCORD2R,7,8,{upright}\nCORD2R,8,7,{upright}") fails Problem {
    line: 2,
    message: "coordinate system 7 is defined in terms of itself",
  }

  expect point("GRID,1,7\nCORD2R,7,,{each("", "0.,0.,0.,.1,.2,.3\n,.3,.6,.9")}") fails Problem {
    line: 2,
    message: "coordinate system 7 has its three points on one line",
  }

  expect point("GRID,1,,1.+999") fails Problem {
    line: 1,
    message: "point 1 has a coordinate that's too large",
  }
}

expect point("GRID,1,,,,,,631").fixed == "136".bytes
expect point("GRID,1,,,,,-1").displacement is none

test "a point is refused if its system carries it beyond the largest float" {
  turned = "CORD2R,7,,0.,0.,0.,0.,0.,1.\n,1.,1.,0."
  expect point("GRID,1,7,1.7+308,1.7+308\n{turned}") fails Problem {
    line: 1,
    message: "point 1 has a coordinate that's too large",
  }
}
