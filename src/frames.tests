import ./grids

// The fields of a system that's lined up with the basic one.
const upright = "0.,0.,0.,0.,0.,1.\n,1.,0.,0."

// Returns a system, as a point that has it for its CD sees it.
fn directions(name: Str, fields: Str) -> Frame {
  deck = decks.parse("legs", "GRID,1,,,,,7\n{name},7,,{fields}")
  point = grids.locate(deck, [Id { kind: :point, number: 1 }])[0]
  point.displacement else panic("it isn't a fluid point")
}

test "systems have the same directions if only an origin that doesn't matter differs" {
  raised = "0.,0.,5.,0.,0.,6.\n,1.,0.,5."
  aside = "5.,0.,0.,5.,0.,1.\n,6.,0.,0."
  turned = "0.,0.,0.,0.,0.,1.\n,1.,.001,0."
  cylinder = directions("CORD2C", upright)

  expect directions("CORD2R", aside).matches(basic, 1e-4)
  expect not directions("CORD2R", turned).matches(basic, 1e-4)
  expect not cylinder.matches(basic, 1e-4)
  expect directions("CORD2C", raised).matches(cylinder, 1e-4)
  expect not directions("CORD2C", aside).matches(cylinder, 1e-4)
  expect not directions("CORD2S", raised).matches(directions("CORD2S", upright), 1e-4)
}

test "curved systems may be turned about their axis, but not tilted or reversed" {
  name = each("CORD2C", "CORD2S")
  frame = directions(name, upright)

  expect directions(name, "0.,0.,0.,0.,0.,1.\n,-1.,2.,0.").matches(frame, 1e-4)
  expect not directions(name, "0.,0.,0.,0.,.001,1.\n,1.,0.,0.").matches(frame, 1e-4)
  expect not directions(name, "0.,0.,0.,0.,0.,-1.\n,1.,0.,0.").matches(frame, 1e-4)
}
