import random

// Returns a deck whose points 1, 2 and so on are at these places along x, and are all its face.
fn row(name: Str, places: [F64]) -> Deck {
  var text = "$FACE edge 1 THRU 99\n"
  for at, x in places { text.add("GRID,{at + 1},,{x}\n") }
  decks.parse(name, text)
}

const edges = Mate { left: Side { deck: 0, face: "edge" }, right: Side { deck: 1, face: "edge" } }

fn find_alone(models: [Deck], mate: Mate, tolerance: F64) -> Seam {
  var survey = Survey.new()
  find(models, mate, tolerance, edit survey)
}

fn seam(left: [F64], right: [F64]) -> Seam {
  find_alone([row("a", left), row("b", right)], edges, 0.25)
}

fn Seam.pairs(self) -> List<(Int, Int)> {
  @links.map(link => (Int(link.left.point.id.number), Int(link.right.point.id.number)))
}

test "points are paired by place, up to the tolerance itself" {
  found = seam([0.0, 1.0, 2.0, 3.0], [2.25, 9.0, 0.0, 1.26])
  expect found.pairs() == [(1, 3), (3, 1)]
  expect found.left_over.first.map(id => Int(id.number)) == [2, 4]
  expect found.right_over.first.map(id => Int(id.number)) == [2, 4]
}

test "a point that's off the face isn't paired, even at the very same place" {
  other = decks.parse("b", "$FACE edge 2\nGRID,1,,0.\nGRID,2,,.1\nGRID,3,,1.\n")
  expect find_alone([row("a", [0.0, 1.0]), other], edges, 0.25).pairs() == [(1, 2)]
}

test "a point with two candidates is refused, on either side" {
  expect seam([0.0], [0.0, 0.1]) fails Refusal {
    message: "point 1 of a is within the tolerance of both point 1 and point 2 of b",
  }

  expect seam([0.0, 0.1], [0.0]) fails Refusal {
    message: "point 1 of b is within the tolerance of both point 1 and point 2 of a",
  }
}

test "faces that don't touch are refused" {
  expect seam([1.0], [5.0, 1.3]) fails Refusal {
    message: "a:edge and b:edge have no coincident points: point 1 of a is 0.3 from point 2 of b, the nearest",
  }
}

test "a mate has the same seam or refusal, whatever its faces were mated to before" (seed: u64) {
  var rng = random.new(seed), survey = Survey.new()
  spots = List.filled_by(40, at => F64(at))
  models = [2, 5, 14, 30].map(size => {
    var places = rng.sample(spots, Size(size))

    // Some points are near two others.
    for _ in 0..rng.below(3) { places.push(F64(rng.below(40)) + 0.2) }
    row("deck{size}", places)
  })

  for _ in 0..12 {
    sides = rng.sample([0, 1, 2, 3], 2).map(deck => Side { deck: Size(deck), face: "edge" })
    mate = Mate { left: sides[0], right: sides[1] }
    alone = find_alone(models, mate, 0.25) catch Refusal(refusal) {
      expect find(models, mate, 0.25, edit survey) fails refusal
      continue
    }

    expect find(models, mate, 0.25, edit survey) == alone
  }
}
