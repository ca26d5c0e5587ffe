import ./seams { Side }

// Each deck has the faces `one` and `two`, which are its points 1 and 2.
fn deck(name: Str, first: Str, second: Str = ",9.") -> Deck {
  decks.parse(name, "$FACE one 1\n$FACE two 2\nGRID,1,{first}\nGRID,2,{second}\n")
}

fn mate(left: Size, right: Size, left_face: Str = "one", right_face: Str = "one") -> Mate {
  Mate { left: Side { deck: left, face: left_face }, right: Side { deck: right, face: right_face } }
}

fn joined(models: [Deck], mates: [Mate]) -> List<Text> {
  join(models, mates, 0.25).joins.survivors
    .map((dropped, kept) => {
      "{models[dropped.deck].name}{dropped.id.number}>{models[kept.deck].name}{kept.id.number}"
    })
    .sorted()
}

fn at_one_place(names: [Text]) -> List<Deck> { names.map(name => deck(name, ",0.")) }

expect joined(at_one_place(["a", "b"]), []).is_empty()

test "the earlier deck's point is kept, however the mate is written" {
  expect joined(at_one_place(["a", "b"]), [each(mate(0, 1), mate(1, 0)), mate(0, 1)]) == ["b1>a1"]
}

test "where three decks meet there's one point" {
  mates = [mate(1, 2), each(mate(0, 1), mate(2, 0)), each(mate(1, 2), mate(0, 2))]
  expect joined(at_one_place(["a", "b", "c"]), mates) == ["b1>a1", "c1>a1"]
}

test "two seams at one place stay apart" {
  expect joined(at_one_place(["a", "b", "c", "d"]), [mate(0, 1), mate(2, 3)]) == ["b1>a1", "d1>c1"]
}

test "two points of one deck never become one" {
  twins = deck("twins", ",0.", ",0.")
  refusal = Refusal { message: "the mates would make one point of point 1 and point 2 of twins" }
  expect joined([twins, deck("b", ",0.")], [mate(0, 1), mate(1, 0, "one", "two")]) fails refusal
  expect joined([deck("a", ",0."), twins], [mate(0, 1), mate(0, 1, "one", "two")]) fails refusal
}

test "a chain of mates can't move a point beyond the tolerance" {
  expect joined(
    [deck("a", ",0."), deck("b", ",.2"), deck("c", ",.4")],
    [mate(0, 1), mate(1, 2)],
  ) fails Refusal {
    message: "point 1 of c can't be joined to point 1 of a: a chain of mates would move it by 0.4, which is over the tolerance",
  }
}

test "joined points have to agree on their directions and their permanent constraints" {
  upright = deck("b", ",0.,,,5,321\nCORD2R,5,,0.,0.,0.,0.,0.,1.\n,1.,0.,0.")
  turned = deck("b", ",0.,,,5\nCORD2R,5,,0.,0.,0.,0.,0.,1.\n,0.,1.,0.")
  refused = "point 1 of b can't be joined to point 1 of a"

  expect joined([deck("a", ",0.,,,,123"), upright], [mate(0, 1)]) == ["b1>a1"]
  expect joined([deck("a", ",0."), upright], [mate(0, 1)]) fails Refusal {
    message: "{refused}: their permanent constraints (PS) differ",
  }

  expect joined([deck("a", ",0."), turned], [mate(0, 1)]) fails Refusal {
    message: "{refused}: their displacement coordinate systems (CD) differ",
  }
}

// The deck also has a point 3, and these cards.
fn with_cards(name: Str, cards: Str) -> Deck { deck(name, ",0.", ",9.\nGRID,3,,8.\n{cards}") }

test "a joined point is dependent wherever an RBE2 lists it" {
  listed = each("1", "2,1", "1,THRU,2", "2,,,\n,1,1.-5,20.")
  models = [
    with_cards("a", "RBE2,4,2,12,1\nRBE2,5,2,63,1"),
    with_cards("b", "RBE2,6,3,456,{listed}"),
  ]

  expect joined(models, []).is_empty()
  expect joined(models, [each(mate(0, 1), mate(1, 0))]) fails Refusal {
    message: "point 1 of b can't be joined to point 1 of a: component 6 would be dependent in both rigid element 6 of b and rigid element 5 of a",
  }
}

test "an overlap within one deck, other components and an independent point are accepted" {
  overlapping = "RBE2,1,2,123,1,1\nRBE2,2,3,13,1"
  other = each("", "RBE2,1,2,456,1", "RBE2,1,1,123456,2", "RBE2,1,2,,1", "RBE2,1,2,123,3")
  (a, b) = if each(true, false) { (overlapping, other) } else { (other, overlapping) }
  expect joined([with_cards("a", a), with_cards("b", b)], [mate(0, 1)]) == ["b1>a1"]
}

test "an RBE3's reference point is dependent, or else the points of its UM" {
  average = each(
    "RBE3,6,,1,456,1.,123,2,3",
    "RBE3,6,,1,456,1.,123,2,3\n,ALPHA,1.23",
    "RBE3,6,,2,123,1.,123,1,3\n,UM,1,456",
    "RBE3,6,,1,123,1.,123,2,3\n,um,2,3,,,1,4\n,,3,3,1,6\n,ALPHA,1.",
  )
  other = each("RBE2,5,2,63,1", "RBE3,5,,1,63,1.,123,2", "RBE3,5,,2,12,1.,123,1\n,UM,1,63")
  models = [with_cards("a", other), with_cards("b", average)]

  expect joined(models, []).is_empty()
  expect joined(models, [mate(0, 1)]) fails Refusal {
    message: "point 1 of b can't be joined to point 1 of a: component 6 would be dependent in both rigid element 6 of b and rigid element 5 of a",
  }
}

test "nothing else of an RBE3's is dependent" {
  average = each(
    "RBE3,1,,1,456,1.,123,2,3",
    "RBE3,1,,2,123,1.,123,1,3",
    "RBE3,1,,2,123,1.,123,1,1.\n,123,3",
    "RBE3,1,,1,123,1.,123,2,3\n,UM,2,123",
    "RBE3,1,,2,123,1.,123,1,3\n,UM,3,1,1,456,2,12",
  )
  other = each("RBE2,1,2,123,1", "RBE3,1,,1,123,1.,123,2,3\nRBE2,2,3,123,1")
  expect joined([with_cards("a", other), with_cards("b", average)], [mate(0, 1)]) == ["b1>a1"]
}

// Joins b's point 1, at the origin, to a's at `target`. `second` places b's point 2.
fn moved(target: Str, second: Str, cards: Str) -> List<Text> {
  joined([deck("a", target), deck("b", "", "{second}\nPBUSH,1\n{cards}")], [mate(0, 1)])
}

test "a bush with no CID may turn by a degree, and no more" {
  expect moved(",0.,.017", ",1.", "CBUSH,7,1,1,2") == ["b1>a1"]
  expect moved(",0.,.018", ",1.", "CBUSH,7,1,1,2") fails Refusal {
    message: "CBUSH 7 of b: joining would turn the vector between its points by more than one degree",
  }
}

test "a bush with a CID or just one point, and a rigid element, may shrink to nothing" {
  card = each(
    "CBUSH,7,1,1,2,,,,0",
    "CBUSH,7,1,1,2,,,,5\nCORD2R,5,,0.,0.,0.,0.,0.,1.\n,1.,0.,0.",
    "CBUSH,7,1,1",
    "CBUSH,7,1,1,0",
    "RBE2,7,1,123,2",
    "RBE3,7,,1,123,1.,123,2",
  )
  expect moved(",.2", ",.2", card) == ["b1>a1"]
}

// Its origin is at x = 5, so that its points seem far from where they are.
const far_cylinder = "CORD2C,5,,5.,0.,0.,5.,0.,1.\n,6.,0.,0."

test "a corner that's off the face is placed by its own system" {
  expect moved(",.2", "5,4.8,0.", "CBAR,7,1,1,2\n{far_cylinder}") == ["b1>a1"]
  expect moved(",.2", "5,4.8,180.", "CBAR,7,1,1,2\n{far_cylinder}") fails Refusal {
    message: "CBAR 7 of b: joining would change the vector between its points by more than half",
  }
}

test "a corner that can't be placed is only refused if another one moves" {
  cards = "CROD,7,1,1,2\nCORD2R,5"
  expect moved(",0.", "5,9.", cards) == ["b1>a1"]
  expect moved(",.2", "5,9.", cards) fails Refusal {
    message: "CROD 7 of b: what joining would do to it can't be worked out: line 7: coordinate system 5 has its three points on one line",
  }
}

test "a card's system only has to be worked out if it's curved and its point moves" {
  force = "FORCE,7,1,5,100.,1."
  expect moved(",.2", ",9.", "{force}\nCORD2R,5") == ["b1>a1"]
  expect moved(",0.", ",9.", "{force}\nCORD2C,5") == ["b1>a1"]
  expect moved(",.2", ",9.", "{force}\nCORD2C,5") fails Refusal {
    message: "FORCE 7 of b: what joining would do to it can't be worked out: line 7: coordinate system 5 has its three points on one line",
  }
}
