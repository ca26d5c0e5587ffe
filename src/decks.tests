test "a card may refer to one further down" {
  deck = parse("legs", "CROD,1,1,1,2\nGRID,2\nGRID,1\nPROD,1,1\nMAT1,1\n")
  expect deck.definitions.size == 5
}

test "several cards may add to one set" {
  deck = parse("legs", "GRID,1\nSPC1,1,1,1\nSPC,1,1,2\nFORCE,1,1\nGRAV,1\n")
  expect deck.cards.size == 5
  expect deck.definitions.size == 3
}

test "two cards can't define one element, even if their types differ" {
  expect parse("legs", "GRID,1\nCONM2,5,1\nRBE2,5,1,1,1\n") fails Problem {
    line: 3,
    message: "element 5 is already defined on line 2",
  }
}

test "a reference to nothing is refused" {
  expect parse("legs", "GRID,7\nCONM2,5,7,7\n") fails Problem {
    line: 2,
    message: "CONM2 5 refers to coordinate system 7, which this deck doesn't define",
  }

  expect parse("legs", "GRID,1\nGRID,2\nCROD,5,,1,2\n") fails Problem {
    line: 3,
    message: "CROD 5 refers to property 5, which this deck doesn't define",
  }
}

// The deck also has load sets 1 and 2, and constraint set 1.
fn refusal(text: Str) -> Text {
  _ = parse("legs", "{text}\nGRID,1\nFORCE,1,1\nGRAV,2\nSPC1,1,1,1\n") catch Problem(found) {
    return "{found.line}: {found.message}"
  }

  "it was accepted"
}

test refusal {
  "LOAD,5,1.,1.,1,1.,2\nSPCADD,5,1" => "it was accepted"
  "SPCADD,2,1"                      => "it was accepted"
  "LOAD,5"                          => "1: LOAD 5 has no member"
  "LOAD,5,1."                       => "1: LOAD 5 has no member"
  "SPCADD,5"                        => "1: SPCADD 5 has no member"
  "SPCADD,5,2"                      => "1: SPCADD 5 refers to constraint set 2, which this deck doesn't define"
  "LOAD,5,1.,1.,5"                  => "1: LOAD 5 has load set 5 as a member, which is itself a combination"
  "SPCADD,5,1,6\nSPCADD,6,1"        => "1: SPCADD 5 has constraint set 6 as a member, which is itself a combination"
  "LOAD,2,1.,1.,1"                  => "4: GRAV 2 can't share its set with the LOAD on line 1"
  "SPC,5,1\nSPCADD,5,1"             => "2: SPCADD 5 can't share its set with the SPC on line 1"
  "SPCADD,5,1\nSPCADD,5,1"          => "2: SPCADD 5 can't share its set with the SPCADD on line 1"
}

expect parse("legs", "$ nothing yet\n") fails Problem { line: 1, message: "there are no cards" }

const points = "GRID,1\nGRID,2\nGRID,5\nGRID,9\n"

fn face(comments: Str) -> List<Int>? {
  parse("legs", "{comments}\n{points}").faces.get("top")?.map(id => Int(id.number))
}

test "several lines may add to a face" {
  expect face("$FACE top 9 $ the corner\n$FACE,top,2,THRU,7\n$FACE top 9") == [9, 2, 5]
}

test "a face may follow the last card, but not ENDDATA" {
  deck = parse("legs", "{points}$FACE top 1\nENDDATA\n$FACE top 2")
  expect deck.faces["top"].keys() == [Id { kind: :point, number: 1 }]
}

test "other comments declare no face" {
  expect face(each("$ FACE top 1", "$FACES top 1", "$Face top 1", "MAT1,1 $FACE top 1")) is none
}

test "a face needs a name and points of its own deck" {
  expect face(
    each("$FACE", "$FACE 1 2", "$FACE a=b 1", "$FACE top", "$FACE top one")
  ) fails Problem { line: 1, .. }
  expect face("$FACE top 1 3") fails Problem {
    line: 1,
    message: "face top has point 3, which this deck doesn't define",
  }
}

test "a face's name has to be UTF-8, though a remark after it needn't be" {
  latin = concat([points, "$FACE t", [0xE4], " 1\n$FACE t", [0xF6], " 2\n"])
  expect parse("legs", latin) fails Problem {
    line: 5,
    message: "$FACE has to be in UTF-8 ($ FACE, with a space, starts a plain comment)",
  }

  expect parse("legs", concat([points, "$FACE tä 1 $ 20", [0xB0], "C"])).faces.keys() == ["tä"]
}

test "a face has just the points that were declared under its own name" (a: u8, b: u8) {
  names = [concat(["x", [a], "x"]), concat(["x", [b], "x"])]
  file = concat([points, "$FACE ", names[0], " 1\n$FACE ", names[1], " 2\n"])
  deck = parse("legs", file) catch Problem(_) {
    expect not (a.is_letter() and b.is_letter())
    return
  }

  expect deck.faces.size == if a == b { 1 } else { 2 }
  for name, members in deck.faces {
    for id in members { expect name.bytes == names[id.number - 1] }
  }
}

table Leftover | text: List<u8>           | is_copied: Bool = false {
  same_face    | concat(["$FACE top 2"])
  new_face     | concat([" \t$FACE,side,1,THRU,9 $ old"])
  lost_point   | concat(["$FACE top 3"])
  nameless     | concat(["$FACE\r"])
  prose        | concat(["$FACE SHEET PROPERTIES"])
  latin        | concat(["$FACE t", [0xE4], " 1"])
  bare_cr      | concat(["$FACE top 5\r$FACE top 9"])
  card         | concat(["GRID,3 $FACE top 3"])
  begin_bulk   | concat(["BEGIN BULK"])
  end_data     | concat(["ENDDATA"])
  comment      | concat(["$ FACE top 2"]) | true
  longer_word  | concat(["$FACES"])       | true
}

test "nothing after ENDDATA changes a deck's cards or faces" (leftovers: List<Leftover>) {
  var file = concat(["$FACE top 1\n{each("", "BEGIN BULK\n")}{points}ENDDATA\n"])
  plain = parse("legs", file)
  for leftover in leftovers { file.extend(concat([leftover.text, "\n"])) }

  deck = parse("legs", file)
  expect plain.faces.has("top")
  expect deck.cards == plain.cards and deck.faces == plain.faces

  copied = leftovers.filter(leftover => leftover.is_copied).map(leftover => copy leftover.text)
  expect deck.closing_comments.map(comment => copy comment.text) == copied
  expect deck.skipped_lines == leftovers.size - copied.size
}
