import ./reading

const elements = "CQUAD4,8\nCTRIA3,3\nCONM2,4\nCHEXA,5\nCQUAD4,6\nCTRIA3,20\n"

// Shows what a card becomes, with its comments.
fn expanded(text: Str) -> List<Text> {
  expand_ranges(reading.read("{text}\n{elements}").cards)
    .filter(raw => raw.name == "PLOAD4")
    .map(raw => raw.fields.join(",") + raw.comments.map(note => note.text.utf8_lossy()).join(""))
}

test "a range becomes a card for each shell in it, by ascending number" {
  expect expanded("PLOAD4,1,{each(1, 3)},2.,,,,{each("THRU", "thru")},{each(8, 19)}")
    == ["1,3,2.", "1,6,2.", "1,8,2."]
  expect expanded("PLOAD4,1,6,2.,,,,THRU,6") == ["1,6,2."]
}

test "each card has the range's values, and only the first has its comments" {
  expect expanded("$ wind\nPLOAD4,1,7,1.,2.,3.,4.,THRU,99999999\n,5,0.,0.,1.,SURF,NORM")
    == ["1,8,1.,2.,3.,4.,,,5,0.,0.,1.,SURF,NORM$ wind", "1,20,1.,2.,3.,4.,,,5,0.,0.,1.,SURF,NORM"]
}

expect expanded("PLOAD4,1,5,2.,,,,3,8") == ["1,5,2.,,,,3,8"]

test "a range with no shell is refused" {
  (first, last) = each((4, 5), (8, 3), (21, 30))
  expect expanded("PLOAD4,9,{first},2.,,,,THRU,{last}") fails Problem {
    line: 1,
    message: "PLOAD4 9: this deck has no CTRIA3 or CQUAD4 in {first} THRU {last}",
  }
}

test "a range needs both its ends" {
  expect expanded("PLOAD4,1,3,2.,,,,THRU") fails Problem {
    line: 1,
    message: "PLOAD4: field 9 should be a number from 1 to 99999999, but is blank",
  }

  expect expanded("PLOAD4,1,{each("", "0", "3.")},2.,,,,THRU,8") fails Problem { line: 1, .. }
}
