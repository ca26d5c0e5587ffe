// Shows a card's identifiers by kind, and its values as they are. Its deck has points 2, 4, 6
// and 8.
fn show(text: Str) -> Text {
  card = parse(reading.read(text).cards[0], [2, 4, 6, 8])
  ([Field.reference(card.id)] + card.fields)
    .map(field => match field {
      :value(value) => copy value
      :reference(id) => "{id.kind.name} {id.number}"
    })
    .join(",")
}

fn refusal(text: Str) -> Text {
  _ = show(text) catch Problem(problem) { return problem.message }
  "it was accepted"
}

test "points and coordinate systems" {
  expect show("GRID,1,2,3.,4.,5.,6,123,0") == "point 1,frame 2,3.,4.,5.,frame 6,123,0"
  expect show("GRID,1,0,3,4,5,-1") == "point 1,0,3,4,5,-1"
  name = each("CORD2R", "CORD2C", "CORD2S")
  expect show("{name},1,2,1,2,3,4,5,6\n,7,8,9") == "frame 1,frame 2,1,2,3,4,5,6,7,8,9"
}

test "line elements" {
  expect show("CROD,1,2,3,4") == "element 1,property 2,point 3,point 4"
  name = each("CBAR", "CBEAM")
  expect show("{name},1,2,3,4,5") == "element 1,property 2,point 3,point 4,point 5"
  expect show("{name},1,2,3,4,5.,0.,0.,GGG\n,4,5,1,2,3,4,5,6")
    == "element 1,property 2,point 3,point 4,5.,0.,0.,GGG,4,5,1,2,3,4,5,6"
  expect show("CBUSH,1,2,3,4,5,,,6\n,.5,7,1,2,3")
    == "element 1,property 2,point 3,point 4,point 5,,,frame 6,.5,frame 7,1,2,3"
}

test "shells and solids" {
  corners = "element 1,property 2,point 3,point 4,point 5"
  expect show("CTRIA3,1,2,3,4,5,6,.1\n,,1,1,2,3") == "{corners},frame 6,.1,,,1,1,2,3"
  expect show("CQUAD4,1,2,3,4,5,6,7,.1\n,,1,1,2,3,4") == "{corners},point 6,frame 7,.1,,1,1,2,3,4"
  expect show("CQUAD4,1,2,3,4,5,6,45.") == "{corners},point 6,45."
  expect show("CTETRA,1,2,3,4,5,6,,0\n,,,,7") == "{corners},point 6,,0,,,,point 7"
  expect show("CPENTA,1,2,3,4,5,6,7,8\n+\n,9").ends_with("point 8,,,,,,,,,point 9")
  expect show("CHEXA,1,2,3,4,5,6,7,8\n,9,10\n,,,,,,11").ends_with("point 10,,,,,,,,,,,,point 11")
}

test "masses and rigid elements" {
  expect show("CONM2,1,2,3,4,5,6,7\n,1,2,3,4,5,6")
    == "element 1,point 2,frame 3,4,5,6,7,,1,2,3,4,5,6"
  expect show("RBE2,1,2,123,4,5\n,6,1.-5,20.")
    == "element 1,point 2,123,point 4,point 5,point 6,1.-5,20."
}

test "a rigid element's TREF doesn't take the place of a blank ALPHA" {
  expect show("RBE2,1,2,123,4,,20.") == "element 1,point 2,123,point 4,,20."
}

const one_group = "RBE3,1,,2,123,1.,3,4"
const one_group_shown = "element 1,,point 2,123,1.,3,point 4"

test "an RBE3's points are told from its components, whatever blanks are among them" {
  expect show(one_group) == one_group_shown
  expect show("{one_group},5\n,6,-2.-1,123,123,0.,1,1")
    == "{one_group_shown},point 5,point 6,-2.-1,123,point 123,0.,1,point 1"
  expect show("RBE3,1,,2,3,,1.\n+\n,,4,,5,,6,,2.\n,7,8")
    == "element 1,,point 2,3,,1.,,,,,,,,,,,,4,,point 5,,point 6,,2.,7,point 8"
}

test "an RBE3 may have UM and ALPHA, in either case" {
  (um, alpha) = each(("UM", "ALPHA"), ("um", "Alpha"))
  expect show("{one_group}\n,{um},1,2,,,3,4\n+\n,,,,5,6\n,{alpha},1.-5,20.")
    == "{one_group_shown},,{um},point 1,2,,,point 3,4,,,,,,,,,,,,,point 5,6,,,,{alpha},1.-5,20."
  expect show("{one_group}\n,{um},1,2") == "{one_group_shown},,{um},point 1,2"
  expect show("{one_group}\n,{alpha},0.") == "{one_group_shown},,{alpha},0."
}

test refusal {
  "RBE3,1"                             => "RBE3: field 4 should be a point's number, but is blank"
  "RBE3,1,0,2,123,1.,3,4"              => `RBE3: field 3 should be blank, but is "0"`
  "RBE3,1,,2,,1.,3,4"                  => "RBE3: field 5 should be components, as an integer, but is blank"
  "RBE3,1,,2,123"                      => "RBE3: it has no group of a weight, components and points"
  "RBE3,1,,2,123\n,UM,4,1"             => "RBE3: it has no group of a weight, components and points"
  "RBE3,1,,2,123,1,3,4"                => `RBE3: field 6 should be a real, but is "1"`
  "RBE3,1,,2,123,1.,3.,4"              => `RBE3: field 7 should be components, as an integer, but is "3."`
  "RBE3,1,,2,123,1.,3,2.,3\n,4"        => `RBE3: field 8 should be a point's number, but is "2."`
  "{one_group},2."                     => "RBE3: its last group has no point"
  "{one_group},2.\n,3\n,ALPHA,1."      => "RBE3: its last group has no point"
  "{one_group},THRU\n,8"               => `RBE3: field 9 should be a point's number, but is "THRU"`
  "{one_group},0"                      => `RBE3: field 9 should be a point's number, but is "0"`
  "{one_group}\n,,UM,4,1"              => `RBE3: field 3 of row 2 should be a point's number, but is "UM"`
  "{one_group}\n,UM"                   => "RBE3: its UM has no pair"
  "{one_group}\n,UM\n,ALPHA,1."        => "RBE3: its UM has no pair"
  "{one_group}\n,UM,4,1,6"             => "RBE3: its UM ends with half a pair"
  "{one_group}\n,UM,,4,1"              => "RBE3: field 3 of row 2 should be a point's number, but is blank"
  "{one_group}\n,UM,4,,6,1"            => "RBE3: field 4 of row 2 should be components, as an integer, but is blank"
  "{one_group}\n,UM,4,1,,,,,6\n,1"     => `RBE3: field 9 of row 2 should be blank, but is "6"`
  "{one_group}\n,UM,4,1\n,UM,6,1"      => `RBE3: field 2 of row 3 should be blank, but is "UM"`
  "{one_group}\n,ALPHA"                => "RBE3: its ALPHA has no real"
  "{one_group}\n,ALPHA,,20."           => "RBE3: field 3 of row 2 should be a real, but is blank"
  "{one_group}\n,ALPHA,1.,20"          => `RBE3: field 4 of row 2 should be a real, but is "20"`
  "{one_group}\n,ALPHA,1.,2.,3."       => `RBE3: field 5 of row 2 should be blank, but is "3."`
  "{one_group}\n,ALPHA,1.,2.\n,UM,4,1" => `RBE3: field 2 of row 3 should be blank, but is "UM"`
}

test "the second line of a wide row doesn't start a row" {
  expect refusal("RBE3*,1,,2,123\n*,1.,3,4\n*,6\n*,UM,4,1")
    == `RBE3: field 6 of row 2 should be a point's number, but is "UM"`
}

test "properties and materials" {
  name = each("PROD", "PBAR", "PBARL", "PBEAM", "PBEAML")
  expect show("{name},1,2,3,4") == "property 1,material 2,3,4"
  expect show("PBUSH,1,K,2,3") == "property 1,K,2,3"
  expect show("PSHELL,1,2,3,4,5,6,7,8\n,9,10,11")
    == "property 1,material 2,3,material 4,5,material 6,7,8,9,10,material 11"
  expect show("PSHELL,1,2,.1,-1") == "property 1,material 2,.1,-1"
  expect show("PCOMP,1,2,3,4,HILL,5,6,SYM\n,7,1,45,YES,,1,0\n,8,1")
    == "property 1,2,3,4,HILL,5,6,SYM,material 7,1,45,YES,,1,0,,material 8,1"
  expect show("PSOLID,1,2,3,2,GRID") == "property 1,material 2,frame 3,2,GRID"
  expect show("MAT1,1,2,3,4,5,6,7,8\n,9,10,11,12") == "material 1,2,3,4,5,6,7,8,9,10,11,frame 12"
  expect show("MAT8,1,2,3\n+\n,4,5,6") == "material 1,2,3,,,,,,,,,,,,,,4,5,6"
}

test "loads and constraints" {
  name = each("FORCE", "MOMENT")
  expect show("{name},1,2,3,4,5,6,7") == "load 1,point 2,frame 3,4,5,6,7"
  expect show("GRAV,1,2,3,4,5,6,-1") == "load 1,frame 2,3,4,5,6,-1"
  expect show("SPC,1,2,3,4,5,6,7") == "constraint 1,point 2,3,4,point 5,6,7"
  expect show("SPC1,1,123,2,,4") == "constraint 1,123,point 2,point 4"
}

test "pressures" {
  expect show("PLOAD4,1,2,3,4,5,6,7,8\n,9,1,2,3,LINE,X")
    == "load 1,element 2,3,4,5,6,point 7,point 8,frame 9,1,2,3,LINE,X"
  expect refusal("PLOAD4,1,,3.") == "PLOAD4: field 3 should be an element's number, but is blank"
}

test "combinations" {
  expect show("LOAD,1,2,3,4,5,6,7,8\n,9,10") == "load 1,2,3,load 4,5,load 6,7,load 8,9,load 10"
  expect show("LOAD,1,2.,3.,4\n,5.,6") == "load 1,2.,3.,load 4,,,,,5.,load 6"
  expect show("SPCADD,1,2,,3") == "constraint 1,constraint 2,,constraint 3"
}

test "a combination's member has to be a set's number" {
  member = each("0", "-1", "2.", "THRU")
  expect refusal("SPCADD,1,2,{member},4")
    .starts_with("SPCADD: field 4 should be a constraint set's")
  expect refusal("LOAD,1,1.,1.,{member}").starts_with("LOAD: field 5 should be a load set's")
  expect refusal("LOAD,1,1.,1.,2,1.{each("", ",,1.,3")}")
    == "LOAD: field 7 should be a load set's number, but is blank"
}

test "a blank property is the one with the element's number" {
  expect show("CROD,9,,3,4") == "element 9,property 9,point 3,point 4"
}

test "a range becomes the deck's own points in it" {
  expect show("SPC1,1,3,3,THRU,6") == "constraint 1,3,point 4,point 6"
  expect show("SPC1,1,3,6,thru,99999999,2") == "constraint 1,3,point 6,point 8,point 2"
  expect refusal("SPC1,1,3,6,THRU,4") == "SPC1: this deck has no points in 6 THRU 4"
  expect refusal("SPC1,1,3,6,THRU") == "SPC1: \"THRU\" should be a point's number"
}

test "a card that might hide a reference is refused" {
  expect refusal("RBAR,1").starts_with("RBAR isn't in the table of card types")
  expect refusal("CROD,1,2,3,4,5") == "CROD: field 6 should be blank, but is \"5\""
  expect refusal("CBEAM,1,2,3,4,5\n+\n,6")
    == "CBEAM: field 2 of row 3 should be blank, but is \"6\""
  expect refusal("CBAR,1,2,3,4,1,0,0").contains("a point's number, or a vector of reals")
  expect refusal("GRID,1,,,,,,,2") == "GRID: field 9 should be blank or 0, but is \"2\""
  expect refusal("RBE2,1,2,123,4,1.,5") == "RBE2: only reals may follow the points"
}

test "a field of the wrong kind is refused" {
  id = each("", "0", "-1", "1.", "100000000")
  expect refusal("GRID,{id}").starts_with("GRID: field 2 should be a number from 1 to 99999999")
  expect refusal("CROD,1,2,3,{id}").starts_with("CROD: field 5 should be a point's number")
  expect refusal("GRID,1,,1. 2") == "GRID: field 4 should be a number, but is \"1. 2\""
  expect refusal("PBAR,1,2,==") == "PBAR: field 4 should be a number or a word, but is \"==\""
  expect refusal("SPC1,1,3") == "SPC1: it lists no points"
}
