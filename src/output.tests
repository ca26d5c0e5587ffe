import ./decks
import ./ids { Id }
import ./joins { PointJoins }

const strut = "$ a strut\nGRID,1\nGRID,2,,1.2345678\nCROD,1,,1,2\nPROD,1,1,.5\nMAT1,1,7.+10\nSPC1,1,3,1,THRU,9\n"
const ballast = "GRID,2\nGRID,3\nCONM2,1,2,,9.\nPBUSH,5\n$ the end\n"

fn assembly(survivors: Map<Item, Item>) -> Assembly {
  Assembly.new([decks.parse("ballast", ballast), decks.parse("strut", strut)], PointJoins {
    survivors,
  })
}

test "references follow what was renumbered" {
  expect joined_deck(assembly(Map())).utf8() == """
    BEGIN BULK
    $
    $ ---- ballast ----
    GRID    2
    GRID    3
    CONM2   1       2               9.
    PBUSH   5
    $ the end
    $
    $ ---- strut ----
    $ a strut
    GRID    1
    GRID*   4                               1.2345678
    *
    CROD    2       1       1       4
    PROD    1       1       .5
    MAT1    1       7.+10
    SPC1    1       3       1       4
    ENDDATA

    """
}

test "a joined point is left out, and the map says what took its place" {
  dropped = Item { deck: 1, id: Id { kind: :point, number: 1 } }
  kept = Item { deck: 0, id: Id { kind: :point, number: 3 } }
  joined = assembly(Map.of_pairs([(dropped, kept)]))

  deck = joined_deck(joined)
  expect deck.contains("$ a strut\nGRID*   4 ")
  expect deck.contains("CROD    2       1       3       4\n")
  expect renumbering_map(joined) == """
    deck,kind,old,new,change,joined_deck,joined_old
    ballast,point,2,2,kept,,
    ballast,point,3,3,kept,,
    ballast,element,1,1,kept,,
    ballast,property,5,5,kept,,
    strut,point,1,3,joined,ballast,3
    strut,point,2,4,renumbered,,
    strut,element,1,2,renumbered,,
    strut,property,1,1,kept,,
    strut,material,1,1,kept,,
    strut,constraint,1,1,kept,,

    """
}

test "faces are renumbered too, and long ones take several lines" {
  var panel = "$FACE rim 1 THRU 99\n"
  for number in 1..=60 { panel.add("GRID,{number}\n") }
  joined = joined_deck(Assembly.new([decks.parse("ballast", ballast), decks.parse("panel", panel)]))

  expect joined.contains("\n$FACE panel:rim 1 61 62 4 5 ")
  expect joined.split('\n').all(line => line.size <= 80)
  faces_read_back = decks.parse("joined", joined).faces
  expect faces_read_back.keys() == ["panel:rim"]
  expect faces_read_back["panel:rim"].size == 60
}

// The claim on joined_deck would be met by just one of them.
test "two identical loads are both written, since they add up" {
  deck = decks.parse("a", "GRID,1\n" + "FORCE,1,1,,5.,1.\n".repeat(2))
  expect joined_deck(Assembly.new([deck]))
    .ends_with("FORCE   1       1               5.      1.\n".repeat(2) + "ENDDATA\n")
}
