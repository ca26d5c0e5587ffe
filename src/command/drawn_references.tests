// Runs the command on generated decks, and follows every reference in what it writes. Each thing
// carries its team and its place in one of its values, so it can be recognized under any number.
// Nothing here uses the program's own reader or writer.
import server/scenarios { read_file, run_command, write_file }
import ../main
import ../typist
import ./reaching { reach }
import ./reader

// There are few numbers, so that many collide.
type Number = Int where 1 <= it <= 6

table Form | is_wide: Bool | typed: typist.Form {
  narrow   | false         | :right_aligned
  wide     | true          | :right_aligned
  free     | false         | :commas
}

// A team's stations lie along x. Each has a point, a material, a property, and a rod back to the
// first station. Every team has a station at x = 0 on its face, so any two can mate.
data Station { point: Number, material: Number, property: Number, rod: Number, is_on_face: Bool }
data Team { first: Station, others: List<Station>, form: Form }

type TeamIndex = Int where 0 <= it <= 3

fn Team.stations(self) -> List<Station> {
  var stations: List<Station> = [Station { ..@first, is_on_face: true }]
  for new in @others {
    is_duplicate = stations.any(old_one => {
      old_one.point == new.point
        or old_one.material == new.material
        or old_one.property == new.property
        or old_one.rod == new.rod
    })

    if not is_duplicate { stations.push(new) }
  }

  stations
}

// It's well within the tolerance as a coordinate. Only wide and free fields have room for a long
// one.
fn tag(teams: [Team], team: Size, place: Size) -> Text {
  "{team + 1}.{place + 1}{if teams[team].form is :narrow { "" } else { "23456789" }}-9"
}

fn line(form: Form, name: Str, fields: [Text]) -> Text {
  head = if form.is_wide { "{name}*" } else { name }
  typist.Line { is_wide: form.is_wide, form: form.typed, head, fields }.text() + "\n"
}

fn deck_text(teams: [Team], team: Size) -> Text {
  (form, stations) = (teams[team].form, teams[team].stations())
  var text = ""
  for place, station in stations {
    mark = tag(teams, team, place)

    // A blank property stands for the rod's own number.
    property = if station.property == station.rod { "" } else { "{station.property}" }
    text.add(line(form, "GRID", ["{station.point}", "", "{place}.", mark]))
    text.add(line(form, "MAT1", ["{station.material}", mark]))
    text.add(line(form, "PROD", ["{station.property}", "{station.material}", mark]))
    text.add(line(form, "CROD", [
      "{station.rod}",
      property,
      "{station.point}",
      "{stations[0].point}",
    ]))
    if station.is_on_face { text.add("$FACE edge {station.point}\n") }
  }

  text
}

// Returns the earliest team that a chain of mates reaches from this team's point at `place`.
fn keeper(teams: [Team], mates: [(Size, Size)], team: Size, place: Size) -> Size {
  on_face = teams.map(other => other.stations().get(place)?.is_on_face == true)
  pairs = mates.filter(((a, b)) => on_face[a] and on_face[b])
  reach(pairs, team).min() else panic("it reaches itself")
}

// Finds each card's fields by its name and number. Every card here has at most four fields.
fn index_cards(deck: Str) -> Map<(Text, Text), List<Text>> {
  var found = Map<(Text, Text), List<Text>>()
  for card in reader.read_cards(deck) {
    key = (copy card.name, copy card.fields[0])
    expect not found.has(key) and card.fields[4..].all(field => field == "")
    found[key] = card.fields[..4]
  }

  found
}

// Finds each new number by its deck, its kind and its old number.
fn read_map(map: Str) -> Map<Text, Text> {
  Map.of(map.lines()[1..], row => {
    cells = row.split(',').list()
    ("{cells[0]} {cells[1]} {cells[2]}", copy cells[3])
  })
}

// Expects the first to ask for a number to keep it, and any other to get a new one.
fn expect_number(edit asked: Set<Text>, kind: Str, wanted: Int, got: Str) {
  expect (got == "{wanted}") == not asked.has("{kind} {wanted}")
  asked.add("{kind} {wanted}")
}

test "every reference leads to the same thing, and only mated points are joined" (
  a: Team,
  b: Team,
  c: Team,
  d: Team,
  pairs: List<(TeamIndex, TeamIndex)>,
) with scenarios {
  teams = [a, b, c, d]
  mates: List<(Size, Size)> =
    pairs.filter(((left, right)) => left != right).map(((left, right)) => (Size(left), Size(right)))
  scenarios.run(main.main, autostart: false, () => {
    for team in 0..4 { write_file("t{team}", deck_text(teams, team)) }
    options = mates.map(((left, right)) => " --mate t{left}:edge=t{right}:edge").join("")
    expect run_command("t0 t1 t2 t3 -o out -m map{options}").exit_code == 0

    written = index_cards(read_file("out") else panic("it was written"))
    map = read_map(read_file("map") else panic("it was written"))
    var asked = Set<Text>(), thing_count = 0, joined_count = 0
    for team in 0..4 {
      for place, station in teams[team].stations() {
        rod = written[("CROD", map["t{team} element {station.rod}"])]
        property = written[("PROD", rod[1])]
        material = written[("MAT1", property[1])]
        point = written[("GRID", rod[2])]
        origin = written[("GRID", rod[3])]
        point_team = keeper(teams, mates, team, place)

        expect property[2] == tag(teams, team, place)
        expect material[1] == tag(teams, team, place)
        expect point[2..] == ["{place}.", tag(teams, point_team, place)]
        expect origin[2..] == ["0.", tag(teams, keeper(teams, mates, team, 0), 0)]

        expect map["t{team} property {station.property}"] == property[0]
        expect map["t{team} material {station.material}"] == material[0]
        expect map["t{team} point {station.point}"] == point[0]

        expect_number(edit asked, "element", station.rod, rod[0])
        expect_number(edit asked, "property", station.property, property[0])
        expect_number(edit asked, "material", station.material, material[0])
        if point_team == team {
          expect_number(edit asked, "point", station.point, point[0])
        } else {
          joined_count += 1
        }

        thing_count += 4
      }
    }

    expect map.size == thing_count
    expect written.size == thing_count - joined_count
  })
}
