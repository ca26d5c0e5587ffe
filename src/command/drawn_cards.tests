// Runs the command on decks that have every type of card, and checks each field that it writes.
// Cards stay in their order, so a thing is recognized by its place, and not by the map.
import random
import server/scenarios { read_file, run_command, write_file }
import ../card_types { CardType }
import ../main
import ../teams { Team, Thing }
import ./reaching { reach }
import ./reader { Written, read_cards }

data Face { team: Int, face: Int }
data Owned { team: Int, thing: Thing }

fn point_of(team: Int, number: Int) -> Owned {
  Owned { team, thing: Thing { kind: "point", number } }
}

// Returns the point of the earliest team that a chain of mates reaches at this point's site.
fn keeper(drawn: [Team], mates: [(Face, Face)], owned: Owned) -> Owned {
  if owned.thing.kind != "point" { return owned }

  site = drawn[owned.team].sites[owned.thing.number]
  pairs = mates.filter_map(((left, right)) => {
    (try point_at(drawn, left, site), try point_at(drawn, right, site))
  })

  reach(pairs, owned).min_by(point => point.team) else panic("it reaches itself")
}

fn point_at(drawn: [Team], face: Face, site: Int) -> Owned? {
  team = drawn[face.team]
  point_of(face.team, try team.faces[face.face].first_where(point => team.sites[point] == site))
}

// Returns the points that a card makes dependent, each with one component or none.
fn dependents(card: teams.Card) -> List<(teams.Cell, teams.Cell)> {
  if card.name == "RBE2" {
    return card.cells[2..].map(cell => (copy cell, copy card.cells[1]))
  }

  if card.name != "RBE3" { return [] }

  um = card.cells.find_where(cell => cell is :value("UM" | "um"))
  cells = if um is some(at) { card.cells[at..] } else { card.cells[1..3] }
  List.filled_by(cells.size - 1, at => (copy cells[at], copy cells[at + 1]))
}

fn is_overconstrained(drawn: [Team], mates: [(Face, Face)]) -> Bool {
  var dependent = Set<(Owned, Text)>()
  for team in 0..drawn.size {
    var own = Set<(Owned, Text)>()
    for pair in drawn[team].cards.flat_map(card => dependents(card)) {
      if pair is (:reference(thing), :value(component)) and component != "" {
        own.add((keeper(drawn, mates, Owned { team, thing }), component))
      }
    }

    if dependent.has_any(own) { return true }
    dependent.add_all(own)
  }

  false
}

// Returns a real's significant digits, and the nearest float.
fn meaning(real: Str) -> (Text, F64) {
  end = 1 + (real.bytes[1..].find_in(ascii_set("EeDd+-")) else real.size - 1)
  power = if end == real.size { "0" } else { real[end..].trim_chars(ascii_set("EeDd")) }
  value = "{real[..end]}e{power}".to_float() else panic("it should be a real")
  (real[..end].replace(".", "").trim_chars(ascii_set("+-0")), value)
}

// Pairs each card that should have been written with the one that was.
fn pair_cards(
  drawn: [Team],
  mates: [(Face, Face)],
  written: [Written],
) -> List<(Int, teams.Card, Written)> {
  var pairs = List<(Int, teams.Card, Written)>()
  for team in 0..drawn.size {
    for card in drawn[team].cards {
      own = Owned { team, thing: card.own }
      if keeper(drawn, mates, own) == own { pairs.push((team, card, written[pairs.size])) }
    }
  }

  expect pairs.size == written.size
  pairs
}

// Returns the number on each thing's own card.
fn read_numbers(pairs: [(Int, teams.Card, Written)]) -> Map<Owned, Text> {
  var numbers = Map<Owned, Text>(), asked = Set<Thing>(), given = Set<(Text, Text)>()
  for (team, card, written) in pairs {
    own = Owned { team, thing: card.own }
    number = written.fields[0]
    if numbers.get(own) is some(set_number) {
      expect number == set_number
      continue
    }

    // The first to ask for a number keeps it, and no two things share one.
    expect (number == "{card.own.number}") == not asked.has(card.own)
    expect number.size <= 8 and not given.has((card.own.kind, number))
    asked.add(card.own)
    given.add((card.own.kind, number))
    numbers[own] = number
  }

  numbers
}

fn expect_card(card: teams.Card, written: Written, number_of: fn(Thing) -> Text) {
  expect written.name == card.name
  if card.typed.all(field => field.size <= 8) { expect written.room == 8 }
  if card.typed.all(field => field.size <= 16) { expect written.room <= 16 }

  for at in 0..max(card.cells.size, written.fields.size - 1) {
    field = written.fields.get(at + 1) else ""
    match card.cells.get(at) else teams.Cell.value("") {
      :reference(thing) => expect field == number_of(thing)
      :value(text) if text.size <= min(written.room, 16) => expect field == text
      :value(text) => expect meaning(field) == meaning(text) and field.has('.')
    }
  }
}

fn expected_map(drawn: [Team], mates: [(Face, Face)], numbers: Map<Owned, Text>) -> Text {
  var map = "deck,kind,old,new,change,joined_deck,joined_old\n"
  for team in 0..drawn.size {
    things = Set.of(drawn[team].cards.map(card => copy card.own)).keys()
    for kind in ["point", "element", "property", "material", "frame", "load", "constraint"] {
      for thing in things.filter(thing => thing.kind == kind).sorted_by(thing => thing.number) {
        kept = keeper(drawn, mates, Owned { team, thing })
        change = if kept.team != team {
          "joined,t{kept.team},{kept.thing.number}"
        } else if numbers[kept] == "{thing.number}" {
          "kept,,"
        } else {
          "renumbered,,"
        }

        map.add("t{team},{kind},{thing.number},{numbers[kept]},{change}\n")
      }
    }
  }

  map
}

test "a drawn deck has every type of card" {
  var rng = random.new(1)
  expect Set.of(teams.draw(edit rng).cards.map(card => copy card.name))
    == Set.of(CardType.all.map(card_type => card_type.title()))
}

test "on every type of card, references lead to the same things and values keep their digits" (
  seed: u64,
) with scenarios {
  var rng = random.new(seed), mates = List<(Face, Face)>(), options = ""
  drawn = List.filled_by(3, _ => teams.draw(edit rng))
  for _ in 0..rng.below(5) {
    left = Face { team: rng.below(3), face: rng.below(2) }
    right = Face { team: (left.team + rng.between(1, 2)) % 3, face: rng.below(2) }
    options.add(" --mate t{left.team}:f{left.face}=t{right.team}:f{right.face}")
    mates.push((left, right))
  }

  scenarios.run(main.main, autostart: false, () => {
    for at, team in drawn { write_file("t{at}", team.text) }
    ended = run_command("t0 t1 t2 -o out -m map{options}")
    if is_overconstrained(drawn, mates) {
      expect ended.exit_code == 1 and ended.stderr.contains("would be dependent in both")
      return
    }

    expect ended.exit_code == 0
    deck = read_file("out") else panic("it was written")
    pairs = pair_cards(drawn, mates, read_cards(deck))
    numbers = read_numbers(pairs)
    for (team, card, written) in pairs {
      expect_card(card, written, thing => numbers[keeper(drawn, mates, Owned { team, thing })])
    }

    for team in 0..3 {
      for face, points in drawn[team].faces {
        listed = points.map(point => copy numbers[keeper(drawn, mates, point_of(team, point))])
        expect deck.contains("\n$FACE t{team}:f{face} {listed.join(" ")}\n")
      }
    }

    expect read_file("map") == expected_map(drawn, mates, numbers)
  })
}
