// The two files that a run writes.
import csv
import ./assemblies { Assembly }
import ./cards { Card }
import ./decks
import ./faces
import ./ids { Id, Item }
import ./reading { Comment }
import ./writing

pub fn joined_deck(assembly: Assembly) -> List<u8> {
  // Every card is written, renumbered, unless it's a joined point or a repeated GRAV.
  claim every index, deck in assembly.decks { has_cards(result, assembly, index, deck.cards.size) }

  var file = copy "BEGIN BULK\n".bytes
  for index, deck in assembly.decks {
    invariant every done in 0..index {
      has_cards(file, assembly, done, assembly.decks[done].cards.size)
    }

    spec earlier = file
    file.extend("$\n$ ---- {deck.name} ----\n")
    for at, card in deck.cards {
      invariant file.ends_with("\n")
      invariant earlier.is_prefix_of(file) and has_cards(file, assembly, index, at)

      add_comments(edit file, card.comments)
      new = assembly.renumber(index, card) else continue
      file.extend(card_lines(new))
    }

    add_comments(edit file, deck.closing_comments)

    // The faces are declared afresh, so that the joined deck can be mated in its turn.
    for name, points in deck.faces {
      new_points = points.map(id => assembly.new_id(Item { deck: index, id }))
      file.extend(faces.write("{deck.name}:{name}", new_points))
    }
  }

  file.extend("ENDDATA\n")
  file
}

// The file has the first `count` cards of the deck at `index`, each at the start of a line.
spec fn has_cards(file: [u8], assembly: Assembly, index: Size, count: Int) -> Bool {
  require index < assembly.decks.size and count <= assembly.decks[index].cards.size

  every at in 0..count {
    if assembly.renumber(index, assembly.decks[index].cards[at]) is some(new) {
      file.contains("\n" + card_lines(new))
    }
  }
}

fn card_lines(card: Card) -> Text { writing.card(card.card_type.title(), field_texts(card)) }

fn field_texts(card: Card) -> List<Text> {
  // The card's own number comes first, and then each of its fields in its place.
  claim result.size == card.fields.size + 1 and parsed_int(result[0]) == card.id.number
  claim every at, field in card.fields {
    match field {
      :reference(id) => parsed_int(result[at + 1]) == id.number
      :value(text) => result[at + 1] == text
    }
  }

  var texts: List<Text> = ["{card.id.number}"]
  for field in card.fields { texts.push(field.text()) }
  texts
}

fn add_comments(edit file: List<u8>, comments: [Comment]) {
  claim (old file).is_prefix_of(file)
  claim if (old file).ends_with("\n") { file.ends_with("\n") }

  for comment in comments {
    if faces.is_declaration(comment) { continue }
    file.extend(comment.text)
    file.push('\n')
  }
}

// The rows are in order of deck, kind and old number.
pub fn renumbering_map(assembly: Assembly) -> Text {
  // Every identifier of every deck has its row, on a line of its own.
  claim every item: Item {
    if decks.is_defined(assembly.decks, item) { has_row(result, assembly, item) }
  }

  var writer = csv.Writer.for_programs(',', line_ending: :lf)
  writer.write_row(["deck", "kind", "old", "new", "change", "joined_deck", "joined_old"])
  for index, deck in assembly.decks {
    invariant is_at_new_line(writer)
    invariant every item: Item {
      if item.deck < index and decks.is_defined(assembly.decks, item) {
        has_row(writer.pending_text(), assembly, item)
      }
    }

    in_order = deck.definitions.keys().sorted_by(id => (Int(id.kind), id.number))
    for at, id in in_order {
      invariant every item: Item {
        if decks.is_defined(assembly.decks, item)
            and (item.deck < index or (item.deck == index and in_order[..at].has(item.id))) {
          has_row(writer.pending_text(), assembly, item)
        }
      }

      add_row(edit writer, assembly, Item { deck: index, id })
    }
  }

  writer.take_text()
}

fn add_row(edit writer: csv.Writer, assembly: Assembly, item: Item) {
  proved require decks.is_defined(assembly.decks, item) and is_at_new_line(writer)
  claim is_at_new_line(writer) and has_row(writer.pending_text(), assembly, item)
  claim every other: Item {
    if decks.is_defined(assembly.decks, other)
        and has_row((old writer).pending_text(), assembly, other) {
      has_row(writer.pending_text(), assembly, other)
    }
  }

  writer.write_row(map_row(assembly, item))
}

fn map_row(assembly: Assembly, item: Item) -> List<Text> {
  proved require decks.is_defined(assembly.decks, item)

  // A row gives the number that the joined deck uses, and the reason for it.
  claim result.size == 7
    and result[0] == assembly.decks[item.deck].name
    and result[1] == item.id.kind.name
  claim parsed_int(result[2]) == item.id.number
  claim parsed_int(result[3]) == assembly.new_id(item).number
  claim if assembly.point_joins.survivors.has(item) or assembly.set_joins.survivors.has(item) {
    kept = assembly.becomes(item)
    result[4] == "joined"
      and result[5] == assembly.decks[kept.deck].name
      and parsed_int(result[6]) == kept.id.number
  } else {
    result[4] == if result[2] == result[3] { "kept" } else { "renumbered" }
  }

  new = assembly.new_id(item)
  survivor = assembly.survivor(item)
  change: List<Text> = if survivor != item {
    ["joined", assembly.decks[survivor.deck].name, "{survivor.id.number}"]
  } else {
    [if new == item.id { "kept" } else { "renumbered" }, "", ""]
  }

  row: List<Text> = [
    assembly.decks[item.deck].name,
    item.id.kind.name,
    "{item.id.number}",
    "{new.number}",
  ]
  row + change
}

spec fn has_row(map: [u8], assembly: Assembly, item: Item) -> Bool {
  require decks.is_defined(assembly.decks, item)

  cells = map_row(assembly, item)
  map.contains("\n" + csv.format_row(cells, cells.size, ',') + "\n")
}

spec fn is_at_new_line(writer: csv.Writer) -> Bool {
  not writer.escapes_formulas()
    and writer.separator_byte() == ','
    and writer.row_ending() is :lf
    and writer.pending_text().ends_with("\n")
}
