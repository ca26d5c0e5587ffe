// The two files that a run writes.
import csv
import ./assemblies { Assembly }
import ./faces
import ./ids { Item }
import ./reading { Comment }
import ./writing

pub fn joined_deck(assembly: Assembly) -> List<u8> {
  var file = copy "BEGIN BULK\n".bytes
  for index, deck in assembly.decks {
    file.extend("$\n$ ---- {deck.name} ----\n")
    for card in deck.cards {
      add_comments(edit file, card.comments)
      new = assembly.renumber(index, card) else continue
      var fields: List<Text> = ["{new.id.number}"]
      for field in new.fields { fields.push(field.text()) }
      file.extend(writing.card(new.card_type.title(), fields))
    }

    add_comments(edit file, deck.closing_comments)

    // The faces are declared afresh, so that the joined deck can be mated in its turn.
    for name, points in deck.faces {
      new_points = points.map(id => assembly.new_id(Item { deck: index, id }))
      file.extend(faces.write("{deck.name}:{name}", new_points))
    }
  }

  file.extend("ENDDATA\n")
  file
}

fn add_comments(edit file: List<u8>, comments: [Comment]) {
  for comment in comments {
    if faces.is_declaration(comment) { continue }
    file.extend(comment.text)
    file.push('\n')
  }
}

// Has a row for every identifier, in order of deck, kind and old number.
pub fn renumbering_map(assembly: Assembly) -> Text {
  var writer = csv.Writer.for_programs(',', line_ending: :lf)
  writer.write_row(["deck", "kind", "old", "new", "change", "joined_deck", "joined_old"])
  for index, deck in assembly.decks {
    for id in deck.definitions.keys().sorted_by(id => (Int(id.kind), id.number)) {
      item = Item { deck: index, id }
      new = assembly.new_id(item)
      change: List<Text> = if assembly.joins.get(item) is some(kept) {
        ["joined", assembly.decks[kept.deck].name, "{kept.id.number}"]
      } else {
        [if new == id { "kept" } else { "renumbered" }, "", ""]
      }

      row: List<Text> = [deck.name, id.kind.name, "{id.number}", "{new.number}"]
      writer.write_row(row + change)
    }
  }

  writer.take_text()
}
