// The short names by which decks go in the map and in messages.

// A deck is named after its file, without the folder or the extension. If that isn't enough to tell
// two decks apart, they keep their folders.
pub fn for_decks(paths: [Text]) -> List<Text> {
  short = paths.map(path => name_from(file_name(path)))
  List.filled_by(paths.size, at => {
    if short.count(name => name == short[at]) == 1 { copy short[at] } else { name_from(paths[at]) }
  })
}

fn file_name(path: Str) -> Str { path.cut_last('/').1 else path }

// Replaces what would split a name into several words.
fn name_from(path: Str) -> Text {
  (stem, extension) = file_name(path).cut_last('.')
  end = if extension is some(text) and not stem.is_empty() {
    path.size - text.size - 1
  } else {
    path.size
  }

  var name = ""
  for character in path[..end].chars {
    is_separator =
      character.is_space() or character.is_unsafe_to_print() or character is ':' | '=' | ',' | '$'
    name.push_char(if is_separator { '_' } else { character })
  }

  name
}

expect for_decks(["teams/legs.bdf", "fuel tank.v2.dat", "deck", ".bdf"])
  == ["legs", "fuel_tank.v2", "deck", ".bdf"]

expect for_decks(["legs/model.bdf", "tanks/model.bdf", "v1.0/deck"])
  == ["legs/model", "tanks/model", "deck"]
