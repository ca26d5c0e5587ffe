// Changes one field of a drawn RBE3 in every way, and compares what's accepted with a plain model
// of the layout. The model spells a card with a letter for each field, and reads it by rows.
import random
import ./cards
import ./reading { Problem, RawCard }
import ./teams

const samples: List<Text> = ["", "12", "0", "100000000", "1.", "2-3", "uM", "ALPHA", "THRU"]

// A p could be a point, and an i is any other integer.
fn letter(field: Str) -> Text {
  if field.to_int() is some(number) {
    return if 1 <= number <= 99_999_999 { "p" } else { "i" }
  }

  match field.upper_ascii() {
    "" => "_"
    "UM" => "U"
    "ALPHA" => "A"
    "THRU" => "?"
    else => "r"
  }
}

fn are_groups(letters: Str) -> Bool {
  parts = letters.replace("_", "").split('r').map(part => copy part)
  parts.size > 1
    and parts[0] == ""
    and parts[1..].all(
      group => group.bytes is ['p' | 'i', 'p', ..] and group[1..].trim_chars("p") == ""
    )
}

fn is_um(rows: [Text]) -> Bool {
  rows.join("").has('p')
    and rows[1..].all(row => row.starts_with("_"))
    and rows.all(
      row => row.ends_with("_") and [1, 3, 5].all(at => row[at..at + 2] is "__" | "pp" | "pi")
    )
}

fn fits_layout(fields: [Text]) -> Bool {
  var rows = fields.chunks(8).map(row => row.map(field => letter(field)).join("").pad_end(8, '_'))
  if rows.find_where(row => row.starts_with("A")) is some(at) {
    if rows.split_off(at).join("").trim_chars("_") is not "Ar" | "Arr" { return false }
  }

  if rows.find_where(row => row.starts_with("U")) is some(at) {
    if not is_um(rows.split_off(at)) { return false }
  }

  start = rows.join("")
  start.first_bytes(4) is "p_pp" | "p_pi" and are_groups(start[4..])
}

fn expect_as_modeled(typed: [Text]) {
  var fields = copy typed
  while fields.last() == "" { _ = fields.pop() }

  card = cards.parse(RawCard { name: "RBE3", line: 7, fields }, []) catch Problem(problem) {
    expect not fits_layout(fields) and problem.line == 7 and problem.message.starts_with("RBE3: ")
    return
  }

  expect fits_layout(fields)
  expect card.fields.map(field => field.text()) == fields[1..]
}

test "an RBE3 is accepted exactly if it fits the layout, and then no field moves" (seed: u64) {
  var rng = random.new(seed)
  drawn = teams.draw(edit rng).cards
  typed = (drawn.first_where(card => card.name == "RBE3") else panic("a team has one")).typed
  expect fits_layout(typed)

  for at in 1..=typed.size {
    (before, after) = (typed[..at], typed[min(at + 1, typed.size)..])
    expect_as_modeled(before)
    expect_as_modeled(before + after)
    for sample in samples {
      expect_as_modeled(before + [sample] + after)
      expect_as_modeled(before + [sample] + typed[at..])
    }
  }
}
