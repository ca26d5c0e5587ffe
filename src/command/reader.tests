// Reads just the forms that a joined deck should have. It uses none of the program's code.

// `room` is how many characters a field of this card can hold. The fields fill whole lines.
pub data Written { name: Text, room: Int, fields: List<Text> }

pub fn read_cards(deck: Str) -> List<Written> {
  var cards = List<Written>()
  for line in deck.lines() {
    if line is "BEGIN BULK" | "ENDDATA" or line.starts_with("$") { continue }

    head = line.cut(',').0.first_bytes(8).trim()
    (count, width) = if head.has('*') { (4, 16) } else { (8, 8) }
    var fields = line.split(',').map(field => copy field).split_off(1)
    if not line.has(',') {
      fields = line.pad_end(8).bytes[8..].chunks(width).map(field => field.trim().utf8_lossy())
    }

    expect fields.size <= count
    fields.grow_to(count, "")
    if head is "+" | "*" {
      cards[cards.size - 1].fields.append(fields)
    } else {
      room = if line.has(',') { Int.max_value() } else { width }
      cards.push(Written { name: head.trim_suffix("*"), room, fields })
    }
  }

  cards
}
