// Lays a card's fields out in lines, as narrow as they can be without losing a digit.
import ./columns { Width }
import ./numbers
import ./numerals

// A card's fields as they'll be written. With no width, they're too long for any columns.
type Layout { width: Width?, fields: List<Text> }

// A field is only respelled if it doesn't fit as its author wrote it.
fn spell(field: Str, width: Width) -> Text {
  if field.size <= width.characters { return field }
  numbers.parse(field)?.shortest() else field
}

fn fits(field: Str, width: Width) -> Bool { spell(field, width).size <= width.characters }

spec fn can_fit(field: Str, characters: Int) -> Bool {
  field.size <= characters
    or (numbers.parse(field) is some(number) and number.shortest().size <= characters)
}

fn lay_out(fields: [Text]) -> Layout {
  // Nothing overflows its columns.
  claim if result.width is some(width) {
    every field in result.fields {
      field.size <= if width is :narrow { 8 } else { 16 }
    }
  }

  // Nothing is cut short: a field is as it was written, or else its number's shortest spelling.
  claim result.fields.size == fields.size
  claim every at in 0..fields.size {
    result.fields[at] == fields[at]
      or (numbers.parse(fields[at]) is some(number) and result.fields[at] == number.shortest())
  }

  // No value loses a digit, and a real keeps the point that a solver knows it by.
  claim every at in 0..fields.size {
    result.fields[at] == fields[at] or numerals.can_stand_for(result.fields[at], fields[at])
  }

  // A card is only wide if a value needs that, and only has commas if even that isn't enough.
  claim (result.width == Width.narrow) == every field in fields { can_fit(field, 8) }
  claim (result.width is not none) == every field in fields { can_fit(field, 16) }

  // A value keeps its spelling if there's room for it.
  claim every at in 0..fields.size {
    room = if result.width == Width.narrow { 8 } else { 16 }
    if fields[at].size <= room { result.fields[at] == fields[at] }
  }

  // A card that was narrow stays just as it was.
  claim if fields.all(field => field.size <= 8) {
    result.width == Width.narrow and result.fields == fields
  }

  width: Width? = if fields.all(field => fits(field, :narrow)) {
    :narrow
  } else if fields.all(field => fits(field, :wide)) {
    :wide
  } else {
    none
  }

  Layout { width, fields: fields.map(field => spell(field, width else :wide)) }
}

// Returns a card's lines, each with its line break.
pub fn card(name: Str, fields: [Text]) -> Text {
  claim if fields.size > 0 { result.ends_with("\n") }

  layout = lay_out(fields)
  width = layout.width else :wide
  (first_head, next_head) = if width is :narrow { (copy name, "+") } else { ("{name}*", "*") }

  // A continuation always has a marker, since a solver skips a line that's all blank.
  var text = ""
  for row in layout.fields.chunks(width.per_line) {
    head = if text.is_empty() { first_head[..] } else { next_head }
    line = if layout.width is none {
      "{head},{row.join(",")}"
    } else {
      in_columns(head, row, width)
    }

    text.add("{line.trim_end()}\n")
  }

  // Wide lines come in pairs.
  if width is :wide and fields.size.ceil_div(width.per_line) % 2 == 1 { text.add("*\n") }
  text
}

fn in_columns(head: Str, row: [Text], width: Width) -> Text {
  var line = head.pad_end(columns.name_end)
  for field in row { line.add(field.pad_end(width.characters)) }
  line
}
