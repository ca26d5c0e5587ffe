// Reads what follows an RBE3's reference point and its components. Whether an integer there is a
// point or components depends on what came before it.
part of cards

// Where things are among a raw card's fields, of which its own number is the first.
const first_group_field = 4
const fields_per_row = 8

// Every field stays in its place, since UM, its pairs and ALPHA are known by theirs.
fn parse_rbe3_tail(raw: RawCard, own: Id) -> List<Field> {
  alpha = find_heading(raw.fields, "ALPHA")
  um = find_heading(raw.fields[..alpha], "UM")
  var fields = parse_groups(raw, um, own)
  if um < alpha { fields.append(parse_um(raw, um, alpha, own)) }
  if alpha < raw.fields.size { fields.append(parse_alpha(raw, alpha, own)) }
  fields
}

// Returns where the first row that starts with this word is, or else where the fields end.
fn find_heading(fields: [Text], word: Str) -> Size {
  for at in fields_per_row..fields.size by fields_per_row {
    if fields[at].equals_no_case_ascii(word) { return at }
  }

  fields.size
}

fn parse_groups(raw: RawCard, end: Size, own: Id) -> List<Field> {
  // `last` is the slot of the last field that wasn't blank.
  var fields = List<Field>(), last: Slot? = none
  for at in first_group_field..end {
    text = raw.fields[at]
    if text == "" {
      fields.push(:value(""))
      continue
    }

    slot: Slot = match last {
      none => :real
      some(:real) => :components
      some(:components) => :point
      else => if is_real(text) { :real } else { :point }
    }

    fields.push(parse_field(raw, at, slot, own))
    last = slot
  }

  if last is none {
    fail incomplete(raw, "it has no group of a weight, components and points")
  }

  if last != Slot.point { fail incomplete(raw, "its last group has no point") }
  fields
}

fn parse_um(raw: RawCard, start: Size, end: Size, own: Id) -> List<Field> {
  var fields: List<Field> = [:value(raw.fields[start])]
  for at in start + 1..end { fields.push(parse_field(raw, at, pair_slot(raw, at), own)) }

  if not fields.any(field => field is :reference(_)) { fail incomplete(raw, "its UM has no pair") }
  if fields.last() is some(:reference(_)) { fail incomplete(raw, "its UM ends with half a pair") }
  fields
}

// Pairs are in fields 3 to 8 of a row. A whole pair may be blank.
fn pair_slot(raw: RawCard, at: Size) -> Slot {
  match at % fields_per_row {
    1 | 3 | 5 => if field_at(raw, at) == "" and field_at(raw, at + 1) == "" {
      :unused
    } else {
      :point
    }
    2 | 4 | 6 => if field_at(raw, at - 1) == "" { :unused } else { :components }
    else => :unused
  }
}

fn parse_alpha(raw: RawCard, start: Size, own: Id) -> List<Field> {
  if start + 1 == raw.fields.size { fail incomplete(raw, "its ALPHA has no real") }

  var fields: List<Field> = [:value(raw.fields[start])]
  for at in start + 1..raw.fields.size {
    fields.push(parse_field(raw, at, if at <= start + 2 { :real } else { :unused }, own))
  }

  fields
}

fn incomplete(raw: RawCard, what: Str) -> Problem {
  Problem { line: raw.line, message: "{raw.name}: {what}" }
}
