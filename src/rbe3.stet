// Reads what follows an RBE3's reference point and its components. Whether an integer there is a
// point or components depends on what came before it.
part of cards

const raw_first_group = places.in_raw_card(places.rbe3_first_group)
const fields_per_row = 8

// Every field stays in its place, since UM, its pairs and ALPHA are known by theirs.
fn parse_rbe3_tail(raw: RawCard, own: Id) -> List<Field> {
  claim if succeeds {
    result.size == max(raw.fields.size - 4, 0) and are_rbe3_fields(result, raw, 4, own)
  }

  alpha = find_heading(raw.fields, "ALPHA")
  um = find_heading(raw.fields[..alpha], "UM")
  var fields = parse_groups(raw, um, own)
  if um < alpha { fields.append(parse_um(raw, um, alpha, own)) }
  if alpha < raw.fields.size { fields.append(parse_alpha(raw, alpha, own)) }
  fields
}

// Returns where the first row that starts with this word is, or else where the fields end.
fn find_heading(fields: [Text], word: Str) -> Size {
  claim result == fields.size or (result < fields.size and is_heading(fields, result, word))
  claim every at in 0..result { not is_heading(fields, at, word) }

  for at in fields_per_row..fields.size by fields_per_row {
    if fields[at].equals_no_case_ascii(word) { return at }
  }

  fields.size
}

fn parse_groups(raw: RawCard, end: Size, own: Id) -> List<Field> {
  proved require end <= raw.fields.size
  proved require not has_heading(raw, "UM", end) and not has_heading(raw, "ALPHA", end)
  claim if succeeds {
    result.size == end - 4 and are_rbe3_fields(result, raw, 4, own)
  }

  // `last` is the slot of the last field that wasn't blank.
  var fields = List<Field>(), last: Slot? = none
  for at in raw_first_group..end {
    invariant fields.size == at - 4 and are_rbe3_fields(fields, raw, 4, own)
    invariant (last == Slot.real) == follows_weight(raw, at)

    text = raw.fields[at]
    if text == "" {
      fields.push(:value(""))
      continue
    }

    slot: Slot = match last {
      none => :real
      some(:real) => :components
      some(:components) => :point
      else => if is_real(text) { :real } else { :point }
    }

    fields.push(parse_field(raw, at, slot, own))
    last = slot
  }

  if last is none {
    fail incomplete(raw, "it has no group of a weight, components and points")
  }

  if last != Slot.point { fail incomplete(raw, "its last group has no point") }
  fields
}

fn parse_um(raw: RawCard, start: Size, end: Size, own: Id) -> List<Field> {
  proved require start < end <= raw.fields.size and is_heading(raw.fields, start, "UM")
  proved require not has_heading(raw, "ALPHA", end)
  claim if succeeds {
    result.size == end - start and are_rbe3_fields(result, raw, start, own)
  }

  var fields: List<Field> = [:value(raw.fields[start])]
  for at in start + 1..end { fields.push(parse_field(raw, at, pair_slot(raw, at), own)) }

  if not fields.any(field => field is :reference(_)) { fail incomplete(raw, "its UM has no pair") }
  if fields.last() is some(:reference(_)) { fail incomplete(raw, "its UM ends with half a pair") }
  fields
}

// Pairs are in fields 3 to 8 of a row. A whole pair may be blank.
fn pair_slot(raw: RawCard, at: Size) -> Slot {
  match at % fields_per_row {
    1 | 3 | 5 => if field_at(raw, at) == "" and field_at(raw, at + 1) == "" {
      :unused
    } else {
      :point
    }
    2 | 4 | 6 => if field_at(raw, at - 1) == "" { :unused } else { :components }
    else => :unused
  }
}

fn parse_alpha(raw: RawCard, start: Size, own: Id) -> List<Field> {
  proved require start < raw.fields.size and is_heading(raw.fields, start, "ALPHA")
  claim if succeeds {
    result.size == raw.fields.size - start and are_rbe3_fields(result, raw, start, own)
  }

  if start + 1 == raw.fields.size { fail incomplete(raw, "its ALPHA has no real") }

  var fields: List<Field> = [:value(raw.fields[start])]
  for at in start + 1..raw.fields.size {
    fields.push(parse_field(raw, at, if at <= start + 2 { :real } else { :unused }, own))
  }

  fields
}

fn incomplete(raw: RawCard, what: Str) -> Problem {
  Problem { line: raw.line, message: "{raw.name}: {what}" }
}

// These are the card's fields from `start` on, and just its points have become references.
spec fn are_rbe3_fields(fields: [Field], raw: RawCard, start: Size, own: Id) -> Bool {
  start + fields.size <= max(raw.fields.size, start) and every at, field in fields {
    field.stands_for(raw.fields[start + at], own)
      and field.is_point_if(is_rbe3_point(raw, start + at))
  }
}

spec fn Field.is_point_if(self, is_point: Bool) -> Bool {
  if self is :reference(id) { is_point and id.kind is :point } else { not is_point }
}

// The points are the reference point, the first of each pair, and whatever in a group is neither
// its weight nor the components that come next.
spec fn is_rbe3_point(raw: RawCard, at: Int) -> Bool {
  if at < 4 { return at == 2 }
  if at >= raw.fields.size or raw.fields[at] == "" or has_heading(raw, "ALPHA", at + 1) {
    return false
  }

  if has_heading(raw, "UM", at + 1) { return at % 8 is 1 | 3 | 5 }
  not is_real(raw.fields[at]) and not follows_weight(raw, at)
}

spec fn follows_weight(raw: RawCard, at: Int) -> Bool {
  at <= raw.fields.size and any weight in 4..at {
    raw.fields[weight] != ""
      and is_real(raw.fields[weight])
      and every between in weight + 1..at { raw.fields[between] == "" }
  }
}

spec fn has_heading(raw: RawCard, word: Str, end: Int) -> Bool {
  any at in 0..end { is_heading(raw.fields, at, word) }
}

spec fn is_heading(fields: [Text], at: Int, word: Str) -> Bool {
  8 <= at < fields.size and at % 8 == 0 and fields[at].equals_no_case_ascii(word)
}
