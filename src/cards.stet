// Tells a card's references from its values, by the table of card types.
part rbe3

import ./card_types { CardType, Slot }
import ./ids { Id, IdNumber, Kind }
import ./numbers
import ./places
import ./reading { Comment, Problem, RawCard }

// A value is kept as it was spelled, and is empty if the field is blank.
pub type Field = value(Text) | reference(Id)

// `fields` are those after the identifier.
pub data Card {
  card_type: CardType,
  id: Id,
  fields: List<Field>,
  line: Int,
  comments: List<Comment>,
}

pub fn Field.text(self) -> Text {
  match self {
    :value(text) => text
    :reference(id) => "{id.number}"
  }
}

// Names a card by its type and its number, as in "LOAD 10".
pub fn Card.describe(self) -> Text { "{@card_type.title()} {@id.number}" }

// Returns none if the field is blank or holds a value.
pub fn Card.reference(self, at: Size) -> Id? {
  if @fields.get(at) is some(:reference(id)) { id } else { none }
}

// Of a combination, these are its members.
pub fn Card.references(self) -> List<Id> {
  claim every id: Id { result.has(id) == @fields.has(Field.reference(id)) }

  @fields.filter_map(field => if field is :reference(id) { id } else { none })
}

// Returns the text of a field that isn't a reference. Those past the card's end are blank.
pub fn Card.value(self, at: Size) -> Str {
  if at >= @fields.size { return "" }
  :value(text) = @fields[at] else panic("this field's slot takes no reference")
  text
}

// Returns the components that a field such as `631` names, as digits in order.
pub fn Card.components(self, at: Size) -> List<u8> {
  "123456".bytes.filter(digit => @value(at).bytes.has(digit))
}

fn parse_number(text: Str) -> IdNumber? { IdNumber.of(try text.to_int()) }
pub fn parse_id(kind: Kind, text: Str) -> Id? { Id { kind, number: try parse_number(text) } }

// Returns a card's type and the identifier that it defines.
pub fn identify(raw: RawCard) -> (CardType, Id) {
  card_type = CardType.from_title(raw.name) else fail Problem {
    line: raw.line,
    message: "{raw.name} isn't in the table of card types, so its references can't be renumbered",
  }

  (card_type, Id { kind: card_type.defines, number: number_at(raw, 0) })
}

pub fn number_at(raw: RawCard, at: Size) -> IdNumber {
  parse_number(field_at(raw, at))
    else fail wrong_field(raw, at, "a number from 1 to {ids.max_number}")
}

pub spec fn defines(raw: RawCard, id: Id) -> Bool { identify(raw) returns (_, own) and own == id }

spec fn has_fixed_place(card_type: CardType, at: Int) -> Bool {
  at < card_type.slots.size or card_type.tail is not :points | :points_then_reals
}

// A blank that's a reference has the card's own number.
spec fn Field.stands_for(self, written: Str, own: Id) -> Bool {
  match self {
    :value(kept) => kept == written
    :reference(id) => if written == "" {
      id.number == own.number
    } else {
      parsed_int(written) == id.number
    }
  }
}

// `points` has the numbers of all the deck's points, in order.
pub fn parse(raw: RawCard, points: [IdNumber]) -> Card {
  claim if succeeds {
    defines(raw, result.id) and result.id.kind == result.card_type.defines
  }

  // Up to any list of points, no field moves, changes or is lost.
  claim if succeeds {
    every at, field in result.fields {
      if has_fixed_place(result.card_type, at) {
        field.stands_for(field_at(raw, at + 1), result.id)
      }
    }
  }

  claim if succeeds {
    every at in result.fields.size..raw.fields.size - 1 {
      if has_fixed_place(result.card_type, at) { raw.fields[at + 1] == "" }
    }
  }

  // An RBE3's points are its references, so its weights and components stay as they were written.
  claim if succeeds and result.card_type is :rbe3 {
    every at, field in result.fields { field.is_point_if(is_rbe3_point(raw, at + 1)) }
  }

  (card_type, id) = identify(raw)
  var fields = List<Field>()
  for index, slot in card_type.slots { fields.push(parse_field(raw, index + 1, slot, id)) }

  start = min(card_type.slots.size + 1, raw.fields.size)
  match card_type.tail {
    :nothing => for at in start..raw.fields.size { _ = parse_field(raw, at, :unused, id) }
    :values => for at in start..raw.fields.size {
      fields.push(parse_field(raw, at, :any_value, id))
    }
    :plies => for at in start..raw.fields.size {
      fields.push(parse_field(raw, at, card_types.ply[(at - start) % card_types.ply.size], id))
    }
    // A factor at the very end still needs its set.
    :loads => for at in fields.size + 1..raw.fields.size.round_up(2) {
      fields.push(parse_field(raw, at, load_slot(raw, at), id))
    }
    :constraints => for at in start..raw.fields.size {
      fields.push(
        parse_field(raw, at, if raw.fields[at] == "" { :unused } else { :constraint }, id)
      )
    }
    :groups => fields.append(parse_rbe3_tail(raw, id))
    :points => fields.append(parse_points(raw, start, raw.fields.size, points))
    :points_then_reals => {
      end = start + list_size(raw.fields[start..])
      fields.append(parse_points(raw, start, end, points))
      if raw.fields[end..].any(text => text != "" and not is_real(text)) {
        fail Problem { line: raw.line, message: "{raw.name}: only reals may follow the points" }
      }

      for text in raw.fields[end..] { fields.push(:value(text)) }
    }
  }

  prove if card_type is :rbe3 { fields.size + 1 >= raw.fields.size }
  while fields.last() == Field.value("") { _ = fields.pop() }
  Card { card_type, id, fields, line: raw.line, comments: raw.comments }
}

// A LOAD's factors are in its even fields. A whole pair may be blank, as at the end of a short
// line.
fn load_slot(raw: RawCard, at: Size) -> Slot {
  if at % 2 == 0 { return :number }
  if field_at(raw, at - 1) == "" and field_at(raw, at) == "" { :unused } else { :load }
}

// A list ends at its last point. Blanks between that and a real say which field the real is in.
fn list_size(fields: [Text]) -> Size {
  first_real = fields.find_where(text => is_real(text)) else fields.size
  last_point = fields[..first_real].find_last_where(text => text != "") else return 0
  last_point + 1
}

fn field_at(raw: RawCard, at: Size) -> Str {
  if at < raw.fields.size { raw.fields[at] } else { "" }
}

// Counts fields as the card manuals do, with the name as field 1 and ten to a row.
fn wrong_field(raw: RawCard, at: Size, expected: Str) -> Problem {
  row = if at < 8 { "" } else { " of row {at / 8 + 1}" }
  text = field_at(raw, at)
  found = if text.is_empty() { "blank" } else { "\"{text}\"" }
  Problem {
    line: raw.line,
    message: "{raw.name}: field {at % 8 + 2}{row} should be {expected}, but is {found}",
  }
}

fn parse_field(raw: RawCard, at: Size, slot: Slot, own: Id) -> Field {
  spec written = field_at(raw, at)

  // A value is as it was written, and isn't a number that a solver would follow to another card.
  claim if succeeds and result is :value(kept) {
    kept == written and (slot.target is none or (parsed_int(kept) else 0) <= 0)
  }

  claim if succeeds and result is :reference(id) {
    id.kind == slot.target
      and if written == "" { id.number == own.number } else { parsed_int(written) == id.number }
  }

  text = field_at(raw, at)

  // This is spelled out, since the element and the property may not get the same new number.
  if slot is :property and text.is_empty() {
    return :reference(Id { kind: :property, number: own.number })
  }

  if slot.target is some(kind) and parse_id(kind, text) is some(id) {
    // In `1, 0, 0` the 1 could be a point or the start of a vector.
    is_unclear =
      slot is :orientation and (field_at(raw, at + 1) != "" or field_at(raw, at + 2) != "")
    if not is_unclear { return :reference(id) }
  }

  if not allows_value(slot, text) { fail wrong_field(raw, at, slot.expected) }
  :value(text)
}

// Says what a slot may hold other than a reference.
fn allows_value(slot: Slot, text: Str) -> Bool {
  is_absent = text.is_empty() or text.to_int() == 0
  match slot {
    :number => text.is_empty() or numbers.parse(text) is not none
    :real => is_real(text)
    :components => numbers.parse(text)?.is_integer == true
    :any_value => text.is_empty() or numbers.parse(text) is not none or is_word(text)
    :unused => text.is_empty()
    :point | :element | :property | :material | :load | :constraint => false
    :zero | :optional_point | :frame => is_absent
    :optional_material | :frame_or_flag => is_absent or text.to_int() == -1
    :orientation | :frame_or_angle => is_absent or is_real(text)
  }
}

fn is_real(text: Str) -> Bool { numbers.parse(text)?.is_integer == false }

fn is_word(text: Str) -> Bool {
  text.bytes is [first, ..]
    and first.is_letter()
    and text.bytes.all(byte => byte.is_letter() or byte.is_digit())
}

fn parse_points(raw: RawCard, start: Size, end: Size, points: [IdNumber]) -> List<Field> {
  listed = point_list(raw.fields[start..end], points) catch BadList(bad) {
    fail Problem { line: raw.line, message: "{raw.name}: {bad.message}" }
  }

  listed.map(id => Field.reference(id))
}

pub data BadList { message: Text }

// Reads a list such as `1 2 10 THRU 20`. A range stands for those of the deck's `points` that are
// in it. It can't stay a range, since it would lose renumbered points and gain other decks'.
pub fn point_list(fields: [Text], points: [IdNumber]) -> List<Id> {
  claim if succeeds {
    every id in result { id.kind is :point }
  }

  words = fields.filter(field => not field.is_empty())
  var listed = List<Id>(), at = 0
  while at < words.size {
    first = listed_point(words[at])
    if at + 2 < words.size and words[at + 1].equals_no_case_ascii("THRU") {
      last = listed_point(words[at + 2])
      covered = ids.in_range(points, first.number, last.number)
      if covered.is_empty() {
        fail BadList { message: "this deck has no points in {first.number} THRU {last.number}" }
      }

      for number in covered { listed.push(Id { kind: :point, number }) }
      at += 3
    } else {
      listed.push(first)
      at += 1
    }
  }

  if listed.is_empty() { fail BadList { message: "it lists no points" } }
  listed
}

fn listed_point(word: Str) -> Id {
  parse_id(:point, word) else fail BadList { message: "\"{word}\" should be a point's number" }
}
