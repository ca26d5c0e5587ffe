// Splits a file into cards and fields, with no knowledge of what any card means.
import ./columns { Width }
import ./faces

// Something that's wrong with a deck.
pub data Problem { line: Int, message: Text }

// A whole line that starts with `$`. It stays as bytes, since old decks aren't always UTF-8.
pub data Comment { line: Int, text: List<u8> }

// A card with its continuations put together. A blank field is empty, and the last isn't blank.
pub data RawCard { name: Text, line: Int, fields: List<Text>, comments: List<Comment> = [] }

pub data Listing {
  cards: List<RawCard> = [],
  closing_comments: List<Comment> = [],
  // How many lines before BEGIN BULK or after ENDDATA were left out.
  skipped_lines: Int = 0,
}

// One line of a card. Its head is the card's name, or else blank or a marker.
type Line { head: Text, fields: List<Text>, marker: Text }

// What a card's line ended with. The name is empty if it had no marker, or just a + or a *.
type Marker { line: Int, name: Text }

// The lines that enclose the bulk data.
type Outline { begin_bulk_line: Int?, has_end_data: Bool }

const byte_order_mark: [u8; 3] = [0xEF, 0xBB, 0xBF]

pub fn read(file: [u8]) -> Listing {
  contents = file.strip_prefix(byte_order_mark) else file
  outline = find_outline(contents)
  if outline.begin_bulk_line is some(line) and not outline.has_end_data {
    message = "BEGIN BULK has no ENDDATA after it, so the file may have been cut short"
    fail Problem { line, message }
  }

  var listing = Listing {}, comments = List<Comment>(), number = 0
  var is_before_bulk = outline.begin_bulk_line is not none, has_ended = false
  var marker = Marker { line: 0, name: "" }
  for bytes in contents.split('\n') {
    number += 1

    // This comes first, so that nothing in a discarded face can get the deck refused.
    if has_ended and faces.is_declaration(Comment { line: number, text: bytes.trim() }) {
      listing.skipped_lines += 1
      continue
    }

    (code, remark) = bytes.trim_end().cut('$')
    if remark?.has('\r') == true {
      message = "lines have to end with LF or CR LF, but this comment has a CR by itself"
      fail Problem { line: number, message }
    }

    if code.trim().is_empty() {
      if remark is not none { comments.push(Comment { line: number, text: bytes.trim() }) }
    } else if is_before_bulk and is_begin_bulk(code) {
      is_before_bulk = false
    } else if is_before_bulk or has_ended {
      listing.skipped_lines += 1
    } else if is_end_data(code) {
      has_ended = true
    } else {
      line = split_line(code.trim_end(), number)
      if remark is some(text) {
        comments.push(Comment { line: number, text: concat(["$ ", text.trim()]) })
      }

      add_line(edit listing.cards, line, number, marker, replace(edit comments, []))
      marker = Marker { line: number, name: marker_name(line.marker) }
    }
  }

  check_ended(marker)

  for edit card in listing.cards {
    while card.fields.last() == "" { _ = card.fields.pop() }
  }

  listing.closing_comments = comments
  listing
}

// A BEGIN BULK that comes after ENDDATA isn't part of the deck.
fn find_outline(contents: [u8]) -> Outline {
  var begin_bulk_line: Int? = none, number = 0
  for line in contents.split('\n') {
    number += 1
    if begin_bulk_line is none and is_begin_bulk(line) { begin_bulk_line = number }
    if is_end_data(line) { return Outline { begin_bulk_line, has_end_data: true } }
  }

  Outline { begin_bulk_line, has_end_data: false }
}

fn is_begin_bulk(line: [u8]) -> Bool {
  code = line.cut('$').0.trim()
  code.first_items(5).equals_no_case_ascii("BEGIN")
    and code[5..].trim().equals_no_case_ascii("BULK")
}

// A checksum may follow the word.
fn is_end_data(code: [u8]) -> Bool { code.trim().first_items(7).equals_no_case_ascii("ENDDATA") }

fn is_marker(text: Str) -> Bool { text.bytes is [] | ['+' | '*', ..] }

fn marker_name(marker: Str) -> Str {
  if marker.is_empty() { "" } else { marker[1..].trim() }
}

// A marker that nothing follows is a lost line, or an exponent that has spilled out of its field.
fn check_ended(last: Marker) {
  if not last.name.is_empty() {
    fail Problem { line: last.line, message: "this line ends with a marker, but isn't continued" }
  }
}

fn add_line(
  edit cards: List<RawCard>,
  line: Line,
  number: Int,
  previous: Marker,
  take comments: List<Comment>,
) {
  if not is_marker(line.head) {
    check_ended(previous)
    name = line.head.trim_suffix("*").trim().upper_ascii()
    cards.push(RawCard { name, line: number, fields: line.fields, comments })
    return
  }

  if cards.is_empty() {
    fail Problem { line: number, message: "this line continues no card" }
  }

  // Old solvers let a continuation stand anywhere, so it may belong to some other card.
  name = marker_name(line.head)
  if not name.is_empty() and not name.equals_no_case_ascii(previous.name) {
    message = "the continuation {line.head} has to follow the line that ends with that marker"
    fail Problem { line: number, message }
  }

  // An exponent that has spilled out of the last field, such as +12, looks just like a marker.
  if name.is_empty() and not previous.name.is_empty() {
    message =
      "this line ends with a marker that the next doesn't start with, or a value spills over"
    fail Problem { line: previous.line, message }
  }

  // After half a wide row, a narrow line could be meant to finish that row or to start the next.
  edit card = cards[cards.size - 1]
  if card.fields.size % line.fields.size != 0 {
    message = "this line is narrow, but the second half of a wide row has to start with *"
    fail Problem { line: number, message }
  }

  card.fields.extend(line.fields)
  card.comments.append(comments)
}

fn split_line(code: [u8], number: Int) -> Line {
  if not code.all(byte => byte is '\t' | ' '..='~') {
    fail Problem { line: number, message: "a card can only hold printable ASCII" }
  }

  text = code.utf8() else panic("ASCII is UTF-8")
  line = if text.has(',') { split_at_commas(text) } else { split_at_columns(expand_tabs(text)) }
  if line is some(found) and is_marker(found.marker) { return found }

  // A solver would ignore what's there, but it's most likely a value that has spilled over.
  message = "there's text after the last field, and it isn't a marker that starts with + or *"
  fail Problem { line: number, message }
}

fn width_of(head: Str) -> Width {
  if head.starts_with("*") or (head.ends_with("*") and not is_marker(head)) {
    :wide
  } else {
    :narrow
  }
}

// Returns none if the line has too many fields.
fn split_at_commas(text: Str) -> Line? {
  var parts = text.split(',').map(part => copy part.trim())
  count = width_of(parts[0]).per_line
  parts.grow_to(count + 2, "")
  if parts[count + 2..].any(part => not part.is_empty()) { return none }
  Line { head: parts[0], fields: parts[1..count + 1], marker: parts[count + 1] }
}

// Returns none if the line is too long.
fn split_at_columns(text: Str) -> Line? {
  if text.size > columns.line_end { return none }

  head = between(text, 0, columns.name_end)
  width = width_of(head)
  fields = List.filled_by(width.per_line, index => {
    start = columns.name_end + index * width.characters
    copy between(text, start, start + width.characters)
  })

  Line { head, fields, marker: between(text, columns.data_end, columns.line_end) }
}

// A line that stops early is blank from there on.
fn between(text: Str, start: Size, end: Size) -> Str {
  text[min(start, text.size)..min(end, text.size)].trim()
}

// A tab moves to the start of the next narrow field.
fn expand_tabs(text: Str) -> Text {
  var expanded = "", is_first = true
  stop = Width.narrow.characters
  for part in text.split('\t') {
    if not is_first { expanded.add(" ".repeat(stop - expanded.size % stop)) }
    expanded.add(part)
    is_first = false
  }

  expanded
}
