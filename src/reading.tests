import random { Rng }
import ./decks
import ./typist

// Shows each card as its name and fields, between bars.
fn cards(text: Str) -> List<Text> {
  read(text).cards.map(card => "{card.name}|{card.fields.join("|")}")
}

test "one card in each form" {
  text = each(
    "GRID    7               1.5     -2.-3   3.",
    "GRID           7             1.5   -2.-3      3.\r\n",
    "grid\t7\t\t1.5\t-2.-3\t3.",
    "GRID, 7,,1.5,-2.-3,3.,,,,,,,",
    "GRID*   7                               1.5             -2.-3\n*       3.",
    "GRID*   7                               1.5             -2.-3           *G7\n*G7     3.",
    "GRID*,7,,1.5,-2.-3,*G7\n*G7,3.",
    "\u{FEFF}GRID,7,,1.5,-2.-3,3. $ a remark, with a comma",
  )

  expect cards(text) == ["GRID|7||1.5|-2.-3|3."]
}

expect cards("GRID    12345678       01.234567-1.23456") == ["GRID|12345678|0|1.234567|-1.23456"]

test "a value that runs into the next field is read by its columns" {
  line = each("MAT1    1       412.3456789", "MAT1\t1\t412.3456789")
  expect cards(line) == ["MAT1|1|412.3456|789"]
  expect decks.parse("spilled", line).cards.size == 1
}

test "a continuation starts a new row, however short the line above it is" {
  text = each(
    "MAT1    1       2.\n        3.",
    "MAT1    1       2.\n+       3.",
    "MAT1    1       2.\n$ a remark\n\n+       3.",
    "MAT1    1       2.                                                      +M1\n+m1     3.",
    "MAT1,1,2.\n,3.",
    "MAT1,1,2.\n*       3.",
    "MAT1*   1               2.\n*\n*       3.",
    "MAT1*   1               2.\n*\n+       3.",
  )

  expect cards(text) == ["MAT1|1|2.|||||||3."]
}

const half_row = "this line is narrow, but the second half of a wide row has to start with *"

test "not even a blank or distant narrow line may follow half a wide row" {
  above = "MAT1*   1               2."
  narrow = each("+       3.", "+", ",")
  expect read("{above}\n{narrow}") fails Problem { line: 2, message: half_row }
  expect read("{above}\n$ a remark\n\n{narrow}") fails Problem { line: 4, message: half_row }
}

expect cards("PBAR,1\n+\n+,2.") == ["PBAR|1||||||||||||||||2."]

test "only the bulk data is read" {
  text = "SOL 101\nCEND\n$ note\nLOAD = 1\nbegin  bulk $ here\nGRID,1\nENDDATA 5e1f\nGRID,2\n"
  expect cards(text) == ["GRID|1"]
  expect read(text).skipped_lines == 4
}

test "an old version after ENDDATA doesn't take the model's place" {
  expect cards("GRID,1,,5.\nENDDATA\nBEGIN BULK\nGRID,1,,6.\n") == ["GRID|1||5."]
}

type Entry = card | begin_bulk | end_data

test "the model ends at the first ENDDATA, whatever follows it" (entries: List<Entry>) {
  var text = "", expected = List<Text>(), beginnings = 0
  for at, entry in entries {
    text.add(match entry {
      :card => "GRID,{at}\n"
      :begin_bulk => "BEGIN BULK\n"
      :end_data => "ENDDATA\n"
    })

    if entries[..=at].has(:end_data) { continue }

    if entry is :card {
      expected.push("GRID|{at}")
    } else {
      expected.clear()
      beginnings += 1
    }
  }

  if beginnings > 0 and not entries.has(:end_data) {
    expect read(text) fails Problem { .. }
  } else if beginnings <= 1 {
    expect cards(text) == expected
  } else {
    expect decks.parse("twice", text) fails Problem { .. }
  }
}

test "comments stay with their cards, whatever their encoding" {
  listing = read(concat(["$ first\nMAT1,1 $inline\n$ inner\n,2.\nGRID,1\n  $ 20", [0xB0], "C\n"]))
  expect listing.cards[0].comments.map(comment => comment.text.utf8_lossy())
    == ["$ first", "$ inline", "$ inner"]
  expect listing.cards[1].comments.is_empty()
  expect listing.closing_comments == [Comment { line: 6, text: concat(["$ 20", [0xB0], "C"]) }]
}

test "a comment can't hide cards behind a bare carriage return" {
  expect read("GRID,1\n$ loads\rFORCE,1,1,,5.,1.\rCONM2,1,1,,9.\r") fails Problem { line: 2, .. }
}

table Ending | text: Str {
  lf         | "\n"
  cr_lf      | "\r\n"
  cr_cr_lf   | "\r\r\n"
  cr         | "\r"
}

data Typed { has_card: Bool, has_remark: Bool, ending: Ending }

test "however its lines end, a deck is refused or has all its cards read" (lines: List<Typed>) {
  var text = "", expected = List<Text>()
  for at, line in lines {
    if line.has_card {
      text.add("GRID,{at}")
      expected.push("GRID|{at}")
    }

    if line.has_remark { text.add("$ note") }
    text.add(line.ending.text)
  }

  found = cards(text) catch Problem(_) {
    expect lines.any(line => line.ending is :cr)
    return
  }

  expect found == expected
}

test "a line that can't be read for certain is refused" {
  line = each(
    "+A      1.",
    "GRID,1,,,,,,,,9.",
    "GRID,1,,,,,,,,+A\nGRID,2",
    "GRID*   1                               1.              1.23456789012345+12",
    "GRID,1,,,,,,,,+A,9.",
    "GRID*   1                               1.              1.23456789012345678",
    "GRID    1                                                               +A      9.",
    "GRID    1       é",
  )

  expect read("MAT1,1\n{line}") fails Problem { line: 2, .. }
}

expect read("$ note\n        1.") fails Problem { line: 2, message: "this line continues no card" }

test "a named marker has to be on both lines" {
  text = each(
    "GRID*   1                               1.              1.23456789012345+12\n*       3.",
    "MAT1,1,2.,3.,4.,5.,6.,7.,8.,+9.\n,10.",
    "MAT1,1,,,,,,,,+A\n+,2.",
  )

  expect read(text) fails Problem { line: 1, .. }
  expect read("MAT1,1,,,,,,,,{each("", "+", "+B")}\n+A,2.") fails Problem { line: 2, .. }
}

// Returns up to five rows of fields, of which the last isn't blank. Some cards are mostly blank.
fn draw_fields(edit rng: Rng) -> List<Text> {
  blanks = typist.pick(edit rng, [0.1, 0.8])
  var fields = List<Text>()
  for _ in 0..rng.below(40) {
    choices: List<Text> = [typist.real(edit rng), typist.digits(edit rng, 8), "7", "TUBE"]
    fields.push(if rng.chance(blanks) { "" } else { typist.pick(edit rng, choices) })
  }

  fields + [typist.real(edit rng)]
}

test "each value of a continued card comes out whole, and in its place" (seed: u64) {
  var rng = random.new(seed), text = "", expected = List<Text>()
  for name in ["PBEAM", "MAT1", "CQUAD4"] {
    fields = draw_fields(edit rng)
    text.add(typist.card(edit rng, name, fields))
    expected.push("{name}|{fields.join("|")}")
  }

  expect cards(text) == expected
}

table Lead | narrow: Str | wide: Str | marker_above: Str {
  blank    | ""          | "*"       | ""
  plus     | "+"         | "*"       | "*"
  named    | "+A"        | "*A"      | "*A"
}

data Layout { is_wide: Bool, form: typist.Form, lead: Lead }

test "in any mix of widths, a card is refused unless each row is filled in turn" (
  first: Layout,
  others: List<Layout>,
) {
  var lines = List<typist.Line>(), values = List<Text>(), misfits = List<Int>()
  for at, layout in [first] + others {
    if not layout.is_wide and values.size % 8 != 0 { misfits.push(at + 1) }

    // A wide value is long enough for one tab to reach the next field.
    (count, padding) = if layout.is_wide { (4, "000000") } else { (8, "") }
    fields = List.filled_by(count, place => "{at}.{place}{padding}")
    head = if layout.is_wide { layout.lead.wide } else { layout.lead.narrow }
    if at > 0 { lines[at - 1].marker = layout.lead.marker_above }
    lines.push(typist.Line { is_wide: layout.is_wide, form: layout.form, head, fields })
    values.extend(fields)
  }

  lines[0].head = if first.is_wide { "PBEAM*" } else { "PBEAM" }
  text = lines.map(line => line.text()).join("\n")
  if misfits.first() is some(line) {
    expect read(text) fails Problem { line, message: half_row }
  } else {
    expect cards(text) == ["PBEAM|{values.join("|")}"]
  }
}

test "wherever the bulk data is cut off, it's refused for its missing ENDDATA" (seed: u64) {
  var rng = random.new(seed)
  start = "SOL 101\n$ ENDDATA comes last\nBEGIN BULK"
  fields = draw_fields(edit rng)
  whole = "{start}\n{typist.card(edit rng, "PBEAM", fields)}GRID,1 $ ENDDATA\nenddata"

  expect cards(whole).size == 2
  for size in start.size..whole.size {
    expect read(whole[..size]) fails Problem {
      line: 3,
      message: "BEGIN BULK has no ENDDATA after it, so the file may have been cut short",
    }
  }
}

test "a value that spills past a line's last field is refused, and never cut short" (seed: u64) {
  var rng = random.new(seed)
  fields = draw_fields(edit rng)
  sound = typist.lines(edit rng, "PBEAM", fields)
  for at in 0..sound.size {
    for spill in ["5", "-7", "+7", "E+7", "+9.5"] {
      var lines = copy sound
      lines[at].marker = spill
      expect read(lines.map(line => line.text()).join("\n")) fails Problem { .. }
    }
  }
}
