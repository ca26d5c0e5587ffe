// Types cards for the tests, in all the ways that a team might. It uses none of the program's code.
import random { Rng }

pub type Form = left_aligned | right_aligned | tabs | commas

pub data Line { is_wide: Bool, form: Form, head: Text = "", fields: List<Text>, marker: Text = "" }

pub fn pick<T: Copy>(edit rng: Rng, choices: [T]) -> T {
  rng.choice(choices) else panic("there's nothing to choose from")
}

pub fn digits(edit rng: Rng, count: Size) -> Text {
  List.filled_by(count, _ => "{rng.below(10)}").join("")
}

// Returns a real of 2 to 26 characters. Most fit a narrow field, and a few don't fit a wide one.
pub fn real(edit rng: Rng) -> Text {
  var mantissa = digits(edit rng, pick<Size>(edit rng, [1, 1, 2, 2, 3, 3, 4, 6, 7, 8, 11, 15, 16]))
  if rng.chance(0.1) { mantissa = "00{mantissa}00" }
  mantissa.insert(rng.between(0, mantissa.size), ".")

  sign = pick<Text>(edit rng, ["", "", "-", "+"])
  exponent = pick<Text>(edit rng, ["", "", "", "", "+3", "-12", "E5", "e-07", "D+10", "d0"])
  sign + mantissa + exponent
}

// Splits a card into lines, each in a form of its own that has room for its fields.
pub fn lines(edit rng: Rng, name: Str, fields: [Text]) -> List<Line> {
  var card = List<Line>()
  for row in fields.chunks(8) {
    is_wide = rng.chance(if row.all(field => field.size <= 8) { 0.3 } else { 0.8 })
    for part in row.chunks(if is_wide { 4 } else { 8 }) {
      card.push(Line { is_wide, form: form_for(edit rng, part, is_wide), fields: part })
    }
  }

  card[0].head = if card[0].is_wide { "{name}*" } else { name }
  for at in 1..card.size {
    label = pick<Text>(edit rng, ["", "", "C{at}", "12", "LEG-7.A"])
    card[at - 1].marker = pick<Text>(edit rng, ["+", "*"]) + label
    card[at].head = if card[at].is_wide { "*{label}" } else { "+{label.lower_ascii()}" }
    if label == "" and rng.chance(0.5) { card[at - 1].marker = "" }
    if card[at].head == "+" and card[at].fields.join("") != "" and rng.chance(0.5) {
      card[at].head = ""
    }
  }

  card
}

fn form_for(edit rng: Rng, fields: [Text], is_wide: Bool) -> Form {
  var forms: List<Form> = [:commas]
  if fields.all(field => field.size <= if is_wide { 16 } else { 8 }) {
    forms.extend([:left_aligned, :right_aligned])
  }

  if not is_wide and fields.all(field => field.size < 8) { forms.push(:tabs) }
  pick(edit rng, forms)
}

pub fn Line.text(self) -> Text {
  (count, width) = if @is_wide { (4, 16) } else { (8, 8) }
  var fields = copy @fields
  if @marker != "" { fields.grow_to(count, "") }

  start = match @form {
    :left_aligned => @head.pad_end(8) + fields.map(field => field.pad_end(width)).join("")
    :right_aligned => @head.pad_end(8) + fields.map(field => field.pad_start(width)).join("")
    :tabs => @head.pad_end(8) + fields.map(field => "{field}\t").join("")
    :commas => "{@head},{fields.join(",")},"
  }

  start + @marker
}

// Returns a whole card, with remarks, blank lines and either line ending among its lines.
pub fn card(edit rng: Rng, name: Str, fields: [Text]) -> Text {
  var text = ""
  for line in lines(edit rng, name, fields) {
    text.add(line.text())
    text.add(pick<Text>(edit rng, ["\n", "\n", "\n", "\r\n", "\n\n", "$ 1,+2\n", "\n$ 3.\n"]))
  }

  text
}
