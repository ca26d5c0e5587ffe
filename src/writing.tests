import ./reading

fn grid(x: Str) -> Text { card("GRID", ["7", "", copy x, "2.50", "3.0E+0"]) }

test "a value that fits keeps its spelling" {
  expect grid("1.234567") == "GRID    7               1.2345672.50    3.0E+0\n"
}

test "a value may drop its exponent letter and its padding to fit" {
  expect grid("1.2345E-07") == "GRID    7               1.2345-72.50    3.0E+0\n"
  expect grid("1.5000000000E+00") == "GRID    7               1.5     2.50    3.0E+0\n"
}

test "one digit too many makes the card wide" {
  expect grid("1.2345678")
    == "GRID*   7                               1.2345678       2.50\n*       3.0E+0\n"
  expect card("PROD", ["1", "2", "-1.23456789012E-07"])
    == "PROD*   1               2               -1.23456789012-7\n*\n"
}

test "a value that's too long for a wide field goes between commas" {
  expect grid("0.30000000000000004") == "GRID*,7,,.30000000000000004,2.50\n*,3.0E+0\n"
}

test "a word can't be respelled, so a long one gets more room" {
  expect card("PBARL", ["1", "MSCBMLTUBE"]) == "PBARL*  1               MSCBMLTUBE\n*\n"
  expect card("PBARL", ["1", "SEVENTEENLETTERSX"]) == "PBARL*,1,SEVENTEENLETTERSX\n*\n"
}

test "a blank row keeps its line" {
  expect card("PBAR", ["1"] + List.filled(15, "") + ["2."]) == "PBAR    1\n+\n+       2.\n"
}

type Sample = blank | word | integer(u32) | short(i8) | real(digits: Int, point: u8, power: i8)

fn Sample.text(self) -> Text {
  match self {
    :blank => ""
    :word => "TUBE"
    :integer(number) => "{number}"
    :short(number) => "{number}.5"
    :real(digits, point, power) => {
      var text = "{digits}"
      text.insert(1 + Int(point) % text.size, ".")
      "{text}E{power}"
    }
  }
}

test "what's written reads back with every value in its place" (samples: List<Sample>) {
  fields = ["1"] + samples.map(sample => sample.text()) + ["1."]
  [read_back] = reading.read(card("PBEAM", fields)).cards else panic("there should be one card")

  expect read_back.name == "PBEAM"
  expect read_back.fields.size == fields.size
  for at, field in fields {
    written = read_back.fields[at]
    expect numbers.parse(written) == numbers.parse(field)
    expect written == field or field.size > 8
  }
}
