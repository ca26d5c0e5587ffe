fn float(text: Str) -> F64? { parse(text)?.to_float() }
fn respell(text: Str) -> Text? { parse(text)?.shortest() }

test "every spelling of seven is one number" {
  spelling = each("7.0", ".7E1", "0.7+1", ".70+1", "7.E+0", "70.-1", "+7.", "7D0", "700e-2", "7+0")
  expect parse(spelling) == parse("7.")
  expect float(spelling) == 7.0
}

test "what isn't a number" {
  text =
    each("", ".", "-", "+-1", "-+1", "E5", "1.E", "1.+", "1..", "1.2.3", "1. 2", "1-2-3", "1.é")
  expect parse(text) is none
}

expect float("-1.5-3") == -0.0015
expect float("1.+999") is none
expect parse("1.+99999999999999999999") is none
expect parse("12")?.is_integer == true
expect parse("12.")?.is_integer == false

expect respell("1.2345E-03") == ".0012345"
expect respell("1.2345E-07") == "1.2345-7"
expect respell("1.2345E-10") == ".12345-9"
expect respell("7.1000000E+10") == "71.+9"
expect respell("-1.000000000D+02") == "-100."
expect respell("0.000000E+00") == "0."
expect respell("+000001200") == "1200"
expect respell("0000") == "0"

test "at the ends of the exponent's range, a number that's read can be read when respelled" {
  text = each("1000000000000.+2147483635", "12345678.+2147483647", ".000001-2147483642")
  expect respell(text) is some(short) and parse(short) == parse(text)
}

expect parse("1000000000000.+2147483647") is none
expect parse("10.+9223372036854775807") is none

// Rewrites a real so that std can read it, without the parser that's being tested.
fn with_exponent_letter(text: Str) -> Text {
  text[..1] + text[1..].replace("+", "e+").replace("-", "e-")
}

test "the shortest spelling has the same digits and the same value" (
  is_negative: Bool,
  whole: u64,
  fraction: u32,
  zeros: u8,
  power: i8,
) {
  sign = if is_negative { "-" } else { "" }
  written = "{sign}{whole}.{Int(fraction).zero_pad(zeros % 20)}E{power}"
  number = parse(written) else panic("it's a number")
  shortest = number.shortest()

  expect parse(shortest) == number
  expect shortest.size <= written.size
  expect with_exponent_letter(shortest).to_float() == written.to_float()
  expect number.to_float() == written.to_float()
}

// Returns the spellings with the point at each place among the digits, or among up to twelve zeros
// on either side of them.
fn spellings(digits: Str, exponent: Int) -> List<Text> {
  var found = List<Text>()
  for point in -12..=digits.size + 12 {
    var text = "0".repeat(-point) + digits + "0".repeat(point - digits.size)
    text.insert(max(point, 0), ".")
    power = exponent + digits.size - point
    found.push(text + if power > 0 { "+{power}" } else if power < 0 { "{power}" } else { "" })
  }

  found
}

test "no spelling is shorter than the shortest" {
  digits = "1230567891234567"[..each(1, 2, 3, 5, 7, 8, 12, 15, 16)]
  for exponent in -120..=120 {
    all = spellings(digits, exponent)
    best = respell(all[0]) else panic("it's a number")
    expect all.has(best)
    expect all.all(other => best.size <= other.size)
  }
}
