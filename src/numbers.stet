// Numbers as cards spell them. A value stays in decimal digits from the input to the output, so
// nothing is ever rounded.
import ./numerals

// The value is `digits` times ten to the power of `exponent`. The digits have no zero at either
// end, so zero has none at all, and two spellings of one value give equal Numbers.
pub type Number { is_negative: Bool, digits: Text, exponent: Int, pub readonly is_integer: Bool }
  claim numerals.are_digits(@digits)
  claim not @is_integer or @exponent >= 0

// The text has this number's sign and kind, and its digit in every place.
pub spec fn Number.is_spelled(self, text: [u8]) -> Bool {
  numerals.read(text) is some(written)
    and written.is_negative == @is_negative
    and written.is_integer == @is_integer
    and every place: Int {
      numerals.at_place(written.digits, written.exponent, place)
        == numerals.at_place(@digits, @exponent, place)
    }
}

const decimal_digits = ascii_set("0123456789")

// Reads an integer, or a real such as `1.5`, `.5`, `1.5E-3`, `1.5D-3` or `1.5-3`.
pub fn parse(text: Str) -> Number? {
  claim if result is some(number) { number.is_spelled(text) }

  // It reads every number of any size that a model could hold.
  claim if numerals.read(text) is some(written)
      and written.exponent.abs() + text.size <= 2_000_000_000 {
    result is not none
  }

  unsigned = text.strip_prefix("-") else text.trim_prefix("+")
  (whole, after_whole) = cut_digits(unsigned)
  (fraction, suffix) = cut_digits(after_whole.trim_prefix("."))
  if whole.is_empty() and fraction.is_empty() { return none }

  power = try parse_exponent(suffix)
  written = "{whole}{fraction}"
  last = written.bytes.find_last_where(digit => digit != '0')
  trailing_zeros = if last is some(at) { written.size - at - 1 } else { 0 }

  // The limit is on the value, and not on how it's spelled, so that any respelling can be read.
  exponent = try i32.of(try power.checked_add(trailing_zeros - fraction.size))
  Number {
    is_negative: text.starts_with("-"),
    digits: written.trim_chars("0"),
    exponent: if last is none { 0 } else { exponent },
    is_integer: after_whole.is_empty(),
  }
}

fn cut_digits(text: Str) -> (Str, Str) {
  claim result.0 == text[..numerals.leading_digits(text)]
  claim result.1 == text[numerals.leading_digits(text)..]

  end = text.skip(0, decimal_digits)
  (text[..end], text[end..])
}

// With no letter, the sign alone marks where the exponent starts.
fn parse_exponent(suffix: Str) -> Int? {
  claim if result is some(power) { numerals.power(suffix) == power }
  claim if numerals.power(suffix) is some(power) and power.abs() <= Int.max_value() {
    result is not none
  }

  match suffix.bytes {
    [] => 0
    ['E' | 'e' | 'D' | 'd', ..] => suffix[1..].to_int()
    ['+' | '-', ..] => suffix.to_int()
    else => none
  }
}

// Returns the nearest float, for geometry, or none if the number is too large for one.
pub fn Number.to_float(self) -> F64? { "{@sign()}0{@digits}e{@exponent}".to_float() }

// Returns a form that's equal for equal values, such as `1` and `1.`, or `0.` and `-0.`.
pub fn Number.as_real(self) -> Number {
  Number { ..self, is_integer: false, is_negative: @is_negative and not @digits.is_empty() }
}

fn Number.sign(self) -> Str {
  if @is_negative { "-" } else { "" }
}

// Spells exactly this value in as few characters as it can be. A solver tells a real from an
// integer by its decimal point, so a real always has one.
pub fn Number.shortest(self) -> Text {
  claim @is_spelled(result)
  claim @is_integer or result.has('.')

  if @is_integer {
    return @sign() + if @digits.is_empty() { "0" } else { @digits + "0".repeat(@exponent) }
  }

  if @digits.is_empty() { return "{@sign()}0." }

  // The exponent is shortest with the point at one end of the digits. On a tie, the usual form,
  // with one digit before the point, is kept.
  var best = @with_exponent(1)
  for point in [0, @digits.size] {
    other = @with_exponent(point)
    if other.size < best.size { best = other }
  }

  plain_size = max(@digits.size + max(@exponent, 0), -@exponent) + 1
  @sign() + if plain_size <= best.size { @without_exponent() } else { best }
}

fn Number.with_exponent(self, point: Size) -> Text {
  proved require not @is_integer and not @digits.is_empty() and point <= @digits.size
  claim @is_spelled(numerals.sign(@is_negative) + result) and result.has('.')

  power = @exponent + @digits.size - point
  proof {
    suffix = (if power < 0 { "-".bytes } else { "+".bytes }) + signed_decimal(power.abs())
    prove suffix[1..] == signed_decimal(power.abs())
    numerals.reads_real(@is_negative, @digits[..point], @digits[point..], suffix, power)
  }

  "{@digits[..point]}.{@digits[point..]}{if power < 0 { "-" } else { "+" }}{power.abs()}"
}

fn Number.without_exponent(self) -> Text {
  proved require not @is_integer and not @digits.is_empty()
  claim @is_spelled(numerals.sign(@is_negative) + result) and result.has('.')

  point = @digits.size + @exponent
  proof if @exponent >= 0 {
    numerals.reads_real(@is_negative, @digits + "0".repeat(@exponent), [], [], 0)
  }

  if @exponent >= 0 { return "{@digits}{"0".repeat(@exponent)}." }
  if point < 0 { return ".{"0".repeat(-point)}{@digits}" }
  "{@digits[..point]}.{@digits[point..]}"
}
