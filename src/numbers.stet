// Numbers as cards spell them. A value stays in decimal digits from the input to the output, so
// nothing is ever rounded.

// The value is `digits` times ten to the power of `exponent`. The digits have no zero at either
// end, so zero has none at all, and two spellings of one value give equal Numbers.
pub data Number { is_negative: Bool, digits: Text, exponent: Int, is_integer: Bool }

const decimal_digits = ascii_set("0123456789")

// Reads an integer, or a real such as `1.5`, `.5`, `1.5E-3`, `1.5D-3` or `1.5-3`.
pub fn parse(text: Str) -> Number? {
  unsigned = text.strip_prefix("-") else text.trim_prefix("+")
  (whole, after_whole) = cut_digits(unsigned)
  (fraction, suffix) = cut_digits(after_whole.trim_prefix("."))
  if whole.is_empty() and fraction.is_empty() { return none }

  power = try parse_exponent(suffix)
  written = "{whole}{fraction}"
  last = written.bytes.find_last_where(digit => digit != '0')
  trailing_zeros = if last is some(at) { written.size - at - 1 } else { 0 }

  // The limit is on the value, and not on how it's spelled, so that any respelling can be read.
  exponent = try i32.of(try power.checked_add(trailing_zeros - fraction.size))
  Number {
    is_negative: text.starts_with("-"),
    digits: written.trim_chars("0"),
    exponent: if last is none { 0 } else { exponent },
    is_integer: after_whole.is_empty(),
  }
}

fn cut_digits(text: Str) -> (Str, Str) {
  end = text.skip(0, decimal_digits)
  (text[..end], text[end..])
}

// With no letter, the sign alone marks where the exponent starts.
fn parse_exponent(suffix: Str) -> Int? {
  match suffix.bytes {
    [] => 0
    ['E' | 'e' | 'D' | 'd', ..] => suffix[1..].to_int()
    ['+' | '-', ..] => suffix.to_int()
    else => none
  }
}

// Returns the nearest float, for geometry, or none if the number is too large for one.
pub fn Number.to_float(self) -> F64? { "{@sign()}0{@digits}e{@exponent}".to_float() }

fn Number.sign(self) -> Str {
  if @is_negative { "-" } else { "" }
}

// Spells exactly this value in as few characters as it can be. A solver tells a real from an
// integer by its decimal point, so a real always has one.
pub fn Number.shortest(self) -> Text {
  if @is_integer {
    return @sign() + if @digits.is_empty() { "0" } else { @digits + "0".repeat(@exponent) }
  }

  if @digits.is_empty() { return "{@sign()}0." }

  // The exponent is shortest with the point at one end of the digits. On a tie, the usual form,
  // with one digit before the point, is kept.
  var best = @with_exponent(1)
  for point in [0, @digits.size] {
    other = @with_exponent(point)
    if other.size < best.size { best = other }
  }

  plain_size = max(@digits.size + max(@exponent, 0), -@exponent) + 1
  @sign() + if plain_size <= best.size { @without_exponent() } else { best }
}

fn Number.with_exponent(self, point: Size) -> Text {
  power = @exponent + @digits.size - point
  "{@digits[..point]}.{@digits[point..]}{if power < 0 { "-" } else { "+" }}{power.abs()}"
}

fn Number.without_exponent(self) -> Text {
  point = @digits.size + @exponent
  if @exponent >= 0 { return "{@digits}{"0".repeat(@exponent)}." }
  if point < 0 { return ".{"0".repeat(-point)}{@digits}" }
  "{@digits[..point]}.{@digits[point..]}"
}
