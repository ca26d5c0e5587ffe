// What a number's text means, digit by digit. Only claims use this, and it shares no code with
// numbers.stet, which is proved against it.

// All of a number's digits, with any zeros. The last stands for ten to the power of `exponent`.
pub spec data Written { is_negative: Bool, digits: List<u8>, exponent: Int, is_integer: Bool }

pub spec fn are_digits(text: [u8]) -> Bool {
  every byte in text { '0' <= byte <= '9' }
}

pub spec fn leading_digits(text: [u8]) -> Int {
  claim 0 <= result <= text.size and are_digits(text[..result])
  claim result == text.size or not '0' <= text[result] <= '9'

  text.find_where(byte => not '0' <= byte <= '9') else text.size
}

// Reads what follows the digits, which is nothing, or an exponent such as `E-3`, `D3` or `-3`.
pub spec fn power(suffix: [u8]) -> Int? {
  if suffix.size == 0 { return 0 }
  if suffix[0] is 'E' | 'e' | 'D' | 'd' { return parsed_int(suffix[1..]) }
  if suffix[0] is '+' | '-' { parsed_int(suffix) } else { none }
}

pub spec fn read(text: [u8]) -> Written? {
  unsigned = if text.first() is some('+' | '-') { text[1..] } else { text }
  whole = unsigned[..leading_digits(unsigned)]
  after_whole = unsigned[whole.size..]
  after_point = if after_whole.first() == '.' { after_whole[1..] } else { after_whole }
  fraction = after_point[..leading_digits(after_point)]
  exponent = power(after_point[fraction.size..]) else return none
  if whole.size + fraction.size == 0 { return none }

  Written {
    is_negative: text.first() == '-',
    digits: whole + fraction,
    exponent: exponent - fraction.size,
    is_integer: after_whole.size == 0,
  }
}

// Returns the digit that stands for ten to the power of `place`, if the last one's is `exponent`.
pub spec fn at_place(digits: [u8], exponent: Int, place: Int) -> u8 {
  at = digits.size - 1 - (place - exponent)
  if 0 <= at < digits.size { digits[at] } else { '0' }
}

// Both are integers or both are reals, with one sign, and with the same digit in every place. A
// respelled real also has its point.
pub spec fn can_stand_for(respelled: [u8], original: [u8]) -> Bool {
  read(respelled) is some(a)
    and read(original) is some(b)
    and a.is_negative == b.is_negative
    and a.is_integer == b.is_integer
    and (a.is_integer or respelled.has('.'))
    and every place: Int {
      at_place(a.digits, a.exponent, place) == at_place(b.digits, b.exponent, place)
    }
}

// These check the definitions themselves.
claim read("-1.5-3") == Written { is_negative: true, digits: "15", exponent: -4, is_integer: false }
claim at_place("15", -4, -3) == '1' and at_place("15", -4, -5) == '0'

pub spec fn sign(is_negative: Bool) -> [u8] {
  if is_negative { ['-'] } else { [] }
}

// A real that's put together from its parts reads as those parts.
pub proof fn reads_real(
  is_negative: Bool,
  whole: [u8],
  fraction: [u8],
  suffix: [u8],
  exponent: Int,
) {
  require are_digits(whole), are_digits(fraction), whole.size + fraction.size > 0
  require power(suffix) == exponent
  claim read(sign(is_negative) + (whole + ['.'] + fraction + suffix)) == Written {
    is_negative,
    digits: whole + fraction,
    exponent: exponent - fraction.size,
    is_integer: false,
  }

  unsigned = whole + ['.'] + fraction + suffix
  text = sign(is_negative) + unsigned
  prove (if text.first() is some('+' | '-') { text[1..] } else { text }) == unsigned
  prove unsigned == whole + (['.'] + fraction + suffix)
  prove unsigned[whole.size..][1..] == fraction + suffix
}
