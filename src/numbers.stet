// The numbers in an expression, which are rounded and written as MediaWiki's PHP does it, and the
// commas that formatnum gives a number in English.

// Only `trunc`, `mod` and the tests make whole numbers. They keep all their digits, and have no -0.
pub type Number = whole(Int) | real(F64)

pub fn Number.float(self) -> F64 {
  match self {
    :whole(n) => F64(n)
    :real(x) => x
  }
}

pub fn Number.is_zero(self) -> Bool { @float() == 0.0 }

// Returns none beyond 64 bits, where PHP promises no answer.
pub fn Number.truncated(self) -> Int? {
  match self {
    :whole(n) => n
    :real(x) => x.to_int()
  }
}

const shown_digits = 14

// Returns none if the number isn't finite or needs an exponent.
pub fn Number.written(self) -> Text? {
  value = match self {
    :whole(n) => return "{n}"
    :real(x) => x
  }

  sign = if 1.0.copysign(value) < 0.0 { "-" } else { "" }
  if value == 0.0 { return "{sign}0" }

  places = (try Digits.of(value)).places_for(shown_digits)
  if not (0 <= places <= shown_digits + 4) { return none }

  // PHP sends an exact tie to the even digit, and `to_fixed` sends it up. This finds the ties that
  // have an even digit before their 5.
  var size = value.abs()
  if size.ldexp(places + 1).floor_mod(4.0) == 1.0 { size = size.nextafter(0.0) }

  fixed = size.to_fixed(places)
  if not (1e-4 <= (try fixed.to_float()) < 1e14) { return none }
  "{sign}{if places == 0 { fixed[..] } else { fixed.trim_end_chars("0").trim_suffix(".") }}"
}

// A half goes away from zero, by the digits that the number is written with, so that 1.005 becomes
// 1.01. Before 8.4, PHP first rounded to 15 digits. This returns none where that would matter.
pub fn rounded(value: F64, places: Int) -> F64? {
  digits = try Digits.of(value)
  direct = digits.rounded(places).float()
  first_places = digits.places_for(15)
  if places < first_places and digits.rounded(first_places).rounded(places).float() != direct {
    return none
  }

  direct.copysign(value)
}

// A number's size, as `value` times ten to the power `exponent`.
type Digits { value: Int, exponent: Int }

fn Digits.of(number: F64) -> Digits? {
  (value, exponent) = try number.abs().decimal_digits()
  Digits { value, exponent }
}

fn Digits.float(self) -> F64 { F64.from_decimal(@value, @exponent) }

// Returns how many places after the point give this many significant digits.
fn Digits.places_for(self, significant: Int) -> Int { significant - "{@value}".size - @exponent }

fn Digits.rounded(self, places: Int) -> Digits {
  if places >= -@exponent { return self }

  // A float has 17 digits at most, so dropping more leaves nothing.
  if places < -@exponent - 17 { return Digits { value: 0, exponent: 0 } }
  unit = 10.pow(-@exponent - places)
  Digits { value: (@value + unit / 2) / unit, exponent: -places }
}

// These two return none for anything but an unsigned decimal number.
pub fn with_commas(number: Str) -> Text? {
  if not is_unsigned_decimal(number) { return none }
  whole = number.cut('.').0
  var text = ""
  for index, digit in whole.bytes {
    if index > 0 and (whole.size - index) % 3 == 0 { text.push(',') }
    text.push(digit)
  }

  text + number[whole.size..]
}

pub fn without_commas(number: Str) -> Text? {
  whole = number.cut('.').0
  plain = whole.replace(",", "") + number[whole.size..]
  if is_unsigned_decimal(plain) { plain } else { none }
}

fn is_unsigned_decimal(text: Str) -> Bool {
  digits = text.bytes.count(byte => byte.is_digit())
  digits > 0 and text.size - digits == min(text.count("."), 1)
}
