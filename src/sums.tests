// The arithmetic of the model in model.tests. It knows just what a drawn wiki can put in an
// expression: numbers with `*`, `/` and `=` between them, `pi`, and text that makes an error.

pub type Sum = number(Text) | error(Text) | unworked

fn mistake(what: Str) -> Sum { :error("Expression error: {what}.") }

fn is_numeral(c: Char) -> Bool { c.is_digit() or c == '.' }
fn is_letter(c: Char) -> Bool { c is 'a'..='z' | 'A'..='Z' }

fn tokens(text: Str) -> List<Text> {
  var found = List<Text>(), previous = ' '
  for c in text.chars {
    if (is_numeral(c) and is_numeral(previous)) or (is_letter(c) and is_letter(previous)) {
      found[found.size - 1].push_char(c)
    } else if not c.is_space() {
      found.push("{c}")
    }

    previous = c
  }

  found.map(token => token.lower_ascii())
}

// Works out the last sign. Returns an error, if that's what it gives.
fn reduce(edit values: List<F64>, edit signs: List<Text>) -> Sum? {
  sign = signs.pop() else panic("a sign is waiting")
  (some(b), some(a)) =
    (values.pop(), values.pop()) else return mistake("Missing operand for {sign}")
  if sign == "/" and b == 0.0 { return Sum.error("Division by zero.") }
  values.push(match sign {
    "*" => a * b
    "/" => a / b
    else => if a == b { 1.0 } else { 0.0 }
  })

  none
}

pub fn work_out(text: Str) -> Sum {
  var values = List<F64>(), signs = List<Text>()
  for token in tokens(text) {
    wants_number = values.size == signs.size
    if token == "pi" { return :unworked }
    if token[0].is_letter() { return mistake("Unrecognized word \"{token}\"") }
    if token[0].is_digit() {
      if not wants_number { return mistake("Unexpected number") }
      values.push(
        token.split('.').list().first_items(2).join(".").to_float() else panic("a number")
      )
      continue
    }

    // A `-` or a `<` only comes as the start of some markup, which will be an error.
    if token is not "*" | "/" | "=" | "-" | "<" {
      return mistake("Unrecognized punctuation character \"{token}\"")
    }

    if wants_number and token == "-" { continue }
    if wants_number { return mistake("Unexpected {token} operator") }
    while signs.last() is some(last) and (last != "=" or token is "=" | "<") {
      if reduce(edit values, edit signs) is some(error) { return error }
    }

    signs.push(token)
  }

  while not signs.is_empty() {
    if reduce(edit values, edit signs) is some(error) { return error }
  }

  written(values.first() else return :number(""))
}

fn written(value: F64) -> Sum {
  if value == 0.0 { return :number("0") }
  if value < 1e-4 or value >= 1e14 { return :unworked }

  var places = 0
  while value * 10.0.pow(F64(places)) < 1e13 { places += 1 }
  fixed = value.to_fixed(places)
  :number(if places == 0 { fixed } else { fixed.trim_end_chars("0").trim_suffix(".") })
}

// What formatnum makes of a number. A drawn wiki never gives it `R`.
pub fn with_commas(text: Str) -> Text? {
  if not text.char_list().all(c => is_numeral(c)) or text.to_float() is none { return none }
  (whole, fraction) = text.cut('.')
  var grouped = "", rest = whole
  while rest.size > 3 {
    grouped = ",{rest.last_bytes(3)}{grouped}"
    rest = rest[..rest.size - 3]
  }

  "{rest}{grouped}{fraction.map(digits => ".{digits}") else ""}"
}
