// A call that can't be worked out here stays in the expanded text as it's written, between two
// marks. The marks are control characters, which the wiki allows in no page.
part spacing, stretches

import ./words { words_in }

const marks = ascii_set_where(c => 1 <= c <= 8)

// Goes before a `|` or a `=` that splits such a call, since one that came from `{{!}}` doesn't.
pub const separator = "\u{3}"

pub fn marked(written: Str) -> Text { "\u{1}{written}\u{2}" }
pub fn is_known(text: Str) -> Bool { not text.contains("\u{1}") }
pub fn is_mark(byte: u8) -> Bool { marks.has(byte) }
pub fn without_marks(text: Str) -> Text { text.split_in(marks).list().join("") }

// Returns where the first mark that opens a part is, and the last that closes one.
pub fn outer_marks(text: Str) -> (Size, Size) {
  (some(start), some(end)) =
    (text.bytes.find(1), text.bytes.find_last(2)) else panic("it has a part")
  (start, end)
}

// Where a text's marks are, to tell where the rest of it will be without them.
pub type Marks { positions: List<Size> }

pub fn Marks.new(text: Str) -> Marks {
  var positions = List<Size>(), from: Size = 0
  while text.bytes[from..].find_in(marks) is some(distance) {
    positions.push(from + distance)
    from += distance + 1
  }

  Marks { positions }
}

pub fn Marks.left_out(self, at: Int) -> Size { at - @positions.partition_point(mark => mark < at) }

// Writes a number so that it's never shown, to go inside a part.
pub fn in_marks(number: Size) -> Text {
  number.to_radix(4, 1).bytes.map(digit => "{Char(digit - '0' + 5)}").join("")
}

// Replaces any marks in text from outside, as the wiki does when it saves a page.
pub fn cleaned(text: Str) -> Text { text.split_in(marks).list().join("\u{fffd}") }

// Returns whether two texts differ outside their unknown parts, supposing that equal parts stand
// for the same. The last two have what each text's parts can read, besides what's written in them.
pub fn surely_differ(a: Str, b: Str, read_by_a: Str = "", read_by_b: Str = "") -> Bool {
  claim if is_known(a) and is_known(b) { result == (a != b) }
  claim if result { a != b }

  if a == b { return false }
  (is_known(a) and is_known(b))
    or differ_in_known_text(without_padding(a), without_padding(b))
    or differ_between_parts(a, b, read_by_a, read_by_b)
}

// Whether the first or the last difference is in known text. The texts then differ whatever their
// unknown parts stand for.
fn differ_in_known_text(a: Str, b: Str) -> Bool {
  if a == b { return false }

  head = a.common_prefix(b)
  rest_a = a[head.size..]
  rest_b = b[head.size..]
  if is_balanced(head) and not rest_a.starts_with("\u{1}") and not rest_b.starts_with("\u{1}") {
    return true
  }

  tail = a.common_suffix(b)
  is_balanced(tail)
    and not a[..a.size - tail.size].ends_with("\u{2}")
    and not b[..b.size - tail.size].ends_with("\u{2}")
}

fn is_balanced(text: Str) -> Bool { text.count("\u{1}") == text.count("\u{2}") }
