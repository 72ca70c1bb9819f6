// A call that can't be worked out here is *unworked*, and stays in the expanded text as it's
// written, between two marks. A blank whose name isn't worked out is treated as such a call.
part spacing, stretches

import ./spans { Span }
import ./words { words_in }

// ## The marks
// There are eight. They're control characters, which the wiki allows in no page and `cleaned` takes
// out of any text from outside. None is ever shown.

// These two enclose an unworked call, and nest as calls do.
pub const call_start = "\u{1}"
pub const call_end = "\u{2}"

// This goes before a `|` or a `=` that splits such a call, as one from `{{!}}` doesn't.
pub const separator = "\u{3}"

// The other five are hints about white space, which hangs on what a call stands for. They keep two
// texts unequal if the wiki might space them differently, and spacing.stet adds them.

// The call after this gets a new line if it begins a list.
const on_new_line = "\u{4}"

// These are at the ends of a trimmed text, where the trimming may have gone further than is seen:
// past a call that comes to nothing, or into a loose end.
const trimmed_start = "\u{5}"
const trimmed_end = "\u{6}"

// These are at the ends of a text that may have white space there which isn't seen: a blank's own,
// or a new line that hangs on more than the first call.
const loose_start = "\u{7}"
const loose_end = "\u{8}"

const hints = on_new_line + trimmed_start + trimmed_end + loose_start + loose_end
const marks = ascii_set_where(c => (call_start + call_end + separator + hints).has(c))

// ## Marked text

pub fn marked(written: Str) -> Text { "{call_start}{written}{call_end}" }
pub fn is_known(text: Str) -> Bool { not text.contains(call_start) }
pub fn is_mark(byte: u8) -> Bool { marks.has(byte) }
pub fn without_marks(text: Str) -> Text { text.split_in(marks).list().join("") }

// Returns where the first unworked call opens, and where the last closes.
pub fn outer_marks(text: Str) -> (Size, Size) {
  (some(start), some(end)) =
    (text.bytes.find(call_start[0]), text.bytes.find_last(call_end[0])) else panic("it has a call")
  (start, end)
}

// Where a text's marks are, to tell where the rest of it will be without them.
pub type Marks { positions: List<Size> }

pub fn Marks.new(text: Str) -> Marks {
  var positions = List<Size>(), from: Size = 0
  while text.bytes[from..].find_in(marks) is some(distance) {
    positions.push(from + distance)
    from += distance + 1
  }

  Marks { positions }
}

pub fn Marks.left_out(self, at: Int) -> Size { at - @positions.partition_point(mark => mark < at) }

const digits = trimmed_start + trimmed_end + loose_start + loose_end

// Writes a number to go just before a call's `call_end`, in a copy of a text that's only for
// `surely_differ`. Its digits are four of the hints, but can't be taken for any: that copy is never
// spaced, `without_padding` leaves what's inside a call alone, and a call's own text ends with a
// brace. The stretches do drop them with the hints, as they would any white space in a call, but
// only after the numbers have decided which calls differ. So a number is never taken for a word.
pub fn in_marks(number: Size) -> Text {
  number.to_radix(digits.size, 1).bytes.map(digit => "{Char(digits[digit - '0'])}").join("")
}

// Replaces any marks in text from outside, as the wiki does when it saves a page.
pub fn cleaned(text: Str) -> Text { text.split_in(marks).list().join("\u{fffd}") }

// ## Comparing

// Returns whether two texts differ outside their unworked calls, supposing that equal calls stand
// for the same. The last two have what each text's calls can read, besides what's written in them.
pub fn surely_differ(a: Str, b: Str, read_by_a: Str = "", read_by_b: Str = "") -> Bool {
  claim if is_known(a) and is_known(b) { result == (a != b) }
  claim if result { a != b }

  if a == b { return false }
  (is_known(a) and is_known(b))
    or differ_in_known_text(without_padding(a), without_padding(b))
    or differ_between_calls(a, b, read_by_a, read_by_b)
}

// Whether the first or the last difference is in known text. The texts then differ whatever their
// unworked calls stand for.
fn differ_in_known_text(a: Str, b: Str) -> Bool {
  if a == b { return false }

  head = a.common_prefix(b)
  rest_a = a[head.size..]
  rest_b = b[head.size..]
  if is_balanced(head)
      and not rest_a.starts_with(call_start)
      and not rest_b.starts_with(call_start) {
    return true
  }

  tail = a.common_suffix(b)
  is_balanced(tail)
    and not a[..a.size - tail.size].ends_with(call_end)
    and not b[..b.size - tail.size].ends_with(call_end)
}

fn is_balanced(text: Str) -> Bool { text.count(call_start) == text.count(call_end) }
