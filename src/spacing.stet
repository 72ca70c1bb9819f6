// The wiki trims some texts, and starts a new line for a call whose text begins a list. What that
// does at an unworked call hangs on what the call stands for, which may be nothing. So hints record
// it, and two texts are only equal if they'd be equal once filled in.
//
// Such a call is taken to have no white space at either end, as the wiki's functions have none.
part of unknowns

const padding = ascii_set_where(c => c.is_space() or hints.has(c))
const margins = ascii_set_where(c => c.is_space() or marks.has(c))

// These return how many bytes of white space and marks a text begins or ends with.
pub fn margin(text: Str) -> Int { text.skip(0, margins) }
pub fn end_margin(text: Str) -> Int { text.size - text.trim_end_chars(margins).size }

// For an unworked call that may have white space of its own.
pub fn loosely_marked(written: Str) -> Text { loose_start + marked(written) + loose_end }

// Trims a text as the wiki does.
pub fn trimmed(text: Str) -> Text {
  core = text.trim().trim_prefix(on_new_line)
  if not begins_with_mark(core) and not ends_with_mark(core) { return core }

  spans = outermost_calls(core)
  (first, last) = (spans[0], spans[spans.size - 1])
  after_first = core[first.end..]
  before_last = core[..last.start].trim_suffix(on_new_line)
  is_start_loose = begins_with_mark(core) and (first.start > 0 or is_soft(after_first.get(0)))
  is_end_loose =
    ends_with_mark(core) and (last.end < core.size or is_soft(before_last.bytes.last()))
  "{if is_start_loose { trimmed_start } else { "" }}{core}{if is_end_loose { trimmed_end } else { "" }}"
}

// A table or a list only works at the start of a line, so the wiki gives it one. This is for the
// text of a call that doesn't start a line itself.
pub fn with_line_for_block(take text: Text) -> Text {
  if begins_block(text) { return "\n{text}" }
  if not begins_with_mark(text) { return text }

  core = text.trim_prefix(on_new_line)
  if core.starts_with(call_start) and next_call(core, 0) is some(first) {
    rest = core[first.end..]
    if not begins_with_mark(rest) and not begins_block(rest) {
      if core.size == text.size { text.insert(0, on_new_line) }
      return text
    }
  }

  if ends_with_mark(text) { text.add(loose_end) }
  text.insert(0, loose_start)
  text
}

// Leaves out the hints, and the white space beside unworked calls, which may be lost or gained.
fn without_padding(text: Str) -> Text {
  var kept = "", rest = text, copied = 0
  for span in outermost_calls(text) {
    kept.add(rest[..span.start - copied].trim_end_chars(padding) + text[span.start..span.end])
    rest = text[span.end..].trim_start_chars(padding)
    copied = text.size - rest.size
  }

  kept + rest
}

fn begins_block(text: Str) -> Bool {
  text.starts_with(`{|`) or text.get(0) is some(':' | ';' | '#' | '*')
}

fn begins_with_mark(text: Str) -> Bool { text.get(0) is some(byte) and marks.has(byte) }
fn ends_with_mark(text: Str) -> Bool { text.bytes.last() is some(byte) and marks.has(byte) }

// Whether trimming could go on past this byte.
fn is_soft(next: u8?) -> Bool { next is some(byte) and (byte.is_space() or marks.has(byte)) }

const brackets = ascii_set_where(c => c == call_start[0] or c == call_end[0])

// Returns the first unworked call at or after `from`, with any that are inside it.
fn next_call(text: Str, from: Size) -> Span? {
  start = from + (try text.bytes[from..].find(call_start[0]))
  var end = start + 1, depth = 1
  while depth > 0 {
    end += (text.bytes[end..].find_in(brackets) else panic("marks come in pairs")) + 1
    depth += if text[end - 1] == call_start[0] { 1 } else { -1 }
  }

  Span { start, end }
}

fn outermost_calls(text: Str) -> List<Span> {
  var spans = List<Span>()
  while next_call(text, spans.last()?.end else 0) is some(span) { spans.push(span) }
  spans
}
