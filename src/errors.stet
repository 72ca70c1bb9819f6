// How the wiki writes an error into a page's text, and how #iferror finds one.
import ./wikitext

pub fn written(message: Str) -> Text {
  safe = message
    .replace("&", "&amp;")
    .replace("<", "&lt;")
    .replace(">", "&gt;")
    .replace(`"`, "&quot;")
    .replace("'", "&#039;")
  `<strong class="error">` + safe + "</strong>"
}

// #iferror goes by the markup, whoever wrote it, but can't see into a tag such as <ref>. This returns
// none if that may be where the error is.
pub fn is_in(text: Str, tags: Set<Text>) -> Bool? {
  if not has_error_class(text) { return false }
  (before, after) = wikitext.around_tags(text, tags) else return has_error_element(text)
  if has_error_element(before) or has_error_element(after) { true } else { none }
}

const spaces = ascii_set_where(c => c.is_space() or c == 11)

fn has_error_element(text: Str) -> Bool {
  text.split('>').any(markup => attributes_in(markup) is some(rest) and has_error_class(rest))
}

// Returns what follows the name of the first element that could be an error.
fn attributes_in(markup: Str) -> Str? {
  var rest = markup
  while rest.cut('<').1 is some(element) {
    for name in ["strong", "span", "p", "div"] {
      if element.strip_prefix(name) is some(after) and after.skip(0, spaces) > 0 { return after }
    }

    rest = element
  }

  none
}

fn has_error_class(text: Str) -> Bool {
  var rest = text
  while rest.cut_text(`class="`) is (before, some(after)) {
    is_attribute = before.bytes.last() is some(byte) and spaces.has(byte)
    if is_attribute
        and after.cut('"') is (classes, some(_))
        and classes.split_in(spaces).has("error") {
      return true
    }

    rest = after
  }

  false
}
