// What the wiki does to a text when it's saved.
import unicode
import ./sites { Site }
import ./titles { Title }
import ./wikitext { Layout }

// Saving a page tidies it in these ways, so a file's last newline isn't a change.
pub fn tidied(wording: Str) -> Text {
  unicode.nfc(wording.trim_prefix("\u{feff}").replace("\r\n", "\n").replace("\r", "\n").trim_end())
}

// Returns the number of the first line where saving `text` as `page` would sign it, or replace a
// call with its result.
pub fn first_rewritten_line(site: Site, page: Title, text: Str) -> Int? {
  layout = wikitext.layout(text, site.tags)
  var places = layout.names
    .filter(name => is_substituted(site, page, text[name.start..], name.has_inclusion_tag))
    .map(name => name.start)
  if first_signature(text, layout) is some(at) { places.push(at) }
  text[..try places.min()].count("\n") + 1
}

const markup = ascii_set("<\{")

// `text` goes on from the start of a call's name.
fn is_substituted(site: Site, page: Title, text: Str, has_inclusion_tag: Bool) -> Bool {
  written = text.trim_start()
  rest =
    site.words.strip("subst", written) else site.words.strip("safesubst", written) else return false
  if not has_inclusion_tag { return true }

  // A save keeps the tag, and so can't read the name, unless a function's colon comes first.
  first_markup = rest.find_in(markup) else return true
  site.callee(rest[..first_markup + 1], true, page) is not :invalid
}

const signature = "~~~"

fn first_signature(text: Str, layout: Layout) -> Int? {
  var start = 0
  for span in layout.enclosed {
    if text[start..span.start].find_bytes(signature) is some(at) { return start + at }
    start = span.end
  }

  start + (try text[start..].find_bytes(signature))
}
