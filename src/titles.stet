// Page titles, in the one spelling that the wiki uses for each.
import html
import unicode

pub const article_namespace = 0
pub const template_namespace = 10

// `text` includes the namespace's name, as in "Template:Infobox person".
pub data Title { namespace: Int, text: Text }

pub Title is Shown {
  fn text(self) -> Text { @text }
}

// Returns the namespace's name and the rest, as in ("Template", "Infobox person").
pub fn Title.split(self) -> (Str, Str) {
  if @namespace != article_namespace and @text.cut(':') is (prefix, some(name)) {
    return (prefix, name)
  }

  ("", @text)
}

pub data Namespace {
  id: Int,
  name: Text,
  aliases: List<Text> = [],
  capitalizes: Bool = true,
  has_subpages: Bool = false,
}

pub type Namespaces { by_id: Map<Int, Namespace>, id_by_name: Map<Text, Int> }

pub fn Namespaces.new(all: [Namespace]) -> Namespaces {
  var id_by_name = Map<Text, Int>()
  for namespace in all {
    if namespace.id == article_namespace { continue }
    id_by_name[unicode.lower(namespace.name)] = namespace.id
    for alias in namespace.aliases { id_by_name[unicode.lower(alias)] = namespace.id }
  }

  Namespaces { by_id: Map.of(all, namespace => (namespace.id, namespace)), id_by_name }
}

const max_name_bytes = 255  // This is MediaWiki's limit.

const forbidden =
  ascii_set_where(c => c < ' ' or c is '<' | '>' | '[' | ']' | '{' | '}' | '|' | 127)

// Returns the page that `written` names, or none if no page could have that name. A name with no
// namespace is in `default_namespace`, unless it begins with a colon.
pub fn Namespaces.parse(self, written: Str, default_namespace: Int) -> Title? {
  spaced = with_single_spaces(unicode.nfc(unescaped(written)))
  var name = spaced.cut('#').0.trim(), id = default_namespace
  if name.strip_prefix(":") is some(rest) {
    name = rest.trim()
    id = article_namespace
  }

  if name.cut(':') is (prefix, some(rest))
      and @id_by_name.get(unicode.lower(prefix.trim())) is some(named) {
    name = rest.trim()
    id = named
  }

  if name.is_empty() or name.size > max_name_bytes or name.starts_with(":") { return none }
  if name.bytes.any(byte => forbidden.has(byte)) { return none }

  namespace = try @by_id.get(id)
  spelled: Text = if namespace.capitalizes { capitalized(name) } else { name }
  prefix = if id == article_namespace { "" } else { "{namespace.name}:" }
  Title { namespace: id, text: prefix + spelled }
}

// Returns the page that `{{written}}` calls when `page` is shown. Where there are subpages, a name
// that begins with "/" or "../" is relative to that page.
pub fn Namespaces.parse_call(self, written: Str, page: Title) -> Title? {
  has_subpages = @by_id.get(page.namespace) is some(namespace) and namespace.has_subpages
  if not (has_subpages and is_relative(written)) { return @parse(written, template_namespace) }

  var base: Str = page.text, rest = written
  while rest.strip_prefix("../") is some(after) {
    (parent, some(_)) = base.cut_last('/') else return none
    base = parent
    rest = after
  }

  below = rest.trim_chars("/")
  @parse(if below.is_empty() { "{base}" } else { "{base}/{below}" }, article_namespace)
}

pub fn is_relative(written: Str) -> Bool { written.starts_with("/") or written.starts_with("../") }

pub fn capitalized(text: Str) -> Text {
  var rest = text
  first = rest.next_char() else return ""
  "{unicode.title_char(first)}{rest}"
}

// Decodes `&amp;`, `&#233;` and their like. Unlike a browser, the wiki needs the semicolon.
pub fn unescaped(text: Str) -> Text {
  (start, some(after)) = text.cut('&') else return text
  var plain: Text = start
  for piece in after.split('&') {
    if html.parse_reference(piece, false) is some((sign, size)) and piece[size - 1] == ';' {
      plain.add(sign + piece[size..])
    } else {
      plain.add("&{piece}")
    }
  }

  plain
}

// Underscores and Unicode's spaces all stand for a space, and direction marks for nothing.
fn with_single_spaces(text: Str) -> Text {
  var spaced = ""
  for c in text.chars {
    if c is '\u{200e}' | '\u{200f}' | '\u{202a}'..='\u{202e}' { continue }
    if c == '_' or (c >= ' ' and c.is_space()) {
      if not spaced.ends_with(" ") { spaced.push(' ') }
    } else {
      spaced.push_char(c)
    }
  }

  spaced
}
