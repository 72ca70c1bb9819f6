// Comments, the tags that choose what's included, and the wiki's extension tags.
part of wikitext

const onlyinclude = "<onlyinclude>"
const end_onlyinclude = "</onlyinclude>"
const blanks = ascii_set(" \t")
const spaces = ascii_set(" \t\r\n")
const name_bytes = ascii_set_where(c => c is 'a'..='z' | 'A'..='Z' | '0'..='9' | '-' | '_' | ':')

type TagKind =
  | dropped  // the tag goes, and what it encloses stays
  | dropped_with_content
  | verbatim
  | detached  // its content is wikitext, in which no blank has a value
  | unfamiliar

// Returns none for a tag that the preprocessor doesn't know, such as HTML's.
fn Parser.tag_kind(self, name: Str) -> TagKind? {
  match (@reading, name) {
    (:shown, "noinclude" | "/noinclude" | "onlyinclude" | "/onlyinclude") => :dropped
    (:included, "includeonly" | "/includeonly") => :dropped
    (:shown, "includeonly") | (:included, "noinclude") => :dropped_with_content
    else => if @tags.has(name) { extension_kind(name) } else { none }
  }
}

// The wiki doesn't say what its tags do.
table extension_kind(name: Str) -> TagKind {
  "nowiki" or "pre" or "source" or "syntaxhighlight" or "templatedata" => :verbatim
  "math" or "chem" or "ce" or "score" or "timeline" or "hiero" or "graph" => :verbatim
  "ref" or "references" or "gallery" => :detached
  else                               => :unfamiliar
}

pub fn is_unfamiliar(name: Str) -> Bool { extension_kind(name) is :unfamiliar }

// Returns whether one of the extension tags in `tags` seems to open in `text`.
pub fn mentions_tag(text: Str, tags: Set<Text>) -> Bool {
  after_first = text.cut('<').1 else return false
  after_first.split('<').any(rest => begins_with_name(rest, tags))
}

fn begins_with_name(text: Str, tags: Set<Text>) -> Bool {
  tags.has(text[..text.skip(0, name_bytes)].lower_ascii())
}

// Returns what's before the first such tag opens, and what's after the last one closes. It returns
// none if no tag seems to enclose anything.
pub fn around_tags(text: Str, tags: Set<Text>) -> (Str, Str)? {
  from text

  var first: Int? = none, last: Int? = none, at = 0
  while text.bytes[at..].find('<') is some(distance) {
    at += distance + 1
    if first is none {
      if begins_with_name(text[at..], tags) { first = at - 1 }
    } else if text[at..].strip_prefix("/") is some(rest) and begins_with_name(rest, tags) {
      last = at
    }
  }

  (text[..try first], text[(try last)..])
}

fn Parser.find(self, wanted: Str, start: Int) -> Int? {
  start + (try @source.bytes[start..].find_bytes(wanted))
}

fn Parser.drop_until_onlyinclude(edit self) {
  @drop_until(@find(onlyinclude, @at).map(start => start + onlyinclude.size) else @source.size)
}

fn Parser.read_angle_bracket(edit self) {
  rest = @source[@at..]
  if @has_onlyinclude and rest.starts_with(end_onlyinclude) { return @drop_until_onlyinclude() }
  if rest.starts_with("<!--") { return @drop_comment() }

  name_end = rest.skip(if rest.starts_with("</") { 2 } else { 1 }, name_bytes)
  name = rest[1..name_end].lower_ascii()
  is_whole_name =
    rest.get(name_end) is some(' ' | '\t' | '\r' | '\n' | '>') or rest[name_end..].starts_with("/>")
  if is_whole_name and @tag_kind(name) is some(kind) and @find_tag_end() is some(end) {
    @read_element(name, kind, end)
  } else {
    @at += 1
  }
}

fn Parser.find_tag_end(edit self) -> Int? {
  if @has_no_tag_end { return none }
  found = @find(">", @at)
  @has_no_tag_end = found is none
  (try found) + 1
}

// Returns where the closing tag starts and ends.
fn Parser.find_closing_tag(edit self, name: Str, content_start: Int) -> (Int, Int)? {
  if @unclosed_tags.has(name) { return none }
  var search_from = content_start
  while @find("</", search_from) is some(start) {
    search_from = start + 2
    name_end = @source.skip(search_from, name_bytes)
    last = @source.skip(name_end, spaces)
    if @source[search_from..name_end].equals_no_case_ascii(name) and @source.get(last) == '>' {
      return (start, last + 1)
    }
  }

  @unclosed_tags.add(name)
  none
}

fn Parser.read_element(edit self, name: Str, kind: TagKind, content_start: Int) {
  has_content = kind is not :dropped and @source[content_start - 2] != '/'
  closing = if has_content { @find_closing_tag(name, content_start) } else { none }
  (content_end, end) = closing else (content_start, content_start)
  is_unclosed = has_content and closing is none
  if kind is not :dropped | :dropped_with_content and not is_unclosed { @note_enclosed(@at, end) }
  match kind {
    :dropped | :dropped_with_content => {
      if edit @openers.last() is some(opener) and opener.separators.is_empty() {
        opener.has_inclusion_tag_in_name = true
      }

      @drop_until(if is_unclosed { @source.size } else { end })
    }
    :verbatim => @at = end
    :detached | :unfamiliar => {
      var inner = Parser {
        source: @source[content_start..content_end],
        reading: :shown,
        tags: @tags,
        offset: @offset + content_start,
      }

      inner.run()
      nodes = Frozen.of(take inner.nodes)

      attributes = @source[@at + 1 + name.size..content_start - 1]
      @at = content_start
      @drop_until(content_end)
      @at = end
      if not is_unclosed and (kind is :unfamiliar or name == "gallery") {
        @nodes.push(:opening(Frozen.of(Opening { name, attributes })))
      }

      if closing is none { return }
      @nodes.push(
        if kind is :detached {
          :detached(nodes)
        } else {
          :unfamiliar(Frozen.of(Content {
            name,
            written: @source[content_start..content_end],
            nodes,
          }))
        }
      )
    }
  }
}

fn Parser.comment_end(self, start: Int) -> Int {
  @find("-->", start + 4).map(close => close + 3) else @source.size
}

// A line that has nothing but comments is dropped whole.
fn Parser.drop_comment(edit self) {
  before = @source[@copied..@at].trim_end_chars(blanks)
  line_start = @copied + before.size
  if @source.get(line_start - 1) == '\n' {
    var end = @at
    while @source[end..].starts_with("<!--") { end = @source.skip(@comment_end(end), blanks) }
    if @source.get(end) == '\n' {
      @note_enclosed(@at, end)
      @at = line_start
      return @drop_until(end + 1)
    }
  }

  end = @comment_end(@at)
  @note_enclosed(@at, end)
  @drop_until(end)
}
