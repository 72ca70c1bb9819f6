// Finds the calls and blanks in wikitext, by the rules of MediaWiki's preprocessor. Every text
// parses: what doesn't match up is plain text.
part layouts, tags

import ./spans { Span }

// This is MediaWiki's limit on how deep an expansion may go.
pub const max_nesting = 100

pub type Nodes = Frozen<List<Node>>

pub type Node =
  | text(Text)
  | call(Call)
  | blank(Blank)
  | opening(Frozen<Opening>)     // has no text, and notes a tag that could hide a call
  | detached(Nodes)              // a tag's content that's expanded without the caller's values
  | unfamiliar(Frozen<Content>)  // a tag's content that the wiki may or may not expand
  | too_deep                     // stands for braces that nest beyond `max_nesting`

// `{{name|part|part}}`. No two calls in a text have the same `position`.
pub data Call { name: Nodes, parts: List<Part>, position: Int, starts_line: Bool }

// `value` or `name=value`.
pub data Part { name: Nodes?, value: Nodes }

// `{{{name}}}` or `{{{name|default}}}`.
pub data Blank { name: Nodes, default: Nodes? }

// `<name attributes>`, for <gallery> or an unfamiliar tag. The wiki may expand those attributes.
pub data Opening { name: Text, attributes: Text }

// What's inside the tag `<name>`, both as it's written and parsed.
pub data Content { name: Text, written: Text, nodes: Nodes }

// A text is read in one way when its own page is shown, and in another when a page calls it.
pub type Reading = shown | included

// `tags` has the lower-case names of the wiki's extension tags, such as "ref" and "nowiki".
pub fn parse(source: Str, reading: Reading, tags: Set<Text>) -> Nodes {
  var parser = Parser { source, reading, tags }
  parser.run()
  Frozen.of(take parser.nodes)
}

// Inside a link, a heading or the `-{…}-` that gives a language's variants, `|`, `=` and `}}` don't
// belong to the call around it.
type Bracket = braces | link | heading | variants

// Something that has been opened and not yet closed. `start` is the node that holds its braces, and
// `depth` is how deep the braces that have closed inside it went. `name_start` is where the
// source goes on after the braces that are still open.
type Opener {
  bracket: Bracket,
  count: Int = 0,
  start: Int = 0,
  separators: List<Separator> = [],
  starts_line: Bool = false,
  follows_dash: Bool = false,
  depth: Int = 0,
  name_start: Int = 0,
  has_inclusion_tag_in_name: Bool = false,
}

// The nodes that hold a part's `|`, and its first `=`.
type Separator { pipe: Int, equals: Int? = none }

// Braces and separators go into `nodes` as plain text, and are taken back out when their braces
// close. So whatever is never closed needs no more work. The source before `copied` is in `nodes`.
type Parser {
  source: Str,
  reading: Reading,
  tags: read Set<Text>,
  offset: Int = 0,  // where `source` begins in the page's text
  at: Int = 0,
  copied: Int = 0,
  nodes: List<Node> = [],
  openers: List<Opener> = [],
  has_onlyinclude: Bool = false,
  layout: Layout? = none,  // only kept if it was asked for
  // These remember searches that failed, which would otherwise be repeated at every `<`.
  has_no_tag_end: Bool = false,
  unclosed_tags: Set<Text> = Set(),
}

const significant = ascii_set("\{\}[]|=<-\n")

fn Parser.run(edit self) {
  @has_onlyinclude =
    @reading is :included and @source.contains(onlyinclude) and @source.contains(end_onlyinclude)
  if @has_onlyinclude { @drop_until_onlyinclude() }

  while @source.bytes[@at..].find_in(significant) is some(distance) {
    @at += distance
    match (@source[@at], @openers.last()?.bracket) {
      ('<', _) => @read_angle_bracket()
      ('{', _) => @open_braces()
      ('-', some(_)) => @read_dash()
      ('}', some(:variants)) => @close_variants()
      ('}', some(:braces)) => @close_braces()
      ('|', some(:braces)) => @start_part()
      ('[', some(_)) => @open_link()
      (']', some(:link)) => @close_link()
      ('=', some(_)) => @read_equals()
      ('\n', some(:heading)) => @pop_opener()
      else => @at += 1
    }
  }

  @at = @source.size
  @copy_text()
}

fn Parser.copy_text(edit self) {
  if @copied < @at { @nodes.push(:text(@source[@copied..@at])) }
  @copied = @at
}

fn Parser.drop_until(edit self, end: Int) {
  @copy_text()
  @at = end
  @copied = end
}

// Gives the next `size` bytes a node of their own, and returns its index.
fn Parser.push_token(edit self, size: Int) -> Int {
  @copy_text()
  @at += size
  @copy_text()
  @nodes.size - 1
}

fn Parser.run_length(self, byte: u8, most: Int = Int.max_value()) -> Int {
  var length = 0
  while length < most and @source.get(@at + length) == byte { length += 1 }
  length
}

fn Parser.is_at_line_start(self) -> Bool { @source.get(@at - 1) == '\n' }

fn Parser.innermost(self) -> edit Opener { @openers[@openers.size - 1] }

fn Parser.pop_opener(edit self) {
  closed = @openers.pop() else panic("only an open bracket is closed")
  if edit @openers.last() is some(outer) { outer.depth = max(outer.depth, closed.depth) }
}

fn Parser.open_link(edit self) {
  count = @run_length('[')
  if count >= 2 { @openers.push(Opener { bracket: :link, count }) }
  @at += count
}

fn Parser.close_link(edit self) {
  count = @run_length(']', 2)
  @at += count
  if count < 2 { return }

  @innermost().count -= 2
  if @innermost().count < 2 { @pop_opener() }
}

fn Parser.read_dash(edit self) {
  @at += 1
  if @source.get(@at) == '{' { @open_braces(follows_dash: true) }
}

fn Parser.close_variants(edit self) {
  @at += 1
  if @source.get(@at) != '-' { return }
  @at += 1
  @pop_opener()
}

fn Parser.open_braces(edit self, follows_dash: Bool = false) {
  count = @run_length('{')
  if count < 2 {
    if follows_dash { @openers.push(Opener { bracket: :variants }) }
    @at += count
    return
  }

  starts_line = @is_at_line_start()
  start = @push_token(count)
  @openers.push(Opener {
    bracket: :braces,
    count,
    start,
    starts_line,
    follows_dash,
    name_start: @at,
  })
}

fn Parser.start_part(edit self) {
  pipe = @push_token(1)
  @innermost().separators.push(Separator { pipe })
}

fn Parser.read_equals(edit self) {
  ends_name = @innermost().separators.last() is some(part) and part.equals is none
  if @is_at_line_start() and not (ends_name and @run_length('=', 2) == 1) {
    @openers.push(Opener { bracket: :heading })
    @at += 1
  } else if ends_name {
    equals = @push_token(1)
    if edit @innermost().separators.last() is some(part) { part.equals = equals }
  } else {
    @at += 1
  }
}

// Three braces make a blank, and two a call. They match the innermost of a run of opening braces.
fn Parser.close_braces(edit self) {
  count = @run_length('}', min(@innermost().count, 3))
  if count < 2 {
    @at += count
    return
  }

  @drop_until(@at + count)

  edit opener = @openers[@openers.size - 1]
  if count == 2 and edit @layout is some(found) {
    found.names.push(Name {
      start: opener.name_start,
      has_inclusion_tag: opener.has_inclusion_tag_in_name,
    })
  }

  opener.name_start -= count
  opener.count -= count
  opener.depth += 1
  separators = replace(edit opener.separators, [])
  node = if count == 3 {
    Node.blank(take_blank(edit @nodes, opener.start, separators))
  } else {
    parts = take_parts(edit @nodes, separators)
    name = take_after(edit @nodes, opener.start)
    Node.call(Call {
      name,
      parts,
      position: @offset + @at,
      starts_line: opener.starts_line and opener.count == 0,
    })
  }

  if opener.count == 0 {
    @nodes.truncate(opener.start)
  } else if edit @nodes[opener.start] is :text(braces) {
    braces.truncate(opener.count)
  }

  @nodes.push(if opener.depth > max_nesting { :too_deep } else { node })
  if opener.count == 1 and opener.follows_dash {
    opener.bracket = :variants
  } else if opener.count < 2 {
    @pop_opener()
  }
}

fn take_after(edit nodes: List<Node>, index: Int) -> Nodes { Frozen.of(nodes.split_off(index + 1)) }

fn take_parts(edit nodes: List<Node>, separators: [Separator]) -> List<Part> {
  var parts = List<Part>()
  for separator in reverse separators {
    value = take_after(edit nodes, separator.equals else separator.pipe)
    var name: Nodes? = none
    if separator.equals is some(equals) {
      nodes.truncate(equals)
      name = take_after(edit nodes, separator.pipe)
    }

    nodes.truncate(separator.pipe)
    parts.push(Part { name, value })
  }

  parts.reverse()
  parts
}

// A default keeps its `=`, and any parts after it are dropped.
fn take_blank(edit nodes: List<Node>, start: Int, separators: [Separator]) -> Blank {
  if separators.get(1) is some(second) { nodes.truncate(second.pipe) }
  var default: Nodes? = none
  if separators.first() is some(first) {
    default = take_after(edit nodes, first.pipe)
    nodes.truncate(first.pipe)
  }

  Blank { name: take_after(edit nodes, start), default }
}
