// Where things are in a text, as the wiki reads it when it's saved.
part of wikitext

// `names` has the calls that a save looks at. It passes over what's `enclosed`: the comments and
// the extension tags, which are in order. Neither has anything from inside <includeonly>.
pub data Layout { names: List<Name> = [], enclosed: List<Span> = [] }

// All that a call has before its first `|`.
pub data Name { start: Int, has_inclusion_tag: Bool }

pub fn layout(source: Str, tags: Set<Text>) -> Layout {
  Parser { source, reading: :shown, tags }.lay_out()
}

fn Parser.lay_out(take self) -> Layout {
  @layout = Layout {}
  @run()
  take @layout else panic("a parser keeps its layout")
}

fn Parser.note_enclosed(edit self, start: Int, end: Int) {
  if edit @layout is some(found) { found.enclosed.push(Span { start, end }) }
}
