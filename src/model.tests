// A slow, plain model of a wiki. It works on trees and not on wikitext, expands every argument
// whether it's read or not, and calls none of the program's code.

pub table Name | text: Str {
  a            | "a"
  b            | "b"
}

// T is the template that's replaced, R redirects to it, and Gone doesn't exist.
pub table Callee | name_text: Str {
  t              | "T"
  r              | "R"
  u              | "U"
  v              | "V"
  gone           | "Gone"
}

pub type Piece =
  | word(Name)
  | blank(Name, default: Pieces)
  | call(Callee, a: Pieces?, b: Pieces?)
  | choice(condition: Pieces, yes: Pieces, no: Pieces)

pub type Pieces = List<Piece> where it.size <= 3

pub fn wikitext(pieces: [Piece]) -> Text {
  pieces
    .map(piece => match piece {
      :word(name) => "{name.text}"
      :blank(name, default) => `{{{` + "{name.text}|{wikitext(default)}" + `}}}`
      :call(callee, a, b) => `{{` + callee.name_text + argument("a", a) + argument("b", b) + `}}`
      :choice(condition, yes, no) =>
        `{{#if:` + "{wikitext(condition)}|{wikitext(yes)}|{wikitext(no)}" + `}}`
    })
    .join("")
}

fn argument(name: Str, value: Pieces?) -> Text { "| {name} = {wikitext(value else return "")} " }

pub data Templates { t: Pieces, u: Pieces, v: Pieces }

// `sources` has the values, of those that are being watched, that went into making the text.
pub data Result { text: Text = "", sources: Set<Name> = Set() }

pub fn Templates.expand(
  self,
  pieces: [Piece],
  values: Map<Name, Result> = Map(),
  callers: [Callee] = [],
) -> Result {
  var total = Result {}
  for piece in pieces {
    next = match piece {
      :word(name) => Result { text: name.text }
      :blank(name, default) => values.get(name) else @expand(default, values, callers)
      :choice(condition, yes, no) => {
        tested = @expand(condition, values, callers)
        total.sources.add_all(tested.sources)
        @expand(if tested.text.is_empty() { no } else { yes }, values, callers)
      }
      :call(callee, a, b) => {
        var passed = Map<Name, Result>()
        if a is some(value) { passed[:a] = @expand(value, values, callers) }
        if b is some(value) { passed[:b] = @expand(value, values, callers) }
        @call(if callee is :r { :t } else { callee }, passed, callers)
      }
    }

    total.text.add(next.text)
    total.sources.add_all(next.sources)
  }

  total
}

pub fn Templates.call(
  self,
  callee: Callee,
  values: Map<Name, Result>,
  callers: [Callee],
) -> Result {
  if callers.has(callee) { return Result { text: "(a loop at {callee.name_text})" } }
  body = match callee {
    :t | :r => @t
    :u => @u
    :v => @v
    :gone => return Result { text: "(gone)" }
  }

  @expand(body, values, callers + [callee])
}

// Returns whether the text mentions T, or something that leads to it within `steps` more calls.
pub fn Templates.leads_to_t(self, pieces: [Piece], steps: Int = 2) -> Bool {
  text = wikitext(pieces)
  if text.contains(`{{T`) or text.contains(`{{R`) { return true }
  steps > 0
    and ((text.contains(`{{U`) and @leads_to_t(@u, steps - 1))
      or (text.contains(`{{V`) and @leads_to_t(@v, steps - 1)))
}
