// Draws small wikis for the model, each with a proposal. They have few names and words, so that
// values are often read and conditions often met. Most proposals are one small edit, since a page
// that's wrongly called unchanged has two wordings that are nearly the same.
import random
import ./choices { one_of }
import ./model { Function, Page, Part, Piece, Pieces, Tag, Wiki, template }
import ./snapshots { Wording }

pub data Drawn { current: Wiki, proposed: Wiki, trusted: Set<Text> = Set() }

pub fn Drawn.proposal(self) -> Text { model.wikitext(@proposed.pages[template].pieces) }

// Returns each page's title and its current text.
pub fn Drawn.sources(self) -> List<(Text, Text)> {
  @current.pages.map((title, page) => (title, model.wikitext(page.pieces)))
}

pub fn Drawn.add_page(edit self, title: Str, page: Page) {
  @current.pages[title] = page
  @proposed.pages[title] = page
}

pub type Kind = changed | unchanged | unchecked

// Returns whether the page may be called this kind.
pub fn Drawn.allows(self, title: Str, kind: Kind) -> Bool {
  // The unfamiliar tags may take their contents as written: either of them, or both.
  guesses: List<List<Tag>> = [[:poem], [:imagemap], [:poem, :imagemap]]
  (before, after) = (@current.show(title), @proposed.show(title))
  is_listed_for_no_call = @current.lists(title) and before.calls.is_empty()
  may_use_it_unseen = [before, after].any(
    shown => shown.meets_caption_with_braces
      or (is_listed_for_no_call and (shown.calls_missing_page or shown.meets_unfamiliar_tag))
  )
  match kind {
    :changed => @allows_if(title, :changed, [])
    :unchanged if may_use_it_unseen => false
    :unchecked if may_use_it_unseen and before.text == after.text => true
    :unchanged => (guesses + [List<Tag>()]).all(tags => @allows_if(title, :unchanged, tags))
    :unchecked => @allows_if(title, :unchecked, [])
      or (@allows_if(title, :unchanged, [])
        and guesses.any(
          tags => @allows_if(title, :changed, tags) or @allows_if(title, :unchecked, tags)
        ))
  }
}

fn Drawn.allows_if(self, title: Str, kind: Kind, unexpanded: [Tag]) -> Bool {
  (before, after) = (@current.show(title, unexpanded), @proposed.show(title, unexpanded))
  is_blind =
    before.is_blind or after.is_blind or not @trusted.has_all(before.modules.union(after.modules))
  is_truly_same = @current.truth(title, unexpanded) == @proposed.truth(title, unexpanded)
  match kind {
    :changed => not is_truly_same
    :unchanged => is_truly_same and before.text == after.text and not is_blind
    :unchecked => {
      // It's no excuse that a call is unworked, if the answer is plain without it.
      (a, b) = (before.text.cut_text("‹").0.trim_end(), after.text.cut_text("‹").0.trim_end())
      differs_at_once = not a.starts_with(b) and not b.starts_with(a)
      is_untouched = @current == @proposed
        or (before.calls.is_empty()
          and after.calls.is_empty()
          and title != template
          and before.loops == after.loops)
      is_known = before.is_known() and after.is_known()
      not differs_at_once and (is_blind or not (is_known or is_untouched))
    }
  }
}

// Returns what the page is to be listed as breaking, if it's changed.
pub fn Drawn.breakages(self, title: Str) -> Set<Text> {
  if title == template { return Set() }
  (before, after) = (@current.show(title).breakages, @proposed.show(title).breakages)
  Set.of(
    after.filter(one => after.count(other => other == one) > before.count(other => other == one))
  )
}

// A test that fails shows what it logged.
fn Drawn.log(self) {
  for title in @current.pages.keys().reversed() {
    Log.line("{title} is {model.wikitext(@current.pages[title].pieces)}")
  }

  Log.line("the proposal is {@proposal()}, and {@trusted.keys()} are trusted")
}

// Template:Gone doesn't exist.
const callees: List<Text> = [
  template,
  template,
  template,
  template,
  "Template:U",
  "Template:U",
  "Template:V",
  "Template:R",
  "Template:Echo",
  "Template:Gone",
  "First",
]

const words: List<Text> = ["a", "b", "A", "1", "01", " ", " ", "\n", "*", `-{a|b=1}-`]
const names: List<Text> = ["a", "b", "1", "2"]
const invoked: List<Text> = ["Cite", "Cite", " cite ", "Cite/sandbox", "flag_icon"]
const trustable: List<Text> = ["Module:Cite", "Module:Flag icon"]

// `room` is how many more calls and functions the page may have. The model expands every branch, so
// it would take minutes on a few large pages that call each other.
type Pen {
  rng: random.Rng,
  room: Int = 0,
  unworked_share: F64 = 0.0,
  lua_share: F64 = 0.0,
  tag_share: F64 = 0.0,
}

pub fn draw(seed: i128) -> Drawn {
  var pen = Pen { rng: random.new(seed) }
  pen.unworked_share = one_of(edit pen.rng, [0.0, 0.2, 0.7])
  pen.lua_share = one_of(edit pen.rng, [0.0, 0.0, 0.0, 0.5])
  pen.tag_share = one_of(edit pen.rng, [0.0, 0.1, 0.3])
  depth = 1 + pen.rng.below(3)
  wording = pen.wrapped(pen.page(depth, in_template: true))

  var current = Wiki { pages: Map() }
  current.pages[template] = wording
  current.pages["Template:R"] = model.redirect_to(template)
  current.pages["Template:Echo"] = Page { pieces: [:blank("1", none)] }
  for title in ["Template:U", "Template:V"] { current.pages[title] = pen.helper(depth) }
  current.pages["First"] = pen.page(depth, in_template: false)
  current.pages["Second"] = pen.page(depth, in_template: false)
  pen.room = 3
  current.pages["Direct"] = pen.wrapped(saved([:call(template, pen.arguments(depth - 1, false))]))
  current.pages["Dormant"] =
    saved([:tag(:includeonly, [:call(template, [])])] + pen.page(depth, in_template: false).pieces)
  probe = names.map(name => Part { name: [Piece.word(name)], value: [:word(name)] })
  current.pages["Probe"] = Page { pieces: [:call(template, probe)] }

  pen.room = 1
  var proposed = current
  proposed.pages[template] = if pen.rng.chance(0.2) {
    pen.helper(depth)
  } else {
    saved(pen.edited(wording.pieces))
  }

  drawn = Drawn { current, proposed, trusted: Set.of(trustable.filter(_ => pen.rng.chance(0.7))) }
  drawn.log()
  drawn
}

const tangled: List<Text> = ["Template:U", "Template:V", "Template:W", "Template:X", template]

// Draws templates that do nothing but call each other. Each page ends by asking the template
// whether to stop, and the `stopped` wordings then make a call that nests too deeply for the
// program.
pub fn draw_tangle(seed: i128, stopped: [Wording]) -> Drawn {
  var pen = Pen { rng: random.new(seed) }
  share = one_of(edit pen.rng, [0.4, 0.7, 0.9])
  asking = Piece.tag(:noinclude, [:call(template, [Part { name: none, value: [:word("stop?")] }])])

  var drawn = Drawn { current: Wiki { pages: Map() }, proposed: Wiki { pages: Map() } }
  drawn.add_page("Template:Deep", Page { pieces: [:word(`{{`.repeat(200) + `}}`.repeat(200))] })
  for title in tangled + ["Article"] {
    drawn.add_page(title, Page { pieces: pen.calls(share) + [asking] })
  }

  drawn.current.pages[template].pieces = [
    answering(stopped.has(:current), pen.calls(share)),
    asking,
  ]
  drawn.proposed.pages[template].pieces = [
    answering(stopped.has(:proposed), pen.calls(share)),
    asking,
  ]
  drawn.log()
  drawn
}

fn Pen.calls(edit self, share: F64) -> Pieces {
  tangled.filter(_ => @rng.chance(share)).map(title => Piece.call(title, []))
}

fn answering(stops: Bool, otherwise: Pieces) -> Piece {
  answer: Pieces = if stops { [:call("Template:Deep", [])] } else { [] }
  :function(
    :if_filled,
    [:blank("1", Pieces())],
    [Part { name: none, value: answer }, Part { name: none, value: otherwise }],
  )
}

// A saved page doesn't end with white space.
fn saved(drawn: [Piece]) -> Page {
  var pieces = untangled(drawn, [])
  while pieces.last() is some(:word(" " | "\n")) { _ = pieces.pop() }
  Page { pieces }
}

// Takes away the tags that wikitext can't nest as a tree does: one inside another of its own kind,
// and an <onlyinclude> inside anything.
fn untangled(pieces: [Piece], barred: [Tag]) -> Pieces {
  within = barred + [Tag.onlyinclude]
  pieces.flat_map(piece => List.filled(1, match piece {
    :word(_) | :escape(_) => piece
    :blank(name, default) => Piece.blank(name, default.map(inside => untangled(inside, within)))
    :call(title, parts) => Piece.call(title, untangled_parts(parts, within))
    :function(function, subject, parts) =>
      Piece.function(function, untangled(subject, within), untangled_parts(parts, within))
    :captioned(tag, _) => if barred.has(tag) { return Pieces() } else { piece }
    :tag(tag, inside) if barred.has(tag) => return untangled(inside, barred)
    :tag(tag, inside) => Piece.tag(tag, untangled(inside, within + [tag]))
  }))
}

fn untangled_parts(parts: [Part], barred: [Tag]) -> List<Part> {
  parts.map(part => Part {
    name: part.name.map(name => untangled(name, barred)),
    value: untangled(part.value, barred),
  })
}

fn Pen.helper(edit self, depth: Int) -> Page {
  if @rng.chance(0.25) { return model.redirect_to(one_of(edit @rng, callees)) }
  @page(depth, in_template: true)
}

fn Pen.page(edit self, depth: Int, in_template: Bool) -> Page {
  @room = 1 + @rng.below(6)
  saved(@pieces(depth, in_template) + @pieces(depth, in_template))
}

// Sometimes puts all of a page in an unfamiliar tag, so that edits and calls are inside one.
fn Pen.wrapped(edit self, take page: Page) -> Page {
  if not @rng.chance(@tag_share) { return page }
  saved([:tag(one_of(edit @rng, [Tag.poem, :imagemap]), page.pieces)])
}

fn Pen.pieces(edit self, depth: Int, in_template: Bool) -> Pieces {
  var pieces = Pieces()
  for _ in 0..one_of(edit @rng, [0, 1, 1, 1, 1, 2, 2, 3]) {
    pieces.push(@piece(depth, in_template))
  }

  pieces
}

// A template has more blanks than a page does, and fewer calls.
fn Pen.piece(edit self, depth: Int, in_template: Bool) -> Piece {
  if depth >= 0 and @rng.chance(@tag_share) {
    if @rng.chance(0.2) { return @captioned() }
    return :tag(one_of(edit @rng, Tag.all), @pieces(depth - 1, in_template))
  }

  if depth <= 0 or @room == 0 or @rng.chance(0.3) {
    if @rng.chance(if in_template { 0.5 } else { 0.05 }) {
      return :blank(
        one_of(edit @rng, names),
        if @rng.chance(0.3) { none } else { @pieces(depth - 1, false) },
      )
    }

    return if @rng.chance(0.1) {
      :escape("{one_of(edit @rng, ["!", "="])}")
    } else {
      :word(one_of(edit @rng, words))
    }
  }

  @room -= 1
  if @rng.chance(if in_template { 0.25 } else { 0.6 }) {
    return :call(one_of(edit @rng, callees), @arguments(depth - 1, in_template))
  }

  @function(depth - 1, in_template)
}

fn Pen.captioned(edit self) -> Piece {
  caption = one_of(edit @rng, [
    Piece.word("a"),
    :blank(one_of(edit @rng, names), none),
    :call(one_of(edit @rng, callees), []),
  ])
  :captioned(one_of(edit @rng, [Tag.ref, :gallery, :poem, :imagemap]), [caption])
}

fn Pen.arguments(edit self, depth: Int, in_template: Bool) -> List<Part> {
  var parts = List<Part>()
  for _ in 0..@rng.below(5) {
    name: Pieces = [:word("{one_of(edit @rng, ["", " "])}{one_of(edit @rng, names)}")]
    parts.push(Part {
      name: if @rng.chance(0.5) { name } else { none },
      value: @pieces(depth, in_template),
    })
  }

  parts
}

fn Pen.function(edit self, depth: Int, in_template: Bool) -> Piece {
  function = if @rng.chance(@lua_share) {
    Function.lua
  } else if @rng.chance(@unworked_share) {
    one_of(edit @rng, [Function.date, :if_exists, :if_exists, :if_exists, :lua])
  } else if @rng.chance(0.3) {
    one_of(edit @rng, [Function.expression, :expression, :if_expression, :if_error, :format_number])
  } else if @rng.chance(0.8) {
    one_of(edit @rng, [Function.if_filled, :if_equal, :switch])
  } else {
    one_of(edit @rng, [Function.lower, :upper, :lower_first, :upper_first])
  }

  subject = if function is :expression | :if_expression and @rng.chance(0.8) {
    @operand(depth, in_template)
      + [one_of(edit @rng, [Piece.word("*"), :word("/"), :escape("=")])]
      + @operand(depth, in_template)
  } else if function is :lua and @rng.chance(0.7) {
    [Piece.word(one_of(edit @rng, invoked))]
  } else if function is :if_error and @rng.chance(0.5) {
    @pieces(depth, in_template) + [@function(depth - 1, in_template)] + @pieces(depth, in_template)
  } else {
    @pieces(depth, in_template)
  }

  if function is :format_number and @rng.chance(0.7) {
    return :function(function, @operand(depth, in_template), [])
  }

  var parts = List<Part>()
  for _ in 0..@rng.below(5) {
    // What's compared with the subject is often the same again.
    label: Pieces = match @rng.below(8) {
      0 | 1 if model.wikitext(subject).size < 30 => subject
      2 if function is :switch => [:word("#{one_of(edit @rng, ["default", "default", "Default"])}")]
      else => @pieces(depth, in_template)
    }

    has_label = @rng.chance(if function is :switch { 0.6 } else { 0.1 })
    parts.push(
      if has_label {
        Part { name: label, value: @pieces(depth, in_template) }
      } else {
        Part { name: none, value: label }
      }
    )
  }

  :function(function, subject, parts)
}

fn Pen.operand(edit self, depth: Int, in_template: Bool) -> Pieces {
  if @rng.chance(0.3) { return @pieces(depth, in_template) }
  number = Piece.word("{one_of(edit @rng, ["0", "1", "3", "1200", "1200", "pi"])}")
  if @rng.chance(0.3) { [:blank(one_of(edit @rng, names), some([number]))] } else { [number] }
}

// ## Edits

fn Pen.edited(edit self, pieces: [Piece]) -> Pieces {
  start = @rng.below(pieces.size + 1)
  if pieces.get(start) is some(piece)
      and @rng.chance(0.7)
      and @edited_inside(piece) is some(inside) {
    return pieces[..start] + [inside] + pieces[start + 1..]
  }

  end = @rng.between(start, pieces.size)
  run = copy pieces[start..end]
  replacement: Pieces = match @rng.below(7) {
    0 => []
    1 => run.reversed()
    2 => [:function(:if_filled, [:word("a")], [Part { name: none, value: run }])]
    3 => [
      :call("Template:Echo", [
        Part { name: if @rng.chance(0.5) { [Piece.word("1")] } else { none }, value: run },
      ]),
    ]
    4 => [:tag(one_of(edit @rng, Tag.all), run)]
    else => @pieces(1, in_template: true)
  }

  pieces[..start] + replacement + pieces[end..]
}

// Returns none if the piece has no others inside it.
fn Pen.edited_inside(edit self, piece: Piece) -> Piece? {
  match piece {
    :word(_) | :escape(_) | :captioned(_, _) => none
    :blank(name, default) => Piece.blank(name, @edited(try default))
    :tag(tag, inside) => Piece.tag(tag, @edited(inside))
    :call(title, parts) => Piece.call(title, try @edited_parts(parts))
    :function(function, subject, parts) => if @rng.chance(0.3) {
      Piece.function(function, @edited(subject), parts)
    } else {
      Piece.function(function, subject, try @edited_parts(parts))
    }
  }
}

// Edits a value, or escapes a `=` or a `|` that was a separator.
fn Pen.edited_parts(edit self, take parts: List<Part>) -> List<Part>? {
  if parts.is_empty() { return none }
  index = @rng.below(parts.size)
  if @rng.chance(0.7) {
    parts[index].value = @edited(parts[index].value)
  } else if parts[index].name is some(name) {
    parts[index] = Part { name: none, value: name + [:escape("=")] + parts[index].value }
  } else if parts.get(index + 1) is some(next) and next.name is none {
    parts[index].value += [Piece.escape("!")] + next.value
    _ = parts.remove(index + 1)
  }

  parts
}
