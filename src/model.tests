// A slow, plain model of a wiki. It works on trees and not on wikitext, expands every argument
// whether it's read or not, and calls none of the program's code.
//
// It expands a page in two ways. `Wiki.show` leaves some calls unworked, between ‹ and ›, as
// NOTES.md says that the program does. `Wiki.truth` works them all out, as a wiki would.
import ./sums { Sum }

// The page that's replaced.
pub const template = "Template:T"

pub table Function | spelling: Str {
  if_filled        | "#if"
  if_equal         | "#ifeq"
  switch           | "#switch"
  lower            | "lc"
  upper            | "uc"
  lower_first      | "lcfirst"
  upper_first      | "ucfirst"
  expression       | "#expr"
  if_expression    | "#ifexpr"
  if_error         | "#iferror"
  format_number    | "formatnum"
  date             | "#time"
  if_exists        | "#ifexist"
  lua              | "#invoke"
}

// The program is unfamiliar with <poem> and <imagemap>.
pub type Tag = ref | gallery | poem | imagemap | nowiki | noinclude | includeonly | onlyinclude

// An escape is `{{!}}` or `{{=}}`. A captioned tag is empty, and has these pieces in an attribute.
pub type Piece =
  | word(Text)
  | escape(Text)
  | blank(name: Text, default: Pieces?)
  | call(title: Text, List<Part>)
  | function(Function, subject: Pieces, List<Part>)
  | tag(Tag, Pieces)
  | captioned(Tag, Pieces)

pub type Pieces = List<Piece>
pub data Part { name: Pieces?, value: Pieces }

pub data Page { pieces: Pieces, redirect: Text? = none }

// Returns the pieces that a call of the page expands.
fn Page.included(self) -> Pieces {
  picked = @pieces.filter(piece => piece is :tag(:onlyinclude, _))
  if picked.is_empty() { @pieces } else { picked }
}

pub fn redirect_to(title: Str) -> Page {
  Page { pieces: [:word("#REDIRECT [[{title}]]")], redirect: title }
}

pub data Wiki { pages: Map<Text, Page> }

// ## Writing pages

pub fn wikitext(pieces: [Piece]) -> Text {
  pieces
    .map(piece => match piece {
      :word(word) => "{word}"
      :escape(sign) => braced(sign)
      :blank(name, none) => `{` + braced(name) + `}`
      :blank(name, some(default)) => `{` + braced("{name}|{wikitext(default)}") + `}`
      :call(title, parts) => braced(called_as(title) + written(parts))
      :function(function, subject, parts) =>
        braced("{function.spelling}:{wikitext(subject)}{written(parts)}")
      :tag(tag, inside) => "<{tag.name}>{wikitext(inside)}</{tag.name}>"
      :captioned(tag, caption) => "<{tag.name} caption=\"{wikitext(caption)}\"></{tag.name}>"
    })
    .join("")
}

fn braced(text: Str) -> Text { `{{` + text + `}}` }

fn called_as(title: Str) -> Text {
  title.strip_prefix("Template:").map(name => "{name}") else ":{title}"
}

fn written(parts: [Part]) -> Text {
  parts
    .map(part => "|{part.name.map(name => wikitext(name) + "=") else ""}{wikitext(part.value)}")
    .join("")
}

// ## Expanding pages

// A value that a call of the template is given. `place` tells that call from the page's others.
pub data Supplied { place: Text, name: Text, text: Text }

// A text, and what went into making it: the loops, the places where the template was called, and
// the values that it read there. It's blind if something unworked could hide a change, other than
// the `modules` that it names. `breakages` has the report's words for each one that the text shows.
pub data Result {
  text: Text = "",
  breakages: List<Text> = [],
  loops: Set<List<Text>> = Set(),
  calls: Set<Text> = Set(),
  reads: Set<Supplied> = Set(),
  modules: Set<Text> = Set(),
  is_blind: Bool = false,
  calls_missing_page: Bool = false,
  meets_unfamiliar_tag: Bool = false,
  meets_caption_with_braces: Bool = false,
}

pub fn Result.is_known(self) -> Bool { not @text.contains("‹") }

// The wiki keeps a tag such as <ref> apart from the text around it. Here it's between « and », and
// in `Wiki.truth` it also has its place, between ⟨ and ⟩.
pub fn unmarked(text: Str) -> Text { layers(text)[0] }

// A value that a module can read follows its call, as ⟦name=value⟧, but is no part of the text.
// This returns the text, and then each such value.
pub fn layers(text: Str) -> List<Text> {
  var open: List<Text> = [""], closed = List<Text>(), is_place = false
  for c in text.chars {
    match c {
      '⟨' | '⟩' => is_place = c == '⟨'
      '⟦' => open.push("")
      '⟧' => closed.push(open.remove(open.size - 1))
      '‹' | '›' | '«' | '»' => {}
      else => if not is_place { open[open.size - 1].push_char(c) }
    }
  }

  open + closed
}

fn Result.has_tag(self) -> Bool { @text.contains("«") }

// Takes on what went into `other`, but not its text.
fn Result.after(self, other: Result) -> Result {
  Result {
    text: @text,
    breakages: @breakages,
    loops: @loops.union(other.loops),
    calls: @calls.union(other.calls),
    reads: @reads.union(other.reads),
    modules: @modules.union(other.modules),
    is_blind: @is_blind or other.is_blind,
    calls_missing_page: @calls_missing_page or other.calls_missing_page,
    meets_unfamiliar_tag: @meets_unfamiliar_tag or other.meets_unfamiliar_tag,
    meets_caption_with_braces: @meets_caption_with_braces or other.meets_caption_with_braces,
  }
}

fn Result.plus(self, other: Result) -> Result {
  Result { ..@after(other), text: @text + other.text, breakages: @breakages + other.breakages }
}

fn Result.trimmed(self) -> Result { Result { ..self, text: @text.trim() } }

// Where pieces are expanded: with which values, and inside calls of which pages.
type Scope {
  wiki: read Wiki,
  works_out_all: Bool = false,
  unexpanded: [Tag],
  is_included: Bool = false,
  values: Map<Text, Result> = Map(),
  callers: List<Text> = [],
  place: Text = "",
}

// `unexpanded` has the unfamiliar tags that take their contents as written.
pub fn Wiki.show(self, title: Str, unexpanded: [Tag] = []) -> Result {
  Scope { wiki: self, unexpanded }.expand(@pages[title].pieces)
}

pub fn Wiki.truth(self, title: Str, unexpanded: [Tag] = []) -> Text {
  unmarked(Scope { wiki: self, works_out_all: true, unexpanded }.expand(@pages[title].pieces).text)
}

fn Scope.at(self, step: Str) -> Scope { Scope { ..self, place: "{@place}/{step}" } }

fn Scope.expand(self, pieces: [Piece]) -> Result {
  var total = Result {}
  for index, piece in pieces {
    here = @at("{index}")
    starts_line = pieces.get(index - 1) is some(:word("\n"))
    total = total.plus(match piece {
      :word(word) => Result { text: word }
      :escape(sign) => Result { text: if sign == "!" { "|" } else { "=" } }
      :blank(name, some(default)) => @values.get(name) else here.expand(default)
      :blank(name, none) => @values.get(name)
        else Result { text: wikitext([piece]), breakages: ["“{name}” is left unfilled"] }
      :call(title, parts) => on_its_line(here.call(title, parts), starts_line)
      :function(function, subject, parts) =>
        on_its_line(here.run(function, subject, parts), starts_line)
      :tag(tag, inside) => here.enclosed(tag, inside)
      :captioned(tag, caption) => here.captioned(tag, caption)
    })
  }

  total
}

fn Scope.enclosed(self, tag: Tag, inside: [Piece]) -> Result {
  content = match tag {
    :onlyinclude => return @expand(inside)
    :includeonly => return if @is_included { @expand(inside) } else { Result {} }
    :noinclude => return if @is_included { Result {} } else { @expand(inside) }
    :nowiki => Result { text: wikitext(inside) }
    :poem | :imagemap if @unexpanded.has(tag) => Result { text: wikitext(inside) }
    :poem | :imagemap => Scope { ..self, is_included: false }.expand(inside)
    :ref | :gallery => Scope { ..self, is_included: false, values: Map() }.expand(inside)
  }

  place = if @works_out_all { "⟨{@place}⟩" } else { "" }
  Result {
    ..content,
    text: "«{place}<{tag.name}>{content.text}</{tag.name}>»",
    meets_unfamiliar_tag: content.meets_unfamiliar_tag or tag is :poem | :imagemap,
  }
}

// The wiki expands a caption, unless it's a <ref>'s. The program never does.
fn Scope.captioned(self, tag: Tag, caption: [Piece]) -> Result {
  var text = wikitext([:captioned(tag, caption)])
  if @works_out_all {
    text = "⟨{@place}⟩{text}{if tag is :ref { "" } else { @expand(caption).text }}"
  }

  Result {
    text: "«{text}»",
    meets_unfamiliar_tag: tag is :poem | :imagemap,
    meets_caption_with_braces: tag is not :ref and wikitext(caption).contains(`{{`),
  }
}

// A call whose text begins a list is put on a new line.
fn on_its_line(result: Result, starts_line: Bool) -> Result {
  is_list = result.text.starts_with("*") or result.text.starts_with("#")
  if is_list and not starts_line { Result { ..result, text: "\n" + result.text } } else { result }
}

fn Scope.call(self, title: Text, parts: [Part]) -> Result {
  var way: List<Text> = [title], circle: List<Text>? = none
  while @wiki.pages.get(way[way.size - 1])?.redirect is some(target) {
    circle = way.find(target).map(first => way[first..] + [target])
    if circle is not none { break }
    way.push(target)
  }

  // The third page on the way is included as it is, even if it's a redirect.
  way.truncate(3)
  var result = if circle is some(chain) { looped(chain) } else { @include(way, parts) }

  // It's a call of the template wherever that leads.
  if way.has(template) { result.calls.add(@place) }
  result
}

// `way` goes from the page that's named, through any redirects, to the one that's included.
fn Scope.include(self, way: [Text], parts: [Part]) -> Result {
  reached = way[way.size - 1]
  page = @wiki.pages.get(reached) else return Result {
    text: "[[:{way[0]}]]",
    breakages: ["{reached} doesn't exist"],
    calls_missing_page: true,
  }

  if @callers.find(reached) is some(first) { return looped(@callers[first..] + [reached]) }

  var values = Map<Text, Result>()
  for index, part in parts {
    var value = @at("value {index}").expand(part.value)
    var name = "{parts[..index].count(earlier => earlier.name is none) + 1}"
    if part.name is some(given) {
      name = wikitext(given).trim()
      value = value.trimmed()
    }

    if way.has(template) {
      value.reads.add(Supplied { place: @place, name, text: value.text })
    }

    values[name] = value
  }

  Scope { ..@at(reached), is_included: true, values, callers: @callers + [reached] }.expand(
    page.included()
  )
}

fn looped(chain: List<Text>) -> Result {
  Result {
    text: `<span class="error">Template loop detected: ` + "[[{chain[0]}]]</span>",
    loops: Set.of([chain]),
  }
}

// A part of a function, as its label and its value, and as the two together.
type Branch { has_label: Bool, label: Result, value: Result, whole: Result }

fn Scope.branch(self, part: Part) -> Branch {
  value = @at("value").expand(part.value)
  name = part.name else return Branch { has_label: false, label: value, value, whole: value }
  label = @at("name").expand(name)
  Branch { has_label: true, label, value, whole: label.plus(Result { text: "=" }).plus(value) }
}

fn Scope.run(self, function: Function, first: [Piece], parts: [Part]) -> Result {
  subject = @at("subject").expand(first)
  branches = List.filled_by(parts.size, index => @at("part {index}").branch(parts[index]))
  @answer(function, subject.trimmed(), branches).after(subject) catch Unworked(unworked) {
    @as_written(function, subject, branches, unworked.is_blind)
  }
}

type Unworked { is_blind: Bool = false }

fn Scope.as_written(
  self,
  function: Function,
  subject: Result,
  branches: [Branch],
  is_blind: Bool,
) -> Result {
  var left = Result { text: `‹{{` + function.spelling + ":", is_blind }.plus(subject)
  for branch in branches { left = left.plus(Result { text: "|" }).plus(branch.whole) }
  left.text.add(`}}`)
  if function is :lua {
    if module_named(subject) is some(title) {
      left.modules.add(title)
    } else {
      left.is_blind = true
    }

    for name, value in @values {
      left = left.plus(Result { ..value, text: "⟦{name}={value.text}⟧" })
    }
  }

  Result { ..left, text: left.text + "›", breakages: [] }
}

fn module_named(subject: Result) -> Text? {
  spaced = subject.text.cut('#').0.replace("_", " ").trim()
  name = spaced.split(' ').filter(word => word != "").join(" ")
  is_valid = name != "" and not name.chars.any(c => c is '<' | '[' | '{' | '|' | '\n')
  if not (subject.is_known() and is_valid) { return none }
  "Module:{name[..1].upper_ascii()}{name[1..]}"
}

// What the program leaves unworked only has stand-ins.
fn Scope.answer(self, function: Function, subject: Result, branches: [Branch]) -> Result {
  if not subject.is_known() { fail Unworked {} }
  (start, rest) = (subject.text.first_chars(1), subject.text[subject.text.first_chars(1).size..])
  match function {
    :if_filled => nth(branches, if subject.text == "" { 1 } else { 0 })
    :if_equal => {
      other = nth(branches, 0)
      @check_comparable(subject, other)
      nth(branches, if is_equal(subject, other) { 1 } else { 2 }).after(other)
    }
    :switch => @switched(subject, branches)
    :lower | :upper if subject.has_tag() and not @works_out_all => fail Unworked {}
    :lower | :upper => Result {
      ..subject,
      text: outside_tags(subject.text, to_upper: function is :upper),
    }
    :lower_first => Result { ..subject, text: start.lower_ascii() + rest }
    :upper_first => Result { ..subject, text: start.upper_ascii() + rest }
    :expression | :if_expression => @calculated(function, subject, branches)
    :if_error if @catches(subject) => nth(branches, 0)
    :if_error => if branches.size > 1 { nth(branches, 1) } else { subject }
    :format_number
      if branches.is_empty() and sums.with_commas(subject.text) is some(text) => Result { text }
    _ if not @works_out_all => fail Unworked {}
    :date | :format_number => Result { text: "{unmarked(subject.text).size % 2}" }
    :if_exists => nth(branches, unmarked(subject.text).size % 2)
    :lua => {
      // The wiki doesn't trim what a module returns.
      shown = nth(branches, 0).plus(@values.get("a") else Result {})
      if unmarked(subject.text).size % 2 == 0 { Result { text: " {shown.text} " } } else { shown }
    }
  }
}

fn Scope.calculated(self, function: Function, subject: Result, branches: [Branch]) -> Result {
  sum = if subject.has_tag() { Sum.unworked } else { sums.work_out(subject.text) }
  if sum is :unworked and not @works_out_all { fail Unworked {} }

  var result = match sum {
    :unworked => Result { text: "{unmarked(subject.text).size % 2}" }  // a stand-in
    :number(text) => Result { text }
    :error(message) => Result {
      text: `<strong class="error">`
        + message.replace(`"`, "&quot;").replace("<", "&lt;")
        + "</strong>",
      breakages: [message],
    }
  }

  if function is :expression {
    for branch in branches { result = result.after(branch.whole) }
  } else if sum is not :error(_) {
    result = nth(branches, if result.text is "" | "0" { 1 } else { 0 })
  }

  result
}

// The wiki doesn't see an error inside a tag. The program only trusts one that's outside them all.
fn Scope.catches(self, subject: Result) -> Bool {
  var seen = "", depth = 0
  for c in subject.text.chars {
    if c == '«' { depth += 1 }
    if depth == 0 { seen.push_char(c) }
    if c == '»' { depth -= 1 }
  }

  ends = subject.text.cut_text("«").0 + (subject.text.split_text("»").last() else "")
  if has_error(subject.text) and not has_error(ends) and not @works_out_all { fail Unworked {} }
  has_error(seen)
}

fn has_error(text: Str) -> Bool {
  text.contains(`<span class="error">`) or text.contains(`<strong class="error">`)
}

fn nth(branches: [Branch], index: Int) -> Result {
  branches.get(index).map(branch => branch.whole.trimmed()) else Result {}
}

fn outside_tags(text: Str, to_upper: Bool) -> Text {
  var changed = "", depth = 0
  for c in text.chars {
    if c == '«' { depth += 1 }
    if c == '»' { depth -= 1 }
    changed.add(
      if depth > 0 { "{c}" } else if to_upper { "{c}".upper_ascii() } else { "{c}".lower_ascii() }
    )
  }

  changed
}

// A tag only equals itself, and not another that's written alike.
fn Scope.check_comparable(self, subject: Result, other: Result) {
  if not other.is_known() { fail Unworked {} }
  if not @works_out_all and other.has_tag() and other.text == subject.text {
    fail Unworked { is_blind: true }
  }
}

fn is_equal(a: Result, b: Result) -> Bool {
  are_numbers = [a.text, b.text].all(text => text != "" and text.bytes.all(byte => byte.is_digit()))
  a.text == b.text or (are_numbers and a.text.trim_start_chars("0") == b.text.trim_start_chars("0"))
}

// A case with no label of its own has the value of the next that has one.
fn valued_from(cases: [Branch], start: Int?) -> Int? {
  (try start) + (try cases[(try start)..].find_where(case => case.has_label))
}

fn Scope.switched(self, subject: Result, cases: [Branch]) -> Result {
  labels = cases.map(case => case.label.trimmed())
  matching = labels.find_where(label => is_equal(subject, label))
  chosen = valued_from(cases, matching)
  default = if cases.last()?.has_label == false {
    some(cases.size - 1)
  } else {
    valued_from(cases, labels.find_last_where(label => label.text == "#default"))
  }

  // The labels are read until the value is settled.
  tested = if chosen is some(end) {
    labels[..if chosen == matching { end + 1 } else { end }]
  } else {
    labels[..]
  }

  var answer = (chosen else default).map(index => cases[index].value.trimmed()) else Result {}
  for index, label in tested {
    is_last_value = index == cases.size - 1 and not cases[index].has_label
    is_matched = matching is some(first) and first < index
    if not is_last_value {
      @check_comparable(if is_matched { Result {} } else { subject }, label)
    }

    answer = answer.after(label)
  }

  answer
}

// ## Finding pages

// How a text is read. A usage list goes by all of it, whatever its tags say.
type Reading = whole | shown | included

// Returns the pages that these pieces name, on any branch.
fn named_in(pieces: [Piece], reading: Reading) -> List<Text> {
  pieces.flat_map(piece => match piece {
    :word(_) | :escape(_) => List<Text>()
    :blank(_, default) => named_in(default else [], reading)
    :call(title, parts) => named_in(pieces_of(parts), reading) + [title]
    :function(_, subject, parts) => named_in(subject + pieces_of(parts), reading)
    :tag(tag, inside) => match (tag, reading) {
      (_, :whole) => named_in(inside, reading)
      (:nowiki, _) | (:noinclude, :included) | (:includeonly, :shown) => List<Text>()
      (:ref | :gallery | :poem | :imagemap, _) => named_in(inside, :shown)
      else => named_in(inside, reading)
    }
    :captioned(:ref, _) if reading is not :whole => List<Text>()
    :captioned(_, caption) => named_in(caption, reading)
  })
}

fn pieces_of(parts: [Part]) -> Pieces { parts.flat_map(part => (part.name else []) + part.value) }

fn Page.names_any(self, titles: Set<Text>, reading: Reading) -> Bool {
  if @redirect is some(target) { return titles.has(target) }
  named_in(if reading is :included { @included() } else { @pieces }, reading)
    .any(title => titles.has(title))
}

// Returns whether the template's own usage list names the page.
pub fn Wiki.lists(self, title: Str) -> Bool { @pages[title].names_any(Set.of([template]), :whole) }

// Returns the pages that name the template, or a page whose call may lead to it.
pub fn Wiki.users(self) -> Set<Text> {
  var leading: Set<Text> = Set.of([template])
  for _ in 0..@pages.size {
    for title, page in @pages {
      if page.names_any(leading, :included) { leading.add(title) }
    }
  }

  Set.of(@pages.keys().filter(title => @pages[title].names_any(leading, :whole)))
}
