// A slow, plain model of a wiki. It works on trees and not on wikitext, expands every argument
// whether it's read or not, and calls none of the program's code.
//
// It expands a page in two ways. `Wiki.show` leaves some calls unworked, between ‹ and ›, as
// README.md says that the program does. `Wiki.truth` works them all out, as a wiki would.

// The page that's replaced.
pub const template = "Template:T"

pub table Function | spelling: Str {
  if_filled        | "#if"
  if_equal         | "#ifeq"
  switch           | "#switch"
  lower            | "lc"
  upper            | "uc"
  lower_first      | "lcfirst"
  upper_first      | "ucfirst"
  expression       | "#expr"
  if_expression    | "#ifexpr"
  lua              | "#invoke"
}

// An escape is `{{!}}` or `{{=}}`.
pub type Piece =
  | word(Text)
  | escape(Text)
  | blank(name: Text, default: Pieces?)
  | call(title: Text, List<Part>)
  | function(Function, subject: Pieces, List<Part>)

pub type Pieces = List<Piece>
pub data Part { name: Pieces?, value: Pieces }

pub data Page { pieces: Pieces, redirect: Text? = none }

pub fn redirect_to(title: Str) -> Page {
  Page { pieces: [:word("#REDIRECT [[{title}]]")], redirect: title }
}

pub data Wiki { pages: Map<Text, Page> }

// ## Writing pages

pub fn wikitext(pieces: [Piece]) -> Text {
  pieces
    .map(piece => match piece {
      :word(word) => "{word}"
      :escape(sign) => braced(sign)
      :blank(name, none) => `{` + braced(name) + `}`
      :blank(name, some(default)) => `{` + braced("{name}|{wikitext(default)}") + `}`
      :call(title, parts) => braced(called_as(title) + written(parts))
      :function(function, subject, parts) =>
        braced("{function.spelling}:{wikitext(subject)}{written(parts)}")
    })
    .join("")
}

fn braced(text: Str) -> Text { `{{` + text + `}}` }

fn called_as(title: Str) -> Text {
  title.strip_prefix("Template:").map(name => "{name}") else ":{title}"
}

fn written(parts: [Part]) -> Text {
  parts
    .map(part => "|{part.name.map(name => wikitext(name) + "=") else ""}{wikitext(part.value)}")
    .join("")
}

// ## Expanding pages

// A value that a call of the template is given. `place` tells that call from the page's others.
pub data Supplied { place: Text, name: Text, text: Text }

// A text, and what went into making it: the loops, the places where the template was called, and
// the values that it read there. It's blind if something unworked could hide a change.
pub data Result {
  text: Text = "",
  loops: Set<List<Text>> = Set(),
  calls: Set<Text> = Set(),
  reads: Set<Supplied> = Set(),
  is_blind: Bool = false,
}

pub fn Result.is_known(self) -> Bool { not @text.contains("‹") }
pub fn unmarked(text: Str) -> Text { text.replace("‹", "").replace("›", "") }

// Takes on what went into `other`, but not its text.
fn Result.after(self, other: Result) -> Result {
  Result {
    text: @text,
    loops: @loops.union(other.loops),
    calls: @calls.union(other.calls),
    reads: @reads.union(other.reads),
    is_blind: @is_blind or other.is_blind,
  }
}

fn Result.plus(self, other: Result) -> Result {
  Result { ..@after(other), text: @text + other.text }
}

fn Result.trimmed(self) -> Result { Result { ..self, text: @text.trim() } }

// Where pieces are expanded: with which values, and inside calls of which pages.
type Scope {
  wiki: read Wiki,
  works_out_all: Bool = false,
  values: Map<Text, Result> = Map(),
  callers: List<Text> = [],
  place: Text = "",
}

pub fn Wiki.show(self, title: Str) -> Result { Scope { wiki: self }.expand(@pages[title].pieces) }

pub fn Wiki.truth(self, title: Str) -> Text {
  Scope { wiki: self, works_out_all: true }.expand(@pages[title].pieces).text
}

fn Scope.at(self, step: Str) -> Scope { Scope { ..self, place: "{@place}/{step}" } }

fn Scope.expand(self, pieces: [Piece]) -> Result {
  var total = Result {}
  for index, piece in pieces {
    here = @at("{index}")
    starts_line = pieces.get(index - 1) is some(:word("\n"))
    total = total.plus(match piece {
      :word(word) => Result { text: word }
      :escape(sign) => Result { text: if sign == "!" { "|" } else { "=" } }
      :blank(name, default) =>
        @values.get(name) else here.expand(default else [:word(wikitext([piece]))])
      :call(title, parts) => on_its_line(here.call(title, parts), starts_line)
      :function(function, subject, parts) =>
        on_its_line(here.run(function, subject, parts), starts_line)
    })
  }

  total
}

// A call whose text begins a list is put on a new line.
fn on_its_line(result: Result, starts_line: Bool) -> Result {
  is_list = result.text.starts_with("*") or result.text.starts_with("#")
  if is_list and not starts_line { Result { ..result, text: "\n" + result.text } } else { result }
}

fn Scope.call(self, title: Text, parts: [Part]) -> Result {
  var way: List<Text> = [title]
  while @wiki.pages.get(way[way.size - 1])?.redirect is some(target) {
    if way.find(target) is some(first) { return looped(way[first..] + [target]) }
    way.push(target)
  }

  // The third page on the way is included as it is, even if it's a redirect.
  way.truncate(3)
  reached = way[way.size - 1]
  page = @wiki.pages.get(reached) else return Result { text: "[[:{title}]]" }
  if @callers.find(reached) is some(first) { return looped(@callers[first..] + [reached]) }

  var values = Map<Text, Result>()
  for index, part in parts {
    var value = @at("value {index}").expand(part.value)
    var name = "{parts[..index].count(earlier => earlier.name is none) + 1}"
    if part.name is some(given) {
      name = wikitext(given).trim()
      value = value.trimmed()
    }

    if way.has(template) {
      value.reads.add(Supplied { place: @place, name, text: value.text })
    }

    values[name] = value
  }

  var result = Scope { ..@at(reached), values, callers: @callers + [reached] }.expand(page.pieces)
  if way.has(template) { result.calls.add(@place) }
  result
}

fn looped(chain: List<Text>) -> Result {
  Result {
    text: `<span class="error">Template loop detected: ` + "[[{chain[0]}]]</span>",
    loops: Set.of([chain]),
  }
}

// A part of a function, as its label and its value, and as the two together.
type Branch { has_label: Bool, label: Result, value: Result, whole: Result }

fn Scope.branch(self, part: Part) -> Branch {
  value = @at("value").expand(part.value)
  name = part.name else return Branch { has_label: false, label: value, value, whole: value }
  label = @at("name").expand(name)
  Branch { has_label: true, label, value, whole: label.plus(Result { text: "=" }).plus(value) }
}

fn Scope.run(self, function: Function, first: [Piece], parts: [Part]) -> Result {
  subject = @at("subject").expand(first)
  branches = List.filled_by(parts.size, index => @at("part {index}").branch(parts[index]))
  if @answer(function, subject.trimmed(), branches) is some(answer) { return answer.after(subject) }

  var left =
    Result { text: `‹{{` + function.spelling + ":", is_blind: function is :lua }.plus(subject)
  for branch in branches { left = left.plus(Result { text: "|" }).plus(branch.whole) }
  left.text.add(`}}`)
  if function is :lua {
    for name, value in @values { left = left.plus(Result { text: "|{name}=" }).plus(value) }
  }

  left.plus(Result { text: "›" })
}

// Returns none if the call is left unworked. The last three functions only have stand-ins.
fn Scope.answer(self, function: Function, subject: Result, branches: [Branch]) -> Result? {
  if not subject.is_known() { return none }
  (start, rest) = (subject.text.first_chars(1), subject.text[subject.text.first_chars(1).size..])
  match function {
    :if_filled => nth(branches, if subject.text == "" { 1 } else { 0 })
    :if_equal => {
      other = nth(branches, 0)
      if not other.is_known() { return none }
      nth(branches, if is_equal(subject, other) { 1 } else { 2 }).after(other)
    }
    :switch => switched(subject, branches)
    :lower => Result { text: subject.text.lower_ascii() }
    :upper => Result { text: subject.text.upper_ascii() }
    :lower_first => Result { text: start.lower_ascii() + rest }
    :upper_first => Result { text: start.upper_ascii() + rest }
    _ if not @works_out_all => none
    :expression => Result { text: "{subject.text.size % 2}" }
    :if_expression => nth(branches, subject.text.size % 2)
    :lua => nth(branches, 0).plus(@values.get("a") else Result {}).trimmed()
  }
}

fn nth(branches: [Branch], index: Int) -> Result {
  branches.get(index).map(branch => branch.whole.trimmed()) else Result {}
}

fn is_equal(a: Result, b: Result) -> Bool {
  are_numbers = [a.text, b.text].all(text => text != "" and text.bytes.all(byte => byte.is_digit()))
  a.text == b.text or (are_numbers and a.text.trim_start_chars("0") == b.text.trim_start_chars("0"))
}

// A case with no label of its own has the value of the next that has one.
fn valued_from(cases: [Branch], start: Int?) -> Int? {
  (try start) + (try cases[(try start)..].find_where(case => case.has_label))
}

fn switched(subject: Result, cases: [Branch]) -> Result? {
  labels = cases.map(case => case.label.trimmed())
  matching = labels.find_where(label => is_equal(subject, label))
  chosen = valued_from(cases, matching)
  default = if cases.last()?.has_label == false {
    some(cases.size - 1)
  } else {
    valued_from(cases, labels.find_last_where(label => label.text == "#default"))
  }

  // The labels are read until the value is settled.
  tested = if chosen is some(end) {
    labels[..if chosen == matching { end + 1 } else { end }]
  } else {
    labels[..]
  }

  var answer = (chosen else default).map(index => cases[index].value.trimmed()) else Result {}
  for index, label in tested {
    is_last_value = index == cases.size - 1 and not cases[index].has_label
    if not label.is_known() and not is_last_value { return none }
    answer = answer.after(label)
  }

  answer
}

// ## Finding pages

// Returns the pages that these pieces name, on any branch.
fn named_in(pieces: [Piece]) -> List<Text> {
  pieces.flat_map(piece => match piece {
    :word(_) | :escape(_) => List<Text>()
    :blank(_, default) => named_in(default else [])
    :call(title, parts) => named_in(pieces_of(parts)) + [title]
    :function(_, subject, parts) => named_in(subject + pieces_of(parts))
  })
}

fn pieces_of(parts: [Part]) -> Pieces { parts.flat_map(part => (part.name else []) + part.value) }

// Returns the pages that lead to the template.
pub fn Wiki.users(self) -> Set<Text> {
  var users = Set<Text>()
  for _ in 0..@pages.size {
    for title, page in @pages {
      named = page.redirect.map(target => List.filled(1, target)) else named_in(page.pieces)
      if named.any(other => other == template or users.has(other)) { users.add(title) }
    }
  }

  users
}
