// The conditions, and the few other functions that are worked out here.
part of expansion

// These aren't worked out, but they include no page, so equal calls of one have equal results.
const self_contained: Set<Text> = Set.of([
  "#if", "#ifeq", "#switch", "#expr", "#ifexpr", "#iferror", "#ifexist", "#time", "#timel",
  "#titleparts", "#rel2abs", "#tag", "#language", "#formatdate", "#property", "#statements",
  "#coordinates", "lc", "uc", "lcfirst", "ucfirst", "ns", "nse", "urlencode", "anchorencode",
  "localurl", "fullurl", "canonicalurl", "filepath", "formatnum", "padleft", "padright", "plural",
  "grammar", "gender", "displaytitle", "defaultsort", "shortdesc",
])

fn Expander.call_function(
  edit self,
  id: Str,
  first: Str?,
  name: Output,
  call: Call,
  frame: FrameId,
) -> Output {
  if @evaluate(id, first, name, call.parts, frame) is some(result) {
    return result.as_result(Function.from_name(id.trim_prefix("#")) else return result)
  }

  if id == "#tag" and first?.lower_ascii() is some(tag) and @site.tags.has(tag) { @note_tag(tag) }
  if self_contained.has(id) or @site.words.is_variable(id) {
    return @leave_unknown(name, call, frame)
  }

  if id != "#invoke" { return @leave_blind_spot(:other(id), name, call, frame) }

  @note_module(first)

  // A Lua module can also read the arguments of the template that invokes it.
  written = @leave_unknown(name, call, frame)
  written.as_reader(@read_all_arguments(frame), @frames[frame].template)
}

fn Expander.note_module(edit self, first: Str?) {
  if first is some(written) and is_known(written) {
    if @invoked.has(written) { return }
    if @site.modules.parse_invoked(written) is some(title) {
      @invoked.add(written)
      return @met.blind_spots.add(:lua(title))
    }
  }

  @met.blind_spots.add(:other("#invoke"))
}

// Returns none for any other function, or if the answer hangs on something unknown. `first` is the
// end of `name`, so any breakage in `name` is in that.
fn Expander.evaluate(
  edit self,
  id: Str,
  first: Str?,
  name: Output,
  parts: [Part],
  frame: FrameId,
) -> Output? {
  subject = first else return Output(cleaned(try variable(id, @page)))
  if not is_known(subject) { return none }
  match id {
    "#if" => @branch(parts, if subject.is_empty() { 1 } else { 0 }, frame)
    "#ifeq" => {
      other = @branch(parts, 0, frame)
      if not is_known(other.text) { return none }
      @branch(parts, if try @matches(subject, other.text) { 1 } else { 2 }, frame)
    }
    "#switch" => @switch(subject, parts, frame)
    // The wiki has put a marker in place of a tag, and these see only that.
    "lc" | "uc" | "#expr" | "#ifexpr" if wikitext.mentions_tag(subject, @site.tags) => none
    "#expr" => {
      answer = try arithmetic.evaluate(subject)

      // The wiki expands these, and drops them.
      for part in parts { _ = @expand_part(part, frame) }
      match answer {
        :value(text, _) => Output(text)
        :error(message) => failure(message)
      }
    }
    "#ifexpr" => match try arithmetic.evaluate(subject) {
      :value(_, is_true) => @branch(parts, if is_true { 0 } else { 1 }, frame)
      :error(message) => failure(message)
    }
    "#iferror" => if try errors.is_in(subject, @site.tags) {
      @branch(parts, 0, frame)
    } else if parts.size > 1 {
      @branch(parts, 1, frame)
    } else {
      name.argument(subject)
    }
    "formatnum" if @site.language == "en" => if parts.is_empty() {
      Output(try numbers.with_commas(subject))
    } else {
      plain = try numbers.without_commas(subject)
      if parts.size == 1 and @branch(parts, 0, frame).text == "R" { Output(plain) } else { none }
    }
    else => name.recased(try recased(id, subject))
  }
}

fn failure(message: Str) -> Output { Output(errors.written(message)).showing(:error(message)) }

fn recased(id: Str, text: Str) -> Text? {
  match id {
    "lc" => unicode.lower(text)
    "uc" => unicode.upper(text)
    "lcfirst" => unicode.lower(text.first_chars(1)) + text[text.first_chars(1).size..]
    "ucfirst" => titles.capitalized(text)
    else => none
  }
}

fn variable(id: Str, page: Title) -> Text? {
  match id {
    "!" => "|"
    "=" => "="
    "fullpagename" => escaped(page.text)
    "namespace" => page.split().0
    "pagename" => escaped(page.split().1)
    else => none
  }
}

// The wiki writes a name so that it can't be read as markup.
fn escaped(name: Str) -> Text {
  var text = ""
  for c in name.chars {
    if c is '"' | '&' | '\'' | '=' | ';' or (c == '*' and text.is_empty()) {
      text.add("&#{Int(c)};")
    } else {
      text.push_char(c)
    }
  }

  text
}

fn Expander.branch(edit self, parts: [Part], index: Int, frame: FrameId) -> Output {
  @expand_part(parts.get(index) else return Output(""), frame).trimmed()
}

// A case with no `=` shares the next one's result. If it's the last, it's the default.
fn Expander.switch(edit self, subject: Str, cases: [Part], frame: FrameId) -> Output? {
  var has_matched = false, is_default = false, default: Nodes? = none
  for index, case in cases {
    if has_matched and case.name is not none { return @expand(case.value, frame).trimmed() }

    label = @expand(case.name else case.value, frame).trimmed()
    if case.name is none and index == cases.size - 1 { return label }
    if not is_known(label.text) { return none }

    has_matched = has_matched or (try @matches(subject, label.text))
    is_default = is_default or @site.words.strip("default", label.text) == ""
    if case.name is none { continue }
    if has_matched { return @expand(case.value, frame).trimmed() }
    if is_default { default = case.value }
    is_default = false
  }

  @expand(default else return Output(""), frame).trimmed()
}

// On the wiki, a tag such as <ref> equals itself but not another that's written alike. That can't
// be told from their text, so this returns none.
fn Expander.matches(edit self, left: Str, right: Str) -> Bool? {
  if not is_same_value(left, right) { return false }
  if not wikitext.mentions_tag(left, @site.tags) { return true }
  @met.blind_spots.add(:other("a comparison of tags"))
  none
}

// Two numbers are compared by value, so that 01 equals 1.0. Whole numbers are never rounded: one
// that's too long for an Int is compared as text.
fn is_same_value(left: Str, right: Str) -> Bool {
  a = decoded(left)
  b = decoded(right)
  if a == b { return true }
  if is_whole(a) and is_whole(b) { return a.to_int() is some(x) and b.to_int() == x }
  number(a) is some(p) and number(b) is some(q) and p == q
}

fn decoded(text: Str) -> Text {
  if text.has('&') { titles.unescaped(text).trim() } else { text }
}

fn is_whole(text: Str) -> Bool { text.bytes.all(byte => byte is '0'..='9' | '+' | '-') }

fn number(text: Str) -> F64? {
  is_numeral = text.bytes.all(byte => byte is '0'..='9' | '+' | '-' | '.' | 'e' | 'E')
  if is_numeral { text.to_float() } else { none }
}
