// Finds what differs between two expansions, in a form that's the same from page to page.
import diff
import unicode

// A value that a page gave the template, for the blank `name`.
pub data Value { name: Text, text: Text }

// Text that was replaced, with the page's own values written as blanks, such as `{{{year}}}`. So
// one edit to a template makes the same Change on pages that fill it in differently.
pub data Change { removed: Text, added: Text }

// A Change as it reads on one page, with a little of the old text on each side.
pub data Example { lead: Text, removed: Text, added: Text, trail: Text }

const context_bytes = 40

// Returns each kind of change, with the first place where it's made.
pub fn between(before: Str, after: Str, values: [Value]) -> Map<Change, Example> {
  var found = Map<Change, Example>()
  for replacement in replacements(before, after, values) {
    _ = found.get_or_insert_by(replacement.change, () => Example {
      lead: before[..replacement.start].last_bytes(context_bytes),
      removed: before[replacement.start..replacement.end],
      added: replacement.added,
      trail: before[replacement.end..].first_bytes(context_bytes),
    })
  }

  found
}

// The old text from `start` to `end` becomes `added`.
type Replacement {
  start: Size,
  end: Size,
  added: Text = "",
  change: Change = Change { removed: "", added: "" },
}

fn Replacement.remove(edit self, token: Token) {
  @end += token.text.size
  @change.removed.add(token.pattern())
}

fn Replacement.add(edit self, token: Token) {
  @added.add(token.text)
  @change.added.add(token.pattern())
}

// Replacements that only a space separates are joined, so that a phrase stays whole.
fn replacements(before: Str, after: Str, values: [Value]) -> List<Replacement> {
  index = ValueIndex(values)
  old_tokens = tokens(before, index)
  new_tokens = tokens(after, index)

  var found = List<Replacement>(), at: Size = 0
  for step in diff.items(old_tokens.map(token => token.text), new_tokens.map(token => token.text)) {
    if step is :same(position, _) {
      at += old_tokens[position].text.size
      continue
    }

    if edit found.last() is some(last) and before[last.end..at] == " " {
      last.remove(Token { text: " " })
      last.add(Token { text: " " })
    }

    if found.last()?.end != at { found.push(Replacement { start: at, end: at }) }
    edit current = found[found.size - 1]
    if step is :removed(position) { current.remove(old_tokens[position]) }
    if step is :added(position) { current.add(new_tokens[position]) }
    at = current.end
  }

  found
}

// A word, one other character, or the whole of a value for the blank `name`.
type Token { text: Str, name: Str? = none }

fn Token.pattern(self) -> Text {
  if @name is some(name) { "\{\{\{{name}\}\}\}" } else { @text }
}

// The values that begin with each word, longest first.
type ValueIndex { by_first_word: Map<Text, List<Value>> }

fn ValueIndex.new(values: [Value]) -> ValueIndex {
  var by_first_word = Map<Text, List<Value>>(), seen = Set<Text>()
  for value in values.sorted_by(value => -value.text.size) {
    has_words = value.text.char_list().any(c => unicode.is_letter(c) or unicode.is_digit(c))
    if has_words and not seen.has(value.text) {
      seen.add(value.text)
      by_first_word.get_or_insert(first_word(value.text), []).push(value)
    }
  }

  ValueIndex { by_first_word }
}

fn ValueIndex.first_token(self, text: Str) -> Token {
  word = first_word(text)
  for value in @by_first_word.get(word) else return Token { text: word } {
    if text.starts_with(value.text) and not is_inside_word(text, value.text.size) {
      return Token { text: text[..value.text.size], name: value.name }
    }
  }

  Token { text: word }
}

fn tokens(text: Str, index: ValueIndex) -> List<Token> {
  var found = List<Token>(), rest = text
  while not rest.is_empty() {
    token = index.first_token(rest)
    rest = rest[token.text.size..]
    found.push(token)
  }

  found
}

// Chinese and Japanese have no spaces, so each of their wide characters is a word by itself.
fn joins_words(c: Char) -> Bool {
  if c <= '\u{7f}' { return c is 'a'..='z' | 'A'..='Z' | '0'..='9' }
  (unicode.is_letter(c) or unicode.is_digit(c)) and unicode.char_width(c) < 2
}

fn first_word(text: Str) -> Str {
  word = unicode.split_prefix_where(text, c => joins_words(c)).0
  if word.is_empty() { text.first_chars(1) } else { word }
}

fn is_inside_word(text: Str, at: Size) -> Bool {
  var left = text[..at], right = text[at..]
  left.next_back() is some(a) and right.next_char() is some(b) and joins_words(a) and joins_words(b)
}
