// How a text is split into words. Any other character, such as a space, stands by itself.
import unicode

// Chinese and Japanese have no spaces, so each of their wide characters is a word by itself.
fn joins_words(c: Char) -> Bool {
  if c <= '\u{7f}' { return c is 'a'..='z' | 'A'..='Z' | '0'..='9' }
  (unicode.is_letter(c) or unicode.is_digit(c)) and unicode.char_width(c) < 2
}

pub fn first_word(text: Str) -> Str {
  word = unicode.split_prefix_where(text, c => joins_words(c)).0
  if word.is_empty() { text.first_chars(1) } else { word }
}

pub fn words_in(text: Str) -> List<Str> {
  var found = List<Str>(), rest = text
  while not rest.is_empty() {
    word = first_word(rest)
    found.push(word)
    rest = rest[word.size..]
  }

  found
}

pub fn is_inside_word(text: Str, at: Size) -> Bool {
  var left = text[..at], right = text[at..]
  left.next_back() is some(a) and right.next_char() is some(b) and joins_words(a) and joins_words(b)
}
