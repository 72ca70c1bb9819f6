// Splits a text into the tokens that two texts are compared by.
import unicode
import ./differences { Side }
import ./origins { Filling, Function, Origin }
import ./spans { Span }
import ./supplied { Value }
import ./words { first_word, is_inside_word }

// A word, one other character, or the whole of a value or a result.
pub data Token { text: Str, origin: Origin? = none, continues_call: Bool = false }

fn Token.pattern(self) -> Text {
  match @origin {
    some(:value(name)) => "\{\{\{{name.value}\}\}\}"
    some(:result(function)) => "\{\{{function.spelling}\}\}"
    none => @text
  }
}

pub fn Token.shared_function(self, other: Token) -> Function? {
  if (@origin, other.origin) is (some(:result(a)), some(:result(b))) and a == b { a } else { none }
}

pub fn text_of(run: [Token]) -> Text { run.map(token => token.text).join("") }
pub fn pattern_of(run: [Token]) -> Text { run.map(token => token.pattern()).join("") }

// Bounds the work that goes into trying a value where it turns out not to be. A page can be written
// so that every word looks like the start of a long one. A byte costs 1, and this is about a
// second.
const max_wasted = 1 << 30
const work_per_try = 32

// Splits the texts of one page. It finds a value that the expansion couldn't follow, such as one in
// a missing page's name, by its words. `names` has each value's blank, and `sizes` the sizes of the
// values that begin with each word, largest first. A long list may have thousands of values that
// begin alike, but few sizes.
pub type Splitter { names: Map<Text, Frozen<Text>>, sizes: Map<Text, List<Size>>, wasted: Int = 0 }

pub fn Splitter.new(values: [Value]) -> Splitter {
  var names = Map<Text, Frozen<Text>>(), sizes = Map<Text, List<Size>>()
  for value in values.sorted_by(value => -value.text.size) {
    if names.has(value.text) { continue }
    names[value.text] = Frozen.of(value.name)
    if value.text.char_list().any(c => unicode.is_letter(c) or unicode.is_digit(c)) {
      sizes.get_or_insert(first_word(value.text), []).push_unique(value.text.size)
    }
  }

  Splitter { names, sizes }
}

// Returns none once it has wasted too much work on looking for values, in this text or earlier
// ones.
pub fn Splitter.split(edit self, side: Side) -> List<Token>? {
  from side

  fillings = @outermost(side)
  var found = List<Token>(), at: Size = 0, ahead = fillings[..], calls = side.calls[..]
  while at < side.text.size {
    var token = @token_at(side.text, at, ahead)
    while calls.first() is some(call) and call.end <= at { calls = calls[1..] }
    token.continues_call = calls.first() is some(call) and call.start < at
    at += token.text.size
    while ahead.first() is some(filling) and filling.end <= at { ahead = ahead[1..] }
    found.push(token)
  }

  if @wasted > max_wasted { none } else { found }
}

// Leaves out the values that it wasn't given, and then any filling that's inside another.
fn Splitter.outermost(self, side: Side) -> List<Filling> {
  var kept = List<Filling>()
  for filling in side.fillings {
    if filling.start < (kept.last()?.end else 0) { continue }
    if filling.origin is :result(_) or @names.has(side.text[filling.start..filling.end]) {
      kept.push(filling)
    }
  }

  kept
}

// `ahead` has the fillings from `at` on. Each is a token, unless it's part of a longer value.
// What's between them can only be taken for a value if it's whole words.
fn Splitter.token_at(edit self, text: Str, at: Size, ahead: [Filling]) -> Token {
  from text

  limit = ahead.first()?.start else text.size
  if not is_inside_word(text, at) {
    token = @first_token(text[at..])
    end = at + token.text.size
    if end <= limit { return token }

    // It runs into the next filling, which a plain word never may.
    if token.origin is not none {
      if can_absorb(Span { start: at, end }, ahead) { return token }
      @wasted += token.text.size
    }
  }

  if at < limit { return Token { text: first_word(text[at..limit]) } }
  Token { text: text[at..ahead[0].end], origin: ahead[0].origin }
}

// Whether a value that's found by its words may take the place of the fillings that it runs into,
// as "5 men" may if the 5 is a result. It mustn't cut the last of them in two. And it has to be
// more than just the first, whose origin was followed, where the value's is only a guess.
fn can_absorb(value: Span, ahead: [Filling]) -> Bool {
  first = ahead[0]
  last = ahead[ahead.partition_point(filling => filling.start < value.end) - 1]
  last.end <= value.end and value.end - value.start > first.end - first.start
}

// Returns the longest value that the text begins with, in whole words, or else its first word.
inline fn Splitter.first_token(edit self, text: Str) -> Token {
  from text

  word = first_word(text)
  sizes = @sizes.get(word) else return Token { text: word }
  for size in sizes {
    if @wasted > max_wasted { break }
    @wasted += work_per_try
    start = text.slice(0, size) else continue
    if is_inside_word(text, size) { continue }
    if @names.get(start) is some(name) { return Token { text: start, origin: Origin.value(name) } }
    @wasted += size
  }

  Token { text: word }
}
