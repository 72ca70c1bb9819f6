// Finds what differs between two expansions, in a form that's the same from page to page.
import diff
import unicode
import ./origins { Filling, Function, Origin }
import ./spans { Span }
import ./words { first_word, is_inside_word }

// A value that a page gave the template, for the blank `name`.
pub data Value { name: Text, text: Text }

// Text that was replaced, with the page's own values written as blanks, such as `{{{year}}}`, and
// its results as calls, such as `{{#expr}}`. So one edit to a template makes the same Change on
// pages that fill it in differently. `:result` is one that only became another of the same
// function. The last three aren't in the page's text, but in the values that a call can read.
pub type Change =
  | text(removed: Text, added: Text)
  | result(Function)
  | in_value(Change)
  | value_given(name: Text)
  | value_withheld(name: Text)

// Where a text is from. `:no_value` stands in for a value that only the other wording gives.
pub type Place =
  | page
  | value(call: Frozen<Text>, name: Text)
  | no_value(call: Frozen<Text>, name: Text)

// A text as one wording has it. `calls` has its outermost Lua calls, in order.
pub data Side {
  text: Text,
  fillings: List<Filling> = [],
  calls: List<Span> = [],
  place: Place = :page,
}

// The old text, and the new.
pub type Pair = (Side, Side)

// A Change as it reads on one page, in the old text and in the new.
pub data Example { before: Excerpt, after: Excerpt }

// The part of a text that differs, with a little of the same text on each side.
pub data Excerpt { lead: Text, middle: Frozen<Text>, trail: Text, place: Place = :page }

// `forms` has the ways to describe it. Going from "Ann, 1950, paints" to "Ann, paints" removes
// either ", 1950" or "1950, ", and only other pages can show which of them the template wrote.
pub data Difference { forms: Frozen<List<Change>>, example: Example }

// Lets the differences that many pages have alike share their text. That can be megabytes, as when
// a proposal makes or ends a tangle of loops, and each loop has its error in the text.
pub type Pool { forms: Set<Frozen<List<Change>>> = Set(), middles: Set<Frozen<Text>> = Set() }

pub fn Pool.new() -> Pool { Pool {} }

pub fn Pool.share(edit self, edit difference: Difference) {
  claim identical(difference, old difference)

  share(edit @forms, edit difference.forms)
  share(edit @middles, edit difference.example.before.middle)
  share(edit @middles, edit difference.example.after.middle)
}

fn share<T: Key + Copy>(edit known: Set<T>, edit value: T) {
  if known.position(value) is some(at) { value = known.key_at(at) } else { known.add(value) }
}

const context_tokens = 12
const max_slide_tokens = 4

// Bounds the work that goes into trying a value where it turns out not to be. A page can be written
// so that every word looks like the start of a long one. A byte costs 1, and this is about a
// second.
const max_wasted = 1 << 30
const work_per_try = 32

// Returns each kind of difference, at the first place where it occurs. One in a value is left out
// if an earlier pair had it in the page's text.
pub fn between(pairs: [Pair], values: [Value]) -> List<Difference> {
  index = ValueIndex(values)
  var found = Map<List<Change>, Example>(), in_page = Set<Change>(), wasted = 0
  for (before, after) in pairs {
    old_tokens = tokens(before, index, edit wasted)
    new_tokens = tokens(after, index, edit wasted)

    // Both texts have to be split in the same way, so then no value is written as a blank.
    if wasted > max_wasted { return between(pairs, []) }

    if change_of_presence(before.place, after.place) is some(change) {
      _ = found.get_or_insert_by([change], () => Example {
        before: excerpt(old_tokens, 0, old_tokens.size, before.place),
        after: excerpt(new_tokens, 0, new_tokens.size, after.place),
      })

      continue
    }

    rough = hunks(old_tokens.map(token => token.text), new_tokens.map(token => token.text))
    for hunk in by_result(rough, old_tokens, new_tokens) {
      var changes = forms(hunk, old_tokens, new_tokens)
      if before.place is :page {
        if pairs.size > 1 { in_page.extend(changes) }
      } else {
        if changes.any(change => in_page.has(change)) { continue }
        changes = changes.map(change => Change.in_value(change))
      }

      _ = found.get_or_insert_by(changes, () => Example {
        before: excerpt(old_tokens, hunk.old_start, hunk.old_end, before.place),
        after: excerpt(new_tokens, hunk.new_start, hunk.new_end, after.place),
      })
    }
  }

  found.map((forms, example) => Difference { forms: Frozen.of(forms), example })
}

fn change_of_presence(before: Place, after: Place) -> Change? {
  match (before, after) {
    (:no_value(_, name), _) => Change.value_given(name)
    (_, :no_value(_, name)) => Change.value_withheld(name)
    else => none
  }
}

fn excerpt(all: [Token], start: Size, end: Size, place: Place) -> Excerpt {
  Excerpt {
    lead: text_of(all[..start].last_items(context_tokens)),
    middle: Frozen.of(text_of(all[start..end])),
    trail: text_of(all[end..].first_items(context_tokens)),
    place,
  }
}

fn forms(hunk: Hunk, before: [Token], after: [Token]) -> List<Change> {
  if hunk.new_start == hunk.new_end {
    return slides(before, hunk.old_start, hunk.old_end).map(removed => Change.text(removed, ""))
  }

  if hunk.old_start == hunk.old_end {
    return slides(after, hunk.new_start, hunk.new_end).map(added => Change.text("", added))
  }

  (removed, added) = (before[hunk.old_start..hunk.old_end], after[hunk.new_start..hunk.new_end])
  if (removed, added) is ([a], [b]) and a.shared_function(b) is some(function) {
    return [:result(function)]
  }

  (old_pattern, new_pattern) = (pattern_of(removed), pattern_of(added))
  if old_pattern != new_pattern { return [:text(old_pattern, new_pattern)] }

  // Two values of one blank can only be told apart by their words.
  [:text(text_of(removed), text_of(added))]
}

// Returns the nearby runs whose removal leaves the same text as this one's, from left to right. Lua
// calls all begin and end alike, so it looks further for a run that cuts none of them.
fn slides(all: [Token], start: Size, end: Size) -> List<Text> {
  size = end - start
  whole = uncut_start(all, start, size)
  first = whole else start
  var left = first, right = first
  while first - left < max_slide_tokens and can_slide(all, left - 1, size) { left -= 1 }
  while right - first < max_slide_tokens and can_slide(all, right, size) { right += 1 }

  List
    .filled_by(right - left + 1, step => left + step)
    .filter(at => whole is none or not cuts_call(all, at, size))
    .map(at => pattern_of(all[at..at + size]))
}

// Whether removing `size` tokens at `at` leaves the same text as removing them one further on.
fn can_slide(all: [Token], at: Int, size: Size) -> Bool {
  at >= 0 and at + size < all.size and all[at].text == all[at + size].text
}

fn cuts_call(all: [Token], at: Size, size: Size) -> Bool {
  all[at].continues_call or all.get(at + size)?.continues_call == true
}

fn uncut_start(all: [Token], start: Size, size: Size) -> Size? {
  var at = start
  while cuts_call(all, at, size) and can_slide(all, at - 1, size) { at -= 1 }
  while cuts_call(all, at, size) and can_slide(all, at, size) { at += 1 }
  if cuts_call(all, at, size) { none } else { at }
}

// A run of old tokens, and the run of new ones that replaces it.
type Hunk { old_start: Size, old_end: Size, new_start: Size, new_end: Size }

fn Hunk.size(self) -> Int { @old_end - @old_start + @new_end - @new_start }

fn Hunk.through(self, later: Hunk) -> Hunk {
  Hunk { ..self, old_end: later.old_end, new_end: later.new_end }
}

// Leaves out the tokens that both runs begin or end with.
fn Hunk.trimmed(self, before: [Str], after: [Str]) -> Hunk {
  var hunk = self
  while hunk.has_both() and before[hunk.old_start] == after[hunk.new_start] {
    hunk.old_start += 1
    hunk.new_start += 1
  }

  while hunk.has_both() and before[hunk.old_end - 1] == after[hunk.new_end - 1] {
    hunk.old_end -= 1
    hunk.new_end -= 1
  }

  hunk
}

fn Hunk.has_both(self) -> Bool { @old_start < @old_end and @new_start < @new_end }

// Returns one hunk in place of two, if only a space is between them, so that a phrase stays whole.
// It also does if that's no longer, as when a page's full stop was matched to one in removed text.
fn join(first: Hunk, second: Hunk, before: [Str], after: [Str]) -> Hunk? {
  whole = first.through(second).trimmed(before, after)
  is_phrase = before[first.old_end..second.old_start] is [" "]
  if is_phrase or whole.size() <= first.size() + second.size() { whole } else { none }
}

fn hunks(before: [Str], after: [Str]) -> List<Hunk> {
  var runs = List<Hunk>(), old_at: Size = 0, new_at: Size = 0
  for step in diff.items(before, after) {
    (old_start, new_start) = (old_at, new_at)
    if step is not :added(_) { old_at += 1 }
    if step is not :removed(_) { new_at += 1 }
    if step is :same(_, _) { continue }

    hunk = Hunk { old_start, old_end: old_at, new_start, new_end: new_at }
    if edit runs.last() is some(last) and last.old_end == old_start {
      last = last.through(hunk)
    } else {
      runs.push(hunk)
    }
  }

  var joined = List<Hunk>()
  for run in runs {
    if edit joined.last() is some(last) and join(last, run, before, after) is some(whole) {
      last = whole
    } else {
      joined.push(run)
    }
  }

  joined
}

// Where only results differ, this gives each one a hunk of its own. It also drops a hunk whose text
// is the same on both sides, which happens if that's one result on one side, and words on the
// other.
fn by_result(rough: [Hunk], before: [Token], after: [Token]) -> List<Hunk> {
  // When 1–2 becomes 2–3, the two 2s have been matched, and there's a hunk on each side of them.
  var joined = List<Hunk>()
  for hunk in rough {
    if edit joined.last() is some(last)
        and not last.is_level()
        and last.through(hunk).only_changes_results(before, after) {
      last = last.through(hunk)
    } else {
      joined.push(hunk)
    }
  }

  joined
    .flat_map(hunk => if hunk.only_changes_results(before, after) { hunk.pairs() } else { [hunk] })
    .filter(
      hunk => text_of(before[hunk.old_start..hunk.old_end])
        != text_of(after[hunk.new_start..hunk.new_end])
    )
}

fn Hunk.is_level(self) -> Bool { @old_end - @old_start == @new_end - @new_start }

fn Hunk.only_changes_results(self, before: [Token], after: [Token]) -> Bool {
  if not @is_level() { return false }
  for step, a in before[@old_start..@old_end] {
    b = after[@new_start + step]
    if a.text != b.text and a.shared_function(b) is none { return false }
  }

  true
}

// Splits a level hunk into one for each token.
fn Hunk.pairs(self) -> List<Hunk> {
  List.filled_by(@old_end - @old_start, step => Hunk {
    old_start: @old_start + step,
    old_end: @old_start + step + 1,
    new_start: @new_start + step,
    new_end: @new_start + step + 1,
  })
}

// A word, one other character, or the whole of a value or a result.
type Token { text: Str, origin: Origin? = none, continues_call: Bool = false }

fn Token.pattern(self) -> Text {
  match @origin {
    some(:value(name)) => "\{\{\{{name.value}\}\}\}"
    some(:result(function)) => "\{\{{function.spelling}\}\}"
    none => @text
  }
}

fn Token.shared_function(self, other: Token) -> Function? {
  if (@origin, other.origin) is (some(:result(a)), some(:result(b))) and a == b { a } else { none }
}

fn text_of(run: [Token]) -> Text { run.map(token => token.text).join("") }
fn pattern_of(run: [Token]) -> Text { run.map(token => token.pattern()).join("") }

// Finds a value that the expansion couldn't follow, such as one in a missing page's name, by its
// words. `names` has each value's blank, and `sizes` the sizes of the values that begin with each
// word, largest first. A long list may have thousands of values that begin alike, but few sizes.
type ValueIndex { names: Map<Text, Frozen<Text>>, sizes: Map<Text, List<Size>> }

fn ValueIndex.new(values: [Value]) -> ValueIndex {
  var names = Map<Text, Frozen<Text>>(), sizes = Map<Text, List<Size>>()
  for value in values.sorted_by(value => -value.text.size) {
    if names.has(value.text) { continue }
    names[value.text] = Frozen.of(value.name)
    if value.text.char_list().any(c => unicode.is_letter(c) or unicode.is_digit(c)) {
      sizes.get_or_insert(first_word(value.text), []).push_unique(value.text.size)
    }
  }

  ValueIndex { names, sizes }
}

inline fn ValueIndex.first_token(self, text: Str, edit wasted: Int) -> Token {
  word = first_word(text)
  sizes = @sizes.get(word) else return Token { text: word }
  for size in sizes {
    if wasted > max_wasted { break }
    wasted += work_per_try
    start = text.slice(0, size) else continue
    if is_inside_word(text, size) { continue }
    if @names.get(start) is some(name) { return Token { text: start, origin: Origin.value(name) } }
    wasted += size
  }

  Token { text: word }
}

fn tokens(side: Side, index: ValueIndex, edit wasted: Int) -> List<Token> {
  from side, index

  fillings = outermost(side, index)
  var found = List<Token>(), at: Size = 0, ahead = fillings[..], calls = side.calls[..]
  while at < side.text.size {
    var token = token_at(side.text, at, ahead, index, edit wasted)
    while calls.first() is some(call) and call.end <= at { calls = calls[1..] }
    token.continues_call = calls.first() is some(call) and call.start < at
    at += token.text.size
    while ahead.first() is some(filling) and filling.end <= at { ahead = ahead[1..] }
    found.push(token)
  }

  found
}

// Leaves out the values that `index` doesn't have, and then any filling that's inside another.
fn outermost(side: Side, index: ValueIndex) -> List<Filling> {
  var kept = List<Filling>()
  for filling in side.fillings {
    if filling.start < (kept.last()?.end else 0) { continue }
    if filling.origin is :result(_) or index.names.has(side.text[filling.start..filling.end]) {
      kept.push(filling)
    }
  }

  kept
}

// `ahead` has the fillings from `at` on. Each is a token, unless it's part of a longer value.
// What's between them can only be taken for a value if it's whole words.
fn token_at(text: Str, at: Size, ahead: [Filling], index: ValueIndex, edit wasted: Int) -> Token {
  from text, index

  limit = ahead.first()?.start else text.size
  if not is_inside_word(text, at) {
    token = index.first_token(text[at..], edit wasted)
    end = at + token.text.size
    if end <= limit { return token }
    if token.origin is not none {
      last = ahead[ahead.partition_point(filling => filling.start < end) - 1]
      if last.end <= end and token.text.size > ahead[0].end - limit { return token }
      wasted += token.text.size
    }
  }

  if at < limit { return Token { text: first_word(text[at..limit]) } }
  Token { text: text[at..ahead[0].end], origin: ahead[0].origin }
}
