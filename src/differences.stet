// Finds what differs between two expansions, in a form that's the same from page to page.
import ./hunks { Hunk }
import ./origins { Filling, Function }
import ./spans { Span }
import ./supplied { Value }
import ./tokens { Splitter, Token, pattern_of, text_of }

// Text that was replaced, with the page's own values written as blanks, such as `{{{year}}}`, and
// its results as calls, such as `{{#expr}}`. So one edit to a template makes the same Change on
// pages that fill it in differently. `:result` is one that only became another of the same
// function. The last three aren't in the page's text, but in the values that a call can read.
pub type Change =
  | text(removed: Text, added: Text)
  | result(Function)
  | in_value(Change)
  | value_given(name: Text)
  | value_withheld(name: Text)

// Where a text is from. `:no_value` stands in for a value that only the other wording gives.
pub type Place =
  | page
  | value(call: Frozen<Text>, name: Text)
  | no_value(call: Frozen<Text>, name: Text)

// A text as one wording has it. `calls` has its outermost Lua calls, in order.
pub data Side {
  text: Text,
  fillings: List<Filling> = [],
  calls: List<Span> = [],
  place: Place = :page,
}

// The old text, and the new.
pub type Pair = (Side, Side)

// The texts that differ on one page: its own, and the values that its calls can read.
pub data Pairs { page: Pair? = none, values: List<Pair> = [] }

pub fn Pairs.is_empty(self) -> Bool { @page is none and @values.is_empty() }

// A Change as it reads on one page, in the old text and in the new.
pub data Example { before: Excerpt, after: Excerpt }

// The part of a text that differs, with a little of the same text on each side.
pub data Excerpt { lead: Text, middle: Frozen<Text>, trail: Text, place: Place = :page }

// `forms` has the ways to describe it. Going from "Ann, 1950, paints" to "Ann, paints" removes
// either ", 1950" or "1950, ", and only other pages can show which of them the template wrote.
pub data Difference { forms: Frozen<List<Change>>, example: Example }

// Lets the differences that many pages have alike share their text. That can be megabytes, as when
// a proposal makes or ends a tangle of loops, and each loop has its error in the text.
pub type Pool { forms: Set<Frozen<List<Change>>> = Set(), middles: Set<Frozen<Text>> = Set() }

pub fn Pool.new() -> Pool { Pool {} }

pub fn Pool.share(edit self, edit difference: Difference) {
  claim identical(difference, old difference)

  share(edit @forms, edit difference.forms)
  share(edit @middles, edit difference.example.before.middle)
  share(edit @middles, edit difference.example.after.middle)
}

fn share<T: Key + Copy>(edit known: Set<T>, edit value: T) {
  if known.position(value) is some(at) { value = known.key_at(at) } else { known.add(value) }
}

const context_tokens = 12
const max_slide_tokens = 4

// Returns each kind of difference, at the first place where it occurs.
pub fn between(pairs: Pairs, values: [Value]) -> List<Difference> {
  // Both texts of a pair have to be split in the same way. So if looking for the values takes too
  // long, it all starts again, and no value is written as a blank.
  find(pairs, Splitter(values))
    else find(pairs, Splitter([]))
    else panic("with no values, no work is wasted")
}

// Returns none if the splitter gives up.
fn find(pairs: Pairs, take splitter: Splitter) -> List<Difference>? {
  var found = Found()
  if pairs.page is some(pair) { add_in_page(edit found, try split(pair, edit splitter)) }

  if not pairs.values.is_empty() {
    var in_page = Set<Change>()
    for changes, _ in found { in_page.extend(changes) }
    for pair in pairs.values {
      add_in_value(edit found, try split(pair, edit splitter), in_page)
    }
  }

  found.map((forms, example) => Difference { forms: Frozen.of(forms), example })
}

// The forms of each difference, with its first example.
type Found = Map<List<Change>, Example>

type SplitPair { before: List<Token>, after: List<Token>, old_place: Place, new_place: Place }

fn split(pair: Pair, edit splitter: Splitter) -> SplitPair? {
  from pair

  SplitPair {
    before: try splitter.split(pair.0),
    after: try splitter.split(pair.1),
    old_place: pair.0.place,
    new_place: pair.1.place,
  }
}

fn add_in_page(edit found: Found, pair: SplitPair) {
  for hunk in hunks.align(pair.before, pair.after) {
    add(edit found, forms(hunk, pair.before, pair.after), pair, hunk)
  }
}

// A value that only one wording gives is one change. In any other, a change is left out if the
// page's own text has it too.
fn add_in_value(edit found: Found, pair: SplitPair, in_page: Set<Change>) {
  whole = Hunk { old_start: 0, old_end: pair.before.size, new_start: 0, new_end: pair.after.size }
  match (pair.old_place, pair.new_place) {
    (:no_value(_, name), _) => add(edit found, [:value_given(name)], pair, whole)
    (_, :no_value(_, name)) => add(edit found, [:value_withheld(name)], pair, whole)
    else => for hunk in hunks.align(pair.before, pair.after) {
      changes = forms(hunk, pair.before, pair.after)
      if changes.any(change => in_page.has(change)) { continue }
      add(edit found, changes.map(change => Change.in_value(change)), pair, hunk)
    }
  }
}

fn add(edit found: Found, changes: List<Change>, pair: SplitPair, hunk: Hunk) {
  _ = found.get_or_insert_by(changes, () => Example {
    before: excerpt(pair.before, hunk.old_start, hunk.old_end, pair.old_place),
    after: excerpt(pair.after, hunk.new_start, hunk.new_end, pair.new_place),
  })
}

fn excerpt(all: [Token], start: Size, end: Size, place: Place) -> Excerpt {
  Excerpt {
    lead: text_of(all[..start].last_items(context_tokens)),
    middle: Frozen.of(text_of(all[start..end])),
    trail: text_of(all[end..].first_items(context_tokens)),
    place,
  }
}

fn forms(hunk: Hunk, before: [Token], after: [Token]) -> List<Change> {
  if hunk.new_start == hunk.new_end {
    return slides(before, hunk.old_start, hunk.old_end).map(removed => Change.text(removed, ""))
  }

  if hunk.old_start == hunk.old_end {
    return slides(after, hunk.new_start, hunk.new_end).map(added => Change.text("", added))
  }

  (removed, added) = (before[hunk.old_start..hunk.old_end], after[hunk.new_start..hunk.new_end])
  if (removed, added) is ([a], [b]) and a.shared_function(b) is some(function) {
    return [:result(function)]
  }

  (old_pattern, new_pattern) = (pattern_of(removed), pattern_of(added))
  if old_pattern != new_pattern { return [:text(old_pattern, new_pattern)] }

  // Two values of one blank can only be told apart by their words.
  [:text(text_of(removed), text_of(added))]
}

// Returns the nearby runs whose removal leaves the same text as this one's, from left to right. Lua
// calls all begin and end alike, so it looks further for a run that cuts none of them.
fn slides(all: [Token], start: Size, end: Size) -> List<Text> {
  size = end - start
  whole = uncut_start(all, start, size)
  first = whole else start
  var left = first, right = first
  while first - left < max_slide_tokens and can_slide(all, left - 1, size) { left -= 1 }
  while right - first < max_slide_tokens and can_slide(all, right, size) { right += 1 }

  List
    .filled_by(right - left + 1, step => left + step)
    .filter(at => whole is none or not cuts_call(all, at, size))
    .map(at => pattern_of(all[at..at + size]))
}

// Whether removing `size` tokens at `at` leaves the same text as removing them one further on.
fn can_slide(all: [Token], at: Int, size: Size) -> Bool {
  at >= 0 and at + size < all.size and all[at].text == all[at + size].text
}

fn cuts_call(all: [Token], at: Size, size: Size) -> Bool {
  all[at].continues_call or all.get(at + size)?.continues_call == true
}

fn uncut_start(all: [Token], start: Size, size: Size) -> Size? {
  var at = start
  while cuts_call(all, at, size) and can_slide(all, at - 1, size) { at -= 1 }
  while cuts_call(all, at, size) and can_slide(all, at, size) { at += 1 }
  if cuts_call(all, at, size) { none } else { at }
}
