// Compares the words between unworked calls that differ. Such a call could stand for anything, so
// this can't be told for sure, and NOTES.md gives the rule.
part of unknowns

// A text that's cut at the calls which the other text has more or fewer times. `calls` is all that
// was cut out, and all that any call can read.
type Cut { stretches: List<Stretch>, calls: Text }

// `bare` has neither white space nor the calls that both texts have.
type Stretch { text: Str, bare: Text }

fn Cut.new(text: Str, readable: Str, surplus: Map<Str, Int>) -> Cut {
  from text

  var stretches = List<Stretch>(), calls = "{readable}", copied = 0
  for span in outermost_calls(text) {
    if surplus[text[span.start..span.end]] == 0 { continue }
    stretches.push(Stretch(text[copied..span.start]))
    calls.add(text[span.start..span.end])
    copied = span.end
  }

  stretches.push(Stretch(text[copied..]))
  Cut { stretches, calls }
}

fn Stretch.new(text: Str) -> Stretch {
  var known = "", copied = 0
  for span in outermost_calls(text) {
    known.add(text[copied..span.start])
    copied = span.end
  }

  Stretch { text, bare: squeezed(known + text[copied..]) }
}

fn squeezed(text: Str) -> Text { text.split_in(padding).join("") }

// The stretches are paired in order, from the start and from the end. Each way, the first pair that
// clashes decides.
fn differ_between_calls(a: Str, b: Str, read_by_a: Str, read_by_b: Str) -> Bool {
  var surplus = Map<Str, Int>()
  for span in outermost_calls(a) { surplus.get_or_insert(a[span.start..span.end], 0) += 1 }
  for span in outermost_calls(b) { surplus.get_or_insert(b[span.start..span.end], 0) -= 1 }

  (one, other) = (Cut(a, read_by_a, surplus), Cut(b, read_by_b, surplus))
  (left, right) = (one.stretches[..], other.stretches[..])

  // Each way stops short of the far end, which is where the other begins.
  count = min(left.size, right.size) - 1
  from_start = List.filled_by(count, n => (n, n))
  from_end = List.filled_by(count, n => (left.size - 1 - n, right.size - 1 - n))
  [from_start, from_end].any(
    pairs => pairs.first_where(((i, j)) => clash(left[i], right[j])) is some((i, j))
      and one.loses(left[i], other)
      and other.loses(right[j], one)
  )
}

// Whether two stretches differ by more than what the calls at their ends could take or give.
fn clash(a: Stretch, b: Stretch) -> Bool {
  not covers(a.bare, b.bare)
    and not covers(b.bare, a.bare)
    and differ_in_known_text(squeezed(a.text), squeezed(b.text))
}

// Whether `b` lies inside `a`, or `a` ends as `b` begins for over half of the shorter one.
fn covers(a: Str, b: Str) -> Bool {
  if a.contains(b) { return true }
  start = b.first_chars(min(a.char_count(), b.char_count()) / 2 + 1)
  a.cut_text(start).1 is some(rest) and b[start.size..].starts_with(rest)
}

// Whether the stretch is gone from `other`, and hasn't just moved. It may have been shared out
// among several calls, so the longest of its words that are gone is looked for in them too.
fn Cut.loses(self, stretch: Stretch, other: Cut) -> Bool {
  if other.times(stretch) >= @times(stretch) { return false }

  (had, has) = (@word_counts(), other.word_counts())
  longest = words_in(stretch.text)
      .filter(word => not padding.has(word[0]) and (has.get(word) else 0) < had[word])
      .max_by(word => word.size)
    else return true
  other.times_in_calls(longest) <= @times_in_calls(longest)
}

fn Cut.times(self, stretch: Stretch) -> Int {
  (@stretches.map(own => own.bare[..]).join("") + squeezed(@calls)).count(stretch.bare)
}

fn Cut.times_in_calls(self, word: Str) -> Int { words_in(@calls).count(own => own == word) }

fn Cut.word_counts(self) -> Map<Str, Int> {
  var counts = Map<Str, Int>()
  for stretch in @stretches {
    for word in words_in(stretch.text) { counts.increment(word) }
  }

  counts
}
