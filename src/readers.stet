// Some calls that aren't worked out can read any value of the template that makes them. Those
// values are no part of the text. A template may have hundreds of both, so an expansion keeps each
// set of values once, and its readers only have their fingerprint.
import sha256 { Sha256 }
import ./differences { Pair, Pairs, Place, Side }
import ./outputs { Fingerprint, Output, Reader }
import ./spans { Span }
import ./unknowns { Marks, is_known, without_marks }

// By name, in the order that they were given.
pub type Values = Map<Text, Output>
pub type Readable = Map<Fingerprint, Given>

// `times` counts the calls of templates that were given these values.
pub data Given { values: Values, times: Size = 0 }

// It's the same for values that have the same names, order, texts and readers.
pub fn fingerprint(values: Values) -> Fingerprint {
  var hash = Sha256()
  for name, value in values {
    hash.add("{name.size} {value.text.size} {value.readers.size} {name}")
    hash.add(value.text)
    for reader in value.readers {
      invoker = reader.invoker.value?.text else ""
      hash.add("{reader.is_start_trimmed} {reader.is_end_trimmed} {invoker.size} {invoker}")
      hash.add(reader.values)
    }
  }

  hash.digest()
}

// Numbers each reader in the text by where its values are in `known`, so that two which are written
// alike are only equal if they can read the same.
pub fn numbered(text: Str, readers: [Reader], edit known: Set<Fingerprint>) -> Text {
  claim if is_known(text) { result == text }

  if is_known(text) { return text }
  var written = "", copied = 0
  for reader in readers {
    known.add(reader.values)
    number = known.position(reader.values) else panic("it has just been added")
    written.add(text[copied..reader.end])
    written.add(unknowns.in_marks(number))
    copied = reader.end
  }

  written + text[copied..]
}

pub fn all_values(readable: Readable) -> Text {
  var text = ""
  for _, given in readable {
    for _, value in given.values { text.add("{value.text}|".repeat(given.times)) }
  }

  text
}

// Returns the two texts if they differ, and each value that does for a reader which they both have.
pub fn pairs(before: Output, after: Output, had: Readable, has: Readable) -> Pairs {
  page = differing(before, after, :page)
  var search = Search { had, has }
  search.compare_values(before, after)
  Pairs { page, values: search.pairs }
}

fn differing(before: Output, after: Output, place: Place) -> Pair? {
  if before.text == after.text { none } else { (side(before, place), side(after, place)) }
}

type Search {
  had: read Readable,
  has: read Readable,
  compared: Set<(Fingerprint, Fingerprint)> = Set(),
  pairs: List<Pair> = [],
}

fn Search.compare_values(edit self, before: Output, after: Output) {
  for (one, other) in matched(before, after) {
    if one.values == other.values or @compared.has((one.values, other.values)) { continue }
    @compared.add((one.values, other.values))

    call = Frozen.of(without_marks(before.written(one)))
    (old_values, new_values) = (@had[one.values].values, @has[other.values].values)
    for name, value in old_values {
      if new_values.get(name) is some(new_value) {
        if differing(value, new_value, :value(call, name)) is some(pair) { @pairs.push(pair) }
        @compare_values(value, new_value)
      } else {
        @pairs.push((side(value, :value(call, name)), absent(call, name)))
      }
    }

    for name, value in new_values {
      if old_values.has(name) { continue }
      @pairs.push((absent(call, name), side(value, :value(call, name))))
    }
  }
}

fn absent(call: Frozen<Text>, name: Str) -> Side { Side { text: "", place: :no_value(call, name) } }

fn side(output: Output, take place: Place) -> Side {
  marks = Marks(output.text)
  var calls = List<Span>()
  for reader in output.readers {
    call = Span { start: marks.left_out(reader.start), end: marks.left_out(reader.end) }
    while calls.last() is some(inner) and inner.start >= call.start { _ = calls.pop() }
    calls.push(call)
  }

  Side { text: without_marks(output.text), fillings: output.fillings(), calls, place }
}

// Matches up the readers that are written alike, in order. If the texts differ, one may have been
// added or removed, so those that both have with the same values are left out first.
fn matched(before: Output, after: Output) -> List<(Reader, Reader)> {
  if before.text == after.text and before.readers.size == after.readers.size {
    return List.filled_by(before.readers.size, at => (before.readers[at], after.readers[at]))
  }

  var waiting = Map<Str, List<Reader>>()
  for reader in reverse only_in(before, after) {
    waiting.get_or_insert(before.written(reader), []).push(reader)
  }

  only_in(after, before)
    .filter_map(reader => (try waiting.get_or_insert(after.written(reader), []).pop(), reader))
}

fn only_in(output: Output, other: Output) -> List<Reader> {
  var unmatched = Map<(Str, Fingerprint), Int>()
  for reader in other.readers { unmatched.increment((other.written(reader), reader.values)) }

  output.readers.filter(reader => {
    edit count = unmatched.get_or_insert((output.written(reader), reader.values), 0)
    count -= 1
    count < 0
  })
}
