// A piece of expanded text, with a trace of where some of it came from. The trace travels beside
// the text and not in it, so no condition can see it, and no page can forge it.
import ./origins { Filling, Function, Origins }
import ./titles { Title }
import ./unknowns

pub type Breakage = unfilled(name: Text) | missing(Title) | error(message: Text)

// `readers` is in the order that they end.
pub type Output {
  pub readonly text: Text,
  pub readonly trace: Trace = Trace {},
  pub readonly readers: List<Reader> = [],
}

// A call that isn't worked out, and can read any value of the template that makes it. That's a Lua
// module, or a blank whose name isn't known. This has what its result hangs on that its text
// doesn't show. A module can ask which template invoked it. And unlike a function's result, its own
// may have white space at each end. `start` and `end` are where the call's marks are.
pub data Reader {
  values: Fingerprint,
  invoker: Frozen<Title?>,
  start: Int,
  end: Int,
  is_start_trimmed: Bool = false,
  is_end_trimmed: Bool = false,
}

pub type Fingerprint = [u8; 32]

fn Reader.moved(self, distance: Int) -> Reader {
  Reader { ..self, start: @start + distance, end: @end + distance }
}

pub fn Output.written(self, reader: Reader) -> Str {
  from self

  @text[reader.start..reader.end + 1]
}

// `breakages` has one entry for each time that the text shows one.
pub type Trace { breakages: List<Frozen<Breakage>> = [], origins: Origins = Origins() }

pub fn Output.new(take text: Text) -> Output { Output { text } }

pub fn Output.add_text(edit self, text: Str) { @text.add(text) }

pub fn Output.add(edit self, other: Output) {
  claim @text == old @text + other.text
  claim @trace.breakages == old @trace.breakages + other.trace.breakages

  @trace.origins.add(other.trace.origins, at: @text.size)
  for reader in other.readers { @readers.push(reader.moved(@text.size)) }
  @text.add(other.text)
  if not other.trace.breakages.is_empty() { @trace.breakages.extend(other.trace.breakages) }
}

pub fn Output.add_after(edit self, text: Str, other: Output) {
  @add_text(text)
  @add(other)
}

// Notes that the text shows this breakage once more.
pub fn Output.showing(take self, take breakage: Breakage) -> Output {
  claim result.text == old @text

  @trace.breakages.push(Frozen.of(breakage))
  self
}

// Notes that the whole text is this function's result, in place of any results or values inside it.
pub fn Output.as_result(take self, function: Function) -> Output {
  claim result.text == old @text and result.trace.breakages == old @trace.breakages

  @trace.origins.note_result(@text, function)
  self
}

// Notes that the whole text, but for the white space at its ends, is the template's value `name`.
pub fn Output.as_value(take self, name: Str) -> Output {
  claim result.text == old @text and result.trace.breakages == old @trace.breakages

  @trace.origins.note_value(@text, name)
  self
}

// For text that still shows the breakages that this does, as it would in capitals.
pub fn Output.recased(self, take text: Text) -> Output {
  Output { text, trace: Trace { breakages: @trace.breakages } }
}

// Takes a function's name with its `first` argument, and leaves just the argument.
pub fn Output.argument(take self, first: Str) -> Output {
  @shift(first.size - @text.trim_end().size, first.size)
  @text = first
  self
}

pub fn Output.trimmed(take self) -> Output {
  var output = @respaced(text => unknowns.trimmed(text))
  for edit reader in output.readers {
    if reader.start == 0 { reader.is_start_trimmed = true }
    if reader.end == output.text.size - 1 { reader.is_end_trimmed = true }
  }

  output
}

pub fn Output.with_line_for_block(take self) -> Output {
  @respaced(text => unknowns.with_line_for_block(text))
}

// For a call that isn't worked out, which may or may not show the breakages that are inside it.
pub fn Output.unworked(take self, is_loose: Bool = false) -> Output {
  @trace.breakages.clear()
  @respaced(text => if is_loose { unknowns.loosely_marked(text) } else { unknowns.marked(text) })
}

// Notes that this text, which is one unworked call, is a reader. `invoker` is none for a blank, and
// for a call that's on the page itself.
pub fn Output.as_reader(take self, values: Fingerprint, invoker: Title? = none) -> Output {
  (start, end) = unknowns.outer_marks(@text)
  @readers.push(Reader { values, invoker: Frozen.of(invoker), start, end })
  self
}

// `change` may only add or remove white space and marks, at the ends of the text.
fn Output.respaced(take self, change: fn(take Text) -> Text) -> Output {
  has_places = not @trace.origins.is_empty() or not @readers.is_empty()
  margin = if has_places { unknowns.margin(@text) } else { 0 }
  @text = change(replace(edit @text, ""))
  if has_places { @shift(unknowns.margin(@text) - margin, @text.size) }
  self
}

// Moves the readers and the origins along by `distance`, for a text that's now of this size.
fn Output.shift(edit self, distance: Int, size: Int) {
  for edit reader in @readers { reader = reader.moved(distance) }
  @trace.origins.shift(distance, size)
}

pub fn Output.fillings(self) -> List<Filling> { @trace.origins.fillings(@text) }

// Returns the breakages that `after` shows more times than `before` does.
pub fn more_shown(before: Trace, after: Trace) -> List<Breakage> {
  claim every breakage: Breakage {
    result.has(breakage) == (after.times(breakage) > before.times(breakage))
  }

  var gains = Map<Breakage, Int>()
  for at, shown in after.breakages {
    invariant every one: Breakage {
      (gains.get(one) else 0) == times_in(after.breakages[..at], one)
    }

    gains.get_or_insert(shown.value, 0) += 1
  }

  for at, shown in before.breakages {
    invariant every one: Breakage {
      (gains.get(one) else 0) == after.times(one) - times_in(before.breakages[..at], one)
    }

    gains.get_or_insert(shown.value, 0) -= 1
  }

  gains.keys().filter(breakage => gains[breakage] > 0)
}

pub spec fn Trace.times(self, breakage: Breakage) -> Int { times_in(@breakages, breakage) }

spec fn times_in(all: [Frozen<Breakage>], breakage: Breakage) -> Int {
  all.count(shown => shown.value == breakage)
}
