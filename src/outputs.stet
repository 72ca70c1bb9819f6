// A piece of expanded text, with a trace of where some of it came from. The trace travels beside
// the text and not in it, so no condition can see it, and no page can forge it.
import ./titles { Title }
import ./unknowns

pub type Breakage = unfilled(name: Text) | missing(Title) | error(message: Text)

pub type Output { pub readonly text: Text, trace: Trace = Trace {} }

// `breakages` has one entry for each time that the text shows one.
pub type Trace { breakages: List<Frozen<Breakage>> = [] }

pub fn Output.new(take text: Text) -> Output { Output { text } }

pub fn Output.into_parts(take self) -> (Text, Trace) { (take @text, take @trace) }

pub fn Output.add_text(edit self, text: Str) { @text.add(text) }

pub fn Output.add(edit self, other: Output) {
  @text.add(other.text)
  @trace.breakages.extend(other.trace.breakages)
}

pub fn Output.add_after(edit self, text: Str, other: Output) {
  @add_text(text)
  @add(other)
}

// Notes that the text shows this breakage once more.
pub fn Output.showing(take self, take breakage: Breakage) -> Output {
  @trace.breakages.push(Frozen.of(breakage))
  self
}

pub fn Output.trimmed(take self) -> Output { @rewritten(unknowns.trimmed(@text)) }

pub fn Output.with_line_for_block(take self) -> Output {
  Output { text: unknowns.with_line_for_block(take @text), trace: take @trace }
}

// For a call that isn't worked out, which may or may not show the breakages that are inside it.
pub fn Output.unworked(take self, is_loose: Bool = false) -> Output {
  @trace.breakages.clear()
  @rewritten(if is_loose { unknowns.loosely_marked(@text) } else { unknowns.marked(@text) })
}

// For text that still shows all that this does, as it would in capitals.
pub fn Output.rewritten(take self, take text: Text) -> Output {
  Output { text, trace: take @trace }
}

// Returns the breakages that `after` shows more times than `before` does.
pub fn more_shown(before: Trace, after: Trace) -> List<Breakage> {
  var gains = Map<Breakage, Int>()
  for shown in after.breakages { gains.get_or_insert(shown.value, 0) += 1 }
  for shown in before.breakages { gains.get_or_insert(shown.value, 0) -= 1 }
  gains.keys().filter(breakage => gains[breakage] > 0)
}
