// Follows the template's values and the functions' results into an expanded text, so that a heading
// can write them as blanks.
import ./unknowns

// The functions whose results differ from page to page, as values do.
pub table Function | spelling: Str {
  expr             | "#expr"
  formatnum        | "formatnum"
  lc               | "lc"
  uc               | "uc"
  lcfirst          | "lcfirst"
  ucfirst          | "ucfirst"
  pagename         | "PAGENAME"
  fullpagename     | "FULLPAGENAME"
  namespace        | "NAMESPACE"
}

// Where a text has a value that the template was given, or a function's result.
pub data Filling { origin: Origin, start: Size, end: Size }
pub type Origin = value(name: Frozen<Text>) | result(Function)

fn Filling.moved(self, distance: Int) -> Filling {
  Filling { ..self, start: @start + distance, end: @end + distance }
}

// The fillings of one text while it's being expanded. They're kept in two shapes, which only this
// module sees.
//
// Results never nest, since the outer one replaces any inside it. So they fit in one small entry
// for each byte, and can't outgrow the text however often a page repeats them. Any byte beyond the
// end of `results` is `:other`. As ranges, millions of results took over 20 times as long to
// expand.
//
// Values do nest, and which of them are written as blanks isn't known until both wordings have been
// expanded. So each needs a range of its own. One that's inside another is always shorter.
pub type Origins { results: List<Source> = [], values: List<Filling> = [] }

type Source = start_of_result(Function) | rest_of_result | other

pub fn Origins.new() -> Origins { Origins {} }

pub fn Origins.is_empty(self) -> Bool { @results.is_empty() and @values.is_empty() }

// Adds those of a text that's appended to this one, at `at`.
pub fn Origins.add(edit self, other: Origins, at: Size) {
  if not other.results.is_empty() {
    @results.grow_to(at, :other)
    @results.extend(other.results)
  }

  for value in other.values { @values.push(value.moved(at)) }
}

// Moves them along by `distance`, for a text that's now of this size.
pub fn Origins.shift(edit self, distance: Int, size: Int) {
  @values.retain(value => value.start + distance >= 0)
  for edit value in @values { value = value.moved(distance) }

  if @results.is_empty() { return }
  if distance < 0 { @results.remove_range(0, min(-distance, @results.size)) }
  if distance > 0 { @results = List.filled(distance, Source.other) + @results }
  @results.truncate(size)
}

pub fn Origins.note_result(edit self, text: Str, function: Function) {
  (start, end) = (text.size - text.trim_start().size, text.trim_end().size)
  @values.clear()
  @results = List.filled_by(end, at => {
    if at < start {
      Source.other
    } else if at == start {
      :start_of_result(function)
    } else {
      :rest_of_result
    }
  })
}

pub fn Origins.note_value(edit self, text: Str, name: Str) {
  (start, end) = (unknowns.margin(text), text.size - unknowns.end_margin(text))
  is_noted = @values.last() is some(inner) and (inner.start, inner.end) == (start, end)
  if start < end and not is_noted {
    @values.push(Filling { origin: :value(Frozen.of(name)), start, end })
  }
}

// Returns where the results and the values are in `text` without its marks, in order. One comes
// before any that's inside it, and a result before a value that's just that result.
pub fn Origins.fillings(self, text: Str) -> List<Filling> {
  var found = List<Filling>(), at: Size = 0
  for index, source in @results {
    if unknowns.is_mark(text[index]) { continue }
    if source is :start_of_result(function) {
      found.push(Filling { origin: :result(function), start: at, end: at + 1 })
    } else if source is :rest_of_result and edit found.last() is some(last) and last.end == at {
      last.end += 1
    }

    at += 1
  }

  marks = unknowns.Marks(text)
  for value in @values {
    found.push(Filling {
      ..value,
      start: marks.left_out(value.start),
      end: marks.left_out(value.end),
    })
  }

  found.sort_by(filling => (filling.start, -filling.end))
  found
}
