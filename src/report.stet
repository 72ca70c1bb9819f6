// Words a survey for the editor.
import printf
import ./comparison { Finding, Reason }
import ./differences { Change, Example, Excerpt }
import ./expansion { Obstacle }
import ./grouping
import ./loops { Loop, LoopAge }
import ./outputs { Breakage }
import ./survey { Survey }
import ./titles { Title }

// A brief report cuts long lists and long texts short.
pub type Detail = brief | full

const brief_items = 10
const brief_bytes = 200

pub fn text(found: Survey, detail: Detail) -> Text {
  pages = found.ledger.pages
    .map((title, finding) => Row { title, finding })
    .sorted_by(row => row.title.text[..])

  var report = Report { detail }
  report.add_summary(found)
  report.add_breakages(pages)
  report.add_loops(pages)
  report.add_differences(pages)
  report.add_ignored_values(pages)
  report.add_unchecked(pages)
  if detail is :full { report.add_unchanged(pages) }
  report.text
}

type Row { title: read Title, finding: read Finding }
type Report { detail: Detail, text: Text = "" }

// All that's printed passes through here, since anyone may have written a page's text.
fn Report.line(edit self, line: Str) {
  @text.add(printf.replace_control_chars(line.replace("\n", "↵").replace("\t", "⇥")) + "\n")
}

fn Report.heading(edit self, heading: Str, pages: Int) {
  @line("")
  @line("{heading} ({pages.with_noun("page", "pages")})")
}

fn Report.list(edit self, items: [Text]) {
  shown = if @detail is :full { items } else { items.first_items(brief_items) }
  for item in shown { @line("  {item}") }
  if shown.size < items.size {
    @line("  … and {items.size - shown.size} more, which --all lists")
  }
}

fn Report.shortened(self, text: Str) -> Text {
  if @detail is :full or text.size <= brief_bytes { return text }
  "{text.first_bytes(brief_bytes / 2)} … {text.last_bytes(brief_bytes / 2)}"
}

fn Report.add_summary(edit self, found: Survey) {
  if found.named != found.template { @line("{found.named} leads to {found.template}.") }
  @line("{found.template}, as of {found.moment}")
  if not found.trusted.is_empty() {
    @line("Trusted: {found.trusted.map(title => title.text).sorted().join(", ")}")
  }

  totals = found.ledger.totals()
  counts = "{totals.changed} changed, {totals.unchanged} unchanged, {totals.unchecked} unchecked"
  @line("Pages found: {found.ledger.pages.size} ({counts})")
  breaking = found.ledger.pages.count((_, finding) => not finding.breakages.is_empty())
  if breaking > 0 { @line("Pages that would break: {breaking}") }
  for failure in found.list_failures {
    @line("There may be more pages, since a usage list couldn't be read: {failure}")
  }
}

// Puts the largest group first.
fn ranked<K: Key + Copy, V: Copy>(groups: Map<K, List<V>>) -> List<(K, List<V>)> {
  groups.map((key, members) => (key, members)).sorted_by(group => -group.1.size)
}

fn titles_of(rows: [Row]) -> List<Text> { rows.map(row => row.title.text) }

fn Report.add_breakages(edit self, pages: [Row]) {
  var groups = Map<Breakage, List<Row>>()
  for row in pages {
    for breakage in row.finding.breakages { groups.get_or_insert(breakage, []).push(row) }
  }

  for (breakage, rows) in ranked(groups) {
    what: Text = match breakage {
      :unfilled(name) => "“{@shortened(name)}” is left unfilled"
      :missing(title) => "{title} doesn't exist"
      :error(message) => @shortened(message)
    }

    @heading("Breaks: {what}", rows.size)
    @list(titles_of(rows))
  }
}

table loop_heading(age: LoopAge) -> Str {
  :introduced  => "Loop that the proposal makes"
  :existing    => "Loop with either wording"
  :mended      => "Loop that the proposal ends"
  :seen_before => "Loop with the current wording, and perhaps with the proposal"
  :seen_after  => "Loop with the proposal, and perhaps with the current wording"
}

fn Report.add_loops(edit self, pages: [Row]) {
  var groups = Map<Loop, List<Row>>()
  for row in pages {
    for found in row.finding.loops.listed { groups.get_or_insert(found, []).push(row) }
  }

  for (found, rows) in ranked(groups) {
    @heading(
      "{loop_heading(found.age)}: {found.chain.map(title => title.text).join(" → ")}",
      rows.size,
    )
    @list(titles_of(rows))
  }

  crowded = pages.filter(row => row.finding.loops.has_more)
  if crowded.is_empty() { return }
  @heading("More loops than are listed", crowded.size)
  @list(titles_of(crowded))
}

// A page with several kinds of difference is in several groups.
fn Report.add_differences(edit self, pages: [Row]) {
  changed = pages.filter(row => row.finding.verdict is :changed)
  for index, group in grouping.group(changed.map(row => row.finding.differences)) {
    @heading("Difference {index + 1}: {@describe(group.change)}", group.pages.size)
    @list(group.pages.map(page => changed[page].title.text))
    @add_example(changed[group.pages[0]].title, group.example)
  }
}

fn Report.describe(self, change: Change) -> Text {
  match change {
    :text(removed, "") => "“{@shortened(removed)}” is removed"
    :text("", added) => "“{@shortened(added)}” is added"
    :text(removed, added) => "“{@shortened(removed)}” becomes “{@shortened(added)}”"
    :result(function) => "the result of {function.spelling} changes"
    :in_value(inner) => "{@describe(inner)}, in a value that a call can read"
    :value_given(name) => "a call can now read the value “{@shortened(name)}”"
    :value_withheld(name) => "a call can no longer read the value “{@shortened(name)}”"
  }
}

fn Report.add_example(edit self, title: Title, example: Example) {
  @line("  For example, on {title}:")
  @line("    - {@quote(example.before)}")
  @line("    + {@quote(example.after)}")
}

fn Report.quote(self, excerpt: Excerpt) -> Text {
  text = @shortened(excerpt.lead) + @shortened(excerpt.middle) + @shortened(excerpt.trail)
  match excerpt.place {
    :page => text
    :value(call, name) => "{@shortened(call)}  ⟦it can read the value “{@shortened(name)}”: {text}⟧"
    :no_value(call, name) => "{@shortened(call)}  ⟦it has no value “{@shortened(name)}” to read⟧"
  }
}

fn Report.add_ignored_values(edit self, pages: [Row]) {
  var groups = Map<Text, List<(Title, Text)>>()
  for row in pages {
    for value in row.finding.ignored {
      groups.get_or_insert(value.name, []).push((row.title, value.text))
    }
  }

  for (name, values) in ranked(groups) {
    @heading(
      "Values of “{name}” that would now be ignored",
      Set.of(values.map(value => value.0)).size,
    )
    @list(values.map(((title, value)) => "{title}: “{@shortened(value)}”"))
  }
}

fn Report.add_unchecked(edit self, pages: [Row]) {
  var groups = Map<Text, List<Row>>()
  for row in pages {
    if row.finding.verdict is :unchecked(reason) {
      groups.get_or_insert(explain(reason), []).push(row)
    }
  }

  for (reason, rows) in ranked(groups) {
    @heading("Unchecked: {reason}", rows.size)
    @list(titles_of(rows))
    if rows[0].finding.differences.first() is some(first) {
      @add_example(rows[0].title, first.example)
    }
  }
}

fn explain(reason: Reason) -> Text {
  match reason {
    :not_reached => "the run didn't get to it"
    :not_fetched(why) => "it couldn't be fetched: {why}"
    :missing => "it didn't exist at that moment"
    :not_wikitext => "it isn't wikitext"
    :blocked(:current, obstacle) => explain_obstacle(obstacle)
    :blocked(:proposed, obstacle) => "with the proposal, {explain_obstacle(obstacle)}"
    :blind_spot(:lua(title)) => "no difference was seen, but {title} could hide one"
    :blind_spot(:other(what)) => "no difference was seen, but {what} could hide one"
    :uncertain_difference => "it differs at a call that isn't worked out here"
    :guessed_tag(name) => "it differs if <{name}> takes its contents as they're written"
    :missing_name(title) => "it calls {title}, which seems to have no page but may be the template"
    :calling_tag(name) => "no difference was seen, but the attributes of <{name}> could hide one"
    :unfamiliar_tag(name) => "it may use the template through <{name}>"
  }
}

fn explain_obstacle(obstacle: Obstacle) -> Text {
  match obstacle {
    :too_deep => "its calls nest too deeply"
    :too_large => "its expansion is too large"
    :unavailable(title, why) => "it needs {title}, which couldn't be fetched: {why}"
  }
}

fn Report.add_unchanged(edit self, pages: [Row]) {
  rows = pages.filter(row => row.finding.verdict is :unchanged)
  if rows.is_empty() { return }
  @heading("Unchanged", rows.size)
  @list(titles_of(rows))
}
