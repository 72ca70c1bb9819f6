// Whole runs on drawn wikis, checked against the model.
import sim
import server/scenarios { CommandResult, Peers }
import ../drawing { Drawn }
import ../fake_wiki { FakeWiki }
import ../main { preview, with_wiki }
import ../model
import ../snapshots { Wording }
import ./reading { breaking, items, kinds, sections, trusting }

with scenarios
with Peers = FakeWiki {}

fn with_drawn_wiki(drawn: Drawn, scene: fn()) {
  for (title, text) in drawn.sources() { Peers.save(title, text) }
  with_wiki([], scene)
}

// Previews the drawn proposal in full, with the drawn modules trusted.
fn preview_drawn(drawn: Drawn) -> CommandResult {
  options = drawn.trusted.map(title => "--trust '{title}' ").join("")
  run = preview("--all {options}T", drawn.proposal())
  if drawn.trusted.is_empty() { run } else { trusting(run, drawn.trusted.keys().join(", ")) }
}

fn check_kinds(run: CommandResult, drawn: Drawn) {
  named = kinds(run)
  expect named.all() == drawn.current.users().keys().sorted()
  expect not run.stdout.contains("\nThere may be more pages")
  for title in named.changed { expect drawn.allows(title, :changed) }
  for title in named.unchanged { expect drawn.allows(title, :unchanged) }
  for title in named.unchecked { expect drawn.allows(title, :unchecked) }

  // A page that isn't named has no change to miss. The template's own is only named if it's a user.
  for title, _ in drawn.current.pages {
    if named.all().has(title) or title == model.template { continue }
    expect drawn.current.truth(title) == drawn.proposed.truth(title)
  }
}

// An example's lines are from the page as it is, and as it would be.
fn check_examples(run: CommandResult, drawn: Drawn) {
  lines = run.stdout.lines()
  for index, line in lines {
    title = (line.strip_prefix("  For example, on ") else continue).trim_suffix(":")
    check_quote(lines[index + 1].trim_prefix("    - "), drawn.current.show(title).text)
    check_quote(lines[index + 2].trim_prefix("    + "), drawn.proposed.show(title).text)
  }
}

// Anything but the page's text is set apart, and is from a value that a module can read.
fn check_quote(quote: Str, text: Str) {
  layers = model.layers(text).map(layer => layer.replace("\n", "↵"))
  (call, some(aside)) = quote.cut_text("  ⟦") else {
    expect layers[0].contains(quote)
    return
  }

  expect layers.any(layer => layer.contains(call))
  if aside.trim_suffix("⟧").cut_text("”: ") is (label, some(value)) {
    name = label.trim_prefix("it can read the value “")
    expect layers[1..].any(layer => layer.starts_with("{name}=") and layer.contains(value))
  }
}

// Each page is under all its loops of a kind, or else ten of them, and then it's said to have more.
// `stopped` has the wordings whose expansions are stopped once they've met all their loops.
fn check_loops(run: CommandResult, drawn: Drawn, stopped: [Wording] = []) {
  listed = sections(run, "Loop")
  var crowded = List<Text>(), total = 0
  for title in drawn.current.users().keys().sorted() {
    (before, after) = (drawn.current.show(title).loops, drawn.proposed.show(title).loops)
    made = if stopped.has(:current) {
      "Loop with the proposal, and perhaps with the current wording"
    } else {
      "Loop that the proposal makes"
    }

    ended = if stopped.has(:proposed) {
      "Loop with the current wording, and perhaps with the proposal"
    } else {
      "Loop that the proposal ends"
    }

    for (heading, chains) in [
      (made, after.difference(before)),
      ("Loop with either wording", after.intersection(before)),
      (ended, before.difference(after)),
    ] {
      shown = chains.count(
        chain => listed.get("{heading}: {chain.join(" → ")}") is some(pages) and pages.has(title)
      )
      expect shown == min(chains.size, 10)
      if shown < chains.size { crowded.push_unique(title) }
      total += shown
    }
  }

  expect items(run, "Loop").size == total and listed.all((_, pages) => pages.is_sorted())
  expect items(run, "More loops than are listed") == crowded
}

fn check_breakages(run: CommandResult, drawn: Drawn) {
  var wanted = Map<Text, List<Text>>()
  for title in kinds(run).changed {
    for breakage in drawn.breakages(title) {
      wanted.get_or_insert("Breaks: {breakage}", []).push(title)
    }
  }

  expect breaking(run) == wanted
  expect breaking(run).values().map(pages => -pages.size).is_sorted()
}

fn ignored_in(drawn: Drawn) -> Map<Text, List<Text>> {
  var wanted = Map<Text, List<Text>>()
  for title in drawn.current.users() {
    (before, after) = (drawn.current.show(title), drawn.proposed.show(title))
    for value in before.reads {
      is_read = after.reads.any(other => other.place == value.place and other.name == value.name)
      if is_read
          or not after.calls.has(value.place)
          or value.text.is_blank()
          or title == model.template {
        continue
      }

      edit values = wanted.get_or_insert("Values of “{value.name}” that would now be ignored", [])
      values.push("{title}: “{model.unmarked(value.text).trim().replace("\n", "↵")}”")
      values.sort()
    }
  }

  wanted
}

test "the report agrees with a plain model, though every page is vandalized as it runs" (
  seed: u64,
) {
  set_time_limit(120s)
  drawn = drawing.draw(seed)

  Peers.quirks.is_restless = true
  with_drawn_wiki(drawn, () => {
    run = preview_drawn(drawn)
    expect not run.stdout.contains("vandalized")
    check_kinds(run, drawn)
    check_examples(run, drawn)
    check_breakages(run, drawn)
    check_loops(run, drawn)
    listed =
      Map.of_pairs(sections(run, "Values").map((heading, values) => (heading, values.sorted())))
    expect listed == ignored_in(drawn)
  })
}

test "on a drawn wiki, trust only alters the lists of unchanged and unchecked pages" (seed: u64) {
  set_time_limit(120s)
  var drawn = drawing.draw(seed)
  drawn.trusted.add("Module:Z")
  drawn.add_page("Cited", model.Page {
    pieces: [:call(model.template, []), :function(:lua, [:word("z")], [])],
  })

  with_drawn_wiki(drawn, () => {
    (plain, trustful) = (preview("--all T", drawn.proposal()), preview_drawn(drawn))
    check_kinds(trustful, drawn)
    expect kinds(plain).changed == kinds(trustful).changed
    expect kinds(plain).unchanged.all(title => kinds(trustful).unchanged.has(title))
    expect not kinds(plain).unchanged.has("Cited")
    expect lists_of_changes(plain) == lists_of_changes(trustful)
  })
}

fn lists_of_changes(run: CommandResult) -> List<Text> {
  run.stdout.trim_end()
    .split_text("\n\n")[1..]
    .filter(block => not block.starts_with("Unchecked") and not block.starts_with("Unchanged"))
    .map(block => "{block}")
}

test "in a drawn tangle, each kind of loop is told truly, even if an expansion is stopped" (
  seed: u64,
) {
  set_time_limit(120s)
  stopped = [Wording.current, :proposed].filter(_ => sim.one_of([false, true]))
  drawn = drawing.draw_tangle(seed, stopped)
  with_drawn_wiki(drawn, () => check_loops(preview_drawn(drawn), drawn, stopped))
}

test "where a drawn wiki won't give up one page, the rest are still named once, and rightly" (
  seed: u64,
) {
  set_time_limit(120s)
  drawn = drawing.draw(seed)

  hidden = sim.one_of(["Template:U", "Template:V", "Template:R", "Template:Echo", "First"])
  Peers.quirks.hidden = [hidden]
  with_drawn_wiki(drawn, () => {
    run = preview_drawn(drawn)
    named = kinds(run)
    expect Set.of(named.all()).has_all(drawn.current.users())
    expect named.unchecked.has(hidden) == named.all().has(hidden)
    for title in named.changed { expect drawn.allows(title, :changed) }
    for title in named.unchanged { expect drawn.allows(title, :unchanged) }
  })
}

// The wiki takes Template:Gone for another spelling of the template, and lists every page as a
// user.
test "a change isn't missed on a page that only reaches the template by another name" (seed: u64) {
  set_time_limit(120s)
  var drawn = drawing.draw(seed)
  callee = sim.one_of(["Template:Gone", "Template:U", "Template:V"])
  drawn.add_page("Odd", model.Page { pieces: [:call(callee, [])] })
  Peers.quirks.odd_users[model.template] = drawn.current.pages.keys()

  var real = copy drawn
  real.add_page("Template:Gone", model.redirect_to(model.template))
  with_drawn_wiki(drawn, () => {
    for title in kinds(preview_drawn(drawn)).unchanged {
      // README.md owns up to a page that reaches it by its own name as well.
      if not drawn.current.show(title).calls.is_empty() { continue }
      expect real.current.truth(title) == real.proposed.truth(title)
    }
  })
}
