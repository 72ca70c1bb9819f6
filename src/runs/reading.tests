// Reads what a run printed, for the tests of whole runs.
import server/scenarios { CommandResult }

// The first line has the time.
pub fn body_of(run: CommandResult) -> Str { run.stdout.cut('\n').1 else "" }

// Returns the items under each heading that begins this way, without any example.
pub fn sections(run: CommandResult, start: Str) -> Map<Text, List<Text>> {
  var found = Map<Text, List<Text>>()
  for block in run.stdout.split_text("\n\n") {
    lines = block.lines()
    if not lines[0].starts_with(start) { continue }

    (heading, some(count)) = lines[0].cut_last('(') else panic("a heading ends with a count")
    end = lines.find_where(line => line.starts_with("  For example, on ")) else lines.size
    items = lines[1..end].map(line => "{line.trim()}")
    pages = Set.of(items.map(item => "{item.cut_text(": “").0}"))
    expect count == "{pages.size.with_noun("page", "pages")})" and not found.has(heading.trim())
    found[heading.trim()] = items
  }

  found
}

pub fn items(run: CommandResult, start: Str) -> List<Text> {
  sections(run, start).values().flat_map(listed => listed)
}

// Returns a full report's lists of breakages, and checks them against its count.
pub fn breaking(run: CommandResult) -> Map<Text, List<Text>> {
  pages = Set.of(items(run, "Breaks: ")).size
  if pages == 0 {
    expect not run.stdout.contains("would break")
  } else {
    expect body_of(run).lines()[1] == "Pages that would break: {pages}"
  }

  sections(run, "Breaks: ")
}

pub data Kinds { changed: List<Text>, unchanged: List<Text>, unchecked: List<Text> }

pub fn Kinds.all(self) -> List<Text> { (@changed + @unchanged + @unchecked).sorted() }

// Returns the pages that a full report names under each kind, and checks them against its totals.
pub fn kinds(run: CommandResult) -> Kinds {
  expect sections(run, "Difference").all((_, pages) => Set.of(pages).size == pages.size)
  named = Kinds {
    changed: Set.of(items(run, "Difference")).keys().sorted(),
    unchanged: items(run, "Unchanged"),
    unchecked: items(run, "Unchecked"),
  }

  expect Set.of(named.all()).size == named.all().size
  counts = "{named.changed.size} changed, {named.unchanged.size} unchanged, {named.unchecked.size} unchecked"
  expect body_of(run).lines()[0] == "Pages found: {named.all().size} ({counts})"
  expect (run.exit_code == 0)
    == (named.unchecked.is_empty() and not run.stdout.contains("\nThere may be more pages"))
  named
}

// Checks that the report's second line names these modules, and returns the run without that line.
pub fn trusting(run: CommandResult, modules: Str) -> CommandResult {
  line = "Trusted: {modules}\n"
  expect body_of(run).starts_with(line)
  CommandResult { ..run, stdout: run.stdout.replace(line, "") }
}

pub fn expect_refusal(run: CommandResult, message: Str) {
  expect run.exit_code == 2 and run.stdout == "" and run.stderr.contains(message)
}

// Checks that the report has just the page A, which is unchecked for this reason, and no example.
pub fn expect_only_unchecked(run: CommandResult, reason: Str) {
  expect run.exit_code == 1
  expect body_of(run).lines() == [
    "Pages found: 1 (0 changed, 0 unchanged, 1 unchecked)",
    "",
    "Unchecked: {reason} (1 page)",
    "  A",
  ]
}
