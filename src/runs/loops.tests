// Runs on pages that have template loops.
import server/scenarios { Peers }
import ../fake_wiki { FakeWiki }
import ../main { people, people_totals, preview, with_wiki }
import ./reading { items, kinds, sections }

with scenarios
with Peers = FakeWiki {}

test "a loop is reported, and the other pages are still checked" {
  with_wiki(people, () => {
    run = preview("Person", `{{{1}}}{{#if:{{{born|}}}|{{Author}}}}`)
    chain = "Template:Person → Template:Author → Template:Person"
    expect run.exit_code == 0 and run.stdout.contains(people_totals)
    expect run.stdout.contains("Loop that the proposal makes: {chain} (2 pages)\n  Ann\n  Digest\n")
  })
}

test "a loop is reported even if its page can't be checked" {
  (wording, text) = each(
    (`{{T}}{{Secret}}`[..], `{{T}}`[..]),
    (`{{T}}`, `{{Secret}}{{T}}`),
    (`{{T}}{{{1}}}`, `{{T|{{Deep 0}}}}`),
  )
  for n in 0..110 { Peers.save("Template:Deep {n}", "\{\{Deep {n + 1}\}\}") }
  with_wiki([("Template:T", "a"), ("Template:Secret", ""), ("Page", text)], () => {
    Peers.quirks.hidden = ["Template:Secret"]
    run = preview("T", wording)
    expect run.exit_code == 1 and items(run, "Unchecked") == ["Page"]
    expect run.stdout.contains(": Template:T → Template:T (1 page)\n  Page\n")
  })
}

// Saves the templates L1, L2 and so on, each of which calls all the others.
fn save_tangle(size: Int) {
  for n in 1..=size {
    calls = List.filled_by(size, i => if i + 1 == n { "" } else { "\{\{L{i + 1}\}\}" })
    Peers.save("Template:L{n}", calls.join(""))
  }
}

// test/tangle.py has a tangle of eight, which takes too long here.
test "a page is listed under ten loops of a kind at most, and said to have more" {
  save_tangle(5)
  articles = List.filled_by(20, n => "Page {n + 10}")
  for title in articles { Peers.save(title, `{{T}}{{L1}}`) }
  with_wiki([("Template:T", "a")], () => {
    run = preview("--all T", `{{T}}`)
    expect run.exit_code == 0 and kinds(run).changed == articles
    expect items(run, "Loop that the proposal makes: Template:T → Template:T (") == articles
    expect sections(run, "Loop with either wording").size == 10
    expect sections(run, "Loop").values() == List.filled(11, articles)
    expect items(run, "More loops than are listed (") == articles
  })
}
