// How pages are fetched: in batches, and as of one moment.
import server/scenarios { Peers }
import ../fake_wiki { Arrival, FakeWiki }
import ../main { preview, with_wiki }
import ./reading { kinds }

with scenarios
with Peers = FakeWiki {}

test "pages are fetched in batches, and a template only once" {
  for n in 0..120 { Peers.save("Page {n}", "\{\{T\}\} \{\{Helper {n % 2}\}\}") }
  with_wiki([("Template:T", "a")], () => {
    expect preview("T", "b").stdout.contains("Pages found: 120 (120 changed,")
    expect Peers.record.batches.map(batch => batch.size) == [1, 50, 2, 50, 20]
  })
}

test "a page that's deleted at any point in a run isn't taken to have been missing" {
  Peers.quirks.is_restless = true
  calls = each(1..20)
  Peers.quirks.doomed = ("Template:Empty", calls)
  with_wiki(
    [("Template:T", "a"), ("Template:Empty", ""), ("Page", `{{#if:{{Empty}}|{{T}}}}`)],
    () => {
      run = preview("--all T", "b")
      was_fetched = not run.stdout.contains(
        "Template:Empty, which couldn't be fetched: it was moved, deleted or restored"
      )
      expect kinds(run).unchanged == if was_fetched { ["Page"] } else { List<Text>() }
      expect was_fetched or calls < Peers.record.calls
    },
  )
}

test "a page that's undeleted during a run isn't taken to have been there" {
  Peers.quirks.arrival = Arrival { title: "Template:Late", text: "x", calls: 1, log: "delete" }
  with_wiki([("Template:T", "a"), ("Page", `{{#ifeq:{{Late}}|x||{{T}}}}`)], () => {
    expect kinds(preview("--all T", "b")).unchecked == ["Page"]
  })
}

test "a page that turns up with old revisions is never used, whenever and however it comes" {
  calls = each(1..10)
  Peers.quirks.arrival = Arrival {
    title: "Template:Late",
    text: "x",
    calls,
    log: each("delete", "import"),
  }

  // These put it in the first part of its batch's reply, or in the second.
  others = List.filled_by(each(0, 25), n => "\{\{Other {n}\}\}").join("")
  with_wiki([("Template:T", "a"), ("Page", others + `{{#ifeq:{{Late}}|x||{{T}}}}`)], () => {
    run = preview("--all T", "b")
    named = kinds(run)
    expect named.all() == ["Page"] and named.unchanged.is_empty()
    expect named.changed == ["Page"]
      or (calls < Peers.record.calls and run.stdout.contains("during the run"))
  })
}
