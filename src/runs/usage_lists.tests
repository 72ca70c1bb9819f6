// Which pages a run finds, and what it says when a usage list can't be read.
import random
import server/scenarios { CommandResult, FakeResponse, Peers }
import ../fake_wiki { FakeWiki, Lapse, Trouble, forbidding }
import ../main { people, people_report, people_totals, preview, with_wiki }
import ./reading { body_of, kinds, sections }

with scenarios
with Peers = FakeWiki {}

test "pages are found directly, through redirects and through other pages" {
  with_wiki(people, () => {
    run = preview(each("person", "Template:Bio"), `{{{1}}}` + "\r\n")
    expect run.exit_code == 0 and run.stdout.contains(people_totals)
  })
}

test "a listed page that doesn't exist or isn't wikitext is unchecked" {
  Peers.quirks.odd_users["Template:T"] = ["B", "Module:M"]
  with_wiki([("Template:T", "a"), ("A", `{{T}}`), ("Module:M", `return {}`)], () => {
    run = preview("T", "b")
    expect run.exit_code == 1
    expect body_of(run).starts_with("Pages found: 3 (1 changed, 0 unchanged, 2 unchecked)\n")
    expect sections(run, "Unchecked") == Map.of_pairs([
      ("Unchecked: it didn't exist at that moment", ["B"]),
      ("Unchecked: it isn't wikitext", ["Module:M"]),
    ])
  })
}

test "a usage list that breaks off is admitted, and its pages so far are checked" {
  for n in 0..5 { Peers.save("Page {n}", `{{T}}`) }
  with_wiki([("Template:T", "a")], () => {
    Peers.quirks.trouble = forbidding("offset=3")
    run = preview("T", "b")
    expect run.exit_code == 1
    expect body_of(run)
      .starts_with("Pages found: 3 (3 changed, 0 unchanged, 0 unchecked)\nThere may be more pages")
  })
}

test "a usage list that the wiki leaves out is admitted, and the other lists are still followed" {
  (forgotten, totals) = each(
    ("Template:Person", "0 (0 changed, 0 unchanged"),
    ("Template:Bio", "5 (2 changed, 3 unchanged"),
    ("Template:Author", "6 (2 changed, 4 unchanged"),
    ("Ann", "6 (2 changed, 4 unchanged"),
    ("Cy", "7 (3 changed, 4 unchanged"),
  )
  with_wiki(people, () => {
    Peers.quirks.forgotten = forgotten
    run = preview("Person", `{{{1}}}`)
    expect run.exit_code == 1
    expect body_of(run).lines()[..2] == [
      "Pages found: {totals}, 0 unchecked)",
      "There may be more pages, since a usage list couldn't be read: the wiki left {forgotten} out of its reply",
    ]
  })
}

// Previews a change to A, on a wiki that gives this reply for the template's usage list.
fn with_list_reply(warnings: Str, users: Str, check: fn(CommandResult)) {
  page = `{"ns": 10, "title": "Template:T"` + users + `}`
  body = `{"warnings": ` + warnings + `, "query": {"pages": [` + page + `]}}`
  Peers.quirks.trouble = Trouble {
    text: "titles=Template%3AT&tilimit",
    replies: [FakeResponse { body }],
  }

  with_wiki([("Template:T", "a"), ("A", `{{T}}`)], () => check(preview("T", "b")))
}

test "a usage list that the wiki doesn't recognize is admitted" {
  warnings = `{"query": {"warnings": "Unrecognized value for parameter \"prop\": transcludedin"}}`
  with_list_reply(warnings, "", run => {
    expect run.stdout.contains("\nThere may be more pages, since a usage list couldn't be read")
    expect run.exit_code == 1
  })
}

test "any other warning does no harm" {
  warnings = `{"main": {"warnings": "Subscribe to the mediawiki-api-announce mailing list."}}`
  with_list_reply(warnings, `, "transcludedin": [{"ns": 0, "title": "A"}]`, run => {
    expect run.exit_code == 0 and kinds(run).changed == ["A"]
    expect not run.stdout.contains("There may be more pages")
  })
}

const notices: List<(Text, Text)> = [
  ("main", "Unrecognized parameters: tilimit, rdlimit."),
  ("query", `Unrecognized value for parameter "prop": other.`),
  ("query", "Lists of redirects and transcludedin are slow today."),
  ("redirects", `Unrecognized value for parameter "rdprop": redirects.`),
]

test "whichever reply lacks whichever list, the report is whole or says that it isn't" (seed: u64) {
  set_time_limit(120s)
  var rng = random.new(seed)
  lists: List<Text> = ["transcludedin", "redirects"]
  lapse = Lapse { kinds: lists.filter(_ => rng.chance(0.5)), call: rng.below(8) }
  Peers.quirks.lapse = lapse
  Peers.quirks.notices = notices.filter(_ => rng.chance(0.5))
  with_wiki(people, () => {
    run = preview("Person", `{{{1}}}`)
    if lapse.kinds.is_empty() or Peers.record.usage_calls <= lapse.call {
      expect run.exit_code == 0 and body_of(run) == people_report
    } else {
      expect run.exit_code == 1
      expect run.stdout.contains("\nThere may be more pages, since a usage list couldn't be read")
    }
  })
}
