// These tests run the real main against a fake wiki, on a simulated network and clock. So do those
// in runs/, which has a file for each subject.
import server/scenarios { CommandResult, Peers, peer_address, run_command, set_peer }
import ./fake_wiki { FakeWiki }
import ./runs/reading { Kinds, body_of, expect_refusal, kinds, sections }

with scenarios
with Peers = FakeWiki {}

pub fn with_wiki(pages: [(Str, Str)], scene: fn()) {
  for (title, text) in pages { Peers.save(title, text) }
  scenarios.run(main, autostart: false, scene)
}

pub fn preview(arguments: Str, wording: [u8]) -> CommandResult {
  run_command("--wiki {peer_address("wiki")}/w/api.php {arguments} -", input: wording)
}

pub const people: [(Str, Str)] = [
  ("Template:Person", `{{{1}}}{{#if:{{{born|}}}|, born {{{born}}}}}`),
  ("Template:Bio", "#REDIRECT [[Template:Person]]"),
  ("Template:Author", `The author {{Bio|{{{name}}}|born={{{year|}}}}}`),
  ("Template:Stub", `Short.<noinclude>See {{Person|Eve}}</noinclude>`),
  ("Ann", `{{Person|Ann|born=1950}}, paints.`),
  ("Bo", `{{Author|name=Bo Li|year=May 1961}} writes.`),
  ("Cy", `{{Person|Cy}} sings.`),
  ("Digest", `Today: {{:Ann}}`),
  ("Moss", `{{Stub}}`),
]

pub const people_totals = "Pages found: 7 (3 changed, 4 unchanged, 0 unchecked)"

pub const people_report = """
  Pages found: 7 (3 changed, 4 unchanged, 0 unchecked)

  Difference 1: “, born \{\{\{born\}\}\}” is removed (3 pages)
    Ann
    Bo
    Digest
    For example, on Ann:
      - Ann, born 1950, paints.
      + Ann, paints.

  Values of “born” that would now be ignored (3 pages)
    Ann: “1950”
    Bo: “May 1961”
    Digest: “1950”

  """

// ## Starting

test "a proposal that's a redirect replaces the redirect that's named" {
  with_wiki(people, () => {
    run = preview("Bio", "#REDIRECT [[Template:Stub]]")
    expect run.stdout.contains("Pages found: 2 (2 changed, 0 unchanged, 0 unchecked)")
  })
}

test "a run that can't start says why" {
  with_wiki([("Template:Round", "#REDIRECT [[Template:Round]]")], () => {
    expect_refusal(preview("Typo", "a"), "Template:Typo doesn't exist")
    expect_refusal(preview("Round", "a"), "Template:Round redirects in a circle")
    expect_refusal(preview("'a|b'", "a"), "no page could be named a|b")
    expect_refusal(preview("Round", [0xff]), "isn't UTF-8")
    expect_refusal(run_command("--wiki ftp://wiki.example Round -"), "--wiki must be")
    expect_refusal(run_command("--wiki http://wiki.example Round absent"), "no such file")

    set_peer("wiki", :status(404))
    expect_refusal(preview("Round", "a"), "404")
  })
}

test "there's no report for a template that isn't wikitext, or whose text is hidden" {
  Peers.quirks.hidden = ["Template:T"]
  with_wiki([("Template:T", "a"), ("Module:M", `return {}`)], () => {
    expect_refusal(preview("Module:M", "b"), "template-preview: Module:M isn't wikitext\n")
    expect_refusal(
      preview("T", "b"),
      "template-preview: can't fetch Template:T: its text is hidden\n",
    )
  })
}

// ## The report

test "the report groups differences, shows an example and lists ignored values" {
  with_wiki(people, () => {
    run = preview("Person", `{{{1}}}`)
    expect run.stdout.starts_with("Template:Person, as of 2027-") and run.stderr == ""
    expect body_of(run) == people_report
    expect preview("Bio", `{{{1}}}`).stdout.starts_with("Template:Bio leads to Template:Person.\n")
    expect preview("--all Person", `{{{1}}}`).stdout
      .ends_with("Unchanged (4 pages)\n  Cy\n  Template:Author\n  Template:Bio\n  Template:Stub\n")
  })
}

test "an example shows the page as it would be, with any other change that's near" {
  with_wiki([("Template:T", `<b>{{{1}}}</b>`), ("Page", `{{T|Ann}}`)], () => {
    expect preview("T", `<i>{{{1}}}</i>`).stdout.ends_with("- <b>Ann</b>\n    + <i>Ann</i>\n")
  })
}

test "one edit makes one group, whatever each page's results are" {
  density = `{{#expr:{{{pop}}}/{{{area}}} round 0}}`
  with_wiki(
    [
      ("Template:T", density),
      ("A", `{{T|pop=1000|area=3}}`),
      ("B", `{{T|pop=2000|area=7}}`),
      ("C", `{{T|pop=900|area=3}}`),
    ],
    () => {
      finer = preview("--all T", density.replace("round 0", "round 1"))
      expect kinds(finer) == Kinds { changed: ["A", "B"], unchanged: ["C"], unchecked: [] }
      expect sections(finer, "Difference").keys() == ["Difference 1: the result of #expr changes"]
      expect finer.stdout.contains("  For example, on A:\n    - 333\n    + 333.3\n")

      category = ` [[Category:Places|{{PAGENAME}}]]`
      sorted = preview("T", density + category)
      expect sections(sorted, "Difference").keys() == ["Difference 1: “{category}” is added"]
      expect kinds(sorted).changed == ["A", "B", "C"]
      expect sorted.stdout.contains("    + 333 [[Category:Places|A]]\n")
    },
  )
}

test "a value that touches a letter is written as its blank, but a word that has it isn't cut" {
  (current, proposed, heading): (Text, Text, Text) = each(
    (`{{{1}}}km`, `{{{1}}} km`, "“ ” is added"),
    (`[[File:X.png|{{{1}}}px]]`, `[[File:X.png|x{{{1}}}px]]`, "“x” is added"),
    (`{{{1}}} on A5 paper`, `{{{1}}} on A4 paper`, "“A5” becomes “A4”"),
  )
  Peers.save("Template:T", current)
  with_wiki([("A", `{{T|5}}`), ("B", `{{T|12}}`), ("C", `{{T|340}}`)], () => {
    run = preview("T", proposed)
    expect run.exit_code == 0 and kinds(run).changed == ["A", "B", "C"]
    expect sections(run, "Difference").keys() == ["Difference 1: {heading}"]
  })
}

test "long lists and texts are cut short unless --all is given, and no text can steer the terminal" {
  for n in 10..22 { Peers.save("Page {n}", `{{T}}`) }
  with_wiki([("Template:T", "a")], () => {
    wording = "\u{1b}[2J\n" + "é".repeat(300)
    brief = preview("T", wording).stdout
    expect brief.contains("  Page 19\n  … and 2 more") and brief.contains("é … é")
    expect brief.contains("\u{fffd}[2J↵") and not brief.contains("\u{1b}")

    full = preview("--all T", wording).stdout
    expect full.contains("  Page 21\n") and not full.contains("…")
  })
}

test "a tab is shown as an arrow" {
  with_wiki([("Template:T", "a"), ("A", `{{T}}`)], () => {
    run = preview("T", "a\tb")
    expect run.exit_code == 0
    expect sections(run, "Difference") == Map.of_pairs([("Difference 1: “⇥b” is added", ["A"])])
    expect run.stdout.ends_with("\n    + a⇥b\n")
  })
}
