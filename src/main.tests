// These tests run the real main against a fake wiki, on a simulated network and clock. So do those
// in runs/, which has a file for each subject.
import server/scenarios { CommandResult, Peers, peer_address, run_command, set_peer }
import ./drafts
import ./fake_wiki { FakeWiki }
import ./runs/reading { Kinds, body_of, breaking, expect_refusal, items, kinds, sections }

with scenarios
with Peers = FakeWiki {}

pub fn with_wiki(pages: [(Str, Str)], scene: fn()) {
  for (title, text) in pages { Peers.save(title, text) }
  scenarios.run(main, autostart: false, scene)
}

pub fn preview(arguments: Str, wording: [u8]) -> CommandResult {
  run_command("--wiki {peer_address("wiki")}/w/api.php {arguments} -", input: wording)
}

pub const people: [(Str, Str)] = [
  ("Template:Person", `{{{1}}}{{#if:{{{born|}}}|, born {{{born}}}}}`),
  ("Template:Bio", "#REDIRECT [[Template:Person]]"),
  ("Template:Author", `The author {{Bio|{{{name}}}|born={{{year|}}}}}`),
  ("Template:Stub", `Short.<noinclude>See {{Person|Eve}}</noinclude>`),
  ("Ann", `{{Person|Ann|born=1950}}, paints.`),
  ("Bo", `{{Author|name=Bo Li|year=May 1961}} writes.`),
  ("Cy", `{{Person|Cy}} sings.`),
  ("Digest", `Today: {{:Ann}}`),
  ("Moss", `{{Stub}}`),
]

pub const people_totals = "Pages found: 7 (3 changed, 4 unchanged, 0 unchecked)"

test "a proposal that's a redirect replaces the redirect that's named" {
  with_wiki(people, () => {
    run = preview("Bio", "#REDIRECT [[Template:Stub]]")
    expect run.stdout.contains("Pages found: 2 (2 changed, 0 unchanged, 0 unchecked)")
  })
}

test "a run that can't start says why" {
  with_wiki([("Template:Round", "#REDIRECT [[Template:Round]]")], () => {
    expect_refusal(preview("Typo", "a"), "Template:Typo doesn't exist")
    expect_refusal(preview("Round", "a"), "Template:Round redirects in a circle")
    expect_refusal(preview("'a|b'", "a"), "no page could be named a|b")
    expect_refusal(preview("Round", [0xff]), "isn't UTF-8")
    expect_refusal(run_command("--wiki ftp://wiki.example Round -"), "--wiki must be")
    expect_refusal(run_command("--wiki http://wiki.example Round absent"), "no such file")

    set_peer("wiki", :status(404))
    expect_refusal(preview("Round", "a"), "404")
  })
}

const yes_or_no = `{{#if:{{{1|}}}|yes|no}}`
const asking: [(Str, Str)] = [("Template:T", yes_or_no), ("A", `{{T|x}}`), ("B", `{{T}}`)]

test "a proposal that saving would rewrite is refused" {
  (wording, line): (Text, Int) = each(
    (`{{safesubst:#if:{{{1|}}}|yes|no}}`, 1),
    (yes_or_no + "<noinclude>\n" + `{{ SUBST:H}}</noinclude>`, 2),
    ("a\n\n<includeonly>~~~~</includeonly>", 3),
    ("a\n<includeonly><nowiki>~~~~</nowiki></includeonly>", 2),
  )
  with_wiki(asking, () => {
    expect_refusal(preview("T", wording), "saving would rewrite the proposal, at line {line}\n")
  })
}

test "a proposal that keeps its subst: and its tildes from a save is compared" {
  wording: Text = each(
    `{{safesubst:<noinclude/>#if:{{{1|}}}|yes|no}}`,
    `{{{{{|safesubst:}}}#if:{{{1|}}}|yes|no}}`,
    `{{<includeonly>safesubst:</includeonly>#if:{{{1|}}}|yes|no}}`,
    `<includeonly>{{safesubst:#if:{{{1|}}}|yes|no}}</includeonly>`,
    yes_or_no + `<!-- {{subst:T}} ~~~~ --><noinclude><nowiki>{{subst:T}} ~~~~</nowiki></noinclude>`,
  )
  with_wiki(asking, () => {
    run = preview("T", wording)
    expect run.exit_code == 0
    expect body_of(run) == "Pages found: 2 (0 changed, 2 unchanged, 0 unchecked)\n"
  })
}

test "<nowiki> still protects tildes inside <noinclude>" {
  with_wiki([("Template:T", "a"), ("A", `{{T}}`)], () => {
    expect kinds(preview("--all T", "a<noinclude><nowiki>~~~~</nowiki></noinclude>")).unchanged
      == ["A"]
  })
}

test "a drawn proposal gets a report just if saving would leave it alone" (seed: u64) {
  set_time_limit(120s)
  with_wiki(asking, () => {
    for n in 0..4 {
      draft = drafts.draw(i128(seed) * 4 + n)
      run = preview("T", draft.text)
      if draft.line is some(line) {
        expect_refusal(run, "saving would rewrite the proposal, at line {line}\n")
      } else {
        expect run.stderr == "" and body_of(run).starts_with("Pages found: 2 ")
      }
    }
  })
}

test "a fetched page may have what a proposal can't" {
  with_wiki([("Template:T", `{{safesubst:#if:x|a}}`), ("A", `{{T}} ~~~~`)], () => {
    expect kinds(preview("--all T", "a")).unchanged == ["A"]
  })
}

pub const people_report = """
  Pages found: 7 (3 changed, 4 unchanged, 0 unchecked)

  Difference 1: “, born \{\{\{born\}\}\}” is removed (3 pages)
    Ann
    Bo
    Digest
    For example, on Ann:
      - Ann, born 1950, paints.
      + Ann, paints.

  Values of “born” that would now be ignored (3 pages)
    Ann: “1950”
    Bo: “May 1961”
    Digest: “1950”

  """

test "the report groups differences, shows an example and lists ignored values" {
  with_wiki(people, () => {
    run = preview("Person", `{{{1}}}`)
    expect run.stdout.starts_with("Template:Person, as of 2027-") and run.stderr == ""
    expect body_of(run) == people_report
    expect preview("Bio", `{{{1}}}`).stdout.starts_with("Template:Bio leads to Template:Person.\n")
    expect preview("--all Person", `{{{1}}}`).stdout
      .ends_with("Unchanged (4 pages)\n  Cy\n  Template:Author\n  Template:Bio\n  Template:Stub\n")
  })
}

test "an example shows the page as it would be, with any other change that's near" {
  with_wiki([("Template:T", `<b>{{{1}}}</b>`), ("Page", `{{T|Ann}}`)], () => {
    expect preview("T", `<i>{{{1}}}</i>`).stdout.ends_with("- <b>Ann</b>\n    + <i>Ann</i>\n")
  })
}

test "a loop is reported, and the other pages are still checked" {
  with_wiki(people, () => {
    run = preview("Person", `{{{1}}}{{#if:{{{born|}}}|{{Author}}}}`)
    chain = "Template:Person → Template:Author → Template:Person"
    expect run.exit_code == 0 and run.stdout.contains(people_totals)
    expect run.stdout.contains("Loop that the proposal makes: {chain} (2 pages)\n  Ann\n  Digest\n")
  })
}

test "a loop is reported even if its page can't be checked" {
  (wording, text) = each(
    (`{{T}}{{Secret}}`[..], `{{T}}`[..]),
    (`{{T}}`, `{{Secret}}{{T}}`),
    (`{{T}}{{{1}}}`, `{{T|{{Deep 0}}}}`),
  )
  for n in 0..110 { Peers.save("Template:Deep {n}", "\{\{Deep {n + 1}\}\}") }
  with_wiki([("Template:T", "a"), ("Template:Secret", ""), ("Page", text)], () => {
    Peers.quirks.hidden = ["Template:Secret"]
    run = preview("T", wording)
    expect run.exit_code == 1 and items(run, "Unchecked") == ["Page"]
    expect run.stdout.contains(": Template:T → Template:T (1 page)\n  Page\n")
  })
}

// Saves the templates L1, L2 and so on, each of which calls all the others.
fn save_tangle(size: Int) {
  for n in 1..=size {
    calls = List.filled_by(size, i => if i + 1 == n { "" } else { "\{\{L{i + 1}\}\}" })
    Peers.save("Template:L{n}", calls.join(""))
  }
}

// test/tangle.py has a tangle of eight, which takes too long here.
test "a page is listed under ten loops of a kind at most, and said to have more" {
  save_tangle(5)
  articles = List.filled_by(20, n => "Page {n + 10}")
  for title in articles { Peers.save(title, `{{T}}{{L1}}`) }
  with_wiki([("Template:T", "a")], () => {
    run = preview("--all T", `{{T}}`)
    expect run.exit_code == 0 and kinds(run).changed == articles
    expect items(run, "Loop that the proposal makes: Template:T → Template:T (") == articles
    expect sections(run, "Loop with either wording").size == 10
    expect sections(run, "Loop").values() == List.filled(11, articles)
    expect items(run, "More loops than are listed (") == articles
  })
}

test "long lists and texts are cut short unless --all is given, and no text can steer the terminal" {
  for n in 10..22 { Peers.save("Page {n}", `{{T}}`) }
  with_wiki([("Template:T", "a")], () => {
    wording = "\u{1b}[2J\n" + "é".repeat(300)
    brief = preview("T", wording).stdout
    expect brief.contains("  Page 19\n  … and 2 more") and brief.contains("é … é")
    expect brief.contains("\u{fffd}[2J↵") and not brief.contains("\u{1b}")

    full = preview("--all T", wording).stdout
    expect full.contains("  Page 21\n") and not full.contains("…")
  })
}

test "an expression is the same as its result" {
  (expression, result): (Text, Text) = each(
    ("2+3*4", "14"),
    ("-2^2", "4"),
    ("2^3^2", "64"),
    ("1/3", "0.33333333333333"),
    ("0.1+0.2", "0.3"),
    ("-7.9 mod 3", "-1"),
    ("-2.5 round 0", "-3"),
    ("1200+50 round -2", "1300"),
    ("1+1=2 and not 0", "1"),
  )
  Peers.save("Template:T", `{{#expr:` + expression + `}}`)
  with_wiki([("A", `{{T}}`)], () => { expect kinds(preview("--all T", result)).unchanged == ["A"] })
}

test "an expression that isn't worked out leaves the page unchecked" {
  with_wiki([("Template:T", `{{#expr:sqrt 4}}`), ("A", `{{T}}`)], () => {
    expect kinds(preview("T", "2")).unchecked == ["A"]
  })
}

test "formatnum is only worked out if the wiki says that it's in English" {
  Peers.quirks.language = each<Text?>("en", "de", "en-gb", none)
  with_wiki([("Template:T", `{{formatnum:{{{1}}}}}`), ("A", `{{T|1234567.8915}}`)], () => {
    named = kinds(preview("--all T", "1,234,567.8915"))
    expect (if Peers.quirks.language == "en" { named.unchanged } else { named.unchecked }) == ["A"]
  })
}

test "moving a threshold only changes the pages between the two" {
  with_wiki(
    [
      ("Template:T", `{{#ifexpr:{{{pop}}}>50000|City of {{{mayor}}}|Town}}`),
      ("A", `{{T|pop=900|mayor=Ito}}`),
      ("B", `{{T|pop=75000|mayor=Li}}`),
      ("C", `{{T|pop=120000|mayor=Roy}}`),
    ],
    () => {
      run = preview("--all T", `{{#ifexpr:{{{pop}}}>100000|City of {{{mayor}}}|Town}}`)
      expect kinds(run) == Kinds { changed: ["B"], unchanged: ["A", "C"], unchecked: [] }
      expect items(run, "Values") == ["B: “Li”"]
    },
  )
}

test "one edit makes one group, whatever each page's results are" {
  density = `{{#expr:{{{pop}}}/{{{area}}} round 0}}`
  with_wiki(
    [
      ("Template:T", density),
      ("A", `{{T|pop=1000|area=3}}`),
      ("B", `{{T|pop=2000|area=7}}`),
      ("C", `{{T|pop=900|area=3}}`),
    ],
    () => {
      finer = preview("--all T", density.replace("round 0", "round 1"))
      expect kinds(finer) == Kinds { changed: ["A", "B"], unchanged: ["C"], unchecked: [] }
      expect sections(finer, "Difference").keys() == ["Difference 1: the result of #expr changes"]
      expect finer.stdout.contains("  For example, on A:\n    - 333\n    + 333.3\n")

      category = ` [[Category:Places|{{PAGENAME}}]]`
      sorted = preview("T", density + category)
      expect sections(sorted, "Difference").keys() == ["Difference 1: “{category}” is added"]
      expect kinds(sorted).changed == ["A", "B", "C"]
      expect sorted.stdout.contains("    + 333 [[Category:Places|A]]\n")
    },
  )
}

test "a value that touches a letter is written as its blank, but a word that has it isn't cut" {
  (current, proposed, heading): (Text, Text, Text) = each(
    (`{{{1}}}km`, `{{{1}}} km`, "“ ” is added"),
    (`[[File:X.png|{{{1}}}px]]`, `[[File:X.png|x{{{1}}}px]]`, "“x” is added"),
    (`{{{1}}} on A5 paper`, `{{{1}}} on A4 paper`, "“A5” becomes “A4”"),
  )
  Peers.save("Template:T", current)
  with_wiki([("A", `{{T|5}}`), ("B", `{{T|12}}`), ("C", `{{T|340}}`)], () => {
    run = preview("T", proposed)
    expect run.exit_code == 0 and kinds(run).changed == ["A", "B", "C"]
    expect sections(run, "Difference").keys() == ["Difference 1: {heading}"]
  })
}

const places: [(Str, Str)] = [
  ("Template:T", `{{{pop}}}`),
  ("A", `{{T|pop=90|area=4}}`),
  ("B", `{{T|pop=90}}`),
  ("C", `{{T|pop=1,200|area=4}}`),
]

test "each error of an expression has its own list, unless it's caught" {
  with_wiki(places, () => {
    run = preview("T", `{{{pop}}} ({{#expr:{{{pop}}}/{{{area|0}}}}})`)
    expect kinds(run).changed == ["A", "B", "C"]
    expect breaking(run).entry_list().map(list => (list.key, list.value)) == [
      ("Breaks: Division by zero.", ["B"]),
      (`Breaks: Expression error: Unrecognized punctuation character ",".`, ["C"]),
    ]

    caught = preview("T", `{{{pop}}} ({{#iferror:{{#expr:{{{pop}}}/{{{area|0}}}}}|unknown}})`)
    expect kinds(caught).changed == ["A", "B", "C"] and breaking(caught).is_empty()
  })
}

test "the pages that would show a blank raw are named" {
  with_wiki(
    [
      ("Template:T", `{{{1}}} paints.`),
      ("Ann", `{{T|Ann|born=1950}}`),
      ("Bo", `{{T|Bo}}`),
      ("Cy", `{{T|Cy|born=}}`),
      ("Di", `{{T}}`),
    ],
    () => {
      run = preview("T", `{{{1}}}, born {{{born}}}, paints.`)
      expect kinds(run).changed == ["Ann", "Bo", "Cy", "Di"]
      expect breaking(run).keys() == ["Breaks: “born” is left unfilled"]
      expect items(run, "Breaks") == ["Bo", "Di"]
    },
  )
}

test "a page may break in two ways, but only by what reaches its text" {
  with_wiki([("Template:T", "a"), ("A", `{{T}}`)], () => {
    run = preview("T", `{{Gone}}{{{x}}}`)
    expect breaking(run).keys()
      == ["Breaks: Template:Gone doesn't exist", "Breaks: “x” is left unfilled"]
    expect items(run, "Breaks") == ["A", "A"]

    for wording in [
      `{{#if:{{{x}}}{{Gone}}{{#expr:1/0}}|b}}`,
      `<nowiki>{{{x}}}</nowiki> [[:Template:Gone]]`,
      `b{{#ifexist:P|{{{x}}}}}`,
    ] {
      harmless = preview("T", wording)
      expect kinds(harmless).changed == ["A"] and breaking(harmless).is_empty()
    }
  })
}

test "breakages come before loops, largest first, and are cut short" {
  for n in 10..22 { Peers.save("Page {n}", `{{T|x=}}`) }
  with_wiki([("Template:T", "a"), ("A", `{{T}}`)], () => {
    Peers.quirks.forgotten = "A"
    blocks = body_of(preview("T", `{{{x}}}{{T}}{{Gone}}`)).split_text("\n\n")
    expect blocks[0].lines()[1] == "Pages that would break: 13"
    expect blocks[0].lines()[2].starts_with("There may be more pages")
    expect blocks[1].starts_with("Breaks: Template:Gone doesn't exist (13 pages)\n  A\n")
    expect blocks[1].ends_with("  Page 18\n  … and 3 more, which --all lists")
    expect blocks[2] == "Breaks: “x” is left unfilled (1 page)\n  A"
    expect blocks[3].starts_with("Loop that the proposal makes")
  })
}

test "there's no report for a template that isn't wikitext, or whose text is hidden" {
  Peers.quirks.hidden = ["Template:T"]
  with_wiki([("Template:T", "a"), ("Module:M", `return {}`)], () => {
    expect_refusal(preview("Module:M", "b"), "template-preview: Module:M isn't wikitext\n")
    expect_refusal(
      preview("T", "b"),
      "template-preview: can't fetch Template:T: its text is hidden\n",
    )
  })
}

test "a tab is shown as an arrow" {
  with_wiki([("Template:T", "a"), ("A", `{{T}}`)], () => {
    run = preview("T", "a\tb")
    expect run.exit_code == 0
    expect sections(run, "Difference") == Map.of_pairs([("Difference 1: “⇥b” is added", ["A"])])
    expect run.stdout.ends_with("\n    + a⇥b\n")
  })
}
