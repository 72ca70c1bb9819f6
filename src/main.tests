// These tests run the real main against a fake wiki, on a simulated network and clock. So do those
// in runs/, which has a file for each subject.
import server/scenarios { CommandResult, Peers, peer_address, run_command, set_peer }
import ./drafts
import ./fake_wiki { FakeWiki, forbidding }
import ./runs/reading {
  Kinds, body_of, breaking, expect_only_unchecked, expect_refusal, items, kinds, sections, trusting,
}

with scenarios
with Peers = FakeWiki {}

pub fn with_wiki(pages: [(Str, Str)], scene: fn()) {
  for (title, text) in pages { Peers.save(title, text) }
  scenarios.run(main, autostart: false, scene)
}

pub fn preview(arguments: Str, wording: [u8]) -> CommandResult {
  run_command("--wiki {peer_address("wiki")}/w/api.php {arguments} -", input: wording)
}

pub const people: [(Str, Str)] = [
  ("Template:Person", `{{{1}}}{{#if:{{{born|}}}|, born {{{born}}}}}`),
  ("Template:Bio", "#REDIRECT [[Template:Person]]"),
  ("Template:Author", `The author {{Bio|{{{name}}}|born={{{year|}}}}}`),
  ("Template:Stub", `Short.<noinclude>See {{Person|Eve}}</noinclude>`),
  ("Ann", `{{Person|Ann|born=1950}}, paints.`),
  ("Bo", `{{Author|name=Bo Li|year=May 1961}} writes.`),
  ("Cy", `{{Person|Cy}} sings.`),
  ("Digest", `Today: {{:Ann}}`),
  ("Moss", `{{Stub}}`),
]

pub const people_totals = "Pages found: 7 (3 changed, 4 unchanged, 0 unchecked)"

test "a proposal that's a redirect replaces the redirect that's named" {
  with_wiki(people, () => {
    run = preview("Bio", "#REDIRECT [[Template:Stub]]")
    expect run.stdout.contains("Pages found: 2 (2 changed, 0 unchanged, 0 unchecked)")
  })
}

test "a run that can't start says why" {
  with_wiki([("Template:Round", "#REDIRECT [[Template:Round]]")], () => {
    expect_refusal(preview("Typo", "a"), "Template:Typo doesn't exist")
    expect_refusal(preview("Round", "a"), "Template:Round redirects in a circle")
    expect_refusal(preview("'a|b'", "a"), "no page could be named a|b")
    expect_refusal(preview("Round", [0xff]), "isn't UTF-8")
    expect_refusal(run_command("--wiki ftp://wiki.example Round -"), "--wiki must be")
    expect_refusal(run_command("--wiki http://wiki.example Round absent"), "no such file")

    set_peer("wiki", :status(404))
    expect_refusal(preview("Round", "a"), "404")
  })
}

const yes_or_no = `{{#if:{{{1|}}}|yes|no}}`
const asking: [(Str, Str)] = [("Template:T", yes_or_no), ("A", `{{T|x}}`), ("B", `{{T}}`)]

test "a proposal that saving would rewrite is refused" {
  (wording, line): (Text, Int) = each(
    (`{{safesubst:#if:{{{1|}}}|yes|no}}`, 1),
    (yes_or_no + "<noinclude>\n" + `{{ SUBST:H}}</noinclude>`, 2),
    ("a\n\n<includeonly>~~~~</includeonly>", 3),
    ("a\n<includeonly><nowiki>~~~~</nowiki></includeonly>", 2),
  )
  with_wiki(asking, () => {
    expect_refusal(preview("T", wording), "saving would rewrite the proposal, at line {line}\n")
  })
}

test "a proposal that keeps its subst: and its tildes from a save is compared" {
  wording: Text = each(
    `{{safesubst:<noinclude/>#if:{{{1|}}}|yes|no}}`,
    `{{{{{|safesubst:}}}#if:{{{1|}}}|yes|no}}`,
    `{{<includeonly>safesubst:</includeonly>#if:{{{1|}}}|yes|no}}`,
    `<includeonly>{{safesubst:#if:{{{1|}}}|yes|no}}</includeonly>`,
    yes_or_no + `<!-- {{subst:T}} ~~~~ --><noinclude><nowiki>{{subst:T}} ~~~~</nowiki></noinclude>`,
  )
  with_wiki(asking, () => {
    run = preview("T", wording)
    expect run.exit_code == 0
    expect body_of(run) == "Pages found: 2 (0 changed, 2 unchanged, 0 unchecked)\n"
  })
}

test "<nowiki> still protects tildes inside <noinclude>" {
  with_wiki([("Template:T", "a"), ("A", `{{T}}`)], () => {
    expect kinds(preview("--all T", "a<noinclude><nowiki>~~~~</nowiki></noinclude>")).unchanged
      == ["A"]
  })
}

test "a drawn proposal gets a report just if saving would leave it alone" (seed: u64) {
  set_time_limit(120s)
  with_wiki(asking, () => {
    for n in 0..4 {
      draft = drafts.draw(i128(seed) * 4 + n)
      run = preview("T", draft.text)
      if draft.line is some(line) {
        expect_refusal(run, "saving would rewrite the proposal, at line {line}\n")
      } else {
        expect run.stderr == "" and body_of(run).starts_with("Pages found: 2 ")
      }
    }
  })
}

test "a fetched page may have what a proposal can't" {
  with_wiki([("Template:T", `{{safesubst:#if:x|a}}`), ("A", `{{T}} ~~~~`)], () => {
    expect kinds(preview("--all T", "a")).unchanged == ["A"]
  })
}

pub const people_report = """
  Pages found: 7 (3 changed, 4 unchanged, 0 unchecked)

  Difference 1: “, born \{\{\{born\}\}\}” is removed (3 pages)
    Ann
    Bo
    Digest
    For example, on Ann:
      - Ann, born 1950, paints.
      + Ann, paints.

  Values of “born” that would now be ignored (3 pages)
    Ann: “1950”
    Bo: “May 1961”
    Digest: “1950”

  """

test "the report groups differences, shows an example and lists ignored values" {
  with_wiki(people, () => {
    run = preview("Person", `{{{1}}}`)
    expect run.stdout.starts_with("Template:Person, as of 2027-") and run.stderr == ""
    expect body_of(run) == people_report
    expect preview("Bio", `{{{1}}}`).stdout.starts_with("Template:Bio leads to Template:Person.\n")
    expect preview("--all Person", `{{{1}}}`).stdout
      .ends_with("Unchanged (4 pages)\n  Cy\n  Template:Author\n  Template:Bio\n  Template:Stub\n")
  })
}

test "an example shows the page as it would be, with any other change that's near" {
  with_wiki([("Template:T", `<b>{{{1}}}</b>`), ("Page", `{{T|Ann}}`)], () => {
    expect preview("T", `<i>{{{1}}}</i>`).stdout.ends_with("- <b>Ann</b>\n    + <i>Ann</i>\n")
  })
}

test "a loop is reported, and the other pages are still checked" {
  with_wiki(people, () => {
    run = preview("Person", `{{{1}}}{{#if:{{{born|}}}|{{Author}}}}`)
    chain = "Template:Person → Template:Author → Template:Person"
    expect run.exit_code == 0 and run.stdout.contains(people_totals)
    expect run.stdout.contains("Loop that the proposal makes: {chain} (2 pages)\n  Ann\n  Digest\n")
  })
}

test "a loop is reported even if its page can't be checked" {
  (wording, text) = each(
    (`{{T}}{{Secret}}`[..], `{{T}}`[..]),
    (`{{T}}`, `{{Secret}}{{T}}`),
    (`{{T}}{{{1}}}`, `{{T|{{Deep 0}}}}`),
  )
  for n in 0..110 { Peers.save("Template:Deep {n}", "\{\{Deep {n + 1}\}\}") }
  with_wiki([("Template:T", "a"), ("Template:Secret", ""), ("Page", text)], () => {
    Peers.quirks.hidden = ["Template:Secret"]
    run = preview("T", wording)
    expect run.exit_code == 1 and items(run, "Unchecked") == ["Page"]
    expect run.stdout.contains(": Template:T → Template:T (1 page)\n  Page\n")
  })
}

// Saves the templates L1, L2 and so on, each of which calls all the others.
fn save_tangle(size: Int) {
  for n in 1..=size {
    calls = List.filled_by(size, i => if i + 1 == n { "" } else { "\{\{L{i + 1}\}\}" })
    Peers.save("Template:L{n}", calls.join(""))
  }
}

// test/tangle.py has a tangle of eight, which takes too long here.
test "a page is listed under ten loops of a kind at most, and said to have more" {
  save_tangle(5)
  articles = List.filled_by(20, n => "Page {n + 10}")
  for title in articles { Peers.save(title, `{{T}}{{L1}}`) }
  with_wiki([("Template:T", "a")], () => {
    run = preview("--all T", `{{T}}`)
    expect run.exit_code == 0 and kinds(run).changed == articles
    expect items(run, "Loop that the proposal makes: Template:T → Template:T (") == articles
    expect sections(run, "Loop with either wording").size == 10
    expect sections(run, "Loop").values() == List.filled(11, articles)
    expect items(run, "More loops than are listed (") == articles
  })
}

test "a page that can't be compared is unchecked, with the reason" {
  with_wiki(
    [
      ("Template:T", "1"),
      ("Lua", `{{#if:{{T}}|{{#invoke:M|f}}}}`),
      ("Date", `{{#time:{{T}}}}`),
      ("Needy", `{{T}}{{Secret}}`),
      ("Plain", `{{T}}`),
    ],
    () => {
      Peers.quirks.trouble = forbidding("Template%3ASecret")
      run = preview("T", "2")
      expect run.exit_code == 1
      expect run.stdout.contains("Pages found: 4 (1 changed, 0 unchanged, 3 unchecked)")
      expect run.stdout.contains(
        "no difference was seen, but Module:M could hide one (1 page)\n  Lua\n"
      )
      expect run.stdout.contains("Unchecked: it needs Template:Secret, which couldn't be fetched: ")
      expect run.stdout.contains("  For example, on Date:\n" + `    - {{#time:1}}`)
    },
  )
}

test "a blank inside a tag that may not fill it leaves the page unchecked" {
  with_wiki([("Template:T", "<imagemap>File:A.png</imagemap>"), ("A", `{{T}}`)], () => {
    run = preview("T", `<imagemap>{{{1|File:A.png}}}</imagemap>`)
    expect run.exit_code == 1 and items(run, "Unchecked: it differs if <imagemap> ") == ["A"]
    expect kinds(preview("T", "<imagemap>File:B.png</imagemap>"))
      == Kinds { changed: ["A"], unchanged: [], unchecked: [] }
  })
}

test "such a tag doesn't hide that a page is unchanged, if the proposal leaves it alone" {
  tag = `<imagemap>{{{1|File:A.png}}}</imagemap>`
  with_wiki([("Template:T", `{{{a}}}` + tag), ("A", `{{T|a=x}}`)], () => {
    expect kinds(preview("--all T", `{{{b|{{{a}}}}}}` + tag))
      == Kinds { changed: [], unchanged: ["A"], unchecked: [] }
  })
}

// Returns the pages that are unchecked for a reason that names this tag.
fn unchecked_for(run: CommandResult, tag: Str) -> List<Text> {
  sections(run, "Unchecked")
    .entry_list()
    .flat_map(section => if section.key.contains("<{tag}>") { section.value } else { [] })
}

test "a page that may use the template in a tag's attributes is unchecked, unless it's changed" {
  gallery = `<gallery caption="{{T|Paris}}">A.jpg</gallery>`
  Peers.save("C", `{{#if:{{T|x}}|y}}` + gallery)
  Peers.save("D", `{{T|Rome}}` + gallery)
  with_wiki(
    [
      ("Template:T", `{{{1}}}`),
      ("A", gallery),
      ("B", `<mapframe text="{{T|Paris}}" />`),
      ("E", `{{#if:{{T|x}}|y}}<gallery caption="Views">A.jpg</gallery><ref name="{{T|x}}">z</ref>`),
    ],
    () => {
      run = preview("--all T", `{{{name}}}`)
      expect kinds(run) == Kinds { changed: ["D"], unchanged: ["E"], unchecked: ["A", "C", "B"] }
      expect unchecked_for(run, "gallery") == ["A", "C"] and unchecked_for(run, "mapframe") == ["B"]
      expect run.exit_code == 1 and items(run, "Breaks") == ["D"]
    },
  )
}

test "a listed page that never reaches the template is unchecked if it has an unfamiliar tag" {
  pages = `<pages index="B.djvu" from=1 to=2 />`
  Peers.quirks.odd_users["Template:T"] = ["P", "Q"]
  Peers.save("R", `{{#if:{{T}}|y}}` + pages)
  with_wiki(
    [
      ("Template:T", "Old"),
      ("Template:W", `<poem><includeonly>{{T}}</includeonly></poem>`),
      ("P", pages),
      ("Q", `{{W}}`),
      ("S", `{{#if:|{{T}}}}`),
    ],
    () => {
      run = preview("--all T", "New")
      expect run.exit_code == 1 and kinds(run).unchanged == ["R", "S"]
      expect unchecked_for(run, "pages") == ["P"]
        and unchecked_for(run, "poem") == ["Q", "Template:W"]
    },
  )
}

test "a page that may call the template by a name that only the wiki knows is unchecked" {
  Peers.quirks.odd_users["Template:İl"] = ["A"]
  with_wiki(
    [
      ("Template:İl", "old"),
      ("A", `{{il}}`),
      ("B", `{{İl}}`),
      ("C", `{{#if:|{{İl}}}}`),
      ("D", `{{#if:{{İl}}|x}}{{Gone}}`),
    ],
    () => {
      run = preview("--all İl", "new")
      expect kinds(run) == Kinds { changed: ["B"], unchanged: ["C", "D"], unchecked: ["A"] }
      expect run.exit_code == 1 and items(run, "Unchecked: it calls Template:Il, ") == ["A"]
    },
  )
}

test "a missing name only counts against a page that the template's own list names, or may" {
  for name in ["U", "V", "W", "X"] { Peers.save("Template:{name}", `{{T}}`) }
  with_wiki([("Template:T", "a"), ("Page", `{{#if:|{{U}}}}{{Gone}}`)], () => {
    expect kinds(preview("--all T", "b")).unchanged == ["Page"]

    Peers.quirks.trouble = forbidding("offset=3")
    expect kinds(preview("--all T", "b")).unchecked == ["Page"]
  })
}

test "long lists and texts are cut short unless --all is given, and no text can steer the terminal" {
  for n in 10..22 { Peers.save("Page {n}", `{{T}}`) }
  with_wiki([("Template:T", "a")], () => {
    wording = "\u{1b}[2J\n" + "é".repeat(300)
    brief = preview("T", wording).stdout
    expect brief.contains("  Page 19\n  … and 2 more") and brief.contains("é … é")
    expect brief.contains("\u{fffd}[2J↵") and not brief.contains("\u{1b}")

    full = preview("--all T", wording).stdout
    expect full.contains("  Page 21\n") and not full.contains("…")
  })
}

test "an expression is the same as its result" {
  (expression, result): (Text, Text) = each(
    ("2+3*4", "14"),
    ("-2^2", "4"),
    ("2^3^2", "64"),
    ("1/3", "0.33333333333333"),
    ("0.1+0.2", "0.3"),
    ("-7.9 mod 3", "-1"),
    ("-2.5 round 0", "-3"),
    ("1200+50 round -2", "1300"),
    ("1+1=2 and not 0", "1"),
  )
  Peers.save("Template:T", `{{#expr:` + expression + `}}`)
  with_wiki([("A", `{{T}}`)], () => { expect kinds(preview("--all T", result)).unchanged == ["A"] })
}

test "an expression that isn't worked out leaves the page unchecked" {
  with_wiki([("Template:T", `{{#expr:sqrt 4}}`), ("A", `{{T}}`)], () => {
    expect kinds(preview("T", "2")).unchecked == ["A"]
  })
}

test "formatnum is only worked out if the wiki says that it's in English" {
  Peers.quirks.language = each<Text?>("en", "de", "en-gb", none)
  with_wiki([("Template:T", `{{formatnum:{{{1}}}}}`), ("A", `{{T|1234567.8915}}`)], () => {
    named = kinds(preview("--all T", "1,234,567.8915"))
    expect (if Peers.quirks.language == "en" { named.unchanged } else { named.unchecked }) == ["A"]
  })
}

test "moving a threshold only changes the pages between the two" {
  with_wiki(
    [
      ("Template:T", `{{#ifexpr:{{{pop}}}>50000|City of {{{mayor}}}|Town}}`),
      ("A", `{{T|pop=900|mayor=Ito}}`),
      ("B", `{{T|pop=75000|mayor=Li}}`),
      ("C", `{{T|pop=120000|mayor=Roy}}`),
    ],
    () => {
      run = preview("--all T", `{{#ifexpr:{{{pop}}}>100000|City of {{{mayor}}}|Town}}`)
      expect kinds(run) == Kinds { changed: ["B"], unchanged: ["A", "C"], unchecked: [] }
      expect items(run, "Values") == ["B: “Li”"]
    },
  )
}

test "one edit makes one group, whatever each page's results are" {
  density = `{{#expr:{{{pop}}}/{{{area}}} round 0}}`
  with_wiki(
    [
      ("Template:T", density),
      ("A", `{{T|pop=1000|area=3}}`),
      ("B", `{{T|pop=2000|area=7}}`),
      ("C", `{{T|pop=900|area=3}}`),
    ],
    () => {
      finer = preview("--all T", density.replace("round 0", "round 1"))
      expect kinds(finer) == Kinds { changed: ["A", "B"], unchanged: ["C"], unchecked: [] }
      expect sections(finer, "Difference").keys() == ["Difference 1: the result of #expr changes"]
      expect finer.stdout.contains("  For example, on A:\n    - 333\n    + 333.3\n")

      category = ` [[Category:Places|{{PAGENAME}}]]`
      sorted = preview("T", density + category)
      expect sections(sorted, "Difference").keys() == ["Difference 1: “{category}” is added"]
      expect kinds(sorted).changed == ["A", "B", "C"]
      expect sorted.stdout.contains("    + 333 [[Category:Places|A]]\n")
    },
  )
}

test "a value that touches a letter is written as its blank, but a word that has it isn't cut" {
  (current, proposed, heading): (Text, Text, Text) = each(
    (`{{{1}}}km`, `{{{1}}} km`, "“ ” is added"),
    (`[[File:X.png|{{{1}}}px]]`, `[[File:X.png|x{{{1}}}px]]`, "“x” is added"),
    (`{{{1}}} on A5 paper`, `{{{1}}} on A4 paper`, "“A5” becomes “A4”"),
  )
  Peers.save("Template:T", current)
  with_wiki([("A", `{{T|5}}`), ("B", `{{T|12}}`), ("C", `{{T|340}}`)], () => {
    run = preview("T", proposed)
    expect run.exit_code == 0 and kinds(run).changed == ["A", "B", "C"]
    expect sections(run, "Difference").keys() == ["Difference 1: {heading}"]
  })
}

const places: [(Str, Str)] = [
  ("Template:T", `{{{pop}}}`),
  ("A", `{{T|pop=90|area=4}}`),
  ("B", `{{T|pop=90}}`),
  ("C", `{{T|pop=1,200|area=4}}`),
]

test "each error of an expression has its own list, unless it's caught" {
  with_wiki(places, () => {
    run = preview("T", `{{{pop}}} ({{#expr:{{{pop}}}/{{{area|0}}}}})`)
    expect kinds(run).changed == ["A", "B", "C"]
    expect breaking(run).entry_list().map(list => (list.key, list.value)) == [
      ("Breaks: Division by zero.", ["B"]),
      (`Breaks: Expression error: Unrecognized punctuation character ",".`, ["C"]),
    ]

    caught = preview("T", `{{{pop}}} ({{#iferror:{{#expr:{{{pop}}}/{{{area|0}}}}}|unknown}})`)
    expect kinds(caught).changed == ["A", "B", "C"] and breaking(caught).is_empty()
  })
}

test "the pages that would show a blank raw are named" {
  with_wiki(
    [
      ("Template:T", `{{{1}}} paints.`),
      ("Ann", `{{T|Ann|born=1950}}`),
      ("Bo", `{{T|Bo}}`),
      ("Cy", `{{T|Cy|born=}}`),
      ("Di", `{{T}}`),
    ],
    () => {
      run = preview("T", `{{{1}}}, born {{{born}}}, paints.`)
      expect kinds(run).changed == ["Ann", "Bo", "Cy", "Di"]
      expect breaking(run).keys() == ["Breaks: “born” is left unfilled"]
      expect items(run, "Breaks") == ["Bo", "Di"]
    },
  )
}

test "a page may break in two ways, but only by what reaches its text" {
  with_wiki([("Template:T", "a"), ("A", `{{T}}`)], () => {
    run = preview("T", `{{Gone}}{{{x}}}`)
    expect breaking(run).keys()
      == ["Breaks: Template:Gone doesn't exist", "Breaks: “x” is left unfilled"]
    expect items(run, "Breaks") == ["A", "A"]

    for wording in [
      `{{#if:{{{x}}}{{Gone}}{{#expr:1/0}}|b}}`,
      `<nowiki>{{{x}}}</nowiki> [[:Template:Gone]]`,
      `b{{#ifexist:P|{{{x}}}}}`,
    ] {
      harmless = preview("T", wording)
      expect kinds(harmless).changed == ["A"] and breaking(harmless).is_empty()
    }
  })
}

test "breakages come before loops, largest first, and are cut short" {
  for n in 10..22 { Peers.save("Page {n}", `{{T|x=}}`) }
  with_wiki([("Template:T", "a"), ("A", `{{T}}`)], () => {
    Peers.quirks.forgotten = "A"
    blocks = body_of(preview("T", `{{{x}}}{{T}}{{Gone}}`)).split_text("\n\n")
    expect blocks[0].lines()[1] == "Pages that would break: 13"
    expect blocks[0].lines()[2].starts_with("There may be more pages")
    expect blocks[1].starts_with("Breaks: Template:Gone doesn't exist (13 pages)\n  A\n")
    expect blocks[1].ends_with("  Page 18\n  … and 3 more, which --all lists")
    expect blocks[2] == "Breaks: “x” is left unfilled (1 page)\n  A"
    expect blocks[3].starts_with("Loop that the proposal makes")
  })
}

const citing: [(Str, Str)] = [
  ("Template:T", `{{{mayor|}}}`),
  ("Template:Cite", `{{#invoke:Cite|web}}`),
  ("A", `{{T|mayor=Li}}<ref>{{Cite|url=x}}</ref>`),
  ("B", `{{T|mayor=Ito}}`),
]

const second_name = `{{{leader|{{{mayor|}}}}}}`

// Checks that one page is unchecked, since `what` wasn't run, and that the others are unchanged.
fn expect_hidden(run: CommandResult, page: Str, what: Str, others: Int) {
  expect run.exit_code == 1
  expect body_of(run).lines() == [
    "Pages found: {others + 1} (0 changed, {others} unchanged, 1 unchecked)",
    "",
    "Unchecked: no difference was seen, but {what} could hide one (1 page)",
    "  {page}",
  ]
}

test "a page whose only module is trusted is unchanged, and the report says what was assumed" {
  with_wiki(citing, () => {
    run = preview("--trust Cite T", second_name)
    expect run.exit_code == 0
    expect body_of(run)
      == "Trusted: Module:Cite\nPages found: 2 (0 changed, 2 unchanged, 0 unchecked)\n"

    expect_hidden(preview("T", second_name), "A", "Module:Cite", others: 1)
  })
}

test "a page that also reaches another module is unchecked until that's trusted too" {
  Peers.save("C", `{{T|mayor=Roy}}{{Cite|url=y}}{{#invoke:Flag icon|main|Peru}}`)
  with_wiki(citing, () => {
    one = trusting(preview("--trust Cite T", second_name), "Module:Cite")
    expect_hidden(one, "C", "Module:Flag icon", others: 2)

    both = preview("--all --trust flag_icon --trust Module:Cite --trust cite T", second_name)
    expect kinds(trusting(both, "Module:Cite, Module:Flag icon")).unchanged == ["A", "B", "C"]
  })
}

test "trust makes no difference to the pages that change" {
  with_wiki(citing, () => {
    run = trusting(preview("--trust Cite T", `{{{leader}}}`), "Module:Cite")
    expect run.exit_code == 0 and kinds(run).changed == ["A", "B"]
    expect items(run, "Breaks: “leader” is left unfilled") == ["A", "B"]
    expect items(run, "Values") == ["A: “Li”", "B: “Ito”"]
    expect body_of(run) == body_of(preview("T", `{{{leader}}}`))
  })
}

test "trust covers any spelling of a module, but not a subpage or a name that isn't worked out" {
  (covered, other, what): (Text, Text, Text) = each(
    (`{{#invoke: cite |web}}`, `{{#invoke:Cite/sandbox|web}}`, "Module:Cite/sandbox"),
    (`{{#invoke:{{#if:1|Cite}}|web}}`, `{{#invoke:Cite{{#time:Y}}|web}}`, "#invoke"),
  )
  Peers.save("A", `{{T}}` + covered)
  Peers.save("B", `{{T}}` + other)
  with_wiki(citing[..2], () => {
    run = trusting(preview("--trust Cite T", second_name), "Module:Cite")
    expect_hidden(run, "B", what, others: 1)
  })
}

test "there's no report if no page could have a trusted name" {
  with_wiki(citing, () => {
    expect_refusal(preview("--trust 'a|b' T", second_name), "no page could be named a|b")
    expect_refusal(preview("--trust Cite --trust a%20b T", second_name), "named a%20b")
  })
}

test "the trusted modules come just before the totals, however many they are" {
  names = List.filled_by(12, n => "M{n + 10}")
  options = names.reversed().map(name => "--trust {name}").join(" ")
  with_wiki(people, () => {
    expect preview("{options} Bio", `{{{1}}}`).stdout.lines()[2..4]
      == ["Trusted: {names.map(name => "Module:{name}").join(", ")}", people_totals]
  })
}

const box = `{{#invoke:Box|main}}`

test "prose that changes between two Lua calls that also change makes a page changed" {
  opening = `{{Box|{{T|mayor=Li}}}} Led by {{T|mayor=Li}} today.`
  Peers.save("A", opening + ` {{Box|{{T|mayor=Li}}}}`)
  with_wiki([("Template:T", `{{{mayor|}}}`), ("Template:Box", box), ("B", opening)], () => {
    trustful = trusting(preview("--trust Box T", `{{{leader}}}`), "Module:Box")
    for run in [preview("T", `{{{leader}}}`), trustful] {
      expect run.exit_code == 0 and kinds(run).changed == ["A", "B"]
      expect breaking(run) == Map.of_pairs([("Breaks: “leader” is left unfilled", ["A", "B"])])
    }
  })
}

test "words between calls that aren't worked out count, unless they may just have moved" {
  dated = `{{#time:Y}} old {{#time:Y}}`
  (current, proposed, is_changed): (Text, Text, Bool) = each(
    (dated, `{{#time:y}} new {{#time:y}}`, true),
    (dated, `{{#time:y}}  old  {{#time:y}}`, false),
    (`{{#ifexist:A|x}} old {{#ifexist:A|z}}`, `{{#ifexist:A|x old}} {{#ifexist:A|z|w}}`, false),
  )
  with_wiki([("Template:T", current), ("A", `{{T}}`)], () => {
    named = kinds(preview("T", proposed))
    expect (if is_changed { named.changed } else { named.unchecked }) == ["A"]
  })
}

test "a Lua call is shown as it's written, so adding one makes one group" {
  with_wiki(
    [
      ("Template:T", `{{{name}}}.`),
      ("A", `{{T|name=Ann|born=1950}}`),
      ("B", `{{T|born=1960|name=Bo}}`),
      ("C", `{{T|name=Cy}}`),
    ],
    () => {
      added = `{{#invoke:Check|check}}[[Category:People]]`
      run = preview("T", `{{{name}}}.` + added)
      expect run.exit_code == 0 and kinds(run).changed == ["A", "B", "C"]
      expect sections(run, "Difference").keys() == ["Difference 1: “{added}” is added"]
      expect run.stdout.ends_with("  For example, on A:\n    - Ann.\n    + Ann.{added}\n")
    },
  )
}

test "a value that a module can read is shown apart from the page's text" {
  with_wiki([("Template:T", "Paris"), ("Template:Box", box), ("A", `{{Box|title={{T}}}}`)], () => {
    run = trusting(preview("--trust Box T", "Rome"), "Module:Box")
    expect run.exit_code == 1 and kinds(run).unchecked == ["A"]
    expect run.stdout.lines().last_items(3) == [
      "  For example, on A:",
      "    - {box}  ⟦it can read the value “title”: Paris⟧",
      "    + {box}  ⟦it can read the value “title”: Rome⟧",
    ]
  })
}

test "a changed page is also listed under what only changes in the values that a call can read" {
  with_wiki([("Template:T", `{{Box|a=x|b=y}}.`), ("Template:Box", box), ("A", `{{T}}`)], () => {
    run = preview("T", `{{Box|a=w|c=z}}!`)
    expect sections(run, "Difference").keys() == [
      "Difference 1: “.” becomes “!”",
      "Difference 2: “x” becomes “w”, in a value that a call can read",
      "Difference 3: a call can no longer read the value “b”",
      "Difference 4: a call can now read the value “c”",
    ]
    expect run.stdout.lines().last_items(2) == [
      "    - {box}  ⟦it has no value “c” to read⟧",
      "    + {box}  ⟦it can read the value “c”: z⟧",
    ]
  })
}

test "a page with many Lua calls and many values isn't too large" {
  set_time_limit(120s)
  row = `{{{name#}}} || {{MODULE|main|{{{nat#}}}}} || {{{club#}}}`
  given = "|name#=Player number #|nat#=Peru|club#=Sporting club #"
  rows = List.filled_by(300, n => row.replace("#", "{n + 1}").replace("MODULE", "#invoke:Flag"))
  call = `{{T` + List.filled_by(300, n => given.replace("#", "{n + 1}")).join("") + `}}`
  Peers.save("Template:T", rows.join("\n"))
  Peers.save("A", call.repeat(2))
  with_wiki([], () => {
    run = preview("T", "Squad " + rows.join("\n"))
    expect run.exit_code == 0 and kinds(run).changed == ["A"]
  })
}

const two_tags = `<gallery caption="{{T}}"/><pages/>`

test "a page with several reasons to be unchecked is only given the first" {
  with_wiki(
    [
      ("Template:T", "a"),
      ("Template:Box", box),
      ("A", two_tags),
      ("B", two_tags + `{{Gone}}`),
      ("C", two_tags + `{{Gone}}{{Box}}`),
    ],
    () => {
      run = preview("T", "b")
      expect run.exit_code == 1
      expect body_of(run).lines() == [
        "Pages found: 3 (0 changed, 0 unchanged, 3 unchecked)",
        "",
        "Unchecked: no difference was seen, but the attributes of <gallery> could hide one (1 page)",
        "  A",
        "",
        "Unchecked: it calls Template:Gone, which seems to have no page but may be the template (1 page)",
        "  B",
        "",
        "Unchecked: no difference was seen, but Module:Box could hide one (1 page)",
        "  C",
      ]
    },
  )
}

test "a tag's contents come before another's attributes, as the reason" {
  with_wiki([("Template:T", "<poem>a</poem>"), ("A", `{{T}}` + two_tags)], () => {
    run = preview("T", `<poem>{{{1|a}}}</poem>`)
    expect_only_unchecked(run, "it differs if <poem> takes its contents as they're written")
  })
}

const at_a_call = "it differs at a call that isn't worked out here"

test "a module's call that only one wording trims is only the reason once the module is trusted" {
  with_wiki([("Template:T", `{{Box}}`), ("Template:Box", box), ("A", `.{{T}}.`)], () => {
    wording = `{{#if:x|{{Box}}}}`
    hidden = "no difference was seen, but Module:Box could hide one"
    expect_only_unchecked(preview("T", wording), hidden)
    expect_only_unchecked(trusting(preview("--trust Box T", wording), "Module:Box"), at_a_call)
  })
}

test "values that a module can read in another order are the reason, even if it isn't trusted" {
  with_wiki([("Template:T", `{{Box|a=1|b=2}}`), ("Template:Box", box), ("A", `{{T}}`)], () => {
    wording = `{{Box|b=2|a=1}}`
    expect_only_unchecked(preview("T", wording), at_a_call)
    expect_only_unchecked(trusting(preview("--trust Box T", wording), "Module:Box"), at_a_call)
  })
}

test "there's no report for a template that isn't wikitext, or whose text is hidden" {
  Peers.quirks.hidden = ["Template:T"]
  with_wiki([("Template:T", "a"), ("Module:M", `return {}`)], () => {
    expect_refusal(preview("Module:M", "b"), "template-preview: Module:M isn't wikitext\n")
    expect_refusal(
      preview("T", "b"),
      "template-preview: can't fetch Template:T: its text is hidden\n",
    )
  })
}

test "a proposal that nests too deeply is named as the cause" {
  with_wiki([("Template:T", "a"), ("A", `{{T}}`)], () => {
    run = preview("T", `{{#if:x|`.repeat(101) + "a" + `}}`.repeat(101))
    expect_only_unchecked(run, "with the proposal, its calls nest too deeply")
  })
}

test "a tab is shown as an arrow" {
  with_wiki([("Template:T", "a"), ("A", `{{T}}`)], () => {
    run = preview("T", "a\tb")
    expect run.exit_code == 0
    expect sections(run, "Difference") == Map.of_pairs([("Difference 1: “⇥b” is added", ["A"])])
    expect run.stdout.ends_with("\n    + a⇥b\n")
  })
}
