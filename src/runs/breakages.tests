// Runs that list the pages that would break.
import server/scenarios { Peers }
import ../fake_wiki { FakeWiki }
import ../main { preview, with_wiki }
import ./reading { body_of, breaking, items, kinds }

with scenarios
with Peers = FakeWiki {}

test "the pages that would show a blank raw are named" {
  with_wiki(
    [
      ("Template:T", `{{{1}}} paints.`),
      ("Ann", `{{T|Ann|born=1950}}`),
      ("Bo", `{{T|Bo}}`),
      ("Cy", `{{T|Cy|born=}}`),
      ("Di", `{{T}}`),
    ],
    () => {
      run = preview("T", `{{{1}}}, born {{{born}}}, paints.`)
      expect kinds(run).changed == ["Ann", "Bo", "Cy", "Di"]
      expect breaking(run).keys() == ["Breaks: “born” is left unfilled"]
      expect items(run, "Breaks") == ["Bo", "Di"]
    },
  )
}

const places: [(Str, Str)] = [
  ("Template:T", `{{{pop}}}`),
  ("A", `{{T|pop=90|area=4}}`),
  ("B", `{{T|pop=90}}`),
  ("C", `{{T|pop=1,200|area=4}}`),
]

test "each error of an expression has its own list, unless it's caught" {
  with_wiki(places, () => {
    run = preview("T", `{{{pop}}} ({{#expr:{{{pop}}}/{{{area|0}}}}})`)
    expect kinds(run).changed == ["A", "B", "C"]
    expect breaking(run).entry_list().map(list => (list.key, list.value)) == [
      ("Breaks: Division by zero.", ["B"]),
      (`Breaks: Expression error: Unrecognized punctuation character ",".`, ["C"]),
    ]

    caught = preview("T", `{{{pop}}} ({{#iferror:{{#expr:{{{pop}}}/{{{area|0}}}}}|unknown}})`)
    expect kinds(caught).changed == ["A", "B", "C"] and breaking(caught).is_empty()
  })
}

test "a page may break in two ways, but only by what reaches its text" {
  with_wiki([("Template:T", "a"), ("A", `{{T}}`)], () => {
    run = preview("T", `{{Gone}}{{{x}}}`)
    expect breaking(run).keys()
      == ["Breaks: Template:Gone doesn't exist", "Breaks: “x” is left unfilled"]
    expect items(run, "Breaks") == ["A", "A"]

    for wording in [
      `{{#if:{{{x}}}{{Gone}}{{#expr:1/0}}|b}}`,
      `<nowiki>{{{x}}}</nowiki> [[:Template:Gone]]`,
      `b{{#ifexist:P|{{{x}}}}}`,
    ] {
      harmless = preview("T", wording)
      expect kinds(harmless).changed == ["A"] and breaking(harmless).is_empty()
    }
  })
}

test "breakages come before loops, largest first, and are cut short" {
  for n in 10..22 { Peers.save("Page {n}", `{{T|x=}}`) }
  with_wiki([("Template:T", "a"), ("A", `{{T}}`)], () => {
    Peers.quirks.forgotten = "A"
    blocks = body_of(preview("T", `{{{x}}}{{T}}{{Gone}}`)).split_text("\n\n")
    expect blocks[0].lines()[1] == "Pages that would break: 13"
    expect blocks[0].lines()[2].starts_with("There may be more pages")
    expect blocks[1].starts_with("Breaks: Template:Gone doesn't exist (13 pages)\n  A\n")
    expect blocks[1].ends_with("  Page 18\n  … and 3 more, which --all lists")
    expect blocks[2] == "Breaks: “x” is left unfilled (1 page)\n  A"
    expect blocks[3].starts_with("Loop that the proposal makes")
  })
}
