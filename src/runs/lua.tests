// Runs on pages that reach Lua modules, trusted or not.
import server/scenarios { CommandResult, Peers }
import ../fake_wiki { FakeWiki }
import ../main { people, people_totals, preview, with_wiki }
import ./reading {
  body_of, breaking, expect_only_unchecked, expect_refusal, items, kinds, sections, trusting,
}

with scenarios
with Peers = FakeWiki {}

const citing: [(Str, Str)] = [
  ("Template:T", `{{{mayor|}}}`),
  ("Template:Cite", `{{#invoke:Cite|web}}`),
  ("A", `{{T|mayor=Li}}<ref>{{Cite|url=x}}</ref>`),
  ("B", `{{T|mayor=Ito}}`),
]

const second_name = `{{{leader|{{{mayor|}}}}}}`

// Checks that one page is unchecked, since `what` wasn't run, and that the others are unchanged.
fn expect_hidden(run: CommandResult, page: Str, what: Str, others: Int) {
  expect run.exit_code == 1
  expect body_of(run).lines() == [
    "Pages found: {others + 1} (0 changed, {others} unchanged, 1 unchecked)",
    "",
    "Unchecked: no difference was seen, but {what} could hide one (1 page)",
    "  {page}",
  ]
}

test "a page whose only module is trusted is unchanged, and the report says what was assumed" {
  with_wiki(citing, () => {
    run = preview("--trust Cite T", second_name)
    expect run.exit_code == 0
    expect body_of(run)
      == "Trusted: Module:Cite\nPages found: 2 (0 changed, 2 unchanged, 0 unchecked)\n"

    expect_hidden(preview("T", second_name), "A", "Module:Cite", others: 1)
  })
}

test "a page that also reaches another module is unchecked until that's trusted too" {
  Peers.save("C", `{{T|mayor=Roy}}{{Cite|url=y}}{{#invoke:Flag icon|main|Peru}}`)
  with_wiki(citing, () => {
    one = trusting(preview("--trust Cite T", second_name), "Module:Cite")
    expect_hidden(one, "C", "Module:Flag icon", others: 2)

    both = preview("--all --trust flag_icon --trust Module:Cite --trust cite T", second_name)
    expect kinds(trusting(both, "Module:Cite, Module:Flag icon")).unchanged == ["A", "B", "C"]
  })
}

test "trust makes no difference to the pages that change" {
  with_wiki(citing, () => {
    run = trusting(preview("--trust Cite T", `{{{leader}}}`), "Module:Cite")
    expect run.exit_code == 0 and kinds(run).changed == ["A", "B"]
    expect items(run, "Breaks: “leader” is left unfilled") == ["A", "B"]
    expect items(run, "Values") == ["A: “Li”", "B: “Ito”"]
    expect body_of(run) == body_of(preview("T", `{{{leader}}}`))
  })
}

test "trust covers any spelling of a module, but not a subpage or a name that isn't worked out" {
  (covered, other, what): (Text, Text, Text) = each(
    (`{{#invoke: cite |web}}`, `{{#invoke:Cite/sandbox|web}}`, "Module:Cite/sandbox"),
    (`{{#invoke:{{#if:1|Cite}}|web}}`, `{{#invoke:Cite{{#time:Y}}|web}}`, "#invoke"),
  )
  Peers.save("A", `{{T}}` + covered)
  Peers.save("B", `{{T}}` + other)
  with_wiki(citing[..2], () => {
    run = trusting(preview("--trust Cite T", second_name), "Module:Cite")
    expect_hidden(run, "B", what, others: 1)
  })
}

test "there's no report if no page could have a trusted name" {
  with_wiki(citing, () => {
    expect_refusal(preview("--trust 'a|b' T", second_name), "no page could be named a|b")
    expect_refusal(preview("--trust Cite --trust a%20b T", second_name), "named a%20b")
  })
}

test "the trusted modules come just before the totals, however many they are" {
  names = List.filled_by(12, n => "M{n + 10}")
  options = names.reversed().map(name => "--trust {name}").join(" ")
  with_wiki(people, () => {
    expect preview("{options} Bio", `{{{1}}}`).stdout.lines()[2..4]
      == ["Trusted: {names.map(name => "Module:{name}").join(", ")}", people_totals]
  })
}

const box = `{{#invoke:Box|main}}`

const at_a_call = "it differs at a call that isn't worked out here"

test "a module's call that only one wording trims is only the reason once the module is trusted" {
  with_wiki([("Template:T", `{{Box}}`), ("Template:Box", box), ("A", `.{{T}}.`)], () => {
    wording = `{{#if:x|{{Box}}}}`
    hidden = "no difference was seen, but Module:Box could hide one"
    expect_only_unchecked(preview("T", wording), hidden)
    expect_only_unchecked(trusting(preview("--trust Box T", wording), "Module:Box"), at_a_call)
  })
}

test "values that a module can read in another order are the reason, even if it isn't trusted" {
  with_wiki([("Template:T", `{{Box|a=1|b=2}}`), ("Template:Box", box), ("A", `{{T}}`)], () => {
    wording = `{{Box|b=2|a=1}}`
    expect_only_unchecked(preview("T", wording), at_a_call)
    expect_only_unchecked(trusting(preview("--trust Box T", wording), "Module:Box"), at_a_call)
  })
}

test "prose that changes between two Lua calls that also change makes a page changed" {
  opening = `{{Box|{{T|mayor=Li}}}} Led by {{T|mayor=Li}} today.`
  Peers.save("A", opening + ` {{Box|{{T|mayor=Li}}}}`)
  with_wiki([("Template:T", `{{{mayor|}}}`), ("Template:Box", box), ("B", opening)], () => {
    trustful = trusting(preview("--trust Box T", `{{{leader}}}`), "Module:Box")
    for run in [preview("T", `{{{leader}}}`), trustful] {
      expect run.exit_code == 0 and kinds(run).changed == ["A", "B"]
      expect breaking(run) == Map.of_pairs([("Breaks: “leader” is left unfilled", ["A", "B"])])
    }
  })
}

test "a Lua call is shown as it's written, so adding one makes one group" {
  with_wiki(
    [
      ("Template:T", `{{{name}}}.`),
      ("A", `{{T|name=Ann|born=1950}}`),
      ("B", `{{T|born=1960|name=Bo}}`),
      ("C", `{{T|name=Cy}}`),
    ],
    () => {
      added = `{{#invoke:Check|check}}[[Category:People]]`
      run = preview("T", `{{{name}}}.` + added)
      expect run.exit_code == 0 and kinds(run).changed == ["A", "B", "C"]
      expect sections(run, "Difference").keys() == ["Difference 1: “{added}” is added"]
      expect run.stdout.ends_with("  For example, on A:\n    - Ann.\n    + Ann.{added}\n")
    },
  )
}

test "a value that a module can read is shown apart from the page's text" {
  with_wiki([("Template:T", "Paris"), ("Template:Box", box), ("A", `{{Box|title={{T}}}}`)], () => {
    run = trusting(preview("--trust Box T", "Rome"), "Module:Box")
    expect run.exit_code == 1 and kinds(run).unchecked == ["A"]
    expect run.stdout.lines().last_items(3) == [
      "  For example, on A:",
      "    - {box}  ⟦it can read the value “title”: Paris⟧",
      "    + {box}  ⟦it can read the value “title”: Rome⟧",
    ]
  })
}

test "a changed page is also listed under what only changes in the values that a call can read" {
  with_wiki([("Template:T", `{{Box|a=x|b=y}}.`), ("Template:Box", box), ("A", `{{T}}`)], () => {
    run = preview("T", `{{Box|a=w|c=z}}!`)
    expect sections(run, "Difference").keys() == [
      "Difference 1: “.” becomes “!”",
      "Difference 2: “x” becomes “w”, in a value that a call can read",
      "Difference 3: a call can no longer read the value “b”",
      "Difference 4: a call can now read the value “c”",
    ]
    expect run.stdout.lines().last_items(2) == [
      "    - {box}  ⟦it has no value “c” to read⟧",
      "    + {box}  ⟦it can read the value “c”: z⟧",
    ]
  })
}

test "a page with many Lua calls and many values isn't too large" {
  set_time_limit(120s)
  row = `{{{name#}}} || {{MODULE|main|{{{nat#}}}}} || {{{club#}}}`
  given = "|name#=Player number #|nat#=Peru|club#=Sporting club #"
  rows = List.filled_by(300, n => row.replace("#", "{n + 1}").replace("MODULE", "#invoke:Flag"))
  call = `{{T` + List.filled_by(300, n => given.replace("#", "{n + 1}")).join("") + `}}`
  Peers.save("Template:T", rows.join("\n"))
  Peers.save("A", call.repeat(2))
  with_wiki([], () => {
    run = preview("T", "Squad " + rows.join("\n"))
    expect run.exit_code == 0 and kinds(run).changed == ["A"]
  })
}
