// Runs on templates that do arithmetic.
import server/scenarios { Peers }
import ../fake_wiki { FakeWiki }
import ../main { preview, with_wiki }
import ./reading { Kinds, items, kinds }

with scenarios
with Peers = FakeWiki {}

test "an expression is the same as its result" {
  (expression, result): (Text, Text) = each(
    ("2+3*4", "14"),
    ("-2^2", "4"),
    ("2^3^2", "64"),
    ("1/3", "0.33333333333333"),
    ("0.1+0.2", "0.3"),
    ("-7.9 mod 3", "-1"),
    ("-2.5 round 0", "-3"),
    ("1200+50 round -2", "1300"),
    ("1+1=2 and not 0", "1"),
  )
  Peers.save("Template:T", `{{#expr:` + expression + `}}`)
  with_wiki([("A", `{{T}}`)], () => { expect kinds(preview("--all T", result)).unchanged == ["A"] })
}

test "an expression that isn't worked out leaves the page unchecked" {
  with_wiki([("Template:T", `{{#expr:sqrt 4}}`), ("A", `{{T}}`)], () => {
    expect kinds(preview("T", "2")).unchecked == ["A"]
  })
}

test "formatnum is only worked out if the wiki says that it's in English" {
  Peers.quirks.language = each<Text?>("en", "de", "en-gb", none)
  with_wiki([("Template:T", `{{formatnum:{{{1}}}}}`), ("A", `{{T|1234567.8915}}`)], () => {
    named = kinds(preview("--all T", "1,234,567.8915"))
    expect (if Peers.quirks.language == "en" { named.unchanged } else { named.unchecked }) == ["A"]
  })
}

test "moving a threshold only changes the pages between the two" {
  with_wiki(
    [
      ("Template:T", `{{#ifexpr:{{{pop}}}>50000|City of {{{mayor}}}|Town}}`),
      ("A", `{{T|pop=900|mayor=Ito}}`),
      ("B", `{{T|pop=75000|mayor=Li}}`),
      ("C", `{{T|pop=120000|mayor=Roy}}`),
    ],
    () => {
      run = preview("--all T", `{{#ifexpr:{{{pop}}}>100000|City of {{{mayor}}}|Town}}`)
      expect kinds(run) == Kinds { changed: ["B"], unchanged: ["A", "C"], unchecked: [] }
      expect items(run, "Values") == ["B: “Li”"]
    },
  )
}
