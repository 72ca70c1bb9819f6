import random
import ./choices { one_of }
import ./differences { Change }
import ./drawing { Drawn }
import ./grouping
import ./loops { Loop }
import ./model
import ./samples { title }

fn progress(
  current: Str,
  proposed: Str,
  text: Str,
  name: Str = "Article",
  trusted: [Str] = [],
) -> Progress {
  snapshot = samples.snapshot([
    ("TM:T", current),
    ("TM:Alias", "#REDIRECT [[TM:T]]"),
    ("TM:Wrap", `{{T|{{{1|}}}|b={{{b|}}}}}`),
    ("TM:First", `{{{1}}}`),
    ("TM:Stray", "#REDIRECT [[TM:Gone]]"),
    ("TM:Cite", `{{#invoke:Cite|web}}`),
  ])
  compare(
    samples.site(),
    snapshot,
    samples.page("TM:T", proposed),
    samples.page(name, text),
    is_listed: true,
    trusted: Set.of(trusted.map(written => title(written))),
  )
}

fn finding(
  current: Str,
  proposed: Str,
  text: Str,
  name: Str = "Article",
  trusted: [Str] = [],
) -> Finding {
  :done(found) =
    progress(current, proposed, text, name, trusted) else panic("the test has all its pages")
  found
}

fn changes(found: Finding) -> List<Change> {
  grouping.group([found.differences]).map(group => group.change)
}

fn judged(current: Str, proposed: Str, text: Str) -> Verdict {
  finding(current, proposed, text).verdict
}

test judged {
  "a", "b", `{{T}}`                                    => :changed
  "a", "b", `{{Alias}}`                                => :changed
  "a", "b", `{{Wrap}}`                                 => :changed
  "a", "b", `<ref>{{T}}</ref>`                         => :changed
  "a", "b", `{{T}} {{#invoke:M|f}}`                    => :changed
  "a", "#REDIRECT [[TM:First]]", `{{T|b}}`             => :changed
  "a", "#REDIRECT [[TM:First]]", `{{T|a}}`             => :unchanged
  "a", "b", `<nowiki>{{T}}</nowiki> {{First|x|{{T}}}}` => :unchanged
  "a", `{{{1|a}}}`, `{{T}} {{#time:1}}`                => :unchanged
  "a", "a", `{{T}} {{#invoke:M|f}}`                    => :unchecked(:blind_spot(:lua(title("Module:M"))))
  "1", "2", `{{#time:0*{{T}}}}`                        => :unchecked(:uncertain_difference)
  "a", "b", `{{Stray}}`                                => :unchecked(:missing_name(title("TM:Gone")))
  "a", "b", `{{First|x|{{Gone}}}}`                     => :unchanged
  "a", `{{Lost}}`, `{{T}}`                             => :unchecked(:blocked(:proposed, :unavailable(title("TM:Lost"), "timed out")))
}

test "in a call that isn't worked out, an escaped sign isn't taken for a separator" {
  (current, proposed) = each(
    (`{{#ifexist:P|a{{!}}b}}`, `{{#ifexist:P|a|b}}`),
    (`{{#switch:{{#time:1}}|1{{=}}a}}`, `{{#switch:{{#time:1}}|1=a}}`),
    (`{{{ {{#time:1}}{{!}}a}}}`, `{{{ {{#time:1}}|a}}}`),
  )
  expect judged(current, proposed, `{{T}}`) == :unchecked(:uncertain_difference)
  expect judged(current, current, `{{T}}`) == :unchanged
}

// An #ifexist may come to nothing, or begin a list.
test "white space that hangs on a call that isn't worked out leaves the page unchecked" {
  (current, proposed): (Text, Text) = each(
    (`a {{#ifexist:P|b}}.`, `{{#if:x|a {{#ifexist:P|b}}}}.`),
    (`.{{#ifexist:P|b}} a`, `.{{#if:x|{{#ifexist:P|b}} a}}`),
    (`.{{#ifexist:P|b}}*`, `.{{First|{{#ifexist:P|b}}*}}`),
    ("a\n" + `{{#ifexist:P|* b}}`, "a\n" + `{{First|{{#ifexist:P|* b}}}}`),
    (`a{{#ifexist:P|b}}.`, `{{#if:x|a {{#ifexist:P|b}}}}.`),
    (`{{#ifexist:P|b}}*`, `{{#ifexist:P|b}}{{#if:x|*}}`),
    (`.{{{ {{#time:1}}| a}}}`, `.{{#if:x|{{{ {{#time:1}}| a}}}}}`),
  )
  expect judged(current, proposed, `{{T}}`) == :unchecked(:uncertain_difference)
}

test "a call that isn't worked out can still be moved, or have the words beside it changed" {
  expect judged(`a {{formatnum:-1}}`, `a {{First|{{#if:x| {{formatnum:-1}} }}}}`, `{{T}}`)
    == :unchanged
  expect judged(`{{formatnum:-1}} a`, `{{First|{{formatnum:-1}} a}}`, `{{T}}`) == :unchanged
  expect judged(`{{#if:x|a {{formatnum:-1}}}}`, `{{#if:x|{{formatnum:-1}}}}`, `{{T}}`) == :changed
}

const unworked: List<Text> = [`{{#ifexist:P|…}}`, `{{Cite|…}}`, `{{#invoke:M|f|…}}`]

// Returns a call that isn't worked out, and may show these words.
fn call_of(edit rng: random.Rng, words: [Text]) -> Text {
  one_of(edit rng, unworked).replace("…", words.join(" "))
}

fn distinct_words(edit rng: random.Rng, count: Int) -> List<Text> {
  var words = "abcdefghijklmnopqrstuvwxyz東京é".char_list().map(c => "{c}".repeat(1 + rng.below(3)))
  rng.shuffle(edit words)
  words.first_items(count)
}

test "an edit in mid-prose changes and breaks a page alike, whatever calls change around it" (
  seed: u64,
) {
  var rng = random.new(seed)
  words = distinct_words(edit rng, 3 + rng.below(6))
  at = 1 + rng.below(words.size - 2)
  added = [`{{{x}}}`, `{{Gone}}`, "0", "."].filter(_ => rng.chance(0.4)).map(word => "{word}")
  edited =
    words[..at] + added + words[if added.is_empty() or rng.chance(0.5) { at + 1 } else { at }..]
  var current = words.join(" "), proposed = edited.join(" ")
  alone = finding(current, proposed, `{{T}}`)

  // The edit reaches each call. A word at a call's edge may have moved, but that hides nothing.
  for _ in 0..1 + rng.below(3) {
    (lead, trail) = (if rng.chance(0.3) { "8" } else { "" }, if rng.chance(0.3) { "9" } else { "" })
    current = "{call_of(edit rng, words)} {current} {call_of(edit rng, words)}"
    proposed = "{lead} {call_of(edit rng, edited)} {proposed} {call_of(edit rng, edited)} {trail}"
  }

  Log.line("{current} becomes {proposed}")
  found = finding(current, proposed, `{{T}}`)
  expect found.verdict == :changed and found.breakages == alone.breakages
}

test "a word that several calls are given isn't taken to have moved out of them" {
  current = `{{Cite|x a}}{{#ifexist:P|x a}} x a z {{#ifexist:P|x a}}`
  expect judged(current, `{{Cite|x x}}{{Cite|x x}} x x z {{Cite|x x}}`, `{{T}}`) == :changed
}

// Writes the words in order, with some runs of them inside calls.
fn partly_in_calls(edit rng: random.Rng, words: [Text]) -> Text {
  var text = "", rest = words
  while not rest.is_empty() {
    run = rest.first_items(rng.below(4))
    text.add(
      " " + if run.is_empty() or rng.chance(0.4) { call_of(edit rng, run) } else { run.join(" ") }
    )
    rest = rest[run.size..]
  }

  "{call_of(edit rng, [])}{text} {call_of(edit rng, [])}"
}

test "words that only move into and out of calls never change a page" (seed: u64) {
  var rng = random.new(seed)
  words = List.filled_by(1 + rng.below(10), n => "w{n}")
  (current, proposed) = (partly_in_calls(edit rng, words), partly_in_calls(edit rng, words))
  Log.line("{current} becomes {proposed}")
  expect judged(current, proposed, `{{T}}`) != :changed
}

// The wiki's lc and uc pass over a tag, and no two tags are equal, however they're written.
test "a function that treats a tag apart from its text leaves the page unchecked" {
  expect judged("a", "A", `{{lc:<ref>{{T}}</ref>}}`) == :unchecked(:uncertain_difference)
  expect judged(`{{uc:{{{1}}}}}`, `{{{1}}}`, `{{T|<NoWiki>a</nowiki>}}`)
    == :unchecked(:uncertain_difference)
  expect judged(`{{uc:{{{1}}}}}`, `{{{1}}}`, `{{T|<b>a</b>}}`) == :changed

  twins = `{{T|<ref name=a/>|<ref name=a/>}}`
  (current, proposed) = each(
    (`{{#ifeq:{{{1}}}|{{{1}}}|a|b}}`, `{{#ifeq:{{{1}}}|{{{2}}}|a|b}}`),
    (`{{#switch:{{{1}}}|{{{1}}}=a}}`, `{{#switch:{{{1}}}|{{{2}}}=a}}`),
  )
  expect judged(current, proposed, twins) == :unchecked(:blind_spot(:other("a comparison of tags")))
}

test "an unfamiliar tag is named if the page would differ with its contents as written" {
  (current, proposed) = (`<imagemap>a</imagemap>`, `<imagemap>{{{1|a}}}</imagemap>`)
  doubted = Verdict.unchecked(:guessed_tag("imagemap"))
  expect judged(current, proposed, `{{T}}`) == doubted
    and judged(proposed, current, `{{T}}`) == doubted
  expect judged(current, `<imagemap>a<!-- b --></imagemap>`, `{{T}}`) == doubted
  expect judged("", "a", `<imagemap>{{T}}</imagemap>`) == :changed

  // <poem> may expand its contents though <imagemap> doesn't.
  expect judged(current, proposed, `<poem>{{T}}</poem>`) == doubted

  expect judged(current, proposed, `{{#if:{{T}}|a}}`) == :unchanged
  expect judged("a", `{{{1|a}}}`, `<imagemap>{{T}}</imagemap>`) == :unchanged
}

test "a tag only counts against a page if the wiki would run it" {
  (current, proposed, text, wanted): (Text, Text, Text, Verdict) = each(
    ("a", `{{#if:<Poem a="{{{1}}}"/>|a}}`, `{{T}}`, Verdict.unchecked(:calling_tag("poem"))),
    (`{{#if:<poem a={{T}}/>|a}}`, "a", `{{T}}`, :unchecked(:calling_tag("poem"))),
    ("a", "b", `<ref><pages/></ref>`, :unchecked(:unfamiliar_tag("pages"))),
    ("a", "b", `{{#tag:Pages||index=B}}`, :unchecked(:unfamiliar_tag("pages"))),
    ("a", "b", `{{#tag:ref|x}}{{#tag:span|x}}<gallery>A.jpg</gallery><span a={{!}}/>`, :unchanged),
    ("a", "b", `{{#if:|<pages a={{T}}/>}}<nowiki><pages a={{T}}/></nowiki>`, :unchanged),
    ("a", "b", `<pages a={{T}}> is never closed`, :unchanged),
  )
  expect judged(current, proposed, text) == wanted
}

fn judged_with_trust(current: Str, proposed: Str, text: Str) -> Verdict {
  finding(current, proposed, text, trusted: ["Module:Cite"]).verdict
}

test judged_with_trust {
  "a", "a", `{{T}}<ref>{{Cite|url=x}}</ref>`                        => :unchanged
  "a", "b", `{{T}}{{Cite}}`                                         => :changed
  "a", `{{{1|a}}}`, `{{Cite|title={{T}}}}`                          => :unchanged
  `{{Cite|{{{a}}}}}`, `{{Cite|{{{b|{{{a}}}}}}}}`, `{{T|a=x}}`       => :unchanged
  `{{Cite}}`, `{{First|{{Cite}}}}`, `{{T}}`                         => :unchanged
  `{{{a}}}`, `{{#if:{{{b|}}}|{{{b}}}|{{{a}}}}}`, `{{T|a={{Cite}}}}` => :unchanged
  "a", "a", `<poem>{{T}}{{Cite}}</poem>`                            => :unchanged
}

test "a trusted module's result isn't guessed at" {
  (current, proposed, text): (Text, Text, Text) = each(
    ("a", "b", `{{Cite|title={{T}}}}`),
    (`{{#invoke:Cite|web}}`, `{{#invoke:Cite|book}}`, `{{T}}`),
    (`{{#invoke:Cite|web}}`, `{{Cite}}`, `{{T|url=x}}`),
    (`{{#invoke:Cite|web}}`, "#REDIRECT [[TM:Cite]]", `{{T|url=x}}`),
    ("a", `a{{Cite}}`, `{{T}}`),
    (`{{Cite}}`, `{{#if:x|{{Cite}}}}`, `.{{T}}.`),
    (`{{#if:x|a{{Cite}}}}{{Cite}}b`, `a{{Cite}}{{#if:x|{{Cite}}b}}`, `{{T}}`),
  )
  expect judged_with_trust(current, proposed, text) == :unchecked(:uncertain_difference)
}

test "a call that's written alike is another call if it can read other values" {
  (current, proposed): (Text, Text) = each(
    (`{{Cite|a b}}`, `{{Cite|a}} b`),
    (`{{Cite|a=1|b=2}}`, `{{Cite|b=2|a=1}}`),
    (`{{Cite|{{Cite|a}}}}`, `{{Cite|{{Cite|b}}}}`),
    (`{{Cite|{{Cite}}}}`, `{{Cite|1={{Cite}}}}`),
    (`{{Cite|x}} old {{Cite|new z}}`, `{{Cite|x old}} new {{Cite|z}}`),
  )
  expect judged_with_trust(current, proposed, `{{T}}`) == :unchecked(:uncertain_difference)
}

test "a blank whose name isn't worked out is shown as it's written, though it can read any value" {
  blank = `{{{ {{#time:Y}}}}}`
  expect changes(finding("a", "a" + blank, `{{T|x|b=y}}`)) == [Change.text("", blank)]

  found = finding(`{{{1|a}}}` + blank, `{{{1|b}}}` + blank, `{{T|x|b={{T}}}}`)
  expect found.verdict == :unchecked(:uncertain_difference)
  expect changes(found) == [Change.in_value(:text("a", "b"))]
}

test "a change in a value that a call can read is only listed if the page's text doesn't have it" {
  (current, proposed, text, wanted): (Text, Text, Text, List<Change>) = each(
    ("a", "b", `{{Cite|{{T}}}} {{T}}`, [:text("a", "b")]),
    ("a", "b", `{{Cite|x}}{{Cite|{{Cite|in {{T}}}}}}`, [:in_value(:text("a", "b"))]),
    (`{{Cite|a}}.`, `{{Cite|b}}!`, `{{T}}`, [:text(".", "!"), :in_value(:text("a", "b"))]),
    (`{{Cite|a=}}`, `{{Cite|b=1}}`, `{{T}}`, [:value_withheld("a"), :value_given("b")]),
    ("", `{{Cite|a}}`, `a {{T}}. {{Cite|b}}{{Cite|c}}`, [:text("", `{{#invoke:Cite|web}}`)]),
  )
  expect changes(finding(current, proposed, text)) == wanted
}

test "a heading doesn't cut a Lua call that's added or removed beside others" {
  call = each(`{{#invoke:Cite|web}}`, `{{#invoke:Check|check}}`)
  beside = ["", `{{Cite|a}}`, `{{Cite|a}}{{Cite|b}}`, `{{#invoke:Check|other}}`]
  for lead in beside {
    for trail in beside {
      text = "{lead}\{\{T\}\}{trail}"
      expect changes(finding("", call, text)) == [Change.text("", call)]
      expect changes(finding(call, "", text)) == [Change.text(call, "")]
    }
  }
}

test "a trusted module hides no other reason for a page to be unchecked" {
  other = Reason.blind_spot(:lua(title("Module:M")))
  (current, proposed, text, wanted): (Text, Text, Text, Reason) = each(
    ("a", "a", `{{T}}{{Cite|unread={{#invoke:M|f}}}}`, other),
    ("a", `{{#expr:|{{#invoke:M|f}}}}a`, `{{Cite}}{{T}}`, other),
    (`{{#expr:|{{#invoke:M|f}}}}a`, "a", `{{Cite}}{{T}}`, other),
    ("a", "a", `{{Cite}}{{#invoke:Module:Cite}}`, :blind_spot(:lua(title("Module:Module:Cite")))),
    ("a", "a", `{{Cite}}{{#lst:A|b}}`, :blind_spot(:other("#lst"))),
    ("a", "a", `{{ {{Cite}} }}`, :blind_spot(:other("a name that can't be worked out"))),
    ("a", "b", `{{Cite}}{{Gone}}`, :missing_name(title("TM:Gone"))),
    (`<poem>a</poem>`, `<poem>{{{1|a}}}</poem>`, `{{Cite}}{{T}}`, :guessed_tag("poem")),
  )
  expect judged_with_trust(current, proposed, text) == :unchecked(wanted)
}

test "a page's name is escaped, so it isn't the same as a value that's written like it" {
  (current, proposed) = (`{{formatnum:{{{1}}}}}`, `{{formatnum:{{PAGENAME}}}}`)
  expect finding(current, proposed, `{{T|A&B}}`, "A&B").verdict == :unchecked(:uncertain_difference)
  found = finding(".", `.{{PAGENAME}}`, `{{T}}`, "*NSYNC")
  expect changes(found) == [Change.text("", `{{PAGENAME}}`)]
  expect found.differences[0].example.after.middle.value == "&#42;NSYNC"
}

test "a title can't pass for a mark, whatever the wiki sends" {
  odd = Title { namespace: 0, text: "\u{1}" }
  page = Frozen.of(Page(samples.site(), odd, `{{#if:x|{{PAGENAME}}}}`))
  expect compare(samples.site(), Snapshot(), samples.page("TM:T", ""), page, is_listed: true)
    == :done(Finding { verdict: :unchanged })
}

test "the pages that either wording needs are asked for together" {
  expect progress(`{{A}}`, `{{B}}`, `{{T}}`) == :needs(Set.of([title("TM:A"), title("TM:B")]))
}

test "the template's own page is compared too" {
  current = "<noinclude>a</noinclude>"
  found = finding(current, "<noinclude>b</noinclude>", current, "TM:T")
  expect changes(found) == [Change.text("a", "b")]
}

test "a loop is put down to the wording that has it" {
  chain = ["TM:T", "TM:Wrap", "TM:T"].map(name => title(name))
  expect finding("a", `{{Wrap}}`, `{{T}}`).loops.listed == [Loop { chain, age: :introduced }]
  expect finding(`{{Wrap}}`, "a", `{{T}}`).loops.listed == [Loop { chain, age: :mended }]
  expect finding(`{{Wrap}}`, `{{Wrap}}`, `{{T}}`)
    == Finding { verdict: :unchanged, loops: LoopList { listed: [Loop { chain, age: :existing }] } }
  expect finding("a", `{{Wrap}}{{Lost}}`, `{{T}}`).loops.listed
    == [Loop { chain, age: :introduced }]
  expect finding(`{{Lost}}`, `{{Wrap}}`, `{{T}}`).loops.listed == [Loop { chain, age: :seen_after }]
  expect finding(`{{Wrap}}`, `{{Lost}}`, `{{T}}`).loops.listed
    == [Loop { chain, age: :seen_before }]
}

fn broken(current: Str, proposed: Str, text: Str) -> Text {
  finding(current, proposed, text).breakages
    .map(breakage => match breakage {
      :unfilled(name) => name
      :missing(page) => page.text
      :error(message) => message
    })
    .join(", ")
}

test "a breakage counts if it reaches the text, by whatever way" {
  cases: [(Str, Str)] = [
    (`{{{ x }}}{{Gone|{{{y}}}}}{{#ifexpr:1/0}}`, "x, Template:Gone, Division by zero."),
    (`{{Stray}}`, "Template:Gone"),
    (`{{First|1={{uc:{{{x}}}}}}}`, "x"),
    (`{{#switch:a|b|{{{x}}}}}`, "x"),
    (`{{#iferror:{{{x}}}|a}}`, "x"),
    (`{{Flag {{{x}}}}}`, "x"),
    (`<ref>{{{1}}}</ref>`, "1"),
    (`{{#expr:{{#expr:1/0}}}}`, "Expression error: Unexpected < operator."),
    (`{{{1}}}{{{x|}}}{{First|a|{{Gone}}}}`, ""),
    (`{{#iferror:{{{x}}}{{#expr:1/0}}|b}}`, ""),
    (`{{#ifeq:{{{x}}}|{{Gone}}|b|c}}{{#switch:{{{x}}}|{{Gone}}=b}}`, ""),
    (`b{{formatnum:{{{x}}}}}{{#invoke:M|{{Gone}}}}`, ""),
    (`{<!---->{<!---->{x}}}<strong class="error">Division by zero.</strong>`, ""),
  ]
  for (proposed, wanted) in cases { expect broken("a", proposed, `{{T|}}`) == wanted }
}

test broken {
  `{{{x}}}`, `b{{{x}}}`, `{{T}}`                => ""
  `{{{x}}}`, `{{{x}}}{{{x}}}`, `{{T}}`          => "x"
  `{{{x}}}{{{x}}}`, `{{{y}}}{{{x}}}`, `{{T}}`   => "y"
  `{{{1}}}`, `{{{1}}}{{{1}}}`, `{{T|{{Gone}}}}` => "Template:Gone"
  `b[[:Template:Gone]]`, `c{{Gone}}`, `{{T}}`   => "Template:Gone"
  `[[:Template:Gone]]`, `{{Gone}}`, `{{T}}`     => ""
  `{{#time:Y}}`, `{{{x}}}`, `{{T}}`             => ""
}

test "the template's own page never breaks" {
  found = finding("a", `{{{x}}}{{Gone}}`, "a", "TM:T")
  expect found.verdict == :changed and found.breakages.is_empty()
}

fn ignored(current: Str, proposed: Str, text: Str) -> Text {
  finding(current, proposed, text).ignored.map(value => "{value.name}={value.text}").join(" ")
}

test "a value that's no longer read is listed, however it's supplied" {
  both = `{{{1}}} {{{b}}}`
  expect ignored(both, `{{{1}}}`, `{{T|x|b=y}} {{Alias|b=z}}`) == "b=y b=z"
  expect ignored(both, `{{{b}}}`, `{{Wrap| x |b=y}}`) == "1=x"
  expect ignored(both, `{{First|{{{1}}}|{{{b}}}}}`, `{{T|x|b=y}}`) == "b=y"
  expect ignored(both, "#REDIRECT [[TM:First]]", `{{T|x|b=y}}`) == "b=y"
  expect ignored(both, `{{{1}}}`, `<ref>{{T|b=y}}</ref><ref>{{T|b=z}}</ref>`) == "b=y b=z"
}

test "a value is listed if the proposal is a redirect that leads nowhere" {
  proposed = "#REDIRECT [[TM:{each("Gone", "Alias", "Wrap")}]]"
  expect ignored(`{{{1}}}`, proposed, `{{Wrap|x}}`) == "1=x"
}

test "each call of the template is judged by itself" {
  expect ignored(`{{{b}}}`, `{{#if:{{{1|}}}|{{{b}}}}}`, `{{Wrap|x|b=kept}} {{Wrap|b=lost}}`)
    == "b=lost"
  expect ignored(`{{{1|}}}{{{b}}}`, `{{{b}}}`, `{{T|{{T|b=inner}}|b=outer}}`) == "1=inner"
}

test "a value isn't listed if it's blank, was already ignored or may still be read" {
  expect ignored(`{{{1}}}{{{b}}}`, "", `{{Wrap}}`) == ""
  expect ignored(`{{{1}}}`, "", `{{T|b=y}}`) == ""
  expect ignored(`{{{1}}}`, `{{#ifexist:P|{{{1}}}}}`, `{{T|x}}`) == ""
  expect ignored(`{{{1}}}`, `{{#invoke:M|f}}`, `{{T|x}}`) == ""
}

test "a Lua call in an ignored value is shown as it's written" {
  expect ignored(`{{{1}}}`, "", `{{T|{{Cite|url=x}}}}`) == `1={{#invoke:Cite|web}}`
}

test "the template's own examples aren't mistaken for each other" {
  body = `<includeonly>{{{a|}}}{{{b|}}}</includeonly>`
  current = body + `<noinclude>{{T|a=x}}{{T|b=y}}</noinclude>`
  proposed = body + `<noinclude>{{T|b=y}}{{T|a=x}}</noinclude>`
  expect finding(current, proposed, current, "TM:T").ignored.is_empty()
}

test "a value is listed even if the page doesn't change" {
  found = finding(`{{{1|x}}}`, "x", `{{T|x}}`)
  expect found.verdict == :unchanged and found.ignored == [Value { name: "1", text: "x" }]
}

test "calls with different values make the same change" {
  found = finding(`{{{1}}} (b. {{{b}}})`, `{{{1}}}`, `{{T|Ann|b=1950}}, {{T|Bo Li|b=May 1961}}.`)
  expect changes(found) == [Change.text(` (b. {{{b}}})`, "")]
}

test "a call inside a value makes the same change as any other" {
  found = finding(`Note: {{{1}}}.`, `NB: {{{1}}}.`, `{{T|one {{T|two}} three}}`)
  expect changes(found) == [Change.text("Note", "NB")]
}

test "a change from one call's value to another's is given in words" {
  found = finding(`{{{1}}}`, `{{#if:{{{1}}}|red}}`, `{{T|Red}}, and {{T|red}}`)
  expect changes(found) == [Change.text("Red", "red")]
}

test "an edit makes the same changes whatever a page's results are" (a: u16, b: u16) {
  (current, proposed, wanted): (Text, Text, List<Change>) = each(
    (`{{{1}}}`, `{{formatnum:{{{1}}}}}`, [:text(`{{{1}}}`, `{{formatnum}}`)]),
    ("x", `x, {{#expr:{{{1}}}/7}}km`, [:text("", `, {{#expr}}km`)]),
    (`{{uc:{{{2}}}}}.`, ".", [:text(`{{uc}}`, "")]),
    (`{{uc:{{{2}}}}}`, `{{ucfirst:{{{2}}}}}`, [:text(`{{uc}}`, `{{ucfirst}}`)]),
    (`{{formatnum:{{#expr:{{{1}}}}}}}`, `{{formatnum:{{#expr:{{{1}}}*3}}}}`, [:result(:formatnum)]),
    (
      `{{#expr:{{{1}}}}} {{lc:{{{2}}}}}`,
      `{{#expr:-{{{1}}}}} {{lc:{{{2}}}!}}`,
      [:result(:expr), :result(:lc)],
    ),
    (
      `{{#expr:{{{1}}}}}–{{#expr:{{{1}}}+1}}`,
      `{{#expr:{{{1}}}+1}}–{{#expr:{{{1}}}+2}}`,
      [:result(:expr)],
    ),
    (`Big, old town: {{{1}}} a`, `{{ucfirst:big, old town}}: {{{1}}} b`, [:text("a", "b")]),
    ("x", `x {{#ifexist:{{PAGENAME}}|a}}.`, [:text("", ` {{#ifexist:{{PAGENAME}}|a}}.`)]),
    ("x", `x, {{{3}}}`, [:text("", `, {{{3}}}`)]),
    (`{{#expr:2+3}} a`, `{{#expr:2+3}} a 5`, [:text("", " 5")]),
  )
  text = "\{\{T|{Int(a) + 1000}|li bo {b}|\{\{formatnum:{b}\}\} men\}\}"
  expect changes(finding(current, proposed, text, "Page {b}")) == wanted
}

test "a value is written as the blank that it filled, and the template's words as they are" {
  (current, proposed, text, wanted): (Text, Text, Text, Change) = each(
    (`{{{w}}}x{{{h}}}px`, "", `{{T|w=9|h=9}}`, Change.text(`{{{w}}}x{{{h}}}px`, "")),
    (`a{{{1}}}km`, "", `{{T| 5 }}`, :text(`a {{{1}}} km`, "")),
    (`{{#if:{{{2}}}|{{{1}}}km}}`, "", `{{T|5|km}}`, :text(`{{{1}}}km`, "")),
    (`{{{1}}}{{{2|}}}`, `{{{1}}}`, `{{T|a|b{{T|c}}}}`, :text(`{{{2}}}`, "")),
    (`{{#time:Y}}{{{1}}}x`, `{{#time:Y}}`, `{{T|{{#time:d}}}}`, :text(`{{{1}}}x`, "")),
    (`{{ {{{1}}}:{{{2}}}}}km`, "", `{{T|#iferror|5}}`, :text(`{{{2}}}km`, "")),
  )
  expect changes(finding(current, proposed, text)) == [wanted]
}

// The template's own words have a page's digits in them, but are never a whole value.
const own_words: List<Text> = ["px", "A5", "x", "12th", " ", "-", "é"]
const given_values: List<Text> = ["5", "12", "340", "Li Bo", "?", `{{#expr:3}}0`]

// Each way of writing a blank gives its value.
fn draw_wording(edit rng: random.Rng) -> List<Text> {
  List.filled_by(rng.below(4), _ => {
    blank = "\{\{\{{1 + rng.below(2)}\}\}\}"
    match rng.below(6) {
      0 | 1 => blank
      2 => `{{#if:x| {{First|` + blank + `}} }}`
      else => one_of(edit rng, own_words)
    }
  })
}

test "an edit makes the same changes whatever a page's values are, and whatever they touch" (
  seed: u64,
) {
  var rng = random.new(seed)
  (lead, trail) = (draw_wording(edit rng).join(""), draw_wording(edit rng).join(""))
  current = ".{lead}{draw_wording(edit rng).join("")}{trail}."
  proposed = ".{lead}{draw_wording(edit rng).join("")}{trail}."
  var values = copy given_values
  rng.shuffle(edit values)
  Log.line("{current} becomes {proposed}, with {values[..2]}")

  expect changes(finding(current, proposed, "\{\{T|{values[0]}|{values[1]}\}\}"))
    == changes(finding(current, proposed, `{{T|Ann|Eve}}`))
}

// Returns a snapshot of all a drawn wiki's pages, and its proposal.
fn fetched(drawn: Drawn) -> (Snapshot, Frozen<Page>) {
  sources = drawn.sources()
  snapshot = samples.snapshot(sources.map(source => (source.0[..], source.1[..])))
  (snapshot, samples.page(model.template, drawn.proposal()))
}

// Compares each page of a drawn wiki, and checks the answer against the model's.
fn check_drawn(site: Site, seed: i128) {
  drawn = drawing.draw(seed)
  (snapshot, proposal) = fetched(drawn)
  trusted = Set.of(drawn.trusted.map(written => title(written)))

  for (name, source) in drawn.sources() {
    page = samples.page(name, source)
    (before, after) = (drawn.current.show(name), drawn.proposed.show(name))
    for (wording, wanted) in [(Wording.current, before), (Wording.proposed, after)] {
      :expanded(found) =
        expand(site, View(snapshot, proposal, wording), page) else panic("it has all its pages")
      expect unknowns.without_marks(found.output.text) == model.unmarked(wanted.text)
      expect is_known(found.output.text) == wanted.is_known()
        and found.blind_spots.any(spot => spot is :other(_)) == wanted.is_blind
      expect Set.of(found.blind_spots.keys().filter(spot => spot is :lua(_)))
        == Set.of(wanted.modules.map(written => BlindSpot.lua(title(written))))
    }

    :done(finding) = compare(site, snapshot, proposal, page, drawn.current.lists(name), trusted)
      else panic("it has all its pages")
    expect finding.verdict is not :changed or not finding.differences.is_empty()
    expect Set.of(model.layers(before.text)) == Set.of(model.layers(after.text))
      or not finding.differences.is_empty()
    for difference in finding.differences {
      (old_part, new_part) = (difference.example.before, difference.example.after)
      expect (old_part.middle, old_part.place) != (new_part.middle, new_part.place)
      expect difference.forms.all(form => form is not :text(removed, added) or removed != added)
    }

    expect Set.of(finding.breakages.map(breakage => match breakage {
      :unfilled(blank) => "“{blank}” is left unfilled"
      :missing(absent) => "{absent} doesn't exist"
      :error(message) => message
    })) == if finding.verdict is :changed { drawn.breakages(name) } else { Set() }

    expect drawn.allows(name, match finding.verdict {
      :changed => :changed
      :unchanged => :unchanged
      :unchecked(_) => :unchecked
    })
  }
}

test "pages expand as they do in a plain model" (seed: u64) {
  set_time_limit(120s)
  check_drawn(samples.site(), i128(seed) * 8 + each(0..8))
}

test "a page that couldn't be fetched hides none of the loops around it" (seed: u64) {
  set_time_limit(120s)
  drawn = drawing.draw(seed)
  (snapshot, proposal) = fetched(drawn)
  site = samples.site()

  for (name, source) in drawn.sources() {
    if name == model.template { continue }
    wanted = drawn.current.show(name).loops.union(drawn.proposed.show(name).loops)
    for text in [`{{Lost}}` + source, source + `{{Lost}}`] {
      :done(found) = compare(site, snapshot, proposal, samples.page(name, text), is_listed: true)
        else panic("it has its pages")
      expect found.verdict is :unchecked(:blocked(_, _))
      listed = Set.of(found.loops.listed.map(told => told.chain.map(link => link.text)))
      expect wanted.has_all(listed) and listed.size >= min(wanted.size, 10)
      expect found.loops.has_more == (listed != wanted)
    }
  }
}

// The model only draws markup that matches up. These are put together in any order.
const scraps: List<Text> = [
  `{{`,
  `{{`,
  `}}`,
  `}}`,
  `}}`,
  `{`,
  `}`,
  `{{{`,
  `}}}`,
  "|",
  "|",
  "=",
  "[[",
  "]]",
  ":",
  "\n",
  " ",
  "*",
  "é",
  "1",
  "&",
  "#",
  "-",
  "/",
  "<",
  ">",
  `{{T|`,
  `{{T}}`,
  `{{First|`,
  `{{{1}}}`,
  `{{{1|`,
  `{{#if:`,
  `{{#ifeq:`,
  `{{#switch:`,
  `{{#expr:`,
  `{{#expr:1}}`,
  `{{#iferror:`,
  `<p class="error"`,
  `{{#time:`,
  `{{#time:1}}`,
  `{{#invoke:`,
  `{{lcfirst:`,
  `{{uc:`,
  `{{!}}`,
  "safesubst:",
  `-{`,
  `}-`,
  "<!--",
  "-->",
  "<ref>",
  "</ref>",
  "<poem>",
  "</poem>",
  "<nowiki>",
  "</nowiki>",
  "<ref/>",
  "<noinclude>",
  "</noinclude>",
  "<includeonly>",
  "</includeonly>",
  "<onlyinclude>",
  "</onlyinclude>",
  "\u{1}",
  "\u{5}",
]

fn scribble(edit rng: random.Rng) -> Text {
  var text = ""
  for _ in 0..rng.below(16) { text.add(one_of(edit rng, scraps)) }
  text
}

// Any other page that it calls is missing.
fn finding_alone(site: Site, current: Str, proposed: Str, text: Str) -> Finding {
  var snapshot = samples.snapshot([("TM:T", current), ("TM:First", `{{{1}}}`)])
  (proposal, page) = (samples.page("TM:T", proposed), samples.page("Article", text))
  loop {
    match compare(site, snapshot, proposal, page, is_listed: false) {
      :done(found) => return found
      :needs(pages) => for needed in pages { snapshot.add(needed, :missing) }
    }
  }
}

test "broken markup is compared too, and only changes if the wording does" (seed: u64) {
  set_time_limit(120s)
  site = samples.site()
  var rng = random.new(seed)
  for _ in 0..20 {
    (current, proposed) = (scribble(edit rng), scribble(edit rng))
    text = scribble(edit rng) + `{{T|` + scribble(edit rng) + `}}`
    Log.line("{current} becomes {proposed} on {text}")

    same = finding_alone(site, current, current, text)
    expect same.verdict is :unchanged | :unchecked(:blind_spot(_)) and same.ignored.is_empty()

    found = finding_alone(site, current, proposed, text)
    expect found.verdict is not :changed or not found.differences.is_empty()
    expect found.verdict is not :unchanged or found.differences.is_empty()
  }
}
