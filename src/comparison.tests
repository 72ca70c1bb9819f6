import ./samples { title }

fn progress(current: Str, proposed: Str, text: Str, name: Str = "Article") -> Progress {
  snapshot = samples.snapshot([
    ("TM:T", current),
    ("TM:Alias", "#REDIRECT [[TM:T]]"),
    ("TM:Wrap", `{{T|{{{1|}}}|b={{{b|}}}}}`),
    ("TM:First", `{{{1}}}`),
  ])
  compare(samples.site(), snapshot, samples.page("TM:T", proposed), samples.page(name, text))
}

fn finding(current: Str, proposed: Str, text: Str, name: Str = "Article") -> Finding {
  :done(found) = progress(current, proposed, text, name) else panic("the test has all its pages")
  found
}

fn judged(current: Str, proposed: Str, text: Str) -> Verdict {
  finding(current, proposed, text).verdict
}

test judged {
  "a", "b", `{{T}}`                                    => :changed
  "a", "b", `{{Alias}}`                                => :changed
  "a", "b", `{{Wrap}}`                                 => :changed
  "a", "b", `<ref>{{T}}</ref>`                         => :changed
  "a", "b", `{{T}} {{#invoke:M|f}}`                    => :changed
  "a", "#REDIRECT [[TM:First]]", `{{T|b}}`             => :changed
  "a", "#REDIRECT [[TM:First]]", `{{T|a}}`             => :unchanged
  "a", "b", `<nowiki>{{T}}</nowiki> {{First|x|{{T}}}}` => :unchanged
  "a", `{{{1|a}}}`, `{{T}} {{#expr:1}}`                => :unchanged
  "a", "a", `{{T}} {{#invoke:M|f}}`                    => :unchecked(:blind_spot("#invoke"))
  "1", "2", `{{#expr:0*{{T}}}}`                        => :unchecked(:uncertain_difference)
  "a", `{{Lost}}`, `{{T}}`                             => :unchecked(:blocked(:proposed, :unavailable(title("TM:Lost"), "timed out")))
}

test "the pages that either wording needs are asked for together" {
  expect progress(`{{A}}`, `{{B}}`, `{{T}}`) == :needs(Set.of([title("TM:A"), title("TM:B")]))
}

test "the template's own page is compared too" {
  expect finding(
    "<noinclude>a</noinclude>",
    "<noinclude>b</noinclude>",
    "<noinclude>a</noinclude>",
    "TM:T",
  ).changes.keys() == [Change { removed: "a", added: "b" }]
}

test "a loop is put down to the wording that has it" {
  chain = ["TM:T", "TM:Wrap", "TM:T"].map(name => title(name))
  expect finding("a", `{{Wrap}}`, `{{T}}`).loops == [Loop { chain, age: :introduced }]
  expect finding(`{{Wrap}}`, "a", `{{T}}`).loops == [Loop { chain, age: :mended }]
  expect finding(`{{Wrap}}`, `{{Wrap}}`, `{{T}}`)
    == Finding { verdict: :unchanged, loops: [Loop { chain, age: :existing }] }
}
