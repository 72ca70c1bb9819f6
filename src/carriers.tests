import ./samples { page, site, title }

fn is_followed(entry: Entry) -> Bool {
  var carriers = Carriers(title("TM:T"))
  carriers.consider(site(), title("TM:User"), entry)
  carriers.take_unlisted().has(title("TM:User"))
}

fn carries(text: Str) -> Bool { is_followed(:page(page("TM:User", text))) }

test carries {
  `{{t}}`                        => true
  `<includeonly>{{#if:{{{a|}}}|{{Other|x=<ref>{{T}}</ref>}}}}</includeonly>` => true
  `{{{a|{{T}}}}}`                => true
  `{{#if:{{T}}|a}}`              => true
  "#REDIRECT [[TM:T]]"           => true
  `{{ {{{which}}} }}`            => true
  `<gallery caption="{{T}}"/>`   => true
  `<mapframe text="{{Other}}"/>` => false
  `{{/box}}`                     => true
  `{{{{{|safesubst:}}}T}}`       => true
  `{{{{{|safesubst:}}}Other}}`   => false
  `{{#if:{{{a}}}|{{Other}}{{!}}}}<noinclude>{{T}}</noinclude>` => false
}

test "a page that couldn't be fetched is followed, and a module isn't" {
  expect is_followed(:unavailable("timed out"))
  expect not is_followed(:not_wikitext)
}

test "carriers are listed once each, in whatever order they turn up" {
  var carriers = Carriers(title("TM:T"))
  for (name, text) in [("TM:C", `{{B}}`), ("TM:B", `{{A}}{{C}}`)] {
    carriers.consider(site(), title(name), :page(page(name, text)))
  }

  expect carriers.take_unlisted() == [title("TM:T")]
  carriers.consider(site(), title("TM:A"), :page(page("TM:A", `{{T}}`)))
  expect carriers.take_unlisted() == [title("TM:A"), title("TM:B"), title("TM:C")]
  expect carriers.take_unlisted().is_empty()
}
