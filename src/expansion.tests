import ./samples { title }

const templates: [(Str, Str)] = [
  ("TM:Echo", `[{{{1}}}]`),
  ("TM:Greet", `Hi {{{name|{{{1|you}}}}}}<noinclude> {{Greet|Ann}}</noinclude>`),
  ("TM:Wrap", `{{Echo|{{{1}}}!}}`),
  ("TM:Cite", `<ref>{{Echo|{{{1|nothing}}}}}</ref>`),
  ("TM:Item", "* item"),
  ("TM:Ping", `ping {{Pong}}`),
  ("TM:Pong", `pong {{Ping}}`),
  ("TM:One", "#REDIRECT [[TM:Echo]]"),
  ("TM:Two", "#REDIRECT [[TM:One]]"),
  ("TM:Three", "#REDIRECT [[TM:Two]]"),
  ("TM:Circle", "#REDIRECT [[TM:Circle]]"),
  ("Article", "prose"),
]

fn outcome(text: Str, pages: [(Str, Str)] = templates) -> Outcome {
  site = samples.site()
  snapshot = samples.snapshot(pages)
  view = View { snapshot, proposal: samples.page("TM:Greet", ""), wording: :current }
  expand(site, view, title("User:Ann"), wikitext.parse(text, :shown, site.tags))
}

fn expansion(text: Str, pages: [(Str, Str)] = templates) -> Expansion {
  :expanded(done) = outcome(text, pages) else panic("the test's page expands")
  done
}

fn expanded(text: Str) -> Text { expansion(text).text }

test expanded {
  `{{ echo | a }}`            => "[ a ]"
  `{{Echo| 1 = a }}`          => "[a]"
  `{{Echo|a|1=b}}`            => "[b]"
  `{{Echo|1=b|a}}`            => "[a]"
  `{{Echo}}`                  => `[{{{1}}}]`
  `{{Greet}}, {{Greet|Bo}}`   => "Hi you, Hi Bo"
  `{{Greet|Bo|name=}}`        => "Hi "
  `{{Wrap|{{Wrap|a}}}}`       => "[[a!]!]"
  `{{ {{{x|Echo}}} |a}}`      => "[a]"
  `{{:Article}}`              => "prose"
  `{{Gone|a}}`                => "[[:Template:Gone]]"
  `{{a<b|{{Echo|c}}}}`        => `{{a<b|[c]}}`
  `{{Cite|a}}`                => "<ref>[nothing]</ref>"
  `a{{Item}}`                 => "a\n* item"
  "a\n" + `{{Item}}`          => "a\n* item"
  `{{One|a}} {{Two|b}}`       => "[a] [b]"
  `{{Three}}`                 => "\n#REDIRECT [[TM:Echo]]"
  `{{Greet|unread={{Lost}}}}` => "Hi you"
}

test "a loop is marked and reported, and the rest of the page is expanded" {
  looped = expansion(`{{Wrap|{{Ping}}}} {{Echo|a}}`)
  expect looped.text
    == `[ping pong <span class="error">Template loop detected: [[Template:Ping]]</span>!] [a]`
  expect looped.loops.keys() == [[title("TM:Ping"), title("TM:Pong"), title("TM:Ping")]]
  expect expansion(`{{Circle}}`).loops.keys() == [[title("TM:Circle"), title("TM:Circle")]]
  expect expansion(`{{Echo|{{Echo|a}}}}`).loops.is_empty()
}

test "all the pages that aren't fetched yet are asked for at once" {
  expect outcome(`{{A|{{B}}}} {{Echo|{{/c}}}} {{ {{D}} }}`)
    == :needs(Set.of(["TM:A", "TM:B", "User:Ann/c", "TM:D"].map(name => title(name))))
}

test "a page that couldn't be fetched blocks the expansion" {
  expect outcome(`{{Echo|{{Lost}}}}`) == :blocked(:unavailable(title("TM:Lost"), "timed out"))
}

// Each template calls the next one `calls` times.
fn chain(length: Int, calls: Int, leaf: Str) -> Outcome {
  var pages = List.filled_by(length, i => ("TM:T{i}", "\{\{T{i + 1}\}\}".repeat(calls)))
  pages.push(("TM:T{length}", "{leaf}"))
  outcome(`{{T0}}`, pages.map(page => (page.0[..], page.1[..])))
}

test "templates that go too deep or multiply are stopped" {
  expect chain(90, 1, "a") is :expanded(_)
  expect chain(110, 1, "a") == :blocked(:too_deep)
  expect chain(40, 2, "a".repeat(1000)) == :blocked(:too_large)
}
