import ./samples { title }
import ./unknowns { call_end, call_start }

const templates: [(Str, Str)] = [
  ("TM:Echo", `[{{{1}}}]`),
  ("TM:Greet", `Hi {{{name|{{{1|you}}}}}}<noinclude> {{Greet|Ann}}</noinclude>`),
  ("TM:Wrap", `{{Echo|{{{1}}}!}}`),
  ("TM:Cite", `<ref>{{Echo|{{{1|nothing}}}}}</ref>`),
  ("TM:Item", "* item"),
  ("TM:Ping", `ping {{Pong}}`),
  ("TM:Pong", `pong {{Ping}}`),
  ("TM:One", "#REDIRECT [[TM:Echo]]"),
  ("TM:Two", "#REDIRECT [[TM:One]]"),
  ("TM:Three", "#REDIRECT [[TM:Two]]"),
  ("TM:Astray", "#REDIRECT [[TM:Stray]]"),
  ("TM:Stray", "#REDIRECT [[TM:Broken]]"),
  ("TM:Broken", "#REDIRECT [[TM:Gone]]"),
  ("TM:Circle", "#REDIRECT [[TM:Circle]]"),
  ("TM:Lua", `{{#invoke:Box|main}}`),
  ("Article", "prose"),
]

fn outcome(text: Str, pages: [(Str, Str)] = templates) -> Outcome {
  site = samples.site()
  snapshot = samples.snapshot(pages)
  view = View(snapshot, samples.page("TM:Greet", ""), :current)
  expand(site, view, title("User:Ann"), wikitext.parse(text, :shown, site.tags))
}

fn expansion(text: Str, pages: [(Str, Str)] = templates) -> Expansion {
  :expanded(done) = outcome(text, pages) else panic("the test's page expands")
  done
}

fn expanded(text: Str) -> Text { expansion(text).output.text }

test expanded {
  `{{ echo | a }}`            => "[ a ]"
  `{{Echo| 1 = a }}`          => "[a]"
  `{{Echo|a|1=b}}`            => "[b]"
  `{{Echo|1=b|a}}`            => "[a]"
  `{{Echo}}`                  => `[{{{1}}}]`
  `{{Greet}}, {{Greet|Bo}}`   => "Hi you, Hi Bo"
  `{{Greet|Bo|name=}}`        => "Hi "
  `{{Wrap|{{Wrap|a}}}}`       => "[[a!]!]"
  `{{ {{{x|Echo}}} |a}}`      => "[a]"
  `{{:Article}}`              => "prose"
  `{{Gone|a}}`                => "[[:Template:Gone]]"
  `{{a<b|{{Echo|c}}}}`        => `{{a<b|[c]}}`
  `{{Cite|a}}`                => "<ref>[nothing]</ref>"
  `a{{Item}}`                 => "a\n* item"
  "a\n" + `{{Item}}`          => "a\n* item"
  `{{One|a}} {{Two|b}}`       => "[a] [b]"
  `{{Three}}`                 => "\n#REDIRECT [[TM:Echo]]"
  `{{Astray}}`                => "\n#REDIRECT [[TM:Gone]]"
  `{{Greet|unread={{Lost}}}}` => "Hi you"
}

test "a loop is marked and reported, and the rest of the page is expanded" {
  looped = expansion(`{{Wrap|{{Ping}}}} {{Echo|a}}`)
  expect looped.output.text
    == `[ping pong <span class="error">Template loop detected: [[Template:Ping]]</span>!] [a]`
  expect looped.loops.keys() == [[title("TM:Ping"), title("TM:Pong"), title("TM:Ping")]]
  expect expansion(`{{Circle}}`).loops.keys() == [[title("TM:Circle"), title("TM:Circle")]]
  expect expansion(`{{Echo|{{Echo|a}}}}`).loops.is_empty()
}

test "redirects in a circle are a loop, however many there are and however far off" {
  size = each(1..6)
  var pages = List.filled_by(size, i => ("TM:C{i}", "#REDIRECT [[TM:C{(i + 1) % size}]]"))
  pages.append([("TM:Far", "#REDIRECT [[TM:Near]]"), ("TM:Near", "#REDIRECT [[TM:C0]]")])
  found = expansion(each(`{{C0}}`, `{{Far}}`), pages.map(page => (page.0[..], page.1[..])))
  expect found.loops.keys() == [List.filled_by(size + 1, i => title("TM:C{i % size}"))]
}

test "all the pages that aren't fetched yet are asked for at once" {
  expect outcome(`{{A|{{B}}}} {{Echo|{{/c}}}} {{ {{D}} }}`)
    == :needs(Set.of(["TM:A", "TM:B", "User:Ann/c", "TM:D"].map(name => title(name))))
}

test "a page that couldn't be fetched blocks the expansion" {
  expect outcome(`{{Echo|{{Lost}}}}`)
    == :blocked(:unavailable(title("TM:Lost"), "timed out"), Set())
}

// Each template calls the next one `calls` times.
fn chain(length: Int, calls: Int, leaf: Str) -> Outcome {
  var pages = List.filled_by(length, i => ("TM:T{i}", "\{\{T{i + 1}\}\}".repeat(calls)))
  pages.push(("TM:T{length}", "{leaf}"))
  outcome(`{{T0}}`, pages.map(page => (page.0[..], page.1[..])))
}

test "templates that go too deep or multiply are stopped" {
  expect chain(90, 1, "a") is :expanded(_)
  expect chain(110, 1, "a") == :blocked(:too_deep, Set())
  expect chain(40, 2, "a".repeat(1000)) == :blocked(:too_large, Set())
  expect chain(40, 2, "") == :blocked(:too_large, Set())
}

test "templates that all call each other are stopped, and the loops until then are kept" {
  calls = List.filled_by(12, i => "\{\{A{i}\}\}").join("")
  names = List.filled_by(12, i => "TM:A{i}")
  stopped = outcome(`{{A0}}`, names.map(name => (name[..], calls[..])))
  expect stopped is :blocked(:too_large, _) and stopped.loops().size > 1000
}

test "conditions choose as the wiki's do" {
  cases: [(Str, Str)] = [
    (`{{#if: x | a=b | c }}`, "a=b"),
    (`{{#if: {{{x|}}} | a | c }}`, "c"),
    (`{{#if: | a }}`, ""),
    (`{{ {{{|safesubst:}}}#si:0|a|{{Lost}}}}`, "a"),
    (`{{{{{|safesubst:}}} #if: x | a }}`, "a"),
    (`{{#ifeq: 01 | 1.0 | a | b }}`, "a"),
    (`{{#ifeq: 1e3 | +1000 | a | b }}`, "a"),
    (`{{#ifeq: .5 | 0.50 | a | b }}`, "a"),
    (`{{#ifeq: 9007199254740993 | 9007199254740992 | a | b }}`, "b"),
    (`{{#ifeq: 99999999999999999999 | 99999999999999999998 | a | b }}`, "b"),
    (`{{#ifeq: x | X | a | b }}`, "b"),
    (`{{#ifeq: &amp; | & | a | b }}`, "a"),
    (`{{#ifeq: a&copy | a© | a | b }}`, "b"),
    (`{{#switch: b | a = 1 | b | c = 2 | d = {{Lost}} }}`, "2"),
    (`{{#switch: z | #default = 0 | a = 1 }}`, "0"),
    (`{{#switch: a | #default = 0 | a = 1 }}`, "1"),
    (`{{#switch: z | #default | a = 1 | b = 2 }}`, "1"),
    (`{{#switch: z | #default = 0 | last }}`, "last"),
    (`{{#switch: z | #Default = 0 }}`, ""),
    (`{{#switch: z | a = 1 }}`, ""),
    (`{{#switch: | = blank | other }}`, "blank"),
    (`a{{#if:x|:b}}`, "a\n:b"),
  ]
  for (text, wanted) in cases { expect expanded(text) == wanted }
}

test "expressions are worked out, and a branch that isn't taken isn't expanded" {
  cases: [(Str, Str)] = [
    (`{{#expr: {{#expr:1+2}} * {{{x|4}}} }}`, "12"),
    (`{{#expr: }}`, ""),
    (`{{#ifexpr: 2 > 1 | a=b | {{Lost}}{{Ping}} }}`, "a=b"),
    (`{{#ifexpr: | {{Lost}} | b }}{{#ifexpr: -0 | a | b }}{{#ifexpr: 0 | a }}`, "bb"),
    (`{{#ifexpr: 1/0 | {{Lost}} | {{Lost}} }}`, `<strong class="error">Division by zero.</strong>`),
    (
      `{{#expr: 1 & 2 }}`,
      `<strong class="error">Expression error: Unrecognized punctuation character &quot;&amp;&quot;.</strong>`,
    ),
  ]
  for (text, wanted) in cases {
    expect expanded(text) == wanted and expansion(text).loops.is_empty()
  }
}

test "#iferror chooses as the wiki's does" {
  cases: [(Str, Str)] = [
    (`{{#iferror: {{#expr:1/0}} | bad | {{Lost}} }}`, "bad"),
    (`{{#iferror: {{#ifexpr:x}} }}`, ""),
    (`{{#iferror: {{#expr:1+1}} | {{Ping}} | good }}`, "good"),
    (`{{#iferror: {{#expr:1+1}} | {{Lost}} }}`, "2"),
    (`{{#iferror: a | bad | }}`, ""),
    (`{{#iferror: {{Gone}}{{{x}}} | bad | good }}`, "good"),
    (`{{#iferror: <div class="error">a</div> | bad | good }}`, "bad"),
  ]
  for (text, wanted) in cases {
    expect expanded(text) == wanted and expansion(text).loops.is_empty()
  }
}

test "#iferror catches a loop, which is still reported" {
  caught = expansion(`{{#iferror:{{Ping}}|bad|good}}`)
  expect caught.output.text == "bad" and caught.loops.size == 1
}

test "whole numbers of any length are equal just if they're the same" (start: u64, a: u8, b: u8) {
  stem = "{each("", "-")}1{"{start}".repeat(each(0..4))}"
  expect is_same_value("{stem}{a}", "{stem}{b}") == (a == b)
}

test "case functions and the page's name are worked out" {
  expect expanded(`{{lc:ÄB}} {{UC: äb }} {{lcfirst:ÄB}} {{ucfirst:äb}}{{lcfirst:}}`)
    == "äb ÄB äB Äb"
  expect expanded(`{{FULLPAGENAME}} {{NAMESPACE}} {{PAGENAME}}`) == "User:Ann User Ann"
  expect expanded(`{{Echo|a{{!}}b{{=}}c}}`) == "[a|b=c]"
}

test "a page's name is never markup, but still equals itself and names its page" {
  site = samples.site()
  sign = Char(u8(each(32..127)))
  page = site.namespaces.parse(each("{sign}A", "A{sign}B"), 0) else return
  snapshot = samples.snapshot([(page.text[..], "found")])
  view = View(snapshot, samples.page("TM:T", ""), :current)
  word = each(`{{PAGENAME}}`, `{{FULLPAGENAME}}`)
  text = ".{word}|\{\{#ifeq:{word}|{page.text}|same\}\}|\{\{:{word}\}\}"
  :expanded(done) =
    expand(site, view, page, wikitext.parse(text, :shown, site.tags)) else panic("it has its pages")

  (name, rest) = done.output.text.cut('|')
  expect titles.unescaped(name) == ".{page.text}"
  expect not name.bytes.any(byte => byte is '"' | '\'' | '=')
    and name.count("&") == name.count("&#")
  expect rest == "same|found"
}

test "a condition on a page that isn't fetched yet asks for both branches" {
  expect outcome(`{{#if:{{A}}|{{B}}|{{Lost}}}}`) == :needs(Set.of([title("TM:A"), title("TM:B")]))
}

fn bracketed(text: Str) -> Text {
  unknowns.without_marks(expanded(text).replace(call_start, "‹").replace(call_end, "›"))
}

test bracketed {
  `{{#time:{{Echo|1}}}}`                             => `‹{{#time:[1]}}›`
  `{{#if:{{#time:1}}|{{Echo|a}}|b}}`                 => `‹{{#if:‹{{#time:1}}›|[a]|b}}›`
  `{{#if:x|{{CURRENTYEAR}}|b}}`                      => `‹{{CURRENTYEAR}}›`
  `{{#switch:a|{{#time:1}}=1|a=2}}`                  => `‹{{#switch:a|‹{{#time:1}}›=1|a=2}}›`
  `{{Lua|a|b={{Echo|c}}}}`                           => `‹{{#invoke:Box|main}}›`
  `{{{ {{#time:1}}|a}}}`                             => `‹{{{ ‹{{#time:1}}›|a}}}›`
  `{{#expr:{{#expr:sqrt 4}}+1}}`                     => `‹{{#expr:‹{{#expr:sqrt 4}}›+1}}›`
  `{{#ifexpr:10^400|a|b}}`                           => `‹{{#ifexpr:10^400|a|b}}›`
  `{{#expr:9<ref>a</ref>}}`                          => `‹{{#expr:9<ref>a</ref>}}›`
  `{{formatnum: 1234 }} {{FORMATNUM: 1,234.5 | R }}` => "1,234 1234.5"
  `{{formatnum:1234|NOSEP}}`                         => `‹{{formatnum:1234|NOSEP}}›`
  `{{formatnum:1,234|r}}`                            => `‹{{formatnum:1,234|r}}›`
  `{{formatnum:1,234|R|a}}`                          => `‹{{formatnum:1,234|R|a}}›`
  `{{Special:Recent}}`                               => `‹{{Special:Recent}}›`
  `{{#unheard of:a}}`                                => `{{#unheard of:a}}`
}

fn blind_spots(text: Str) -> Text {
  expansion(text).blind_spots
    .map(spot => match spot {
      :lua(name) => name.text
      :other(what) => what
    })
    .join(", ")
}

test blind_spots {
  `{{Lua}}`                                => "Module:Box"
  `{{#lst:Article|intro}}`                 => "#lst"
  `{{msgnw:Echo}}`                         => "msgnw"
  `{{News {{CURRENTYEAR}}}}`               => "a name that can't be worked out"
  `{{Echo|{{#time:1}}=a}}`                 => "a name that can't be worked out"
  `{{#ifexpr:{{CURRENTYEAR}}>1|{{Echo}}}}` => ""
  `{{#if:|{{Lua}}}}`                       => ""
}

test "each module that's reached is named, if its name is worked out" {
  cases: [(Str, Str)] = [
    (`{{#INVOKE: flag_icon |f}}{{safesubst:#invoke:Flag icon}}`, "Module:Flag icon"),
    (`{{#invoke:{{#if:1|Cite}}|web}}`, "Module:Cite"),
    (`{{#invoke:Cite{{#time:Y}}|web}}`, "#invoke"),
    (`{{#invoke:Cite#{{#time:Y}}|web}}`, "#invoke"),
    (`{{#invoke:{{{1}}}|web}}`, "#invoke"),
    (`{{#invoke:{{Lua}}|web}}`, "Module:Box, #invoke"),
    (`{{Lua|unread={{#invoke:A|f|{{#invoke:B|f}}}}}}`, "Module:Box, Module:A, Module:B"),
    (`{{#if:{{Lua}}|{{#invoke:A|f}}|{{#lst:Article|intro}}}}`, "Module:Box, Module:A, #lst"),
    (`{{ {{Lua}} }}`, "Module:Box, a name that can't be worked out"),
  ]
  for (text, wanted) in cases { expect blind_spots(text) == wanted }
}

fn untrimmed(text: Str) -> Text {
  done = expansion(text)
  with_tildes(done.output, done.readable).replace(`{{#invoke:Box|main}}`, "m")
}

// Writes a ~ for each end of a module's result that may have white space, and before the last, the
// values that it can read.
fn with_tildes(output: Output, readable: Readable) -> Text {
  var notes = List<(Int, Text)>()
  for reader in output.readers {
    expect output.text[reader.start] == call_start[0] and output.text[reader.end] == call_end[0]
    if not reader.is_start_trimmed { notes.push((reader.start, "~")) }
    values =
      readable[reader.values].values.map((name, value) => "|{name}={with_tildes(value, readable)}")
    notes.push((reader.end, values.join("") + if reader.is_end_trimmed { "" } else { "~" }))
  }

  var written = copy output.text
  for (at, note) in reverse notes.sorted() { written.insert(at, note) }
  unknowns.without_marks(written)
}

test untrimmed {
  `a {{Lua}} {{#time:Y}}`              => `a ~m~ {{#time:Y}}`
  `{{Echo|{{Lua}}}}{{Echo|1={{Lua}}}}` => "[~m~][m]"
  `{{#if:x| {{Lua}}a{{Lua}} }}`        => "m~a~m"
  `{{#if:x| {{lc:É}}{{Lua}}. }}`       => "é~m~."
  `{{#time:{{Lua}}}}`                  => `{{#time:~m~}}`
  `{{Lua|{{Lua}}|b={{Lua}}}}`          => "~m|1=~m~|b=m~"
}

// Writes each result as its function's name, and its text in brackets.
fn traced(text: Str) -> Text {
  done = expansion(text).output
  plain = unknowns.without_marks(done.text)
  var written = "", copied = 0
  for result in done.fillings() {
    :result(function) = result.origin else panic("the test's pages give the template no values")
    written.add(
      "{plain[copied..result.start]}{function.spelling}({plain[result.start..result.end]})"
    )
    copied = result.end
  }

  written + plain[copied..]
}

test "a result is followed into the page's text, under the name of its outermost function" {
  cases: [(Str, Str)] = [
    (`1 {{#expr:1}}{{#expr:2}}km{{#expr:}}`, "1 #expr(1)#expr(2)km"),
    (`{{formatnum:{{#expr:10^3}}}} {{UC:é{{PAGENAME}}}}`, "formatnum(1,000) uc(ÉANN)"),
    (`{{NAMESPACE}}{{!}}{{FULLPAGENAME}}`, "NAMESPACE(User)|FULLPAGENAME(User:Ann)"),
    (`{{Echo|1= a {{lc:B}} }} {{#if:{{lc:C}}| {{ucfirst:d}} }}`, "[a lc(b)] ucfirst(D)"),
    (`a{{lcfirst:*B}}`, "a\nlcfirst(*B)"),
    (`{{ #iferror: a {{#expr:1}} }}`, "a #expr(1)"),
    (`{{#if:x| {{#ifexist:{{PAGENAME}}}} }}.{{lc:A}}`, `{{#ifexist:PAGENAME(Ann)}}.lc(a)`),
    (`{{{ {{#time:Y}}|{{lc:A}}}}}`, `{{{ {{#time:Y}}|lc(a)}}}`),
  ]
  for (text, wanted) in cases { expect traced(text) == wanted }
}
