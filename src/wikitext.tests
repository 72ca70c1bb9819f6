// Shows a call as (name,part,name:value) and a blank as ‹name,default›.
fn outline(nodes: Nodes) -> Text {
  nodes.value
    .map(node => match node {
      :text(text) => "{text}"
      :call(call) => "({outline(call.name)}{call.parts.map(part => outline_part(part)).join("")})"
      :blank(blank) =>
        "‹{outline(blank.name)}{blank.default.map(default => ",{outline(default)}") else ""}›"
      :opening(_) => ""
      :detached(content) => "«{outline(content)}»"
      :unfamiliar(content) => outline(content.nodes)
      :too_deep => "too deep"
    })
    .join("")
}

fn outline_part(part: Part) -> Text {
  ",{part.name.map(name => "{outline(name)}:") else ""}{outline(part.value)}"
}

const known_tags: Set<Text> = Set.of(["nowiki", "ref", "poem"])

fn parsed(source: Str) -> Text { outline(parse(source, :shown, known_tags)) }
fn included(source: Str) -> Text { outline(parse(source, :included, known_tags)) }

test parsed {
  `a {{b}} c`               => "a (b) c"
  `{{a|b|c=d=e|}}`          => "(a,b,c:d=e,)"
  `{{a=b}}`                 => "(a=b)"
  `{{{a}}} {{{a|}}}`        => "‹a› ‹a,›"
  `{{{a|b=c|d}}}`           => "‹a,b=c›"
  `{{a|{{b|c=d}}|{{{e}}}}}` => "(a,(b,c:d),‹e›)"
  `{{{{a}}}}`               => `{‹a›}`
  `{{{{{a}}}}}`             => "(‹a›)"
  `{{{{{{a}}}}}}`           => "‹‹a››"
  `{{{{a}}|b}}`             => "((a),b)"
  `{{{a}}`                  => `{(a)`
  `{{a|[[b|c=d]]|e}}`       => "(a,[[b|c=d]],e)"
  `{{a|[b|c]}}`             => "(a,[b,c])"
  `[[a|{{b|c}}]]`           => "[[a|(b,c)]]"
  `{{a|b={{c}}`             => `{{a|b=(c)`
  `{{a|[[b}}`               => `{{a|[[b}}`
  `{a} }} é|=`              => `{a} }} é|=`
}

test "a heading doesn't name or split a part" {
  expect parsed(`{{a|` + "\n== b|c ==\n" + `|d}}`) == "(a,\n== b|c ==\n,d)"
  expect parsed(`{{a|b` + "\n" + `=c}}`) == "(a,b\n:c)"
}

test "markup for a language's variants doesn't name or split a part" {
  expect parsed(`{{a|-{R|b=c}-|d}}`) == `(a,-{R|b=c}-,d)`
  expect parsed(`{{a|-{b|{{c|d}}}-{{e}}|f}}`) == `(a,-{b|(c,d)}-(e),f)`
  expect parsed(`{{a|-{{{{b}}}|c}-|d}}`) == `(a,-{‹b›|c}-,d)`
  expect parsed(`{{a|-{{b|c}}-|d}} -{ {{e|f}}`) == `(a,-(b,c)-,d) -{ (e,f)`
}

test "comments are dropped, along with a line that has nothing else" {
  expect parsed(`{{a<!-- | -->|b}} <!-- {{c}}`) == "(a,b) "
  expect parsed("a\n <!--1--> <!--2-->\t\nb") == "a\nb"
  expect parsed("a\n<!--1-->\n<!--2-->\nb") == "a\nb"
  expect parsed("a\n <!--1--> c\nb <!--2-->\n") == "a\n  c\nb \n"
}

test "a text says which parts are shown, and which are included" {
  source = "a<noinclude>b</noinclude><includeonly>c</includeonly><NOINCLUDE >d"
  expect parsed(source) == "abd" and included(source) == "ac"

  picked = "a<onlyinclude>b</onlyinclude>c<onlyinclude>d</onlyinclude>e"
  expect parsed(picked) == "abcde" and included(picked) == "bd"
  expect included(`{{<includeonly>a</includeonly><noinclude/>|b}}`) == "(a,b)"
}

test "a tag's content is left alone, or parsed apart from what's around it" {
  expect parsed(`{{a|<nowiki>{{b}}|</nowiki>}}`) == `(a,<nowiki>{{b}}|</nowiki>)`
  expect parsed(`{{a|<ref name=x>{{b}}|</REF >}}`) == "(a,<ref name=x>«(b)|»</REF >)"
  expect parsed(`{{a|<ref name=x/>}}`) == "(a,<ref name=x/>)"
  expect parsed(`<poem>{{{a}}}</poem>`) == "<poem>‹a›</poem>"
}

test "HTML and unclosed tags hide nothing" {
  expect parsed(`{{a|<span id=x>|</span>}}`) == "(a,<span id:x>,</span>)"
  expect parsed(`<nowiki>{{a}} <ref {{b}}`) == "<nowiki>(a) <ref (b)"
}

test "nesting is cut off at the wiki's limit" {
  expect not parsed(`{{a|`.repeat(100) + `}}`.repeat(100)).contains("too deep")
  expect parsed(`{{a|`.repeat(101) + `}}`.repeat(101)) == "too deep"
  expect parsed(`{{a|[[`.repeat(50_000) + `]]}}`.repeat(50_000)) == "too deep"
}

table Piece | text: Str {
  open      | `{`
  open_two  | `{{`
  close     | `}`
  close_two | `}}`
  link      | "[["
  end_link  | "]]"
  pipe      | "|"
  equals    | "="
  newline   | "\n"
  letter    | "é"
}

test "parsing loses no letter, unless it follows a blank's default" (pieces: List<Piece>) {
  source = pieces.map(piece => piece.text).join("")
  shown = parsed(source)
  expect shown.count("é") == source.count("é") or (shown.contains("‹") and source.count("|") >= 2)
}
