// Shows a call as (name,part,name:value) and a blank as ‹name,default›.
fn outline(nodes: Nodes) -> Text {
  nodes.value
    .map(node => match node {
      :text(text) => "{text}"
      :call(call) => "({outline(call.name)}{call.parts.map(part => outline_part(part)).join("")})"
      :blank(blank) =>
        "‹{outline(blank.name)}{blank.default.map(default => ",{outline(default)}") else ""}›"
      :too_deep => "too deep"
    })
    .join("")
}

fn outline_part(part: Part) -> Text {
  ",{part.name.map(name => "{outline(name)}:") else ""}{outline(part.value)}"
}

fn parsed(source: Str) -> Text { outline(parse(source)) }

test parsed {
  `a {{b}} c`               => "a (b) c"
  `{{a|b|c=d=e|}}`          => "(a,b,c:d=e,)"
  `{{a=b}}`                 => "(a=b)"
  `{{{a}}} {{{a|}}}`        => "‹a› ‹a,›"
  `{{{a|b=c|d}}}`           => "‹a,b=c›"
  `{{a|{{b|c=d}}|{{{e}}}}}` => "(a,(b,c:d),‹e›)"
  `{{{{a}}}}`               => `{‹a›}`
  `{{{{{a}}}}}`             => "(‹a›)"
  `{{{{{{a}}}}}}`           => "‹‹a››"
  `{{{{a}}|b}}`             => "((a),b)"
  `{{{a}}`                  => `{(a)`
  `{{a|[[b|c=d]]|e}}`       => "(a,[[b|c=d]],e)"
  `{{a|[b|c]}}`             => "(a,[b,c])"
  `[[a|{{b|c}}]]`           => "[[a|(b,c)]]"
  `{{a|b={{c}}`             => `{{a|b=(c)`
  `{{a|[[b}}`               => `{{a|[[b}}`
  `{a} }} é|=`              => `{a} }} é|=`
}

test "a heading doesn't name or split a part" {
  expect parsed(`{{a|` + "\n== b|c ==\n" + `|d}}`) == "(a,\n== b|c ==\n,d)"
  expect parsed(`{{a|b` + "\n" + `=c}}`) == "(a,b\n:c)"
}

test "nesting is cut off at the wiki's limit" {
  expect not parsed(`{{a|`.repeat(100) + `}}`.repeat(100)).contains("too deep")
  expect parsed(`{{a|`.repeat(101) + `}}`.repeat(101)) == "too deep"
  expect parsed(`{{a|[[`.repeat(50_000) + `]]}}`.repeat(50_000)) == "too deep"
}

table Piece | text: Str {
  open      | `{`
  open_two  | `{{`
  close     | `}`
  close_two | `}}`
  link      | "[["
  end_link  | "]]"
  pipe      | "|"
  equals    | "="
  newline   | "\n"
  letter    | "é"
}

test "parsing loses no letter, unless it follows a blank's default" (pieces: List<Piece>) {
  source = pieces.map(piece => piece.text).join("")
  shown = parsed(source)
  expect shown.count("é") == source.count("é") or (shown.contains("‹") and source.count("|") >= 2)
}
