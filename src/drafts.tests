// Draws proposals that have signatures and substitutions in all sorts of places. It knows what a
// save does to each as it writes it, so it parses nothing.
import random
import ./choices { one_of }

// `line` is the first that saving would rewrite.
pub data Draft { text: Text = "", line: Int? = none }

pub fn draw(seed: i128) -> Draft {
  var pen = Pen { rng: random.new(seed) }
  pen.write(depth: 3, inside: [])
  Log.line("the proposal is {pen.draft.text}")
  take pen.draft
}

type Pen { rng: random.Rng, draft: Draft = Draft {} }

table Wrapper | start: Str       | end: Str         | keeps_calls: Bool | keeps_tildes: Bool {
  comment     | "<!--"           | "-->"            | true              | true
  nowiki      | "<nowiki>"       | "</nowiki>"      | true              | true
  ref         | "<REF name=~~~>" | "</ref >"        | true              | true
  poem        | "<poem>"         | "</poem>"        | true              | true
  includeonly | "<includeonly>"  | "</includeonly>" | true              | false
  noinclude   | "<noinclude>"    | "</noinclude>"   | false             | false
  onlyinclude | "<onlyinclude>"  | "</onlyinclude>" | false             | false
  html        | "<span>"         | "</span>"        | false             | false
  link        | "[[A|"           | "]]"             | false             | false
  call        | `{{H|`           | `}}`             | false             | false
  dead_branch | `{{#if:|`        | `}}`             | false             | false
  default     | `{{{1|`          | `}}}`            | false             | false
  spare_part  | `{{{subst:1|a|`  | `}}}`            | false             | false
}

const words: List<Text> = [
  "é",
  "\n",
  "\n",
  "\r\n",
  ".~~.",
  ".~~<noinclude/>~.",
  "a subst:H",
  "<ref name=~~~/>",
]

// Each is the start of a call.
const substituted: List<Text> = [
  "subst:H|",
  " SUBST: H|",
  "\nSafeSubst:H|",
  "ers:H|",
  "safesubst:#if:",
  "safesubst:#if:<noinclude/>",
  "subst:H|<noinclude/>",
]

const kept: List<Text> = [
  "Substance|",
  "#if:subst:",
  "safesubst:<noinclude/>#if:",
  "safesubst:#if<noinclude/>:",
  "sub<noinclude></noinclude>st:H|",
  "subst:Template:<noinclude/>H|",
  `{{{|safesubst:}}}#if:`,
]

fn Pen.note_rewrite(edit self) {
  if @draft.line is none { @draft.line = @draft.text.count("\n") + 1 }
}

// Nothing protects tildes inside <includeonly>, unless that tag is itself protected.
fn Pen.add(edit self, text: Str, inside: [Wrapper]) {
  outermost = inside.first_where(wrapper => wrapper.keeps_tildes or wrapper is :includeonly)
  if outermost is some(:includeonly) and text.contains("~~~") { @note_rewrite() }
  @draft.text.add(text)
}

fn Pen.write(edit self, depth: Int, inside: [Wrapper]) {
  for _ in 0..1 + @rng.below(3) {
    match @rng.below(if depth > 0 { 12 } else { 5 }) {
      0 => {
        if not inside.any(wrapper => wrapper.keeps_tildes) { @note_rewrite() }
        @add("~".repeat(@rng.between(3, 6)), inside)
      }
      1..=4 => @add(one_of(edit @rng, words), inside)
      5 | 6 => {
        is_substituted = @rng.chance(0.5)
        if is_substituted and not inside.any(wrapper => wrapper.keeps_calls) { @note_rewrite() }
        @draft.text.add(`{{` + one_of(edit @rng, if is_substituted { substituted } else { kept }))
        @write(depth - 1, inside)
        @draft.text.add(`}}`)
      }
      else => {
        // A tag can't be inside another of its own kind.
        wrapper = one_of(edit @rng, Wrapper.all.filter(other => not inside.has(other)))
        @add(wrapper.start, inside)
        @write(depth - 1, inside + [wrapper])
        @draft.text.add(wrapper.end)
      }
    }
  }
}
