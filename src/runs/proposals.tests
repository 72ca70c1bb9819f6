// Runs on proposals that saving would rewrite, and on those that only look it.
import server/scenarios { Peers }
import ../drafts
import ../fake_wiki { FakeWiki }
import ../main { preview, with_wiki }
import ./reading { body_of, expect_refusal, kinds }

with scenarios
with Peers = FakeWiki {}

const yes_or_no = `{{#if:{{{1|}}}|yes|no}}`

const asking: [(Str, Str)] = [("Template:T", yes_or_no), ("A", `{{T|x}}`), ("B", `{{T}}`)]

test "a proposal that saving would rewrite is refused" {
  (wording, line): (Text, Int) = each(
    (`{{safesubst:#if:{{{1|}}}|yes|no}}`, 1),
    (yes_or_no + "<noinclude>\n" + `{{ SUBST:H}}</noinclude>`, 2),
    ("a\n\n<includeonly>~~~~</includeonly>", 3),
    ("a\n<includeonly><nowiki>~~~~</nowiki></includeonly>", 2),
  )
  with_wiki(asking, () => {
    expect_refusal(preview("T", wording), "saving would rewrite the proposal, at line {line}\n")
  })
}

test "a proposal that keeps its subst: and its tildes from a save is compared" {
  wording: Text = each(
    `{{safesubst:<noinclude/>#if:{{{1|}}}|yes|no}}`,
    `{{{{{|safesubst:}}}#if:{{{1|}}}|yes|no}}`,
    `{{<includeonly>safesubst:</includeonly>#if:{{{1|}}}|yes|no}}`,
    `<includeonly>{{safesubst:#if:{{{1|}}}|yes|no}}</includeonly>`,
    yes_or_no + `<!-- {{subst:T}} ~~~~ --><noinclude><nowiki>{{subst:T}} ~~~~</nowiki></noinclude>`,
  )
  with_wiki(asking, () => {
    run = preview("T", wording)
    expect run.exit_code == 0
    expect body_of(run) == "Pages found: 2 (0 changed, 2 unchanged, 0 unchecked)\n"
  })
}

test "<nowiki> still protects tildes inside <noinclude>" {
  with_wiki([("Template:T", "a"), ("A", `{{T}}`)], () => {
    expect kinds(preview("--all T", "a<noinclude><nowiki>~~~~</nowiki></noinclude>")).unchanged
      == ["A"]
  })
}

test "a drawn proposal gets a report just if saving would leave it alone" (seed: u64) {
  set_time_limit(120s)
  with_wiki(asking, () => {
    for n in 0..4 {
      draft = drafts.draw(i128(seed) * 4 + n)
      run = preview("T", draft.text)
      if draft.line is some(line) {
        expect_refusal(run, "saving would rewrite the proposal, at line {line}\n")
      } else {
        expect run.stderr == "" and body_of(run).starts_with("Pages found: 2 ")
      }
    }
  })
}

test "a fetched page may have what a proposal can't" {
  with_wiki([("Template:T", `{{safesubst:#if:x|a}}`), ("A", `{{T}} ~~~~`)], () => {
    expect kinds(preview("--all T", "a")).unchanged == ["A"]
  })
}
