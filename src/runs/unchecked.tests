// The other reasons for a page to be unchecked, and which it's given if it has several.
import server/scenarios { Peers }
import ../fake_wiki { FakeWiki, forbidding }
import ../main { preview, with_wiki }
import ./reading { Kinds, body_of, expect_only_unchecked, items, kinds }

with scenarios
with Peers = FakeWiki {}

test "a page that can't be compared is unchecked, with the reason" {
  with_wiki(
    [
      ("Template:T", "1"),
      ("Lua", `{{#if:{{T}}|{{#invoke:M|f}}}}`),
      ("Date", `{{#time:{{T}}}}`),
      ("Needy", `{{T}}{{Secret}}`),
      ("Plain", `{{T}}`),
    ],
    () => {
      Peers.quirks.trouble = forbidding("Template%3ASecret")
      run = preview("T", "2")
      expect run.exit_code == 1
      expect run.stdout.contains("Pages found: 4 (1 changed, 0 unchanged, 3 unchecked)")
      expect run.stdout.contains(
        "no difference was seen, but Module:M could hide one (1 page)\n  Lua\n"
      )
      expect run.stdout.contains("Unchecked: it needs Template:Secret, which couldn't be fetched: ")
      expect run.stdout.contains("  For example, on Date:\n" + `    - {{#time:1}}`)
    },
  )
}

test "a proposal that nests too deeply is named as the cause" {
  with_wiki([("Template:T", "a"), ("A", `{{T}}`)], () => {
    run = preview("T", `{{#if:x|`.repeat(101) + "a" + `}}`.repeat(101))
    expect_only_unchecked(run, "with the proposal, its calls nest too deeply")
  })
}

test "a page that may call the template by a name that only the wiki knows is unchecked" {
  Peers.quirks.odd_users["Template:İl"] = ["A"]
  with_wiki(
    [
      ("Template:İl", "old"),
      ("A", `{{il}}`),
      ("B", `{{İl}}`),
      ("C", `{{#if:|{{İl}}}}`),
      ("D", `{{#if:{{İl}}|x}}{{Gone}}`),
    ],
    () => {
      run = preview("--all İl", "new")
      expect kinds(run) == Kinds { changed: ["B"], unchanged: ["C", "D"], unchecked: ["A"] }
      expect run.exit_code == 1 and items(run, "Unchecked: it calls Template:Il, ") == ["A"]
    },
  )
}

test "a missing name only counts against a page that the template's own list names, or may" {
  for name in ["U", "V", "W", "X"] { Peers.save("Template:{name}", `{{T}}`) }
  with_wiki([("Template:T", "a"), ("Page", `{{#if:|{{U}}}}{{Gone}}`)], () => {
    expect kinds(preview("--all T", "b")).unchanged == ["Page"]

    Peers.quirks.trouble = forbidding("offset=3")
    expect kinds(preview("--all T", "b")).unchecked == ["Page"]
  })
}

test "words between calls that aren't worked out count, unless they may just have moved" {
  dated = `{{#time:Y}} old {{#time:Y}}`
  (current, proposed, is_changed): (Text, Text, Bool) = each(
    (dated, `{{#time:y}} new {{#time:y}}`, true),
    (dated, `{{#time:y}}  old  {{#time:y}}`, false),
    (`{{#ifexist:A|x}} old {{#ifexist:A|z}}`, `{{#ifexist:A|x old}} {{#ifexist:A|z|w}}`, false),
  )
  with_wiki([("Template:T", current), ("A", `{{T}}`)], () => {
    named = kinds(preview("T", proposed))
    expect (if is_changed { named.changed } else { named.unchecked }) == ["A"]
  })
}

const two_tags = `<gallery caption="{{T}}"/><pages/>`

test "a page with several reasons to be unchecked is only given the first" {
  with_wiki(
    [
      ("Template:T", "a"),
      ("Template:Box", `{{#invoke:Box|main}}`),
      ("A", two_tags),
      ("B", two_tags + `{{Gone}}`),
      ("C", two_tags + `{{Gone}}{{Box}}`),
    ],
    () => {
      run = preview("T", "b")
      expect run.exit_code == 1
      expect body_of(run).lines() == [
        "Pages found: 3 (0 changed, 0 unchanged, 3 unchecked)",
        "",
        "Unchecked: no difference was seen, but the attributes of <gallery> could hide one (1 page)",
        "  A",
        "",
        "Unchecked: it calls Template:Gone, which seems to have no page but may be the template (1 page)",
        "  B",
        "",
        "Unchecked: no difference was seen, but Module:Box could hide one (1 page)",
        "  C",
      ]
    },
  )
}

test "a tag's contents come before another's attributes, as the reason" {
  with_wiki([("Template:T", "<poem>a</poem>"), ("A", `{{T}}` + two_tags)], () => {
    run = preview("T", `<poem>{{{1|a}}}</poem>`)
    expect_only_unchecked(run, "it differs if <poem> takes its contents as they're written")
  })
}
