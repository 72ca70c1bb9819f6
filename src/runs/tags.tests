// Runs on pages whose tags may hide a use of the template.
import server/scenarios { CommandResult, Peers }
import ../fake_wiki { FakeWiki }
import ../main { preview, with_wiki }
import ./reading { Kinds, items, kinds, sections }

with scenarios
with Peers = FakeWiki {}

test "a blank inside a tag that may not fill it leaves the page unchecked" {
  with_wiki([("Template:T", "<imagemap>File:A.png</imagemap>"), ("A", `{{T}}`)], () => {
    run = preview("T", `<imagemap>{{{1|File:A.png}}}</imagemap>`)
    expect run.exit_code == 1 and items(run, "Unchecked: it differs if <imagemap> ") == ["A"]
    expect kinds(preview("T", "<imagemap>File:B.png</imagemap>"))
      == Kinds { changed: ["A"], unchanged: [], unchecked: [] }
  })
}

test "such a tag doesn't hide that a page is unchanged, if the proposal leaves it alone" {
  tag = `<imagemap>{{{1|File:A.png}}}</imagemap>`
  with_wiki([("Template:T", `{{{a}}}` + tag), ("A", `{{T|a=x}}`)], () => {
    expect kinds(preview("--all T", `{{{b|{{{a}}}}}}` + tag))
      == Kinds { changed: [], unchanged: ["A"], unchecked: [] }
  })
}

// Returns the pages that are unchecked for a reason that names this tag.
fn unchecked_for(run: CommandResult, tag: Str) -> List<Text> {
  sections(run, "Unchecked")
    .entry_list()
    .flat_map(section => if section.key.contains("<{tag}>") { section.value } else { [] })
}

test "a page that may use the template in a tag's attributes is unchecked, unless it's changed" {
  gallery = `<gallery caption="{{T|Paris}}">A.jpg</gallery>`
  Peers.save("C", `{{#if:{{T|x}}|y}}` + gallery)
  Peers.save("D", `{{T|Rome}}` + gallery)
  with_wiki(
    [
      ("Template:T", `{{{1}}}`),
      ("A", gallery),
      ("B", `<mapframe text="{{T|Paris}}" />`),
      ("E", `{{#if:{{T|x}}|y}}<gallery caption="Views">A.jpg</gallery><ref name="{{T|x}}">z</ref>`),
    ],
    () => {
      run = preview("--all T", `{{{name}}}`)
      expect kinds(run) == Kinds { changed: ["D"], unchanged: ["E"], unchecked: ["A", "C", "B"] }
      expect unchecked_for(run, "gallery") == ["A", "C"] and unchecked_for(run, "mapframe") == ["B"]
      expect run.exit_code == 1 and items(run, "Breaks") == ["D"]
    },
  )
}

test "a listed page that never reaches the template is unchecked if it has an unfamiliar tag" {
  pages = `<pages index="B.djvu" from=1 to=2 />`
  Peers.quirks.odd_users["Template:T"] = ["P", "Q"]
  Peers.save("R", `{{#if:{{T}}|y}}` + pages)
  with_wiki(
    [
      ("Template:T", "Old"),
      ("Template:W", `<poem><includeonly>{{T}}</includeonly></poem>`),
      ("P", pages),
      ("Q", `{{W}}`),
      ("S", `{{#if:|{{T}}}}`),
    ],
    () => {
      run = preview("--all T", "New")
      expect run.exit_code == 1 and kinds(run).unchanged == ["R", "S"]
      expect unchecked_for(run, "pages") == ["P"]
        and unchecked_for(run, "poem") == ["Q", "Template:W"]
    },
  )
}
