// These tests run the real main against a fake wiki, on a simulated network and clock.
import server/scenarios { CommandResult, Peers, peer_address, run_command, set_peer }
import ./fake_wiki { FakeWiki }

with scenarios
with Peers = FakeWiki {}

fn with_wiki(pages: [(Str, Str)], scene: fn()) {
  for (title, text) in pages { Peers.save(title, text) }
  scenarios.run(main, autostart: false, scene)
}

fn preview(arguments: Str, wording: [u8]) -> CommandResult {
  run_command("--wiki {peer_address("wiki")}/w/api.php {arguments} -", input: wording)
}

const people: [(Str, Str)] = [
  ("Template:Person", `{{{1}}}{{#if:{{{born|}}}|, born {{{born}}}}}`),
  ("Template:Bio", "#REDIRECT [[Template:Person]]"),
  ("Template:Author", `The author {{Bio|{{{name}}}|born={{{year|}}}}}`),
  ("Template:Stub", `Short.<noinclude>See {{Person|Eve}}</noinclude>`),
  ("Ann", `{{Person|Ann|born=1950}}, paints.`),
  ("Bo", `{{Author|name=Bo Li|year=May 1961}} writes.`),
  ("Cy", `{{Person|Cy}} sings.`),
  ("Digest", `Today: {{:Ann}}`),
  ("Moss", `{{Stub}}`),
]

const people_totals = "Pages found: 7 (3 changed, 4 unchanged, 0 unchecked)"

test "pages are found directly, through redirects and through other pages" {
  with_wiki(people, () => {
    run = preview(each("person", "Template:Bio"), `{{{1}}}` + "\r\n")
    expect run.exit_code == 0 and run.stdout.contains(people_totals)
  })
}

test "a proposal that's a redirect replaces the redirect that's named" {
  with_wiki(people, () => {
    run = preview("Bio", "#REDIRECT [[Template:Stub]]")
    expect run.stdout.contains("Pages found: 2 (2 changed, 0 unchanged, 0 unchecked)")
  })
}

test "pages are fetched in batches, and a template only once" {
  for n in 0..120 { Peers.save("Page {n}", "\{\{T\}\} \{\{Helper {n % 2}\}\}") }
  with_wiki([("Template:T", "a")], () => {
    expect preview("T", "b").stdout.contains("Pages found: 120 (120 changed,")
    expect Peers.batches.map(batch => batch.size) == [1, 50, 2, 50, 20]
  })
}

fn expect_refusal(run: CommandResult, message: Str) {
  expect run.exit_code == 2 and run.stdout == "" and run.stderr.contains(message)
}

test "a run that can't start says why" {
  with_wiki([("Template:Round", "#REDIRECT [[Template:Round]]")], () => {
    expect_refusal(preview("Typo", "a"), "Template:Typo doesn't exist")
    expect_refusal(preview("Round", "a"), "Template:Round redirects in a circle")
    expect_refusal(preview("'a|b'", "a"), "no page could be named a|b")
    expect_refusal(preview("Round", [0xff]), "isn't UTF-8")
    expect_refusal(run_command("--wiki ftp://wiki.example Round -"), "--wiki must be")
    expect_refusal(run_command("--wiki http://wiki.example Round absent"), "no such file")

    set_peer("wiki", :status(404))
    expect_refusal(preview("Round", "a"), "404")
  })
}
