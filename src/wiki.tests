// These replies are written by hand, in the shapes that MediaWiki's API documents.
import url
import web
import ./samples { title }

const site_info = `{"curtimestamp": "2027-01-09T12:00:01Z", "batchcomplete": true, "query": {`
  + `"namespaces": {"0": {"id": 0, "case": "first-letter", "name": "", "subpages": false},`
  + ` "10": {"id": 10, "case": "first-letter", "name": "Vorlage", "canonical": "Template"}},`
  + `"namespacealiases": [{"id": 10, "alias": "V"}],`
  + `"magicwords": [{"name": "if", "aliases": ["wenn", "if"], "case-sensitive": false}],`
  + `"functionhooks": ["if"], "variables": [], "extensiontags": ["<pre>", "<ref>"]}}`

with Http = web.FakeHttp {}

fn wiki_replying(bodies: [Str]) -> Wiki {
  Http.replies.push(web.reply(200, site_info))
  for body in bodies { Http.replies.push(web.reply(200, body)) }
  connect("https://wiki.example/w/api.php")
}

// Call 0 is for the site's settings.
fn fields_of_call(index: Int) -> Map<Text, Text> {
  expect Http.sent[index].url == "https://wiki.example/w/api.php"
  Map.of(url.parse_query(Http.sent[index].body.utf8_lossy()), field => (field.name, field.value))
}

test "a wiki's own names and its clock are learned first" {
  wiki = wiki_replying([])
  greet = Title { namespace: 10, text: "Vorlage:Greet" }
  for name in ["greet", "template:greet", "V:Greet"] {
    expect wiki.site.callee(name, false, title("A")) == :template(greet)
  }

  expect wiki.site.callee("#Wenn: x", true, title("A")) == :function("#if", "x")
  expect wiki.site.tags == Set.of(["pre", "ref"])
  expect "{wiki.moment}" == "2027-01-09T12:00:00.000Z"
}

const first_users =
  `{"continue": {"ticontinue": 17, "continue": "||redirects"}, "query": {"pages": [{"title": "T", `
    + `"transcludedin": [{"ns": 0, "title": "A"}], "redirects": [{"ns": 0, "title": "R"}]}, {"title": "U"}]}}`

test "a usage list is read to its end" {
  rest = `{"query": {"pages": [{"title": "T"}, {"title": "U", "transcludedin": [{"ns": 0, "title": "B"}, {"ns": 0, "title": "A"}]}]}}`
  var found = Set<Title>()
  wiki_replying([first_users, rest]).list_users([title("T"), title("U")], edit found)

  expect found.map(user => user.text) == ["A", "R", "B"]
  second = fields_of_call(2)
  expect second["titles"] == "T|U" and second["ticontinue"] == "17"
  expect second["continue"] == "||redirects"
}

test "a list that breaks off fails, and keeps what came" {
  (second, complaint) = each(
    (first_users[..], "circle"),
    (`{"error": {"code": "readapidenied", "info": "Log in."}}`, "readapidenied: Log in."),
    (`{"batchcomplete": true}`, "no answer"),
    ("<html>", "api.php"),
  )
  wiki = wiki_replying([first_users, second])
  var found = Set<Title>(), message = ""
  wiki.list_users([title("T")], edit found) catch e { message = e.message }
  expect message.contains(complaint) and found.size == 2
}

// Returns the users of T and U, and then any complaint.
fn users_from(bodies: [Str]) -> List<Text> {
  var found = Set<Title>(), complaints = List<Text>()
  wiki_replying(bodies).list_users([title("T"), title("U")], edit found) catch e {
    complaints.push(e.message)
  }

  found.map(user => user.text) + complaints
}

const used_by_a = `{"title": "T", "transcludedin": [{"ns": 0, "title": "A"}]}`
const left_out = "the wiki left U out of its reply"

test "a title that a reply leaves out isn't taken to have no users" {
  (about_u, wanted): (Str, List<Text>) = each(
    (`{"title": "U"}`[..], ["A"]),
    (`{"title": "U", "missing": true}`, ["A"]),
    (`{"title": "Other"}`, ["A", left_out]),
    (`{"title": "U", "invalid": true}`, ["A", left_out]),
  )
  expect users_from([pages([used_by_a, about_u])]) == wanted
}

test "a list is still read to its end after a part leaves a title out" {
  rest = pages([`{"title": "T", "redirects": [{"ns": 0, "title": "R"}]}`, `{"title": "U"}`])
  expect users_from([pages([used_by_a], `, "continue": {"ticontinue": "1"}`), rest])
    == ["A", "R", left_out]
}

test "a warning only makes a list unread if it's that the list isn't recognized" {
  (warnings, wanted): (Text, List<Text>) = each(
    (
      `{"main": 1, "query": {"*": "Unrecognized value for parameter 'prop': redirects"}}`,
      ["A", "the wiki doesn't recognize redirects"],
    ),
    (`{"transcludedin": {"warnings": "tilimit may not be over 500."}}`, ["A"]),
    (`[{"code": "deprecation"}]`, ["A"]),
    ("null", ["A"]),
  )
  expect users_from([pages([used_by_a, `{"title": "U"}`], `, "warnings": ` + warnings)]) == wanted
}

test "a list's title may be spelled differently" {
  reply = `{"query": {"normalized": [{"from": "U", "to": "Ü"}], "pages": [{"title": "Ü"}, `
  expect users_from([reply + used_by_a + `]}}`]) == ["A"]
}

// The run's moment is 12:00:00.
fn revised(name: Str, clock: Str, text: Str, model: Str = "wikitext") -> Text {
  slot = json.object().put("contentmodel", model).put("content", text).finish()
  `{"ns": 0, "title": "`
    + name
    + `", "touched": "2027-01-09T`
    + clock
    + `Z", "revisions": [{"timestamp": "2027-01-09T`
    + clock
    + `Z", "slots": {"main": `
    + slot
    + `}}]}`
}

fn pages(listed: [Str], rest: Str = "") -> Text {
  `{"query": {"pages": [` + listed.join(",") + `]}` + rest + `}`
}

fn fetched(names: [Str], bodies: [Str]) -> List<Text> {
  wiki_replying(bodies).fetch(names.map(name => title(name))).entries.map(entry => match entry {
    :page(page) => "{page.title}: {page.text}"
    :missing => "missing"
    :not_wikitext => "it isn't wikitext"
    :unavailable(reason) => "{reason}"
  })
}

const empty_log = `{"query": {"logevents": []}}`

test "each title of a batch gets its own answer" {
  reply = pages([
    revised("D", "11:00:00", "x", model: "css"),
    `{"ns": 0, "title": "B", "missing": true}`,
    revised("A", "12:00:00", "a"),
    `{"ns": 0, "title": "E", "touched": "2020-01-01T00:00:00Z", "revisions": [{"timestamp": "2020-01-01T00:00:00Z", "slots": {"main": {"texthidden": true}}}]}`,
  ])
  expect fetched(["A", "B", "C", "D", "E"], [reply, empty_log, empty_log, empty_log]) == [
    "A: a",
    "missing",
    "the wiki left it out of its reply",
    "it isn't wikitext",
    "its text is hidden",
  ]
}

test "a title that the wiki calls invalid isn't taken for a missing page" {
  reply = pages([`{"title": "A%20b", "invalid": true}`])
  expect fetched(["A%20b"], [reply]) == ["the wiki says that no page can have that name"]
}

test "a title that the wiki spells differently is matched up" {
  reply = `{"query": {"normalized": [{"from": "A", "to": "Ä"}], "pages": [`
    + revised("Ä", "11:00:00", "a")
    + `]}}`
  expect fetched(["A"], [reply]) == ["Ä: a"]
}

test "a long batch comes in parts, and a failure loses only those that are left" {
  (a, b, c) = (`{"title": "A"}`, `{"title": "B"}`, `{"title": "C"}`)
  expect fetched(
    ["A", "B", "C"],
    [
      pages([revised("A", "11:00:00", "a"), b, c], `, "continue": {"rvcontinue": "2"}`),
      pages([a, revised("B", "11:00:00", "b"), c], `, "continue": {"rvcontinue": "3"}`),
      `{"error": {"code": "internal", "info": "Oops."}}`,
    ],
  ) == ["A: a", "B: b", "the wiki refused with internal: Oops."]
}

test "a page that was edited after the moment is taken from its history" {
  expect fetched(
    ["A", "B", "C"],
    [
      pages([
        revised("A", "12:00:01", "new"),
        revised("B", "12:00:01", "new"),
        revised("C", "12:00:01", "new"),
      ]),
      pages([revised("A", "11:00:00", "old")], `, "continue": {"rvcontinue": "1"}`),
      pages([`{"ns": 0, "title": "B"}`]),
      pages([revised("C", "12:00:01", "new")]),
      empty_log,
      empty_log,
      empty_log,
    ],
  ) == ["A: old", "missing", "the wiki sent a later revision than was asked for"]
  expect fields_of_call(2)["titles"] == "A"
    and fields_of_call(2)["rvstart"] == "2027-01-09T12:00:00Z"
}

test "a page that was moved or deleted after the moment isn't taken for another, or for missing" {
  reply = pages([
    revised("From", "12:00:05", "#REDIRECT [[To]]"),
    revised("To", "12:00:05", "text"),
    `{"title": "Deleted", "missing": true}`,
  ])
  moves = `{"query": {"logevents": [{"title": "From", "params": {"target_title": "To"}}]}}`
  deletions =
    `{"query": {"logevents": [{"actionhidden": true}, {"title": "Deleted", "params": {}}]}}`
  (old_from, old_to) = (pages([`{"title": "From"}`]), pages([revised("To", "11:00:00", "text")]))
  expect fetched(["From", "To", "Deleted"], [reply, old_from, old_to, moves, deletions, empty_log])
    == List.filled(3, "it was moved, deleted or restored during the run")
  expect fields_of_call(4)["leend"] == "2027-01-09T12:00:01Z"
}

test "a page that was only touched since the moment is still used, once the logs are read" {
  touched = each(`"touched": "2027-01-09T12:00:01Z", `, "")
  page = revised("A", "11:00:00", "a").replace(`"touched": "2027-01-09T11:00:00Z", `, touched)
  expect fetched(["A"], [pages([page]), empty_log, empty_log, empty_log]) == ["A: a"]
  expect Http.sent.size == 5
}

test "if the logs can't be read, only the pages that may have gone are lost" {
  reply = pages([revised("A", "11:00:00", "a"), `{"title": "B", "missing": true}`])
  expect fetched(["A", "B"], [reply, `{"error": {"code": "internal", "info": "Oops."}}`])
    == ["A: a", "the wiki refused with internal: Oops."]
}
