// A MediaWiki for the whole program's tests. Its usage lists name only direct users, and both they
// and its batches come in small parts.
import json
import time
import url
import server/scenarios { FakeResponse, PeerRequest, Peers }
import ./samples

data Saved { at: Moment, text: Text }
data Event { log: Text, title: Text }

// It comes after that many calls. `log` is "import", or "delete" for a page that's undeleted.
pub data Arrival { title: Text, text: Text, calls: Int, log: Text }

// A call that has `text` in its form gets the next of `replies`, while there are any. `times` has
// when each such call came.
pub data Trouble { text: Text, replies: List<FakeResponse>, times: List<Moment> = [] }

// The usage call with this number, from 0, leaves out these kinds of list and warns of that.
pub data Lapse { kinds: List<Text>, call: Int }

pub fn refusal(code: Str) -> FakeResponse {
  error = json.object().put("code", code).put("info", "No.").finish()
  FakeResponse { body: json.object().raw("error", error).finish() }
}

// - `histories`: each page's revisions, oldest first.
// - `language`: what it says its language is, if it says.
// - `is_restless`: every page is vandalized after each call.
// - `refused`: a call fails if it has this field, and the field contains this text.
// - `forgotten`: usage lists say nothing about this title.
// - `notices`: the warnings that every reply has, by the part of the API that gives each.
// - `odd_users`: this title's usage list also names these pages, even ones that don't exist.
// - `hidden`: these pages' texts aren't given out.
// - `doomed`: this page is deleted after that many calls, and then it's in `events`.
// - `arrival`: a page that turns up with an old revision, and then it's in `events`.
// - `touched`: when each such page turned up.
// - `batches`: the titles of each call for pages, leaving out those that continue one.
pub shared data FakeWiki {
  histories: Map<Text, List<Saved>> = Map(),
  language: Text? = "en",
  is_restless: Bool = false,
  refused: (Text, Text)? = none,
  trouble: Trouble? = none,
  forgotten: Text? = none,
  lapse: Lapse? = none,
  notices: List<(Text, Text)> = [],
  odd_users: Map<Text, List<Text>> = Map(),
  hidden: List<Text> = [],
  doomed: (Text, Int)? = none,
  arrival: Arrival? = none,
  touched: Map<Text, Moment> = Map(),
  events: List<Event> = [],
  calls: Int = 0,
  usage_calls: Int = 0,
  batches: List<List<Text>> = [],
}

pub fn FakeWiki.save(edit self, title: Str, text: Str, at: Moment = Moment.epoch()) {
  @histories.get_or_insert(title, []).push(Saved { at, text })
}

pub FakeWiki is Peers {
  fn respond(edit self, request: PeerRequest) -> FakeResponse {
    fields = Map.of(url.parse_query(request.body), field => (field.name, field.value))
    expect fields["action"] == "query"  // Nothing on the wiki is changed.
    if @refused is some((name, text)) and (fields.get(name) else "").contains(text) {
      return FakeResponse { status: 403 }
    }

    if edit @trouble is some(trouble) and request.body.contains(trouble.text) {
      trouble.times.push(request.at)
      if not trouble.replies.is_empty() { return trouble.replies.remove(0) }
    }

    batch = (fields.get("titles") else "").split('|').map(title => "{title}")
    expect batch.size <= 50

    var unrecognized = List<Text>()
    if fields.get("prop") == "transcludedin|redirects" {
      if @lapse is some(lapse) and lapse.call == @usage_calls { unrecognized = lapse.kinds }
      @usage_calls += 1
    }

    now = Moment.from_seconds(request.at.seconds())
    start = (fields.get("offset") else "0").to_int() else panic("offsets are numbers")
    (query, next) = match fields.get("prop") else "" {
      "revisions|info" => @revisions(
        batch,
        start,
        fields.get("rvstart").map(text => time.parse(text) else panic("a time")),
      )
      "transcludedin|redirects" => @users(batch, start, unrecognized)
      _ if fields.get("list") == "logevents" => (@log(fields["letype"]), none)
      else =>
        (site_info(if fields["siprop"].split('|').has("general") { @language } else { none }), none)
    }

    if @is_restless {
      for title in @histories.keys() { @save(title, "vandalized", now) }
    }

    @calls += 1
    if @doomed is some((title, calls)) and calls == @calls {
      _ = @histories.swap_remove(title)
      @events.push(Event { log: "delete", title })
    }

    if (copy @arrival) is some(page) and page.calls == @calls {
      @save(page.title, page.text)
      @touched[page.title] = now
      @events.push(Event { log: page.log, title: page.title })
    }

    var reply = json.object().put("curtimestamp", "{now}").raw("query", query)
    if next is some(offset) {
      reply = reply.raw("continue", json.object().put("offset", "{offset}").finish())
    }

    if @warnings(unrecognized) is some(warnings) { reply = reply.raw("warnings", warnings) }
    FakeResponse { body: reply.finish() }
  }
}

// The warnings of one part of the API share a text, with a line each.
fn FakeWiki.warnings(self, unrecognized: [Text]) -> Text? {
  var all = copy @notices
  if not unrecognized.is_empty() {
    noun = if unrecognized.size == 1 { "value" } else { "values" }
    all.push(("query", "Unrecognized {noun} for parameter \"prop\": {unrecognized.join(", ")}."))
  }

  if all.is_empty() { return none }
  var written = json.object()
  for source, given in all.group_by(warning => warning.0) {
    lines = given.map(warning => warning.1).join("\n")
    written = written.raw(source, json.object().put("warnings", lines).finish())
  }

  written.finish()
}

fn FakeWiki.log(self, kind: Str) -> Text {
  events = @events.filter(event => event.log == kind).map(event => listed(event.title).finish())
  json.object().raw_list("logevents", events).finish()
}

const pages_per_reply = 20
const users_per_reply = 3

// Only the first part of a reply says when its pages were touched.
fn FakeWiki.revisions(edit self, batch: [Text], start: Int, as_of: Moment?) -> (Text, Int?) {
  expect as_of is none or batch.size == 1
  if start == 0 { @batches.push(copy batch) }

  end = start + pages_per_reply
  pages = List.filled_by(batch.size, index => {
    var page = listed(batch[index])
    history = @histories.get(batch[index]) else return page.put("missing", true).finish()
    if start == 0 {
      edited = history[history.size - 1].at
      page = page.put("touched", "{max(edited, @touched.get(batch[index]) else edited)}")
    }

    saved = history.last_where(revision => revision.at <= (as_of else revision.at))
      else return page.finish()
    if not (start <= index < end) { return page.finish() }

    slot = if @hidden.has(batch[index]) {
      json.object().put("texthidden", true).finish()
    } else {
      model = if batch[index].starts_with("Module:") { "Scribunto" } else { "wikitext" }
      json.object().put("contentmodel", model).put("content", saved.text).finish()
    }

    revision = json.object()
      .put("timestamp", "{saved.at}")
      .raw("slots", json.object().raw("main", slot).finish())
    page.raw_list("revisions", [revision.finish()]).finish()
  })

  (json.object().raw_list("pages", pages).finish(), if end < batch.size { end } else { none })
}

data Link { used: Text, kind: Text, user: Text }

// The lists go by each page's first revision, as if the wiki's job queue had stalled. Every
// part has each title that was asked about, with whichever of its users fall in that part.
fn FakeWiki.users(self, batch: [Text], start: Int, unrecognized: [Text]) -> (Text, Int?) {
  var links = List<Link>()
  for used in batch {
    name = used.strip_prefix("Template:").map(bare => "{bare}") else ":{used}"
    for user, history in @histories {
      text = history[0].text
      if text == "#REDIRECT [[{used}]]" { links.push(Link { used, kind: "redirects", user }) }
      is_odd_user = @odd_users.get(used) is some(users) and users.has(user)
      if is_odd_user or text.contains("\{\{{name}|") or text.contains("\{\{{name}\}\}") {
        links.push(Link { used, kind: "transcludedin", user })
      }
    }

    for user in @odd_users.get(used) else continue {
      if not @histories.has(user) { links.push(Link { used, kind: "transcludedin", user }) }
    }
  }

  end = start + users_per_reply
  part = links[start..].first_items(users_per_reply).filter(link => not unrecognized.has(link.kind))
  pages = batch.filter(used => used != @forgotten).map(used => {
    var page = listed(used)
    for kind, users in part.filter(link => link.used == used).group_by(link => link.kind) {
      page = page.raw_list(kind, users.map(link => listed(link.user).finish()))
    }

    page.finish()
  })

  (json.object().raw_list("pages", pages).finish(), if end < links.size { end } else { none })
}

fn listed(title: Str) -> json.Writer {
  namespace = samples.namespaces().first_where(own => title.starts_with("{own.name}:"))?.id else 0
  json.object().put("ns", namespace).put("title", title)
}

fn site_info(language: Text?) -> Text {
  var namespaces = json.object()
  for namespace in samples.namespaces() {
    info =
      json.object().put("id", namespace.id).put("name", namespace.name).put("case", "first-letter")
    namespaces = namespaces.raw("{namespace.id}", info.finish())
  }

  var answer = json.object()
  if language is some(code) {
    answer = answer.raw("general", json.object().put("lang", code).finish())
  }

  words = samples.words()
  answer
    .raw("namespaces", namespaces.finish())
    .raw("namespacealiases", "[]")
    .raw_list(
      "magicwords",
      words.map(
        word => json.object()
          .put("name", word.id)
          .put("aliases", word.aliases)
          .put("case-sensitive", word.is_case_sensitive)
          .finish()
      ),
    )
    .put("functionhooks", words.filter(word => word.is_function).map(word => word.id))
    .put("variables", words.filter(word => word.is_variable).map(word => word.id))
    .put("extensiontags", samples.site().tags.map(tag => "<{tag}>"))
    .finish()
}
