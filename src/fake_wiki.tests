// A MediaWiki for the whole program's tests. Its usage lists name only direct users, and both they
// and its batches come in small parts.
import json
import time
import url
import server/scenarios { FakeResponse, PeerRequest, Peers }
import ./samples

// A test saves pages and sets `quirks`, and can then read `record`.
pub shared data FakeWiki {
  contents: Contents = Contents {},
  quirks: Quirks = Quirks {},
  record: Record = Record {},
}

data Contents {
  histories: Map<Text, List<Saved>> = Map(),  // each page's revisions, oldest first
  touched: Map<Text, Moment> = Map(),         // when a page turned up with an old revision
  events: List<Event> = [],                   // the logs
}

data Saved { at: Moment, text: Text }
data Event { log: Text, title: Text }

// How the wiki departs from a quiet, healthy one in English. Only a test sets these.
pub data Quirks {
  // What it says.
  language: Text? = "en",            // none if it doesn't say
  notices: List<(Text, Text)> = [],  // every reply's warnings, by the part of the API
  hidden: List<Text> = [],           // these pages' texts aren't given out
  trouble: Trouble? = none,

  // Its usage lists.
  odd_users: Map<Text, List<Text>> = Map(),  // a title's list also names these, even if missing
  forgotten: Text? = none,                   // the lists say nothing about this title
  lapse: Lapse? = none,

  // What happens to its pages during a run.
  is_restless: Bool = false,    // every page is vandalized after each call
  doomed: (Text, Int)? = none,  // this page is deleted after that many calls
  arrival: Arrival? = none,
}

// What the wiki has been asked. A call that the trouble answers is only in `troubled`.
pub data Record {
  calls: Int = 0,
  usage_calls: Int = 0,
  batches: List<List<Text>> = [],  // the titles of each call for pages, unless it continues one
  troubled: List<Moment> = [],     // when each call came that had the trouble's text
}

// A page that turns up with an old revision, after that many calls. `log` is "import", or "delete"
// for a page that's undeleted.
pub data Arrival { title: Text, text: Text, calls: Int, log: Text }

// The calls that have `text` in their form get `replies`, in turn. Any more get `afterwards`, if
// there is one, and are otherwise answered as usual.
pub data Trouble { text: Text, replies: List<FakeResponse> = [], afterwards: FakeResponse? = none }

pub fn forbidding(text: Str) -> Trouble {
  Trouble { text, afterwards: FakeResponse { status: 403 } }
}

// The usage call with this number, from 0, leaves out these kinds of list and warns of that.
pub data Lapse { kinds: List<Text>, call: Int }

pub fn refusal(code: Str) -> FakeResponse {
  error = json.object().put("code", code).put("info", "No.").finish()
  FakeResponse { body: json.object().raw("error", error).finish() }
}

pub fn FakeWiki.save(edit self, title: Str, text: Str, at: Moment = Moment.epoch()) {
  @contents.histories.get_or_insert(title, []).push(Saved { at, text })
}

pub FakeWiki is Peers {
  fn respond(edit self, request: PeerRequest) -> FakeResponse {
    fields = Map.of(url.parse_query(request.body), field => (field.name, field.value))
    expect fields["action"] == "query"  // Nothing on the wiki is changed.
    if @troubled_reply(request) is some(failure) { return failure }

    batch = (fields.get("titles") else "").split('|').map(title => "{title}")
    expect batch.size <= 50

    var unrecognized = List<Text>()
    if fields.get("prop") == "transcludedin|redirects" {
      if @quirks.lapse is some(lapse) and lapse.call == @record.usage_calls {
        unrecognized = lapse.kinds
      }

      @record.usage_calls += 1
    }

    now = Moment.from_seconds(request.at.seconds())
    start = (fields.get("offset") else "0").to_int() else panic("offsets are numbers")
    (query, next) = match fields.get("prop") else "" {
      "revisions|info" => @revisions(
        batch,
        start,
        fields.get("rvstart").map(text => time.parse(text) else panic("a time")),
      )
      "transcludedin|redirects" => @users(batch, start, unrecognized)
      _ if fields.get("list") == "logevents" => (@log(fields["letype"]), none)
      else => (site_info(fields["siprop"], @quirks.language), none)
    }

    @record.calls += 1
    @move_on(now)

    var reply = json.object().put("curtimestamp", "{now}").raw("query", query)
    if next is some(offset) {
      reply = reply.raw("continue", json.object().put("offset", "{offset}").finish())
    }

    if @warnings(unrecognized) is some(warnings) { reply = reply.raw("warnings", warnings) }
    FakeResponse { body: reply.finish() }
  }
}

fn FakeWiki.troubled_reply(edit self, request: PeerRequest) -> FakeResponse? {
  trouble = try @quirks.trouble
  if not request.body.contains(trouble.text) { return none }
  @record.troubled.push(request.at)
  trouble.replies.get(@record.troubled.size - 1) else trouble.afterwards
}

// Does to the pages whatever is due after a call.
fn FakeWiki.move_on(edit self, now: Moment) {
  if @quirks.is_restless {
    for title in @contents.histories.keys() { @save(title, "vandalized", now) }
  }

  if @quirks.doomed is some((title, calls)) and calls == @record.calls {
    _ = @contents.histories.swap_remove(title)
    @contents.events.push(Event { log: "delete", title })
  }

  if (copy @quirks.arrival) is some(page) and page.calls == @record.calls {
    @save(page.title, page.text)
    @contents.touched[page.title] = now
    @contents.events.push(Event { log: page.log, title: page.title })
  }
}

// The warnings of one part of the API share a text, with a line each.
fn FakeWiki.warnings(self, unrecognized: [Text]) -> Text? {
  var all = copy @quirks.notices
  if not unrecognized.is_empty() {
    noun = if unrecognized.size == 1 { "value" } else { "values" }
    all.push(("query", "Unrecognized {noun} for parameter \"prop\": {unrecognized.join(", ")}."))
  }

  if all.is_empty() { return none }
  var written = json.object()
  for source, given in all.group_by(warning => warning.0) {
    lines = given.map(warning => warning.1).join("\n")
    written = written.raw(source, json.object().put("warnings", lines).finish())
  }

  written.finish()
}

fn FakeWiki.log(self, kind: Str) -> Text {
  events =
    @contents.events.filter(event => event.log == kind).map(event => listed(event.title).finish())
  json.object().raw_list("logevents", events).finish()
}

const pages_per_reply = 20
const users_per_reply = 3

// Only the first part of a reply says when its pages were touched.
fn FakeWiki.revisions(edit self, batch: [Text], start: Int, as_of: Moment?) -> (Text, Int?) {
  expect as_of is none or batch.size == 1
  if start == 0 { @record.batches.push(copy batch) }

  end = start + pages_per_reply
  pages = List.filled_by(batch.size, index => {
    var page = listed(batch[index])
    history = @contents.histories.get(batch[index]) else return page.put("missing", true).finish()
    if start == 0 {
      edited = history[history.size - 1].at
      page = page.put("touched", "{max(edited, @contents.touched.get(batch[index]) else edited)}")
    }

    saved = history.last_where(revision => revision.at <= (as_of else revision.at))
      else return page.finish()
    if not (start <= index < end) { return page.finish() }

    slot = if @quirks.hidden.has(batch[index]) {
      json.object().put("texthidden", true).finish()
    } else {
      model = if batch[index].starts_with("Module:") { "Scribunto" } else { "wikitext" }
      json.object().put("contentmodel", model).put("content", saved.text).finish()
    }

    revision = json.object()
      .put("timestamp", "{saved.at}")
      .raw("slots", json.object().raw("main", slot).finish())
    page.raw_list("revisions", [revision.finish()]).finish()
  })

  (json.object().raw_list("pages", pages).finish(), if end < batch.size { end } else { none })
}

data Link { used: Text, kind: Text, user: Text }

// The lists go by each page's first revision, as if the wiki's job queue had stalled. Every
// part has each title that was asked about, with whichever of its users fall in that part.
fn FakeWiki.users(self, batch: [Text], start: Int, unrecognized: [Text]) -> (Text, Int?) {
  var links = List<Link>()
  for used in batch {
    name = used.strip_prefix("Template:").map(bare => "{bare}") else ":{used}"
    for user, history in @contents.histories {
      text = history[0].text
      if text == "#REDIRECT [[{used}]]" { links.push(Link { used, kind: "redirects", user }) }
      is_odd_user = @quirks.odd_users.get(used) is some(users) and users.has(user)
      if is_odd_user or text.contains("\{\{{name}|") or text.contains("\{\{{name}\}\}") {
        links.push(Link { used, kind: "transcludedin", user })
      }
    }

    for user in @quirks.odd_users.get(used) else continue {
      if not @contents.histories.has(user) {
        links.push(Link { used, kind: "transcludedin", user })
      }
    }
  }

  end = start + users_per_reply
  part = links[start..].first_items(users_per_reply).filter(link => not unrecognized.has(link.kind))
  pages = batch.filter(used => used != @quirks.forgotten).map(used => {
    var page = listed(used)
    for kind, users in part.filter(link => link.used == used).group_by(link => link.kind) {
      page = page.raw_list(kind, users.map(link => listed(link.user).finish()))
    }

    page.finish()
  })

  (json.object().raw_list("pages", pages).finish(), if end < links.size { end } else { none })
}

fn listed(title: Str) -> json.Writer {
  namespace = samples.namespaces().first_where(own => title.starts_with("{own.name}:"))?.id else 0
  json.object().put("ns", namespace).put("title", title)
}

fn site_info(asked: Str, language: Text?) -> Text {
  var namespaces = json.object()
  for namespace in samples.namespaces() {
    info =
      json.object().put("id", namespace.id).put("name", namespace.name).put("case", "first-letter")
    namespaces = namespaces.raw("{namespace.id}", info.finish())
  }

  var answer = json.object()
  if asked.split('|').has("general") and language is some(code) {
    answer = answer.raw("general", json.object().put("lang", code).finish())
  }

  words = samples.words()
  answer
    .raw("namespaces", namespaces.finish())
    .raw("namespacealiases", "[]")
    .raw_list(
      "magicwords",
      words.map(
        word => json.object()
          .put("name", word.id)
          .put("aliases", word.aliases)
          .put("case-sensitive", word.is_case_sensitive)
          .finish()
      ),
    )
    .put("functionhooks", words.filter(word => word.is_function).map(word => word.id))
    .put("variables", words.filter(word => word.is_variable).map(word => word.id))
    .put("extensiontags", samples.site().tags.map(tag => "<{tag}>"))
    .finish()
}
