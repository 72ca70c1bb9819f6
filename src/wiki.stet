// The wiki's Action API. Calls are made one at a time, as MediaWiki asks of its clients.
part revisions

import json { Json }
import time
import web
import ./modules { Modules }
import ./sites { Site, Word, Words }
import ./snapshots { Entry, Page }
import ./titles { Namespace, Namespaces, Title }

// The most titles that the API takes in one call.
pub const batch_size = 50

// MediaWiki cuts a reply at 8 MiB of content, which escapes can make several times longer.
const max_reply_bytes = 64 << 20

// `moment` is the time, by the wiki's clock, that every page is fetched as of.
pub type Wiki { api: Api, pub readonly site: Site, pub readonly moment: Moment }

// If it isn't a failed call, the wiki answered, but not with what was needed.
pub data WikiError { message: Text, is_failed_call: Bool = false }

fn failed_call(message: Str) -> WikiError { WikiError { message, is_failed_call: true } }

// `url` is the address of the wiki's api.php.
pub fn connect(url: Url) -> Wiki {
  api = Api {
    client: web.Client {
      site: web.site(url) catch e { fail WikiError { message: e.operator_message() } },
      headers: [("user-agent", "template-preview/1.0"), ("promise-non-write-api-action", "true")],
    },
  }

  reply = api.query<SiteInfo>([
    ("meta", "siteinfo"),
    (
      "siprop",
      "general|namespaces|namespacealiases|magicwords|functionhooks|variables|extensiontags",
    ),
    ("curtimestamp", "1"),
  ])
  now = reply.now else fail WikiError { message: "the wiki didn't say what time it is" }

  // Edits are dated to the second, and more could still be made in the current one.
  Wiki { api, site: reply.answer.to_site(), moment: now - 1s }
}

// Adds to `found` the pages that use or redirect to any of `used`. After a failure, it has those
// that were listed until then.
pub fn Wiki.list_users(self, used: [Title], edit found: Set<Title>) {
  require used.size <= batch_size

  // It only succeeds if the wiki said that there's no more, and no call failed on the way.
  claim if succeeds {
    last Api.query<Usage>(_, _) returned reply and reply.more.is_empty()
  }

  claim if succeeds { Api.query<Usage> never failed }

  // Every part then had both lists for every title, and none of the pages that it listed is lost.
  claim if succeeds {
    every Api.query<Usage>(_, _) returned reply { is_whole(reply, used) }
  }

  claim every Api.query<Usage>(_, _) returned reply { has_users(found, reply.answer) }
  claim every title in old found { found.has(title) }

  fields: [(Str, Str)] = [
    ("prop", "transcludedin|redirects"),
    ("titles", joined(used)),
    ("tilimit", "max"),
    ("rdlimit", "max"),
  ]
  var paging = Paging { fields }, gap: Text? = none
  while @api.next_part<Usage>(edit paging) is some(part) {
    invariant gap is not none
      or every Api.query<Usage>(_, _) returned reply { is_whole(reply, used) }

    if gap is none { gap = gap_in(part, used) }
    part.answer.add_users_to(edit found)
  }

  if gap is some(message) { fail WikiError { message } }
}

spec fn is_whole(reply: Reply<Usage>, used: [Title]) -> Bool {
  not reply.unrecognized.has("transcludedin")
    and not reply.unrecognized.has("redirects")
    and every title in used { reply.answer.answers_for(title) }
}

// Says what's missing from one part of a usage list, if anything is.
fn gap_in(part: Reply<Usage>, used: [Title]) -> Text? {
  claim (result is none) == is_whole(part, used)

  if part.unrecognized.first_where(list => list is "transcludedin" | "redirects") is some(list) {
    return "the wiki doesn't recognize {list}"
  }

  left_out = try used.first_where(title => not part.answer.answers_for(title))
  "the wiki left {left_out} out of its reply"
}

fn Usage.add_users_to(self, edit found: Set<Title>) {
  claim has_users(found, self)
  claim every title in old found { found.has(title) }

  found.extend(@pages
    .flat_map(page => page.transcludedin + page.redirects)
    .map(user => Title { namespace: user.ns, text: user.title }))
}

spec fn has_users(found: Set<Title>, usage: Usage) -> Bool {
  every page in usage.pages {
    every user in page.transcludedin + page.redirects {
      found.has(Title { namespace: user.ns, text: user.title })
    }
  }
}

// Each part of a reply has every title that was asked about, even one that has no users.
fn Usage.answers_for(self, title: Title) -> Bool {
  spelled = @normalized.first_where(spelling => spelling.from == title.text)?.to else title.text
  @pages.any(page => page.title == spelled and not page.invalid)
}

fn joined(batch: [Title]) -> Text { batch.map(title => title.text).join("|") }

// ## Queries

type Api { client: web.Client }

data Envelope {
  query: json.RawJson?,
  error: ApiError?,
  warnings: json.RawJson?,
  more: Map<Text, json.RawJson> = Map(),
  curtimestamp: Moment?,
}

Envelope is Json { more as "continue" }

data ApiError is Json { code: Text, info: Text = "" }

// `more` has the fields that ask for the next part of the answer, if there is one. `unrecognized`
// has the values of `prop` that the wiki passed over.
type Reply<T> { answer: T, more: List<(Text, Text)>, unrecognized: List<Text>, now: Moment? }

// This is the program's only call, and `action=query` changes nothing. It's a POST because a batch
// of titles may be too long for a URL.
fn Api.query<T: Json + Owned>(self, fields: [(Str, Str)]) -> Reply<T> fails WikiError {
  claim never uses network except [web.Client.send]
  claim before web.Client.send(_, _, sent) {
    sent.body
      == :form(web.form(fields + [("action", "query"), ("format", "json"), ("formatversion", "2")]))
  }

  fixed: [(Str, Str)] = [("action", "query"), ("format", "json"), ("formatversion", "2")]
  request = web.Request {
    method: "POST",
    body: :form(web.form(fields + fixed)),
    effect: :reads,
    timeout: 60s,
    decompress: true,
    max_body: max_reply_bytes,
    truncate_body: true,  // so that a status is tried again even if its body breaks off
  }

  response = @send(request)
  body = response.full_body() catch e { fail failed_call(e.operator_message()) }
  envelope = json.decode<Envelope>(body) catch e { fail malformed(e) }
  if envelope.error is some(refusal) { fail refused(refusal) }

  query = envelope.query else fail failed_call("the wiki's reply has no answer")
  Reply {
    answer: query.decode<T>() catch e { fail malformed(e) },
    more: envelope.more.map(
      (name, value) => (name, json.try_decode<Text>(value.text()) else value.text())
    ),
    unrecognized: envelope.warnings.map(warnings => unrecognized_in(warnings)) else [],
    now: envelope.curtimestamp,
  }
}

const punctuation = ascii_set_where(c => not c.is_letter())

// Each part of the API gives one text, with a line for each warning, such as
// `Unrecognized values for parameter "prop": a, b.` Warnings in any other shape do no harm.
fn unrecognized_in(warnings: json.RawJson) -> List<Text> {
  parts = json.try_decode<Map<Text, json.RawJson>>(warnings.text()) else return []
  var values = List<Text>()
  for _, part in parts {
    for _, text in json.try_decode<Map<Text, Text>>(part.text()) else continue {
      for line in text.lines() {
        (complaint, some(listed)) = line.cut_last(':') else continue
        if complaint.contains("Unrecognized value")
            and complaint.split_in(punctuation).has("prop") {
          for value in listed.split_in(punctuation) { values.push(value) }
        }
      }
    }
  }

  values
}

// The client's own retries only go by the status, and so would give up on a rate limit.
fn Api.send(self, request: web.Request) -> web.Response {
  retry = web.Retry {
    statuses: [429, 500, 502, 503, 504],
    first_delay: 1s,
    max_delay: 10s,
    retry_truncated: true,
  }

  outcome = web.with_retries(request, retry, () => {
    var tried = @client.send("/", request)
    if edit tried is :response(reply) and reply.ok() and rate_limit_in(reply) is not none {
      reply.status = 429
    }

    tried
  })

  if outcome is :response(reply) and rate_limit_in(reply) is some(refusal) { fail refused(refusal) }
  outcome.require_success(request) catch e { fail failed_call(e.operator_message()) }
}

// MediaWiki sends this refusal with status 200, though it means what 429 does.
fn rate_limit_in(response: web.Response) -> ApiError? {
  // This saves decoding a reply twice.
  if not response.body.contains("ratelimited") { return none }
  refusal = try json.try_decode<Envelope>(try response.body.utf8())?.error
  if refusal.code == "ratelimited" { refusal } else { none }
}

fn refused(refusal: ApiError) -> WikiError {
  failed_call("the wiki refused with {refusal.code}: {refusal.info}")
}

fn malformed(problem: json.Error) -> WikiError {
  failed_call("the reply isn't what MediaWiki's api.php sends: {problem}")
}

// How far a long answer has been read. `more` asks for the next part, and is none after the last.
type Paging {
  fields: [(Str, Str)],
  more: List<(Text, Text)>? = List(),
  asked: Set<List<(Text, Text)>> = Set(),
}

fn Api.next_part<T: Json + Owned>(self, edit paging: Paging) -> Reply<T>? {
  more = try paging.more
  if paging.asked.has(more) {
    fail WikiError { message: "the wiki's list goes round in a circle" }
  }

  paging.asked.add(more)

  reply = @query<T>(more.map(field => (field.0[..], field.1[..])) + paging.fields)
  paging.more = if reply.more.is_empty() { none } else { reply.more }
  reply
}

// Passes each part of a long answer to `handle`.
fn Api.query_all<T: Json + Owned>(self, fields: [(Str, Str)], handle: fn(T)) {
  var paging = Paging { fields }
  while @next_part<T>(edit paging) is some(part) { handle(part.answer) }
}

// ## Answers

data SiteInfo is Json {
  general: GeneralInfo?,
  namespaces: Map<Text, NamespaceInfo>,
  namespacealiases: List<NamespaceAlias>,
  magicwords: List<WordInfo>,
  functionhooks: List<Text>,
  variables: List<Text>,
  extensiontags: List<Text>,
}

data GeneralInfo is Json { lang: Text? }

data NamespaceInfo is Json {
  id: Int,
  name: Text,
  canonical: Text?,
  case: Text,
  subpages: Bool = false,
}

data NamespaceAlias is Json { id: Int, alias: Text }
data WordInfo { name: Text, aliases: List<Text>, is_case_sensitive: Bool = false }
WordInfo is Json { is_case_sensitive as "case-sensitive" }

fn SiteInfo.to_site(self) -> Site {
  namespaces = @namespaces.map((_, info) => {
    var aliases = @namespacealiases.filter(other => other.id == info.id).map(other => other.alias)
    if info.canonical is some(english) { aliases.push(english) }
    Namespace {
      id: info.id,
      name: info.name,
      aliases,
      capitalizes: info.case == "first-letter",
      has_subpages: info.subpages,
    }
  })

  words = @magicwords.map(info => Word {
    id: info.name,
    aliases: info.aliases,
    is_case_sensitive: info.is_case_sensitive,
    is_function: @functionhooks.has(info.name),
    is_variable: @variables.has(info.name),
  })

  tags = @extensiontags.map(tag => tag.trim_prefix("<").trim_suffix(">").lower_ascii())
  Site {
    namespaces: Namespaces(namespaces),
    modules: Modules(namespaces),
    tags: Set.of(tags),
    words: Words(words),
    language: @general?.lang,
  }
}

data Usage is Json { normalized: List<Respelling> = [], pages: List<UsedPage> }

data UsedPage is Json {
  title: Text,
  invalid: Bool = false,
  transcludedin: List<Listed> = [],
  redirects: List<Listed> = [],
}

data Listed is Json { ns: Int, title: Text }
