// A whole run: finds the pages that use the template, and compares each with both wordings.
import ./carriers { Carriers }
import ./comparison { Finding }
import ./ledgers { Ledger }
import ./saving
import ./snapshots { Entry, Page, Snapshot }
import ./titles { Title }
import ./wiki { Wiki, WikiError, batch_size }

// `template` is the page that's replaced, which `named` may only redirect to. If `list_failures`
// has anything, there may be pages that weren't discovered.
pub data Survey {
  named: Title,
  template: Title,
  moment: Moment,
  trusted: Set<Title>,
  ledger: Ledger,
  list_failures: Set<Text>,
}

pub fn run(wiki: Wiki, name: Str, wording: Str, trusted_names: [Text]) -> Survey {
  // A usage list that fails is always owned up to.
  claim if succeeds and Wiki.list_users failed _ { not result.list_failures.is_empty() }

  // A page only gets to be changed or unchanged by a comparison that has just finished.
  claim before Ledger.record(_, _, finding) {
    finding.verdict is :unchecked(_)
      or (last comparison.compare returned progress
        and progress is :done(found)
        and identical(found, finding))
  }

  named = wiki.site.namespaces.parse(name, titles.template_namespace) else fail invalid_name(name)
  trusted =
    Set.of(trusted_names.map(given => wiki.site.modules.parse(given) else fail invalid_name(given)))
  text = saving.tidied(wording)
  if saving.first_rewritten_line(wiki.site, named, text) is some(line) {
    fail WikiError { message: "saving would rewrite the proposal, at line {line}" }
  }

  // A proposal that's itself a redirect is meant for the very page that was named.
  var snapshot = Snapshot()
  template = find_template(wiki, edit snapshot, named, wiki.site.redirect_in(text) is none)

  var surveyor = Surveyor {
    wiki,
    snapshot,
    proposal: Frozen.of(Page(wiki.site, template, text)),
    trusted,
    carriers: Carriers(template),
  }

  // The template's own list comes first. If that can't be read, it may name the later pages too.
  var users = surveyor.discover_users(), are_listed = true
  is_own_list_unread = not surveyor.list_failures.is_empty()
  while not users.is_empty() {
    for batch in users.chunks(batch_size) { surveyor.check(batch, are_listed) }
    users = surveyor.discover_users()
    are_listed = is_own_list_unread
  }

  Survey {
    named,
    template,
    moment: wiki.moment,
    trusted,
    ledger: take surveyor.ledger,
    list_failures: surveyor.list_failures,
  }
}

fn invalid_name(name: Str) -> WikiError { WikiError { message: "no page could be named {name}" } }

fn find_template(
  wiki: Wiki,
  edit snapshot: Snapshot,
  title: Title,
  follows_redirects: Bool,
) -> Title {
  if snapshot.entries.has(title) { fail WikiError { message: "{title} redirects in a circle" } }

  entry = wiki.fetch([title]).entries[0]
  snapshot.add(title, entry)
  page = match entry {
    :page(found) => found
    :missing => fail WikiError { message: "{title} doesn't exist" }
    :not_wikitext => fail WikiError { message: "{title} isn't wikitext" }
    :unavailable(reason) => fail WikiError { message: "can't fetch {title}: {reason}" }
  }

  if follows_redirects and page.redirect is some(target) {
    return find_template(wiki, edit snapshot, target, follows_redirects)
  }

  page.title
}

type Surveyor {
  wiki: read Wiki,
  snapshot: Snapshot,
  proposal: Frozen<Page>,
  trusted: read Set<Title>,
  carriers: Carriers,
  ledger: Ledger = Ledger(),
  list_failures: Set<Text> = Set(),
  failures_in_a_row: Int = 0,
}

// Each failure has already been retried. Waiting out thousands more would only delay the report.
const max_failures_in_a_row = 5
const wiki_is_down = "the wiki stopped answering"

fn Surveyor.is_wiki_down(self) -> Bool { @failures_in_a_row >= max_failures_in_a_row }

fn Surveyor.count_call(edit self, has_failed: Bool) {
  @failures_in_a_row = if has_failed { @failures_in_a_row + 1 } else { 0 }
}

// Reads the usage lists that are due, and returns the pages that are new.
fn Surveyor.discover_users(edit self) -> List<Title> {
  var listed = Set<Title>()
  for batch in @carriers.take_unlisted().chunks(batch_size) {
    if @is_wiki_down() {
      @list_failures.add(wiki_is_down)
      break
    }

    var has_failed = false
    @wiki.list_users(batch, edit listed) catch e {
      @list_failures.add(e.message)
      has_failed = e.is_failed_call
    }

    @count_call(has_failed)
  }

  @discover(listed)
}

// Returns the pages that are new.
fn Surveyor.discover(edit self, listed: Set<Title>) -> List<Title> {
  claim every title: Title {
    @ledger.pages.has(title) == (listed.has(title) or (old @ledger).pages.has(title))
  }

  var users = List<Title>()
  for title in listed {
    if @ledger.discover(title) { users.push(title) }
  }

  // Templates go first, so that the articles find them fetched and known as carriers.
  users.sorted_by(title => (title.namespace != titles.template_namespace, title.text[..]))
}

fn Surveyor.check(edit self, batch: [Title], are_listed: Bool) {
  var pending = List<(Title, Frozen<Page>)>()
  for title, entry in @fetch_users(batch) {
    @carriers.consider(@wiki.site, title, entry)
    match entry {
      :page(page) => pending.push((title, page))
      :missing => @give_up(title, :missing)
      :not_wikitext => @give_up(title, :not_wikitext)
      :unavailable(reason) => @give_up(title, :not_fetched(reason))
    }
  }

  // Each round fetches one more level of templates, for all of the batch's pages together.
  while not pending.is_empty() {
    var needed = Set<Title>(), unfinished = List<(Title, Frozen<Page>)>()
    for (title, page) in pending {
      match comparison.compare(@wiki.site, @snapshot, @proposal, page, are_listed, @trusted) {
        :done(finding) => @ledger.record(title, finding)
        :needs(pages) => {
          needed.add_all(pages)
          unfinished.push((title, page))
        }
      }
    }

    for title, entry in @fetch(needed.keys()) { @snapshot.add(title, entry) }
    pending = unfinished
  }
}

fn Surveyor.give_up(edit self, title: Title, reason: comparison.Reason) {
  @ledger.record(title, Finding { verdict: :unchecked(reason) })
}

// Only templates are kept, so that memory doesn't grow with the articles' text.
fn Surveyor.fetch_users(edit self, batch: [Title]) -> Map<Title, Entry> {
  fetched = @fetch(batch.filter(title => not @snapshot.entries.has(title)))
  for title, entry in fetched {
    if title.namespace == titles.template_namespace { @snapshot.add(title, entry) }
  }

  Map.of(batch, title => (title, fetched.get(title) else @snapshot.entries[title]))
}

fn Surveyor.fetch(edit self, wanted: [Title]) -> Map<Title, Entry> {
  var fetched = Map<Title, Entry>()
  for batch in wanted.chunks(batch_size) {
    if @is_wiki_down() {
      for title in batch { fetched[title] = :unavailable(wiki_is_down) }
      continue
    }

    reply = @wiki.fetch(batch)
    @count_call(has_failed: reply.lost.size == batch.size)
    for index, entry in reply.entries { fetched[batch[index]] = entry }
  }

  fetched
}
