// The pages that have been fetched, and the two views of them that are compared.
import ./sites { Site }
import ./titles { Title }
import ./unknowns
import ./wikitext

// `title` is the wiki's own spelling, which may differ from the one that the page was asked for by.
pub data Page { title: Title, text: Text, redirect: Title?, included: wikitext.Nodes }

pub fn Page.new(site: Site, title: Title, source: Str) -> Page {
  text = unknowns.cleaned(source)
  Page {
    title,
    text,
    redirect: site.redirect_in(text),
    included: wikitext.parse(text, :included, site.tags),
  }
}

// What a title held at the run's moment. `:unavailable` has the reason why that isn't known.
pub type Entry = page(Frozen<Page>) | missing | not_wikitext | unavailable(Text)

pub type Snapshot { pub readonly entries: Map<Title, Entry> }

pub fn Snapshot.new() -> Snapshot { Snapshot { entries: Map() } }

// The first answer for a title stands for the rest of the run.
pub fn Snapshot.add(edit self, title: Title, take entry: Entry) {
  claim every known, before in old @entries { @entries.get(known) == before }
  claim if not (old @entries).has(title) { @entries.get(title) == old entry }

  if not @entries.has(title) { @entries[title] = entry }
}

pub type Wording = current | proposed

// The wiki with one wording of the template, which is the page that has the title of `proposal`.
// The fields are private so that an expansion can't reach a page, or tell which wording it has,
// except by the methods below.
pub type View { snapshot: read Snapshot, proposal: Frozen<Page>, wording: Wording }

pub fn View.new(snapshot: Snapshot, proposal: Frozen<Page>, wording: Wording) -> View {
  View { snapshot, proposal, wording }
}

pub fn View.is_template(self, page: Page) -> Bool { page.title == @proposal.title }

// Returns `page` as it is in this view.
pub fn View.version_of(self, page: Frozen<Page>) -> Frozen<Page> {
  claim if @wording is :current or page.title != @proposal.title { result == page }
  claim if @wording is :proposed and page.title == @proposal.title { result == @proposal }

  if @wording is :proposed and @is_template(page) { @proposal } else { page }
}

// Returns none if the title hasn't been fetched yet.
pub fn View.get(self, title: Title) -> Entry? {
  entry = try @snapshot.entries.get(title)
  if entry is :page(page) { :page(@version_of(page)) } else { entry }
}

pub proof fn views_differ_only_in_the_template(
  snapshot: Snapshot,
  proposal: Frozen<Page>,
  title: Title,
) {
  spec fetched = snapshot.entries.get(title)
  claim View(snapshot, proposal, :current).get(title) == fetched
  claim View(snapshot, proposal, :proposed).get(title)
    == if fetched is some(:page(page)) and page.title == proposal.title {
      some(Entry.page(proposal))
    } else {
      fetched
    }
}
