// Fetches pages as they were at the run's moment.
//
// The API only gives a batch's latest revisions. So the few pages that have been edited since the
// moment are fetched again, one at a time, from their histories. But a history goes with its page
// when that's moved or deleted, and then what the title held at the moment can't be fetched. And
// a page that's undeleted or imported brings old revisions to a title that didn't have them. So the
// logs are read for any page that the wiki has touched since the moment.
part of wiki

const content_fields: [(Str, Str)] = [
  ("prop", "revisions|info"),
  ("rvprop", "timestamp|content"),
  ("rvslots", "main"),
]

// `lost` has the indexes of the entries that are unavailable because a call failed, and not because
// of what the wiki answered.
pub data Fetched { entries: List<Entry>, lost: Set<Size> }

// Returns an entry for each title, in order. A failure makes the pages that it affects unavailable.
pub fn Wiki.fetch(self, batch: [Title]) -> Fetched {
  require batch.size <= batch_size
  claim result.entries.size == batch.size

  var latest = Latest {}, why_absent = WikiError { message: "the wiki left it out of its reply" }
  @api.query_all<Contents>(
    content_fields + [("titles", joined(batch)[..])],
    part => latest.add(part),
  ) catch e {
    why_absent = e
  }

  var entries = List<Entry>(), lost = Set<Size>(), doubtful = List<(Size, Text)>()
  for index, title in batch {
    page = latest.get(title) else {
      entries.push(unavailable(why_absent, index, edit lost))
      continue
    }

    if page.invalid {
      entries.push(:unavailable("the wiki says that no page can have that name"))
      continue
    }

    if page.revisions.first() is some(newest) and newest.timestamp <= @moment {
      entries.push(@entry_for(page, newest))
      if not latest.is_untouched_since(page, @moment) { doubtful.push((index, page.title)) }
    } else {
      entries.push(@from_history(page) catch e { unavailable(e, index, edit lost) })
      doubtful.push((index, page.title))
    }
  }

  if doubtful.is_empty() { return Fetched { entries, lost } }

  // The logs are read last, or they'd miss a page that goes just before its history is read.
  displaced = @displaced_titles() catch e {
    for (index, _) in doubtful { entries[index] = unavailable(e, index, edit lost) }
    return Fetched { entries, lost }
  }

  for (index, title) in doubtful {
    if displaced.has(title) {
      entries[index] = :unavailable("it was moved, deleted or restored during the run")
    }
  }

  Fetched { entries, lost }
}

fn unavailable(why: WikiError, index: Size, edit lost: Set<Size>) -> Entry {
  if why.is_failed_call { lost.add(index) }
  :unavailable(why.message)
}

// The pages that the wiki has answered for, when it last touched each, and the titles that it
// spells differently.
type Latest {
  pages: Map<Text, PageInfo> = Map(),
  touched: Map<Text, Moment> = Map(),
  respelled: Map<Text, Text> = Map(),
}

fn Latest.add(edit self, part: Contents) {
  for spelling in part.normalized { @respelled[spelling.from] = spelling.to }

  // Each part of a long reply lists every page, but has revisions for only some. Only the first
  // says when they were touched.
  for page in part.pages {
    if page.touched is some(at) { @touched[page.title] = at }
    if page.missing or page.invalid or not page.revisions.is_empty() { @pages[page.title] = page }
  }
}

fn Latest.get(self, title: Title) -> read PageInfo? {
  @pages.get(@respelled.get(title.text) else title.text)
}

fn Latest.is_untouched_since(self, page: PageInfo, moment: Moment) -> Bool {
  @touched.get(page.title) is some(at) and at <= moment
}

fn Wiki.from_history(self, page: PageInfo) -> Entry {
  if page.revisions.is_empty() { return :missing }

  start = timestamp(@moment)
  history_fields: [(Str, Str)] = [
    ("titles", page.title),
    ("rvstart", start),
    ("rvdir", "older"),
    ("rvlimit", "1"),
  ]
  [history] = @api.query<Contents>(content_fields + history_fields).answer.pages
    else fail WikiError { message: "the wiki left its history out of its reply" }
  @entry_for(page, history.revisions.first() else return :missing)
}

// Returns the titles that have lost or gained a history since the moment. The log of deletions has
// undeletions too.
fn Wiki.displaced_titles(self) -> Set<Text> {
  var displaced = Set<Text>()
  since = timestamp(@moment + 1s)
  for kind in ["move", "delete", "import"] {
    fields: [(Str, Str)] = [
      ("list", "logevents"),
      ("letype", kind),
      ("leend", since),
      ("leprop", "title|type|details"),
      ("lelimit", "max"),
    ]
    @api.query_all<Events>(fields, part => {
      for event in part.logevents {
        if event.title is some(title) { displaced.add(title) }
        if event.params?.target_title is some(title) { displaced.add(title) }
      }
    })
  }

  displaced
}

fn timestamp(moment: Moment) -> Text { time.format(moment).replace(".000Z", "Z") }

fn Wiki.entry_for(self, page: PageInfo, revision: Revision) -> Entry {
  // No text that was saved after the moment is ever expanded.
  claim if result is :page(_) { revision.timestamp <= @moment }

  if revision.timestamp > @moment {
    return :unavailable("the wiki sent a later revision than was asked for")
  }

  slot = revision.slots.main
  content = slot.content else return :unavailable("its text is hidden")
  if slot.contentmodel != "wikitext" { return :not_wikitext }
  :page(Frozen.of(Page(@site, Title { namespace: page.ns, text: page.title }, content)))
}

data Contents is Json { normalized: List<Respelling> = [], pages: List<PageInfo> = [] }
data Respelling is Json { from: Text, to: Text }

// An invalid title has no namespace.
data PageInfo is Json {
  title: Text,
  ns: Int = 0,
  missing: Bool = false,
  invalid: Bool = false,
  touched: Moment?,
  revisions: List<Revision> = [],
}

data Revision is Json { timestamp: Moment, slots: Slots }
data Slots is Json { main: Slot }
data Slot is Json { contentmodel: Text?, content: Text? }

// An event has no title or details if they've been hidden.
data Events is Json { logevents: List<Event> }
data Event is Json { title: Text?, params: EventDetails? }
data EventDetails is Json { target_title: Text? }
