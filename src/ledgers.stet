// The pages that a run has discovered, and what it found for each.
import ./comparison { Finding }
import ./differences { Pool }
import ./titles { Title }

// A page is unchecked from its discovery until a finding is recorded, so none can go uncounted.
pub type Ledger { pub readonly pages: Map<Title, Finding>, pool: Pool = Pool() }

pub fn Ledger.new() -> Ledger {
  claim result.pages.is_empty()

  Ledger { pages: Map() }
}

// Returns false if the page had been discovered already.
pub fn Ledger.discover(edit self, title: Title) -> Bool {
  claim result == not (old @pages).has(title)
  claim @pages.size == (old @pages).size + if result { 1 } else { 0 }
  claim if result {
    @pages.get(title) is some(found) and found.verdict is :unchecked(_)
  }

  claim every other: Title {
    (result and other == title) or identical(@pages.get(other), (old @pages).get(other))
  }

  if @pages.has(title) { return false }
  @pages[title] = Finding { verdict: :unchecked(:not_reached) }
  true
}

pub fn Ledger.record(edit self, title: Title, take finding: Finding) {
  require @pages.has(title)
  claim @pages.size == (old @pages).size
  claim @pages.get(title) is some(found) and identical(found, old finding)
  claim every other: Title {
    other == title or identical(@pages.get(other), (old @pages).get(other))
  }

  for edit difference in finding.differences { @pool.share(edit difference) }
  @pages[title] = finding
}

pub data Totals { changed: Int, unchanged: Int, unchecked: Int }

pub fn Ledger.totals(self) -> Totals {
  claim result.changed + result.unchanged + result.unchecked == @pages.size
  claim result.changed == @pages.values().count(found => found.verdict is :changed)
  claim result.unchanged == @pages.values().count(found => found.verdict is :unchanged)
  claim result.unchecked == @pages.values().count(found => found.verdict is :unchecked(_))

  var changed = 0, unchanged = 0, unchecked = 0
  for _, found in @pages {
    match found.verdict {
      :changed => changed += 1
      :unchanged => unchanged += 1
      :unchecked(_) => unchecked += 1
    }
  }

  Totals { changed, unchanged, unchecked }
}
