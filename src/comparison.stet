// Expands one page with both wordings, and says what the proposal does to it.
import ./differences { Difference, Value }
import ./expansion { Expansion, Obstacle, Outcome }
import ./sites { Site }
import ./snapshots { Page, Snapshot, View, Wording }
import ./supplied
import ./titles { Title }
import ./unknowns { is_known, without_marks }
import ./wikitext

pub type Verdict = changed | unchanged | unchecked(Reason)

pub type Reason =
  | not_reached
  | not_fetched(Text)
  | missing
  | not_wikitext
  | blocked(Wording, Obstacle)
  | blind_spot(Text)
  | uncertain_difference

pub type LoopAge = introduced | existing | mended
pub data Loop { chain: List<Title>, age: LoopAge }

pub data Finding {
  verdict: Verdict,
  differences: List<Difference> = [],
  loops: List<Loop> = [],
  ignored: List<Value> = [],
}

// `:needs` asks for pages to be added to the snapshot, and the comparison to be tried again.
pub type Progress = done(Finding) | needs(Set<Title>)

pub fn compare(
  site: Site,
  snapshot: Snapshot,
  proposal: Frozen<Page>,
  page: Frozen<Page>,
) -> Progress {
  // The answer comes from expanding this one page in both views of one snapshot, the old one first.
  // Its own text is the same both times, unless it's the template.
  spec proposed_text = if page.title == proposal.title { proposal.text } else { page.text }
  claim identical(
    result,
    conclude(
      before: expansion.expand(
        site,
        View(snapshot, proposal, :current),
        page.title,
        wikitext.parse(page.text, :shown, site.tags),
      ),
      after: expansion.expand(
        site,
        View(snapshot, proposal, :proposed),
        page.title,
        wikitext.parse(proposed_text, :shown, site.tags),
      ),
      is_template: page.title == proposal.title,
    ),
  )

  before = expand(site, View(snapshot, proposal, :current), page)
  after = expand(site, View(snapshot, proposal, :proposed), page)
  conclude(before, after, page.title == proposal.title)
}

// The page may be the template's own, and then its text is replaced too.
fn expand(site: Site, view: View, page: Frozen<Page>) -> Outcome {
  expansion.expand(
    site,
    view,
    page.title,
    wikitext.parse(view.version_of(page).text, :shown, site.tags),
  )
}

// On the template's own page, the calls are part of the wording. One in the old text can't be
// matched with one in the new, so no value is called ignored there.
fn conclude(before: Outcome, after: Outcome, is_template: Bool) -> Progress {
  // A page is called unchanged just when both expansions are complete and equal, and hide nothing.
  claim (result is :done(found) and found.verdict is :unchanged)
    == (before is :expanded(a)
      and after is :expanded(b)
      and a.text == b.text
      and a.blind_spot is none
      and b.blind_spot is none)

  // It's only called changed if they differ, and always if they differ and are fully worked out.
  claim if result is :done(found) and found.verdict is :changed {
    before is :expanded(a) and after is :expanded(b) and a.text != b.text
  }

  claim if before is :expanded(a)
      and after is :expanded(b)
      and is_known(a.text)
      and is_known(b.text)
      and a.text != b.text {
    result is :done(found) and found.verdict is :changed
  }

  // Two finished expansions always make a finding, whatever loops they have.
  claim if before is :expanded(a) and after is :expanded(b) {
    result is :done(found)
      and tells_loops(found.loops, a, b)
      and if is_template {
        found.ignored.is_empty()
      } else {
        found.ignored == supplied.newly_ignored(a.reads, b.reads)
      }
  }

  // One expansion's loops are told whatever became of the other.
  claim if result is :done(found) {
    (before is not :expanded(_) or (before is :expanded(a) and has_chains(found.loops, a.loops)))
      and (after is not :expanded(_)
        or (after is :expanded(b) and has_chains(found.loops, b.loops)))
  }

  // Nothing else makes a loop or an ignored value.
  claim if result is :done(found) and not (before is :expanded(_) and after is :expanded(_)) {
    found.loops.is_empty() and found.ignored.is_empty()
  }

  match (before, after) {
    (:needs(some_pages), :needs(others)) => :needs(some_pages.union(others))
    (:needs(pages), _) | (_, :needs(pages)) => :needs(pages)
    (:blocked(obstacle), _) => :done(Finding { verdict: :unchecked(:blocked(:current, obstacle)) })
    (_, :blocked(obstacle)) => :done(Finding { verdict: :unchecked(:blocked(:proposed, obstacle)) })
    (:expanded(a), :expanded(b)) => :done(Finding {
      verdict: verdict(a, b),
      differences: differences_of(a, b),
      loops: loops(a, b),
      ignored: if is_template { [] } else { supplied.newly_ignored(a.reads, b.reads) },
    })
  }
}

fn verdict(before: Expansion, after: Expansion) -> Verdict {
  if unknowns.surely_differ(before.text, after.text) { return :changed }
  if before.text != after.text { return :unchecked(:uncertain_difference) }
  :unchecked(:blind_spot(before.blind_spot else after.blind_spot else return :unchanged))
}

fn differences_of(before: Expansion, after: Expansion) -> List<Difference> {
  if before.text == after.text { return [] }
  values = supplied.values(before.reads) + supplied.values(after.reads)
  differences.between(without_marks(before.text), without_marks(after.text), values)
}

// Every loop of either expansion is there, and each is put down to the wordings that have it.
spec fn tells_loops(told: [Loop], before: Expansion, after: Expansion) -> Bool {
  every found: Loop {
    told.has(found) == match found.age {
      :introduced => not before.loops.has(found.chain) and after.loops.has(found.chain)
      :existing => before.loops.has(found.chain) and after.loops.has(found.chain)
      :mended => before.loops.has(found.chain) and not after.loops.has(found.chain)
    }
  }
}

spec fn has_chains(told: [Loop], chains: Set<List<Title>>) -> Bool {
  every chain in chains {
    any found in told { found.chain == chain }
  }
}

fn loops(before: Expansion, after: Expansion) -> List<Loop> {
  claim tells_loops(result, before, after)

  after.loops.union(before.loops).map(chain => Loop {
    chain,
    age: if not before.loops.has(chain) {
      :introduced
    } else if after.loops.has(chain) {
      :existing
    } else {
      :mended
    },
  })
}
