// Expands one page with both wordings, and says what the proposal does to it.
import ./differences { Difference }
import ./expansion { BlindSpot, Expansion, Obstacle, Outcome }
import ./loops { LoopList, tells_loops }
import ./outputs { Breakage, Fingerprint, Output }
import ./readers
import ./sites { Site }
import ./snapshots { Page, Snapshot, View, Wording }
import ./supplied { Value }
import ./titles { Title }
import ./unknowns { is_known }
import ./wikitext

pub type Verdict = changed | unchanged | unchecked(Reason)

// A page may have several reasons to be unchecked, and is only given the first that's found.
pub type Reason =
  // It has no text to expand.
  | not_reached
  | not_fetched(Text)
  | missing
  | not_wikitext
  // An expansion didn't finish.
  | blocked(Wording, Obstacle)
  // `verdict` can't tell whether the two expansions are alike.
  | uncertain_difference
  | blind_spot(BlindSpot)
  // They're alike, but `first_doubt` finds that the wiki's own may not be.
  | missing_name(Title)
  | guessed_tag(Text)
  | calling_tag(Text)
  | unfamiliar_tag(Text)

pub data Finding {
  verdict: Verdict,
  differences: List<Difference> = [],
  breakages: List<Breakage> = [],
  loops: LoopList = LoopList {},
  ignored: List<Value> = [],
}

// `:needs` asks for pages to be added to the snapshot, and the comparison to be tried again.
pub type Progress = done(Finding) | needs(Set<Title>)

// `is_listed` says that the template's own usage list names the page, or may. The `trusted` modules
// are taken not to call the template.
pub fn compare(
  site: Site,
  snapshot: Snapshot,
  proposal: Frozen<Page>,
  page: Frozen<Page>,
  is_listed: Bool,
  trusted: Set<Title> = Set(),
) -> Progress {
  // The answer comes from the page's two expansions, except that "unchanged" may be withdrawn.
  spec both = expand_both(site, snapshot, proposal, page)
  spec first = conclude(both.0, both.1, is_template: page.title == proposal.title, trusted: trusted)
  claim identical(result, first)
    or (first is :done(had)
      and had.verdict is :unchanged
      and result is :done(found)
      and found.verdict is :unchecked(_)
      and identical(found, Finding { ..had, verdict: found.verdict }))

  // It stands just if no tag may have a call in its attributes, no missing page or unfamiliar tag
  // could be why the page is listed, and the page is also the same with any one of its unfamiliar
  // tags as written.
  claim (result is :done(found) and found.verdict is :unchanged)
    == (are_alike(both, trusted)
      and both is (:expanded(a), :expanded(b))
      and (a.calling_tag is none and b.calling_tag is none)
      and (not is_listed
        or not a.reads.is_empty()
        or (a.missing_name is none and b.missing_name is none))
      and (not is_listed
        or not a.reads.is_empty()
        or (a.unfamiliar_tag is none and b.unfamiliar_tag is none))
      and every tag in a.guessed_tags.union(b.guessed_tags) {
        are_alike(expand_both(site, snapshot, proposal, page, tag), trusted)
      })

  // A page that reaches a module that wasn't named, with either wording, is never called unchanged.
  claim every name: Title {
    if not trusted.has(name) and (reaches(both.0, name) or reaches(both.1, name)) {
      not (result is :done(found) and found.verdict is :unchanged)
    }
  }

  (before, after) = expand_both(site, snapshot, proposal, page)
  var progress = conclude(before, after, page.title == proposal.title, trusted)
  if edit progress is :done(finding)
      and finding.verdict is :unchanged
      and before is :expanded(current)
      and after is :expanded(proposed) {
    doubt = first_doubt(
      current,
      proposed,
      is_listed,
      tag => is_unchanged(expand_both(site, snapshot, proposal, page, tag), trusted),
    )
    if doubt is some(reason) { finding.verdict = :unchecked(reason) }
  }

  progress
}

// Returns why a page whose expansions are alike still can't be called unchanged. Any one of these
// four is enough, so their order only decides which reason the editor is given: it's the first.
// `is_same_as_written` compares the page again, with one tag's contents left as they're written.
fn first_doubt(
  before: Expansion,
  after: Expansion,
  is_listed: Bool,
  is_same_as_written: fn(Str) -> Bool,
) -> Reason? {
  // The wiki says that the page uses the template, but its expansion never called it.
  is_use_unseen = is_listed and before.reads.is_empty()

  // 1. The wiki may have rules of its own for names, by which a missing one is the template's.
  if is_use_unseen and (before.missing_name else after.missing_name) is some(name) {
    return :missing_name(name)
  }

  // 2. A tag may not expand its contents. Each is tried alone, since it would hide any inside it.
  for tag in before.guessed_tags.union(after.guessed_tags) {
    if not is_same_as_written(tag) { return :guessed_tag(tag) }
  }

  // 3. A tag may expand its attributes.
  if (before.calling_tag else after.calling_tag) is some(tag) { return :calling_tag(tag) }

  // 4. A tag may show other pages, which use the template.
  if is_use_unseen and (before.unfamiliar_tag else after.unfamiliar_tag) is some(tag) {
    return :unfamiliar_tag(tag)
  }

  none
}

spec fn reaches(outcome: Outcome, name: Title) -> Bool {
  outcome is :expanded(done) and done.blind_spots.has(:lua(name))
}

// Whichever modules are trusted, the same pages are asked for or changed, and all but the verdict
// is the same.
pub proof fn trust_alters_no_change(
  site: Site,
  snapshot: Snapshot,
  proposal: Frozen<Page>,
  page: Frozen<Page>,
  is_listed: Bool,
  trusted: Set<Title>,
  others: Set<Title>,
) {
  // The first three calls are ones that `compare` makes, so they return whenever it does.
  spec is_template = page.title == proposal.title
  claim if expand_both(site, snapshot, proposal, page) returns both
      and conclude(both.0, both.1, is_template, trusted) returns _
      and conclude(both.0, both.1, is_template, others) returns _
      and compare(site, snapshot, proposal, page, is_listed, trusted) returns one
      and compare(site, snapshot, proposal, page, is_listed, others) returns other {
    tell_same_changes(one, other)
  }
}

spec fn tell_same_changes(one: Progress, other: Progress) -> Bool {
  identical(one, other)
    or (one is :done(a)
      and other is :done(b)
      and a.verdict is not :changed
      and b.verdict is not :changed
      and identical(a, Finding { ..b, verdict: a.verdict }))
}

// Both expansions are complete and equal, and hide nothing but trusted modules.
spec fn are_alike(both: (Outcome, Outcome), trusted: Set<Title>) -> Bool {
  both is (:expanded(a), :expanded(b))
    and a.output.text == b.output.text
    and a.output.readers == b.output.readers
    and (every spot in a.blind_spots { spot is :lua(name) and trusted.has(name) })
    and (every spot in b.blind_spots { spot is :lua(name) and trusted.has(name) })
}

fn is_unchanged(both: (Outcome, Outcome), trusted: Set<Title>) -> Bool {
  claim result == are_alike(both, trusted)

  both is (:expanded(before), :expanded(after)) and verdict(before, after, trusted) is :unchanged
}

fn expand_both(
  site: Site,
  snapshot: Snapshot,
  proposal: Frozen<Page>,
  page: Frozen<Page>,
  verbatim_tag: Str? = none,
) -> (Outcome, Outcome) {
  // This one page is expanded in both views of one snapshot, the old one first. Its own text is the
  // same both times, unless it's the template.
  spec proposed_text = if page.title == proposal.title { proposal.text } else { page.text }
  claim identical(
    result.0,
    expansion.expand(
      site,
      View(snapshot, proposal, :current),
      page.title,
      wikitext.parse(page.text, :shown, site.tags),
      verbatim_tag,
    ),
  )

  claim identical(
    result.1,
    expansion.expand(
      site,
      View(snapshot, proposal, :proposed),
      page.title,
      wikitext.parse(proposed_text, :shown, site.tags),
      verbatim_tag,
    ),
  )

  (
    expand(site, View(snapshot, proposal, :current), page, verbatim_tag),
    expand(site, View(snapshot, proposal, :proposed), page, verbatim_tag),
  )
}

// The page may be the template's own, and then its text is replaced too.
fn expand(site: Site, view: View, page: Frozen<Page>, verbatim_tag: Str? = none) -> Outcome {
  expansion.expand(
    site,
    view,
    page.title,
    wikitext.parse(view.version_of(page).text, :shown, site.tags),
    verbatim_tag,
  )
}

// On the template's own page, the calls are part of the wording. One in the old text can't be
// matched with one in the new, so no value is called ignored there. Nor is it said to break, since
// it shows its own blanks unfilled.
fn conclude(before: Outcome, after: Outcome, is_template: Bool, trusted: Set<Title>) -> Progress {
  // A page is called unchanged just when both expansions are alike.
  claim (result is :done(found) and found.verdict is :unchanged)
    == are_alike((before, after), trusted)

  // It's only called changed if they differ, and always if they differ and are fully worked out.
  claim if result is :done(found) and found.verdict is :changed {
    before is :expanded(a) and after is :expanded(b) and a.output.text != b.output.text
  }

  claim if before is :expanded(a)
      and after is :expanded(b)
      and is_known(a.output.text)
      and is_known(b.output.text)
      and a.output.text != b.output.text {
    result is :done(found) and found.verdict is :changed
  }

  // Two finished expansions always make a finding, whatever loops they have.
  claim if before is :expanded(a) and after is :expanded(b) {
    result is :done(found)
      and if is_template {
        found.ignored.is_empty()
      } else {
        found.ignored == supplied.newly_ignored(a.reads, b.reads)
      }
  }

  // Nothing else makes an ignored value.
  claim if result is :done(found) and not (before is :expanded(_) and after is :expanded(_)) {
    found.ignored.is_empty()
  }

  // A changed page, other than the template's own, has just the breakages that it shows more times
  // with the proposal. No other page has any.
  claim if result is :done(found) {
    every breakage: Breakage {
      found.breakages.has(breakage)
        == (found.verdict is :changed
          and not is_template
          and before is :expanded(a)
          and after is :expanded(b)
          and b.output.trace.times(breakage) > a.output.trace.times(breakage))
    }
  }

  // A finding tells of the loops that were met, even if the page couldn't be compared.
  claim if result is :done(found) { tells_loops(found.loops, before, after, SpecSet()) }

  match (before, after) {
    (:needs(some_pages), :needs(others)) => :needs(some_pages.union(others))
    (:needs(pages), _) | (_, :needs(pages)) => :needs(pages)
    (:blocked(obstacle, _), _) => :done(Finding {
      verdict: :unchecked(:blocked(:current, obstacle)),
      loops: loops.list(before, after),
    })
    (_, :blocked(obstacle, _)) => :done(Finding {
      verdict: :unchecked(:blocked(:proposed, obstacle)),
      loops: loops.list(before, after),
    })
    (:expanded(a), :expanded(b)) => {
      judgment = verdict(a, b, trusted)
      can_break = judgment is :changed and not is_template
      :done(Finding {
        verdict: judgment,
        differences: differences_of(a, b),
        breakages: if can_break { outputs.more_shown(a.output.trace, b.output.trace) } else { [] },
        loops: loops.list(before, after),
        ignored: if is_template { [] } else { supplied.newly_ignored(a.reads, b.reads) },
      })
    }
  }
}

fn verdict(before: Expansion, after: Expansion, trusted: Set<Title>) -> Verdict {
  (a, b) = (before.output, after.output)
  if a.text != b.text {
    return if plainly_differ(before, after) { :changed } else { :unchecked(:uncertain_difference) }
  }

  // A value that a call can read is part of what it's given. So this is a difference that was seen,
  // and it comes before the blind spots, which are reported as "no difference was seen".
  if a.readers.map(reader => reader.values) != b.readers.map(reader => reader.values) {
    return :unchecked(:uncertain_difference)
  }

  for spot in before.blind_spots.union(after.blind_spots) {
    if not (spot is :lua(name) and trusted.has(name)) { return :unchecked(:blind_spot(spot)) }
  }

  // Even a trusted module's result isn't known, so it also matters which template invokes it and
  // whether it's trimmed. No example can show those, so an untrusted module is named first.
  if a.readers != b.readers { return :unchecked(:uncertain_difference) }
  :unchanged
}

fn plainly_differ(before: Expansion, after: Expansion) -> Bool {
  var known = Set<Fingerprint>()
  old_text = readers.numbered(before.output.text, before.output.readers, edit known)
  new_text = readers.numbered(after.output.text, after.output.readers, edit known)
  unknowns.surely_differ(
    old_text,
    new_text,
    readers.all_values(before.readable),
    readers.all_values(after.readable),
  )
}

pub proof fn traces_alter_no_verdict(
  before: Expansion,
  after: Expansion,
  one: Output,
  other: Output,
  trusted: Set<Title>,
) {
  claim if differ_only_in_trace(one, before.output) and differ_only_in_trace(other, after.output) {
    verdict(Expansion { ..before, output: one }, Expansion { ..after, output: other }, trusted)
      == verdict(before, after, trusted)
  }
}

spec fn differ_only_in_trace(a: Output, b: Output) -> Bool {
  a.text == b.text and a.readers == b.readers
}

fn differences_of(before: Expansion, after: Expansion) -> List<Difference> {
  pairs = readers.pairs(before.output, after.output, before.readable, after.readable)
  if pairs.is_empty() { return [] }
  differences.between(pairs, supplied.steady_values(before.reads, after.reads))
}
