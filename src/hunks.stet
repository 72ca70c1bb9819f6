// Aligns two texts, to find the runs of tokens in which they differ.
import diff
import ./tokens { Token, text_of }

// A run of old tokens, and the run of new ones that replaces it.
pub data Hunk { old_start: Size, old_end: Size, new_start: Size, new_end: Size }

// Returns the hunks that turn the old tokens into the new, in order.
pub fn align(before: [Token], after: [Token]) -> List<Hunk> {
  rough = by_text(before.map(token => token.text), after.map(token => token.text))
  by_result(rough, before, after)
}

fn Hunk.size(self) -> Int { @old_end - @old_start + @new_end - @new_start }

fn Hunk.through(self, later: Hunk) -> Hunk {
  Hunk { ..self, old_end: later.old_end, new_end: later.new_end }
}

// Leaves out the tokens that both runs begin or end with.
fn Hunk.trimmed(self, before: [Str], after: [Str]) -> Hunk {
  var hunk = self
  while hunk.has_both() and before[hunk.old_start] == after[hunk.new_start] {
    hunk.old_start += 1
    hunk.new_start += 1
  }

  while hunk.has_both() and before[hunk.old_end - 1] == after[hunk.new_end - 1] {
    hunk.old_end -= 1
    hunk.new_end -= 1
  }

  hunk
}

fn Hunk.has_both(self) -> Bool { @old_start < @old_end and @new_start < @new_end }

// Returns one hunk in place of two, if only a space is between them, so that a phrase stays whole.
// It also does if that's no longer, as when a page's full stop was matched to one in removed text.
fn join(first: Hunk, second: Hunk, before: [Str], after: [Str]) -> Hunk? {
  whole = first.through(second).trimmed(before, after)
  is_phrase = before[first.old_end..second.old_start] is [" "]
  if is_phrase or whole.size() <= first.size() + second.size() { whole } else { none }
}

fn by_text(before: [Str], after: [Str]) -> List<Hunk> {
  var runs = List<Hunk>(), old_at: Size = 0, new_at: Size = 0
  for step in diff.items(before, after) {
    (old_start, new_start) = (old_at, new_at)
    if step is not :added(_) { old_at += 1 }
    if step is not :removed(_) { new_at += 1 }
    if step is :same(_, _) { continue }

    hunk = Hunk { old_start, old_end: old_at, new_start, new_end: new_at }
    if edit runs.last() is some(last) and last.old_end == old_start {
      last = last.through(hunk)
    } else {
      runs.push(hunk)
    }
  }

  var joined = List<Hunk>()
  for run in runs {
    if edit joined.last() is some(last) and join(last, run, before, after) is some(whole) {
      last = whole
    } else {
      joined.push(run)
    }
  }

  joined
}

// Where only results differ, this gives each one a hunk of its own. It also drops a hunk whose text
// is the same on both sides, which happens if that's one result on one side, and words on the
// other.
fn by_result(rough: [Hunk], before: [Token], after: [Token]) -> List<Hunk> {
  // When 1–2 becomes 2–3, the two 2s have been matched, and there's a hunk on each side of them.
  var joined = List<Hunk>()
  for hunk in rough {
    if edit joined.last() is some(last)
        and not last.is_level()
        and last.through(hunk).only_changes_results(before, after) {
      last = last.through(hunk)
    } else {
      joined.push(hunk)
    }
  }

  joined
    .flat_map(hunk => if hunk.only_changes_results(before, after) { hunk.pairs() } else { [hunk] })
    .filter(
      hunk => text_of(before[hunk.old_start..hunk.old_end])
        != text_of(after[hunk.new_start..hunk.new_end])
    )
}

fn Hunk.is_level(self) -> Bool { @old_end - @old_start == @new_end - @new_start }

fn Hunk.only_changes_results(self, before: [Token], after: [Token]) -> Bool {
  if not @is_level() { return false }
  for step, a in before[@old_start..@old_end] {
    b = after[@new_start + step]
    if a.text != b.text and a.shared_function(b) is none { return false }
  }

  true
}

// Splits a level hunk into one for each token.
fn Hunk.pairs(self) -> List<Hunk> {
  List.filled_by(@old_end - @old_start, step => Hunk {
    old_start: @old_start + step,
    old_end: @old_start + step + 1,
    new_start: @new_start + step,
    new_end: @new_start + step + 1,
  })
}
