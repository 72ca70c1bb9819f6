// Lists the template loops that a page's two expansions met, and says which wording has each.
import ./expansion { Outcome }
import ./titles { Title }

// The last two are for a loop that the other wording may have too, since its expansion was blocked.
pub type LoopAge = introduced | existing | mended | seen_before | seen_after
pub data Loop { chain: List<Title>, age: LoopAge }

// Templates that all call each other make hundreds of thousands of loops, so only some are kept.
pub data LoopList { listed: List<Loop> = [], has_more: Bool = false }

const max_loops_of_an_age = 10

// A loop is only said to be absent with a wording whose expansion finished.
spec fn was_met(found: Loop, before: Outcome, after: Outcome) -> Bool {
  had = before.loops().has(found.chain)
  has = after.loops().has(found.chain)
  match found.age {
    :existing => had and has
    :introduced => has and not had and before is :expanded(_)
    :mended => had and not has and after is :expanded(_)
    :seen_after => has and not had and before is not :expanded(_)
    :seen_before => had and not has and after is not :expanded(_)
  }
}

spec fn count_of(told: LoopList, age: LoopAge) -> Int {
  told.listed.count(found => found.age == age)
}

// Each listed loop is true. One is only left out if ten of its age are listed, and `has_more` says
// just whether any is. The chains in `to_come` aren't told of yet.
pub spec fn tells_loops(
  told: LoopList,
  before: Outcome,
  after: Outcome,
  to_come: SpecSet<List<Title>>,
) -> Bool {
  (every found in told.listed {
    was_met(found, before, after) and not to_come.has(found.chain)
  })
    and (every age: LoopAge { count_of(told, age) <= 10 })
    and (every found: Loop {
      if is_left_out(found, told, before, after) and not to_come.has(found.chain) {
        told.has_more and count_of(told, found.age) == 10
      }
    })
    and (not told.has_more or any found: Loop {
      is_left_out(found, told, before, after) and not to_come.has(found.chain)
    })
}

spec fn is_left_out(found: Loop, told: LoopList, before: Outcome, after: Outcome) -> Bool {
  was_met(found, before, after) and not told.listed.has(found)
}

pub fn list(before: Outcome, after: Outcome) -> LoopList {
  claim tells_loops(result, before, after, SpecSet())

  had = before.loops()
  has = after.loops()
  var told = LoopList {}
  chains = has.union(had)
  for chain in chains {
    invariant tells_loops(told, before, after, _rest)

    age: LoopAge = if not had.has(chain) {
      if before is :expanded(_) { :introduced } else { :seen_after }
    } else if not has.has(chain) {
      if after is :expanded(_) { :mended } else { :seen_before }
    } else {
      :existing
    }

    if told.listed.count(found => found.age == age) < max_loops_of_an_age {
      told.listed.push(Loop { chain, age })
    } else {
      prove is_left_out(Loop { chain, age }, told, before, after)
      told.has_more = true
    }
  }

  told
}
