// The values that a page's calls supply to the template, and which of them a wording reads.
import ./titles { Title }
import ./unknowns { without_marks }

// A value that a page gave the template, for the blank `name`.
pub data Value { name: Text, text: Text }

// Tells one call of the template from a page's other calls, in the same way for both wordings. It
// has each call on the way down from the page, as the template that it led to and its position.
pub type Route = List<(Title?, Int)>

// Each call of the template, with the values that were read in it, by name.
pub type Reads = Map<Route, Map<Text, Text>>

// Returns the values that `before` read and `after` doesn't, in calls that both make. A call inside
// an ignored value is no longer made, and is covered by listing that value.
pub fn newly_ignored(before: Reads, after: Reads) -> List<Value> {
  claim every value in result {
    any route, values in before {
      any name, text in values {
        is_dropped(after, route, name, text) and value == shown(name, text)
      }
    }
  }

  claim every route, values in before {
    every name, text in values {
      if is_dropped(after, route, name, text) { result.has(shown(name, text)) }
    }
  }

  before.entry_list().flat_map(call => {
    still_read = after.get(call.key) else return List<Value>()
    call.value.filter_map((name, text) => if still_read.has(name) or text.is_blank() {
      none
    } else {
      shown(name, text)
    })
  })
}

spec fn is_dropped(after: Reads, route: Route, name: Text, text: Text) -> Bool {
  after.get(route) is some(still_read) and not still_read.has(name) and not text.is_blank()
}

// Returns the values that either wording read. One that comes out differently with the two is left
// out, since it has a call of the template inside, and what differs there is the template's text.
pub fn steady_values(before: Reads, after: Reads) -> List<Value> {
  agreeing(before, after) + agreeing(after, before)
}

fn agreeing(reads: Reads, others: Reads) -> List<Value> {
  reads.entry_list().flat_map(call => call.value.filter_map((name, text) => {
    if others.get(call.key) is some(values) and values.get(name) is some(other) and other != text {
      return none
    }

    shown(name, text)
  }))
}

fn shown(name: Str, text: Str) -> Value { Value { name, text: without_marks(text).trim() } }
