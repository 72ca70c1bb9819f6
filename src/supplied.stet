// The values that a page's calls supply to the template, and which of them a wording reads.
import ./differences { Value }
import ./titles { Title }
import ./unknowns { without_marks }

// Tells one call of the template from a page's other calls, in the same way for both wordings. It
// has each call on the way down from the page, as the template that it led to and its position.
pub type Route = List<(Title?, Int)>

// Each call of the template, with the values that were read in it, by name.
pub type Reads = Map<Route, Map<Text, Text>>

// Returns the values that `before` read and `after` doesn't, in calls that both make. A call inside
// an ignored value is no longer made, and is covered by listing that value.
pub fn newly_ignored(before: Reads, after: Reads) -> List<Value> {
  var ignored = List<Value>()
  for route, values in before {
    still_read = after.get(route) else continue
    for name, text in values {
      if not still_read.has(name) and not text.is_blank() { ignored.push(shown(name, text)) }
    }
  }

  ignored
}

pub fn values(reads: Reads) -> List<Value> {
  reads.values().flat_map(by_name => by_name.map((name, text) => shown(name, text)))
}

fn shown(name: Str, text: Str) -> Value { Value { name, text: without_marks(text).trim() } }
