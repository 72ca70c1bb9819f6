import ./samples { page, title }

test "a later answer for a title is ignored" {
  var snapshot = Snapshot()
  snapshot.add(title("A"), :page(page("A", "first")))
  snapshot.add(title("A"), :page(page("A", "second")))
  expect snapshot.entries[title("A")] == :page(page("A", "first"))
}

test "the proposal replaces the template under any spelling, and nothing else" {
  var snapshot = Snapshot()
  snapshot.add(title("Other spelling"), :page(page("T", "old")))
  snapshot.add(title("A"), :page(page("A", "a")))

  view = View { snapshot, proposal: page("T", "new"), wording: :proposed }
  expect view.get(title("Other spelling")) == :page(page("T", "new"))
  expect view.get(title("A")) == :page(page("A", "a"))
  expect view.get(title("B")) is none
  expect View { ..view, wording: :current }.get(title("Other spelling")) == :page(page("T", "old"))
}
