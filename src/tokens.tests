// Splits "5 old men", in which the bytes up to `end` are a result, on a page that gave this value.
fn patterns(end: Size, value: Str) -> Text {
  var splitter = Splitter([Value { name: "1", text: value }])
  side = Side { text: "5 old men", fillings: [Filling { origin: :result(:lc), start: 0, end }] }
  pattern_of(splitter.split(side) else panic("a short text is quick to split"))
}

test patterns {
  1, "old"   => `{{lc}} {{{1}}} men`
  1, "5 old" => `{{{1}}} men`
  5, "5 old" => `{{lc}} men`
  9, "5 old" => `{{lc}}`
}

test "a value that's found by its words doesn't cut a later filling in two" {
  var splitter = Splitter([Value { name: "1", text: "5 old" }])
  side = Side { text: "5 old a", fillings: [Filling { origin: :result(:lc), start: 4, end: 7 }] }
  expect splitter.split(side).map(found => pattern_of(found)) == `5 ol{{lc}}`
}
