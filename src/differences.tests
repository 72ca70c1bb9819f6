fn changes(before: Str, after: Str, values: [Value] = []) -> List<(Text, Text)> {
  between(before, after, values).map((change, _) => (change.removed, change.added))
}

test "a change is whole words, and a phrase stays together" {
  expect changes("a.Hello dear Ann", "a.Hi there Ann") == [("Hello dear", "Hi there")]
  expect changes("cat, dog", "cats, dog!") == [("cat", "cats"), ("", "!")]
  expect changes("東京に行く", "東京へ行く") == [("に", "へ")]
  expect changes("same", "same").is_empty()
}

test "a page's own values are written as blanks" {
  born = Value { name: "born", text: "3 May 1950" }
  expect changes("Ann (3 May 1950).", "Ann.", [Value { name: "day", text: "3" }, born])
    == [(` ({{{born}}})`, "")]
  expect changes("x 3 May 19501", "x", [born]) == [(" 3 May 19501", "")]
}

test "a change that's made twice has its first place as the example" {
  expect between("one red, two red", "one blue, two blue", []).values()
    == [Example { lead: "one ", removed: "red", added: "blue", trail: ", two red" }]
}

test "thousands of changes on a page are still told apart" {
  rows = List.filled_by(3000, i => "| {i % 7} || red\n").join("")
  expect changes(rows, rows.replace("red", "blue")) == [("red", "blue")]
}

table Piece | text: Str {
  a         | "a"
  accent    | "é"
  wide      | "東"
  space     | " "
  stop      | "."
}

fn joined(pieces: [Piece]) -> Text { pieces.map(piece => piece.text).join("") }

test "the replacements turn the old text into the new" (
  a: List<Piece>,
  b: List<Piece>,
  value: List<Piece>,
) {
  before = joined(a)
  var rebuilt = "", copied = 0
  for found in replacements(before, joined(b), [Value { name: "1", text: joined(value) }]) {
    rebuilt.add(before[copied..found.start] + found.added)
    copied = found.end
  }

  expect rebuilt + before[copied..] == joined(b)
}
