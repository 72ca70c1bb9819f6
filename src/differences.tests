import ./grouping { group }

pub fn between_texts(before: Str, after: Str, values: [Value]) -> List<Difference> {
  between(Pairs { page: (Side { text: before }, Side { text: after }) }, values)
}

fn changes(before: Str, after: Str, values: [Value] = []) -> List<(Text, Text)> {
  group([between_texts(before, after, values)]).map(found => found.change.texts())
}

fn Change.texts(self) -> (Text, Text) {
  :text(removed, added) = self else panic("the test's texts have no results")
  (removed, added)
}

test "a change is whole words, and a phrase stays together" {
  expect changes("a.Hello dear Ann", "a.Hi there Ann") == [("Hello dear", "Hi there")]
  expect changes("cat, dog", "cats, dog!") == [("cat", "cats"), ("", "!")]
  expect changes("東京に行く", "東京へ行く") == [("に", "へ")]
  expect changes("same", "same").is_empty()
}

test "a page's punctuation doesn't split a change" {
  expect changes("Bo (b. May).", "Bo.") == [(" (b. May)", "")]
  expect changes("Bo.", "Bo (b. May).") == [("", " (b. May)")]
}

test "a page's own values are written as blanks" {
  born = Value { name: "born", text: "3 May 1950" }
  expect changes("Ann (3 May 1950).", "Ann.", [Value { name: "day", text: "3" }, born])
    == [(` ({{{born}}})`, "")]
  expect changes("x 3 May 19501", "x", [born]) == [(" 3 May 19501", "")]
}

test "a change that's made twice has its first place as the example" {
  expect between_texts("one red, two red", "one blue, two blue", []).map(found => found.example)
    == [
      Example {
        before: Excerpt { lead: "one ", middle: Frozen.of("red"), trail: ", two red" },
        after: Excerpt { lead: "one ", middle: Frozen.of("blue"), trail: ", two blue" },
      },
    ]
}

test "thousands of changes on a page are still told apart" {
  rows = List.filled_by(3000, i => "| {i % 7} || red\n").join("")
  expect changes(rows, rows.replace("red", "blue")) == [("red", "blue")]
}

pub table Piece | text: Str {
  a             | "a"
  accent        | "é"
  wide          | "東"
  space         | " "
  stop          | "."
}

pub fn joined(pieces: [Piece]) -> Text { pieces.map(piece => piece.text).join("") }

test "texts that differ have a change, and no change is from a thing to itself" (
  a: List<Piece>,
  b: List<Piece>,
  given: List<List<Piece>>,
) {
  values = given.map(value => Value { name: "1", text: joined(value.first_items(3)) })
  found = changes(joined(a), joined(b), values)
  expect found.is_empty() == (a == b) and found.all(((removed, added)) => removed != added)
}
