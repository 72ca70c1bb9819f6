import ./grouping { group }

pub fn between_texts(before: Str, after: Str, values: [Value]) -> List<Difference> {
  between([(Side { text: before }, Side { text: after })], values)
}

fn changes(before: Str, after: Str, values: [Value] = []) -> List<(Text, Text)> {
  group([between_texts(before, after, values)]).map(found => found.change.texts())
}

fn Change.texts(self) -> (Text, Text) {
  :text(removed, added) = self else panic("the test's texts have no results")
  (removed, added)
}

test "a change is whole words, and a phrase stays together" {
  expect changes("a.Hello dear Ann", "a.Hi there Ann") == [("Hello dear", "Hi there")]
  expect changes("cat, dog", "cats, dog!") == [("cat", "cats"), ("", "!")]
  expect changes("東京に行く", "東京へ行く") == [("に", "へ")]
  expect changes("same", "same").is_empty()
}

test "a page's punctuation doesn't split a change" {
  expect changes("Bo (b. May).", "Bo.") == [(" (b. May)", "")]
  expect changes("Bo.", "Bo (b. May).") == [("", " (b. May)")]
}

test "a page's own values are written as blanks" {
  born = Value { name: "born", text: "3 May 1950" }
  expect changes("Ann (3 May 1950).", "Ann.", [Value { name: "day", text: "3" }, born])
    == [(` ({{{born}}})`, "")]
  expect changes("x 3 May 19501", "x", [born]) == [(" 3 May 19501", "")]
}

test "a change that's made twice has its first place as the example" {
  expect between_texts("one red, two red", "one blue, two blue", []).map(found => found.example)
    == [
      Example {
        before: Excerpt { lead: "one ", middle: Frozen.of("red"), trail: ", two red" },
        after: Excerpt { lead: "one ", middle: Frozen.of("blue"), trail: ", two blue" },
      },
    ]
}

test "thousands of changes on a page are still told apart" {
  rows = List.filled_by(3000, i => "| {i % 7} || red\n").join("")
  expect changes(rows, rows.replace("red", "blue")) == [("red", "blue")]
}

table Piece | text: Str {
  a         | "a"
  accent    | "é"
  wide      | "東"
  space     | " "
  stop      | "."
}

fn joined(pieces: [Piece]) -> Text { pieces.map(piece => piece.text).join("") }

// A run of pieces, which may be a function's result.
type Run { pieces: List<Piece>, is_result: Bool }

fn laid_out(runs: [Run]) -> Side {
  var text = "", fillings = List<Filling>()
  for run in runs {
    start = text.size
    text.add(joined(if run.is_result { run.pieces.first_items(3) } else { run.pieces }))
    if run.is_result and text.size > start {
      fillings.push(Filling { origin: :result(:uc), start, end: text.size })
    }
  }

  Side { text, fillings }
}

test "the hunks turn the old text into the new" (a: List<Run>, b: List<Run>, value: List<Piece>) {
  index = ValueIndex([Value { name: "1", text: joined(value) }])
  (old_side, new_side) = (laid_out(a), laid_out(b))
  var wasted = 0
  old_tokens = tokens(old_side, index, edit wasted)
  new_tokens = tokens(new_side, index, edit wasted)
  (before, after) = (old_tokens.map(token => token.text), new_tokens.map(token => token.text))

  var rebuilt = "", copied = 0
  for hunk in by_result(hunks(before, after), old_tokens, new_tokens) {
    rebuilt.add(
      before[copied..hunk.old_start].join("") + after[hunk.new_start..hunk.new_end].join("")
    )
    copied = hunk.old_end
  }

  expect rebuilt + before[copied..].join("") == new_side.text
}

test "texts that differ have a change, and no change is from a thing to itself" (
  a: List<Piece>,
  b: List<Piece>,
  given: List<List<Piece>>,
) {
  values = given.map(value => Value { name: "1", text: joined(value.first_items(3)) })
  found = changes(joined(a), joined(b), values)
  expect found.is_empty() == (a == b) and found.all(((removed, added)) => removed != added)
}
