fn differ(a: Str, b: Str) -> Bool {
  surely_differ(
    a.replace("‹", call_start).replace("›", call_end),
    b.replace("‹", call_start).replace("›", call_end),
  )
}

test differ {
  "a", "b"                   => true
  "‹x›a‹y›", "‹x›b‹y›"       => true
  "a‹x›", "b‹y›"             => true
  "‹x›a", "‹y›b"             => true
  "a.", "a in ‹year›."       => true
  "a‹x›", "a‹x›"             => false
  "a‹x›b", "a‹y›b"           => false
  "a‹‹x›1‹x››", "a‹‹x›2‹x››" => false
  "a2b", "a‹1+1›b"           => false
  "ab", "a‹x›b"              => false
}

test "words between calls that differ only count if the calls couldn't well have taken them" {
  cases: [(Str, Str, Bool)] = [
    ("‹x› one ‹x›", "‹y› two ‹y›", true),
    ("‹1950› 1950 ‹x›", "‹1951› 1951 ‹y›", true),
    ("‹n› by n now ‹n›", "‹none› by none now ‹none›", true),
    ("‹x›東‹x›", "‹y›西‹y›", true),
    ("‹x› by Ann Li now ‹x›", "‹y› by Li Ann now ‹y›", true),
    ("‹x› by Li ‹same› now ‹x›", "‹y› by Li Wei ‹same› now ‹y›", true),
    ("‹x› old ‹x›", "‹y›‹z› new ‹y›", true),
    ("‹x› old ‹x›", "‹y› new ‹y›‹z›", true),
    ("‹x› a b c ‹x›", "‹y› ab\nc ‹y›", false),
    ("‹x› old ‹new z›", "‹x old› new ‹z›", false),
    ("‹x›old‹newz›", "‹xold›new‹z›", false),
    ("‹x› in 2027 it ‹x›", "‹y› in ‹year› it ‹y›", false),
    ("‹x› 2027 ‹month› ‹x›", "‹y› ‹year› May ‹y›", false),
    ("2027 ‹month›", "‹year› May ‹x›", false),
    ("‹x› km long ‹x›", "‹y› long ‹y›", false),
    ("‹x› km from here ‹x›", "‹y› from here, about ‹y›", false),
    ("‹x› long, ‹x› wide", "‹y› km ‹z› long, ‹y› km ‹z› wide", false),
    ("‹x›a‹same›b‹x›", "‹y›‹same›ab‹y›", false),
  ]
  for (a, b, wanted) in cases { expect differ(a, b) == wanted and differ(b, a) == wanted }
}

test "text from outside can't hold a mark" {
  expect cleaned("a{marked(separator)}b") == "a\u{fffd}\u{fffd}\u{fffd}b"
  expect without_marks("a{marked(separator)}b") == "ab"
}

test "each mark is a byte of its own, which the wiki allows in no page" {
  expect (call_start + call_end + separator + hints).bytes.sorted() == [1, 2, 3, 4, 5, 6, 7, 8]
}

type Piece = a | b | x | y

// Writes the pieces with these texts for x and y.
fn written(pieces: [Piece], x: Str, y: Str) -> Text {
  pieces
    .map(piece => match piece {
      :a => "a"
      :b => "b"
      :x => "{x}"
      :y => "{y}"
    })
    .join("")
}

test "texts that differ in known text do so however they're filled in" (
  left: List<Piece>,
  right: List<Piece>,
) {
  unknown_x = marked("a")
  unknown_y = marked("a{unknown_x}b")
  (a, b) = (written(left, unknown_x, unknown_y), written(right, unknown_x, unknown_y))
  if not differ_in_known_text(a, b) { return }

  fillings = ["", "a", "b", "ab", "ba"]
  for x in fillings {
    for y in fillings { expect written(left, x, y) != written(right, x, y) }
  }
}
