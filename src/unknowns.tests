fn differ(a: Str, b: Str) -> Bool {
  surely_differ(
    a.replace("‹", "\u{1}").replace("›", "\u{2}"),
    b.replace("‹", "\u{1}").replace("›", "\u{2}"),
  )
}

test differ {
  "a", "b"                   => true
  "‹x›a‹y›", "‹x›b‹y›"       => true
  "a‹x›", "b‹y›"             => true
  "‹x›a", "‹y›b"             => true
  "a.", "a in ‹year›."       => true
  "a‹x›", "a‹x›"             => false
  "a‹x›b", "a‹y›b"           => false
  "a‹‹x›1‹x››", "a‹‹x›2‹x››" => false
  "a2b", "a‹1+1›b"           => false
  "ab", "a‹x›b"              => false
}

test "text from outside can't hold a mark" {
  expect cleaned("a{marked(separator)}b") == "a\u{fffd}\u{fffd}\u{fffd}b"
  expect without_marks("a{marked(separator)}b") == "ab"
}

type Piece = a | b | x | y

// Writes the pieces with these texts for x and y.
fn written(pieces: [Piece], x: Str, y: Str) -> Text {
  pieces
    .map(piece => match piece {
      :a => "a"
      :b => "b"
      :x => "{x}"
      :y => "{y}"
    })
    .join("")
}

test "texts that surely differ do so however they're filled in" (
  left: List<Piece>,
  right: List<Piece>,
) {
  unknown_x = marked("a")
  unknown_y = marked("a{unknown_x}b")
  if not surely_differ(written(left, unknown_x, unknown_y), written(right, unknown_x, unknown_y)) {
    return
  }

  fillings = ["", "a", "b", "ab", "ba"]
  for x in fillings {
    for y in fillings { expect written(left, x, y) != written(right, x, y) }
  }
}
