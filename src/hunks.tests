import ./differences { Piece, Side, joined }
import ./origins { Filling }
import ./supplied { Value }
import ./tokens { Splitter }

// A run of pieces, which may be a function's result.
type Run { pieces: List<Piece>, is_result: Bool }

fn laid_out(runs: [Run]) -> Side {
  var text = "", fillings = List<Filling>()
  for run in runs {
    start = text.size
    text.add(joined(if run.is_result { run.pieces.first_items(3) } else { run.pieces }))
    if run.is_result and text.size > start {
      fillings.push(Filling { origin: :result(:uc), start, end: text.size })
    }
  }

  Side { text, fillings }
}

test "the hunks turn the old text into the new" (a: List<Run>, b: List<Run>, value: List<Piece>) {
  var splitter = Splitter([Value { name: "1", text: joined(value) }])
  (old_side, new_side) = (laid_out(a), laid_out(b))
  (some(old_tokens), some(new_tokens)) = (splitter.split(old_side), splitter.split(new_side))
    else panic("short texts are quick to split")
  (before, after) = (old_tokens.map(token => token.text), new_tokens.map(token => token.text))

  var rebuilt = "", copied = 0
  for hunk in align(old_tokens, new_tokens) {
    rebuilt.add(
      before[copied..hunk.old_start].join("") + after[hunk.new_start..hunk.new_end].join("")
    )
    copied = hunk.old_end
  }

  expect rebuilt + before[copied..].join("") == new_side.text
}
