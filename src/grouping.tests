import ./differences { between_texts }

test "pages share a group even if their own text blurs where the change is" {
  texts = [("A, b. 1, x", "A, x"), ("B, b. 1 y", "B y"), ("1, b. 1", "1"), ("C red", "C")]
  forward = group(texts.map(((long, short)) => between_texts(long, short, [])))
  expect forward.map(found => (found.change, found.pages))
    == [(Change.text(", b. 1", ""), [0, 1, 2]), (Change.text(" red", ""), [3])]
  backward = group(texts.map(((long, short)) => between_texts(short, long, [])))
  expect backward.map(found => (found.change, found.pages))
    == [(Change.text("", ", b. 1"), [0, 1, 2]), (Change.text("", " red"), [3])]
}
