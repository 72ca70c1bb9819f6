// A call that can't be worked out here stays in the expanded text as it's written, between two
// marks. The marks are control characters, which the wiki allows in no page.

pub fn marked(written: Str) -> Text { "\u{1}{written}\u{2}" }
pub fn is_known(text: Str) -> Bool { not text.contains("\u{1}") }
pub fn without_marks(text: Str) -> Text { text.replace("\u{1}", "").replace("\u{2}", "") }

// Replaces any marks in text from outside, as the wiki does when it saves a page.
pub fn cleaned(text: Str) -> Text {
  text.replace("\u{1}", "\u{fffd}").replace("\u{2}", "\u{fffd}")
}
