// A name that's written from right to left draws the signs, numbers and names beside it into its
// own direction, which turns 2 × A − B into 2 × B − A. So every name goes into a longer text by
// `isolated`.

// Puts such a name between Unicode's marks for text that has a direction of its own, which don't
// show.
pub fn isolated(name: Str) -> Text {
  if name.chars.any(it => can_reverse(it)) { "\u{2068}{name}\u{2069}" } else { name }
}

// The blocks that Unicode keeps for right-to-left scripts, and the marks that only an old name has.
fn can_reverse(character: Char) -> Bool {
  character is '\u{590}'..='\u{8ff}' | '\u{fb1d}'..='\u{fdff}' | '\u{fe70}'..='\u{fefc}'
    | '\u{10800}'..='\u{10fff}' | '\u{1e800}'..='\u{1efff}' | '\u{200f}' | '\u{202a}'..='\u{202e}'
}

test "only a name that could reverse its neighbors is changed" {
  plain = each("Taxi", "7", "Café № 2", "港口", "👩\u{200d}🚒")
  expect isolated(plain) == plain
  name = each("מוניות", "Bus ماء", "٣", "ދިވެހި", "\u{fb2a}", "\u{fefb}", "\u{1e900}", "Taxi\u{202e}")
  expect isolated(name) == "\u{2068}{name}\u{2069}"
}
