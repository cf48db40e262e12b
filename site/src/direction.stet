// Keeps the direction of the oracle's own words from spreading to the sentence round them.

// Words that run from right to left are isolated, as they would be in a <bdi>. Otherwise two such
// meanings in a list would change places.
pub fn set_apart(words: Str) -> Text {
  plain = without_controls(words)
  for c in plain.chars {
    if runs_leftward(c) { return "\u{2068}{plain}\u{2069}" }
  }

  plain
}

// An override, embedding or isolate could run on past the words, and the end of a paragraph would
// end their isolation early.
pub fn without_controls(words: Str) -> Text {
  var kept = ""
  for c in words.chars {
    match c {
      '\u{202a}'..='\u{202e}' | '\u{2066}'..='\u{2069}' => {}
      '\n' | '\r' | '\u{1c}'..='\u{1e}' | '\u{85}' | '\u{2029}' => kept.push(' ')
      else => kept.push_char(c)
    }
  }

  kept
}

// These are the right-to-left mark, and the blocks that Unicode keeps for such scripts.
fn runs_leftward(c: Char) -> Bool {
  c is '\u{200f}' | '\u{590}'..='\u{8ff}' | '\u{fb1d}'..='\u{fdff}' | '\u{fe70}'..='\u{fefc}'
    or c is '\u{10800}'..='\u{10fff}' | '\u{1e800}'..='\u{1efff}'
}
