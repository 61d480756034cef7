// Characters that can't be seen, and often come along with text that's copied from beside Arabic
// script. They stay in a poem, but its lines are read as if they weren't there.
import unicode

fn is_unseen(char: Char) -> Bool {
  char is '\u{ad}' | '\u{61c}' | '\u{200b}'..='\u{200f}' | '\u{202a}'..='\u{202e}'
    or char is '\u{2060}' | '\u{2066}'..='\u{2069}' | '\u{feff}'
}

pub fn strip(text: Str) -> Text {
  if text.bytes.is_ascii() { return text }
  var kept = ""
  for char in text.chars {
    if not is_unseen(char) { kept.push_char(char) }
  }

  kept
}

// Where the bytes `start..end` of `strip(text)` are in the text itself. There's at least one.
pub fn unstripped_range(text: Str, start: Size, end: Size) -> (Size, Size) {
  var offsets = List<Size>()  // one for each byte that's kept
  for (at, char) in unicode.char_indices(text) {
    if is_unseen(char) { continue }
    for offset in at..at + char.utf8_size() { offsets.push(offset) }
  }

  (offsets[start], offsets[end - 1] + 1)
}
