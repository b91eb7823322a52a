// How text that people have typed is shown, whichever way its script runs.
import unicode

// For the `dir` of a paragraph that someone wrote. `dir="auto"` would also go by things that aren't
// letters, and so would start an Arabic message from the left if it began with a flag.
pub fn direction(text: Str) -> Literal {
  if is_right_to_left(text) { "rtl" } else { "ltr" }
}

// A name or a destination, made safe to put among other words. It reads in its own direction, and
// can't change theirs. These are characters and not a `<bdi>`, since a dialog or a title takes
// text.
pub fn isolated(typed: Str) -> Text {
  var kept = ""
  for c in typed.chars {
    match c {
      // An embedding, an override or an isolate of its own could end ours, or outlast it.
      '\u{202A}'..='\u{202E}' | '\u{2066}'..='\u{2069}' => {}

      // So could the end of a paragraph.
      '\n' | '\r' | '\u{1C}'..='\u{1E}' | '\u{85}' | '\u{2029}' => kept.push(' ')
      else => kept.push_char(c)
    }
  }

  // ASCII runs the page's way, and is left plain for those who search it or copy it.
  if kept.bytes.all(byte => byte < 128) { return kept }
  start = if is_right_to_left(kept) { right_to_left_isolate } else { left_to_right_isolate }
  "{start}{kept}{end_of_isolate}"
}

const left_to_right_isolate = "\u{2066}"
const right_to_left_isolate = "\u{2067}"
const end_of_isolate = "\u{2069}"

fn is_right_to_left(text: Str) -> Bool {
  for c in text.chars {
    if unicode.is_letter(c) { return is_in_right_to_left_block(c) }
  }

  false
}

// Unicode keeps these blocks for Arabic, Hebrew and the other scripts that run that way.
fn is_in_right_to_left_block(c: Char) -> Bool {
  c is '\u{590}'..='\u{8FF}' | '\u{FB1D}'..='\u{FDFF}' | '\u{FE70}'..='\u{FEFF}'
    | '\u{10800}'..='\u{10FFF}' | '\u{1E800}'..='\u{1EFFF}'
}
