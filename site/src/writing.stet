// How text that people have typed is shown, whichever way its script runs.
import unicode

// For the `dir` of a paragraph that someone wrote. `dir="auto"` would also go by things that aren't
// letters, and so would start an Arabic message from the left if it began with a flag.
pub fn direction(text: Str) -> Literal {
  if is_right_to_left(text) { "rtl" } else { "ltr" }
}

fn is_right_to_left(text: Str) -> Bool {
  for c in text.chars {
    if unicode.is_letter(c) { return is_in_right_to_left_block(c) }
  }

  false
}

// Unicode keeps these blocks for Arabic, Hebrew and the other scripts that run that way.
fn is_in_right_to_left_block(c: Char) -> Bool {
  c is '\u{590}'..='\u{8FF}' | '\u{FB1D}'..='\u{FDFF}' | '\u{FE70}'..='\u{FEFF}'
    | '\u{10800}'..='\u{10FFF}' | '\u{1E800}'..='\u{1EFFF}'
}
