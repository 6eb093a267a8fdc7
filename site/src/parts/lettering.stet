// How much room text takes, for the pictures that are laid out before it's drawn.
import unicode

// About how wide it is in a bold sans-serif font, in ems.
pub fn width(text: Str) -> F64 {
  var ems = 0.0
  for letter in unicode.graphemes(text) { ems += width_of_letter(letter) }
  ems
}

fn width_of_letter(letter: Str) -> F64 {
  if letter is "’" | "·" { return 0.28 }

  // The first byte in UTF-8 tells alphabets from Chinese, Japanese, Korean and emoji.
  match letter[0] {
    ' ' | 'i' | 'j' | 'l' | 'I' | '.' | ',' | '\'' | '/' => 0.28
    'f' | 'r' | 't' | '-' | '(' | ')' => 0.36
    'm' | 'w' | 'M' | 'W' => 0.9
    'A'..='Z' => 0.72
    0x00..=0x7f => 0.58
    0x80..=0xe1 => 0.64
    else => 1.0
  }
}
