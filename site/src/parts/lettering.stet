// How much room text takes, for the pictures that are laid out before it's drawn.
import unicode

// About how wide it is in a bold sans-serif font, in ems.
pub fn width(text: Str) -> F64 {
  var ems = 0.0
  for letter in unicode.graphemes(text) { ems += width_of_letter(letter) }
  ems
}

fn width_of_letter(letter: Str) -> F64 {
  if " ijlI.,'’/·".contains(letter) { return 0.28 }
  if "frt-()".contains(letter) { return 0.36 }
  if "mwMW".contains(letter) { return 0.9 }
  if letter.size == 1 {
    return if letter[0] is 'A'..='Z' { 0.72 } else { 0.58 }
  }

  // Chinese, Japanese, Korean and emoji take three bytes or more, and are square.
  if letter.size == 2 { 0.64 } else { 1.0 }
}
