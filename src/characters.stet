// Deals with the characters that can't be seen, or can't be printed safely.
import unicode

// Pasted or joined text has characters that nobody can see, such as a byte-order mark. They mustn't
// change how it's read.
pub fn visible(text: Str) -> Text {
  var seen = Text()
  for char in text.chars {
    if not unicode.is_default_ignorable(char) { seen.push_char(char) }
  }

  seen
}

// A control character could move a printer or a terminal, so it's shown as a replacement mark. The
// invisible marks that set the direction of text are left out.
pub fn push_printable(edit text: Text, char: Char) {
  if not char.is_unsafe_to_print() {
    text.push_char(char)
  } else if not unicode.is_default_ignorable(char) {
    text.push_char('\u{fffd}')
  }
}
