// Names go into sentences that other people read, such as a clash or a line of the history. This
// isn't part of a name's type, since a register that was saved with any other name has to open.
import error
import unicode

pub fn refuse_unreadable(name: Str) {
  claim succeeds == is_readable(name)

  if not is_readable(name) {
    fail error.bad_request("That name has hidden characters in it. Type it again.")
  }
}

// Whether it shows as something, and can't break or reverse the text around it.
pub fn is_readable(name: Str) -> Bool {
  var shows = false
  for character in name.chars {
    if character.is_unsafe_to_print() { return false }
    if leaves_a_mark(character) { shows = true }
  }

  shows
}

const blank_braille: Char = '\u{2800}'

fn leaves_a_mark(character: Char) -> Bool {
  unicode.is_printable(character)
    and not unicode.is_default_ignorable(character)
    and not character.is_space()
    and character != blank_braille
}
