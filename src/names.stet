// A queue's name is all that ties a row of the plan to that queue, so names go by how they look.
import unicode

// Returns the name as a table shows it, on one line and safe to send to a terminal.
pub fn printed(name: Str) -> Text { unicode.format_table([[name]], []).trim_suffix("\n") }

// Leaves out the invisible characters, and makes each kind of space a plain one. A CR stays, since
// it may have been meant to end a line.
pub fn visible(text: Str) -> Text {
  var seen = ""
  for char in text.chars {
    if unicode.is_default_ignorable(char) { continue }
    seen.push_char(if char.is_space() and char != '\r' { ' ' } else { char })
  }

  seen
}

// Returns the same text for names that differ only in invisible characters, in their kinds of
// space, in the spaces around them, or in how an accent is typed.
pub fn appearance(name: Str) -> Text { unicode.nfc(visible(printed(name)).trim()) }
