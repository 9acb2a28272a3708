// A queue's name is all that ties a row of the plan to that queue, so names go by how they look.
import unicode

// Returns the name as a table shows it, on one line and safe to send to a terminal.
pub fn printed(name: Str) -> Text { unicode.format_table([[name]], []).trim_suffix("\n") }

// Returns the same text for names that differ only in invisible characters, in their kinds of
// space, in the spaces around them, or in how an accent is typed.
pub fn appearance(name: Str) -> Text {
  var visible = ""
  for char in printed(name).chars {
    if unicode.is_default_ignorable(char) { continue }
    visible.push_char(if char.is_space() { ' ' } else { char })
  }

  unicode.nfc(visible.trim())
}
