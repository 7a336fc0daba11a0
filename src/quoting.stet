// Names come from the records, so they may hold anything.
import json

// Returns the name as a JSON string that's safe to print. `json.quote` alone leaves in characters
// that can reverse a line or command a terminal.
pub fn quoted(name: Str) -> Text {
  var text = ""
  for c in json.quote(name).chars {
    if c.is_unsafe_to_print() {
      for unit in "{c}".to_utf16() { text.add("\\u{Int(unit).hex(4)}") }
    } else {
      text.push_char(c)
    }
  }

  text
}
