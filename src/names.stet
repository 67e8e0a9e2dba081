// Says which ids are the same, and which customers are. Neither case nor a difference that can't be
// seen tells two apart.
import unicode

// The one spelling of an id. Each id that's read from any file has to go through this, since the
// book compares ids as they're spelled.
pub fn id(written: Str) -> Text { unicode.nfc(unicode.upper(key(written))) }

// Two names are the same if their keys are.
pub fn key(name: Str) -> Text { unicode.name_key(as_seen(name)) }

fn as_seen(text: Str) -> Text {
  var seen = ""
  for char in text.chars {
    if unicode.is_default_ignorable(char) { continue }
    seen.push_char(if char.is_space() { ' ' } else { char })
  }

  seen
}
