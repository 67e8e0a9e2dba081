// Says which ids are the same, and which customers are. Neither case nor a difference that can't be
// seen tells two apart. Customers' names have a few more differences that don't count.
import unicode

// Without its case, İ is an i with this after it.
const dot_above = '\u{307}'

// The one spelling of an id. Each id that's read from any file has to go through this, since the
// book compares ids as they're spelled.
pub fn id(written: Str) -> Text { unicode.nfc(unicode.upper(folded(written))) }

// Two customers are the same if their names' keys are.
pub fn key(name: Str) -> Text { unicode.nfc(simplified(unicode.nfd(folded(name)))) }

// The name has to be folded already, with its accents apart from their letters.
fn simplified(name: Str) -> Text {
  var kept = "", base = ' '
  for char in name.chars {
    if unicode.category(char) is :nonspacing_mark {
      if not is_ignored_on(base, char) { kept.push_char(char) }
    } else if not (char == ' ' and kept.ends_with(" ")) {
      base = match char {
        'ı' => 'i'
        '’' => '\''
        else => char
      }

      kept.push_char(base)
    }
  }

  kept
}

fn is_ignored_on(base: Char, mark: Char) -> Bool {
  if base == 'i' { mark == dot_above } else { unicode.script(base) is :greek }
}

// The text without its case, or any difference that can't be seen.
pub fn folded(text: Str) -> Text { unicode.name_key(as_seen(text)) }

fn as_seen(text: Str) -> Text {
  var seen = ""
  for char in text.chars {
    if unicode.is_default_ignorable(char) { continue }
    seen.push_char(if char.is_space() { ' ' } else { char })
  }

  seen
}
