// What the keys send, and how tests read the screen.

pub const up = "\x1b[A"
pub const down = "\x1b[B"
pub const right = "\x1b[C"
pub const left = "\x1b[D"
pub const ctrl_c = "\x03"

pub const nothing_fits = "Nothing fits exactly. Every combination was checked."
pub const one_fits = "Only one combination fits exactly."

// What the screen says, wherever its lines break.
pub fn words_of(screen: Str) -> Text { screen.replace("│", " ").words().list().join(" ") }

// The tables may show on each side of a question, so other words can come between its own.
pub fn has_in_order(screen: Str, wanted: Str) -> Bool {
  var rest = words_of(screen)
  for word in wanted.words() { rest = copy (rest.cut_text(word).1 else return false) }
  true
}
