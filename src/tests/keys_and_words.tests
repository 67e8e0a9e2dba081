// What the keys send, and how tests read the screen.

pub const up = "\x1b[A"
pub const down = "\x1b[B"
pub const right = "\x1b[C"
pub const left = "\x1b[D"
pub const ctrl_c = "\x03"

// The keys that tick only these of A, B, C and N, in the exports `uneven`.
pub fn ticking(ids: Str) -> Text {
  "c\x1b[H" + ["A", "B", "C", "N"].map(id => if ids.contains(id) { " " } else { "" }).join(down)
}

// None of these leaves a dialog open.
pub const errands = [
  "n",
  up,
  down,
  right,
  "\t",
  " ",
  "c",
  "v",
  "\r",
  "u",
  "ax",
  "wx",
  "rr",
  "??",
  "/\r",
]

// An errand, and how many milliseconds come before it. They add up to less than a second.
pub type Haste = List<(u8, Gap)> where it.size <= 5
pub type Gap = Int where 0 <= it <= 190

pub const nothing_fits = "Nothing fits exactly. Every combination was checked."
pub const one_fits = "Only one combination fits exactly."
pub const undo_question = "Undo this match?"
pub const r1_has_gone = "One match, R1's, has gone"

// What the screen says, wherever its lines break.
pub fn words_of(screen: Str) -> Text { screen.replace("│", " ").words().list().join(" ") }

// The tables may show on each side of a question, so other words can come between its own.
pub fn has_in_order(screen: Str, wanted: Str) -> Bool {
  var rest = words_of(screen)
  for word in wanted.words() { rest = copy (rest.cut_text(word).1 else return false) }
  true
}
