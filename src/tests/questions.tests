// What the questions of `w`, `p` and `a` have in common. small_screens.tests checks that they fit.
import io
import server/scenarios { read_file }
import ../main { has_drawn, open, open_and_part_pay, press, with_files }
import ../view { Desk }
import ./exports { acme, uneven }
import ./keys_and_words { ctrl_c, down, left, right, ticking, up }

test "w and p say why they can't" with view {
  (key, job) = each(("w", "write off"), ("p", "part pay"))
  (keys, why) = each(
    ("", "there's no difference"),
    ("c", "nothing is ticked"),
    ("\r", "R-01 is already matched"),
  )
  var desk = Desk.with_sample()
  _ = desk.press(keys)
  writes = Fs.changes_tried
  expect desk.press(key).contains("Can't {job}: {why}") and desk.app.dialog is none
  _ = desk.press("fy")
  expect Fs.changes_tried == writes

  var empty = Desk.new([], [])
  expect empty.press(key).contains("Can't {job}: there's no receipt.")
}

test "w and p save nothing when they say that they can't" with scenarios {
  with_files(uneven, () => {
    process = open_and_part_pay()
    saved = read_file("matches.json")
    press(process, down + ticking("AC") + "p", "no ticked balance is greater than the 45.00")
    for (ids, why) in [("A", "there's no difference"), ("", "nothing is ticked")] {
      press(process, ticking(ids) + "w", "Can't write off: {why}")
      press(process, "p", "Can't part pay: {why}")
    }

    expect read_file("matches.json") == saved
  })
}

// The keys that none of `w`, `p` and `a` offers, and pastes of some that they do.
const other_keys: List<Text> = [
  up,
  down,
  "\r",
  " ",
  "\t",
  "\x1b",
  "q",
  "u",
  "c",
  "n",
  "r",
  "w",
  "p",
  "a",
  "F",
  "Y",
  "\x1bf",
  "\x1by",
  "\x1b[200~f\x1b[201~",
  "\x1b[200~y\x1b[201~",
]

const click_and_wheel = "\x1b[<0;10;3M\x1b[<0;10;3m\x1b[<65;10;3M"

test "any other key cancels w, p or a and does nothing else, but Ctrl-C quits" with view {
  (opener, title, others) = each(
    ("w", "Write off the difference?", [left, right, "y"]),
    ("p", "Take a part payment?", ["f", "d", "o"]),
    ("a", "Match the clear-cut receipts?", [left, right, "f"]),
  )
  var desk = Desk.with_sample()
  before = desk.press(down.repeat(2) + "c " + down + " ")
  for key in other_keys + others.map(key => copy key) {
    expect desk.press(opener + click_and_wheel).contains(title)
    expect desk.press(key) == before and not desk.session.has_quit()
  }

  _ = desk.press(opener + ctrl_c)
  expect desk.session.has_quit() and not io.exists("work")
}

test "an amount is drawn before it's saved, even if the keys arrive together" with scenarios {
  (keys, shown) =
    each(("wf", "2.50 short on R1."), ("py", "247.50 is paid"), ("p{right}y", "97.50 is paid"))
  with_files(uneven, () => {
    process = open()
    press(process, keys, "Matched R1")
    expect has_drawn(process, shown)
  })
}

test "a's question is drawn before a y that's typed ahead answers it" with scenarios {
  with_files(acme, () => {
    process = open()
    press(process, each("ay", "axay", "{down}ay"), "Matched 2 receipts, and saved.")
    expect has_drawn(process, "3 receipts, totaling 490.00.")
  })
}

// This tries every key, so that it also covers a question that's added later.
test "whichever keys ask a question and save its answer, they're read apart" with view {
  keys: List<Text> = List.filled_by(95, at => "{Char(u8(' ' + at))}") + ["\r"]
  var near_miss = Desk.with_sample(), pairs = List<Text>()
  _ = near_miss.press(down.repeat(2))
  for opener in keys {
    var asked = copy near_miss
    _ = asked.press(opener)
    if asked.app.dialog is none { continue }
    for answer in keys {
      var answered = copy asked
      _ = answered.press(answer)
      if io.exists("work") { pairs.push(opener + answer) }
      io.remove("work")
    }
  }

  expect ["ay", "py", "wd", "wf", "wo"].all(known => pairs.has(known))
  for pair in pairs { expect view.question_breaks.piece_size(pair) == 1 }
}
