// Two windows that share a work file, and how each takes in the other's work.
import io
import server/scenarios { read_file, remove_file }
import ../main {
  open, open_and_match, open_and_part_pay, open_before_undo, press, printed_report, screen,
  with_files,
}
import ../view { Desk }
import ./exports { acme, ann, uneven }
import ./keys_and_words { down, nothing_fits, r1_has_gone }

test "two windows can't settle the same invoice" with scenarios {
  with_files(ann, () => {
    (first, second) = (open(), open())
    press(second, "n", "B C")
    press(first, "\r", "Matched R1")
    press(second, "\r", "Not done: B is already settled.")
    expect screen(second).contains("Nothing fits exactly.")
  })
}

test "a save is refused if another window has lowered or raised a balance" with scenarios {
  with_files(uneven, () => {
    second = open()
    first = open_and_part_pay()
    saved = read_file("matches.json")
    press(second, "wf", "Not done: the balance of A is now 40.00.")
    expect read_file("matches.json") == saved

    press(second, down + down, "1 ticked: 40.00")
    press(first, "u", "Undid the match of R2")
    press(second, "\r", "Not done: the balance of A is now 100.00.")
    expect printed_report().contains("A  Acme  2026-03-01  100.00\n")
  })
}

test "a report lists what another window has undone" with scenarios {
  with_files(acme, () => {
    second = open_before_undo()
    press(second, "r", "Unmatched receipts: 3, totaling 490.00")
    expect screen(second).lines()[1].contains(r1_has_gone)
    expect screen(second).contains("Open invoices and credit notes: 3, totaling 390.00")
  })
}

test "a verdict counts what another window has undone" with scenarios {
  with_files(acme, () => {
    second = open_before_undo()
    press(second, down, "R2: 350.00")
    expect screen(second).contains("Only one combination fits exactly.")
    expect screen(second).contains(r1_has_gone)
    expect screen(second).contains("● A ") and screen(second).contains("● B ")
  })
}

test "a verdict leaves out what another window has matched" with scenarios {
  with_files(acme, () => {
    second = open()
    _ = open_and_match()
    press(second, down, "R2: 350.00")
    expect screen(second).contains("✓ R1") and screen(second).contains(nothing_fits)
    expect not screen(second).contains("gone")
  })
}

test "a click or the wheel takes in the work file, as the arrows do" with view {
  var first = Desk.with_sample(), second = Desk.with_sample()
  _ = second.press("")
  _ = first.press("\r")
  _ = second.press(each("\x1b[<0;10;5M\x1b[<0;10;5m", "\x1b[<65;10;5M", "\x1b[F"))
  expect second.app.receipt_row > 0 and second.settled() == first.settled()
}

test "r keeps the ticks if the work file has been rewritten with the same matches" with view {
  var desk = Desk.with_sample()
  expect desk.press("\r" + down + "c ").contains("Picking by hand.")
  before = desk.press("")
  io.save("work", io.read_text("work") + "\n")
  expect desk.press("rr") == before
}

test "a window says so if a match was lost with the work file" with scenarios {
  with_files(acme, () => {
    second = open()
    first = open_and_match()
    remove_file("matches.json")
    press(second, down + down, "R3: 40.00")
    press(second, "\r", "Matched R3, and saved.")
    press(first, down, r1_has_gone)
    expect screen(first).contains("✓ R3") and not screen(first).contains("✓ R1")
  })
}

test "a save says so if the work file has lost a match" with view {
  var first = Desk.with_sample(), second = Desk.with_sample()
  _ = first.press("\r" + down)
  io.remove("work")
  expect second.press(down.repeat(5) + "\r").contains("Matched R-06")
  screen = first.press("\r")
  expect screen.contains("Matched R-02, and saved.") and first.app.book.matches.size == 2
  expect screen.contains("One match, R-01's, has gone")
}
