// What Enter accepts, and how it waits for the verdict.
import server/scenarios { HostProcess, read_file, wait }
import ../main { open, open_and_match_clear_cut, press, saved_matches, screen, with_files }
import ../view { Desk }
import ../work_file { WorkFile }
import ./exports { Exports, ann, header, month }
import ./keys_and_words { Haste, down, errands, one_fits, right, up, words_of }

const three_fit = "3 combinations fit exactly. The choice is yours."
const too_soon = "Not done: Enter came before the verdict was shown."

fn open_sample() -> HostProcess { open("--sample --work matches.json") }

fn matched_receipts() -> List<Text> { saved_matches().map(line => copy line.cut(':').0) }

test "browsing matches nothing, and Enter accepts the proposal that's showing" with view {
  var desk = Desk.with_sample()
  _ = desk.press(down.repeat(4) + up.repeat(3) + right)
  expect desk.settled().is_empty()
  expect desk.press("\r").contains("INV-1016 450.00 · INV-1028 300.00")
  expect desk.settled() == ["INV-1016", "INV-1028"]
}

test "a near miss can't be accepted" with view {
  var desk = Desk.with_sample()
  expect desk.press(down.repeat(2) + "\r").contains("the amounts have to agree to the cent")
  expect desk.settled().is_empty()
}

test "Enter names w and p when it refuses a difference, and leaves room for that difference"
    with view {
  var desk = Desk.with_sample(each((80, 13), (65, 16), (50, 16)))
  screen = words_of(desk.press(down.repeat(2) + "\r"))
  expect screen.contains("have to agree to the cent. w writes off, p part pays.")
  expect screen.contains("Nothing fits exactly.") and screen.contains("-2.50 NEAR MISS")
  expect words_of(desk.press("c\r")).ends_with("Not done: no invoices are picked.")
}

test "an Enter that's typed ahead doesn't choose among several fits, but a later one does"
    with scenarios {
  with_files(ann, () => {
    process = open_sample()
    press(process, each("n\r", down + "\r\r"), "R-02: 750.00")
    expect read_file("matches.json") is none
    expect screen(process).contains(three_fit) and screen(process).contains(too_soon)
    wait(1s)
    press(process, "\r", "Matched R-02, and saved.")
    expect saved_matches() == ["R-02: INV-1062"]
  })
}

test "an Enter that's typed ahead accepts an only fit" with scenarios {
  (keys, selected, matched) =
    each(("\rn\r", "R-02: 750.00", "R-01"), (down.repeat(4) + "\r", "R-05: 644.05", "R-05"))
  with_files(ann, () => {
    press(open_sample(), keys, selected)
    expect matched_receipts() == [matched]
  })
}

test "an Enter that comes too soon says why, and leaves room for the verdict" with view {
  var desk = Desk.with_sample(each((80, 13), (50, 16)))
  desk.work = WorkFile.new("gone/w.json")
  screen = words_of(desk.press_together(each("n\r", "\rn\r")))
  expect screen.contains("3 combinations fit exactly. The choice is yours.")
  expect screen.ends_with("Not done: Enter came before the verdict was shown.")
}

// R0 has one fit. The others have two, three, and too many to search.
test "whatever I type in one go, Enter matches only a receipt that has one fit" (haste: Haste)
    with scenarios {
  many = List.filled_by(12, at => "M{at},Cork,2026-03-01,10\n").join("")
  invoices = month.invoices + "H,Bolt,2026-03-09,30\n" + many
  rows = ["Acme,2026-04-01,45", "Bolt,2026-04-02,30", "Bolt,2026-04-03,100", "Cork,2026-04-04,40"]
  receipts = header + List.filled_by(4, at => "R{at},{rows[at]}\n").join("")
  with_files(Exports { invoices, receipts }, () => {
    process = open()
    keys = haste.map(((errand, _)) => errands[Int(errand) % errands.size] + "\r")
    process.type_text(keys.join("") + "q")
    expect process.wait_for_exit(10s) == 0
    expect matched_receipts().all(id => id == "R0")
  })
}

test "Enter doesn't accept what was the only fit once another window has added a second"
    with scenarios {
  with_files(month, () => {
    first = open_and_match_clear_cut()
    second = open()
    press(second, down + down, one_fits)
    press(first, down.repeat(4) + "u", "Undid the match of R5")
    press(second, "\r", "One match, R5's, has gone")
    expect saved_matches() == ["R1: A B N", "R2: C"]
    expect screen(second).contains("2 combinations fit exactly.")
    press(second, "\r", "Matched R3, and saved.")
  })
}
