// Saving and resuming in one window, and what happens when a save fails.
import io
import server/scenarios { power_loss, read_file, write_file }
import ../main { open, open_and_match, press, screen, with_files }
import ../view { Desk }
import ./exports { acme, ann }
import ./keys_and_words { down }

test "work is resumed, however the last session ended" with scenarios {
  with_files(ann, () => {
    first = open()
    press(first, "\r", "Matched R1, and saved.")
    first.signal(each(:term, :kill))
    _ = first.wait_for_exit(10s)

    second = open()
    press(second, "", "Matched to the cent.")
    press(second, "n", "Nothing fits exactly.")
  })
}

test "a match or an undo that's been shown outlasts a power cut" with scenarios {
  with_files(ann, () => {
    press(open(), "\r", "Matched R1, and saved.")
    power_loss()

    second = open()
    press(second, "", "Matched to the cent.")
    press(second, "u", "Undid the match of R1, and saved.")
    power_loss()

    press(open(), "", "Only one combination fits exactly.")
  })
}

test "a match that can't be saved isn't made, and can be tried again" with view {
  var desk = Desk.with_sample()
  Fs.free_bytes = 0
  expect desk.press("\r").contains("Saving failed") and desk.settled().is_empty()
  Fs.free_bytes = 1 << 20
  expect desk.press("\r").contains("Matched R-01, and saved.")
}

test "a work file that's damaged during a session is left as it is, and nothing more is matched"
    with view {
  var desk = Desk.with_sample()
  _ = desk.press("\r")
  before = desk.settled()
  io.save("work", "shopping list")
  expect desk.press(each("n\r", "u")).contains("Not done, as the work file is damaged")
  expect desk.settled() == before and io.read_text("work") == "shopping list"
}

test "with a damaged work file, a window goes on, and says that it may be out of date"
    with scenarios {
  with_files(acme, () => {
    first = open_and_match()
    write_file("matches.json", "oops")
    press(first, down, "R2: 350.00")
    expect screen(first).contains("✓ R1") and screen(first).contains("may be out of date")
    press(first, "r", "Unmatched receipts: 2")
    expect screen(first).lines()[1].contains("may be out of date")
    expect read_file("matches.json") == "oops"
  })
}
