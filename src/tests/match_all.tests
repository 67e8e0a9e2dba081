// `a`, which matches all the clear-cut receipts.
import io
import random
import server/scenarios { HostProcess, becomes_true, read_file, write_file }
import ../helpers { entry }
import ../main {
  open, open_and_match_clear_cut, press, printed_report, quit, saved_matches, screen, with_files,
}
import ../money { Money }
import ../view { Desk }
import ./exports { Exports, header, month, single }
import ./keys_and_words { down, one_fits, words_of }

const clear_cut_question = "Match the clear-cut receipts?"
const first_three: List<Text> = ["R1: A B N", "R2: C", "R5: D"]

fn cancel_clear_cut(process: HostProcess, key: Str) {
  process.type_text(key)
  expect becomes_true(30s, () => not screen(process).contains(clear_cut_question))
  expect read_file("matches.json") is none
}

test "a asks about the clear-cut receipts, and y matches each to its one fit" with scenarios {
  with_files(month, () => {
    process = open()
    press(process, "a", "3 receipts, totaling 445.00.")
    cancel_clear_cut(process, down)
    expect screen(process).contains("R1: 330.00")

    press(process, "ay", "Matched 3 receipts, and saved.")
    expect saved_matches() == first_three and not screen(process).contains("couldn't")
    expect printed_report().contains("receipts: 2, totaling 597.50")
      and printed_report().contains("notes: 3, totaling 630.00")
  })
}

test "a receipt that those matches make clear-cut waits for the next a" with scenarios {
  with_files(month, () => {
    process = open_and_match_clear_cut()
    press(process, down + down, one_fits)
    press(process, "a", "1 receipt, totaling 100.00.")
    press(process, "y", "Matched 1 receipt, and saved.")
    saved = read_file("matches.json")
    press(process, "a", "No receipt is clear-cut.")
    press(process, "y" + down, "R4: 497.50")
    expect read_file("matches.json") == saved
    expect saved_matches() == ["R1: A B N", "R2: C", "R3: F", "R5: D"]
    expect printed_report().contains("receipts: 1, totaling 497.50")
      and not printed_report().contains("Write-offs")
  })
}

test "a's matches are resumed, and u undoes one at a time" with scenarios {
  with_files(month, () => {
    quit(open_and_match_clear_cut())
    later = open()
    press(later, down + "u", "Undid the match of R2")
    expect saved_matches() == ["R1: A B N", "R5: D"]
    expect printed_report().contains("C  Acme  2026-03-04   45.00")
    press(later, "a", "2 receipts, totaling 145.00.")
  })
}

test "a goes by the fits and not the ticks, and the selected receipt stays selected"
    with scenarios {
  with_files(month, () => {
    process = open()
    press(process, down + down + "c\x1b[H" + down + " ", "1 ticked: 30.00")
    press(process, "a", clear_cut_question)
    cancel_clear_cut(process, "x")
    expect screen(process).contains("● E ") and screen(process).count("●") == 1

    press(process, "ay", "Matched 3 receipts, and saved.")
    expect saved_matches() == first_three and screen(process).contains("R3: 100.00")
    expect printed_report().contains("E  Bolt  2026-03-06   30.00")
  })
}

test "a settles a part-paid invoice's balance" with scenarios {
  with_files(month, () => {
    write_file("paid.csv", month.receipts + "R6,Cork,2026-03-15,2.50\n")
    process = open()
    press(process, down.repeat(3), "R4: 497.50")
    press(process, "\r", "agree to the cent. w writes off, p part pays.")
    press(process, "p", "497.50 is paid and 2.50 is left on G.")
    press(process, "y", "Matched R4, and saved.")
    press(process, "a", "4 receipts, totaling 447.50.")
    press(process, "y", "Matched 4 receipts, and saved.")
    press(process, down + down, "G 2.50 of 500.00")
    expect printed_report().lines().last_items(3) == [
      "Open invoices and credit notes: 2, totaling 130.00",
      "  E  Bolt  2026-03-06   30.00",
      "  F  Bolt  2026-03-07  100.00",
    ]
  })
}

test "a leaves a search that's cut short, but counts the selected receipt once d finds one fit"
    with view {
  var rng = random.new(1)
  invoices = List.filled_by(38, at => entry("I{at}", Money.units(rng.between(1, 1 << 44))))
  var desk = Desk.new(invoices, [entry("R", invoices[..18].sum(item => item.amount))])
  screen = desk.press("a")
  expect screen.contains("One fit was found, but") and screen.contains("No receipt is clear-cut.")
  expect desk.press("d").contains("Only one combination fits exactly.")
  expect desk.press("ay").contains("Matched 1 receipt, and saved.")
}

test "y says how many receipts it couldn't match, and names one" with view {
  (count, words) =
    each((2, "1 couldn't be matched: R1."), (3, "2 couldn't be matched, including R1."))
  receipts = List.filled_by(count, at => entry("R{at}", 5))
  var desk = Desk.new([entry("A", 5)], receipts, each((80, 13), (50, 16)))
  expect desk.press("a").contains("{count} receipts, totaling {5 * count}.00.")
  expect words_of(desk.press("y")).contains("╯ Matched 1 receipt, and saved. {words} u undo")
  expect desk.app.book.matches.keys() == ["R0"]
}

test "y leaves a counted receipt that another window has given a second fit" with scenarios {
  with_files(month, () => {
    first = open_and_match_clear_cut()
    second = open()
    press(second, "a", "1 receipt, totaling 100.00.")
    press(first, down.repeat(4) + "u", "Undid the match of R5")
    press(second, "y", "Matched 0 receipts. 1 couldn't be matched: R3.")

    // R5 is clear-cut now, but the question didn't count it.
    expect saved_matches() == ["R1: A B N", "R2: C"]
    expect screen(second).contains("One match, R5's, has gone")
  })
}

test "a batch that can't be saved makes no match, and can be tried again" with view {
  rows = [entry("A", 5), entry("B", 7)]
  var desk = Desk.new(rows, rows)
  Fs.free_bytes = 0
  expect desk.press("ay").contains("Saving failed") and desk.settled().is_empty()
  Fs.free_bytes = 1 << 20
  io.save("work", "oops")
  expect desk.press("ay").contains("Not done, as the work file is damaged")
  expect desk.settled().is_empty() and io.read_text("work") == "oops"
  io.remove("work")
  expect desk.press("ay").contains("Matched 2 receipts, and saved.")
}

test "a takes an invoice dated after its receipt, and a dropped receipt isn't flagged"
    with scenarios {
  with_files(Exports { ..single, invoices: header + "A,Acme,2026-06-01,100.00\n" }, () => {
    process = open()
    expect screen(process).contains("a single invoice, but A is dated after the receipt")
    press(process, "a", "1 receipt, totaling 100.00.")
    press(process, "y", "Matched 1 receipt, and saved.")
    write_file("paid.csv", header)
    expect printed_report().lines()
      == ["Unmatched receipts: none", "", "Open invoices and credit notes: none"]
  })
}
