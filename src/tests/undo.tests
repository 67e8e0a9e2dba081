// `u`, and its question about a match whose entries have left the files.
import server/scenarios { HostProcess, becomes_true, read_file, run_command, write_file }
import ../book { Match }
import ../helpers { entry, saved_earlier }
import ../main { open, open_and_match, press, quit, screen, with_files }
import ../view { Desk }
import ./exports { acme }
import ./keys_and_words { ctrl_c, down, left, nothing_fits, undo_question, up, words_of }

test "an invoice that's paid twice is offered again only after an undo" with view {
  var desk = Desk.with_sample()
  expect desk.press(down.repeat(5) + "\r" + down).contains("Nothing fits exactly.")
  expect desk.press("\r").contains("no invoices are picked")
  expect desk.press("u").contains("Nothing to undo here.")
  expect desk.press(up + "u").contains("Undid the match of R-06")
  expect desk.press(down + "\r").contains("Matched R-07")
  expect desk.app.book.matches.keys() == ["R-07"]
}

test "Enter after an undo makes the same match again" with view {
  var desk = Desk.with_sample()
  _ = desk.press(down + left + "\ru\r")
  expect desk.settled() == ["INV-1040", "INV-1052"]
}

test "an undone match that the search doesn't list stays ticked by hand" with view {
  // Hundreds of threes fit, and the search stops long before the last of them.
  var desk = Desk.new(List.filled_by(30, at => entry("I{at}", 5)), [entry("R", 15)], near: 0)
  expect desk.press("c/I21\r /I25\r /I29\r \ru").contains("Picking by hand.")
  expect desk.press("\r").contains("Matched R") and desk.settled() == ["I21", "I25", "I29"]
}

fn answer_no(process: HostProcess, key: Str) {
  process.type_text(key)
  expect becomes_true(30s, () => not screen(process).contains(undo_question))
  expect screen(process).contains("R1: 100.00") and screen(process).contains("Matched to the cent.")
}

test "u asks first if the match's invoice has left its file, and only y undoes it" with scenarios {
  with_files(acme, () => {
    quit(open_and_match())
    saved = read_file("matches.json")
    write_file("in.csv", acme.invoices.replace("A,Acme,2026-03-01,100.00\n", ""))

    later = open()
    for key in ["u", down] {
      press(later, "u", undo_question)
      expect words_of(screen(later)).contains("A is no longer in the file of invoices")
      expect words_of(screen(later)).contains("can't be made again")
      answer_no(later, key)
      expect read_file("matches.json") == saved
    }

    press(later, "uy", nothing_fits)
    expect screen(later).contains("R1: 100.00")
  })
}

test "u asks first if the receipt has left its file" with scenarios {
  with_files(acme, () => {
    quit(open_and_match())
    write_file("paid.csv", acme.receipts.replace("R1,Acme,2026-03-10,100.00\n", ""))

    second = open()
    press(second, "u", undo_question)
    expect words_of(screen(second)).contains("R1 is no longer in the file of receipts")
    expect words_of(screen(second)).contains("100.00 will be in no later session or report")
    answer_no(second, "\x1b")
    quit(second)

    third = open()
    press(third, "", "Matched to the cent.")
    press(third, "uy", "Undid the match of R1")
    expect run_command("in.csv paid.csv --report").stdout.contains("A  Acme  2026-03-01  100.00")
  })
}

test "u doesn't ask about a match whose entries have only changed" with scenarios {
  with_files(acme, () => {
    quit(open_and_match())
    write_file("in.csv", acme.invoices.replace("100.00", "110.00"))

    later = open()
    press(later, "", "CHANGED")
    press(later, "u", "Undid the match of R1")
  })
}

test "Ctrl-C quits at the question, and keeps the match" with view {
  matched = Match { receipt: entry("R", 5), items: [entry("A", 5)] }
  var desk = Desk.new([], [matched.receipt], book: saved_earlier(matched), near: 0)
  expect desk.press("u").contains("Undo this match?")
  _ = desk.press(ctrl_c)
  expect desk.session.has_quit() and helpers.load("work")?.matches.has("R") == true
}
