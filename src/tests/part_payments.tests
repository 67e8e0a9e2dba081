// `p`, and the balances that it leaves.
import io
import server/scenarios { write_file }
import ../book { Match }
import ../helpers { book_with, entry, part_of }
import ../main { open, open_and_part_pay, press, printed_report, quit, screen, with_files }
import ../open_items { OpenItem }
import ../view { Desk }
import ./exports { uneven }
import ./keys_and_words { down, left, one_fits, right, ticking, undo_question, up, words_of }

test "p offers the last invoice that's greater than the shortfall, and the arrows go round them"
    with view {
  invoices = [entry("A", 30), entry("B", 10), entry("C", 10.01), entry("D", 40), entry("N", -20)]
  var desk = Desk.new(invoices, [entry("R", 60.01)])

  // They're ticked from the bottom up, which makes no difference.
  expect desk.press("c\x1b[F " + (up + " ").repeat(4) + "p")
    .contains("30.00 is paid and 10.00 is left on D.")
  expect desk.press(right).contains("20.00 is paid and 10.00 is left on A.")
  expect desk.press(left).contains("left on D.")
  expect desk.press(left).contains("0.01 is paid and 10.00 is left on C.") and not io.exists("work")
  expect desk.press("y").contains("C 0.01 of 10.01") and desk.settled() == ["A", "B", "D", "N"]
  expect open_items.of_customer("Ann", desk.app.ledger.value, desk.app.book.value)
    == [OpenItem { entry: entry("C", 10.01), balance: 10 }]
}

test "p offers each invoice that can keep the shortfall, and w can settle the rest" with scenarios {
  with_files(uneven, () => {
    process = open()
    press(process, down.repeat(3) + ticking("ABCN") + "p", "175.00 is paid and 75.00 is left on B.")
    press(process, right, "25.00 is paid and 75.00 is left on A.")
    press(process, right, "175.00 is paid and 75.00 is left on B.")
    press(process, "y", "Matched R4")
    expect printed_report().lines().last_items(2) == [
      "Open invoices and credit notes: 1, totaling 75.00",
      "  B  Acme  2026-03-02  75.00 left of 250.00, part paid",
    ]

    press(process, up + up + ticking("B") + "wd", "Matched R2")
    expect printed_report().contains("credit notes: none")
      and printed_report().contains("discount  15.00 short")
  })
}

test "p splits neither a receipt nor a credit note" with view {
  var desk = Desk.new([entry("N", -20)], [entry("R", -15), entry("S", -25)])
  expect desk.press("c p").contains("Can't part pay: the receipt is 5.00 over.")
  expect desk.press("\t" + down + "c p").contains("Can't part pay: no ticked balance is greater")
}

test "a part-paid invoice is marked and shows its balance, ticked or not, and / finds that"
    with view {
  size = each((50, 16), (80, 24), (200, 50))
  (a, receipts) = (entry("A", 100), [entry("R", 60), entry("S", 30)])
  var desk = Desk.new([entry("B", 7), a], receipts, size, book_with(part_of(a, "R", 60)), near: 0)
  screen = desk.press("")
  expect screen.contains("A 60.00 of 100.00") and screen.contains("◐ 40.00")
  expect not screen.contains("●") and screen.count("✓") == 1

  ticked = desk.press(down + "c/{each("40.00", "100.00")}\r ")
  expect ticked.contains("● A") and ticked.contains("◐ 40.00")
  expect ticked.contains("1 ticked: 40.00   Difference: -10.00")
  expect desk.press("wo").contains("A 40.00 of 100.00") and desk.settled() == ["A"]
  expect not desk.press("").contains("◐")
}

test "a match with many items shows its part first" with view {
  items = List.filled_by(40, at => entry("I{at}", 5))
  matched = Match { receipt: entry("R", 197), items, parts: Map.of_pairs([("I39", 2)]) }
  var desk = Desk.new(items, [], (400, 24), book_with(matched), near: 0)
  screen = desk.press("")
  expect screen.contains("I39 2.00 of 5.00 · I0 5.00") and screen.contains("I28 5.00 and 10 more")
}

test "another receipt settles a part-paid invoice, and the first can still be undone"
    with scenarios {
  with_files(uneven, () => {
    process = open_and_part_pay()
    printed = printed_report()
    expect printed.contains("receipts: 3, totaling 687.50")
      and printed.contains("notes: 4, totaling 315.00")
    expect printed.contains("A  Acme  2026-03-01   40.00 left of 100.00")
    press(process, down, "R3: 40.00")
    expect screen(process).contains(one_fits)
      and screen(process).count("●") == 1
      and screen(process).contains("● A ")
    press(process, "\r", "Matched R3")
    expect screen(process).contains("✓ A ")

    press(process, up + "u", "Undid the match of R2")
    expect screen(process).contains("✓ R3") and screen(process).contains("◐ 60.00")
    expect screen(process).contains(one_fits)
      and screen(process).contains("exact  a single invoice  A")
  })
}

test "a part-paid invoice that leaves its file takes its balance with it" with scenarios {
  with_files(uneven, () => {
    quit(open_and_part_pay())
    write_file("in.csv", uneven.invoices.replace("A,Acme,2026-03-01,100.00\n", ""))

    later = open()
    press(later, down, "A 60.00 of 100.00")
    expect screen(later).contains("Matched to the cent.")
    expect printed_report().contains("notes: 3, totaling 275.00")
    press(later, "u", undo_question)
    expect words_of(screen(later)).contains("A is no longer in the file of invoices")
  })
}

test "an invoice's row names just the first five of the receipts that have part paid it" with view {
  receipts = List.filled_by(7, at => entry("R{at + 1}", 10, day: 10 + at))
  var desk = Desk.new([entry("A", 100)], receipts, (200, 30))
  for number in 1..=6 {
    expect desk.press("c py").contains("Matched R{number}, and saved.")
    _ = desk.press("n")
  }

  expect words_of(desk.press("")).contains("A 2026-01-01 ◐ 40.00 part paid: R1, R2, R3, R4, R5 …")
  expect desk.press("r").contains("A  Ann  2026-01-01  40.00 left of 100.00, part paid")
}
