// Entries that have changed in their files since they were matched.
import server/scenarios { write_file }
import ../book { Match, WriteOff }
import ../entries { Entry }
import ../helpers { book_with, entry, part_of, saved_earlier }
import ../main {
  open, open_and_match, open_and_part_pay, press, printed_report, quit, screen, with_files,
}
import ../report
import ../view { Desk }
import ./exports { Exports, ann, header, single, uneven }
import ./keys_and_words { down, has_in_order, nothing_fits, one_fits, up, words_of }

// R1 pays A and B.
const january = Exports {
  invoices: header + "A,Acme,2026-01-01,100.00\nB,Acme,2026-01-02,250.00\n",
  receipts: header + "R1,Acme,2026-01-10,350.00\n",
}

test "a match whose invoice has changed is flagged, and holds its invoices until it's undone"
    with scenarios {
  with_files(ann, () => {
    press(open(), "\r", "Matched R1")
    write_file("in.csv", ann.invoices.replace(",60", ",61"))

    later = open()
    press(later, "", "CHANGED since it was matched: A was 60.00 and is now 61.00.")
    press(later, "n", "Nothing fits exactly.")
    press(later, "nu", "NEAR MISS, paid 1.00 short")
  })
}

// The report's lines about a single contradicted match.
fn reported_changes() -> List<Text> {
  printed = printed_report()
  rest = printed.cut_text("Matches that the files now contradict: 1\n").1 else ""
  rest.cut_text("\n\n").0.lines().map(line => copy line.trim())
}

test "each of a match's changes is named, and each changed item is marked" with scenarios {
  b_raised = "B was 250.00 and is now 2,500.00"
  a_moved = "A was dated 2026-01-01 and is now dated 2025-12-31"
  with_files(january, () => {
    quit(open_and_match())
    raised = january.invoices.replace("250.00", "2500.00")
    write_file("in.csv", raised.replace("2026-01-01", "2025-12-31"))
    expect reported_changes() == ["R1: {b_raised}", "R1: {a_moved}"]
    first = open()
    expect words_of(screen(first)).contains("CHANGED since it was matched: {b_raised}; {a_moved}.")
    expect screen(first).contains("! A ") and screen(first).contains("! B ")

    write_file("in.csv", raised)
    expect reported_changes() == ["R1: {b_raised}"]
    second = open()
    expect words_of(screen(second)).contains("CHANGED since it was matched: {b_raised}. Undo it")
    expect screen(second).contains("✓ A ") and screen(second).contains("! B ")
  })
}

test "a match's changed amounts are reported first, then customers, and then dates" with scenarios {
  with_files(january, () => {
    quit(open_and_match())
    write_file("in.csv", january.invoices.replace("Acme,2026-01-01,100", "Bolt,2026-01-03,120"))
    write_file("paid.csv", january.receipts.replace("01-10", "01-11"))
    expect reported_changes() == [
      "R1: A was 100.00 and is now 120.00",
      "R1: A belonged to Acme and now belongs to Bolt",
      "R1: R1 was dated 2026-01-10 and is now dated 2026-01-11",
      "R1: A was dated 2026-01-01 and is now dated 2026-01-03",
    ]
  })
}

test "the screen gives a match's changes in order, and counts those that don't fit" with view {
  size = each((80, 13), (50, 16), (65, 16), (100, 24))
  items = List.filled_by(each(1, 2, 3, 40), at => entry("I{at}", 100))
  receipt = entry("R", items.sum(item => item.amount) - 1)
  matched = Match { receipt, items, write_off: WriteOff { reason: :other, difference: -1 } }
  changed = items.map(item => entry(item.id, 120, day: 2, customer: "Bolt"))
  has_receipt = each(true, false)
  receipts: List<Entry> = if has_receipt { [receipt] } else { [] }
  var desk = Desk.new(changed, receipts, size, saved_earlier(matched), near: 0)
  changes = items.map(item => "{item.id} was 100.00 and is now 120.00")
    + items.map(item => "{item.id} belonged to Ann and now belongs to Bolt")
    + items.map(item => "{item.id} was dated 2026-01-01 and is now dated 2026-01-03")

  screen = words_of(desk.press(""))
  count = changes.count(change => screen.contains(change))
  rest = if count == changes.size { "" } else { "; and {changes.size - count} more in the report" }
  expect count > 0 and screen.contains("matched: {changes[..count].join("; ")}{rest}. Undo it")
  expect screen.contains("Written off: other, 1.00 short.")
  expect screen.contains("This receipt is no longer in") == not has_receipt
  if size == (100, 24) { expect count >= min(changes.size, 6) }
}

test "two changes are named at 100 by 24, and four at 50 by 16" with view {
  (a, b, receipt) = (entry("A", 100), entry("B", 250, day: 1), entry("R1", 350, day: 9))
  book = saved_earlier(Match { receipt, items: [a, b] })
  if each(true, false) {
    invoices = [entry("A", 100, day: -1), entry("B", 2500, day: 1)]
    var desk = Desk.new(invoices, [receipt], (100, 24), book, near: 0)
    expect has_in_order(desk.press(""), "B was 250.00 2,500.00; A was dated 2025-12-31. Undo")
    expect desk.press("").contains("! A ") and desk.press("").contains("! B ")
  } else {
    invoices = [entry("A", 120, day: 2, customer: "Bolt"), b]
    var desk = Desk.new(invoices, [entry("R1", 350, day: 10)], (50, 16), book, near: 0)
    expect has_in_order(desk.press(""), "A was 100.00 120.00; Bolt; 2026-01-11; 2026-01-03. Undo")
  }
}

test "a part-paid invoice that has changed is marked, and can't be ticked" with view {
  book = book_with(part_of(entry("A", 100), "R", 60))
  receipts = [entry("R", 60), entry("S", 30)]
  var desk = Desk.new([entry("B", 7), entry("A", 30)], receipts, book: book, near: 0)
  screen = desk.press("")
  expect screen.contains("CHANGED") and screen.contains("! A") and not screen.contains("◐")
  expect desk.press(down).contains("Nothing fits exactly.")
  expect desk.press("c" + down + " ").contains("Not ticked: A has changed since it was part paid.")
}

test "a part-paid invoice that has changed isn't open until it's undone or put back"
    with scenarios {
  with_files(uneven, () => {
    quit(open_and_part_pay())
    write_file("in.csv", uneven.invoices.replace("100.00", "40.00"))

    later = open()
    press(later, down, "CHANGED")
    press(later, down, "R3: 40.00")
    expect screen(later).contains(nothing_fits)
    expect printed_report().contains("notes: 3, totaling 275.00")
    expect printed_report().contains("R2: A was 100.00 and is now 40.00; 40.00 of A was left")

    write_file("in.csv", uneven.invoices)
    expect printed_report().contains("notes: 4, totaling 315.00")

    press(later, up + "u", "Undid the match of R2")
    press(later, down, "R3: 40.00")
    expect screen(later).contains(one_fits) and screen(later).contains("exact  a single invoice  A")
  })
}

test "n passes a receipt for 0.00, but stops at a match that has changed" with scenarios {
  receipts = single.receipts + "R2,Acme,2026-01-11,0.00\n"
  with_files(Exports { ..single, receipts }, () => {
    first = open_and_match()
    press(first, "n", "Every receipt is matched.")
    expect screen(first).contains("R1: 100.00")
    quit(first)
    write_file("in.csv", single.invoices.replace("100.00", "110.00"))

    later = open()
    press(later, down, "R2: 0.00")
    press(later, "n", "R1: 100.00")
    expect screen(later).contains("CHANGED")
  })
}

test "if not even one change fits on the screen, they're all counted" with view {
  (id, receipt) = ("W".repeat(400), entry("R1", 100, day: 9))
  book = saved_earlier(Match { receipt, items: [entry(id, 100)] })
  var desk = Desk.new([entry(id, 120, day: 1)], [receipt], (50, 16), book)
  expect words_of(desk.press(""))
    .contains("CHANGED since it was matched: 2 changes in the report. Undo it, and match it again.")
  expect report.lines(desk.app.ledger.value, book, 5)[3..5] == [
    "  R1: {id} was 100.00 and is now 120.00",
    "  R1: {id} was dated 2026-01-01 and is now dated 2026-01-02",
  ]
}
