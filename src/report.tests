import ./book { Match, WriteOff }
import ./helpers { entry, part_of }

test "it lists every unmatched receipt, contradicted match and open item, and nothing else" {
  var book = Book.new()
  book.accept(Match { receipt: entry("R1", 7), items: [entry("A", 7)] })
  book.accept(Match { receipt: entry("R2", 8), items: [entry("B", 8)] })
  invoices = [
    entry("A", 7),
    entry("B", 9),
    entry("C", 1200),
    entry("D", 1200),
    entry("E", -50),
    entry("F", 0),
  ]
  receipts = [
    entry("R1", 7),
    entry("R2", 8),
    entry("R3", 1150),
    entry("R4", 2399.99),
    entry("R5", 8, customer: "Bob"),
  ]
  expect lines(Ledger.new(invoices, receipts, book), book, 5).join("\n") == """
    Unmatched receipts: 3, totaling 3,557.99
      R3  Ann  2026-01-01  1,150.00
        2 combinations fit exactly. The choice is yours.
      R4  Ann  2026-01-01  2,399.99
        Nothing fits exactly. Every combination was checked.
        NEAR MISS, paid 0.01 short: the 2 oldest items.
      R5  Bob  2026-01-01      8.00
        This customer has no open invoices.

    Matches that the files now contradict: 1
      R2: B was 8.00 and is now 9.00

    Open invoices and credit notes: 3, totaling 2,350.00
      C  Ann  2026-01-01  1,200.00
      D  Ann  2026-01-01  1,200.00
      E  Ann  2026-01-01    -50.00
    """
}

test "it says so when nothing is left" {
  expect lines(Ledger.new([], [], Book.new()), Book.new(), 5)
    == ["Unmatched receipts: none", "", "Open invoices and credit notes: none"]
}

test "a search that's cut short or skipped isn't reported as finding that nothing fits" {
  expect finding_lines(:searched(:cut_short(0), none))
    == ["Search cut short. No fit was found, but there may be one."]
  expect finding_lines(:not_searched)[0].starts_with("Not searched")
}

test "a name can't break a line or send an escape sequence" (name: Text) {
  odd = entry("\x1b[2J\n{name}", 5, customer: "a\r\nb{name}")
  report = lines(Ledger.new([odd], [odd], Book.new()), Book.new(), 5)
  expect report.size == 6 and report.all(line => not line.has('\x1b') and not line.has('\n'))
}

// Matches the receipt to these items, and writes off the difference.
fn Book.write_off(edit self, receipt: Entry, items: [Entry], reason: Reason) {
  write_off = WriteOff { reason, difference: receipt.amount - items.sum(item => item.amount) }
  @accept(Match { receipt, items: copy items, write_off })
}

test "it ends with the write-offs by date, and a net total for each reason that's used" {
  var book = Book.new()
  book.write_off(entry("R4", 12, day: 2), [entry("A", 10)], :other)
  book.write_off(entry("R3", 8, day: 2), [entry("B", 10)], :other)
  book.write_off(
    entry("R1", 1300, day: 3, customer: "Bo"),
    [entry("C", 10, customer: "Bo")],
    :bank_fee,
  )
  book.write_off(entry("R2", 9.95, day: 1), [entry("D", 10)], :bank_fee)
  book.accept(Match { receipt: entry("R5", 7), items: [entry("E", 7)] })
  receipts = book.matches.values().map(matched => matched.receipt)
  expect lines(Ledger.new([], receipts, book), book, 5)[3..].join("\n") == """

    Write-offs: 4
      R2  Ann  2026-01-02  bank fee      0.05 short
      R3  Ann  2026-01-03  other         2.00 short
      R4  Ann  2026-01-03  other         2.00 over
      R1  Bo   2026-01-04  bank fee  1,290.00 over
      Net total for bank fee: 1,289.95 over
      Net total for other: 0.00
    """
}

test "a write-off is earlier if its receipt has left, whatever ids the invoices have" {
  var book = Book.new()
  book.write_off(entry("1", 8), [entry("1", 10)], :other)
  book.write_off(entry("2", 9), [entry("2", 10)], :other)
  expect lines(Ledger.new([entry("2", 10)], [entry("1", 8)], book), book, 5)[3..].join("\n") == """

    Earlier write-offs: 1
      2  Ann  2026-01-01  other  1.00 short
      Net total for other: 1.00 short

    Write-offs: 1
      1  Ann  2026-01-01  other  2.00 short
      Net total for other: 2.00 short
    """
}

test "a net total is right even if it needs more than 64 bits" {
  var book = Book.new()
  for export in 0..10 {
    items = List.filled_by(1000, at => entry("I{export}-{at}", 9_999_999_999_999.99))
    book.write_off(entry("R{export}", 1), items, :discount)
  }

  expect lines(Ledger.new([], [], book), book, 5).last()
    == "  Net total for discount: 99,999,999,999,999,890.00 short"
}

test "a part-paid invoice is listed with both figures, and counts for its balance" {
  var book = Book.new()
  invoices = [entry("A", 100), entry("B", 5)]
  book.accept(part_of(invoices[0], "R", 60))
  expect lines(Ledger.new(invoices, [], book), book, 5)[2..] == [
    "Open invoices and credit notes: 2, totaling 45.00",
    "  A  Ann  2026-01-01  40.00 left of 100.00, part paid",
    "  B  Ann  2026-01-01   5.00",
  ]
}

test "a changed invoice's balance is given, even if its match has another change to tell of" {
  var book = Book.new()
  (a, b, c) = (entry("A", 100), entry("B", 5), entry("C", 9))
  book.accept(Match {
    receipt: entry("R", 66),
    items: [b, a, c],
    parts: Map.of_pairs([("A", 60), ("C", 1)]),
  })

  book.accept(part_of(a, "S", 15))
  expect lines(Ledger.new([entry("A", 0), entry("B", 6), c], [], book), book, 5)[2..] == [
    "Matches that the files now contradict: 2",
    "  R: B was 5.00 and is now 6.00",
    "  R: A was 100.00 and is now 0.00; 25.00 of A was left to pay",
    "  S: A was 100.00 and is now 0.00; 25.00 of A was left to pay",
    "",
    "Open invoices and credit notes: 1, totaling 8.00",
    "  C  Ann  2026-01-01  8.00 left of 9.00, part paid",
  ]
}
