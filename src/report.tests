import ./book { Match }
import ./helpers { entry }

test "it lists every unmatched receipt, contradicted match and open item, and nothing else" {
  var book = Book.new()
  book.accept(Match { receipt: entry("R1", 7), items: [entry("A", 7)] })
  book.accept(Match { receipt: entry("R2", 8), items: [entry("B", 8)] })
  invoices = [
    entry("A", 7),
    entry("B", 9),
    entry("C", 1200),
    entry("D", 1200),
    entry("E", -50),
    entry("F", 0),
  ]
  receipts = [
    entry("R1", 7),
    entry("R2", 8),
    entry("R3", 1150),
    entry("R4", 2399.99),
    entry("R5", 8, customer: "Bob"),
  ]
  expect lines(Ledger.new(invoices, receipts, book), book, 5).join("\n") == """
    Unmatched receipts: 3, totaling 3,557.99
      R3  Ann  2026-01-01  1,150.00
        2 combinations fit exactly. The choice is yours.
      R4  Ann  2026-01-01  2,399.99
        Nothing fits exactly. Every combination was checked.
        NEAR MISS, paid 0.01 short: the 2 oldest items.
      R5  Bob  2026-01-01      8.00
        This customer has no open invoices.

    Matches that the files now contradict: 1
      R2: B was 8.00 and is now 9.00

    Open invoices and credit notes: 3, totaling 2,350.00
      C  Ann  2026-01-01  1,200.00
      D  Ann  2026-01-01  1,200.00
      E  Ann  2026-01-01    -50.00
    """
}

test "it says so when nothing is left" {
  expect lines(Ledger.new([], [], Book.new()), Book.new(), 5)
    == ["Unmatched receipts: none", "", "Open invoices and credit notes: none"]
}

test "a search that's cut short or skipped isn't reported as finding that nothing fits" {
  expect finding_lines(:searched(:cut_short(0), none))
    == ["Search cut short. No fit was found, but there may be one."]
  expect finding_lines(:not_searched)[0].starts_with("Not searched")
}

test "a name can't break a line or send an escape sequence" (name: Text) {
  odd = entry("\x1b[2J\n{name}", 5, customer: "a\r\nb{name}")
  report = lines(Ledger.new([odd], [odd], Book.new()), Book.new(), 5)
  expect report.size == 6 and report.all(line => not line.has('\x1b') and not line.has('\n'))
}
