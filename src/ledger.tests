import ./helpers { book_with, entry, part_of, unpaid }
import ./open_items { OpenItem }

test "entries are put in date order, and those of one day stay in the file's order" {
  ledger = Ledger.new([entry("C", 1, day: 5), entry("B", 1), entry("A", 1)], [], Book.new())
  expect ledger.invoices.map(item => item.id) == ["B", "A", "C"]
}

test "a name in capitals is the same customer" {
  ledger =
    Ledger.new([entry("A", 1, customer: "Høst")], [entry("R", 1, customer: "HØST")], Book.new())
  expect ledger.receipts[0].customer == "Høst"
}

test "with next month's receipts, what was settled stays settled" {
  book = book_with(Match { receipt: entry("R", 5), items: [entry("A", 5)] })
  ledger = Ledger.new([entry("A", 5), entry("B", 5), entry("Z", 0)], [entry("S", 5, day: 31)], book)
  expect open_items.of_customer("Ann", ledger, book) == [unpaid(entry("B", 5))]
  expect ledger.receipts.map(receipt => receipt.id) == ["R", "S"]
  expect Ledger.new([entry("B", 5)], [], book).receipts.is_empty()
}

test "a part-paid invoice is open at its balance, and keeps each of its receipts listed" {
  var book = Book.new()
  a = entry("A", 100, day: 3)
  for id in ["R", "S"] { book.accept(part_of(a, id, 30)) }
  ledger = Ledger.new([a], [], book)
  expect open_items.of_customer("Ann", ledger, book) == [OpenItem { entry: a, balance: 40 }]
  expect ledger.receipts.map(receipt => receipt.id) == ["R", "S"]
}
