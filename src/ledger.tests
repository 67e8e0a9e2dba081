import ./helpers { entry }

test "entries are put in date order, and those of one day stay in the file's order" {
  ledger = Ledger.new([entry("C", 1, day: 5), entry("B", 1), entry("A", 1)], [])
  expect ledger.invoices.map(item => item.id) == ["B", "A", "C"]
}

test "a name in capitals is the same customer" {
  ledger = Ledger.new([entry("A", 1, customer: "Høst")], [entry("R", 1, customer: "HØST")])
  expect ledger.receipts[0].customer == "Høst"
}
