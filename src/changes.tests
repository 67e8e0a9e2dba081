import ./helpers { book_with, entry }

// R was matched to A, and both were for 5.00.
fn changes_in(invoices: [Entry], receipts: [Entry]) -> Text? {
  matched = Match { receipt: entry("R", 5), items: [entry("A", 5)] }
  found = in_match(matched, Ledger.new(invoices, receipts, book_with(matched)))
  if found.is_empty() { none } else { found.map(it => it.message()).join("; ") }
}

test "an entry that has changed since it was matched is noticed" {
  expect changes_in([entry("A", 5.01)], []) == "A was 5.00 and is now 5.01"
  expect changes_in([], [entry("R", 0)]) == "R was 5.00 and is now 0.00"
  expect changes_in([entry("A", 5, day: 1)], [])
    == "A was dated 2026-01-01 and is now dated 2026-01-02"
  expect changes_in([entry("A", 5, customer: "Bob")], [])
    == "A belonged to Ann and now belongs to Bob"
  expect changes_in([entry("A", 5, customer: "ANN")], [entry("R", 5)]) is none
  expect changes_in([], [entry("R", 5)]) is none
}
