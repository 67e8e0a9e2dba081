// The invoices and credit notes that still have something to settle.
import ./book { Book }
import ./entries { Entry, has_distinct_ids }
import ./ledger { Ledger }

// The items that have a balance, each with that as its amount. An entry for 0.00 needs no match,
// and would only double the number of combinations.
pub spec fn at_balance(items: [Entry], book: Book) -> [Entry] {
  items
    .filter(item => book.balance(item) != 0)
    .map(item => Entry { ..item, amount: book.balance(item) })
}

// The invoices and credit notes that a customer has left to settle.
pub spec fn left_to_settle(invoices: [Entry], book: Book, customer: Str) -> [Entry] {
  at_balance(invoices, book).filter(item => item.customer == customer)
}

// Returns them in date order.
pub fn of_customer(customer: Str, ledger: Ledger, book: Book) -> List<Entry> {
  claim result == left_to_settle(ledger.invoices, book, customer)

  // An item that was repeated, made up or left out would make the count of fits false.
  claim has_distinct_ids(result)
  claim every open in result {
    open.customer == customer
      and open.amount != 0
      and ledger.invoices.any(item => open == Entry { ..item, amount: book.balance(item) })
  }

  claim every item in ledger.invoices {
    item.customer != customer
      or book.balance(item) == 0
      or result.has(Entry { ..item, amount: book.balance(item) })
  }

  ledger.invoices.filter_map(item => if item.customer == customer {
    open_part(item, book)
  } else {
    none
  })
}

// Returns the item with its balance as its amount, if it's open.
pub fn open_part(item: Entry, book: Book) -> Entry? {
  claim result
    == if book.balance(item) == 0 { none } else { Entry { ..item, amount: book.balance(item) } }

  amount = book.balance(item)
  if amount == 0 { none } else { Entry { ..item, amount } }
}
