// The invoices and credit notes that still have something to settle.
import ./book { Book }
import ./entries { Entry }
import ./ledger { Ledger }
import ./money { Amount }

// The entry is as its file gives it, and so has the full amount.
pub data OpenItem { entry: Entry, balance: Amount }

// The items that have a balance. An entry for 0.00 needs no match, and would only double the number
// of combinations.
pub spec fn at_balance(items: [Entry], book: Book) -> [OpenItem] {
  items
    .filter(entry => book.balance(entry) != 0)
    .map(entry => OpenItem { entry, balance: book.balance(entry) })
}

// The invoices and credit notes that a customer has left to settle.
pub spec fn left_to_settle(invoices: [Entry], book: Book, customer: Str) -> [OpenItem] {
  at_balance(invoices, book).filter(open => open.entry.customer == customer)
}

// Returns them in date order.
pub fn of_customer(customer: Str, ledger: Ledger, book: Book) -> List<OpenItem> {
  claim result == left_to_settle(ledger.invoices, book, customer)

  // An item that was repeated, made up or left out would make the count of fits false.
  claim result.all_distinct(open => open.entry.id)
  claim every open in result {
    open.entry.customer == customer
      and open.balance != 0
      and open.balance == book.balance(open.entry)
      and ledger.invoices.has(open.entry)
  }

  claim every entry in ledger.invoices {
    entry.customer != customer
      or book.balance(entry) == 0
      or result.has(OpenItem { entry, balance: book.balance(entry) })
  }

  ledger.invoices.filter_map(entry => if entry.customer == customer {
    if_open(entry, book)
  } else {
    none
  })
}

// Returns every customer's, in date order.
pub fn all(ledger: Ledger, book: Book) -> List<OpenItem> {
  claim result == at_balance(ledger.invoices, book)

  ledger.invoices.filter_map(entry => if_open(entry, book))
}

// This is for a job with many receipts, as `of_customer` would read the whole ledger for each.
pub fn by_customer(items: [OpenItem]) -> Map<Text, List<OpenItem>> {
  items.group_by(open => open.entry.customer)
}

fn if_open(entry: Entry, book: Book) -> OpenItem? {
  claim result
    == if book.balance(entry) == 0 {
      none
    } else {
      OpenItem { entry, balance: book.balance(entry) }
    }

  balance = book.balance(entry)
  if balance == 0 { none } else { OpenItem { entry, balance } }
}
