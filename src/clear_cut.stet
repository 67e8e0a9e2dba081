// Finds the receipts that only one combination fits, so that they can be matched together.
import ./book { Book, Match }
import ./entries { Entry }
import ./ledger { Ledger, is_unmatched }
import ./money { Money }
import ./proposals { deep, quick }
import ./search { Search, Window }

// Each clear-cut receipt with its one fit. A customer's are in the table's order, and two of them
// may need the same item.
pub type Batch { pub readonly matches: List<Match>, pub readonly total: Money, deepened: Text? }

// `deepened` is the id of a receipt whose verdict on the screen comes from the deeper search.
pub fn Batch.new(ledger: Ledger, book: Book, deepened: Text? = none) -> Batch {
  matches = only_fits(ledger.receipts, ledger, book, deepened)
  Batch { matches, total: matches.sum(matched => matched.receipt.amount), deepened }
}

// Makes each match that it can, and returns the ids of the other receipts. Another window may have
// changed the book since they were counted, so each has to be its receipt's only fit still.
pub fn Batch.accept(self, ledger: Ledger, edit book: Book) -> List<Text> {
  latest = only_fits(@matches.map(matched => matched.receipt), ledger, book, @deepened)
  by_receipt = Map.of(latest, matched => (matched.receipt.id, matched))
  var left_out = List<Text>()
  for matched in @matches {
    id = matched.receipt.id
    if by_receipt.get(id) == matched {
      book.apply(:accept(matched)) catch _ { left_out.push(id) }  // An earlier one took an item.
    } else {
      left_out.push(id)
    }
  }

  left_out
}

// It searches as hard as landing on each receipt would, but prepares just once for each customer.
fn only_fits(receipts: [Entry], ledger: Ledger, book: Book, deepened: Text?) -> List<Match> {
  open = ledger.invoices.filter(item => book.balance(item) != 0).group_by(item => item.customer)
  unmatched = receipts.filter(receipt => is_unmatched(receipt, book))
  var found = List<Match>()
  for customer, theirs in unmatched.group_by(receipt => receipt.customer) {
    items = open.get(customer) else continue
    search = Search.new(items.map(item => book.balance(item).units), quick.steps)
    for receipt in theirs {
      fit = if deepened == receipt.id {
        only_fit(Search.new(search.amounts, deep.steps), receipt.amount.units, deep.steps)
      } else {
        only_fit(search, receipt.amount.units, quick.steps)
      }

      if fit is some(positions) {
        found.push(book.draft(receipt, positions.map(at => items[at])))
      }
    }
  }

  found
}

// A second fit is enough to rule a receipt out, so the search stops there.
fn only_fit(search: Search, cents: Int, max_steps: Int) -> List<Size>? {
  found = search.find(Window { low: cents, high: cents }, max_steps, 2)
  if found.is_complete and found.combinations.size == 1 { found.combinations[0] } else { none }
}
