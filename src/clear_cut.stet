// Finds the receipts that only one combination fits, so that they can be matched together.
import ./book { Book, Match }
import ./entries { Entry }
import ./ledger { Ledger, is_unmatched }
import ./money { Money }
import ./proposals { deep, quick }
import ./search { Search, Window }

// A long search is slow to prepare, and a short one decides most receipts. Where a short one gets
// to the end, a longer one would too, so the answer is still the one that the screen gives.
const stages: List<Int> = [1 << 10, 1 << 14, quick.steps, deep.steps]

// Each clear-cut receipt with its one fit. A customer's are in the table's order, and two of them
// may need the same item.
pub type Batch { pub readonly matches: List<Match>, pub readonly total: Money, deepened: Text? }

// `deepened` is the id of a receipt whose verdict on the screen comes from the deeper search.
pub fn Batch.new(ledger: Ledger, book: Book, deepened: Text? = none) -> Batch {
  matches = only_fits(ledger.receipts, ledger, book, deepened)
  Batch { matches, total: matches.sum(matched => matched.receipt.amount), deepened }
}

// Makes each match that it can, and returns the ids of the other receipts. Another window may have
// changed the book since they were counted, so each has to be its receipt's only fit still.
pub fn Batch.accept(self, ledger: Ledger, edit book: Book) -> List<Text> {
  latest = only_fits(@matches.map(matched => matched.receipt), ledger, book, @deepened)
  by_receipt = Map.of(latest, matched => (matched.receipt.id, matched))
  var left_out = List<Text>()
  for matched in @matches {
    id = matched.receipt.id
    if by_receipt.get(id) == matched {
      book.apply(:accept(matched)) catch _ { left_out.push(id) }  // An earlier one took an item.
    } else {
      left_out.push(id)
    }
  }

  left_out
}

// Returns a match for each of these receipts that's clear-cut.
fn only_fits(receipts: [Entry], ledger: Ledger, book: Book, deepened: Text?) -> List<Match> {
  open = ledger.invoices.filter(item => book.balance(item) != 0).group_by(item => item.customer)
  unmatched = receipts.filter(receipt => is_unmatched(receipt, book))
  var found = List<Match>()
  for customer, theirs in unmatched.group_by(receipt => receipt.customer) {
    items = open.get(customer) else continue
    var finder = Finder { amounts: items.map(item => book.balance(item).units) }
    for receipt in theirs {
      effort = if deepened == receipt.id { deep } else { quick }
      positions = finder.only_fit(receipt.amount.units, effort.steps) else continue
      found.push(book.draft(receipt, positions.map(at => items[at])))
    }
  }

  found
}

// One customer's balances, and the search of them for each of `stages` that has been needed so far.
type Finder { amounts: List<Int>, searches: List<Search> = [] }

// A second fit is enough to rule a receipt out, so the search stops there.
fn Finder.only_fit(edit self, cents: Int, max_steps: Int) -> List<Size>? {
  for at, steps in stages {
    if steps > max_steps { break }
    if at == @searches.size { @searches.push(Search.new(@amounts, steps)) }
    found = @searches[at].find(Window { low: cents, high: cents }, steps, 2)
    if found.combinations.size > 1 { break }
    if found.is_complete { return found.combinations.first() }
  }

  none
}
