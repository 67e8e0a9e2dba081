// Finds the receipts that only one combination fits, so that they can be matched together.
import ./book { Book, Match }
import ./entries { Entry, has_distinct_ids }
import ./ledger { Ledger }
import ./money { Money }
import ./open_items { OpenItem, left_to_settle }
import ./proposals { cents_of, deep, quick }
import ./search { Search, Window }
import ./ways { is_combination, ways }

// A long search is slow to prepare, and a short one decides most receipts. Where a short one gets
// to the end, a longer one would too, so the answer is still the one that the screen gives.
const stages: List<Int> = [1 << 10, 1 << 14, quick.steps, deep.steps]

// Each clear-cut receipt with its one fit. A customer's are in the table's order, and two of them
// may need the same item.
pub type Batch { pub readonly matches: List<Match>, pub readonly total: Money, deepened: Text? }
  claim @total.units == @matches.sum(matched => matched.receipt.amount.units)

// Just one combination of the customer's open items fits the receipt, and the match holds whole
// balances of such items, with no write-off. So if it agrees to the cent, it's that combination.
pub spec fn is_clear_cut(matched: Match, ledger: Ledger, book: Book) -> Bool {
  receipt = matched.receipt
  ways(cents_of(left_to_settle(ledger.invoices, book, receipt.customer)), receipt.amount.units) == 1
    and not book.matches.has(receipt.id)
    and matched.write_off is none
    and every item in matched.items {
      ledger.invoices.has(item)
        and book.balance(item) != 0
        and matched.share(item) == book.balance(item)
    }
}

// `deepened` is the id of a receipt whose verdict on the screen comes from the deeper search.
pub fn Batch.new(ledger: Ledger, book: Book, deepened: Text? = none) -> Batch {
  claim every matched in result.matches {
    ledger.receipts.has(matched.receipt) and is_clear_cut(matched, ledger, book)
  }

  matches = only_fits(ledger.receipts, ledger, book, deepened)
  Batch { matches, total: matches.sum(matched => matched.receipt.amount), deepened }
}

// Every match is as it was, apart from new ones that the batch counted and that were clear-cut.
pub spec fn Batch.explains(self, before: Book, after: Book, ledger: Ledger) -> Bool {
  every id, held in before.matches { after.matches.get(id) == held }
    and every id, matched in after.matches {
      before.matches.has(id) or (@matches.has(matched) and is_clear_cut(matched, ledger, before))
    }
}

// Makes each match that it can, and returns the ids of the other receipts. Another window may have
// changed the book since they were counted, so each has to be its receipt's only fit still.
pub fn Batch.accept(self, ledger: Ledger, edit book: Book) -> List<Text> {
  claim @explains(old book, book, ledger)
  claim book.matches.size == (old book).matches.size + @matches.size - result.size

  // It leaves no invoice part paid, and no counted receipt unmatched without a word.
  claim every id, matched in book.matches {
    (old book).matches.has(id) or matched.items.all(item => book.is_settled(item))
  }

  claim every matched in @matches {
    book.matches.get(matched.receipt.id) == matched or result.has(matched.receipt.id)
  }

  latest = only_fits(@matches.map(matched => matched.receipt), ledger, book, @deepened)
  by_receipt = Map.of(latest, matched => (matched.receipt.id, matched))
  prove every _, matched in by_receipt { is_clear_cut(matched, ledger, book) }
  var left_out = List<Text>()
  for at, matched in @matches {
    invariant @explains(old book, book, ledger)
    invariant book.matches.size == (old book).matches.size + at - left_out.size
    invariant every made_id, made in book.matches {
      (old book).matches.has(made_id) or made.items.all(item => book.is_settled(item))
    }

    invariant every done in @matches[..at] {
      book.matches.get(done.receipt.id) == done or left_out.has(done.receipt.id)
    }

    id = matched.receipt.id
    if by_receipt.get(id) == matched {
      prove is_clear_cut(matched, ledger, old book)
      book.apply(:accept(matched)) catch _ { left_out.push(id) }  // An earlier one took an item.
    } else {
      left_out.push(id)
    }
  }

  left_out
}

// Returns a match for each of these receipts that's clear-cut.
fn only_fits(receipts: [Entry], ledger: Ledger, book: Book, deepened: Text?) -> List<Match> {
  claim every matched in result {
    receipts.has(matched.receipt) and is_clear_cut(matched, ledger, book)
  }

  open = open_items.by_customer(open_items.all(ledger, book))
  unmatched = receipts.filter(receipt => book.needs_match(receipt))
  var found = List<Match>()
  for customer, theirs in unmatched.group_by(receipt => receipt.customer) {
    invariant every matched in found {
      receipts.has(matched.receipt) and is_clear_cut(matched, ledger, book)
    }

    items = open.get(customer) else continue
    prove items == left_to_settle(ledger.invoices, book, customer)
    prove every receipt in theirs {
      receipts.has(receipt) and receipt.customer == customer and not book.matches.has(receipt.id)
    }

    var finder = Finder { amounts: items.map(item => item.balance.units) }
    prove items.all_distinct(item => item.entry.id)
    for receipt in theirs {
      invariant finder.amounts == cents_of(left_to_settle(ledger.invoices, book, customer))
      invariant every matched in found {
        receipts.has(matched.receipt) and is_clear_cut(matched, ledger, book)
      }

      effort = if deepened == receipt.id { deep } else { quick }
      positions = finder.only_fit(receipt.amount.units, effort.steps) else continue
      matched = book.draft(receipt, picked(items, positions))
      prove is_clear_cut(matched, ledger, book)
      found.push(matched)
    }
  }

  found
}

fn picked(items: [OpenItem], positions: [Size]) -> List<Entry> {
  proved require items.all_distinct(item => item.entry.id) and is_combination(positions, items.size)
  claim has_distinct_ids(result) and result.all(entry => items.any(item => item.entry == entry))

  positions.map(at => items[at].entry)
}

// One customer's balances, and the search of them for each of `stages` that has been needed so far.
type Finder { amounts: List<Int>, searches: List<Search> = [] }
  claim every search in @searches { search.amounts == @amounts }

// A second fit is enough to rule a receipt out, so the search stops there.
fn Finder.only_fit(edit self, cents: Int, max_steps: Int) -> List<Size>? {
  claim @amounts == old @amounts
  claim if result is some(positions) {
    ways(@amounts, cents) == 1 and is_combination(positions, @amounts.size)
  }

  for at, steps in stages {
    if steps > max_steps { break }
    if at == @searches.size { @searches.push(Search.new(@amounts, steps)) }
    found = @searches[at].find(Window { low: cents, high: cents }, steps, 2)
    if found.combinations.size > 1 { break }
    if found.is_complete { return found.combinations.first() }
  }

  none
}
