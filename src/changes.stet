// Finds the entries that have changed in their files since they were matched. One that has left its
// file hasn't changed, since an export may list only what's unpaid.
import ./book { Book, Match }
import ./entries { Entry, is_unchanged }
import ./ledger { Ledger }
import ./money { Amount }
import ./names

// A match's changes are listed in this order.
pub type Term = amount | customer | date

// One way in which an entry has changed since it was matched.
pub data Change { term: Term, was: Entry, now: Entry }

pub fn Change.message(self) -> Text {
  match @term {
    :amount => "{@was.id} was {money.show(@was.amount)} and is now {money.show(@now.amount)}"
    :customer => "{@was.id} belonged to {@was.customer} and now belongs to {@now.customer}"
    :date => "{@was.id} was dated {@was.date} and is now dated {@now.date}"
  }
}

// Wherever the files still list one of the match's entries, it's as it was when it was matched.
pub spec fn is_match_unchanged(matched: Match, ledger: Ledger) -> Bool {
  is_unchanged_in(matched.receipt, ledger.receipts)
    and matched.items.all(item => is_unchanged_in(item, ledger.invoices))
}

spec fn is_unchanged_in(was: Entry, list: [Entry]) -> Bool {
  every now in list { now.id != was.id or is_unchanged(now, was) }
}

// `found` has every changed amount, customer and date of the match's entries, in that order.
pub spec fn has_every_change(found: [Change], matched: Match, ledger: Ledger) -> Bool {
  has_changes_of(found, matched.receipt, ledger.receipts)
    and matched.items.all(item => has_changes_of(found, item, ledger.invoices))
    and every i in 1..found.size { Int(found[i - 1].term) <= Int(found[i].term) }
}

spec fn has_changes_of(found: [Change], was: Entry, list: [Entry]) -> Bool {
  every now in list { now.id != was.id or covers(found, was, now) }
}

spec fn covers(found: [Change], was: Entry, now: Entry) -> Bool {
  (was.amount == now.amount or found.has(Change { term: :amount, was, now }))
    and (was.date == now.date or found.has(Change { term: :date, was, now }))
    and (names.key(was.customer) == names.key(now.customer)
      or found.has(Change { term: :customer, was, now }))
}

pub fn in_match(matched: Match, ledger: Ledger) -> List<Change> {
  claim result.is_empty() == is_match_unchanged(matched, ledger)
  claim has_every_change(result, matched, ledger)

  var found = List<Change>()
  if ledger.receipt(matched.receipt.id) is some(now) { found.append(compare(matched.receipt, now)) }
  for at, item in matched.items {
    invariant has_changes_of(found, matched.receipt, ledger.receipts)
    invariant every done in matched.items[..at] { has_changes_of(found, done, ledger.invoices) }

    if ledger.invoice(item.id) is some(now) { found.append(compare(item, now)) }
  }

  found.sort_by(change => Int(change.term))
  found
}

fn compare(was: Entry, now: Entry) -> List<Change> {
  claim if was.id == now.id { result.is_empty() == is_unchanged(now, was) }
  claim covers(result, was, now)

  var found = List<Change>()
  if was.amount != now.amount { found.push(Change { term: :amount, was, now }) }
  if not was.has_customer_of(now) { found.push(Change { term: :customer, was, now }) }
  if was.date != now.date { found.push(Change { term: :date, was, now }) }
  found
}

// The table asks this for each cell, so it stops at the first change.
pub fn has_changed_match(receipt: Entry, ledger: Ledger, book: Book) -> Bool {
  claim result
    == (book.matches.get(receipt.id) is some(held) and not is_match_unchanged(held, ledger))

  matched = book.matches.get(receipt.id) else return false
  if ledger.receipt(receipt.id) is some(now) and not now.is_unchanged_from(matched.receipt) {
    return true
  }

  matched.items.any(was => ledger.invoice(was.id) is some(now) and not now.is_unchanged_from(was))
}

// Returns what was left of each of the match's part-paid invoices that has changed, by id. They
// aren't open, so nothing else would tell of that money.
pub fn suspended_balances(matched: Match, ledger: Ledger, book: Book) -> Map<Text, Amount> {
  claim every item in matched.items { has_if_suspended(result, item, ledger, book) }

  var balances = Map<Text, Amount>()
  for at, item in matched.items {
    invariant every done in matched.items[..at] { has_if_suspended(balances, done, ledger, book) }

    holding = book.holdings.get(item.id) else continue
    prove holding.item.id == item.id
    if holding.balance != 0 and ledger.invoice(item.id) is some(now) and book.has_changed(now) {
      balances[item.id] = holding.balance
    }
  }

  balances
}

// If the item is part paid and has changed, `balances` has what was left of it.
spec fn has_if_suspended(
  balances: Map<Text, Amount>,
  item: Entry,
  ledger: Ledger,
  book: Book,
) -> Bool {
  holding = book.holdings.get(item.id) else return true
  holding.balance == 0
    or is_unchanged_in(holding.item, ledger.invoices)
    or balances.get(item.id) == holding.balance
}
