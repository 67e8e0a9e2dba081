// The invoices and receipts that the bookkeeper has opened.
import ./book { Book, Match }
import ./entries { Entry, has_distinct_ids, is_unchanged }
import ./money
import ./names

// Both lists are in date order, and each customer's name is spelled one way throughout. `carried`
// has the ids of the receipts that only the book remembers.
pub type Ledger {
  pub readonly invoices: List<Entry>,
  pub readonly receipts: List<Entry>,
  pub readonly carried: Set<Text>,
  invoice_rows: Map<Text, Size>,
  receipt_rows: Map<Text, Size>,
}
  claim has_distinct_ids(@invoices) and has_distinct_ids(@receipts)
  claim are_rows_of(@invoice_rows, @invoices) and are_rows_of(@receipt_rows, @receipts)

spec fn are_rows_of(rows: Map<Text, Size>, list: [Entry]) -> Bool {
  every row, entry in list { rows.get(entry.id) == row }
    and every id, row in rows { row < list.size and list[row].id == id }
}

// A receipt that has left its file, such as last month's, stays listed while it pays an invoice
// that's still in the other. Otherwise there would be no way to undo that match.
pub fn Ledger.new(take invoices: List<Entry>, take receipts: List<Entry>, book: Book) -> Ledger {
  proved require has_distinct_ids(invoices) and has_distinct_ids(receipts)

  // Nothing in the files is lost, and no invoice is added.
  claim keeps_all(result.invoices, old invoices) and result.invoices.size == (old invoices).size
  claim keeps_all(result.receipts, old receipts)

  // A receipt that was added is known to have left its file, and no other is thought to have.
  claim every given in old receipts { not result.carried.has(given.id) }
  claim every receipt in result.receipts {
    result.carried.has(receipt.id) or (old receipts).any(given => given.id == receipt.id)
  }

  // So comparing names as they're spelled finds all of a receipt's customer's invoices.
  claim every receipt in result.receipts {
    every item in result.invoices {
      item.customer == receipt.customer or names.key(item.customer) != names.key(receipt.customer)
    }
  }

  in_file = Set.of(receipts.map(receipt => receipt.id))
  var carried = Set<Text>()
  for item in invoices {
    holding = book.holdings.get(item.id) else continue
    for id in holding.receipt_ids {
      if not in_file.has(id) { carried.add(id) }
    }
  }

  for id in carried {
    invariant has_distinct_ids(receipts) and (old receipts).is_prefix_of(receipts)
    invariant every receipt in receipts { not _rest.has(receipt.id) }
    invariant every receipt in receipts { carried.has(receipt.id) or in_file.has(receipt.id) }

    receipts.push(book.matches[id].receipt)
  }

  var spellings = Map<Text, Text>()
  tidy(edit invoices, edit spellings)
  tidy(edit receipts, edit spellings)
  (invoice_rows, receipt_rows) = (rows_by_id(invoices), rows_by_id(receipts))
  Ledger { invoices, receipts, carried, invoice_rows, receipt_rows }
}

// Each entry is still there, though its customer's name may be spelled another way.
spec fn keeps_all(kept: [Entry], given: [Entry]) -> Bool {
  every entry in given { kept.any(same => is_unchanged(same, entry)) }
}

fn rows_by_id(list: [Entry]) -> Map<Text, Size> {
  proved require has_distinct_ids(list)
  claim are_rows_of(result, list)

  var rows = Map<Text, Size>()
  for row, entry in list { rows[entry.id] = row }
  rows
}

pub fn Ledger.is_in_receipts_file(self, id: Str) -> Bool {
  claim result == (@receipts.any(receipt => receipt.id == id) and not @carried.has(id))

  @receipt_rows.has(id) and not @carried.has(id)
}

// The files list the match's receipt and each of its items, whether or not they've changed.
pub spec fn Ledger.has_all_of(self, matched: Match) -> Bool {
  @receipts.any(receipt => receipt.id == matched.receipt.id)
    and not @carried.has(matched.receipt.id)
    and matched.items.all(item => @invoices.any(listed => listed.id == item.id))
}

// An entry of a match that's no longer in its file.
pub type Absence = receipt(Entry) | item(Entry)

// Returns the match's receipt if that has left its file, and the first of its items that has.
pub fn Ledger.absences(self, matched: Match) -> List<Absence> {
  claim result.is_empty() == @has_all_of(matched)

  var found = List<Absence>()
  if not @is_in_receipts_file(matched.receipt.id) { found.push(:receipt(matched.receipt)) }
  if matched.items.first_where(item => not @invoice_rows.has(item.id)) is some(item) {
    found.push(:item(item))
  }

  found
}

// Wherever the files still list one of the match's entries, it's as it was when it was matched.
pub spec fn Ledger.agrees_with(self, matched: Match) -> Bool {
  is_unchanged_in(matched.receipt, @receipts)
    and matched.items.all(item => is_unchanged_in(item, @invoices))
}

spec fn is_unchanged_in(was: Entry, list: [Entry]) -> Bool {
  every now in list { now.id != was.id or is_unchanged(now, was) }
}

// A match's differences are listed in this order.
pub type Term = amount | customer | date

// One way in which an entry has changed since it was matched.
pub data Difference { term: Term, was: Entry, now: Entry }

pub fn Difference.message(self) -> Text {
  match @term {
    :amount => "{@was.id} was {money.show(@was.amount)} and is now {money.show(@now.amount)}"
    :customer => "{@was.id} belonged to {@was.customer} and now belongs to {@now.customer}"
    :date => "{@was.id} was dated {@was.date} and is now dated {@now.date}"
  }
}

// `found` has every changed amount, customer and date of the match's entries, in that order.
pub spec fn Ledger.is_fully_told(self, matched: Match, found: [Difference]) -> Bool {
  has_each_change(found, matched.receipt, @receipts)
    and matched.items.all(item => has_each_change(found, item, @invoices))
    and every i in 1..found.size { Int(found[i - 1].term) <= Int(found[i].term) }
}

spec fn has_each_change(found: [Difference], was: Entry, list: [Entry]) -> Bool {
  every now in list { now.id != was.id or covers(found, was, now) }
}

spec fn covers(found: [Difference], was: Entry, now: Entry) -> Bool {
  (was.amount == now.amount or found.has(Difference { term: :amount, was, now }))
    and (was.date == now.date or found.has(Difference { term: :date, was, now }))
    and (names.key(was.customer) == names.key(now.customer)
      or found.has(Difference { term: :customer, was, now }))
}

// Returns each way in which the files now contradict a match. An entry that has left them doesn't,
// since an export may list only what's unpaid.
pub fn Ledger.differences(self, matched: Match) -> List<Difference> {
  claim result.is_empty() == @agrees_with(matched)
  claim @is_fully_told(matched, result)

  var found = List<Difference>()
  if @receipt_rows.get(matched.receipt.id) is some(row) {
    found.append(compare(matched.receipt, @receipts[row]))
  }

  for at, item in matched.items {
    invariant has_each_change(found, matched.receipt, @receipts)
    invariant every done in matched.items[..at] { has_each_change(found, done, @invoices) }

    if @invoice_rows.get(item.id) is some(row) { found.append(compare(item, @invoices[row])) }
  }

  found.sort_by(difference => Int(difference.term))
  found
}

fn compare(was: Entry, now: Entry) -> List<Difference> {
  claim if was.id == now.id { result.is_empty() == is_unchanged(now, was) }
  claim covers(result, was, now)

  var found = List<Difference>()
  if was.amount != now.amount { found.push(Difference { term: :amount, was, now }) }
  if not was.has_customer_of(now) { found.push(Difference { term: :customer, was, now }) }
  if was.date != now.date { found.push(Difference { term: :date, was, now }) }
  found
}

// Returns the match's part-paid invoices that have changed in their file, each with the balance
// that was left as its amount. They aren't open, so nothing else would tell of that money.
pub fn Ledger.suspended_balances(self, matched: Match, book: Book) -> List<Entry> {
  claim every item in matched.items {
    if book.holdings.get(item.id) is some(holding)
        and holding.balance != 0
        and not is_unchanged_in(holding.item, @invoices) {
      result.has(Entry { ..item, amount: holding.balance })
    }
  }

  matched.items.filter_map(item => {
    holding = try book.holdings.get(item.id)
    now = @invoices[try @invoice_rows.get(item.id)]
    if holding.balance == 0 or not book.has_changed(now) { return none }
    Entry { ..item, amount: holding.balance }
  })
}

// The table asks this for each cell, so it stops at the first change.
pub fn Ledger.is_contradicted(self, receipt: Entry, book: Book) -> Bool {
  claim result == (book.matches.get(receipt.id) is some(held) and not @agrees_with(held))

  matched = book.matches.get(receipt.id) else return false
  has_changed(matched.receipt, @receipts, @receipt_rows)
    or matched.items.any(item => has_changed(item, @invoices, @invoice_rows))
}

fn has_changed(was: Entry, list: [Entry], rows: Map<Text, Size>) -> Bool {
  rows.get(was.id) is some(row) and not was.is_unchanged_from(list[row])
}

// The items that have a balance, each with that as its amount. An entry for 0.00 needs no match,
// and would only double the number of combinations.
pub spec fn at_balance(items: [Entry], book: Book) -> [Entry] {
  items
    .filter(item => book.balance(item) != 0)
    .map(item => Entry { ..item, amount: book.balance(item) })
}

// The invoices and credit notes that a customer has left to settle.
pub spec fn left_to_settle(invoices: [Entry], book: Book, customer: Str) -> [Entry] {
  at_balance(invoices, book).filter(item => item.customer == customer)
}

// Returns them in date order.
pub fn Ledger.open_items(self, book: Book, customer: Str) -> List<Entry> {
  claim result == left_to_settle(@invoices, book, customer)

  // An item that was repeated, made up or left out would make the count of fits false.
  claim has_distinct_ids(result)
  claim every open in result {
    open.customer == customer
      and open.amount != 0
      and @invoices.any(item => open == Entry { ..item, amount: book.balance(item) })
  }

  claim every item in @invoices {
    item.customer != customer
      or book.balance(item) == 0
      or result.has(Entry { ..item, amount: book.balance(item) })
  }

  @invoices.filter_map(item => if item.customer == customer { open_part(item, book) } else { none })
}

// Returns the item with its balance as its amount, if it's open.
pub fn open_part(item: Entry, book: Book) -> Entry? {
  claim result
    == if book.balance(item) == 0 { none } else { Entry { ..item, amount: book.balance(item) } }

  amount = book.balance(item)
  if amount == 0 { none } else { Entry { ..item, amount } }
}

pub fn is_unmatched(receipt: Entry, book: Book) -> Bool {
  receipt.amount != 0 and not book.is_matched(receipt)
}

// A bank often writes a name in capitals, so the first spelling that's seen stands for the others.
fn tidy(edit list: List<Entry>, edit spellings: Map<Text, Text>) {
  proved require every key, name in spellings { names.key(name) == key }
  claim every key, name in spellings { names.key(name) == key }
  claim every key, name in old spellings { spellings.get(key) == name }
  claim every entry in list { spellings.get(names.key(entry.customer)) == entry.customer }

  claim keeps_all(list, old list) and list.size == (old list).size
  claim every entry in list { (old list).any(given => given.id == entry.id) }
  claim if has_distinct_ids(old list) { has_distinct_ids(list) }

  for edit entry in list {
    invariant every key, name in spellings { names.key(name) == key }

    entry.customer = spellings.get_or_insert(names.key(entry.customer), entry.customer)
  }

  list.sort_by(entry => entry.date)
}
