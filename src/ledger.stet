// The invoices and receipts that the bookkeeper has opened.
import unicode
import ./book { Book, Match }
import ./entries { Entry }
import ./money

// Both lists are in date order, and each customer's name is spelled one way throughout. `carried`
// has the ids of the receipts that only the book remembers.
pub type Ledger {
  pub readonly invoices: List<Entry>,
  pub readonly receipts: List<Entry>,
  pub readonly carried: Set<Text>,
  invoice_rows: Map<Text, Size>,
  receipt_rows: Map<Text, Size>,
}

// A receipt that has left its file, such as last month's, stays listed while it settles an invoice
// that's still in the other. Otherwise there would be no way to undo that match.
pub fn Ledger.new(take invoices: List<Entry>, take receipts: List<Entry>, book: Book) -> Ledger {
  in_file = Set.of(receipts.map(receipt => receipt.id))
  var carried = Set<Text>()
  for item in invoices {
    if book.settled_by.get(item.id) is some(id) and not in_file.has(id) { carried.add(id) }
  }

  for id in carried { receipts.push(book.matches[id].receipt) }

  var spellings = Map<Text, Text>()
  tidy(edit invoices, edit spellings)
  tidy(edit receipts, edit spellings)
  (invoice_rows, receipt_rows) = (rows_by_id(invoices), rows_by_id(receipts))
  Ledger { invoices, receipts, carried, invoice_rows, receipt_rows }
}

fn rows_by_id(list: [Entry]) -> Map<Text, Size> {
  var rows = Map<Text, Size>()
  for row, entry in list { rows[entry.id] = row }
  rows
}

// Says how the files now contradict a match, if they do. An entry that has left them doesn't, since
// an export may list only what's unpaid.
pub fn Ledger.contradiction(self, matched: Match) -> Text? {
  if @receipt_rows.get(matched.receipt.id) is some(row)
      and difference(matched.receipt, @receipts[row]) is some(text) {
    return text
  }

  for item in matched.items {
    if @invoice_rows.get(item.id) is some(row) and difference(item, @invoices[row]) is some(text) {
      return text
    }
  }

  none
}

fn difference(was: Entry, now: Entry) -> Text? {
  if was == now { return none }
  if was.amount != now.amount {
    return "{was.id} was {money.show(was.amount)} and is now {money.show(now.amount)}"
  }

  if was.date != now.date {
    return "{was.id} was dated {was.date} and is now dated {now.date}"
  }

  if unicode.name_key(was.customer) == unicode.name_key(now.customer) { return none }
  "{was.id} belonged to {was.customer} and now belongs to {now.customer}"
}

pub fn Ledger.is_contradicted(self, receipt: Entry, book: Book) -> Bool {
  book.matches.get(receipt.id) is some(matched) and @contradiction(matched) is not none
}

// Returns the invoices and credit notes that are left to settle, in date order. An entry for 0.00
// needs no match, and would only double the number of combinations.
pub fn Ledger.open_items(self, book: Book, customer: Str) -> List<Entry> {
  claim every item in result {
    item.customer == customer and not book.settled_by.has(item.id)
  }

  claim every item in @invoices {
    item.customer != customer
      or item.amount == 0
      or book.settled_by.has(item.id)
      or result.has(item)
  }

  @invoices.filter(item => item.customer == customer and is_open(item, book))
}

pub fn is_open(item: Entry, book: Book) -> Bool { item.amount != 0 and not book.is_settled(item) }

pub fn is_unmatched(receipt: Entry, book: Book) -> Bool {
  receipt.amount != 0 and not book.is_matched(receipt)
}

// A bank often writes a name in capitals, so the first spelling that's seen stands for the others.
fn tidy(edit list: List<Entry>, edit spellings: Map<Text, Text>) {
  for edit entry in list {
    entry.customer = spellings.get_or_insert(unicode.name_key(entry.customer), entry.customer)
  }

  list.sort_by(entry => entry.date)
}
