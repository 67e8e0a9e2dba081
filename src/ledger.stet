// The invoices and receipts that the bookkeeper has opened.
import unicode
import ./book { Book }
import ./entries { Entry }

// Both lists are in date order, and each customer's name is spelled one way throughout.
pub type Ledger { pub readonly invoices: List<Entry>, pub readonly receipts: List<Entry> }

pub fn Ledger.new(take invoices: List<Entry>, take receipts: List<Entry>) -> Ledger {
  var spellings = Map<Text, Text>()
  tidy(edit invoices, edit spellings)
  tidy(edit receipts, edit spellings)
  Ledger { invoices, receipts }
}

// Returns the invoices and credit notes that are left to settle, in date order. An entry for 0.00
// needs no match, and would only double the number of combinations.
pub fn Ledger.open_items(self, book: Book, customer: Str) -> List<Entry> {
  @invoices.filter(item => item.customer == customer and is_open(item, book))
}

pub fn is_open(item: Entry, book: Book) -> Bool { item.amount != 0 and not book.is_settled(item) }

pub fn is_unmatched(receipt: Entry, book: Book) -> Bool {
  receipt.amount != 0 and not book.is_matched(receipt)
}

// A bank often writes a name in capitals, so the first spelling that's seen stands for the others.
fn tidy(edit list: List<Entry>, edit spellings: Map<Text, Text>) {
  for edit entry in list {
    entry.customer = spellings.get_or_insert(unicode.name_key(entry.customer), entry.customer)
  }

  list.sort_by(entry => entry.date)
}
