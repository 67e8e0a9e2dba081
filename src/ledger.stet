// The invoices and receipts that the bookkeeper has opened.
import unicode
import ./entries { Entry }

// Both lists are in date order, and each customer's name is spelled one way throughout.
pub type Ledger { pub readonly invoices: List<Entry>, pub readonly receipts: List<Entry> }

pub fn Ledger.new(take invoices: List<Entry>, take receipts: List<Entry>) -> Ledger {
  var spellings = Map<Text, Text>()
  tidy(edit invoices, edit spellings)
  tidy(edit receipts, edit spellings)
  Ledger { invoices, receipts }
}

// A bank often writes a name in capitals, so the first spelling that's seen stands for the others.
fn tidy(edit list: List<Entry>, edit spellings: Map<Text, Text>) {
  for edit entry in list {
    entry.customer = spellings.get_or_insert(unicode.name_key(entry.customer), entry.customer)
  }

  list.sort_by(entry => entry.date)
}
