// The invoices and receipts that the bookkeeper has opened.
import ./book { Book, Match }
import ./entries { Entry, has_distinct_ids, is_unchanged }
import ./names

// Both lists are in date order, and each customer's name is spelled one way throughout. `carried`
// has the ids of the receipts that only the book remembers.
pub type Ledger {
  pub readonly invoices: List<Entry>,
  pub readonly receipts: List<Entry>,
  pub readonly carried: Set<Text>,
  invoice_rows: Map<Text, Size>,
  receipt_rows: Map<Text, Size>,
}
  claim has_distinct_ids(@invoices) and has_distinct_ids(@receipts)
  claim are_rows_of(@invoice_rows, @invoices) and are_rows_of(@receipt_rows, @receipts)

spec fn are_rows_of(rows: Map<Text, Size>, list: [Entry]) -> Bool {
  every row, entry in list { rows.get(entry.id) == row }
    and every id, row in rows { row < list.size and list[row].id == id }
}

// A receipt that has left its file, such as last month's, stays listed while it pays an invoice
// that's still in the other. Otherwise there would be no way to undo that match.
pub fn Ledger.new(take invoices: List<Entry>, take receipts: List<Entry>, book: Book) -> Ledger {
  proved require has_distinct_ids(invoices) and has_distinct_ids(receipts)

  // Nothing in the files is lost, and no invoice is added.
  claim keeps_all(result.invoices, old invoices) and result.invoices.size == (old invoices).size
  claim keeps_all(result.receipts, old receipts)

  // A receipt that was added is known to have left its file, and no other is thought to have.
  claim every given in old receipts { not result.carried.has(given.id) }
  claim every receipt in result.receipts {
    result.carried.has(receipt.id) or (old receipts).any(given => given.id == receipt.id)
  }

  // So comparing names as they're spelled finds all of a receipt's customer's invoices.
  claim every receipt in result.receipts {
    every item in result.invoices {
      item.customer == receipt.customer or names.key(item.customer) != names.key(receipt.customer)
    }
  }

  in_file = Set.of(receipts.map(receipt => receipt.id))
  var carried = Set<Text>()
  for item in invoices {
    holding = book.holdings.get(item.id) else continue
    for id in holding.receipt_ids {
      if not in_file.has(id) { carried.add(id) }
    }
  }

  for id in carried {
    invariant has_distinct_ids(receipts) and (old receipts).is_prefix_of(receipts)
    invariant every receipt in receipts { not _rest.has(receipt.id) }

    receipts.push(book.matches[id].receipt)
  }

  var spellings = Map<Text, Text>()
  unify_customers(edit invoices, edit spellings)
  unify_customers(edit receipts, edit spellings)
  invoices.sort_by(item => item.date)
  receipts.sort_by(receipt => receipt.date)
  (invoice_rows, receipt_rows) = (rows_by_id(invoices), rows_by_id(receipts))
  Ledger { invoices, receipts, carried, invoice_rows, receipt_rows }
}

// Each entry is still there, though its customer's name may be spelled another way.
spec fn keeps_all(kept: [Entry], given: [Entry]) -> Bool {
  every entry in given { kept.any(same => is_unchanged(same, entry)) }
}

fn rows_by_id(list: [Entry]) -> Map<Text, Size> {
  proved require has_distinct_ids(list)
  claim are_rows_of(result, list)

  var rows = Map<Text, Size>()
  for row, entry in list { rows[entry.id] = row }
  rows
}

// `found` is the list's entry with this id, or none if it has no such entry.
spec fn is_lookup(found: Entry?, id: Str, list: [Entry]) -> Bool {
  match found {
    some(entry) => entry.id == id and list.has(entry) and list.all(it => it.id != id or it == entry)
    none => list.all(it => it.id != id)
  }
}

pub fn Ledger.invoice(self, id: Str) -> read Entry? {
  claim is_lookup(result, id, @invoices)

  @invoices[try @invoice_rows.get(id)]
}

pub fn Ledger.receipt(self, id: Str) -> read Entry? {
  claim is_lookup(result, id, @receipts)

  @receipts[try @receipt_rows.get(id)]
}

pub fn Ledger.is_in_receipts_file(self, id: Str) -> Bool {
  claim result == (@receipts.any(receipt => receipt.id == id) and not @carried.has(id))

  @receipt_rows.has(id) and not @carried.has(id)
}

// The files list the match's receipt and each of its items, whether or not they've changed.
pub spec fn Ledger.has_all_of(self, matched: Match) -> Bool {
  @receipts.any(receipt => receipt.id == matched.receipt.id)
    and not @carried.has(matched.receipt.id)
    and matched.items.all(item => @invoices.any(listed => listed.id == item.id))
}

// An entry of a match that's no longer in its file.
pub type Absence = receipt(Entry) | item(Entry)

// Returns the match's receipt if that has left its file, and the first of its items that has.
pub fn Ledger.absences(self, matched: Match) -> List<Absence> {
  claim result.is_empty() == @has_all_of(matched)

  var found = List<Absence>()
  if not @is_in_receipts_file(matched.receipt.id) { found.push(:receipt(matched.receipt)) }
  if matched.items.first_where(item => not @invoice_rows.has(item.id)) is some(item) {
    found.push(:item(item))
  }

  found
}

// A bank often writes a name in capitals, so the first spelling that's seen stands for the others.
fn unify_customers(edit list: List<Entry>, edit spellings: Map<Text, Text>) {
  proved require every key, name in spellings { names.key(name) == key }
  claim every key, name in spellings { names.key(name) == key }
  claim every key, name in old spellings { spellings.get(key) == name }
  claim every entry in list { spellings.get(names.key(entry.customer)) == entry.customer }

  claim keeps_all(list, old list) and list.size == (old list).size
  claim every entry in list { (old list).any(given => given.id == entry.id) }
  claim if has_distinct_ids(old list) { has_distinct_ids(list) }

  for edit entry in list {
    entry.customer = spellings.get_or_insert(names.key(entry.customer), entry.customer)
  }
}
