// `/`, which finds a row in either table.
part of app

pub fn App.open_find(edit self, within: Table) {
  @dialog = :find(within)
  @typed.clear()
}

// Selects the table's next row that mentions what was typed, or the last query if nothing was.
pub fn App.find(edit self, within: Table) {
  if not @typed.is_blank() { @query = @typed }
  wanted = Query { text: names.folded(@query), name: names.key(@query) }
  found = match within {
    :receipts => next_row(@receipt_row, @ledger.receipts.size, row => {
      receipt = @ledger.receipts[row]
      mentions(receipt, receipt.amount, wanted)
    })
    :invoices => next_row(@invoice_row, @listed.value.size, row => {
      item = @invoice_at(row)
      has_balance = @book.is_part_paid(item) and not @book.has_changed(item)
      mentions(item, item.amount, wanted)
        or (has_balance and mentions(item, @book.balance(item), wanted))
    })
  }

  match (found, within) {
    (some(row), :receipts) => @select_receipt(row)
    (some(row), :invoices) => @select_invoice(row)
    (none, _) => @notice = :refused("None of the listed {within.name} has \"{@query}\".")
  }
}

// What's looked for anywhere in a row, and what's looked for in its customer's name.
data Query { text: Text, name: Text }

fn mentions(entry: Entry, amount: Amount, wanted: Query) -> Bool {
  row = "{entry.id} {entry.customer} {entry.date} {amount} {money.show(amount)}"
  names.folded(row).contains(wanted.text) or names.key(entry.customer).contains(wanted.name)
}
