// What the bookkeeper is looking at. This module knows nothing about the screen or the disk.
import ./entries { Entry }
import ./ledger { Ledger }

// Which invoices are listed beside the receipts.
pub type Scope = customer | everyone

// The App is copied for every key, so whatever grows with the ledger is Frozen. `listed` has the
// positions in the ledger of the invoices that are in scope, and `invoice_row` is a row of that.
pub type App {
  pub readonly ledger: Frozen<Ledger>,
  pub readonly receipt_row: Size = 0,
  pub readonly scope: Scope = :customer,
  pub readonly listed: Frozen<List<Size>> = Frozen.of([]),
  pub readonly invoice_row: Size = 0,
}

pub fn App.new(take ledger: Ledger) -> App {
  var app = App { ledger: Frozen.of(ledger) }
  app.list_invoices()
  app
}

// This is none only if there are no receipts at all.
pub fn App.receipt(self) -> read Entry? { @ledger.receipts.get(@receipt_row) }

pub fn App.invoice_at(self, row: Size) -> read Entry { @ledger.invoices[@listed.value[row]] }

pub fn App.select_receipt(edit self, row: Size) {
  if row == @receipt_row { return }
  @receipt_row = row
  @list_invoices()
}

pub fn App.select_invoice(edit self, row: Size) { @invoice_row = row }

pub fn App.next_scope(edit self) {
  @scope = match @scope {
    :customer => :everyone
    :everyone => :customer
  }

  @list_invoices()
}

fn App.list_invoices(edit self) {
  var listed = List<Size>()
  for at, item in @ledger.invoices {
    if @is_in_scope(item) { listed.push(at) }
  }

  @listed = Frozen.of(listed)
  @invoice_row = 0
}

fn App.is_in_scope(self, item: Entry) -> Bool {
  receipt = @receipt() else return true
  match @scope {
    :customer => item.customer == receipt.customer
    :everyone => true
  }
}
