// The two tables, side by side.
import extra/term_ui as ui
import extra/tui { Style }
import ./app { App }
import ./entries { Entry }
import ./money
import ./styles

table Field  | title: Str   | width: ui.Length {
  mark       | ""           | :fixed(1)
  id         | "No."        | :at_most(14)
  customer   | "Customer"   | :fill
  date       | "Date"       | :fit
  amount     | "Amount"     | :fit
  settled_by | "Settled by" | :fill
}

table Status   | mark: Str | style: Style {
  open         | " "       | styles.plain
  ticked       | "●"       | styles.ticked
  settled_here | "✓"       | styles.good
  done         | "✓"       | styles.faded
  changed      | "!"       | styles.bad
  nil          | "-"       | styles.faded
}

// An invoice table of this many columns has room for one more field.
const wide = 48

pub fn show(edit app: App) {
  ui.row(height: :fill, () => {
    ui.panel("Receipts", width: :percent(55), () => receipts(edit app))
    ui.panel(invoices_title(app), width: :fill, () => {
      ui.with_size((columns, _) => invoices(edit app, columns))
    })
  })
}

fn receipts(edit app: App) {
  fields: List<Field> = [:mark, :id, :customer, :date, :amount]
  count = app.ledger.receipts.size
  row = ui.table_list("receipts", columns_for(fields), count, app.receipt_row, (at, column) => {
    receipt = app.ledger.receipts[at]
    cell(app, receipt, fields[column], receipt_status(app, receipt))
  })

  app.select_receipt(row)
}

fn invoices_title(app: App) -> Text {
  receipt = app.receipt() else return "All invoices"
  match app.scope {
    :customer => "Invoices: {receipt.customer}"
    :ticked => "Ticked for {receipt.id}"
    :everyone => "All invoices"
  }
}

fn invoices(edit app: App, width: Size) {
  fields: List<Field> = match (app.scope is :everyone, width >= wide) {
    (false, false) => [:mark, :id, :date, :amount]
    (false, true) => [:mark, :id, :date, :amount, :settled_by]
    (true, false) => [:mark, :id, :customer, :amount]
    (true, true) => [:mark, :id, :customer, :date, :amount]
  }

  count = app.listed.value.size
  row = ui.table_list("invoices", columns_for(fields), count, app.invoice_row, (at, column) => {
    item = app.invoice_at(at)
    cell(app, item, fields[column], invoice_status(app, item))
  })

  app.select_invoice(row)
}

fn receipt_status(app: App, receipt: Entry) -> Status {
  if app.ledger.is_contradicted(receipt, app.book.value) { return :changed }
  if app.book.is_matched(receipt) { :done } else if receipt.amount == 0 { :nil } else { :open }
}

fn invoice_status(app: App, item: Entry) -> Status {
  if app.book.is_settled(item) {
    return if app.is_ticked(item) { :settled_here } else { :done }
  }

  if app.is_ticked(item) { :ticked } else if item.amount == 0 { :nil } else { :open }
}

fn columns_for(fields: [Field]) -> List<ui.TableColumn> {
  fields.map(field => ui.TableColumn {
    title: field.title,
    width: field.width,
    align: if field is :amount { :right } else { :left },
  })
}

fn cell(app: App, entry: Entry, field: Field, status: Status) {
  style = status.style
  match field {
    :mark => ui.label(status.mark, style: style)
    :id => ui.label(entry.id, style: style)
    :customer => ui.label(entry.customer, style: style)
    :date => ui.label("{entry.date}", style: style)
    :amount => ui.label(money.show(entry.amount), style: style, align: :right)
    :settled_by => ui.label(app.book.settled_by.get(entry.id) else "", style: style)
  }
}
