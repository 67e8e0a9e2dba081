// The two tables, side by side.
import extra/term_ui as ui
import extra/tui { Style }
import ./app { App }
import ./changes { has_changed_match }
import ./entries { Entry }
import ./money
import ./styles

table Field  | title: Str {
  mark       | ""
  id         | "No."
  customer   | "Customer"
  date       | "Date"
  amount     | "Amount"
  settled_by | "Settled by"
}

table Status     | mark: Str | style: Style {
  open           | " "       | styles.plain
  ticked         | "●"       | styles.ticked
  settled_here   | "✓"       | styles.good
  part_paid_here | " "       | styles.good
  done           | "✓"       | styles.faded
  changed        | "!"       | styles.bad
  nil            | "-"       | styles.faded
}

// What an optional field takes, with the gap beside it.
const field_width = 11

// What the mark, the gaps and the scrollbar take.
const trim_width = 4

// The widths of a table's ids and amounts come from this many rows on each side of the selection.
const rows_to_measure = 100

data Layout { fields: List<Field>, columns: List<ui.TableColumn> }

// Returns the row of the receipt that the bookkeeper is on, or has just moved to.
pub fn show(edit app: App) -> Size {
  var row = app.receipt_row
  ui.row(height: :fill, () => {
    ui.panel("Receipts", width: :percent(55), () => {
      ui.with_size((width, _) => { row = receipts(app, width) })
    })

    ui.panel(invoices_title(app), width: :fill, () => {
      ui.with_size((width, _) => invoices(edit app, width))
    })
  })

  row
}

fn receipts(app: App, width: Size) -> Size {
  count = app.ledger.receipts.size
  nearby = rows_near(app.receipt_row, count).map(at => app.ledger.receipts[at])
  layout = lay_out(nearby, [:customer, :date], width, receipt => money.show(receipt.amount))
  ui.table_list("receipts", layout.columns, count, app.receipt_row, (at, column) => {
    receipt = app.ledger.receipts[at]
    cell(
      app,
      receipt,
      layout.fields[column],
      receipt_status(app, receipt),
      money.show(receipt.amount),
    )
  })
}

fn invoices_title(app: App) -> Text {
  receipt = app.receipt() else return "All invoices"
  match app.scope {
    :customer => "Invoices: {receipt.customer}"
    :ticked => "Ticked for {receipt.id}"
    :everyone => "All invoices"
  }
}

fn invoices(edit app: App, width: Size) {
  count = app.listed.value.size
  nearby = rows_near(app.invoice_row, count).map(at => copy app.invoice_at(at))
  optional: List<Field> = if app.scope is :everyone {
    [:customer, :date, :settled_by]
  } else {
    [:date, :settled_by]
  }

  layout = lay_out(nearby, optional, width, item => invoice_amount(app, item))
  row = ui.table_list("invoices", layout.columns, count, app.invoice_row, (at, column) => {
    item = app.invoice_at(at)
    cell(app, item, layout.fields[column], invoice_status(app, item), invoice_amount(app, item))
  })

  app.select_invoice(row)
}

fn receipt_status(app: App, receipt: Entry) -> Status {
  if has_changed_match(receipt, app.ledger.value, app.book.value) { return :changed }
  if app.book.is_matched(receipt) { :done } else if receipt.amount == 0 { :nil } else { :open }
}

fn invoice_status(app: App, item: Entry) -> Status {
  if app.book.has_changed(item) { return :changed }
  if app.book.is_settled(item) {
    return if app.is_ticked(item) { :settled_here } else { :done }
  }

  if app.book.is_part_paid(item) and app.is_ticked(item) and app.matched() is not none {
    return :part_paid_here
  }

  if app.is_ticked(item) { :ticked } else if item.amount == 0 { :nil } else { :open }
}

// The mark goes beside the balance, so that it still shows when the invoice is ticked.
fn invoice_amount(app: App, item: Entry) -> Text {
  balance = app.book.balance(item)
  if balance == 0 or balance == item.amount {
    money.show(item.amount)
  } else {
    "◐ {money.show(balance)}"
  }
}

fn payers(app: App, item: Entry) -> Text {
  holding = app.book.holdings.get(item.id) else return ""
  if holding.balance == 0 { holding.payers() } else { "part paid: {holding.payers()}" }
}

fn rows_near(row: Size, count: Size) -> List<Size> {
  var rows = List<Size>()
  for at in max(row - rows_to_measure, 0)..min(row + rows_to_measure, count) { rows.push(at) }
  rows
}

// Amounts and ids come first, since long ids often differ only at the end. Of the optional fields,
// as many are shown as there's room for.
fn lay_out(
  entries: [Entry],
  optional: [Field],
  width: Size,
  amount_of: fn(Entry) -> Text,
) -> Layout {
  var id_width = Field.id.title.size, amount_width = Field.amount.title.size
  for entry in entries {
    id_width = max(id_width, tui.display_width(entry.id))
    amount_width = max(amount_width, tui.display_width(amount_of(entry)))
  }

  room = max(width - trim_width - amount_width, 0)
  shown = optional.first_items(max(room - id_width, 0) / field_width)
  fields = Field.all.filter(field => field is :mark | :id | :amount or shown.has(field))
  columns = fields.map(field => ui.TableColumn {
    title: field.title,
    width: match field {
      :mark => :fixed(1)
      :id => :fixed(min(id_width, room))
      :date => :fixed(field_width - 1)
      :amount => :fixed(amount_width)
      :customer | :settled_by => :fill
    },
    align: if field is :amount { :right } else { :left },
  })

  Layout { fields, columns }
}

fn cell(app: App, entry: Entry, field: Field, status: Status, amount: Str) {
  style = status.style
  match field {
    :mark => ui.label(status.mark, style: style)
    :id => ui.label(entry.id, style: style)
    :customer => ui.label(entry.customer, style: style)
    :date => ui.label("{entry.date}", style: style)
    :amount => ui.label(amount, style: style, align: :right)
    :settled_by => ui.label(payers(app, entry), style: style)
  }
}
